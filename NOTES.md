# Notes

## Open questions about the spec
- **Which way does the sensor lean?** A tilt and an azimuth are only two of the three angles that fix
  a sensor. It's taken to lean toward its azimuth, unless `--tilt-toward` says otherwise.
- **What is the noise level?** It's taken to be the largest vertical motion before the pick, and not
  the RMS, which a third of all noise samples would beat.
- **What if the first motion contradicts the covariance?** The spec names one case in which neither
  back azimuth is chosen. Neither is chosen either when the two together don't put the source below
  the sensor, or when the record has too little before the pick to measure the noise.

## Rules that must always hold
1. The back azimuth points at the earthquake, and never away from it, whether the ground first moves
   up or down.
2. However my sensor is tilted and turned, I get the answer that an upright one would give.
3. If the first motion is smaller than the noise before the pick, I get both candidates, half a turn
   apart, and neither is chosen.
4. A back azimuth is a whole number of tenths of a degree, from 0 to 3,599.
5. The window lies inside my record, starts before it ends, and holds at least the minimum number of
   samples. Otherwise the command refuses, and tells me why.
6. The plots never overwrite my record, and a refused run writes none.
