# Notes

## Rules that must always hold
1. The back azimuth points at the earthquake, and never away from it, whether the ground first moves
   up or down, within the limits that README.md gives.
2. With or without a filter, I get the answer that an upright sensor would give, however mine is tilted
   and turned, and a constant offset on any component doesn't change it.
3. If the first motion is smaller than the noise before the pick, I get both candidates, half a turn
   apart, and neither is chosen.
4. A back azimuth is a whole number of tenths of a degree, from 0 to 3,599.
5. A chosen back azimuth comes from a line that's within 45° of the first motion, and at least its
   scatter away from both the vertical and the horizontal.
6. The window lies inside my record, starts before it ends, and holds at least the minimum number of
   samples. Otherwise the command refuses, and tells me why. No settling sample is ever in the window
   or the noise.
7. With any filter, a window in which my samples don't change gets no bearing and no candidates.
8. The filter never looks ahead. A filtered sample depends only on that sample and earlier ones, so
   the earthquake can't leak into the noise, and what follows the window can't change the answer.
9. Once a filter's ringing from fill values has died away, I get the report that ordinary samples in
   their place would give, with or without `--rotated`.
10. The file that `--rotated` saves has every sample of my record, once, and in order. Read back with
    `--tilt 0 --azimuth 0` and the same pick, window and filter, it gives the answer that my record gave.
11. A rotated record isn't rotated twice. It's refused unless `--tilt` and `--azimuth` are both 0.
12. My record is never overwritten, however it reaches the command. Of the other files that hold
    anything, the plots replace only an SVG picture, and `--rotated` only a rotated record, or none at
    all if my record comes from standard input or a pipe. A run that exits with 1 or 2 writes nothing.
13. A run that exits with 0 has lost none of its outputs to another. A report that another program
    writes, as with `| tee`, isn't covered.

## Other rules

### The analysis
- A sample's values are from -1e300 to 1e300, and an azimuth is from -360 to 360.
- The pick, each length of time and a low-pass's extra slack go to the nearest sample, and the window
  includes both its ends.
- A pick outside the record is refused, even if its window would overlap the record.
- The noise ends at the sample before the pick, and is clipped to the record.
- The first motion is vertical, and is measured from the mean of the noise. The samples of the slack
  start its swing only if they're larger than the noise. If no swing starts, it's zero.
- In measuring the noise and the first motion, a difference of up to 1e-13 of the largest sample in the
  noise, or in the window from the pick on, is rounding and doesn't count. With a filter, so is 1e-13
  of how far those samples were from the first of them before filtering, and 1e-13 of their size as
  they were read, unless they're whole counts.
- On the map, the first motion disagrees with the line only if it puts the source on the other side
  from the line's lower end by more than the noise level.
- If the incidence rounds to 0.0°, or the window has no one main direction, the command refuses.
- A filter runs as if the record's first sample had held forever before it. Ringing that has fallen
  below 1e-315 counts as none.
- The three plots share one scale, and are centered on the window's mean.

### The rotated record
- Each number has the fewest digits that read back exactly.
- The answer in rule 10 is the back azimuth, or the candidates and their reason, and the incidence. With
  a filter, the report's other numbers may differ by rounding.
- In rule 11, an azimuth of 360 isn't 0, and `--tilt-toward` doesn't matter.

### Files
- In rule 12, standard input counts by any name, such as /dev/stdin, and even if it's a file, as with `<`.
  A here-string on another descriptor counts as a pipe.
- Plots that would overwrite the record's own file are refused ahead of any fault in the record, the
  corners, the pick or the window.
- A report that's redirected into the record's own file is refused with 2, even with `>>`.
- Two hard links to one file count as the same file.
- If the plots' file is a link, the file that it leads to is what's checked and replaced. So
  `--plot /dev/stdout` is checked too, if the output goes to an ordinary file.
- Plots may share the report's file if they're sent down any stream in /dev, such as /dev/fd/1. The
  rotated record may not.
- If the plots' file can't be read, or another file takes its name after it was checked, the command
  leaves that file, and exits with 3.
- The rotated record is saved before the plots. If it can't be, the plots aren't written either.
  If only the plots can't be, it stays saved.
