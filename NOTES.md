# Notes

## Open questions about the spec
- Does rule 18 cover a report that another program writes, as with `--plot f | tee f`? The command
  only sees the pipe, so for now that isn't noticed, and README.md says so.

## Rules that must always hold
1. The back azimuth points at the earthquake, and never away from it, whether the ground first moves
   up or down, within the limits that README.md gives.
2. However my sensor is tilted and turned, I get the answer that an upright one would give.
3. If the first motion is smaller than the noise before the pick, I get both candidates, half a turn
   apart, and neither is chosen.
4. A back azimuth is a whole number of tenths of a degree, from 0 to 3,599.
5. The window lies inside my record, starts before it ends, and holds at least the minimum number of
   samples. Otherwise the command refuses, and tells me why.
6. The plots never overwrite my record, or any file that holds anything but an SVG picture, and a
   refused run writes none.
7. A chosen back azimuth comes from a line that's within 45° of the first motion, and at least its
   scatter away from both the vertical and the horizontal.
8. The filter never looks ahead. A filtered sample depends only on that sample and earlier ones, so
   the earthquake can't leak into the noise, and what follows the window can't change the answer.
9. No settling sample is ever in the window or the noise.
10. With a filter too, I get the answer that an upright sensor would give, and a constant offset on
    any component doesn't change it.
11. The file that `--rotated` saves has every sample of my record, once, and in order.
12. Read back with `--tilt 0 --azimuth 0` and the same pick, window and filter, it gives the answer that
    my record gave.
13. It never overwrites my record, the plots, or any file that holds anything but a rotated record,
    and a refused record, pick or window saves none.
14. However my record reaches the command, it's never overwritten. If it comes from standard input or
    a pipe, `--rotated` replaces no file that holds anything.
15. A rotated record isn't rotated twice. It's refused unless `--tilt` and `--azimuth` are both 0.
16. With any filter, a window in which my samples don't change gets no bearing and no candidates.
17. Once a filter's ringing from fill values has died away, I get the report that ordinary samples in
    their place would give, with or without `--rotated`.
18. A run that exits with 0 has lost none of its outputs to another.
19. A run that exits with 1 or 2 writes nothing.

## Other rules
- The pick and each length of time go to the nearest sample, and the window includes both its ends.
- A pick outside the record is refused, even if its window would overlap the record.
- The noise and the first motion are measured from the mean of the noise, so an offset doesn't count.
  The noise level is the largest vertical motion there, and not the RMS.
- The noise ends at the sample before the pick, is clipped to the record and past any settling
  samples, and needs two samples. With fewer, neither candidate is chosen.
- The first motion is the top of the first vertical swing from the pick on, inside the window. The
  samples of the slack start that swing only if they're larger than the noise. If no swing starts,
  the first motion is zero.
- The slack is `--pick-slack`, plus half a period of any `--lowpass` corner, to the nearest sample.
- A first motion exactly as large as the noise isn't smaller than it, so it can choose.
- In measuring the noise and the first motion, a difference of up to 1e-13 of the largest sample in the
  noise, or in the window from the pick on, is rounding and doesn't count. With a filter, so is 1e-13
  of how far those samples were from the first of them before filtering, and 1e-13 of their size as
  they were read, unless they're whole counts.
- Neither candidate is chosen if, on the map, the first motion puts the source on the other side
  from the line's lower end, by more than the noise level.
- If the incidence rounds to 90.0°, or there's no vertical first motion, neither candidate is chosen.
- If the incidence rounds to 0.0°, or the window has no motion or no one main direction, the command
  refuses.
- A sample's values are from -1e300 to 1e300, and an azimuth is from -360 to 360.
- The three plots share one scale, and are centered on the window's mean.
- If the plots' file is a link, the file that it leads to is what's checked and replaced. So
  `--plot /dev/stdout` is checked too, if the output goes to an ordinary file.
- Two hard links to one file count as the same file.
- A report that's redirected into the record's own file is refused with 2, even with `>>`.
- Plots may share the report's file if they're sent down a stream in /dev, such as /dev/fd/1. They come
  first.
- If another file takes the plots' name after it was checked, it's kept, and the command exits with 3.
- If the plots' file is there but can't be read, the command leaves it, and exits with 3.
- `--highpass` and `--lowpass` are four-pole digital Butterworth filters, with a gain of 1/√2 at the
  corner. They run once, forward, as if the record's first sample had held forever before it. All
  that's measured or plotted is filtered, and times aren't corrected for the delay.
- A corner is above 0 and below half the rate, and the high-pass one is below the low-pass one.
  Otherwise the command exits with 2, ahead of any refusal of the pick or the window.
- The first 3 seconds divided by the lowest corner are settling samples. The window is clipped there,
  and a pick on one is refused.
- Ringing that has fallen below 1e-315 counts as none.
- A filtered report ends with a line that gives the corners, and the plots show the same line.
- `--rotated` saves the whole record, with its offset and unfiltered, and changes neither the report nor
  the plots. Each number has the fewest digits that read back exactly.
- The answer in rule 12 is the back azimuth, or the candidates and their reason, and the incidence. With
  a filter, the report's other numbers may differ by rounding.
- A rotated record is a file whose first line is exactly `# Rotated to vertical, north and east.`
- For a rotated record, an azimuth of 360 isn't 0, and `--tilt-toward` doesn't matter.
- In rule 14, standard input counts by any name, such as /dev/stdin, and even if it's a file, as with `<`.
  A here-string on another descriptor counts as a pipe.
- The rotated record is saved before the plots. If it can't be, the plots aren't written either.
  If only the plots can't be, it stays saved.
