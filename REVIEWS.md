# Reviews

## 2027-01-07, of c5b16e9

Two small bugs. Neither loses data or chooses a wrong back azimuth.

**Tried.** 3,000 random noisy earthquakes, with any orientation, offset and unit and a range of rates
and filters, against a model written for this review. The line's angles, the noise level and the
rotated samples all matched, and each saved file read back to the same report. Also: the edges of each
option; odd numbers, line endings and comments; a record given twice or cut short; gaps, dropouts and
dead channels; outputs reached through links, pipes and devices; 20 runs at once; a save that's killed
or runs out of room, which left the old file whole; a day's record (2.5 s with `--rotated`); and a look
at the plots.

The commands below use:

    sensor='--tilt 12 --azimuth 140'

### Bugs

**1. With a filter, ground that doesn't move gets two made-up candidates.** This record ends in a
minute of zeros, as when a gap is filled, and the pick is 47 s into them:

    (cat examples/quake.txt; yes '0 0 0' | head -n 6000) > gap.txt
    tmp/main gap.txt --pick 50 $sensor --lowpass 40

- Right answer: exit 1, "the ground doesn't move in the window", as with no filter or `--lowpass 10`.
  NOTES.md says that a window with no motion is refused, and that ringing below 1e-315 counts as none.
  This filter's true ringing is far below that by then.
- It did: exit 0, with candidates 158.5° and 338.5°, incidence 19.3° and rectilinearity 0.878, and it
  wrote plots. The same ground on an upright sensor (saved with `--pick 2 --rotated`, and read back)
  gives 100.5° and 280.5°, against rule 10. Adding `--rotated` to the command above exits with 3.
- `--lowpass 25` gives 0.0° and 180.0°. `--lowpass 20` and `30` refuse with a false reason, "the motion
  is vertical". Of 75 random gaps with corners of 20, 30 and 40, only 7 got the right refusal.
- A high-pass does it too. With 8,639,700 lines of zeros, `--pick 86000 --highpass 0.01` gives 38.3° and
  218.3°, and takes 8 s where `--highpass 0.1` refuses in 1 s.

**2. `--rotated` refuses a strong record with no offset, and blames its offset.** Here H2 is dead, so
the line's heading is the sensor's azimuth, which is halfway between two tenths:

    awk 'NR > 3 { $3 = 0 } 1' examples/quake.txt > dead.txt
    tmp/main dead.txt --pick 2 --tilt 12 --azimuth 140.05 --highpass 2 --rotated zne.txt

- Right answer: the candidates that it prints without `--rotated` (140.0° and 320.0°), and a saved file.
  The ticket says that the report is the same with the option. README.md and NOTES.md allow this refusal
  only for a value over 1e300, or motion that's lost in a far larger offset.
- It did: exit 3, with no report, plots or file, and "with this filter, the rounding of its offset would
  change the answer". `--azimuth 140.04` works. It hit 27 of 200 random records with a dead H2 and an
  azimuth ending in .25, and none of the 3,000 with three live components.

### For the owner to decide

These follow the rules as they're written, but could hurt a user. Each exits with 0 unless it says so.

1. **Should a dropout or a dead channel be noticed?** Each gives a wrong bearing that looks excellent.
   examples/quake.txt is at 57.4°. Add offsets of 4000, -2500 and 1200, and turn line 234 into `0 0 0`:
   it chooses 92.8°, with rectilinearity 0.986. Or set H1 to 0 throughout: 32.1°, with 1.000.
2. **Should a filter settle again after a gap?** Add those offsets, and then the zeros of bug 1.
   `--pick 50 --highpass 0.1` chooses 103.2°, with rectilinearity 1.000, from the filter's ringing alone.
   Every sample in the window and the noise is `0 0 0`, and with no filter it's refused.
3. **May a rotated record that's edited in a pipe be overwritten?** README.md names this gap.
   `head -n 280 zne.txt | tmp/main - --pick 2 --tilt 0 --azimuth 0 --rotated zne.txt` loses the last 22
   samples for good. `grep -v '^#' zne.txt |` is enough to get the file replaced, though no sample differs.
4. **Should `--rotated` replace any rotated record?** The ticket names only the last run's. Another
   earthquake's is replaced too, along with notes that were added below its first line, such as an S pick.
5. **Is a wrong bearing rare enough, above all with a low-pass?** On pure noise at 100 samples a second,
   a bearing was chosen in under 1% of 300 runs with no filter, 4% with `--lowpass 5`, 7% with
   `--highpass 1 --lowpass 3` and 18% with `--lowpass 1`. With no filter, examples/microseism.txt chooses
   309.4° at `--pick 1`, three seconds before its earthquake. An S wave in the window turned a steep
   wave's bearing by up to 84°, with rectilinearity 0.770.
6. **Should a last line with no newline be trusted?** A file cut off inside its last number, so that
   `178.2` became `17`, is analyzed and saved with the 17.
7. **Should a run that loses its report succeed?** `--rotated f > f` and `--plot f > f` do.
8. **Is it right that the file isn't saved if it wouldn't read back?** That's an open question in
   NOTES.md. Both bugs reach it with ordinary values, and the exit with 3 costs the report as well.
