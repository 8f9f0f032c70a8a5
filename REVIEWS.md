# Reviews

## 2027-01-07, of c5b16e9

Two small bugs. Neither loses data or chooses a wrong back azimuth.

**Tried.** 3,000 random noisy earthquakes, with any orientation, offset and unit and a range of rates
and filters, against a model written for this review. The line's angles, the noise level and the
rotated samples all matched, and each saved file read back to the same report. Also: the edges of each
option; odd numbers, line endings and comments; a record given twice or cut short; gaps, dropouts and
dead channels; outputs reached through links, pipes and devices; 20 runs at once; a save that's killed
or runs out of room, which left the old file whole; a day's record (2.5 s with `--rotated`); and a look
at the plots.

The commands below use:

    sensor='--tilt 12 --azimuth 140'

### Bugs

**1. With a filter, ground that doesn't move gets two made-up candidates.** This record ends in a
minute of zeros, as when a gap is filled, and the pick is 47 s into them:

    (cat examples/quake.txt; yes '0 0 0' | head -n 6000) > gap.txt
    tmp/main gap.txt --pick 50 $sensor --lowpass 40

- Right answer: exit 1, "the ground doesn't move in the window", as with no filter or `--lowpass 10`.
  NOTES.md says that a window with no motion is refused, and that ringing below 1e-315 counts as none.
  This filter's true ringing is far below that by then.
- It did: exit 0, with candidates 158.5° and 338.5°, incidence 19.3° and rectilinearity 0.878, and it
  wrote plots. The same ground on an upright sensor (saved with `--pick 2 --rotated`, and read back)
  gives 100.5° and 280.5°, against rule 10. Adding `--rotated` to the command above exits with 3.
- `--lowpass 25` gives 0.0° and 180.0°. `--lowpass 20` and `30` refuse with a false reason, "the motion
  is vertical". Of 75 random gaps with corners of 20, 30 and 40, only 7 got the right refusal.
- A high-pass does it too. With 8,639,700 lines of zeros, `--pick 86000 --highpass 0.01` gives 38.3° and
  218.3°, and takes 8 s where `--highpass 0.1` refuses in 1 s.

**2. `--rotated` refuses a strong record with no offset, and blames its offset.** Here H2 is dead, so
the line's heading is the sensor's azimuth, which is halfway between two tenths:

    awk 'NR > 3 { $3 = 0 } 1' examples/quake.txt > dead.txt
    tmp/main dead.txt --pick 2 --tilt 12 --azimuth 140.05 --highpass 2 --rotated zne.txt

- Right answer: the candidates that it prints without `--rotated` (140.0° and 320.0°), and a saved file.
  The ticket says that the report is the same with the option. README.md and NOTES.md allow this refusal
  only for a value over 1e300, or motion that's lost in a far larger offset.
- It did: exit 3, with no report, plots or file, and "with this filter, the rounding of its offset would
  change the answer". `--azimuth 140.04` works. It hit 27 of 200 random records with a dead H2 and an
  azimuth ending in .25, and none of the 3,000 with three live components.

### For the owner to decide

These follow the rules as they're written, but could hurt a user. Each exits with 0 unless it says so.

1. **Should a dropout or a dead channel be noticed?** Each gives a wrong bearing that looks excellent.
   examples/quake.txt is at 57.4°. Add offsets of 4000, -2500 and 1200, and turn line 234 into `0 0 0`:
   it chooses 92.8°, with rectilinearity 0.986. Or set H1 to 0 throughout: 32.1°, with 1.000.
2. **Should a filter settle again after a gap?** Add those offsets, and then the zeros of bug 1.
   `--pick 50 --highpass 0.1` chooses 103.2°, with rectilinearity 1.000, from the filter's ringing alone.
   Every sample in the window and the noise is `0 0 0`, and with no filter it's refused.
3. **May a rotated record that's edited in a pipe be overwritten?** README.md names this gap.
   `head -n 280 zne.txt | tmp/main - --pick 2 --tilt 0 --azimuth 0 --rotated zne.txt` loses the last 22
   samples for good. `grep -v '^#' zne.txt |` is enough to get the file replaced, though no sample differs.
4. **Should `--rotated` replace any rotated record?** The ticket names only the last run's. Another
   earthquake's is replaced too, along with notes that were added below its first line, such as an S pick.
5. **Is a wrong bearing rare enough, above all with a low-pass?** On pure noise at 100 samples a second,
   a bearing was chosen in under 1% of 300 runs with no filter, 4% with `--lowpass 5`, 7% with
   `--highpass 1 --lowpass 3` and 18% with `--lowpass 1`. With no filter, examples/microseism.txt chooses
   309.4° at `--pick 1`, three seconds before its earthquake. An S wave in the window turned a steep
   wave's bearing by up to 84°, with rectilinearity 0.770.
6. **Should a last line with no newline be trusted?** A file cut off inside its last number, so that
   `178.2` became `17`, is analyzed and saved with the 17.
7. **Should a run that loses its report succeed?** `--rotated f > f` and `--plot f > f` do.
8. **Is it right that the file isn't saved if it wouldn't read back?** That's an open question in
   NOTES.md. Both bugs reach it with ordinary values, and the exit with 3 costs the report as well.

## 2027-01-07, of 7f3d14a

Two more bugs, both on rare input. The code hasn't changed since the review above, so its two are
still open.

**Tried.** 20,000 short records with tied whole counts, steps, or values from 5e-324 to 1e300. None
panicked, and each plot was well-formed. About 11,000 were run again on a tilted sensor with an offset,
and gave the same answer, except with a corner a hair below half the rate, which no user would give.
Also: fill values, clipped peaks, early and late picks, rates from 1e-5 to 1e21, odd file names and modes,
closed streams, other ways to fill standard input, an interrupted save, a file that's put in place
during one, a day's window (5 s), and a look at a plot with long labels.

The commands below use the example's earthquake, which is at 57.4°, after a minute of noise:

    sensor='--tilt 12 --azimuth 140'
    awk -v samples=6000 -v amplitude=0 -v noise=12 -f test/quake.awk > long.txt
    tail -n +4 examples/quake.txt >> long.txt

### Bugs

**1. With a filter, a fill value in the first sample wipes out an earthquake a minute later.** 1e20 is
what NumPy writes for a masked sample, as when a record is padded at its start:

    sed '4s/.*/1e20 1e20 1e20/' long.txt | tmp/main - --pick 62 $sensor --highpass 2

- Right answer: 57.4°, incidence 31.9°. The value is in range, and the ringing from it is long gone by
  the pick. The filter that NOTES.md describes, worked to 80 digits, gives that answer. So does the
  program, if the fill is in the second sample or left out. With no filter it gives 57.4° too.
- It did: exit 0, with candidates 0.1° and 180.1°, incidence 63.6° and rectilinearity 1.000, "because the
  ground doesn't move up or down". Both candidates are wrong. With the fill in H1 alone, they're 140.0°
  and 320.0°. NetCDF's fill, 9.96921e36, does the same.
- `--lowpass 10` refuses with a false reason, "the ground doesn't move in the window". Adding `--rotated`
  to the command above exits with 3, and blames an offset.

**2. `--rotated` overwrites its own record when that comes in a here-string.** In bash 5.2:

    tmp/main long.txt --pick 62 $sensor --rotated zne.txt
    tmp/main - --pick 62 --tilt 0 --azimuth 5 --rotated zne.txt <<< "$(cat zne.txt)"

- Right answer: exit 2, "--rotated would overwrite the record", as with `cat zne.txt |` or `< zne.txt`.
  Rule 13 and README.md say that the record is left as it was, even if an earlier run saved it. Their
  one exception is a record that's edited on its way in, and this one isn't.
- It did: exit 0, and replaced zne.txt with samples that are turned by 5°, so it now reads back as 62.4°.
  The same command is refused if the file is 65,000 bytes long, but not if it's 66,000.

### For the owner to decide

These follow the rules as they're written, but could hurt a user. Each exits with 0 unless it says so.

1. **Should a rotated record be rotated again without a warning?** Run the saved file with the sensor's
   options still on the line, as in `tmp/main zne.txt --pick 62 $sensor`, and it chooses 217.1° for
   57.4°, with rectilinearity 0.990. The file's first line says that it's already rotated.
2. **Should one huge sample switch off the check against the noise?** NOTES.md counts 1e-13 of it as
   rounding, so the noise level becomes 0. Turn line 234 of examples/quake.txt into `1e20 1e20 1e20`, and
   it chooses 0.1°, where a fill of 999999 chooses neither. Or scale long.txt by 1e-10, as if in meters,
   and fill its first sample with -12345: `--pick 61.9 --highpass 2` chooses 57.6°, though the true
   first motion is half the noise.
3. **Should clipping be noticed?** With examples/quake.txt clipped at ±200, it chooses 70.3°, with
   rectilinearity 0.967.
4. **Are two samples of noise enough?** On pure noise with `--highpass 1 --lowpass 5`, a bearing was chosen
   in 22% of 500 runs at `--pick 3.02`, just after the filter settles, and in 5% at `--pick 5`. The report
   doesn't say that the noise was cut short.
5. **May a file that's put in place during the save be lost?** README.md names this gap. A record that was
   copied to the `--rotated` name while a day was being saved there was replaced.
6. **Should an interrupted save clean up?** Ctrl-C during a day's `--rotated` left a hidden file of 378 MB.
   It stays until that same name is saved again.
7. **Should a second run from a piped rotated record be refused?** `cat zne.txt | tmp/main - --pick 62
   --tilt 0 --azimuth 0 --rotated out.txt` works. Run it again with `--azimuth 5`, and it exits with 2,
   "would overwrite the record", though the ticket says that the last run's file is replaced.
