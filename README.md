# backazimuth

Finds where an earthquake came from, using one borehole station. It rotates a tilted sensor's three
components into vertical, north and east, finds the P wave's line of motion from the covariance of a
window around your pick, and uses the first vertical motion to choose which end is the source. It
prints the back azimuth and the incidence angle, and plots the particle motion in three planes.

    stet build
    tmp/main examples/quake.txt --pick 2 --tilt 12 --azimuth 140

That writes the three plots, side by side, to particle-motion.svg, and prints:

    back azimuth: 574 tenths of a degree (57.4°)
    incidence: 320 tenths of a degree (32.0°)
    first motion: up 703.1 at 2.05 s
    noise level: 13.81
    rectilinearity: 0.990
    window: 1.95 s to 2.5 s, 56 samples

The back azimuth is clockwise from north, and the incidence is from the vertical. Rectilinearity is 1
for motion along a line, and the lower it is, the less the angles mean. If the first motion is smaller
than the noise, as it is here with `--pick 1.9`, you get two `candidate:` lines and no choice.
You get them too, with the first of these reasons that applies, if:
- The first motion and the line disagree. They put the source on different sides, or the angle between
  them in space is over 45.0°.
- The line is too close to vertical for its scatter: the incidence is less than the scatter. That's the
  angle whose tangent is the square root of 1 minus the unrounded rectilinearity, so 0.99 gives 5.7°.
- The line is too close to horizontal for its scatter: 90° minus the incidence is less than the scatter.

Each angle is rounded to a tenth of a degree first, and one that equals its limit still chooses. The
plots give the same reason as the report.

## Filtering

Ocean microseism or drift can be larger than the P wave. `--highpass HZ` takes out what's below its
corner, `--lowpass HZ` takes out what's above, and together they pass a band. This earthquake is at
60°, but with no filter the command follows the microseism and chooses 316.6°:

    tmp/main examples/microseism.txt --pick 4 --tilt 12 --azimuth 140 --highpass 2

That prints the following, and the plots show its last line too:

    back azimuth: 601 tenths of a degree (60.1°)
    incidence: 298 tenths of a degree (29.8°)
    first motion: up 74.77 at 4.025 s
    noise level: 4.259
    rectilinearity: 0.999
    window: 3.95 s to 4.5 s, 23 samples
    filter: high-pass 2 Hz

Each is a four-pole Butterworth filter, with a gain of 1/√2 at its corner. It runs once, forward in
time, so the arrival isn't smeared into the noise. The line of motion, the noise, the first motion and
the plots all come from the filtered samples. A corner has to be above 0 and below half the record's
rate, and the high-pass corner below the low-pass one. A window whose samples are all the same in your
record, as in a gap, is refused just as it is with no filter.

**How much record you need.** A filter rings when it starts, and takes 3 seconds divided by the lowest
corner to settle. The window and the noise are clipped to what comes after that, and an earlier pick is
refused. So before the pick, allow the settling time plus `--noise`, or plus `--before` if that's
longer. With the defaults that's 5 s for `--highpass 1`, and 32 s for `--highpass 0.1`. With fewer than
two settled samples before the pick, neither candidate is chosen. A fill value such as 1e20 rings for
longer, but once that has died away it leaves no trace in the report.

**Slack.** A low-pass makes the arrival rise slowly, so half a period of its corner is added to
`--pick-slack`. At 50 samples a second, `--lowpass 5` turns the default of 2 into 7.

## Saving the rotated record

With an answer or two candidates, `--rotated FILE` also saves the whole record as a sample file. The
report and the plots are the same as without it.

    tmp/main examples/quake.txt --pick 2 --tilt 12 --azimuth 140 --rotated zne.txt

After a comment and the rate, zne.txt has up, north and east for each of the record's samples, in
order, with enough digits that nothing is lost:

    # Rotated to vertical, north and east.
    rate 100
    -11.991038410047198 -2.210843295078943 -1.6694818877056494

Your own comments aren't copied. The samples keep their offset and aren't filtered, so you can try other
corners on the file. Read back with `--tilt 0 --azimuth 0` and the same pick, window and filter, it gives
the same answer. A day at 100 samples a second takes about 3 s and 490 MB of disk.

With any other tilt or azimuth, a record whose first line is that comment is refused as already rotated.
To turn it on purpose, delete that line.

Running again replaces the file, as it does any that's empty or starts with that comment's line. Any
other is left as it was, and so is the record itself, even if an earlier run saved it. If the record
comes from standard input or a pipe, it could be from any file, so only an empty one is replaced. The
plots need a different name.

A file that wouldn't read back to the same answer isn't saved, and the command exits with 3. That takes
a rotated value over 1e300, or a filter and motion under about 1e-13 of the offset, as in a synthetic
record with no noise. A filter and an angle that's halfway between two tenths can do it too. For those
last two, save it without the filter: the file is the same.

## Limits

- The wave is taken to come from below. One from above gets the opposite back azimuth.
- Noise alone can get a chosen bearing, more often in a narrow band or just after a filter settles.
- A dead channel, clipping, a dropout or fill value near the pick, and a filter's ringing after a gap
  aren't noticed. They can give a wrong bearing with a high rectilinearity.
- Drift can pass for a first motion, even in a record with no earthquake. `--highpass` takes out a
  steady drift, but only weakens motion that's a little below its corner. `--lowpass` alone
  leaves it in.
- A filter shrinks and delays the first motion. So the printed size isn't the ground's, and the times
  aren't corrected for the delay. A low `--lowpass` needs a longer `--after`, or the window may end
  before the first swing's top.
- The slack (`--pick-slack`) can skip a weak first swing of a sample or two, or a longer one with
  `--lowpass`. The second swing is then taken for the first motion.
- The checks on the 45° angle and on the scatter make a wrong bearing rare, but can't rule it out. An S
  wave can still drag the line, so set `--after` to end the window before it. The checks also hold back
  some right answers for weak, steep waves.
- With a filter, `--rotated` can exit with 3 when an angle is halfway between two tenths of a degree.
- A pipe doesn't say where it leads. So with `--plot f | tee f`, the plots replace the report unnoticed.

## The sample file

    # Anything after a # is a comment.
    rate 100
    -11.6 8.7 -3.5
    4.2 0.9 1.1e1

The first line gives the samples per second. Each line after it has Z, H1 and H2, in any one unit. On
an upright sensor Z is positive upward, and H2 is 90° clockwise from H1, as east is from north. Name
the file `-` to read standard input.

## Options

| Option | Meaning | Default |
|-|-|-|
| `--pick SECONDS` | when the P wave arrives, counted from the first sample | required |
| `--azimuth DEGREES` | where H1 would point if the sensor were stood upright, clockwise from north | required |
| `--tilt DEGREES` | how far Z leans from straight up, from 0 to 180 | required |
| `--tilt-toward DEGREES` | which way the sensor's top leans | the azimuth, so H1 dips |
| `--before SECONDS`, `--after SECONDS` | the window around the pick | 0.05 and 0.5 |
| `--min-samples N` | the fewest samples that the clipped window may hold | 10 |
| `--noise SECONDS` | how long before the pick to measure the noise | 2 |
| `--pick-slack N` | how many samples early the pick may be | 2 |
| `--highpass HZ`, `--lowpass HZ` | the corners of the filter | no filter |
| `--plot FILE` | where to write the plots | particle-motion.svg |
| `--rotated FILE` | where to save the record as up, north and east | not saved |

The plots replace an ordinary file only if it's empty or its first four bytes are `<svg`, as in the
command's own plots. Any other is left as it was, whatever its name, and no report is printed.

The report, the plots and the rotated record each need a file of their own, by whatever name it's reached,
so `> particle-motion.svg` is refused. `--plot /dev/stdout` prints the plots and then the report.

It exits with 0 for an answer or two candidates, 1 if it refuses the pick, the window or its motion, 2
for a bad option, corner or record, or if an output would overwrite a file that it mustn't, and 3 if it
can't write its output. With 1 or 2 it writes nothing, and if a file isn't saved, no report is printed.
A bad corner, or a record that's already rotated, is reported ahead of a refused pick or window. A
refused record or window is reported ahead of a file that doesn't start with `<svg`, or any trouble with
the report's file or `--rotated`.

## What's proved and what's tested

Proved, of any run that doesn't panic:
- **The window** lies inside the record, starts before it ends and holds at least the minimum. It has
  the samples that you asked for, to the nearest sample, clipped to the record and past any settling
  samples. No window that meets these rules is refused, though its motion may be.
- **The corners** are refused just when they break the rule under Filtering, whatever the pick and the
  window.
- **The filter** never looks ahead: changing the values after the window can't turn one answer into
  another. No settling sample is in the window or the noise.
- **The line of motion** is worked out from the whole window. With or without a filter, a window whose
  samples are all the same in your record gets no back azimuth and no candidates.
- **The noise level** is the largest vertical motion in the `--noise` seconds just before the pick,
  measured from their mean. **The first motion** is the top of the first swing between the pick and the
  window's end, allowing for the slack. Both allow for rounding.
- **No back azimuth is chosen** if the first motion is smaller than the noise, or if there are under two
  samples of noise. Two candidates are always exactly half a turn apart, and their reason is the first
  that applies.
- **Otherwise one is chosen** just when the line passes the checks at the top of this page: it agrees
  with the first motion, and is neither horizontal nor too close to vertical or horizontal for its
  scatter. The choice is always the line's lower end. So an error in the first motion can't reverse it,
  though an error in the line can.
- **The report** starts with that back azimuth or those two candidates, and then the incidence.
- **`--rotated`** rotates each of the record's samples once, in order, and keeps the rate. A run that
  succeeds has saved a file to that name. That the file holds those samples, with none missing and no
  digit lost, is only tested.
- **A record that was read as already rotated** is analyzed only with a tilt and an azimuth of 0.
- **At most two files are written,** the plots and any `--rotated` one, and only after the analysis has
  succeeded. An ordinary file is replaced only if it was found to be empty, or to start with `<svg` (for
  the plots) or the comment's line (for `--rotated`). If the record is `-`, then `--rotated` replaces
  only an empty one. A file that's put there during the save isn't seen.
- **A refused run** saves no file and prints no report. That it then exits with 1 or 2, and no other
  run does, is only tested.

Checked on every run: a back azimuth is from 0 to 3,599, and an incidence from 0 to 900. With
`--rotated`, before saving, the rotated samples are checked to be in the range that the command reads,
and to give the same back azimuth or candidates, and the same incidence. That an ordinary record passes
this check is only tested.

The proved rules rely on these jobs, which are only tested:
- Reading the file and the options.
- Giving the analysis the right samples for the window and the noise, filtered if you asked for that.
- The arithmetic: the rotation, the Butterworth filter and its settling time, the covariance and its
  axis, every angle, the comparison on the map, the slack, the noise's mean and the allowance for
  rounding.
- Telling that an output is the record itself, that a name such as /dev/stdin is standard input or a
  pipe, or that two outputs are one file.

These are only tested too:
- That the answer points at the earthquake however the sensor lies, and that neither an offset nor a
  fill value that has stopped ringing changes it.
- The plots, the wording of the reasons, the report's other lines and the exit codes.
- That `--rotated` changes neither the report nor the plots.

The tests locate synthetic earthquakes from generated directions, sensor orientations, noise and S
waves. They compare the analysis with an exact model and the filter with its textbook equations, read
the plotted paths back, and run a whole day at 100 samples a second. No record of a real earthquake has
been tried.
