# backazimuth

This command finds where an earthquake came from, using the record of one borehole station. A buried
sensor is usually tilted and turned, so the command first rotates its three components into vertical,
north and east. It then finds the P wave's line of motion from the covariance of a window around your
pick, and uses the first vertical motion to choose which end of that line is the source.

## Locating an earthquake

Give the command a sample file, the time at which the P wave arrives, and the sensor's tilt and azimuth.
From the top of this project, these two lines build it and run it on an example:

    stet build
    tmp/main examples/quake.txt --pick 2 --tilt 12 --azimuth 140

That plots the particle motion in three planes, side by side, in particle-motion.svg. It also prints this
report:

    back azimuth: 574 tenths of a degree (57.4°)
    incidence: 320 tenths of a degree (32.0°)
    first motion: up 703.1 at 2.05 s
    noise level: 13.81
    rectilinearity: 0.990
    window: 1.95 s to 2.5 s, 56 samples

The back azimuth is the direction from the station to the source, clockwise from north. The incidence is
the line's angle from the vertical. Rectilinearity is 1 for motion along a line, and the lower it is, the
less the angles mean.

## The sample file

A sample file is plain text, like this:

    # Anything after a # is a comment.
    rate 100
    -11.6 8.7 -3.5
    4.2 0.9 1.1e1

The first line gives the samples per second. Each line after it has Z, H1 and H2, in any one unit. On
an upright sensor Z is positive upward, and H2 is 90° clockwise from H1, as east is from north. Name
the file `-` to read standard input.

## Options

| Option | Meaning | Default |
|-|-|-|
| `--pick SECONDS` | when the P wave arrives, counted from the first sample | required |
| `--azimuth DEGREES` | where H1 would point if the sensor were stood upright, clockwise from north | required |
| `--tilt DEGREES` | how far Z leans from straight up, from 0 to 180 | required |
| `--tilt-toward DEGREES` | which way the sensor's top leans | the azimuth, so H1 dips |
| `--before SECONDS`, `--after SECONDS` | the window around the pick | 0.05 and 0.5 |
| `--min-samples N` | the fewest samples that the clipped window may hold | 10 |
| `--noise SECONDS` | how long before the pick to measure the noise | 2 |
| `--pick-slack N` | how many samples early the pick may be | 2 |
| `--highpass HZ`, `--lowpass HZ` | the corners of the filter | no filter |
| `--plot FILE` | where to write the plots | particle-motion.svg |
| `--rotated FILE` | where to save the record as up, north and east | not saved |

## When neither direction is chosen

A line of motion has two ends, half a turn apart. If the command can't tell which is the source, it prints
both as `candidate:` lines, as it does for the example with `--pick 1.9`. The report and the plots give
the first of these reasons that applies:

1. There are fewer than two samples of noise before the pick.
2. The first motion is smaller than the noise.
3. The line is horizontal, with an incidence of 90.0°.
4. The ground doesn't move up or down from the pick to the window's end.
5. The first motion and the line disagree. They put the source on different sides, or the angle between
   them in space is over 45.0°.
6. The line is too close to vertical for its scatter, which means that the incidence is less than the
   scatter.
7. The line is too close to horizontal for its scatter, which means that 90° minus the incidence is less
   than the scatter.

The scatter is the angle whose tangent is the square root of 1 minus the unrounded rectilinearity, so 0.99
gives 5.7°. Each angle is rounded to a tenth of a degree first. An angle that equals its limit in 5, 6
or 7 still chooses, and so does a first motion that's exactly as large as the noise.

## Filtering

Ocean microseism or drift can be larger than the P wave. `--highpass HZ` takes out what's below its
corner, `--lowpass HZ` takes out what's above, and together they pass a band. The earthquake in the
next example is at 60°. With no filter the command follows the microseism and chooses 316.6°, but a
high-pass finds the P wave:

    tmp/main examples/microseism.txt --pick 4 --tilt 12 --azimuth 140 --highpass 2

That prints the following, and the plots show its last line too:

    back azimuth: 601 tenths of a degree (60.1°)
    incidence: 298 tenths of a degree (29.8°)
    first motion: up 74.77 at 4.025 s
    noise level: 4.259
    rectilinearity: 0.999
    window: 3.95 s to 4.5 s, 23 samples
    filter: high-pass 2 Hz

Each filter is a four-pole Butterworth, with a gain of 1/√2 at its corner. It runs once, forward in
time, so the arrival isn't smeared into the noise. The line of motion, the noise, the first motion and
the plots all come from the filtered samples. A corner has to be above 0 and below half the record's
rate, and the high-pass corner below the low-pass one. A window whose samples are all the same in your
record, as in a gap, is refused just as it is with no filter.

**How much record you need.** A filter rings when it starts, and takes 3 seconds divided by the lowest
corner to settle. The window and the noise are clipped to what comes after that, and an earlier pick is
refused. So before the pick, allow the settling time plus `--noise`, or plus `--before` if that's
longer. With the defaults that's 5 s for `--highpass 1`, and 32 s for `--highpass 0.1`. With fewer than
two settled samples before the pick, neither candidate is chosen. A fill value such as 1e20 rings for
longer, but once that has died away it leaves no trace in the report.

**Slack.** A low-pass makes the arrival rise slowly, so half a period of its corner is added to
`--pick-slack`. At 50 samples a second, `--lowpass 5` turns the default of 2 into 7.

## Saving the rotated record

With an answer or two candidates, `--rotated FILE` also saves the whole record as a sample file. The
report and the plots are the same as without it.

    tmp/main examples/quake.txt --pick 2 --tilt 12 --azimuth 140 --rotated zne.txt

After a comment and the rate, zne.txt has up, north and east for each of the record's samples, in
order, with enough digits that nothing is lost:

    # Rotated to vertical, north and east.
    rate 100
    -11.991038410047198 -2.210843295078943 -1.6694818877056494

Your own comments aren't copied. The samples keep their offset and aren't filtered, so you can try other
corners on the file. Read back with `--tilt 0 --azimuth 0` and the same pick, window and filter, it gives
the same answer. A file that wouldn't do so isn't saved, and the Limits below say when that happens.
A day at 100 samples a second takes about 3 s and 490 MB of disk.

With any other tilt or azimuth, a record whose first line is that comment is refused as already rotated.
To turn it on purpose, delete that line.

## Which files may be overwritten

The command refuses a run that would break one of these rules, and leaves the file as it was.

- The record is never overwritten, even if an earlier run saved it.
- The plots replace an ordinary file only if it's empty or its first four bytes are `<svg`, as in the
  command's own plots. The file's name makes no difference.
- `--rotated` replaces an ordinary file only if it's empty or its first line is the comment above, as in
  the last run's file. A record that comes from standard input or a pipe could be from any file, so then
  only an empty one is replaced.
- The report, the plots and the rotated record each need a file of their own, by whatever name it's
  reached, so `> particle-motion.svg` is refused. But `--plot /dev/stdout` is allowed, and prints the
  plots and then the report.

## Exit codes

| Code | Meaning |
|-|-|
| 0 | The command gave an answer or two candidates. |
| 1 | It refused the pick, the window or the window's motion. |
| 2 | An option, a corner or the record is bad, or an output would overwrite a file that it mustn't. |
| 3 | It couldn't write its output, or the rotated record wouldn't read back. |

With 1 or 2 it writes nothing, and if a file isn't saved, no report is printed.

A bad corner, or a record that's already rotated, is reported ahead of a refused pick or window. A
refused record or window is reported ahead of a file that doesn't start with `<svg`, or any trouble with
the report's file or `--rotated`.

## Limits

- The wave is taken to come from below. One from above gets the opposite back azimuth.
- Noise alone can get a chosen bearing, more often in a narrow band or just after a filter settles.
- A dead channel, clipping, a dropout or fill value near the pick, and a filter's ringing after a gap
  aren't noticed. They can give a wrong bearing with a high rectilinearity.
- Drift can pass for a first motion, even in a record with no earthquake. `--highpass` takes out a
  steady drift, but only weakens motion that's a little below its corner. `--lowpass` alone
  leaves it in.
- A filter shrinks and delays the first motion. So the printed size isn't the ground's, and the times
  aren't corrected for the delay. A low `--lowpass` needs a longer `--after`, or the window may end
  before the first swing's top.
- The slack (`--pick-slack`) can skip a weak first swing of a sample or two, or a longer one with
  `--lowpass`. The second swing is then taken for the first motion.
- The checks on the 45° angle and on the scatter make a wrong bearing rare, but can't rule it out. An S
  wave can still drag the line, so set `--after` to end the window before it. The checks also hold back
  some right answers for weak, steep waves.
- `--rotated` exits with 3 if a rotated value is over 1e300. With a filter, it can also do so if the
  motion is under about 1e-13 of the offset, as in a synthetic record with no noise, or if an angle is
  halfway between two tenths of a degree. In those two cases, save it without the filter, since the file
  is the same.
- A pipe doesn't say where it leads. So with `--plot f | tee f`, the plots replace the report unnoticed.
  Nor can the command tell that its report is redirected to the file that a piped record came from.

## What's proved and what's tested

The compiler proves these rules for every run that doesn't stop on an internal error (a panic):
- **The window** lies inside the record, starts before it ends and holds at least the minimum. It has
  the samples that you asked for, to the nearest sample, clipped to the record and past any settling
  samples. No window that meets these rules is refused, though its motion may be.
- **The corners** are refused just when they break the rule under Filtering, whatever the pick and the
  window.
- **The filter** never looks ahead: changing the values after the window can't turn one answer into
  another. No settling sample is in the window or the noise.
- **The line of motion** is worked out from the whole window. With or without a filter, a window whose
  samples are all the same in your record gets no back azimuth and no candidates.
- **The noise level** is the largest vertical motion in the `--noise` seconds just before the pick,
  measured from their mean. **The first motion** is the top of the first swing between the pick and the
  window's end, allowing for the slack. Both allow for rounding.
- **No back azimuth is chosen** if the first motion is smaller than the noise, or if there are under two
  samples of noise. Two candidates are always exactly half a turn apart, and their reason is the first
  that applies.
- **Otherwise one is chosen** just when none of the other reasons under "When neither direction is
  chosen" applies. The choice is always the line's lower end. So an error in the first motion can't
  reverse it, though an error in the line can.
- **The report** starts with that back azimuth or those two candidates, and then the incidence.
- **`--rotated`** rotates each of the record's samples once, in order, and keeps the rate. A run that
  succeeds has saved a file to that name. That the file holds those samples, with none missing and no
  digit lost, is only tested.
- **A record that was read as already rotated** is analyzed only with a tilt and an azimuth of 0.
- **At most two files are written,** the plots and any `--rotated` one, and only after the analysis has
  succeeded. An ordinary file is replaced only if it was found to be empty, or to start with `<svg` (for
  the plots) or the comment's line (for `--rotated`). If the record is `-`, then `--rotated` replaces
  only an empty one. A file that's put there during the save isn't seen.
- **A refused run** saves no file and prints no report. That it then exits with 1 or 2, and no other
  run does, is only tested.

Every run checks that a back azimuth is from 0 to 3,599 tenths of a degree, and an incidence from 0 to
900. Before `--rotated` saves, it checks that the rotated samples are in the range that the command reads,
and that they give the same back azimuth or candidates, and the same incidence. That an ordinary record
passes this check is only tested.

The proved rules rely on these parts, which are only tested:
- The command reads the file and the options correctly.
- It gives the analysis the right samples for the window and the noise, filtered if you asked for that.
- Its arithmetic is right. That's the rotation, the Butterworth filter and its settling time, the
  covariance and its axis, every angle, the comparison on the map, the slack, the noise's mean and the
  allowance for rounding.
- It can tell that an output is the record itself, that a name such as /dev/stdin is standard input or a
  pipe, and that two outputs are one file.

These things are only tested too:
- The answer points at the earthquake however the sensor lies, and neither an offset nor a fill value
  that has stopped ringing changes it.
- The plots, the wording of the reasons, the report's other lines and the exit codes are right.
- `--rotated` changes neither the report nor the plots.

The tests locate synthetic earthquakes from generated directions, sensor orientations, noise and S
waves. They compare the analysis with an exact model and the filter with its textbook equations, read
the plotted paths back, and run a whole day at 100 samples a second. No record of a real earthquake has
been tried.
