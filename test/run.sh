#!/bin/sh
# Tests the built program, $PROGRAM, on real files and pipes, and on a whole day's record. It runs
# in an empty folder.
set -eu
project=$(dirname "$0")/..
. "$project/test/expect.sh"
sensor='--tilt 12 --azimuth 140'

# The README's example.
cp "$project/examples/quake.txt" quake.txt
cat > expected <<'END'
back azimuth: 574 tenths of a degree (57.4°)
incidence: 320 tenths of a degree (32.0°)
first motion: up 703.1 at 2.05 s
noise level: 13.81
rectilinearity: 0.990
window: 1.95 s to 2.5 s, 56 samples
END
expect_exit 0 "$PROGRAM" quake.txt --pick 2 $sensor
diff expected out
expect_text particle-motion.svg 'Back azimuth 57.4°, incidence 32.0°'

# Its example of a filter.
cat > expected_filtered <<'END'
back azimuth: 601 tenths of a degree (60.1°)
incidence: 298 tenths of a degree (29.8°)
first motion: up 74.77 at 4.025 s
noise level: 4.259
rectilinearity: 0.999
window: 3.95 s to 4.5 s, 23 samples
filter: high-pass 2 Hz
END
expect_exit 0 "$PROGRAM" "$project/examples/microseism.txt" --pick 4 $sensor --highpass 2
diff expected_filtered out
expect_text particle-motion.svg '>filter: high-pass 2 Hz<'

# Standard input may be a file or a pipe.
expect_exit 0 "$PROGRAM" - --pick 2 $sensor < quake.txt
diff expected out
cat quake.txt | expect_exit 0 "$PROGRAM" - --pick 2 $sensor
diff expected out

# A report that's lost isn't a success.
if [ -w /dev/full ]; then
  expect_exit 3 sh -c '"$@" > /dev/full' sh "$PROGRAM" quake.txt --pick 2 $sensor
  expect_text err 'the output is incomplete'
fi

# The record survives, by whatever name --plot reaches it.
ln -s quake.txt link.svg
expect_exit 2 "$PROGRAM" quake.txt --pick 2 $sensor --plot link.svg
expect_text err 'would overwrite the record'
expect_exit 2 "$PROGRAM" - --pick 2 $sensor --plot quake.txt < quake.txt
expect_text err 'would overwrite the record'

# In these the program can't tell which file its input is.
cat quake.txt | expect_exit 2 "$PROGRAM" - --pick 2 $sensor --plot link.svg
expect_text err 'would overwrite a file'
expect_exit 2 "$PROGRAM" - --pick 2 $sensor --plot quake.txt <> quake.txt
expect_text err 'would overwrite a file'
{ read -r _; expect_exit 2 "$PROGRAM" - --pick 2 $sensor --plot quake.txt; } < quake.txt
expect_text err 'would overwrite a file'
cmp quake.txt "$project/examples/quake.txt"

# So does a compressed one.
gzip -c quake.txt > quake.gz
gunzip -c quake.gz | expect_exit 2 "$PROGRAM" - --pick 2 $sensor --plot quake.gz
expect_text err 'would overwrite a file'
gunzip -c quake.gz | cmp - quake.txt

# A device is written to, and a folder or a named pipe can't be.
expect_exit 0 "$PROGRAM" quake.txt --pick 2 $sensor --plot /dev/null
diff expected out
mkdir folder
expect_exit 3 "$PROGRAM" quake.txt --pick 2 $sensor --plot folder
mkfifo pipe
expect_exit 3 "$PROGRAM" quake.txt --pick 2 $sensor --plot pipe

# A day at 100 samples a second, with the usual window and then with all of it in the window.
awk -v samples=8640000 -v amplitude=1000 -v noise=12 -f "$project/test/quake.awk" > day.txt
expect_exit 0 "$PROGRAM" day.txt --pick 2 $sensor
diff expected out
expect_exit 0 "$PROGRAM" day.txt --pick 2 $sensor --before 1e9 --after 1e9
expect_text out 'window: 0 s to 86399.99 s, 8640000 samples'
expect_text particle-motion.svg '</svg>'

# And with all of it filtered.
expect_exit 0 "$PROGRAM" day.txt --pick 2 $sensor --before 1e9 --after 1e9 --highpass 2 --lowpass 10
expect_text out 'window: 1.5 s to 86399.99 s, 8639850 samples'
expect_text particle-motion.svg '</svg>'
