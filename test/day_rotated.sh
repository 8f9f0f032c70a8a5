#!/bin/sh
# Saves a whole day at 100 samples a second with --rotated, and reads it back.
set -eu
project=$(dirname "$0")/..
. "$project/test/expect.sh"

# Each sample after the earthquake has its own number.
numbered() { seq 301 8640000 | sed "s/\$/ $1/"; }
{ cat "$project/examples/quake.txt"; numbered '1 2'; } > day.txt
expect_exit 0 "$PROGRAM" day.txt --pick 2 --tilt 0 --azimuth 90 --highpass 2 --rotated zne.txt
mv out expected
[ "$(tail -n +303 zne.txt | cksum)" = "$(numbered '-2 1' | cksum)" ] \
  || { echo "the day's samples aren't all there, in order"; exit 1; }
expect_exit 0 "$PROGRAM" zne.txt --pick 2 --tilt 0 --azimuth 0 --highpass 2
diff expected out
