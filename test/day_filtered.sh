#!/bin/sh
# Filters a whole day at 100 samples a second, with all of it in the window.
set -eu
project=$(dirname "$0")/..
. "$project/test/expect.sh"
request='--pick 2 --tilt 12 --azimuth 140'
awk -v samples=8640000 -v amplitude=1000 -v noise=12 -f "$project/test/quake.awk" > day.txt

expect_exit 0 "$PROGRAM" day.txt $request --before 1e9 --after 1e9 --highpass 2 --lowpass 10
expect_text out 'window: 1.5 s to 86399.99 s, 8639850 samples'
expect_text particle-motion.svg '</svg>'
