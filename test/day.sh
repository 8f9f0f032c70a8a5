#!/bin/sh
# Analyzes a whole day at 100 samples a second, with no filter.
set -eu
project=$(dirname "$0")/..
. "$project/test/expect.sh"
request='--pick 2 --tilt 12 --azimuth 140'
awk -v samples=8640000 -v amplitude=1000 -v noise=12 -f "$project/test/quake.awk" > day.txt

# The day starts with the example's samples, so the usual window gives the example's report.
"$PROGRAM" "$project/examples/quake.txt" $request > expected
expect_exit 0 "$PROGRAM" day.txt $request
diff expected out

# With all of it in the window.
expect_exit 0 "$PROGRAM" day.txt $request --before 1e9 --after 1e9
expect_text out 'window: 0 s to 86399.99 s, 8640000 samples'
expect_text particle-motion.svg '</svg>'
