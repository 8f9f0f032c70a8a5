#!/bin/sh
# Tests that no output of the built program lands on another. It runs in an empty folder.
set -eu
project=$(dirname "$0")/..
. "$project/test/expect.sh"
cp "$project/examples/quake.txt" quake.txt
request='--pick 2 --tilt 12 --azimuth 140'

# Runs the command with its report going to the file $1, and with any other options.
run() {
  report=$1
  shift
  "$PROGRAM" quake.txt $request "$@" > "$report"
}

expect_empty() { [ ! -s "$1" ] || { echo "$1 was written"; exit 1; }; }

expect_exit 2 run particle-motion.svg
expect_text err 'the plots would overwrite the report'
expect_exit 2 run f --plot f
expect_text err 'the plots would overwrite the report'
expect_exit 2 run f --rotated f
expect_text err '--rotated would overwrite the report'
ln -s a l
expect_exit 2 run /dev/null --rotated l --plot a
expect_text err 'the plots would overwrite the file that --rotated saves'
for file in particle-motion.svg f a; do expect_empty $file; done
