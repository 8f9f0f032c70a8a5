#!/bin/sh
# Tests input and output that aren't ordinary files: standard input, devices, folders and pipes.
set -eu
project=$(dirname "$0")/..
. "$project/test/expect.sh"
cp "$project/examples/quake.txt" quake.txt
request='--pick 2 --tilt 12 --azimuth 140'
"$PROGRAM" quake.txt $request > expected

# Standard input may be a file or a pipe.
expect_exit 0 "$PROGRAM" - $request < quake.txt
diff expected out
cat quake.txt | expect_exit 0 "$PROGRAM" - $request
diff expected out

# A report that's lost isn't a success.
if [ -w /dev/full ]; then
  expect_exit 3 sh -c '"$@" > /dev/full' sh "$PROGRAM" quake.txt $request
  expect_text err 'the output is incomplete'
fi

# A device is written to, and two outputs can share it.
expect_exit 0 "$PROGRAM" quake.txt $request --plot /dev/null
diff expected out
expect_exit 0 "$PROGRAM" quake.txt $request --rotated /dev/null --plot /dev/null

# A folder or a named pipe can't be written to.
mkdir folder
mkfifo pipe
for option in --plot --rotated; do
  expect_exit 3 "$PROGRAM" quake.txt $request $option folder
  expect_exit 3 "$PROGRAM" quake.txt $request $option pipe
done
