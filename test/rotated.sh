#!/bin/sh
# Tests the built program's --rotated on real links, pipes and devices, and on a whole day's record.
# It runs in an empty folder.
set -eu
project=$(dirname "$0")/..
. "$project/test/expect.sh"
request='--pick 2 --tilt 12 --azimuth 140'
cp "$project/examples/quake.txt" quake.txt

# The README's example.
expect_exit 0 "$PROGRAM" quake.txt $request --rotated zne.txt
mv out expected
expect_text zne.txt '-11.991038410047198 -2.210843295078943 -1.6694818877056494'
expect_exit 0 "$PROGRAM" zne.txt --pick 2 --tilt 0 --azimuth 0
diff expected out

# The record survives, by whatever name --rotated reaches it.
ln -s quake.txt link.txt
expect_exit 2 "$PROGRAM" quake.txt $request --rotated link.txt
expect_text err 'would overwrite the record'
expect_exit 2 "$PROGRAM" - $request --rotated quake.txt < quake.txt
expect_text err 'would overwrite the record'
cat quake.txt | expect_exit 2 "$PROGRAM" - $request --rotated link.txt
expect_text err 'would overwrite a file'
cmp quake.txt "$project/examples/quake.txt"

# So does one that was itself saved that way.
cp zne.txt copy.txt
upright='--pick 2 --tilt 0 --azimuth 0'
expect_exit 2 "$PROGRAM" - $upright --rotated zne.txt < zne.txt
expect_text err 'would overwrite the record'
for input in - /dev/stdin; do
  cat zne.txt | expect_exit 2 "$PROGRAM" $input $upright --rotated zne.txt
  expect_text err 'would overwrite the record'
done
cmp zne.txt copy.txt

# The plots don't overwrite the rotated record through a link that leads nowhere yet.
ln -s new.txt link.svg
expect_exit 2 "$PROGRAM" quake.txt $request --rotated new.txt --plot link.svg
expect_text err 'would overwrite the file that --rotated saves'
[ ! -e new.txt ] || { echo 'a refused run saved the rotated record'; exit 1; }

# Both can be thrown away, but a folder or a named pipe can't be written to.
expect_exit 0 "$PROGRAM" quake.txt $request --rotated /dev/null --plot /dev/null
mkdir folder
expect_exit 3 "$PROGRAM" quake.txt $request --rotated folder
mkfifo pipe
expect_exit 3 "$PROGRAM" quake.txt $request --rotated pipe

# A day at 100 samples a second, in which each sample after the earthquake has its own number.
numbered() { seq 301 8640000 | sed "s/\$/ $1/"; }
{ cat quake.txt; numbered '1 2'; } > day.txt
expect_exit 0 "$PROGRAM" day.txt --pick 2 --tilt 0 --azimuth 90 --highpass 2 --rotated zne.txt
mv out expected
[ "$(tail -n +303 zne.txt | cksum)" = "$(numbered '-2 1' | cksum)" ] \
  || { echo "the day's samples aren't all there, in order"; exit 1; }
expect_exit 0 "$PROGRAM" zne.txt --pick 2 --tilt 0 --azimuth 0 --highpass 2
diff expected out
