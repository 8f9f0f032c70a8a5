#!/bin/sh
# Tests that no output overwrites the record, by whatever name it's reached.
set -eu
project=$(dirname "$0")/..
. "$project/test/expect.sh"
cp "$project/examples/quake.txt" quake.txt
request='--pick 2 --tilt 12 --azimuth 140'
ln -s quake.txt link
gzip -c quake.txt > quake.gz

for option in --plot --rotated; do
  expect_exit 2 "$PROGRAM" quake.txt $request $option link
  expect_text err 'would overwrite the record'
  expect_exit 2 "$PROGRAM" - $request $option quake.txt < quake.txt
  expect_text err 'would overwrite the record'

  # In these the program can't tell which file its input is, so it goes by what the file holds.
  cat quake.txt | expect_exit 2 "$PROGRAM" - $request $option link
  expect_text err 'would overwrite a file'
  expect_exit 2 "$PROGRAM" - $request $option quake.txt <> quake.txt
  expect_text err 'would overwrite a file'
  { read -r _; expect_exit 2 "$PROGRAM" - $request $option quake.txt; } < quake.txt
  expect_text err 'would overwrite a file'
  cmp quake.txt "$project/examples/quake.txt"

  gunzip -c quake.gz | expect_exit 2 "$PROGRAM" - $request $option quake.gz
  expect_text err 'would overwrite a file'
  gunzip -c quake.gz | cmp - quake.txt
done

# The report doesn't land on the record.
for input in quake.txt '- < quake.txt'; do
  expect_exit 2 eval '"$PROGRAM" $request --plot other' "$input" '1<> quake.txt'
  expect_text err 'the report would overwrite the record'
  cmp quake.txt "$project/examples/quake.txt"
  expect_empty other
done

# A record that --rotated saved is kept too.
expect_exit 0 "$PROGRAM" quake.txt $request --rotated zne.txt
cp zne.txt copy.txt
expect_exit 2 "$PROGRAM" - --pick 2 --tilt 0 --azimuth 0 --rotated zne.txt < zne.txt
expect_text err 'would overwrite the record'
cmp zne.txt copy.txt
