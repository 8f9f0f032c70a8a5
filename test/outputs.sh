#!/bin/sh
# Tests that no output of the built program lands on another.
set -eu
project=$(dirname "$0")/..
. "$project/test/expect.sh"
cp "$project/examples/quake.txt" quake.txt
request='--pick 2 --tilt 12 --azimuth 140'

# Runs the command with its report going to the file $1, and with any other options.
run() {
  report=$1
  shift
  "$PROGRAM" quake.txt $request "$@" > "$report"
}

expect_exit 2 run particle-motion.svg
expect_text err 'the plots would overwrite the report'
expect_exit 2 run f --plot f
expect_text err 'the plots would overwrite the report'
expect_exit 2 run f --rotated f
expect_text err '--rotated would overwrite the report'
ln -s a l
expect_exit 2 run /dev/null --rotated l --plot a
expect_text err 'the plots would overwrite the file that --rotated saves'
for file in particle-motion.svg f a; do expect_empty $file; done

# Starts afresh with several names for the file $1. Its hard link is one only if it's there.
make_names() {
  rm -rf "$1" "$1".*
  mkdir "$1.d"
  ln -s "$1" "$1.link"
  ln -s "../$1.link" "$1.d/link"
  ln -s "$PWD" "$1.here"
  names="$1 ./$1 $PWD/$1 $1.d/../$1 $1.link $1.d/link $1.here/$1"
  if [ "$2" = empty ]; then
    : > "$1"
    ln "$1" "$1.hard"
    names="$names $1.hard"
  fi
}

expect_refusal() {
  expect_exit 2 run "$@"
  expect_text err 'would overwrite'
  for file in f f.hard other "$1"; do expect_empty "$file"; done
}

# Whichever two outputs share a file, by whatever names, the run is refused and writes nothing.
for state in missing empty; do
  make_names f $state
  for one in $names; do
    for two in $names; do
      make_names f $state
      expect_refusal report --plot "$one" --rotated "$two"
      expect_text err 'the plots would overwrite the file that --rotated saves'
      [ $state = empty ] || [ ! -e f ] || { echo 'f was made'; exit 1; }
      expect_refusal "$one" --plot "$two" --rotated other
      expect_refusal "$one" --plot other --rotated "$two"
    done
  done
done
ln -s /dev/stdout stdout.link
expect_refusal f --plot stdout.link --rotated other
expect_refusal f --plot other --rotated /dev/stdout
expect_refusal f --plot /dev/stdout --rotated f

# By the same names, three files each get all of their output.
expect_exit 0 run expected.txt --plot expected.svg --rotated expected.zne
for state in missing empty; do
  for form in '%s' '%s.link' '%s.d/link'; do
    for file in txt svg zne; do make_names $file $state; done
    expect_exit 0 run "$(printf $form txt)" --plot "$(printf $form svg)" --rotated "$(printf $form zne)"
    for file in txt svg zne; do cmp expected.$file $file; done
  done
done

# Plots that are sent down one of the command's streams come ahead of the report.
cat expected.svg expected.txt > expected.both
for redirection in '/dev/stdout > f' '/dev/stdout >> f' '/dev/stdout | cat > f' '/dev/fd/1 > f' \
  '/dev/stderr > f 2>&1' '/dev/fd/3 > f 3> f'; do
  rm f
  eval '"$PROGRAM" quake.txt $request --plot' "$redirection"
  cmp expected.both f
done
