#!/bin/bash
# Tests that --rotated replaces nothing when the record comes from standard input or a pipe, by each
# way that a shell has to send it.
set -eu
project=$(dirname "$0")/..
. "$project/test/expect.sh"

# It's over 64 KB, so bash puts a here-string in a temporary file and not in a pipe.
awk -v samples=3000 -v amplitude=1000 -v noise=12 -f "$project/test/quake.awk" > quake.txt
expect_exit 0 "$PROGRAM" quake.txt --pick 2 --tilt 12 --azimuth 140 --rotated saved.txt
rm particle-motion.svg
ln -s /dev/stdin stdin.txt
mkfifo fifo

# Runs the command with the exit code that's expected in $exit_code.
run() { expect_exit "$exit_code" "$PROGRAM" "$1" --pick 2 --tilt 0 --azimuth 0 --rotated zne.txt; }

routes=(
  'cat sent.txt | run -'
  'cat sent.txt | run /dev/stdin'
  'run - < sent.txt'
  'run - <> sent.txt'
  'run /dev/stdin < sent.txt'
  'run /dev/fd/0 < sent.txt'
  'run stdin.txt < sent.txt'
  'run - <<< "$(cat sent.txt)"'
  'run /dev/stdin <<< "$(cat sent.txt)"'
  'run /dev/fd/3 3<<< "$(cat sent.txt)"'
  'run <(cat sent.txt)'
  'timeout 60 sh -c "cat sent.txt > fifo" & run fifo; wait'
)

for edit in 'cat' 'head -n 280' 'head -n 2800' 'tail -n +2' 'sed 9d'; do
  $edit saved.txt > sent.txt
  for route in "${routes[@]}"; do
    echo "$edit: $route"
    cp saved.txt zne.txt
    exit_code=2
    eval "$route"
    expect_text err 'would overwrite the record'
    cmp saved.txt zne.txt
    [ ! -s out ] && [ ! -e particle-motion.svg ] || { echo 'a refused run wrote something'; exit 1; }

    # A file that's empty or missing has nothing to lose.
    exit_code=0
    for clear in 'truncate -s 0' rm; do
      $clear zne.txt
      eval "$route"
      expect_text zne.txt 'rate 100'
    done
    rm particle-motion.svg
  done
done

# A record that's named replaces an earlier one, even by way of a link.
ln -s sent.txt link.txt
for name in sent.txt link.txt; do
  cp saved.txt zne.txt
  run $name
  [ "$(wc -l < zne.txt)" = "$(wc -l < sent.txt)" ] || { echo "$name didn't replace it"; exit 1; }
done
