# The scripts

`stet test --scripts` runs each of these in an empty folder, with the built program in `$PROGRAM`. They
are for what a simulated machine can't show, so any other check of the command goes in src/main*.tests.

| A check of | Goes in |
|-|-|
| an example in the main README.md | readme.sh |
| reading standard input, or writing to a device, a folder or a pipe | streams.sh |
| an output that would land on the record | record_kept.sh |
| two outputs that would land on each other | outputs.sh |
| a way to pipe in the record, after which `--rotated` may replace nothing | piped.sh |
| the largest record | day.sh, day_filtered.sh or day_rotated.sh |

They share the checks in expect.sh, and quake.awk makes their records. Keep each script under a minute.
