#!/bin/sh
# Runs README.md's examples as they're shown.
set -eu
project=$(dirname "$0")/..
. "$project/test/expect.sh"
cp -R "$project/examples" examples
sensor='--tilt 12 --azimuth 140'

cat > expected <<'END'
back azimuth: 574 tenths of a degree (57.4°)
incidence: 320 tenths of a degree (32.0°)
first motion: up 703.1 at 2.05 s
noise level: 13.81
rectilinearity: 0.990
window: 1.95 s to 2.5 s, 56 samples
END
expect_exit 0 "$PROGRAM" examples/quake.txt --pick 2 $sensor
diff expected out
expect_text particle-motion.svg 'Back azimuth 57.4°, incidence 32.0°'

# Filtering.
cat > expected_filtered <<'END'
back azimuth: 601 tenths of a degree (60.1°)
incidence: 298 tenths of a degree (29.8°)
first motion: up 74.77 at 4.025 s
noise level: 4.259
rectilinearity: 0.999
window: 3.95 s to 4.5 s, 23 samples
filter: high-pass 2 Hz
END
expect_exit 0 "$PROGRAM" examples/microseism.txt --pick 4 $sensor --highpass 2
diff expected_filtered out
expect_text particle-motion.svg '>filter: high-pass 2 Hz<'

# Saving the rotated record.
expect_exit 0 "$PROGRAM" examples/quake.txt --pick 2 $sensor --rotated zne.txt
diff expected out
expect_text zne.txt '-11.991038410047198 -2.210843295078943 -1.6694818877056494'
expect_exit 0 "$PROGRAM" zne.txt --pick 2 --tilt 0 --azimuth 0
diff expected out
