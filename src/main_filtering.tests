// Tests the command with --highpass and --lowpass.
import server/scenarios { CommandResult, read_file }
import ./main { failure, run_on, tilted, upright, with_tool }
import ./records { microseism, sample_file }

const weak_wave_band = "--pick 3 --tilt 8 --azimuth 75 --highpass 1.5 --lowpass 5"

// `late_quake` in meters, with another fill value.
fn late_quake_in_meters() -> Text {
  samples =
    records.late_quake.lines()[2..].map(line => line.words().map(word => "{word}e-10").join(" "))
  sample_file(25.0, "-12345 -12345 -12345\n" + samples.join("\n"))
}

// What a filter takes out.

test "with no filter, the microseism's direction is found" with scenarios {
  stdout = """
    back azimuth: 3166 tenths of a degree (316.6°)
    incidence: 168 tenths of a degree (16.8°)
    first motion: down 1842 at 4.5 s
    noise level: 1198
    rectilinearity: 0.981
    window: 3.95 s to 4.5 s, 23 samples

    """
  with_tool(() => {
    expect run_on(microseism, "--pick 4 {tilted}") == CommandResult { stdout }
  })
}

test "a high-pass finds the P wave under a microseism, whatever follows the window" with scenarios {
  stdout = """
    back azimuth: 601 tenths of a degree (60.1°)
    incidence: 298 tenths of a degree (29.8°)
    first motion: up 74.77 at 4.025 s
    noise level: 4.259
    rectilinearity: 0.999
    window: 3.95 s to 4.5 s, 23 samples
    filter: high-pass 2 Hz

    """
  lines = microseism.lines()
  spikes = List.filled_by(9, index => "{9_000_000 - index % 2 * 18_000_000} -7000000 8000000\n")
  spoiled = lines[..lines.size - 9].join("\n") + "\n" + spikes.join("")
  contents = each(microseism, spoiled[..])
  with_tool(() => {
    expect run_on(contents, "--pick 4 --highpass 2 {tilted}") == CommandResult { stdout }
  })
}

test "a low-pass finds the P wave under a hum" with scenarios {
  stdout = """
    back azimuth: 3008 tenths of a degree (300.8°)
    incidence: 411 tenths of a degree (41.1°)
    first motion: down 82.12 at 1.76 s
    noise level: 2.316
    rectilinearity: 1.000
    window: 1.54 s to 2.1 s, 29 samples
    filter: low-pass 6 Hz

    """
  with_tool(() => {
    expect run_on(records.hum, "--pick 1.6 --tilt 25 --azimuth 310 --lowpass 6")
      == CommandResult { stdout }
  })
}

test "a high-pass doesn't leave the rounding of a steep drift in whole counts as motion"
    with scenarios {
  steps = List.filled(194, 0) + [50, 90, -50, -90, 30, -30]
  samples = List.filled_by(steps.size, index => {
    "{1_000_003 * index + 4 * steps[index]} {-3 * steps[index]} 0"
  })

  stdout = """
    back azimuth: 0 tenths of a degree (0.0°)
    incidence: 369 tenths of a degree (36.9°)
    first motion: up 69.36 at 48.5 s
    noise level: 0
    rectilinearity: 1.000
    window: 47.5 s to 49.75 s, 10 samples
    filter: high-pass 0.5 Hz

    """
  with_tool(() => {
    options = "--pick 47.5 {upright} --highpass 0.5 --after 2.5 --noise 10"
    expect run_on(sample_file(4.0, samples.join("\n")), options) == CommandResult { stdout }
  })
}

test "a filter finds no bearing in a gap" with scenarios {
  (start, zeros, request) = each(
    (records.before_slow_gap, 1000, "--pick 48 --highpass 0.1"),
    (records.before_fast_gap, 5000, "--pick 49 --lowpass 40"),
  )
  with_tool(() => {
    expect run_on(start + "0 0 0\n".repeat(zeros), "{request} {tilted}")
      == failure(1, "the ground doesn't move in the window")
    expect read_file("particle-motion.svg") is none
  })
}

test "a fill value in the first sample doesn't spoil an earthquake much later" with scenarios {
  chosen = """
    back azimuth: 566 tenths of a degree (56.6°)
    incidence: 318 tenths of a degree (31.8°)
    first motion: up 285.9 at 25.04 s
    noise level: 9.69
    rectilinearity: 1.000
    window: 24.96 s to 25.52 s, 15 samples
    filter: high-pass 2 Hz

    """
  undecided = """
    back azimuth: not chosen, because the first motion is smaller than the noise
    candidate: 567 tenths of a degree (56.7°)
    candidate: 2367 tenths of a degree (236.7°)
    incidence: 317 tenths of a degree (31.7°)
    first motion: up 2.492e-10 at 24.8 s
    noise level: 1.273e-09
    rectilinearity: 1.000
    window: 24.68 s to 25.24 s, 15 samples
    filter: high-pass 2 Hz

    """
  options = "{tilted} --highpass 2 {each("", "--rotated z")}"
  with_tool(() => {
    expect run_on(records.late_quake, "--pick 25 {options}") == CommandResult { stdout: chosen }
    expect run_on(late_quake_in_meters(), "--pick 24.72 {options}")
      == CommandResult { stdout: undecided }
  })
}

// Settling and slack.

test "the window and the noise are clipped to where the filter has settled" with scenarios {
  stdout = """
    back azimuth: 602 tenths of a degree (60.2°)
    incidence: 299 tenths of a degree (29.9°)
    first motion: up 95.86 at 4.025 s
    noise level: 3.731
    rectilinearity: 0.999
    window: 3.75 s to 4.5 s, 31 samples
    filter: high-pass 0.8 Hz

    """
  with_tool(() => {
    expect run_on(microseism, "--pick 4 --highpass 0.8 --before 1 {tilted}")
      == CommandResult { stdout }
    expect run_on(microseism, "--pick 4 --highpass 0.8 --before 1 --min-samples 32 {tilted}")
      == failure(1, "the window holds 31 of the record's samples, but the minimum is 32")
  })
}

test "a pick on a settling sample is refused, by the lowest corner" with scenarios {
  reason =
    "the pick is too early: the filter takes 3 seconds divided by its lowest corner to settle"
  corners = each("--highpass 1", "--lowpass 1", "--highpass 1 --lowpass 10")
  with_tool(() => {
    expect run_on(microseism, "--pick 2.975 {corners} {tilted}") == failure(1, reason)
    expect read_file("particle-motion.svg") is none
    expect run_on(microseism, "--pick 4 --highpass 5e-324 {tilted}") == failure(1, reason)
    expect run_on(microseism, "--pick 4.75 --lowpass 0.1 {tilted}")
      == failure(1, "the pick is outside the record")

    // The noise needs two samples that have settled.
    for pick in ["3", "3.025", "3.05"] {
      stdout = run_on(microseism, "--pick {pick} {corners} {tilted}").stdout
      expect stdout.contains("window: 3 s to ")
      expect stdout.contains("the noise can't be measured") == (pick != "3.05")
    }
  })
}

test "a settling time of just half a sample over is rounded up" with scenarios {
  // At 30 samples a second, 3 / 7.2 seconds is 12.5 samples.
  contents = microseism.replace("rate 40", "rate 30")
  with_tool(() => {
    expect run_on(contents, "--pick 0.4 --lowpass 7.2 {tilted}").stderr.contains("settle")
    expect run_on(contents, "--pick 0.433 --lowpass 7.2 {tilted}").exit_code == 0
  })
}

test "a low-pass adds to the slack, so noise after a good pick isn't the first swing"
    with scenarios {
  stdout = """
    back azimuth: 2121 tenths of a degree (212.1°)
    incidence: 314 tenths of a degree (31.4°)
    first motion: up 5.091 at 3.14 s
    noise level: 3.73
    rectilinearity: 0.986
    window: 2.94 s to 3.5 s, 29 samples
    filter: high-pass 1.5 Hz, low-pass 5 Hz

    """
  with_tool(() => {
    expect run_on(records.weak_wave, weak_wave_band) == CommandResult { stdout }
  })
}

test "a low-pass doesn't overflow the largest --pick-slack" with scenarios {
  with_tool(() => {
    expect run_on(records.weak_wave, "{weak_wave_band} --pick-slack {Int.max_value()}").stdout
      .contains("first motion: up 5.091 at 3.14 s\n")
  })
}

// The corners.

test "a bad corner exits with 2, ahead of any refusal of the pick or the window" with scenarios {
  corners = each(
    "--lowpass 20",
    "--highpass 20",
    "--highpass 0",
    "--lowpass -1",
    "--highpass nan",
    "--lowpass inf",
    "--highpass 5 --lowpass 5",
  )
  with_tool(() => {
    for request in ["--pick 4", "--pick 1e308", "--pick 0", "--pick 4 --min-samples 99"] {
      outcome = run_on(microseism, "{request} {corners} {tilted}")
      expect outcome.exit_code == 2 and outcome.stdout == "" and outcome.stderr.contains("corner")
    }

    expect read_file("particle-motion.svg") is none
  })
}

test "a report with two candidates ends with the filter's corners, to four digits" with scenarios {
  with_tool(() => {
    stdout =
      run_on(microseism, "--pick 4 --noise 0 --highpass 1.23456 --lowpass 12.0 {tilted}").stdout
    expect stdout.starts_with("back azimuth: not chosen")
    expect stdout.ends_with(" samples\nfilter: high-pass 1.235 Hz, low-pass 12 Hz\n")
  })
}

test "the plots show the report's line on the filter, if it has one" with scenarios {
  (options, line) = each(
    ("--highpass 2", "high-pass 2 Hz"),
    ("--lowpass 6 --noise 0", "low-pass 6 Hz"),
    ("--highpass 1.5 --lowpass 5", "high-pass 1.5 Hz, low-pass 5 Hz"),
  )
  with_tool(() => {
    expect run_on(microseism, "--pick 4 {options} {tilted}").stdout.ends_with("\nfilter: {line}\n")
    expect read_file("particle-motion.svg") is some(svg) and svg.count(">filter: {line}<") == 1
    expect run_on(microseism, "--pick 4 {tilted}").exit_code == 0
    expect read_file("particle-motion.svg") is some(svg) and not svg.contains("filter")
  })
}
