// Tests the answers that the command gives with no filter, and its reasons for giving none.
import server/scenarios { CommandResult, read_file, run_command }
import ./angles { HeadingInTenths, WholeTilt, degrees }
import ./main { failure, quiet, run_on, short_window, upright, upside_down, weak_window, with_tool }
import ./quakes { Quake }
import ./records { sample_file }

// Returns a record of vertical samples, each with as much motion to the south.
fn rising_south(rate: F64, heights: [Int]) -> Text {
  sample_file(rate, heights.map(height => "{height} {-height} 0").join("\n"))
}

// The sensor's orientation.

test "a tilted and turned sensor gives the same report as an upright one" with scenarios {
  input = Quake { azimuth: 200.0, tilt: 25.0 }.file()
  with_tool(() => {
    expect run_command("- --pick 2 --tilt 25 --azimuth 200", input: input)
      == run_command("in --pick 2 {upright}")
  })
}

test "what's printed and plotted points at the earthquake, however the sensor lies" (
  bearing: HeadingInTenths,
  azimuth: HeadingInTenths,
  tilt: WholeTilt,
  is_push: Bool,
) with scenarios {
  quake = Quake {
    back_azimuth: degrees(bearing),
    amplitude: if is_push { 100.0 } else { -100.0 },
    azimuth: degrees(azimuth),
    tilt: F64(tilt),
  }

  spelled = "{quake.back_azimuth.to_fixed(1)}°"
  with_tool(() => {
    options = "--pick 2 --tilt {tilt} --azimuth {quake.azimuth}"
    expect run_command("- {options}", input: quake.file()).stdout.lines().first_items(3) == [
      "back azimuth: {bearing} tenths of a degree ({spelled})"[..],
      "incidence: 300 tenths of a degree (30.0°)",
      "first motion: {if is_push { "up" } else { "down" }} 70.9 at 2.05 s"[..],
    ]
    expect read_file("particle-motion.svg") is some(svg) and svg.contains("Back azimuth {spelled},")
  })
}

test "--tilt-toward leans the sensor another way" with scenarios {
  // Leaning 90 degrees to the east puts Z east and H2 down, so this moves down and to the east.
  input = "rate 1\n0 0 0\n0 0 0\n1 0 1\n0 0 0\n"
  with_tool(() => {
    options = "--pick 2 --after 1 --min-samples 2 --tilt 90 --azimuth 0 --tilt-toward 90"
    stdout = run_command("- {options}", input: input).stdout
    expect stdout.starts_with("back azimuth: 900 tenths") and stdout.contains("down 1 at 2 s")
  })
}

// The window.

test "times go to the nearest sample, and the window is clipped to the record" with scenarios {
  with_tool(() => {
    expect run_command("in --pick 2.004 --before 0.016 --after 0.29 {upright}").stdout
      .contains("window: 1.98 s to 2.29 s, 32 samples\n")
    expect run_command("in --pick 2 --before 1e308 --after 1e308 {upright}").stdout
      .contains("window: 0 s to 2.99 s, 300 samples\n")
  })
}

test "the direction comes from the whole window, and from nothing outside it" with scenarios {
  // The ground moves east just before the pick, and north after it. The first and last samples
  // would swamp both.
  input = "rate 1\n0 900 900\n9 0 9\n-9 0 -9\n0 1 0\n0 -1 0\n0 900 -900\n"
  with_tool(() => {
    options = "--pick 3 --before 2 --after 1 --min-samples 4 {upright}"
    stdout = run_command("- {options}", input: input).stdout
    expect stdout.contains("candidate: 900 ") and stdout.contains("incidence: 450 ")
  })
}

test "a window that won't do is refused with the reason" with scenarios {
  with_tool(() => {
    for pick in ["-0.01", "3", "1e308"] {
      expect run_command("in --pick {pick} {upright}")
        == failure(1, "the pick is outside the record")
    }

    expect run_command("in --pick 2.99 {upright}")
      == failure(1, "the window holds 6 of the record's samples, but the minimum is 10")
    expect run_command("in --pick 2 --min-samples 57 {upright}")
      == failure(1, "the window holds 56 of the record's samples, but the minimum is 57")
    expect run_command("in --pick 2 --before 0 --after 0 --min-samples 1 {upright}")
      == failure(1, "the window doesn't start before it ends: it's a single sample")
  })
}

test "motion with no back azimuth is refused with the reason" with scenarios {
  with_tool(() => {
    expect run_command("in --pick 1 {upright}")
      == failure(1, "the ground doesn't move in the window")
    expect run_command("- --pick 2 {upright}", input: Quake { incidence: 0.0 }.file())
      == failure(1, "the motion is vertical, so it has no back azimuth")
  })
}

// The noise and the first motion.

test "--noise says how far back the noise is measured, which is 2 s by default" with scenarios {
  // There's a spike 2.1 s before the pick, and a smaller one 2 s before it.
  heights = [400, 20] + List.filled(19, 0) + [100, 0, -100]
  (option, level, answer) = each(
    ("--noise 1.9", "0", "0 tenths"),
    ("", "19", "0 tenths"),
    ("--noise 2.1", "380", "not chosen"),
    ("--noise 1e308", "380", "not chosen"),
  )
  with_tool(() => {
    stdout =
      run_on(rising_south(10.0, heights), "--pick 2.1 {option} --min-samples 2 {upright}").stdout
    expect stdout.contains("noise level: {level}\n")
      and stdout.starts_with("back azimuth: {answer}")
  })
}

test "--pick-slack says how many samples may be passed over, which is 2 by default" with scenarios {
  heights = [5, -5, 1, -2, 3, -40, 40]
  (option, swing) = each(
    ("--pick-slack 0", "up 1 at 0.2 s"),
    ("--pick-slack 1", "down 2 at 0.3 s"),
    ("", "up 3 at 0.4 s"),
    ("--pick-slack 3", "down 40 at 0.5 s"),
    ("--pick-slack 3 --after 0.2", "none"),
  )
  with_tool(() => {
    expect run_on(
      rising_south(10.0, heights),
      "--pick 0.2 {option} --min-samples 2 {upright}",
    ).stdout.contains("first motion: {swing}\n")
  })
}

test "ground at rest isn't a first motion, in a record with decimals" with scenarios {
  input = "rate 1\n" + [0.7, 0.1, 0.4, 0.4, 0.4, 0.4, -5.0].map(z => "{z} {-z} 0\n").join("")
  with_tool(() => {
    options = "--pick 3 --noise 3 --after 3 --min-samples 2 {upright}"
    stdout = run_command("- {options}", input: input).stdout
    expect stdout.starts_with("back azimuth: 0 tenths") and stdout.contains("down 5.4 at 6 s")
  })
}

test "a first motion as large as the noise chooses, whichever way the sensor faces" with scenarios {
  // The noise's mean is 1, so its level is 4, and so is the first motion.
  input = rising_south(1.0, [3, 2, 2, 0, 1, -3, 2, 1, 1, 5, -50])
  with_tool(() => {
    options = "--pick 7 --noise 7 --after 3 --min-samples 2 --tilt 0 --azimuth 91"
    expect run_command("- {options}", input: input).stdout.starts_with("back azimuth: 910 tenths")
  })
}

// Choosing neither candidate.

test "a pick with no noise before it gives both candidates" with scenarios {
  with_tool(() => {
    for options in ["--pick 0 --after 3", "--pick 2 --noise 0"] {
      stdout = run_command("in {options} {upright}").stdout
      expect stdout.starts_with("back azimuth: not chosen, because the noise can't be measured")
      expect stdout.contains("candidate: 573 ") and stdout.contains("candidate: 2373 ")
    }
  })
}

test "with no noise measured, the report has no first motion or noise level" with scenarios {
  stdout = """
    back azimuth: not chosen, because the noise can't be measured from fewer than two samples before the pick
    candidate: 632 tenths of a degree (63.2°)
    candidate: 2432 tenths of a degree (243.2°)
    incidence: 282 tenths of a degree (28.2°)
    rectilinearity: 1.000
    window: 0.95 s to 1.5 s, 23 samples

    """
  with_tool(() => {
    expect run_on(records.overturned, "--pick 1 {upside_down} --noise 0")
      == CommandResult { stdout }
  })
}

test "a first motion below the noise gives both candidates" with scenarios {
  stdout = """
    back azimuth: not chosen, because the first motion is smaller than the noise
    candidate: 0 tenths of a degree (0.0°)
    candidate: 1800 tenths of a degree (180.0°)
    incidence: 450 tenths of a degree (45.0°)
    first motion: up 1 at 3 s
    noise level: 2
    rectilinearity: 1.000
    window: 2 s to 5 s, 4 samples

    """
  with_tool(() => {
    expect run_command("weak {weak_window} --pick-slack 0") == CommandResult { stdout }
  })
}

test "horizontal motion gives both candidates, and no first motion" with scenarios {
  wave = "0 30 40, 0 60 80, 0 -30 -40, 0 -60 -80, 0 30 40, 0 -30 -40"
  input = sample_file(10.0, "0 0 0, ".repeat(4) + wave + ", 0 0 0".repeat(4))
  stdout = """
    back azimuth: not chosen, because the motion is horizontal, so there's no up or down to go by
    candidate: 531 tenths of a degree (53.1°)
    candidate: 2331 tenths of a degree (233.1°)
    incidence: 900 tenths of a degree (90.0°)
    first motion: none
    noise level: 0
    rectilinearity: 1.000
    window: 0.4 s to 1.3 s, 10 samples

    """
  with_tool(() => {
    expect run_command("- {short_window}", input: input) == CommandResult { stdout }
  })
}

test "a pick after a steep wave has ended isn't told that the motion is horizontal" with scenarios {
  reason = "the ground doesn't move up or down from the pick to the window's end"
  with_tool(() => {
    stdout = run_on(
      rising_south(10.0, [9, -9, 0, 0, 0, 0]),
      "--pick 0.4 --before 0.4 --noise 0.2 --min-samples 2 {upright}",
    ).stdout
    expect stdout.contains("incidence: 450 ")
    expect stdout.starts_with("back azimuth: not chosen, because {reason}\n")
  })
}

test "an S wave at right angles to the first motion gives both candidates" with scenarios {
  p_wave = "40 -30 0, 80 -60 0, -40 30 0, -80 60 0"
  s_wave = "40 0 400, -40 0 -400, 40 0 400, -40 0 -400"
  stdout = """
    back azimuth: not chosen, because the first motion and the window's motion disagree about where the source is
    candidate: 901 tenths of a degree (90.1°)
    candidate: 2701 tenths of a degree (270.1°)
    incidence: 841 tenths of a degree (84.1°)
    first motion: up 80 at 0.5 s
    noise level: 1
    rectilinearity: 0.981
    window: 0.4 s to 1.3 s, 10 samples

    """
  with_tool(() => {
    expect run_on(sample_file(10.0, "{quiet}, {p_wave}, {s_wave}, 0 0 0, 0 0 0"), short_window)
      == CommandResult { stdout }
  })
}

test "a line that's just 45 degrees from the first motion still chooses" with scenarios {
  samples = "{quiet}, 10 0 0, -10 0 0, -1000 600 800, 1000 -600 -800" + ", 0 0 0".repeat(6)
  stdout = """
    back azimuth: 531 tenths of a degree (53.1°)
    incidence: 450 tenths of a degree (45.0°)
    first motion: up 10 at 0.4 s
    noise level: 1
    rectilinearity: 1.000
    window: 0.4 s to 1.3 s, 10 samples

    """
  with_tool(() => {
    expect run_on(sample_file(10.0, samples), short_window) == CommandResult { stdout }
  })
}

test "a noisy wave that's almost vertical gives both candidates" with scenarios {
  noise = "9 4 -8, 4 -5 -3, -9 6 7, 4 8 -2"
  wave = "42 4 7, 100 6 1, -52 -6 9, -100 -4 -2, 42 -9 7"
    + ", 97 2 9, -58 -8 6, -106 -2 7, 50 -3 -9, 7 8 4"
  stdout = """
    back azimuth: not chosen, because the line of motion is too close to vertical for its scatter
    candidate: 1709 tenths of a degree (170.9°)
    candidate: 3509 tenths of a degree (350.9°)
    incidence: 21 tenths of a degree (2.1°)
    first motion: up 98 at 0.5 s
    noise level: 11
    rectilinearity: 0.995
    window: 0.4 s to 1.3 s, 10 samples

    """
  with_tool(() => {
    expect run_on(sample_file(10.0, "{noise}, {wave}"), short_window) == CommandResult { stdout }
    expect read_file("particle-motion.svg") is some(svg)
      and svg.contains("because the line of motion is too close to vertical for its scatter.<")
  })
}

test "a noisy wave that's almost horizontal gives both candidates" with scenarios {
  noise = "1 9 0, -6 5 -7, -3 -2 -8, -5 -5 9"
  wave = "-8 -56 -2, 2 -103 -2, 7 57 4, 5 101 8, -2 -45 -4"
    + ", -5 -108 -6, -10 44 -3, -3 93 -6, 6 -47 -2, -6 6 2"
  stdout = """
    back azimuth: not chosen, because the line of motion is too close to horizontal for its scatter
    candidate: 17 tenths of a degree (1.7°)
    candidate: 1817 tenths of a degree (181.7°)
    incidence: 893 tenths of a degree (89.3°)
    first motion: down 4.75 at 0.4 s
    noise level: 4.25
    rectilinearity: 0.996
    window: 0.4 s to 1.3 s, 10 samples

    """
  with_tool(() => {
    expect run_on(sample_file(10.0, "{noise}, {wave}"), short_window) == CommandResult { stdout }
    expect read_file("particle-motion.svg") is some(svg)
      and svg.contains("because the line of motion is too close to horizontal for its scatter.<")
  })
}

test "an incidence that equals the scatter still chooses" with scenarios {
  samples = "{quiet}, 1000 -100 0, -1000 100 0, 0 0 142, 0 0 -142" + ", 0 0 0".repeat(6)
  stdout = """
    back azimuth: 0 tenths of a degree (0.0°)
    incidence: 57 tenths of a degree (5.7°)
    first motion: up 1000 at 0.4 s
    noise level: 1
    rectilinearity: 0.990
    window: 0.4 s to 1.3 s, 10 samples

    """
  with_tool(() => {
    expect run_on(sample_file(10.0, samples), short_window) == CommandResult { stdout }
  })
}
