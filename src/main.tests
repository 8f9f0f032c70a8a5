// These tests run the real main on a simulated machine.
import server/scenarios {
  CommandResult, check_all_or_nothing, check_concurrent, read_file, write_file, run_command,
}
import ./quakes { Quake }

const upright = "--tilt 0 --azimuth 0"

// A first swing of 1 after noise of 2, and then a much larger swing.
const weak_onset = """
  rate 1
  2 0 0
  -2 0 0
  0.5 -0.5 0
  1 -1 0
  0.5 -0.5 0
  -40 40 0
  """

// Runs a test's commands on a machine that starts with these files.
fn with_tool(scene: fn()) {
  clean = Quake {}.file()
  scenarios.run(
    main,
    autostart: false,
    files: [("in", clean.bytes), ("weak", weak_onset.bytes)],
    scene,
  )
}

fn run_upright(arguments: Str) -> CommandResult { run_command("{arguments} {upright}") }

fn failure(exit_code: u8, message: Str) -> CommandResult {
  CommandResult { exit_code, stderr: "backazimuth: {message}\n" }
}

test "the record comes from a file or standard input" with scenarios {
  stdout = """
    back azimuth: 573 tenths of a degree (57.3°)
    incidence: 300 tenths of a degree (30.0°)
    first motion: up 70.9 at 2.05 s
    noise level: 0
    rectilinearity: 1.000
    window: 1.95 s to 2.5 s, 56 samples

    """
  with_tool(() => {
    expect run_upright("in --pick 2") == CommandResult { stdout }
    expect run_command("- --pick 2 {upright}", input: Quake {}.file()) == CommandResult { stdout }
  })
}

test "a tilted and turned sensor gives the same report as an upright one" with scenarios {
  input = Quake { azimuth: 200.0, tilt: 25.0 }.file()
  with_tool(() => {
    expect run_command("- --pick 2 --tilt 25 --azimuth 200", input: input)
      == run_upright("in --pick 2")
  })
}

test "--tilt-toward leans the sensor another way" with scenarios {
  // Leaning 90 degrees to the east puts Z east and H2 down, so this moves down and to the east.
  input = "rate 1\n0 0 0\n0 0 0\n1 0 1\n0 0 0\n"
  with_tool(() => {
    options = "--pick 2 --after 1 --min-samples 2 --tilt 90 --azimuth 0 --tilt-toward 90"
    stdout = run_command("- {options}", input: input).stdout
    expect stdout.starts_with("back azimuth: 900 tenths") and stdout.contains("down 1 at 2 s")
  })
}

test "a first motion below the noise gives both candidates" with scenarios {
  stdout = """
    back azimuth: not chosen, because the first motion is smaller than the noise
    candidate: 0 tenths of a degree (0.0°)
    candidate: 1800 tenths of a degree (180.0°)
    incidence: 450 tenths of a degree (45.0°)
    first motion: up 1 at 3 s
    noise level: 2
    rectilinearity: 1.000
    window: 2 s to 5 s, 4 samples

    """
  with_tool(() => {
    expect run_upright("weak --pick 2 --after 3 --min-samples 4 --pick-slack 0")
      == CommandResult { stdout }
  })
}

test "a pick with no noise before it gives both candidates" with scenarios {
  with_tool(() => {
    for options in ["--pick 0 --after 3", "--pick 2 --noise 0"] {
      stdout = run_upright("in {options}").stdout
      expect stdout.starts_with("back azimuth: not chosen, because the noise can't be measured")
      expect stdout.contains("candidate: 573 ") and stdout.contains("candidate: 2373 ")
    }
  })
}

test "motion with no back azimuth is refused with the reason" with scenarios {
  with_tool(() => {
    expect run_upright("in --pick 1") == failure(1, "the ground doesn't move in the window")
    expect run_command("- --pick 2 {upright}", input: Quake { incidence: 0.0 }.file())
      == failure(1, "the motion is vertical, so it has no back azimuth")
  })
}

test "a missing or damaged record exits with 2" with scenarios {
  with_tool(() => {
    expect run_upright("x --pick 0") == failure(2, `"x": no such file or folder`)
    expect run_command("- --pick 0 {upright}", input: "rate 100\n1 2\n")
      == failure(2, "line 2: expected three numbers: Z, H1 and H2")
  })
}

test "times go to the nearest sample, and the window is clipped to the record" with scenarios {
  with_tool(() => {
    expect run_upright("in --pick 2.004 --before 0.016 --after 0.29").stdout
      .contains("window: 1.98 s to 2.29 s, 32 samples\n")
    expect run_upright("in --pick 2 --before 1e308 --after 1e308").stdout
      .contains("window: 0 s to 2.99 s, 300 samples\n")
  })
}

test "a window that won't do is refused with the reason" with scenarios {
  with_tool(() => {
    for pick in ["-0.01", "3", "1e308"] {
      expect run_upright("in --pick {pick}") == failure(1, "the pick is outside the record")
    }

    expect run_upright("in --pick 2.99")
      == failure(1, "the window holds 6 of the record's samples, but the minimum is 10")
    expect run_upright("in --pick 2 --min-samples 57")
      == failure(1, "the window holds 56 of the record's samples, but the minimum is 57")
    expect run_upright("in --pick 2 --before 0 --after 0 --min-samples 1")
      == failure(1, "the window doesn't start before it ends: it's a single sample")
  })
}

test "an option that's out of range exits with 2, and is named" with scenarios {
  (option, value) = each(
    ("--before", "-1"),
    ("--after", "nan"),
    ("--min-samples", "0"),
    ("--noise", "-1"),
    ("--pick-slack", "-1"),
    ("--tilt-toward", "361"),
  )
  with_tool(() => {
    outcome = run_upright("in --pick 2 {option} {value}")
    expect outcome.exit_code == 2 and outcome.stderr.contains(option)
  })
}

test "the plots go to particle-motion.svg, or where --plot says" with scenarios {
  with_tool(() => {
    expect run_upright("in --pick 2 --plot other.svg").exit_code == 0
    expect read_file("particle-motion.svg") is none
    expect run_upright("in --pick 2").exit_code == 0
    expect read_file("other.svg") is some(svg)
      and svg.contains("Back azimuth 57.3°, incidence 30.0°")
    expect read_file("particle-motion.svg") == read_file("other.svg")
  })
}

test "a refused run writes no plots, and the record is never overwritten" with scenarios {
  with_tool(() => {
    expect run_upright("in --pick 9").exit_code == 1
    expect read_file("particle-motion.svg") is none
    expect run_upright("in --pick 2 --plot ./in")
      == failure(2, "the plots would overwrite the record")
    expect read_file("in") == Quake {}.file()
  })
}

test "plots that can't be saved exit with 3" with scenarios {
  with_tool(() => {
    outcome = run_upright("in --pick 2 --plot missing/plot.svg")
    expect outcome.exit_code == 3 and outcome.stdout == ""
  })
}

test "whatever fails, the plots are the old ones or the new ones" with scenarios {
  with_tool(() => {
    write_file("particle-motion.svg", "old")
    check_all_or_nothing("weak --pick 2 --after 3 --min-samples 4 {upright}")
  })
}

test "two runs at once leave the plots of one or the other" with scenarios {
  command = "weak --pick 2 --min-samples 3 {upright}"
  with_tool(() => check_concurrent("{command} --after 2", "{command} --after 3"))
}
