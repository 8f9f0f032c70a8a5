// The command's tests run the real main on a simulated machine. This file has what they share, and
// the tests of its input and its options. The others are in main_answers.tests,
// main_filtering.tests, main_rotated.tests and main_overwriting.tests.
import server/scenarios { CommandResult, read_file, write_file, run_command }
import ./quakes { Quake }
import ./records

pub const upright = "--tilt 0 --azimuth 0"
pub const tilted = "--tilt 12 --azimuth 140"
pub const upside_down = "--tilt 170 --azimuth -70 --tilt-toward 25"
pub const rotated_comment = "# Rotated to vertical, north and east.\n"

// The options for `weak_onset`, with all but its noise in the window.
pub const weak_window = "--pick 2 --after 3 --min-samples 4 {upright}"

// The options for a record of 14 samples at 10 a second, of which the first four are noise.
pub const short_window = "--pick 0.4 --before 0 --after 0.9 {upright}"

// Four such samples.
pub const quiet = "1 0 0, -1 0 0, 1 0 0, -1 0 0"

// A first swing of 1 after noise of 2, and then a much larger swing.
pub const weak_onset = """
  rate 1
  2 0 0
  -2 0 0
  0.5 -0.5 0
  1 -1 0
  0.5 -0.5 0
  -40 40 0
  """

// Runs a test's commands on a machine that starts with these files.
pub fn with_tool(scene: fn()) {
  clean = Quake {}.file()
  scenarios.run(
    main,
    autostart: false,
    files: [("in", clean.bytes), ("weak", weak_onset.bytes)],
    scene,
  )
}

// Saves a record as r.txt, and runs the command on that file.
pub fn run_on(contents: Str, options: Str) -> CommandResult {
  write_file("r.txt", contents)
  run_command("r.txt {options}")
}

pub fn failure(exit_code: u8, message: Str) -> CommandResult {
  CommandResult { exit_code, stderr: "backazimuth: {message}\n" }
}

// What's printed for `upright_quake`, at this back azimuth.
pub fn upright_quake_report(bearing: Str) -> CommandResult {
  stdout = """
    back azimuth: {bearing}
    incidence: 320 tenths of a degree (32.0°)
    first motion: up 610.8 at 1.05 s
    noise level: 15.82
    rectilinearity: 1.000
    window: 0.95 s to 1.5 s, 23 samples

    """
  CommandResult { stdout }
}

test "the record comes from a file or standard input" with scenarios {
  stdout = """
    back azimuth: 573 tenths of a degree (57.3°)
    incidence: 300 tenths of a degree (30.0°)
    first motion: up 70.9 at 2.05 s
    noise level: 0
    rectilinearity: 1.000
    window: 1.95 s to 2.5 s, 56 samples

    """
  with_tool(() => {
    expect run_command("in --pick 2 {upright}") == CommandResult { stdout }
    expect run_command("- --pick 2 {upright}", input: Quake {}.file()) == CommandResult { stdout }
  })
}

test "a record may have tabs, comments and lines that end in CR LF" with scenarios {
  stdout = """
    back azimuth: 2432 tenths of a degree (243.2°)
    incidence: 282 tenths of a degree (28.2°)
    first motion: down 672 at 1.05 s
    noise level: 9.159
    rectilinearity: 1.000
    window: 0.95 s to 1.5 s, 23 samples

    """
  var lines = records.overturned.lines()[1..].map(line => line.replace(" ", "\t"))
  lines[40] += " # pick"
  contents = "# Borehole 3\r\n\r\nrate 40  # Hz\r\n" + lines.join("\r\n") + "\r\n"
  with_tool(() => {
    expect run_on(contents, "--pick 1 {upside_down}") == CommandResult { stdout }
  })
}

test "a missing or damaged record exits with 2" with scenarios {
  with_tool(() => {
    expect run_command("x --pick 0 {upright}") == failure(2, `"x": no such file or folder`)
    expect run_command("- --pick 0 {upright}", input: "rate 100\n1 2\n")
      == failure(2, "line 2: expected three numbers: Z, H1 and H2")
    expect run_command("- --pick 0 {upright}", input: "rate 100\n")
      == failure(2, "the record has no samples")
  })
}

test "an option that's out of range exits with 2, and is named" with scenarios {
  (option, value) = each(
    ("--before", "-1"),
    ("--after", "nan"),
    ("--min-samples", "0"),
    ("--noise", "-1"),
    ("--pick-slack", "-1"),
    ("--tilt-toward", "361"),
  )
  with_tool(() => {
    outcome = run_command("in --pick 2 {option} {value} {upright}")
    expect outcome.exit_code == 2 and outcome.stderr.contains(option)
  })
}

test "a tilt is from 0 to 180, and an azimuth from -360 to 360" with scenarios {
  with_tool(() => {
    for sensor in ["0 --azimuth -360", "180 --azimuth 360"] {
      expect run_command("in --pick 2 --tilt {sensor}").exit_code == 0
    }

    for sensor in ["-0.1 --azimuth 0", "180.1 --azimuth 0", "0 --azimuth -360.1"] {
      expect run_command("in --pick 2 --tilt {sensor}").exit_code == 2
    }
  })
}

test "the plots go to particle-motion.svg, or where --plot says" with scenarios {
  with_tool(() => {
    expect run_command("in --pick 2 --plot other.svg {upright}").exit_code == 0
    expect read_file("particle-motion.svg") is none
    expect run_command("in --pick 2 {upright}").exit_code == 0
    expect read_file("other.svg") is some(svg)
      and svg.contains("Back azimuth 57.3°, incidence 30.0°")
    expect read_file("particle-motion.svg") == read_file("other.svg")
  })
}
