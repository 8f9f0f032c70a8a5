// Tests what --rotated saves, and how the command reads that back. Which files it may replace is in
// main_overwriting.tests.
import server/scenarios { CommandResult, read_file, write_file, run_command }
import ./angles { HeadingInTenths, WholeTilt, degrees }
import ./main { failure, rotated_comment, run_on, tilted, upright, upright_quake_report, with_tool }
import ./quakes { Quake }
import ./records { microseism, upright_quake }

// The record in meters, with a comment of its own, and all of its options but the azimuth.
const commented = "# Borehole 2, in meters a second.\n" + records.in_meters
const commented_options = "--pick 1.008 --tilt 18 --tilt-toward 200"

// The microseism's record, in whole counts, with an offset on each component.
fn offset_microseism(offset: Int) -> Text {
  samples = microseism.lines().filter(line => line.bytes[0] is not '#' | 'r')
  "rate 40\n"
    + samples
      .map(line => {
        line.words().map(word => "{(word.to_int() else panic("it's a count")) + offset}").join(" ")
      })
      .join("\n")
}

fn wont_read_back(reason: Str) -> CommandResult {
  failure(3, "the rotated record wouldn't read back: {reason}")
}

// What's saved.

test "the rotated record reads back to the same report, and the next run replaces it"
    with scenarios {
  first = """
    back azimuth: 1871 tenths of a degree (187.1°)
    incidence: 349 tenths of a degree (34.9°)
    first motion: down 2.057e-07 at 1.04 s
    noise level: 6.928e-09
    rectilinearity: 0.999
    window: 0.96 s to 1.504 s, 35 samples

    """
  second = """
    back azimuth: 2122 tenths of a degree (212.2°)
    incidence: 349 tenths of a degree (34.9°)
    first motion: down 2.063e-07 at 1.04 s
    noise level: 7.313e-09
    rectilinearity: 0.999
    window: 0.96 s to 1.504 s, 35 samples

    """
  with_tool(() => {
    for (azimuth, stdout) in [(57, first), (75, second)] {
      expect run_on(commented, "{commented_options} --azimuth {azimuth} --rotated zne.txt")
        == CommandResult { stdout }
      expect run_command("zne.txt --pick 1.008 {upright}") == CommandResult { stdout }
      expect read_file("zne.txt") is some(saved)
        and saved.starts_with("{rotated_comment}rate 62.5\n")
        and saved.count("\n") == 2 + 110
        and saved.count("#") == 1
    }
  })
}

test "the rotated record isn't filtered, so other corners can be tried on it" with scenarios {
  stdout = """
    back azimuth: not chosen, because the first motion is smaller than the noise
    candidate: 598 tenths of a degree (59.8°)
    candidate: 2398 tenths of a degree (239.8°)
    incidence: 300 tenths of a degree (30.0°)
    first motion: down 2.784 at 3.85 s
    noise level: 4.593
    rectilinearity: 0.999
    window: 3.75 s to 4.3 s, 23 samples
    filter: high-pass 2 Hz

    """
  with_tool(() => {
    expect run_command("- --pick 3.8 --highpass 2 --rotated ground.txt {tilted}", input: microseism)
      == CommandResult { stdout }
    expect run_command("ground.txt --pick 4 {upright}") == run_on(microseism, "--pick 4 {tilted}")
    expect run_command("ground.txt --pick 3.8 --highpass 2 {upright}") == CommandResult { stdout }
  })
}

test "the rotated record keeps its offset, its settling samples and all outside the window"
    with scenarios {
  options = each("", "--highpass 2", "--lowpass 6")
  samples = microseism.lines().filter(line => not line.starts_with("#"))
  with_tool(() => {
    outcome = run_command("- --pick 4 {upright} {options} --rotated z", input: microseism)
    expect outcome.exit_code == 0 and read_file("z") == "{rotated_comment}{samples.join("\n")}\n"
  })
}

test "--rotated changes neither the report nor the plots, and reads back, however the sensor lies" (
  azimuth: HeadingInTenths,
  tilt: WholeTilt,
  seed: u64,
  offset: i16,
) with scenarios {
  quake = Quake {
    noise: 2.0,
    seed,
    offset: F64(offset),
    azimuth: degrees(azimuth),
    tilt: F64(tilt),
  }

  request = "--pick 2 {each("", "--highpass 2 --lowpass 8")}"
  command = "r.txt {request} --tilt {tilt} --azimuth {quake.azimuth}"
  with_tool(() => {
    write_file("r.txt", quake.file())
    plain = run_command("{command} --plot plain.svg")
    expect plain.exit_code == 0 and run_command("{command} --rotated z") == plain
    expect read_file("particle-motion.svg") == read_file("plain.svg")
    expect run_command("z {request} {upright}") == plain
  })
}

test "a 32-bit digitizer's offset doesn't stop a filtered run from saving the rotated record" (
  offset: i32,
) with scenarios {
  with_tool(() => {
    outcome =
      run_command("- --pick 4 --highpass 2 --rotated z {tilted}", input: offset_microseism(offset))
    expect outcome.stdout.starts_with("back azimuth: 601 ")
    expect run_command("z --pick 4 --highpass 2 {upright}") == outcome
  })
}

// What isn't saved.

test "a rotated record that can't be saved exits with 3, with no report or plots" with scenarios {
  (name, reason) =
    each(("missing/zne.txt", "no such file or folder"), ("in/z", "it isn't a folder"))
  with_tool(() => {
    expect run_on(commented, "{commented_options} --azimuth 75 --rotated {name}")
      == failure(3, "\"{name}\": {reason}")
    expect read_file("particle-motion.svg") is none
  })
}

test "a rotated value that's too large to read isn't saved, even outside the window"
    with scenarios {
  input = "{Quake {}.file()}0 1e300 1e300\n"
  with_tool(() => {
    expect run_command("- --pick 2 --tilt 0 --azimuth 45 --rotated z", input: input)
      == wont_read_back("a rotated value isn't from -1e300 to 1e300")
    expect read_file("z") is none and read_file("particle-motion.svg") is none
    expect run_command("- --pick 2 --tilt 0 --azimuth 90 --rotated z", input: input).exit_code == 0
    expect run_command("z --pick 2 {upright}").stdout.starts_with("back azimuth: 1473 tenths")
  })
}

test "--rotated saves nothing if an offset would round the filtered answer away" with scenarios {
  input = offset_microseism(1_000_000_000_000_000)
  with_tool(() => {
    expect run_on(input, "--pick 4 --highpass 2 {tilted}").stdout.starts_with("back azimuth: 601 ")
    expect run_command("- --pick 4 --highpass 2 --rotated z {tilted}", input: input)
      == wont_read_back("with this filter, rounding would change the answer")
    expect read_file("z") is none

    // With no filter, both runs analyze the very same samples.
    outcome = run_command("- --pick 4 --rotated z {tilted}", input: input)
    expect outcome.exit_code == 0 and run_command("z --pick 4 {upright}") == outcome
  })
}

test "--rotated saves nothing if rounding tips an angle between two tenths, and blames no offset"
    with scenarios {
  // H2 is dead, so the line's heading is the sensor's azimuth.
  input = Quake { noise: 2.0 }.file()
    .lines()
    .map(line => if line.starts_with("rate") { "{line}" } else { "{line.cut_last(' ').0} 0" })
    .join("\n")
  with_tool(() => {
    var unsaved = 0
    for azimuth in 0..40 {
      command = "- --pick 2 --tilt 12 --azimuth {azimuth}.25 --highpass 2"
      outcome = run_command("{command} --rotated z{azimuth}", input: input)
      if read_file("z{azimuth}") is none {
        expect outcome == wont_read_back("with this filter, rounding would change the answer")
        unsaved += 1
      } else {
        expect outcome == run_command(command, input: input)
      }
    }

    expect unsaved > 0  // Which of them are tipped depends on the last bit.
  })
}

// A record that's already rotated.

test "a rotated record isn't rotated twice, unless its comment is deleted" with scenarios {
  with_tool(() => {
    write_file("zne.txt", "{rotated_comment}{upright_quake}")
    outcome = run_command("zne.txt --pick 1 {tilted}")
    expect outcome.exit_code == 2 and outcome.stdout == ""
    expect outcome.stderr.contains("already rotated")
    expect run_command("- --pick 1 --tilt 0 --azimuth 5 --rotated turned.txt", input: upright_quake)
      == upright_quake_report("617 tenths of a degree (61.7°)")
  })
}

test "a rotated record gives its own answer, or is refused ahead of its pick and window" (
  azimuth: HeadingInTenths,
  tilt: WholeTilt,
  toward: HeadingInTenths,
) with scenarios {
  (lean, turn) = (each(0, tilt), each(0.0, degrees(azimuth)))
  sensor = "--tilt {lean} --azimuth {turn} --tilt-toward {degrees(toward)}"
  input = "{rotated_comment}{upright_quake}"
  with_tool(() => {
    write_file("r.txt", input)
    if lean == 0 and turn == 0.0 {
      expect run_command("r.txt --pick 1 {sensor}")
        == upright_quake_report("567 tenths of a degree (56.7°)")
      return
    }

    for request in ["r.txt --pick 1", "- --pick 1", "r.txt --pick 9", "- --pick 1 --after 0"] {
      expect run_command("{request} {sensor} --rotated z", input: input)
        == failure(2, "the record is already rotated, so --tilt and --azimuth have to be 0")
    }

    expect read_file("z") is none and read_file("particle-motion.svg") is none
  })
}

test "only a first line marks a record as rotated, however that line ends" with scenarios {
  (start, exit_code) = each(
    (rotated_comment.replace("\n", "\r\n"), 2),
    ("\u{feff}{rotated_comment}", 2),
    ("\n{rotated_comment}", 0),
    (rotated_comment.replace("\n", " By hand.\n"), 0),
  )
  with_tool(() => {
    outcome = run_command("- --pick 1 --tilt 0 --azimuth 360", input: "{start}{upright_quake}")
    expect outcome.exit_code == exit_code
  })
}

test "a damaged line is reported ahead of a record that's already rotated" with scenarios {
  input = "{rotated_comment}rate 40\n\n1 2 3\n4 5\n"
  with_tool(() => {
    expect run_command("- --pick 1 {tilted}", input: input)
      == failure(2, "line 5: expected three numbers: Z, H1 and H2")
  })
}
