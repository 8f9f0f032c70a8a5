// Tests which files the command may replace, and what it leaves when it's refused or fails.
import server/scenarios {
  CommandResult, check_all_or_nothing, check_concurrent, read_file, read_file_bytes, write_file,
  run_command, start_command,
}
import ./main {
  failure, quiet, rotated_comment, run_on, short_window, upright, upright_quake_report, upside_down,
  weak_onset, weak_window, with_tool,
}
import ./quakes { Quake }
import ./records { sample_file, upright_quake }

const not_a_picture = "the plots would overwrite a file that doesn't start with <svg"
const is_the_record = "--rotated would overwrite the record"
const may_be_the_record = "--rotated would overwrite the record, if it was piped in from that file"
const not_rotated = "--rotated would overwrite a file that isn't a rotated record"

const steep_push =
  "{quiet}, 50 -2 0, 100 -4 0, -50 2 0, -100 4 0, 50 -2 0, -50 2 0" + ", 0 0 0".repeat(4)

type TagLength = Int where 0 <= it <= 4

// The plots.

test "a refused run writes no plots, and the record is never overwritten" with scenarios {
  with_tool(() => {
    expect run_command("in --pick 9 {upright}").exit_code == 1
    expect read_file("particle-motion.svg") is none
    expect run_command("in --pick 2 --plot ./in {upright}")
      == failure(2, "the plots would overwrite the record")
    expect read_file("in") == Quake {}.file()
  })
}

test "the plots don't overwrite a record that's piped in" with scenarios {
  contents = "{each("", "# station BH1\n\n")}{Quake {}.file()}"
  (name, option) = each(("record", "--plot record"), ("particle-motion.svg", ""))
  with_tool(() => {
    write_file("./{name}", contents)
    expect run_command("- --pick 2 {option} {upright}", input: contents)
      == failure(2, not_a_picture)
    expect read_file("./{name}") == contents
  })
}

// As in `fetch | tee record | backazimuth - --plot record`.
test "the plots don't overwrite a record that's saved while it's being piped in" with scenarios {
  contents = Quake {}.file()
  with_tool(() => {
    tool = start_command("- --pick 2 --plot record {upright}")
    expect tool.wait_for_exit(1s) is none
    write_file("record", contents)
    tool.type_text(contents)
    tool.close_input()
    expect tool.wait_for_exit(1s) == 2
    expect tool.stderr() == "backazimuth: {not_a_picture}\n"
    expect read_file("record") == contents
  })
}

test "the plots don't overwrite a record in another format, or a station's file" with scenarios {
  input = sample_file(10.0, steep_push)
  (source, name, contents) = each(
    ("-", "r.csv", input.replace("rate 10", "Z H1 H2").replace(" ", ",")),
    ("r.txt", "station.xml", "<?xml version=\"1.0\"?>\n<FDSNStationXML/>\n"),
  )
  with_tool(() => {
    write_file("r.txt", input)
    write_file(name, contents)
    outcome = run_command("{source} {short_window} --plot {name}", input: input)
    expect outcome.exit_code == 2 and outcome.stdout == "" and outcome.stderr.contains("overwrite")
    expect read_file(name) == contents
  })
}

test "a clean steep wave is located, and its plots replace an older picture" with scenarios {
  stdout = """
    back azimuth: 0 tenths of a degree (0.0°)
    incidence: 23 tenths of a degree (2.3°)
    first motion: up 100 at 0.5 s
    noise level: 1
    rectilinearity: 1.000
    window: 0.4 s to 1.3 s, 10 samples

    """
  with_tool(() => {
    write_file("particle-motion.svg", "<svg xmlns=\"http://www.w3.org/2000/svg\"></svg>\n")
    expect run_on(sample_file(10.0, steep_push), short_window) == CommandResult { stdout }
    expect read_file("particle-motion.svg") is some(svg) and svg.contains("Back azimuth 0.0°")
  })
}

test "an older picture is replaced only by a run that isn't refused" with scenarios {
  older = each("", "<svg", "<svg/>")
  with_tool(() => {
    write_file("particle-motion.svg", older)
    expect run_command("in --pick 9 {upright}").exit_code == 1
      and read_file("particle-motion.svg") == older
    expect run_command("in --pick 2 {upright}").exit_code == 0
    expect read_file("particle-motion.svg") is some(svg) and svg.contains("Back azimuth 57.3°")
  })
}

test "a file that isn't a picture is kept, but a refused record or window is reported first"
    with scenarios {
  older = each("# note\n", "notes\nrate 100\n", "\n", "<sv", "<SVG/>", " <svg/>", "\u{feff}<svg/>")
  with_tool(() => {
    write_file("particle-motion.svg", older)
    expect run_command("- --pick 2 {upright}") == failure(2, "the record has no samples")
    expect run_command("in --pick 9 {upright}") == failure(1, "the pick is outside the record")
    expect run_command("in --pick 2 {upright}") == failure(2, not_a_picture)
    expect read_file("particle-motion.svg") == older
  })
}

// The file is any bytes, with some or all of a picture's first four at their start or their end.
test "the plots replace a file only if it's empty or starts with <svg, whatever its name" (
  others: List<u8>,
  length: TagLength,
  is_tag_first: Bool,
) with scenarios {
  tag = "<svg"[..length]
  older = if is_tag_first { concat([tag, others]) } else { concat([others, tag]) }
  (name, arguments) = each(("particle-motion.svg", "weak"), ("r.gz", "- --plot r.gz"))
  with_tool(() => {
    write_file(name, older)
    outcome = run_command("{arguments} {weak_window}", input: weak_onset)
    if older.is_empty() or older.first_items(4) == "<svg".bytes {
      expect outcome.exit_code == 0
        and read_file(name) is some(svg)
        and svg.contains("Back azimuth")
    } else {
      expect read_file_bytes(name) == older
      expect outcome.exit_code == 2
        and outcome.stdout == ""
        and outcome.stderr.contains("overwrite")
    }
  })
}

// The rotated record.

test "--rotated doesn't overwrite the record, even one that it saved" with scenarios {
  (start, sensor) = each(("", "--tilt 5 --azimuth 9"), (rotated_comment, upright))
  contents = "{start}{Quake {}.file()}"
  with_tool(() => {
    write_file("r.txt", contents)
    expect run_command("r.txt --pick 2 {sensor} --rotated ./r.txt") == failure(2, is_the_record)
    expect read_file("r.txt") == contents and read_file("particle-motion.svg") is none
  })
}

test "--rotated doesn't overwrite a rotated record that's piped in" with scenarios {
  contents = "{rotated_comment}{Quake {}.file()}"
  with_tool(() => {
    write_file("z", contents)
    expect run_command("- --pick 2 {upright} --rotated z", input: contents)
      == failure(2, may_be_the_record)
    expect read_file("z") == contents
  })
}

test "a rotated record isn't overwritten when only a part of it is piped in" with scenarios {
  contents = "{rotated_comment}{upright_quake}"
  input = upright_quake.lines()[..55].join("\n") + "\n"
  with_tool(() => {
    write_file("zne.txt", contents)
    outcome = run_command("- --pick 1 {upright} --rotated zne.txt", input: input)
    expect outcome.exit_code == 2 and outcome.stdout == ""
    expect outcome.stderr.contains("would overwrite")
    expect read_file("zne.txt") == contents and read_file("particle-motion.svg") is none
    expect run_command("zne.txt --pick 1 {upright}")
      == upright_quake_report("567 tenths of a degree (56.7°)")
  })
}

test "--rotated replaces a file only if it's empty or its first line is the comment"
    with scenarios {
  (older, is_replaced) = each(
    ("", true),
    (rotated_comment, true),
    (weak_onset, false),
    ("<svg/>", false),
    ("\n{rotated_comment}", false),
    ("# Rotated by hand.\n", false),
    ("# Rotated to vertical, north and east. By hand.\n", false),
  )
  with_tool(() => {
    write_file("z", older)
    source = each("weak", "-")
    outcome = run_command("{source} {weak_window} --rotated z", input: weak_onset)
    if source == "-" and older == rotated_comment {
      expect outcome == failure(2, may_be_the_record) and read_file("z") == older
    } else if is_replaced {
      expect outcome.exit_code == 0 and read_file("z") == "{rotated_comment}{weak_onset}\n"
    } else {
      expect outcome == failure(2, not_rotated) and read_file("z") == older
      expect read_file("particle-motion.svg") is none
    }
  })
}

test "--rotated replaces the last run's file only if the record is named" with scenarios {
  // With a first azimuth of 0, that file has just the record's samples.
  (source, first_azimuth) = (each("r.txt", "-"), each(0, 40))
  input = Quake {}.file()
  with_tool(() => {
    write_file("r.txt", input)
    command = "{source} --pick 2 --tilt 0 --rotated z"
    expect run_command("{command} --azimuth {first_azimuth}", input: input).exit_code == 0
    older = read_file("z")
    outcome = run_command("{command} --azimuth 90", input: input)
    if source == "-" {
      expect outcome == failure(2, may_be_the_record) and read_file("z") == older
    } else {
      expect outcome.exit_code == 0
      expect run_command("z --pick 2 {upright}").stdout.starts_with("back azimuth: 1473 tenths")
    }
  })
}

test "a refused run leaves the last rotated record" with scenarios {
  older = "{rotated_comment}rate 1\n1 2 3\n"
  with_tool(() => {
    write_file("z", older)
    expect run_command("in --pick 9 --rotated z {upright}").exit_code == 1
    expect run_command("in --pick 2 --lowpass 50 --rotated z {upright}").exit_code == 2
    expect run_command("in --pick 2 --plot weak --rotated z {upright}") == failure(2, not_a_picture)
    expect read_file("z") == older
  })
}

test "the plots and the rotated record can't be one file, whether or not it's there yet"
    with scenarios {
  (name, options) =
    each(("particle-motion.svg", "--rotated particle-motion.svg"), ("z", "--rotated z --plot ./z"))
  older: Str? = each(none, "", "<svg/>")
  with_tool(() => {
    if older is some(contents) { write_file(name, contents) }
    expect run_command("in --pick 2 {options} {upright}")
      == failure(2, "the plots would overwrite the file that --rotated saves")
    expect read_file(name) == older
  })
}

// The order of the refusals.

test "plots that would overwrite the record are refused ahead of its pick" with scenarios {
  with_tool(() => {
    expect run_on(records.overturned, "--pick 9 {upside_down} --plot ./r.txt")
      == failure(2, "the plots would overwrite the record")
  })
}

test "a window is refused ahead of two outputs that share a file" with scenarios {
  options = "{upside_down} --plot out --rotated ./out"
  with_tool(() => {
    expect run_on(records.overturned, "--pick 1.65 {options}")
      == failure(1, "the window holds 6 of the record's samples, but the minimum is 10")
    expect run_on(records.overturned, "--pick 1 {options}")
      == failure(2, "the plots would overwrite the file that --rotated saves")
  })
}

// Saves that fail, or that run at the same time.

test "plots that can't be saved exit with 3" with scenarios {
  with_tool(() => {
    outcome = run_command("in --pick 2 --plot missing/plot.svg {upright}")
    expect outcome.exit_code == 3 and outcome.stdout == ""
  })
}

test "whatever fails, the plots are the old ones or the new ones" with scenarios {
  with_tool(() => {
    write_file("particle-motion.svg", "<svg>old</svg>")
    check_all_or_nothing("weak {weak_window}")
  })
}

test "whatever fails, the rotated record is the old one or the new one" with scenarios {
  with_tool(() => {
    write_file("z", "{rotated_comment}rate 1\n1 2 3\n")
    check_all_or_nothing("weak {weak_window} --rotated z", ignored_files: ["particle-motion.svg"])
  })
}

test "two runs at once leave the plots of one or the other" with scenarios {
  command = "weak --pick 2 --min-samples 3 {upright}"
  with_tool(() => check_concurrent("{command} --after 2", "{command} --after 3"))
}

test "two runs at once leave the rotated record of one or the other" with scenarios {
  command = "weak --pick 2 --after 3 --min-samples 4 --tilt 0 --rotated z"
  with_tool(() => {
    check_concurrent("{command} --azimuth 0 --plot a.svg", "{command} --azimuth 90 --plot b.svg")
  })
}
