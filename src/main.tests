// These tests run the real main on a simulated machine.
import server/scenarios { CommandResult, run_command }

// Three seconds at 100 samples a second.
const short_record: Text = "rate 100\n" + "0 0 0\n1 2 3\n".repeat(150)

// Runs a test's commands on a machine that starts with these files.
fn with_tool(scene: fn()) {
  scenarios.run(main, autostart: false, files: [("in", short_record)], scene)
}

fn failure(exit_code: u8, message: Str) -> CommandResult {
  CommandResult { exit_code, stderr: "backazimuth: {message}\n" }
}

test "the record comes from a file or standard input" with scenarios {
  with_tool(() => {
    expect run_command("in --pick 2")
      == CommandResult { stdout: "window: 1.95 s to 2.5 s, 56 samples\n" }
    expect run_command("- --pick 2", input: short_record) == run_command("in --pick 2")
  })
}

test "a missing or damaged record exits with 2" with scenarios {
  with_tool(() => {
    expect run_command("x --pick 0") == failure(2, `"x": no such file or folder`)
    expect run_command("- --pick 0", input: "rate 100\n1 2\n")
      == failure(2, "line 2: expected three numbers: Z, H1 and H2")
  })
}

test "times go to the nearest sample, and the window is clipped to the record" with scenarios {
  with_tool(() => {
    expect run_command("in --pick 2.004 --before 0.016 --after 0.29").stdout
      .contains("window: 1.98 s to 2.29 s, 32 samples\n")
    expect run_command("in --pick 2 --before 1e308 --after 1e308").stdout
      .contains("window: 0 s to 2.99 s, 300 samples\n")
  })
}

test "a window that won't do is refused with the reason" with scenarios {
  with_tool(() => {
    for pick in ["-0.01", "3", "1e308"] {
      expect run_command("in --pick {pick}") == failure(1, "the pick is outside the record")
    }

    expect run_command("in --pick 2.99")
      == failure(1, "the window holds 6 of the record's samples, but the minimum is 10")
    expect run_command("in --pick 2 --min-samples 57")
      == failure(1, "the window holds 56 of the record's samples, but the minimum is 57")
    expect run_command("in --pick 2 --before 0 --after 0 --min-samples 1")
      == failure(1, "the window doesn't start before it ends: it's a single sample")
  })
}

test "an option that's out of range exits with 2, and is named" with scenarios {
  (option, value) = each(("--before", "-1"), ("--after", "nan"), ("--min-samples", "0"))
  with_tool(() => {
    outcome = run_command("in --pick 2 {option} {value}")
    expect outcome.exit_code == 2 and outcome.stderr.contains(option)
  })
}
