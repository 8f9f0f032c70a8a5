// These tests run the real main on a simulated machine.
import server/scenarios { CommandResult, run_command }

const short_record = "rate 100\n0 0 0\n1 2 3\n"

// Runs a test's commands on a machine that starts with these files.
fn with_tool(scene: fn()) {
  scenarios.run(main, autostart: false, files: [("in", short_record)], scene)
}

fn failure(exit_code: u8, message: Str) -> CommandResult {
  CommandResult { exit_code, stderr: "backazimuth: {message}\n" }
}

test "the record comes from a file or standard input" with scenarios {
  with_tool(() => {
    expect run_command("in") == CommandResult { stdout: "2 samples at 100 per second\n" }
    expect run_command("-", input: short_record) == run_command("in")
  })
}

test "a missing or damaged record exits with 2" with scenarios {
  with_tool(() => {
    expect run_command("x") == failure(2, `"x": no such file or folder`)
    expect run_command("-", input: "rate 100\n1 2\n")
      == failure(2, "line 2: expected three numbers: Z, H1 and H2")
  })
}
