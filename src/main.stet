// backazimuth RECORD
//
// Only this module touches files and streams. The others work on plain values.
import cli
import io
import system
import ./record { Record }

// Finds where an earthquake's P wave came from, in one borehole station's record.
data Options {
  record: cli.FileOrDash,  // the sample file, or - for standard input
}

Options is cli.Cli { record as "RECORD" }

// The ways that a run can fail. Each one holds the message for the user.
type Failure = bad_input(Text) | write_failed(Text)

fn read_record(file: cli.FileOrDash) -> Record {
  var parser = record.Parser.new()
  io.reader_or_stdin(file.path()).each_line(line => parser.add_line(line))
  parser.finish()
}

fn run(options: Options) {
  samples = read_record(options.record) catch e { fail Failure.bad_input("{e}") }
  report = "{samples.readings.size} samples at {samples.rate} per second\n"
  io.write_stdout(report) catch e { fail Failure.write_failed("the output is incomplete: {e}") }
}

// Prints the message on standard error, with any control characters escaped, and returns the code.
fn report_error(exit_code: u8, message: Str) -> u8 {
  io.report(exit_code, "backazimuth: {system.unquoted_line(message)}")
}

fn main() -> u8 {
  options = cli.read<Options>("backazimuth") catch e { return cli.report(e) }
  run(options) catch failure {
    return match failure {
      :bad_input(message) => report_error(2, message)
      :write_failed(message) => report_error(3, message)
    }
  }

  0
}
