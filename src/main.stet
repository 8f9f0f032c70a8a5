// backazimuth RECORD --pick SECONDS --tilt DEGREES --azimuth DEGREES
//
// Only this module, source.stet and outputs.stet touch files and streams. The others work on plain
// values.
import cli
import io
import system
import ./analysis { Analysis }
import ./filter { Corners }
import ./orientation { Heading, Orientation, Tilt }
import ./outputs { Clash, Outputs }
import ./plot
import ./record { Record }
import ./report
import ./rotated_file
import ./settings { Seconds, Settings }
import ./source { Source }

type MinSamples = Int where it >= 1, "has to be at least 1"
type Slack = Int where it >= 0, "can't be negative"

// This is a type of its own so that `inf` and `nan` are refused as corners too.
data Corner { hertz: F64 }

Corner is Shown, FromText {
  misfit = "must be a corner's frequency in hertz, such as 0.5"

  fn text(self) -> Text { "{@hertz}" }
  fn read(text: Str) -> Corner? { Corner { hertz: try text.to_float() } }
}

// Finds where an earthquake's P wave came from, in one borehole station's record.
data Options {
  record: cli.FileOrDash,  // the sample file, or - for standard input
  pick: F64,  // when the P wave arrives, counted from the first sample
  tilt: Tilt,  // how far the sensor's Z is from straight up
  azimuth: Heading,  // where its H1 points, clockwise from north
  tilt_toward: Heading?,  // where its top leans, if not toward the azimuth
  plot: cli.File?,  // where to write the plots, if not to particle-motion.svg
  rotated: cli.File?,  // also save the whole record there, as up, north and east, unfiltered
  before: Seconds = 0.05,  // how long before the pick the window starts
  after: Seconds = 0.5,  // how long after the pick it ends
  min_samples: MinSamples = 10,  // refuse a window with fewer samples
  noise: Seconds = 2.0,  // how long before the pick to measure the noise
  pick_slack: Slack = 2,  // how many samples early the pick may be
  highpass: Corner?,  // filter out what's below this frequency
  lowpass: Corner?,  // filter out what's above this frequency
}

Options is cli.Cli {
  record as "RECORD",
  pick as "--pick SECONDS",
  tilt as "--tilt DEGREES",
  azimuth as "--azimuth DEGREES",
  tilt_toward as "--tilt-toward DEGREES",
  plot as "--plot FILE",
  rotated as "--rotated FILE",
  before as "--before SECONDS",
  after as "--after SECONDS",
  noise as "--noise SECONDS",
  highpass as "--highpass HZ",
  lowpass as "--lowpass HZ"
}

fn Options.settings(self) -> Settings {
  Settings {
    orientation: Orientation(@azimuth, @tilt, @tilt_toward else @azimuth),
    pick: @pick,
    before: @before,
    after: @after,
    min_samples: @min_samples,
    noise: @noise,
    pick_slack: @pick_slack,
    corners: Corners { highpass: @highpass?.hertz, lowpass: @lowpass?.hertz },
  }
}

fn Options.outputs(self) -> Outputs {
  Outputs { plots: @plot?.path() else "particle-motion.svg", rotated: @rotated?.path() }
}

// The ways that a run can fail. Each one holds the message for the user.
type Failure = refused(Text) | bad_input(Text) | write_failed(Text)

fn locate(samples: Record, settings: Settings) -> Analysis {
  claim if succeeds {
    analysis.analyze(samples, settings) returns found and identical(result, found)
  }

  analysis.analyze(samples, settings) catch e {
    if e is filter.BadCorner(_) { fail Failure.bad_input("{e}") }
    fail Failure.refused("{e}")
  }
}

fn save_files(
  outputs: Outputs,
  source: Source,
  take samples: Record,
  settings: Settings,
  found: Analysis,
) {
  outputs.check_before_saving(source)
  if outputs.rotated is some(path) {
    rotated = rotated_file.prepare(samples, settings, found.direction)
    io.save_with(path, add => rotated_file.write(rotated, add))
  }

  _ = take samples  // Drawing a long window needs the memory.
  outputs.save_plots(plot.svg(found))
}

fn run(options: Options) {
  // Plots are saved only for a record that wasn't refused, and never over a file that may be it.
  claim before io.save(_, _) { locate returned _ }
  claim before io.save(saved, _) { Source.is_at(path: saved) returned false }

  // Nor over any file that must be kept. One may be saved while the input is awaited, or be the
  // rotated record, so it's looked for last.
  claim before io.save(saved, _) {
    after locate(_, _) returned _ { outputs.must_keep(saved, "<svg") returned false }
  }

  claim before io.save(saved, _) {
    after io.save_with(_, _, _) returned _ { outputs.must_keep(saved, "<svg") returned false }
  }

  // The same goes for the rotated record, which is saved just when it's asked for.
  claim before io.save_with(saved, _, _) {
    rotated_file.prepare returned _
      and Source.is_at(path: saved) returned false
      and after locate(_, _) returned _ {
        outputs.must_keep(saved, "# Rotated to vertical, north and east.\n") returned false
      }
  }

  // Standard input may have been filled from any file, so then it takes the place of no data.
  claim before io.save_with(saved, _, _) {
    if options.record.path() is none {
      after locate(_, _) returned _ {
        any io.stat(checked) returned found {
          checked == saved and (found?.kind != :file or found?.size == 0)
        }
      }
    }
  }

  // A run that exits with 1 or 2 writes nothing.
  claim if fails Failure.refused(_) or fails Failure.bad_input(_) {
    io.save never called and io.save_with never called and io.write_stdout never called
  }

  claim if options.rotated is none { io.save_with never called }
  claim if succeeds and options.rotated is some(file) {
    any io.save_with(saved, _, _) returned _ { saved == file.path() }
  }

  // What's analyzed and rotated is the record that was read, with the options that were given.
  claim before locate(analyzed, settings) {
    (any Source.read(_) returned samples { identical(analyzed, samples) })
      and identical(settings, options.settings())
  }

  // No record is turned a second time.
  claim before locate(analyzed, _) {
    if analyzed.is_rotated { options.tilt == 0.0 and options.azimuth == 0.0 }
  }

  claim before rotated_file.prepare(original, settings, answer) {
    any locate(analyzed, used) returned found {
      identical(original, analyzed) and identical(settings, used) and answer == found.direction
    }
  }

  // What's printed is the report of that analysis, so it starts with its answer.
  claim if succeeds {
    any locate(_, _) returned found {
      io.printed() is some(out) and report.opening(found.direction).is_prefix_of(out)
    }
  }

  outputs = options.outputs()
  source = Source.open(options.record.path()) catch e { fail Failure.bad_input("{e}") }
  outputs.check_before_reading(source) catch e { fail Failure.bad_input("{e}") }
  samples = source.read() catch e { fail Failure.bad_input("{e}") }
  if samples.is_rotated and not (options.tilt == 0.0 and options.azimuth == 0.0) {
    fail Failure.bad_input("the record is already rotated, so --tilt and --azimuth have to be 0")
  }

  found = locate(samples, options.settings())
  save_files(outputs, source, samples, options.settings(), found) catch e {
    if e is Clash(_) { fail Failure.bad_input("{e}") }
    fail Failure.write_failed("{e}")
  }

  io.write_stdout(report.text(found)) catch e {
    fail Failure.write_failed("the output is incomplete: {e}")
  }
}

// Prints the message on standard error, with any control characters escaped, and returns the code.
fn report_error(exit_code: u8, message: Str) -> u8 {
  io.report(exit_code, "backazimuth: {system.unquoted_line(message)}")
}

fn main() -> u8 {
  // The two saves in `run`, of the plots and the rotated record, are the only changes to any file.
  claim never uses files except [files.read, io.save, io.save_with]
  claim never uses io.save except [run]
  claim never uses io.save_with except [run]
  claim io.save.calls.size <= 1
  claim io.save_with.calls.size <= 1

  options = cli.read<Options>("backazimuth") catch e { return cli.report(e) }
  run(options) catch failure {
    return match failure {
      :refused(message) => report_error(1, message)
      :bad_input(message) => report_error(2, message)
      :write_failed(message) => report_error(3, message)
    }
  }

  0
}
