// backazimuth RECORD --pick SECONDS --tilt DEGREES --azimuth DEGREES
//
// Only this module and source.stet touch files and streams. The others work on plain values.
import cli
import file_details
import io
import system
import ./analysis { Seconds }
import ./filter { Corners }
import ./orientation { Heading, Orientation, Tilt }
import ./plot
import ./record { Record }
import ./report
import ./rotated_file
import ./source { Source }

type MinSamples = Int where it >= 1, "has to be at least 1"
type Slack = Int where it >= 0, "can't be negative"

// This is a type of its own so that `inf` and `nan` are refused as corners too.
data Corner { hertz: F64 }

Corner is Shown, FromText {
  misfit = "must be a corner's frequency in hertz, such as 0.5"

  fn text(self) -> Text { "{@hertz}" }
  fn read(text: Str) -> Corner? { Corner { hertz: try text.to_float() } }
}

// Finds where an earthquake's P wave came from, in one borehole station's record.
data Options {
  record: cli.FileOrDash,  // the sample file, or - for standard input
  pick: F64,  // when the P wave arrives, counted from the first sample
  tilt: Tilt,  // how far the sensor's Z is from straight up
  azimuth: Heading,  // where its H1 points, clockwise from north
  tilt_toward: Heading?,  // where its top leans, if not toward the azimuth
  plot: cli.File?,  // where to write the plots, if not to particle-motion.svg
  rotated: cli.File?,  // also save the whole record there, as up, north and east, unfiltered
  before: Seconds = 0.05,  // how long before the pick the window starts
  after: Seconds = 0.5,  // how long after the pick it ends
  min_samples: MinSamples = 10,  // refuse a window with fewer samples
  noise: Seconds = 2.0,  // how long before the pick to measure the noise
  pick_slack: Slack = 2,  // how many samples early the pick may be
  highpass: Corner?,  // filter out what's below this frequency
  lowpass: Corner?,  // filter out what's above this frequency
}

Options is cli.Cli {
  record as "RECORD",
  pick as "--pick SECONDS",
  tilt as "--tilt DEGREES",
  azimuth as "--azimuth DEGREES",
  tilt_toward as "--tilt-toward DEGREES",
  plot as "--plot FILE",
  rotated as "--rotated FILE",
  before as "--before SECONDS",
  after as "--after SECONDS",
  noise as "--noise SECONDS",
  highpass as "--highpass HZ",
  lowpass as "--lowpass HZ"
}

fn Options.settings(self) -> analysis.Settings {
  analysis.Settings {
    orientation: Orientation(@azimuth, @tilt, @tilt_toward else @azimuth),
    pick: @pick,
    before: @before,
    after: @after,
    min_samples: @min_samples,
    noise: @noise,
    pick_slack: @pick_slack,
    corners: Corners { highpass: @highpass?.hertz, lowpass: @lowpass?.hertz },
  }
}

// The ways that a run can fail. Each one holds the message for the user.
type Failure = refused(Text) | bad_input(Text) | write_failed(Text)

const svg_start = "<svg"
const rotated_start: Text = "{record.rotated_comment}\n"
const report_path: Path = "/dev/stdout"

// A pipe doesn't say which file it was filled from, as in `gunzip -c r.gz | backazimuth -`. So any
// file may be the record, unless it's empty or has the `start` of the output that would replace it.
fn must_keep(path: Path, start: Str) -> Bool {
  // The answer for an ordinary file follows from what it holds, and nothing else has to be kept.
  claim never uses files except [files.read]
  claim every contents: List<u8> {
    if succeeds and io.holds(path.display(), contents) {
      any io.stat(checked) returned found {
        checked == path
          and result
            == (found?.kind == :file
              and not (contents.is_empty() or start.bytes.is_prefix_of(contents)))
      }
    }
  }

  if io.stat(path)?.kind != :file { return false }  // Reading a pipe or a terminal would wait.
  var reader = io.reader(path)
  reader.fill(start.size) > 0 and not reader.buffered().starts_with(start)
}

// Refuses to put the plots in place of anything but a picture.
fn check_plot_path(path: Path) {
  is_kept = must_keep(path, svg_start) catch e { fail Failure.write_failed("{e}") }
  if is_kept {
    fail Failure.bad_input("the plots would overwrite a file that doesn't start with {svg_start}")
  }
}

// Returns where a save to `path` would go, even if that's missing, or none if a save would refuse
// to follow its link. A name in /dev stays as it is, since it's written to and not replaced.
fn destination(path: Path) -> Path? {
  file_details.resolve_link(path) catch io.Error { reason: :denied, .. } { return none }
}

// Whether two outputs would go to one file, which needn't exist yet. They can share a device.
fn would_collide(one: Path, other: Path) -> Bool {
  if io.stat(one) is some(found) { return found.kind == :file and io.is_same_file(one, other) }
  (some(first), some(second)) = (destination(one), destination(other)) else return false
  io.is_within(first, second) and io.is_within(second, first)
}

// Whether `path` leads to an ordinary file that the report is redirected to.
fn is_report_file(path: Path) -> Bool {
  io.stat(path)?.kind == :file and io.is_same_file(path, report_path)
}

// Whether a save to `path` goes down one of the command's own streams, as with /dev/stdout.
fn is_stream(path: Path) -> Bool {
  destination(path) is some(name) and io.stat_no_follow(name)?.kind == :link
}

// Refuses to print the report into the record, or into a file that the plots would replace.
fn check_report_file(plot_path: Path, source: Source) {
  if io.stat(report_path)?.kind != :file { return }
  if source.is_at(report_path) {
    fail Failure.bad_input("the report would overwrite the record")
  }

  if is_report_file(plot_path) and not is_stream(plot_path) {
    fail Failure.bad_input("the plots would overwrite the report")
  }
}

fn holds_anything(path: Path) -> Bool {
  io.stat(path) is some(found) and found.kind == :file and found.size != 0
}

// Refuses to put the rotated record in place of anything but an earlier one that can't be the
// record.
fn check_rotated_path(path: Path, plot_path: Path, source: Source) {
  if source.is_at(path) {
    fail Failure.bad_input("--rotated would overwrite the record")
  }

  if would_collide(path, plot_path) {
    fail Failure.bad_input("the plots would overwrite the file that --rotated saves")
  }

  if is_report_file(path) {
    fail Failure.bad_input("--rotated would overwrite the report")
  }

  if must_keep(path, rotated_start) {
    fail Failure.bad_input("--rotated would overwrite a file that isn't a rotated record")
  }

  // A record may be cut or edited on its way in, so its samples don't tell which file it's from.
  if holds_anything(path) and not source.is_named_file() {
    fail Failure.bad_input(
      "--rotated would overwrite the record, if it was piped in from that file"
    )
  }
}

// A file may have been put at `path` since it was checked. By now the rotated record may be saved,
// so that's a failure to write, and not a refusal.
fn save_plots(path: Path, figure: Str) {
  if must_keep(path, svg_start) {
    fail Failure.write_failed("another file has taken the plots' name")
  }

  io.save(path, figure)
}

fn locate(samples: Record, settings: analysis.Settings) -> analysis.Analysis {
  claim if succeeds {
    analysis.analyze(samples, settings) returns found and identical(result, found)
  }

  analysis.analyze(samples, settings) catch e {
    if e is filter.BadCorner(_) { fail Failure.bad_input("{e}") }
    fail Failure.refused("{e}")
  }
}

fn run(options: Options) {
  // Plots are saved only for a record that wasn't refused, and never over a file that may be it.
  claim before io.save(_, _) { locate returned _ }
  claim before io.save(saved, _) { Source.is_at(path: saved) returned false }

  // Nor over any file that must be kept. One may be saved while the input is awaited, or be the
  // rotated record, so it's looked for last.
  claim before io.save(saved, _) {
    after locate(_, _) returned _ { must_keep(saved, "<svg") returned false }
  }

  claim before io.save(saved, _) {
    after io.save_with(_, _, _) returned _ { must_keep(saved, "<svg") returned false }
  }

  // The same goes for the rotated record, which is saved just when it's asked for.
  claim before io.save_with(saved, _, _) {
    rotated_file.prepare returned _
      and Source.is_at(path: saved) returned false
      and after locate(_, _) returned _ {
        must_keep(saved, "# Rotated to vertical, north and east.\n") returned false
      }
  }

  // Standard input may have been filled from any file, so then it takes the place of no data.
  claim before io.save_with(saved, _, _) {
    if options.record.path() is none {
      after locate(_, _) returned _ {
        any io.stat(checked) returned found {
          checked == saved and (found?.kind != :file or found?.size == 0)
        }
      }
    }
  }

  // A run that exits with 1 or 2 writes nothing.
  claim if fails Failure.refused(_) or fails Failure.bad_input(_) {
    io.save never called and io.save_with never called and io.write_stdout never called
  }

  claim if options.rotated is none { io.save_with never called }
  claim if succeeds and options.rotated is some(file) {
    any io.save_with(saved, _, _) returned _ { saved == file.path() }
  }

  // What's analyzed and rotated is the record that was read, with the options that were given.
  claim before locate(analyzed, settings) {
    (any Source.read(_) returned samples { identical(analyzed, samples) })
      and identical(settings, options.settings())
  }

  // No record is turned a second time.
  claim before locate(analyzed, _) {
    if analyzed.is_rotated { options.tilt == 0.0 and options.azimuth == 0.0 }
  }

  claim before rotated_file.prepare(original, settings, answer) {
    any locate(analyzed, used) returned found {
      identical(original, analyzed) and identical(settings, used) and answer == found.direction
    }
  }

  // What's printed is the report of that analysis, so it starts with its answer.
  claim if succeeds {
    any locate(_, _) returned found {
      io.printed() is some(out) and report.opening(found.direction).is_prefix_of(out)
    }
  }

  plot_path: Path = options.plot?.path() else "particle-motion.svg"
  source = Source.open(options.record.path()) catch e { fail Failure.bad_input("{e}") }
  is_record = source.is_at(plot_path) catch e { fail Failure.bad_input("{e}") }

  if is_record {
    fail Failure.bad_input("the plots would overwrite the record")
  }

  samples = source.read() catch e { fail Failure.bad_input("{e}") }
  if samples.is_rotated and not (options.tilt == 0.0 and options.azimuth == 0.0) {
    fail Failure.bad_input("the record is already rotated, so --tilt and --azimuth have to be 0")
  }

  found = locate(samples, options.settings())
  check_plot_path(plot_path)
  check_report_file(plot_path, source) catch io.Error(e) { fail Failure.write_failed("{e}") }

  if options.rotated is some(file) {
    {
      check_rotated_path(file.path(), plot_path, source)
      rotated = rotated_file.prepare(samples, options.settings(), found.direction) catch e {
        fail Failure.write_failed("the rotated record wouldn't read back: {e.message}")
      }

      io.save_with(file.path(), add => rotated_file.write(rotated, add))
    } catch io.Error(e) {
      fail Failure.write_failed("{e}")
    }
  }

  figure = plot.svg(found)  // By now the record's memory is free.
  save_plots(plot_path, figure) catch io.Error(e) { fail Failure.write_failed("{e}") }
  io.write_stdout(report.text(found)) catch e {
    fail Failure.write_failed("the output is incomplete: {e}")
  }
}

// Prints the message on standard error, with any control characters escaped, and returns the code.
fn report_error(exit_code: u8, message: Str) -> u8 {
  io.report(exit_code, "backazimuth: {system.unquoted_line(message)}")
}

fn main() -> u8 {
  // The two saves in `run`, of the plots and the rotated record, are the only changes to any file.
  claim never uses files except [files.read, io.save, io.save_with]
  claim never uses io.save except [run]
  claim never uses io.save_with except [run]
  claim io.save.calls.size <= 1
  claim io.save_with.calls.size <= 1

  options = cli.read<Options>("backazimuth") catch e { return cli.report(e) }
  run(options) catch failure {
    return match failure {
      :refused(message) => report_error(1, message)
      :bad_input(message) => report_error(2, message)
      :write_failed(message) => report_error(3, message)
    }
  }

  0
}
