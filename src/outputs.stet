// Decides when a run may write its outputs: the plots, any rotated record, and the report.
//
// A run calls `check_before_reading`, and once it has an answer, `check_before_saving`. Those two
// list every refusal of an output, in the order that they're reported, and nothing is written until
// both have passed. After that only `save_plots` looks again.
import file_details
import io
import ./record
import ./source { Source }

const svg_start = "<svg"
const rotated_start: Text = "{record.rotated_comment}\n"
const report_path: Path = "/dev/stdout"

pub data Outputs { plots: Path, rotated: Path? }

// An output, and what it would overwrite.
pub table Clash         | message: Str {
  plots_on_record       | "the plots would overwrite the record"
  plots_on_other_file   | "the plots would overwrite a file that doesn't start with <svg"
  report_on_record      | "the report would overwrite the record"
  plots_on_report       | "the plots would overwrite the report"
  rotated_on_record     | "--rotated would overwrite the record"
  plots_on_rotated      | "the plots would overwrite the file that --rotated saves"
  rotated_on_report     | "--rotated would overwrite the report"
  rotated_on_other_file | "--rotated would overwrite a file that isn't a rotated record"
  rotated_on_piped_file | "--rotated would overwrite the record, if it was piped in from that file"
}

pub Clash is Shown {
  fn text(self) -> Text { @message }
}

// This isn't a `Clash`, since by then the rotated record may be saved, and a refused run writes
// nothing.
pub type NameTaken {}

pub NameTaken is Shown {
  fn text(self) -> Text { "another file has taken the plots' name" }
}

pub fn Outputs.check_before_reading(self, source: Source) {
  if source.is_at(@plots) { fail Clash.plots_on_record }
}

pub fn Outputs.check_before_saving(self, source: Source) {
  if must_keep(@plots, svg_start) { fail Clash.plots_on_other_file }

  if is_file(report_path) {
    if source.is_at(report_path) { fail Clash.report_on_record }
    if is_report_file(@plots) and not is_stream(@plots) { fail Clash.plots_on_report }
  }

  rotated = @rotated else return
  if source.is_at(rotated) { fail Clash.rotated_on_record }
  if share_a_file(rotated, @plots) { fail Clash.plots_on_rotated }
  if is_report_file(rotated) { fail Clash.rotated_on_report }
  if must_keep(rotated, rotated_start) { fail Clash.rotated_on_other_file }

  // A record may be cut or edited on its way in, so its samples don't tell which file it's from.
  if holds_anything(rotated) and not source.is_named_file() { fail Clash.rotated_on_piped_file }
}

// A file may have been put in their place since it was checked, so this looks once more.
pub fn Outputs.save_plots(self, figure: Str) {
  if must_keep(@plots, svg_start) { fail NameTaken {} }
  io.save(@plots, figure)
}

// A pipe doesn't say which file it was filled from, as in `gunzip -c r.gz | backazimuth -`. So any
// file may be the record, unless it's empty or has the `start` of the output that would replace it.
fn must_keep(path: Path, start: Str) -> Bool {
  // The answer for an ordinary file follows from what it holds, and nothing else has to be kept.
  claim never uses files except [files.read]
  claim every contents: List<u8> {
    if succeeds and io.holds(path.display(), contents) {
      any io.stat(checked) returned found {
        checked == path
          and result
            == (found?.kind == :file
              and not (contents.is_empty() or start.bytes.is_prefix_of(contents)))
      }
    }
  }

  if io.stat(path)?.kind != :file { return false }  // Reading a pipe or a terminal would wait.
  var reader = io.reader(path)
  reader.fill(start.size) > 0 and not reader.buffered().starts_with(start)
}

fn is_file(path: Path) -> Bool { io.stat(path)?.kind == :file }

fn holds_anything(path: Path) -> Bool {
  io.stat(path) is some(found) and found.kind == :file and found.size != 0
}

// Whether `path` leads to an ordinary file that the report is redirected to.
fn is_report_file(path: Path) -> Bool { is_file(path) and io.is_same_file(path, report_path) }

// Returns where a save to `path` would go, even if that's missing, or none if a save would refuse
// to follow its link. A name in /dev stays as it is, since it's written to and not replaced.
fn destination(path: Path) -> Path? {
  file_details.resolve_link(path) catch io.Error { reason: :denied, .. } { return none }
}

// Whether two outputs would go to one file, which needn't exist yet. They can share a device.
fn share_a_file(one: Path, other: Path) -> Bool {
  if io.stat(one) is some(found) { return found.kind == :file and io.is_same_file(one, other) }
  (some(first), some(second)) = (destination(one), destination(other)) else return false

  // `is_same_file` is false for a missing file, and paths have no `==`. But `is_within` compares
  // full paths that needn't exist, and two paths are the same just when each is within the other.
  io.is_within(first, second) and io.is_within(second, first)
}

// Whether a save to `path` goes down one of the command's own streams, as with /dev/stdout.
// `destination` follows every link but those in /dev. So if it returns a link, that's one such as
// /dev/fd/1, which stands for an open stream.
fn is_stream(path: Path) -> Bool {
  destination(path) is some(name) and io.stat_no_follow(name)?.kind == :link
}
