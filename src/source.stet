// Where the record comes from, and which file that is, as far as the command can tell.
import io
import ./record { Record }

pub type Source =
  | path(Path)           // a name on the command line
  | redirected(io.File)  // a file that the shell opened for us, as in `- < record`
  | stream               // any other standard input, which could have been filled from any file

// With no path, the record comes from standard input.
pub fn Source.open(path: Path?) -> Source {
  claim if succeeds { (result is :path(_)) == (path is not none) }

  if path is some(name) { return :path(name) }
  if io.open_stdin() is some(file) { :redirected(file) } else { :stream }
}

fn parse(take reader: io.Reader) -> Record {
  var parser = record.Parser.new()
  reader.each_line(line => parser.add_line(line))
  parser.finish()
}

pub fn Source.read(self) -> Record {
  match self {
    :path(name) => parse(io.reader(name))
    :redirected(file) => parse(file.reader())
    :stream => parse(io.stdin())
  }
}

// Whether `path` is known to lead to the record.
pub fn Source.is_at(self, path: Path) -> Bool {
  match self {
    :path(name) => io.is_same_file(name, path)
    :redirected(file) => io.stat(path) is some(found) and found.is_same_file(file.stat())
    :stream => false
  }
}

// Whether the record is an ordinary file that the command line names, itself or by a link. A link
// such as /dev/fd/3 may instead lead to standard input, or to a here-string's nameless file.
pub fn Source.is_named_file(self) -> Bool {
  :path(name) = self else return false
  if io.stat_no_follow(name)?.kind == :file { return true }
  _ = io.real_path(name) catch io.Error { reason: :missing, .. } { return false }
  io.stat(name)?.kind == :file and not io.is_same_file(name, "/dev/stdin")
}
