// Reads the sample file: a line such as `rate 100`, and then a line of three numbers per sample.

// Sums and rotations of values up to this size still fit in a float.
const max_value = 1e300

// The first line of a file that `--rotated` saved.
pub const rotated_comment = "# Rotated to vertical, north and east."

// Samples per second.
pub type Rate = F64 where it > 0.0 and it.is_finite()

// What the sensor's three components read at one instant. Seen from the tip of `z`, `h2` is a
// quarter turn clockwise from `h1`, as east is from north.
pub data Reading { z: F64, h1: F64, h2: F64 }

pub Reading is vector

pub fn Reading.length(self) -> F64 { @z.hypot(@h1).hypot(@h2) }

pub fn Reading.is_whole(self) -> Bool { [@z, @h1, @h2].all(value => value == value.round()) }

// Whether a sample file may hold this reading.
pub fn Reading.is_in_range(self) -> Bool { [@z, @h1, @h2].all(value => value.abs() <= max_value) }

pub data Record {
  rate: Rate,
  readings: List<Reading>,
  is_rotated: Bool = false,  // whether its first line is `rotated_comment`
}

pub table Problem | message: Str {
  bad_rate        | "expected the samples per second, above 0, as in `rate 100`"
  not_three       | "expected three numbers: Z, H1 and H2"
  not_a_number    | "a value isn't a number from -1e300 to 1e300"
}

pub type BadRecord = bad_line(line_number: Int, problem: Problem) | no_samples

pub BadRecord is Shown {
  fn text(self) -> Text {
    match self {
      :bad_line(line_number, problem) => "line {line_number}: {problem.message}"
      :no_samples => "the record has no samples"
    }
  }
}

// Takes a file a line at a time, so that its text needn't be held in memory.
pub type Parser { line_number: Int, rate: Rate?, readings: List<Reading>, is_rotated: Bool = false }

pub fn Parser.new() -> Parser { Parser { line_number: 0, rate: none, readings: [] } }

pub fn Parser.add_line(edit self, line: [u8]) {
  @line_number += 1
  if @line_number == 1 { @is_rotated = line == rotated_comment }
  (content, _) = line.cut('#')
  words = content.words().list()
  if words.is_empty() { return }

  {
    if @rate is none { @rate = parse_rate(words) } else { @readings.push(parse_reading(words)) }
  } catch problem {
    fail BadRecord.bad_line(@line_number, problem)
  }
}

pub fn Parser.finish(take self) -> Record {
  rate = @rate else fail BadRecord.no_samples
  if @readings.is_empty() { fail BadRecord.no_samples }
  Record { rate, readings: take @readings, is_rotated: @is_rotated }
}

fn parse_rate(words: [[u8]]) -> Rate {
  [keyword, digits] = words else fail Problem.bad_rate
  if keyword != "rate" { fail Problem.bad_rate }
  number = digits.to_float() else fail Problem.bad_rate
  Rate.of(number) else fail Problem.bad_rate
}

fn parse_reading(words: [[u8]]) -> Reading {
  [z, h1, h2] = words else fail Problem.not_three
  Reading { z: parse_value(z), h1: parse_value(h1), h2: parse_value(h2) }
}

fn parse_value(word: [u8]) -> F64 {
  value = word.to_float() else fail Problem.not_a_number
  if value.abs() > max_value { fail Problem.not_a_number }
  value
}
