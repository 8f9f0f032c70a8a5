// Reads a whole sample file. Other modules' tests use this too.
pub fn parse(text: Str) -> Record {
  var parser = Parser.new()
  for line in text.lines() { parser.add_line(line) }
  parser.finish()
}

test "comments, blank lines, tabs and exponents are read" {
  record = parse("# station BH1\n\nrate 62.5  # Hz\n1 -2 +3\n\t0.5\t1e-9  -2.5E3 # last\n")
  expect record.rate == 62.5
  expect record.readings
    == [Reading { z: 1.0, h1: -2.0, h2: 3.0 }, Reading { z: 0.5, h1: 1e-9, h2: -2500.0 }]
}

test "what's written reads back" (first: (i32, i32, i32), rest: List<(i32, i32, i32)>) {
  var text = "rate 100\n", expected = List<Reading>()
  for (z, h1, h2) in [first] + rest {
    reading = Reading { z: F64(z) / 7.0, h1: F64(h1), h2: F64(h2) * 1e-12 }
    text.add("{reading.z} {reading.h1} {reading.h2}\n")
    expected.push(reading)
  }

  expect parse(text).readings == expected
}

test "the rate comes first, and is above 0" {
  line = each("1 2 3", "rate", "rate 0", "rate -5", "rate inf", "rate 1 2", "speed 100")
  expect parse("# note\n{line}\n1 2 3") fails BadRecord.bad_line(2, :bad_rate)
}

test "a sample has three values" {
  line = each("1 2", "1 2 3 4", "1,2,3", "rate 50")
  expect parse("rate 100\n{line}") fails BadRecord.bad_line(2, :not_three)
}

test "a value is a number in range" {
  value = each("x", "nan", "inf", "1e301", "-1e301", "1e999")
  expect parse("rate 100\n0 0 0\n1 {value} 3") fails BadRecord.bad_line(3, :not_a_number)
}

expect parse("rate 1\n1e300 -1e300 0").readings == [Reading { z: 1e300, h1: -1e300, h2: 0.0 }]

test "a record has samples" {
  expect parse(each("", "# note", "rate 100")) fails :no_samples
}
