// Makes the sample file that `--rotated` saves: the record that an upright sensor would have made.
import ./analysis
import ./direction { Direction }
import ./motion { Motion }
import ./orientation { Orientation }
import ./record { Reading, Record }
import ./settings { Settings }

pub table WontReadBack | message: Str {
  too_large            | "a rotated value isn't from -1e300 to 1e300"
  other_answer         | "with this filter, rounding would change the answer"
}

pub WontReadBack is Shown {
  fn text(self) -> Text { "the rotated record wouldn't read back: {@message}" }
}

// An upright sensor that faces north reads up, north and east as Z, H1 and H2.
fn upright_reading(reading: Reading, sensor: Orientation) -> Reading {
  ground = sensor.to_ground(reading)
  Reading { z: ground.up, h1: ground.north, h2: ground.east }
}

fn rotate(original: Record, sensor: Orientation) -> Record {
  readings = original.readings.map(each => upright_reading(each, sensor))
  Record { rate: original.rate, readings, is_rotated: true }
}

// Returns the rotated record, once it's been found to give the original's `answer`. It may not: a
// filter takes the offset off the original before rotating it, but the saved samples keep theirs,
// and are rounded with it. Even with no offset, rounding can tip an angle that's halfway between
// two tenths.
pub fn prepare(original: Record, settings: Settings, answer: Direction) -> Record {
  // It has the same rate, and every sample once and in order, rotated and nothing more.
  claim if succeeds {
    identical(result.rate, original.rate) and result.readings.size == original.readings.size
  }

  claim if succeeds {
    every index, reading in result.readings {
      identical(
        Motion { up: reading.z, north: reading.h1, east: reading.h2 },
        settings.orientation.to_ground(original.readings[index]),
      )
    }
  }

  // The reader takes each value, and an upright sensor's analysis of them gives that answer.
  claim if succeeds {
    every reading in result.readings {
      reading.z.abs() <= 1e300 and reading.h1.abs() <= 1e300 and reading.h2.abs() <= 1e300
    }
  }

  claim if succeeds {
    unturned = Settings { ..settings, orientation: Orientation(0.0, 0.0, 0.0) }
    analysis.analyze(result, unturned) returns again and again.direction == answer
  }

  rotated = rotate(original, settings.orientation)
  if not rotated.readings.all(each => each.is_in_range()) { fail WontReadBack.too_large }

  upright = Settings { ..settings, orientation: Orientation(0.0, 0.0, 0.0) }
  read_back = analysis.analyze(rotated, upright) catch _ { fail WontReadBack.other_answer }
  if read_back.direction != answer { fail WontReadBack.other_answer }
  rotated
}

// Passes the file to `add` a line at a time, so that its text needn't be held in memory. A float is
// printed with the fewest digits that read back exactly.
pub fn write<E>(rotated: Record, add: fn([u8]) fails E) {
  add("{record.rotated_comment}\n")
  add("rate {rotated.rate}\n")
  for reading in rotated.readings { add("{reading.z} {reading.h1} {reading.h2}\n") }
}
