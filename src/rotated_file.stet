// Makes the sample file that `--rotated` saves: the record that an upright sensor would have made.
import ./orientation { Orientation }
import ./record { Reading, Record }

// An upright sensor that faces north reads up, north and east as Z, H1 and H2.
fn upright_reading(reading: Reading, sensor: Orientation) -> Reading {
  ground = sensor.to_ground(reading)
  Reading { z: ground.up, h1: ground.north, h2: ground.east }
}

pub fn rotate(original: Record, sensor: Orientation) -> Record {
  readings = original.readings.map(each => upright_reading(each, sensor))
  Record { rate: original.rate, readings, is_rotated: true }
}

// Passes the file to `add` a line at a time, so that its text needn't be held in memory. A float is
// printed with the fewest digits that read back exactly.
pub fn write<E>(rotated: Record, add: fn([u8]) fails E) {
  add("{record.rotated_comment}\n")
  add("rate {rotated.rate}\n")
  for reading in rotated.readings { add("{reading.z} {reading.h1} {reading.h2}\n") }
}
