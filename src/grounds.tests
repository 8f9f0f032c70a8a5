// Makes up the ground's motion in whole counts, and the record that a sensor would make of it at 4
// samples a second.
import random
import ./motion { Motion }
import ./orientation { Orientation }
import ./quakes
import ./record { Reading, Record }

// Up, north and east.
pub type Counts = [Int; 3]

pub fn as_motion(counts: Counts) -> Motion {
  Motion { up: F64(counts[0]), north: F64(counts[1]), east: F64(counts[2]) }
}

// The values are few, so that ties are common.
pub fn short_ground(seed: u64) -> List<Counts> {
  var rng = random.new(seed)
  List.filled_by(12, _ => [rng.below(7) - 3, rng.below(7) + 40, rng.below(7) - 90])
}

pub fn long_ground(seed: u64) -> List<Counts> {
  var rng = random.new(seed)
  List.filled_by(60, _ => [rng.below(2001) - 1000, rng.below(2001) + 4000, rng.below(2001) - 9000])
}

// The sensor lies with its top to the east and H1 to the north, so H2 points down.
pub const lying_sensor = Orientation(0.0, 90.0, 90.0)

pub fn recorded(ground: [Counts]) -> Record {
  readings = ground.map(each => Reading { z: F64(each[2]), h1: F64(each[1]), h2: F64(-each[0]) })
  Record { rate: 4.0, readings }
}

// Returns what a sensor that leans toward its azimuth reads, if one count is `unit`.
pub fn recorded_by(ground: [Counts], azimuth: F64, tilt: F64, unit: F64) -> Record {
  axes = quakes.sensor_axes(azimuth, tilt)
  readings = ground.map(counts => {
    moved = [F64(counts[0]) * unit, F64(counts[1]) * unit, F64(counts[2]) * unit]
    Reading {
      z: quakes.dot(axes[0], moved),
      h1: quakes.dot(axes[1], moved),
      h2: quakes.dot(axes[2], moved),
    }
  })

  Record { rate: 4.0, readings }
}
