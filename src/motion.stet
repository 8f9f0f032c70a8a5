// The ground's motion at one instant, in the record's own units.
pub data Motion { up: F64, north: F64, east: F64 }

pub Motion is vector

pub fn Motion.dot(self, other: Motion) -> F64 {
  @up * other.up + @north * other.north + @east * other.east
}

// Returns the length of the horizontal part.
pub fn Motion.horizontal(self) -> F64 { @north.hypot(@east) }

pub fn Motion.length(self) -> F64 { @horizontal().hypot(@up) }

// Adds up differences from the first sample, so that a constant offset comes out exactly, and
// taking it away leaves no rounding error to be mistaken for motion.
pub fn mean(samples: [Motion]) -> Motion {
  require not samples.is_empty()

  var shift = Motion { up: 0.0, north: 0.0, east: 0.0 }
  for sample in samples { shift += (sample - samples[0]) / F64(samples.size) }
  samples[0] + shift
}

// Returns how far the farthest sample is from `center`.
pub fn reach(samples: [Motion], center: Motion) -> F64 {
  var farthest = 0.0
  for sample in samples { farthest = max(farthest, (sample - center).length()) }
  farthest
}
