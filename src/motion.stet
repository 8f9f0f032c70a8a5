// The ground's motion at one instant, in the record's own units.
pub data Motion { up: F64, north: F64, east: F64 }

pub Motion is vector

pub const still = Motion { up: 0.0, north: 0.0, east: 0.0 }

pub fn Motion.dot(self, other: Motion) -> F64 {
  @up * other.up + @north * other.north + @east * other.east
}

// Returns the length of the horizontal part.
pub fn Motion.horizontal(self) -> F64 { @north.hypot(@east) }

pub fn Motion.length(self) -> F64 { @horizontal().hypot(@up) }

// Adds up differences from the first sample, so that a constant offset comes out exactly, and
// taking it away leaves no rounding error to be mistaken for motion.
pub fn mean(samples: [Motion]) -> Motion {
  require not samples.is_empty()

  // Scaling keeps the sum from overflowing, and by a power of two it doesn't round. So if whole
  // counts have a whole mean, it's exact, and a sample that equals it isn't taken for a swing.
  scale = F64(1 << samples.size.bit_width())
  var shift = still
  for sample in samples { shift += (sample - samples[0]) / scale }
  samples[0] + shift / (F64(samples.size) / scale)
}

// Returns how far the farthest sample is from `center`.
pub fn reach(samples: [Motion], center: Motion) -> F64 {
  var farthest = 0.0
  for sample in samples { farthest = max(farthest, (sample - center).length()) }
  farthest
}
