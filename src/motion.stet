// The ground's motion at one instant, in the record's own units.
pub data Motion { up: F64, north: F64, east: F64 }

pub Motion is vector

pub fn Motion.dot(self, other: Motion) -> F64 {
  @up * other.up + @north * other.north + @east * other.east
}

// Returns the length of the horizontal part.
pub fn Motion.horizontal(self) -> F64 { @north.hypot(@east) }

pub fn Motion.length(self) -> F64 { @horizontal().hypot(@up) }
