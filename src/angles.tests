// The ranges from which tests draw their angles.

// In whole degrees.
pub type WholeHeading = Int where -360 <= it <= 360
pub type WholeTilt = Int where 0 <= it <= 180

// In tenths of a degree.
pub type HeadingInTenths = Int where 0 <= it < 3600
pub type TiltInTenths = Int where 0 <= it <= 1800

pub fn degrees(tenths: Int) -> F64 { F64(tenths) / 10.0 }
