// Rotates a sensor's readings into vertical, north and east.
//
// extra/space is right-handed, so here x is east, y is north and z is up. On an upright sensor that
// faces north, those are H2, H1 and Z.
import vectors { Vec3, vec3 }
import extra/space { Mat3 }
import ./motion { Motion }
import ./record { Reading }

// Degrees clockwise from north.
pub type Heading = F64 where -360.0 <= it <= 360.0, "has to be from -360 to 360 degrees"

// Degrees from straight up.
pub type Tilt = F64 where 0.0 <= it <= 180.0, "has to be from 0 to 180 degrees"

pub type Orientation { sensor_to_ground: Mat3<F64> }

// Describes a sensor that was stood upright with H1 pointing at `azimuth`, and whose top was then
// leaned over by `tilt` in the direction `tilt_toward`.
pub fn Orientation.new(azimuth: Heading, tilt: Tilt, tilt_toward: Heading) -> Orientation {
  up = vec3(0.0, 0.0, 1.0)
  turn = rotation(up, -azimuth)  // A heading goes clockwise, and a rotation counterclockwise.
  hinge = up.cross(rotation(up, -tilt_toward).apply(vec3(0.0, 1.0, 0.0)))
  Orientation { sensor_to_ground: rotation(hinge, tilt).times(turn) }
}

// A matrix is exact at quarter turns, where a quaternion would leak one component into another.
fn rotation(axis: Vec3<F64>, degrees: F64) -> Mat3<F64> {
  Mat3.from_axis_cos_sin(axis, space.direction_from_degrees(degrees))
    else panic("each axis is a unit vector")
}

pub fn Orientation.to_ground(self, reading: Reading) -> Motion {
  ground = @sensor_to_ground.apply(vec3(reading.h2, reading.h1, reading.z))
  Motion { up: ground.z, north: ground.y, east: ground.x }
}
