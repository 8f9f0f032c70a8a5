import ./angles { WholeHeading, WholeTilt }

const reading = Reading { z: 1.0, h1: 2.0, h2: 3.0 }

test "quarter turns move each component where it belongs" {
  // Upright, facing north and then east.
  expect Orientation(0.0, 0.0, 0.0).to_ground(reading) == Motion { up: 1.0, north: 2.0, east: 3.0 }
  expect Orientation(90.0, 0.0, 0.0).to_ground(reading)
    == Motion { up: 1.0, north: -3.0, east: 2.0 }

  // Facing north, and lying with its top to the north and then to the east.
  expect Orientation(0.0, 90.0, 0.0).to_ground(reading)
    == Motion { up: -2.0, north: 1.0, east: 3.0 }
  expect Orientation(0.0, 90.0, 90.0).to_ground(reading)
    == Motion { up: -3.0, north: 2.0, east: 1.0 }

  // Upside down.
  expect Orientation(0.0, 180.0, 0.0).to_ground(reading)
    == Motion { up: -1.0, north: -2.0, east: 3.0 }
}

// Works in the frame of the lean, with plain trigonometry and no matrices.
fn model(azimuth: F64, tilt: F64, tilt_toward: F64, given: Reading) -> Motion {
  twist = (azimuth - tilt_toward).to_radians()
  forward = given.h1 * twist.cos() - given.h2 * twist.sin()
  right = given.h1 * twist.sin() + given.h2 * twist.cos()

  lean = tilt.to_radians()
  outward = forward * lean.cos() + given.z * lean.sin()
  heading = tilt_toward.to_radians()
  Motion {
    up: given.z * lean.cos() - forward * lean.sin(),
    north: outward * heading.cos() - right * heading.sin(),
    east: outward * heading.sin() + right * heading.cos(),
  }
}

test "any orientation matches plain trigonometry" (
  azimuth: WholeHeading,
  tilt: WholeTilt,
  tilt_toward: WholeHeading,
  values: (i8, i8, i8),
) {
  given = Reading { z: F64(values.0), h1: F64(values.1), h2: F64(values.2) }
  ground = Orientation(F64(azimuth), F64(tilt), F64(tilt_toward)).to_ground(given)
  expect (ground - model(F64(azimuth), F64(tilt), F64(tilt_toward), given)).length() < 1e-11
}
