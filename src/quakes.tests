// Makes the sample file that a sensor would record of a known earthquake. It works from the physics
// alone, and shares no code with the program.
import math { tau }
import random

// Three seconds at 100 samples a second, with a 5 Hz P wave that arrives after two. Angles are in
// degrees.
pub data Quake {
  back_azimuth: F64 = 57.3,
  incidence: F64 = 30.0,
  amplitude: F64 = 100.0,  // A push is positive, and a pull is negative.
  sv: F64 = 0.0,           // an S wave 0.3 s behind it, in the ray's vertical plane
  sh: F64 = 0.0,           // and across that plane
  noise: F64 = 0.0,        // the most that noise adds to a component
  seed: u64 = 1,
  offset: F64 = 0.0,
  azimuth: F64 = 0.0,
  tilt: F64 = 0.0,  // toward the azimuth
}

// Returns up, north and east for the unit vector at this heading and this angle from straight up.
pub fn pointing(heading: F64, from_vertical: F64) -> [F64; 3] {
  (around, down) = (heading.to_radians(), from_vertical.to_radians())
  [down.cos(), down.sin() * around.cos(), down.sin() * around.sin()]
}

// Returns Z, H1 and H2 of a sensor that leans toward its azimuth.
pub fn sensor_axes(azimuth: F64, tilt: F64) -> [[F64; 3]; 3] {
  [pointing(azimuth, tilt), pointing(azimuth, tilt + 90.0), pointing(azimuth + 90.0, 90.0)]
}

pub fn dot(a: [F64; 3], b: [F64; 3]) -> F64 { a[0] * b[0] + a[1] * b[1] + a[2] * b[2] }

fn wave(amplitude: F64, arrival: Int, index: Int) -> F64 {
  age = F64(max(index - arrival, 0)) / 100.0
  amplitude * (tau * 5.0 * age).sin() * (-4.0 * age).exp()
}

pub fn Quake.file(self) -> Text {
  travel = pointing(@back_azimuth + 180.0, @incidence)
  sv_line = pointing(@back_azimuth + 180.0, @incidence + 90.0)
  sh_line = pointing(@back_azimuth + 90.0, 90.0)
  components = sensor_axes(@azimuth, @tilt)

  var text = "rate 100\n", rng = random.new(@seed)
  for index in 0..300 {
    (p, sv, sh) = (wave(@amplitude, 200, index), wave(@sv, 230, index), wave(@sh, 230, index))
    for axis in components {
      signal = p * dot(axis, travel) + sv * dot(axis, sv_line) + sh * dot(axis, sh_line)
      text.add(" {signal + @offset + @noise * (2.0 * rng.float() - 1.0)}")
    }

    text.add("\n")
  }

  text
}
