// Finds the line along which the ground moves most: the principal axis of the samples' covariance.
import vectors { Vec3, vec3 }
import extra/space { Mat3 }
import ./motion { Motion }

// Variances that differ by less than this fraction are equal, for all that rounding lets us tell.
const tie_tolerance = 1e-9

// A Jacobi step removes at least a third of the sum of squares off the diagonal, so this many take
// any matrix below rounding error. About ten are usual.
const max_jacobi_steps = 200

pub data Polarization {
  axis: Motion,         // It has a length of 1, and may point either way along the line.
  rectilinearity: F64,  // This is 1 for motion along a line, and 0 for the same in all directions.
}

pub table NoPolarization | message: Str {
  no_motion              | "the ground doesn't move in the window"
  no_main_direction      | "the motion in the window has no one main direction"
}

pub NoPolarization is Shown {
  fn text(self) -> Text { @message }
}

// Each row is the covariance of one component with all three.
data Covariance { up: Motion, north: Motion, east: Motion }

Covariance is vector

fn outer_product(sample: Motion) -> Covariance {
  Covariance { up: sample * sample.up, north: sample * sample.north, east: sample * sample.east }
}

// The samples are scaled to a reach of 1, so that their squares neither overflow nor vanish.
fn scaled_covariance(samples: [Motion]) -> Covariance {
  center = motion.mean(samples)
  reach = motion.reach(samples, center)
  if reach == 0.0 { fail NoPolarization.no_motion }

  var total = outer_product((samples[0] - center) / reach)
  for sample in samples[1..] { total += outer_product((sample - center) / reach) }
  total / F64(samples.size)
}

fn column(row: Motion) -> Vec3<F64> { vec3(row.up, row.north, row.east) }

// An eigenvector of the covariance, with its eigenvalue.
data Component { axis: Motion, variance: F64 }

fn component(axis: Vec3<F64>, variance: F64) -> Component {
  Component { axis: Motion { up: axis.x, north: axis.y, east: axis.z }, variance }
}

// An element off the diagonal, the axis that's normal to its plane, and the difference between the
// two elements on the diagonal in that plane.
data Pivot { element: F64, normal: Vec3<F64>, gap: F64 }

fn largest_pivot(m: Mat3<F64>) -> Pivot {
  pivots = [
    Pivot { element: m.x.y, normal: vec3(0.0, 0.0, 1.0), gap: m.x.x - m.y.y },
    Pivot { element: m.y.z, normal: vec3(1.0, 0.0, 0.0), gap: m.y.y - m.z.z },
    Pivot { element: m.z.x, normal: vec3(0.0, 1.0, 0.0), gap: m.z.z - m.x.x },
  ]

  pivots.max_by(pivot => pivot.element.abs()) else panic("there are three")
}

// Diagonalizes the covariance by Jacobi's method, and returns the largest component first.
fn Covariance.components(self) -> List<Component> {
  var matrix = Mat3 { x: column(@up), y: column(@north), z: column(@east) }
  var axes = Mat3.identity<F64>()
  negligible = (@up.up + @north.north + @east.east) * F64.epsilon()
  for _ in 0..max_jacobi_steps {
    pivot = largest_pivot(matrix)
    if pivot.element.abs() <= negligible { break }

    angle = (2.0 * pivot.element).atan2(pivot.gap) / 2.0
    turn = Mat3.from_axis_cos_sin(pivot.normal, space.direction(angle))
      else panic("the normal is a unit vector")
    matrix = turn.transpose().times(matrix).times(turn)
    axes = axes.times(turn)
  }

  [
    component(axes.x, matrix.x.x),
    component(axes.y, matrix.y.y),
    component(axes.z, matrix.z.z),
  ].sorted_by(each => -each.variance)
}

pub fn estimate(samples: [Motion]) -> Polarization {
  require not samples.is_empty()

  [major, middle, minor] = scaled_covariance(samples).components() else panic("there are three")
  if middle.variance >= major.variance * (1.0 - tie_tolerance) {
    fail NoPolarization.no_main_direction
  }

  rectilinearity = 1.0 - (middle.variance + minor.variance) / (2.0 * major.variance)
  Polarization { axis: major.axis, rectilinearity }
}
