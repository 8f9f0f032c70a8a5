fn sample(up: F64, north: F64, east: F64) -> Motion { Motion { up, north, east } }

fn is_along(axis: Motion, unit: Motion) -> Bool {
  min((axis - unit).length(), (axis + unit).length()) < 1e-9
}

test "motion along a line gives that line, whatever its units and offset" {
  scale = each(1e-300, 1e-9, 1.0, 1e297)
  unit = sample(2.0, -3.0, 6.0) / 7.0
  found =
    estimate([0.0, 1.0, -2.0, 0.5].map(step => (unit * step + sample(50.0, 9.0, -70.0)) * scale))
  expect is_along(found.axis, unit)
  expect found.rectilinearity.is_near(1.0, 1e-9)
}

test "an ellipsoid gives its longest axis" {
  (long, wide, thin) = (sample(0.0, 3.0, 4.0), sample(2.0, 0.0, 0.0), sample(0.0, 0.8, -0.6))
  found = estimate([long, -long, wide, -wide, thin, -thin])
  expect is_along(found.axis, long / 5.0)
  expect found.rectilinearity.is_near(1.0 - (4.0 + 1.0) / (2.0 * 25.0), 1e-12)
}

test "a constant offset isn't motion" {
  expect estimate(List.filled(7, sample(0.1, -1e9 / 3.0, 0.7))) fails :no_motion
}

test "motion in a circle has no direction" {
  (a, b) = (sample(2.0, -3.0, 6.0), sample(3.0, 6.0, 2.0))
  expect estimate([a, b, -a, -b]) fails :no_main_direction
}

test "an ellipse that's nearly a circle still has a direction" {
  (a, b) = (sample(2.0, -3.0, 6.0), sample(3.0, 6.0, 2.0) * 0.9999)
  expect is_along(estimate([a, b, -a, -b]).axis, a / 7.0)
}

// The definition of variance, with no matrix.
fn spread_along(samples: [Motion], unit: Motion) -> F64 {
  positions = samples.map(each => each.dot(unit))
  middle = positions.sum() / F64(positions.size)
  positions.sum(position => (position - middle).powi(2)) / F64(positions.size)
}

test "the components are at right angles, and no direction has more motion than the first" (
  points: List<(i8, i8, i8)>,
  rival: (i8, i8, i8),
) {
  var samples = points.map(((up, north, east)) => sample(F64(up), F64(north), F64(east)))
  samples.extend([sample(0.0, 0.0, 0.0), sample(1.0, 0.0, 0.0)])
  reach = motion.reach(samples, motion.mean(samples))
  components = scaled_covariance(samples).components()
  for i, one in components {
    expect (spread_along(samples, one.axis) / (reach * reach)).is_near(one.variance, 1e-12)
    for j, other in components {
      expect one.axis.dot(other.axis).is_near(if i == j { 1.0 } else { 0.0 }, 1e-12)
    }
  }

  // A small nudge would find more motion if the axis were even slightly off.
  nudge = sample(F64(rival.0), F64(rival.1), F64(rival.2) + 0.5)
  for size in [1e-6, -1e-6, 1e-3, 1.0] {
    other = components[0].axis + nudge * size
    expect spread_along(samples, other / other.length())
      <= spread_along(samples, components[0].axis) * (1.0 + 1e-12)
  }
}
