fn upward(heights: [F64]) -> List<Motion> { heights.map(up => Motion { ..motion.still, up }) }

fn on_z(values: [F64]) -> List<Reading> { values.map(z => Reading { z, h1: 0.0, h2: 0.0 }) }

test "the blur is 1e-13 of the largest sample, in the noise or the arrival" {
  (noise, arrival) = each(([1.0, -8.0], [2.0, 3.0]), ([1.0, 2.0], [3.0, -8.0]))
  expect blur(upward(noise), upward(arrival), []) == 8.0 * 1e-13
}

test "a drift that a filter took off adds to the blur, even in whole counts" {
  expect blur(upward([0.0, 0.0]), upward([1.0]), on_z([5000.0, 6000.0, 7000.0])) == 2000.0 * 1e-13
}

test "an offset that a filter took off adds to the blur, unless it's in whole counts" {
  (offset, size) = each((5000.5, 5000.5), (5000.0, 1.0))
  expect blur(upward([0.0, 0.0]), upward([1.0]), on_z([offset, offset, offset])) == size * 1e-13
}
