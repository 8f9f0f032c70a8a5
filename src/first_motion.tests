fn vertical(heights: [F64]) -> List<Motion> {
  heights.map(up => Motion { up, north: 0.0, east: 0.0 })
}

// Returns the delay and the height of the first motion, after noise whose level is 2.
fn first_swing(heights: [F64], slack: Int) -> (Int, F64) {
  first = measure(vertical([1.0, -2.0, 0.0, 1.0]), vertical(heights), slack)
    else panic("there's enough noise")
  (first.delay, first.peak.up)
}

test "the first motion is the top of the first swing, and not of the largest" {
  expect first_swing([1.0, 5.0, 4.0, 6.0, 1.0, -90.0, 99.0], 0) == (3, 6.0)
  expect first_swing([-3.0, -5.0, 0.0, -9.0, 90.0], 0) == (1, -5.0)
}

test "a weak first swing isn't passed over for a strong second one" {
  expect first_swing([0.5, 1.0, 1.5, 0.5, -90.0], 2) == (2, 1.5)
}

test "noise just after an early pick is passed over, but only within the slack" {
  expect first_swing([-1.0, -2.0, 7.0, 9.0, -9.0], 2) == (3, 9.0)
  expect first_swing([-1.0, -2.0, 7.0, 9.0, -9.0], 1) == (1, -2.0)
  expect first_swing([-3.0, 7.0, 9.0], 2) == (0, -3.0)
}

test "there's no first motion if the window ends before a swing starts" {
  expect first_swing([1.0, 2.0], 2) == (0, 0.0)
  expect first_swing([1.0, 2.0, 0.0, 0.0], 2) == (0, 0.0)
}

test "stillness isn't a swing" {
  expect first_swing([0.0, 0.0, 0.0, -4.0, 5.0], 0) == (3, -4.0)
  expect first_swing([0.0, 0.0, 0.0], 0) == (0, 0.0)
}

test "the noise and the first motion are measured from the noise's mean" {
  rest = Motion { up: 1000.0, north: -50.0, east: 7.0 }
  peak = Motion { up: -4.0, north: 1.0, east: 2.0 }
  noise = vertical([1.0, -3.0, 0.0, 2.0]).map(sample => sample + rest)
  first = measure(noise, [rest + peak], 0) else panic("there's enough noise")
  expect (first.rest, first.noise_level, first.peak, first.delay) == (rest, 3.0, peak, 0)
}

test "one count isn't taken for rounding, even at the end of a 32-bit digitizer's range" {
  noise = vertical([2.0, -2.0].map(count => 2e9 + count))
  for height in [1.0, 2.0, 3.0] {
    first = measure(noise, vertical([2e9 + height - 1.0, 2e9 + height]), 0)
      else panic("there's enough noise")
    expect (first.delay, first.peak.up, first.noise_level) == (1, height, 2.0)
  }
}

test "in whole counts, rounding neither starts a swing nor breaks a tie with the noise" {
  noise = vertical([3.0, 2.0, 2.0, 0.0, 1.0, -3.0, 2.0])  // Their mean is 1.
  first = measure(noise, vertical([1.0, 5.0]), 0) else panic("there's enough noise")
  expect (first.delay, first.peak.up, first.noise_level) == (1, 4.0, 4.0)
}

test "the largest values don't overflow, however many there are" {
  noise = vertical([-1e308] + List.filled(999, 0.0))
  expect measure(noise, vertical([0.0]), 0) is some(first) and first.rest.up.is_near(-1e305, 1e295)
}

test "fewer than two samples give no noise level" {
  expect measure([], vertical([5.0]), 0) is none
  expect measure(vertical([1.0]), vertical([5.0]), 0) is none
  expect measure(vertical([1.0, 1.0]), vertical([5.0]), 0) is not none
}
