import ./butterworth

type Hertz = Int where 1 <= it < 50

fn outputs(corners: Corners, rate: Rate, samples: [Motion]) -> List<Motion> {
  var running = Filter(corners, rate), filtered = List<Motion>()
  for sample in samples {
    running = running.fed(sample)
    filtered.push(running.output)
  }

  filtered
}

// Returns what is left of a circular motion of size 1 after `count` samples, at 100 a second.
fn gain_at(hertz: F64, corners: Corners, count: Int) -> F64 {
  var running = Filter(corners, 100.0)
  for index in 0..count {
    angle = 2.0 * pi * hertz * F64(index) / 100.0
    running = running.fed(Motion { up: 0.0, north: angle.cos(), east: angle.sin() })
  }

  running.output.length()
}

test "the gain at any frequency is that of a four-pole Butterworth filter" (
  corner: Hertz,
  hertz: Hertz,
) {
  ratio = (pi * F64(hertz) / 100.0).tan() / (pi * F64(corner) / 100.0).tan()
  expect gain_at(F64(hertz), Corners { lowpass: F64(corner) }, 1200)
    .is_near(1.0 / (1.0 + ratio.powi(8)).sqrt(), 1e-9)
  expect gain_at(F64(hertz), Corners { highpass: F64(corner) }, 1200)
    .is_near(1.0 / (1.0 + ratio.powi(-8)).sqrt(), 1e-9)
}

test "the gain at the corner is 1/√2, even near 0 or near half the rate" {
  corner = each(0.01, 5.0, 49.99)
  corners = each(Corners { highpass: corner }, Corners { lowpass: corner })
  expect gain_at(corner, corners, 120_000).is_near(0.5.sqrt(), 1e-9)
}

test "each component agrees with the difference equations, sample by sample" (
  counts: List<(i16, i16, i16)>,
  high: Hertz?,
  low: Hertz?,
) {
  corners = Corners {
    highpass: high.map(hertz => F64(hertz)),
    lowpass: low.map(hertz => F64(hertz)),
  }

  samples = [motion.still]
    + counts.map(each => Motion { up: F64(each.0), north: F64(each.1), east: F64(each.2) })
  model = [
    samples.map(each => each.up),
    samples.map(each => each.north),
    samples.map(each => each.east),
  ].map(values => butterworth.filtered(values, corners.highpass, corners.lowpass, 100.0))
  for index, output in outputs(corners, 100.0, samples) {
    expected = Motion { up: model[0][index], north: model[1][index], east: model[2][index] }
    expect (output - expected).length() < 1e-7
  }
}

test "a filter that starts from a held sample doesn't ring while that goes on" (
  counts: (i32, i32, i32),
  high: Hertz?,
  low: Hertz?,
) {
  corners = Corners {
    highpass: high.map(hertz => F64(hertz)),
    lowpass: low.map(hertz => F64(hertz)),
  }

  held = Motion { up: F64(counts.0), north: F64(counts.1), east: F64(counts.2) } / 7.0
  start = Filter(corners, 100.0, held)
  expect start.output == if high is none { held } else { motion.still }
  expect start.fed(held) == start
}

test "the largest values don't overflow, at any corner" {
  corner = each(0.01, 25.0, 49.99999999999999)
  corners = each(Corners { highpass: corner }, Corners { lowpass: corner })
  run = each(1, 2, 5000)
  samples = List.filled_by(10_000, index => Motion {
    ..motion.still,
    up: if index / run % 2 == 0 { 4e300 } else { -4e300 },
  })

  expect outputs(corners, 100.0, samples).all(output => output.up.abs() < 2e301)
}

test "a corner is above 0 and below half the rate, and the high-pass one is the lower" {
  Corners {}.check(40.0)
  Corners { highpass: 5e-324, lowpass: 19.999 }.check(40.0)
  expect Corners { highpass: each(5.0, 6.0), lowpass: 5.0 }.check(40.0) fails :crossed

  bad = each(-1.0, 0.0, 20.0, 1e308)
  corners = each(
    Corners { highpass: bad },
    Corners { lowpass: bad },
    Corners { highpass: 1.0, lowpass: bad },
  )
  expect corners.check(40.0) fails :out_of_range
}

test "ringing dies out altogether once the ground is still" {
  corner = each(0.1, 2.0, 25.0, 49.0)
  corners = each(Corners { highpass: corner }, Corners { lowpass: corner })
  var running = Filter(corners, 100.0).fed(Motion { up: 700.0, north: -300.0, east: 1.0 })
  for _ in 0..1_000_000 { running = running.fed(motion.still) }
  expect running == Filter(corners, 100.0)
}
