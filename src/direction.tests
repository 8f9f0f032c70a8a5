// Returns the way that a wave travels, which is up and away from its source.
fn ray(back_azimuth_degrees: F64, incidence_degrees: F64) -> Motion {
  (bearing, slope) = (back_azimuth_degrees.to_radians(), incidence_degrees.to_radians())
  Motion {
    up: slope.cos(),
    north: -slope.sin() * bearing.cos(),
    east: -slope.sin() * bearing.sin(),
  }
}

fn clean(axis: Motion) -> Polarization { Polarization { axis, rectilinearity: 1.0 } }

fn first(peak: Motion, noise_level: F64) -> FirstMotion {
  FirstMotion {
    rest: Motion { up: 0.0, north: 0.0, east: 0.0 },
    noise_level,
    peak,
    delay: 0,
    blur: 0.0,
  }
}

test "a push and a pull both point at the source, from either end of the axis" {
  (polarity, end) = (each(1.0, -1.0), each(1.0, -1.0))
  for bearing in 0..3600 {
    incidence = 1 + bearing % 899
    travel = ray(F64(bearing) / 10.0, F64(incidence) / 10.0)
    expect resolve(clean(travel * end), first(travel * polarity, 0.0))
      == Direction { answer: :chosen(bearing), incidence }
  }
}

test "up and to the southwest means a source in the northeast" {
  travel = Motion { up: 0.5.sqrt(), north: -0.5, east: -0.5 }
  expect resolve(clean(travel), first(travel, 0.1))
    == Direction { answer: :chosen(450), incidence: 450 }
}

test "a bearing that rounds to a full turn is 0" {
  (degrees, tenths) = each((359.94, 3599), (359.96, 0), (0.04, 0), (179.96, 1800), (180.04, 1800))
  travel = ray(degrees, 30.0)
  expect resolve(clean(travel * each(1.0, -1.0)), first(travel, 0.0)).answer == :chosen(tenths)
}

test "a first motion as large as the noise decides, and a smaller one doesn't" {
  travel = ray(250.0, 30.0)
  peak = travel * each(1.0, -1.0)
  expect resolve(clean(travel), first(peak, travel.up)).answer == :chosen(2500)
  expect resolve(clean(travel), first(peak, travel.up.nextafter(1.0))).answer
    == :undecided(700, 2500, :below_noise)
  expect resolve(clean(travel), none).answer == :undecided(700, 2500, :noise_unknown)
}

test "horizontal motion decides nothing, even with no noise" {
  flat = ray(10.0, 89.99)
  expect resolve(clean(flat), first(flat, 0.0))
    == Direction { answer: :undecided(100, 1900, :horizontal), incidence: 900 }
}

test "a first motion of zero decides nothing" {
  expect resolve(clean(ray(10.0, 30.0)), first(motion.still, 0.0)).answer
    == :undecided(100, 1900, :no_swing)
}

test "a first motion that points to the other side decides nothing" {
  expect resolve(clean(ray(10.0, 80.0)), first(ray(190.0, 80.0) * each(1.0, -1.0), 0.0)).answer
    == :undecided(100, 1900, :contradicted)
}

test "on the map, only a first motion that beats the noise can contradict the line" {
  // The line puts the source to the north, and a first motion up and to the north doesn't.
  axis = ray(0.0, 10.0) * each(1.0, -1.0)
  peak = Motion { up: 9.0, north: 2.0, east: 5.0 } * each(1.0, -1.0)
  expect resolve(clean(axis), first(peak, 2.01)).answer == :chosen(0)
  expect resolve(clean(axis), first(peak, 1.99)).answer == :undecided(0, 1800, :contradicted)
}

test "a first motion may be 45.0 degrees off the line, to the nearest tenth, in any direction" {
  (degrees, answer) =
    each((45.04, Answer.chosen(0)), (45.06, Answer.undecided(0, 1800, :contradicted)))
  (along, steeper, sideways) = (ray(0.0, 46.0), ray(180.0, 44.0), ray(90.0, 90.0))
  size = each(1.0, -1.0, 1e300, 1e-310)
  for around in [-90.0, -40.0, 0.0, 40.0, 90.0] {
    across = steeper * around.to_radians().cos() + sideways * around.to_radians().sin()
    peak = along * degrees.to_radians().cos() + across * degrees.to_radians().sin()
    expect resolve(clean(along * each(1.0, -1.0)), first(peak * size, 0.0)).answer == answer
  }
}

test "a line has to be its scatter away from the vertical and the horizontal, in whole tenths" {
  (incidence, rectilinearity, doubt) = each<(F64, F64, Doubt?)>(
    (5.66, 0.99, none),  // The scatter is 5.71 degrees.
    (5.64, 0.99, :too_steep),
    (84.34, 0.99, none),
    (84.36, 0.99, :too_shallow),
    (5.74, 0.9898, :too_steep),  // It's printed as 0.990, but its scatter is 5.77.
    (45.0, 0.001, none),
    (44.9, 0.001, :too_steep),
    (45.1, 0.001, :too_shallow),
    (0.1, 1.0.nextafter(2.0), none),
  )
  travel = ray(250.0, incidence)
  line = Polarization { axis: travel * each(1.0, -1.0), rectilinearity }
  expect resolve(line, first(travel * each(1.0, -1.0), 0.0)).answer
    == (doubt.map(why => Answer.undecided(700, 2500, why)) else :chosen(2500))
}

test "the scatter is the last reason that's given" {
  (steep, flat) = (ray(0.0, 5.0), ray(0.0, 90.0))
  (axis, seen, doubt) = each<(Motion, FirstMotion?, Doubt)>(
    (steep, none, :noise_unknown),
    (steep, first(steep, 2.0), :below_noise),
    (flat, first(steep, 0.0), :horizontal),
    (steep, first(motion.still, 0.0), :no_swing),
    (steep, first(ray(180.0, 5.0), 0.0), :contradicted),
    (steep, first(ray(0.0, 60.0), 0.0), :contradicted),
  )
  expect resolve(Polarization { axis, rectilinearity: 0.5 }, seen).answer
    == :undecided(0, 1800, doubt)
}

test "vertical motion has no back azimuth" {
  travel = ray(10.0, each(0.0, 0.04))
  expect resolve(clean(travel), first(travel, 0.0)) fails StraightUp {}
}
