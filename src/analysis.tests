import ./angles { HeadingInTenths, TiltInTenths, degrees }
import ./exact_model { between }
import ./filter_model
import ./grounds {
  Counts, as_motion, long_ground, lying_sensor, recorded, recorded_by, short_ground,
}
import ./orientation { Orientation }
import ./quakes { Quake }
import ./record { Reading, parse }
import ./report
import ./rotated_file

// In tenths of a degree.
type Slope = Int where 1 <= it < 900
type ModerateSlope = Int where 150 <= it <= 700
type ClearSlope = Int where 20 <= it <= 880
type SlightAngle = Int where 0 <= it <= 30

type Noise = Int where 1 <= it <= 15

// A sensor that leans toward its azimuth, by angles in tenths of a degree.
fn leaning(azimuth: Int, tilt: Int) -> Orientation {
  Orientation(degrees(azimuth), degrees(tilt), degrees(azimuth))
}

// Analyzes a synthetic earthquake with the command's defaults.
fn locate(quake: Quake, pick: F64 = 2.0, corners: Corners = Corners {}) -> Direction {
  settings = Settings {
    orientation: Orientation(quake.azimuth, quake.tilt, quake.azimuth),
    pick,
    before: 0.05,
    after: 0.5,
    min_samples: 10,
    noise: 2.0,
    pick_slack: 2,
    corners,
  }

  analyze(parse(quake.file()), settings).direction
}

// Settings for a record from grounds.tests, with the times counted in samples. By default, the
// window and the noise take in all of a `short_ground`.
fn in_samples(
  pick: F64,
  before: F64 = 36.0,
  after: F64 = 36.0,
  noise: F64 = 36.0,
  pick_slack: Int = 0,
  min_samples: Int = 2,
  corners: Corners = Corners {},
  orientation: Orientation = lying_sensor,
) -> Settings {
  Settings {
    orientation,
    pick: pick / 4.0,
    before: before / 4.0,
    after: after / 4.0,
    min_samples,
    noise: noise / 4.0,
    pick_slack,
    corners,
  }
}

fn separation(a: Int, b: Int) -> Int { min((a - b).abs(), 3600 - (a - b).abs()) }

// Synthetic earthquakes.

test "a clean wave is located exactly, however the sensor lies" (
  bearing: HeadingInTenths,
  incidence: Slope,
  azimuth: HeadingInTenths,
  tilt: TiltInTenths,
  is_push: Bool,
  offset: i16,
) {
  quake = Quake {
    back_azimuth: degrees(bearing),
    incidence: degrees(incidence),
    amplitude: if is_push { 100.0 } else { -100.0 },
    offset: F64(offset) / 3.0,
    azimuth: degrees(azimuth),
    tilt: degrees(tilt),
  }

  expect locate(quake) == Direction { answer: :chosen(bearing), incidence }
}

test "a wave well above the noise is located within two degrees" (
  bearing: HeadingInTenths,
  incidence: ModerateSlope,
  is_push: Bool,
  seed: u64,
) {
  quake = Quake {
    back_azimuth: degrees(bearing),
    incidence: degrees(incidence),
    amplitude: if is_push { 100.0 } else { -100.0 },
    noise: 1.0,
    seed,
    azimuth: 140.0,
    tilt: 12.0,
  }

  // A sample of noise at the pick may happen to beat all 200 before it, so pick the next one.
  found = locate(quake, pick: 2.01)
  expect found.answer is :chosen(chosen) and separation(chosen, bearing) <= 20
  expect (found.incidence - incidence).abs() <= 20
}

test "a weak wave or a poor pick never gives the opposite back azimuth" (
  bearing: HeadingInTenths,
  incidence: ModerateSlope,
  is_push: Bool,
  seed: u64,
  pick_error: i8,
) {
  quake = Quake {
    back_azimuth: degrees(bearing),
    incidence: degrees(incidence),
    amplitude: if is_push { 10.0 } else { -10.0 },
    noise: 1.0,
    seed,
  }

  if locate(quake, pick: 2.0 + F64(pick_error) / 1000.0).answer is :chosen(chosen) {
    expect separation(chosen, bearing) < 450
  }
}

test "a strong wave that's steep or shallow is never put on the wrong side" (
  bearing: HeadingInTenths,
  incidence: ClearSlope,
  is_push: Bool,
  seed: u64,
) {
  quake = Quake {
    back_azimuth: degrees(bearing),
    incidence: degrees(incidence),
    amplitude: if is_push { 100.0 } else { -100.0 },
    noise: 1.0,
    seed,
  }

  if locate(quake).answer is :chosen(chosen) { expect separation(chosen, bearing) < 450 }
}

// Over these 56 samples, the line's standard error is about a seventh of its scatter.
test "noise doesn't put an almost vertical or almost horizontal wave on the wrong side" (
  bearing: HeadingInTenths,
  slight: SlightAngle,
  noise: Noise,
  is_push: Bool,
  seed: u64,
) {
  quake = Quake {
    back_azimuth: degrees(bearing),
    incidence: degrees(each(slight, 900 - slight)),
    amplitude: if is_push { 100.0 } else { -100.0 },
    noise: F64(noise),
    seed,
  }

  found = locate(quake) catch direction.StraightUp(_) { return }  // The noise may leave it upright.
  if found.answer is :chosen(chosen) { expect separation(chosen, bearing) < 900 }
}

test "an S wave in the window doesn't turn the back azimuth around" {
  quake = Quake { amplitude: each(100.0, -100.0), sv: each(500.0, -500.0) }
  expect locate(quake).answer == :undecided(573, 2373, :contradicted)
}

// A later wave may drag the line of motion anywhere, but the first motion is still the P wave's.
test "whatever follows a clean P wave, a chosen source is within 45 degrees of the true one" (
  bearing: HeadingInTenths,
  incidence: Slope,
  is_push: Bool,
  shear: (i8, i8),
  azimuth: HeadingInTenths,
  tilt: TiltInTenths,
) {
  quake = Quake {
    back_azimuth: degrees(bearing),
    incidence: degrees(incidence),
    amplitude: if is_push { 10.0 } else { -10.0 },
    sv: F64(shear.0),
    sh: F64(shear.1),
    azimuth: degrees(azimuth),
    tilt: degrees(tilt),
  }

  found = locate(quake) catch direction.StraightUp(_) { return }  // The waves may add up to that.
  :chosen(chosen) = found.answer else return
  expect separation(chosen, bearing) <= 900

  // Rounding the limit, the back azimuth and the incidence may each add 0.05 degrees.
  reported = quakes.pointing(degrees(chosen), degrees(found.incidence))
  actual = quakes.pointing(quake.back_azimuth, quake.incidence)
  expect quakes.dot(reported, actual) >= 45.15.to_radians().cos()
}

test "the record's units don't matter" {
  amplitude = each(1e-310, 1e-9, 1e300)
  expect locate(Quake { amplitude, azimuth: 45.0, tilt: 45.0 })
    == Direction { answer: :chosen(573), incidence: 300 }
}

// Made-up ground in whole counts, against the exact model.

// Lengths of time, in samples.
type Length = Int where 0 <= it <= 14
type Slack = Int where 0 <= it <= 4

test "the window, the noise and the first motion agree with an exact model, at every pick" (
  seed: u64,
  before: Length,
  after: Length,
  noise: Length,
  slack: Slack,
  min_samples: Length,
) {
  ground = short_ground(seed)
  for pick in -1..=ground.size {
    // Each time is up to 0.4 of a sample off, to one side or the other.
    off = F64(pick.floor_mod(3) - 1) * 0.4
    settings = in_samples(
      F64(pick) + off,
      before: (F64(before) + off).abs(),
      after: (F64(after) - off).abs(),
      noise: (F64(noise) + off).abs(),
      pick_slack: slack,
      min_samples: min_samples,
    )

    samples = between(ground, pick - before, pick + after)
    is_usable = 0 <= pick < ground.size and samples.size >= max(min_samples, 2)
    found = analyze(recorded(ground), settings) catch refusal {
      expect (refusal is window.BadWindow(_)) == not is_usable
      continue
    }

    expect is_usable
    expect found.window.pick == pick and found.window.first == max(pick - before, 0)
    expect found.path == samples.map(each => as_motion(each))
    exact_model.expect_line_of(samples, found.polarization)
    exact_model.expect_first_motion(
      found,
      between(ground, pick - noise, pick - 1),
      between(ground, pick, pick + after),
      slack,
    )
  }
}

test "ties go as they do in whole counts, however the sensor lies and whatever its units" (
  seed: u64,
  azimuth: HeadingInTenths,
  tilt: TiltInTenths,
  noise: Length,
  slack: Slack,
) {
  ground = short_ground(seed)
  unit = each(1.0, 0.1, 1.37e-9)
  record = recorded_by(ground, degrees(azimuth), degrees(tilt), unit)
  for pick in 0..ground.size {
    exact = in_samples(F64(pick), noise: F64(noise), pick_slack: slack)
    expected = analyze(recorded(ground), exact) catch direction.StraightUp(_) { return }
    found = analyze(record, Settings { ..exact, orientation: leaning(azimuth, tilt) })
    expect found.direction == expected.direction
    if (found.first_motion, expected.first_motion) is (some(first), some(whole)) {
      expect first.delay == whole.delay
      expect (first.peak.up / unit).is_near(whole.peak.up, 1e-9 * whole.peak.up.abs())
      expect (first.noise_level / unit).is_near(whole.noise_level, 1e-9 * whole.noise_level)
    }
  }
}

test "with no noise, rounding doesn't show as noise or contradict a vertical first motion" (
  azimuth: HeadingInTenths,
  tilt: TiltInTenths,
) {
  // The ground moves only horizontally until it rises, and then swings down and to the north.
  ground: List<Counts> = [[7, 3, 1], [7, -3, -1], [7, 5, 5], [9, 0, 0], [-50, 40, 0]]
  settings = in_samples(2.0, before: 0.0, orientation: leaning(azimuth, tilt))
  found = analyze(recorded_by(ground, degrees(azimuth), degrees(tilt), 1.0), settings)
  expect found.first_motion is some(first) and (first.noise_level, first.delay) == (0.0, 1)
  expect found.direction.answer is :chosen(_)
}

// Filters.

// In twentieths of a hertz, so that the settling time is 7 samples or more, and may be all of them.
type Twentieths = Int where 3 <= it <= 39

// These have all settled by sample 40.
type Settled = Int where 6 <= it <= 39

// At these corners, 5,000 samples take ringing down by a factor of more than 1e340.
type Damped = Int where 6 <= it <= 34
type Magnitude = Int where -20 <= it <= 299
type FillLength = Int where 1 <= it <= 100

// Returns each kind of filter in turn.
fn each_band(one: Twentieths, other: Twentieths) -> (Int?, Int?) {
  if one == other or each(true, false) { return each((one, none), (none, one)) }
  (min(one, other), max(one, other))
}

fn as_corners(high: Int?, low: Int?) -> Corners {
  Corners {
    highpass: high.map(each => F64(each) / 20.0),
    lowpass: low.map(each => F64(each) / 20.0),
  }
}

const bands = [
  Corners { highpass: 2.0 },
  Corners { lowpass: 8.0 },
  Corners { highpass: 2.0, lowpass: 8.0 },
]

// For `long_ground`, in which the window is from sample 43 to sample 55.
fn late_pick(orientation: Orientation, corners: Corners, pick: F64 = 45.0) -> Settings {
  in_samples(
    pick,
    before: 2.0,
    after: 10.0,
    noise: 12.0,
    pick_slack: 2,
    corners: corners,
    orientation: orientation,
  )
}

test "with a filter, the window, the noise and the first motion agree with a model, at every pick" (
  seed: u64,
  one: Twentieths,
  other: Twentieths,
  before: Length,
  after: Length,
  noise: Length,
  pick_slack: Slack,
) {
  (high, low) = each_band(one, other)
  corners = as_corners(high, low)
  usable = filter_model.settling_samples(high, low)
  ground = long_ground(seed)
  model = filter_model.filtered(ground, high, low)
  for pick in 0..ground.size {
    settings = in_samples(
      F64(pick),
      F64(before),
      F64(after),
      F64(noise),
      pick_slack,
      min_samples: 3,
      corners: corners,
    )
    expected = between(model, max(pick - before, usable), pick + after)
    found = analyze(recorded(ground), settings) catch refusal {
      expect (refusal is window.BadWindow(:unsettled)) == (pick < usable)
      expect (refusal is window.BadWindow(_)) == (pick < usable or expected.size < 3)
      continue
    }

    // The program may leave out an offset.
    expect pick >= usable and found.window.first == max(pick - before, usable)
    expect found.path.size == expected.size
    for index, counts in expected {
      moved = (as_motion(counts) - as_motion(expected[0])) / 1e9
      expect (found.path[index] - found.path[0] - moved).length() < 1e-7
    }

    filter_model.expect_first_motion(
      found.first_motion,
      between(model, max(pick - noise, usable), pick - 1),
      between(model, pick, pick + after),
      pick_slack + filter_model.extra_slack(low),
    )
  }
}

test "with a filter, a clean wave is located exactly, however the sensor lies" (
  bearing: HeadingInTenths,
  incidence: Slope,
  azimuth: HeadingInTenths,
  tilt: TiltInTenths,
  is_push: Bool,
  offset: i32,
) {
  quake = Quake {
    back_azimuth: degrees(bearing),
    incidence: degrees(incidence),
    amplitude: if is_push { 100.0 } else { -100.0 },
    offset: F64(offset) / 3.0,
    azimuth: degrees(azimuth),
    tilt: degrees(tilt),
  }

  expect locate(quake, corners: each(bands)) == Direction { answer: :chosen(bearing), incidence }
}

test "with a filter, the record's units don't matter" {
  amplitude = each(1e-310, 1e-9, 1e300)
  expect locate(Quake { amplitude, azimuth: 45.0, tilt: 45.0 }, corners: each(bands))
    == Direction { answer: :chosen(573), incidence: 300 }
}

test "a filter makes no motion out of an offset" (offset: i32, tilt: TiltInTenths) {
  quake = Quake { amplitude: 0.0, offset: F64(offset) / 3.0, tilt: degrees(tilt) }
  expect locate(quake, corners: each(bands)) fails polarization.NoPolarization.no_motion
}

test "with a filter, neither the sensor's lie nor an offset changes the answer" (
  seed: u64,
  one: Settled,
  other: Settled,
  azimuth: HeadingInTenths,
  tilt: TiltInTenths,
  offset: (i32, i32, i32),
) {
  (high, low) = each_band(one, other)
  (ground, corners) = (long_ground(seed), as_corners(high, low))
  upright = late_pick(leaning(0, 0), corners)
  counts = recorded_by(ground, 0.0, 0.0, 1.0).readings
    .map(each => Reading { z: each.z.round(), h1: each.h1.round(), h2: each.h2.round() })
  expected = analyze(
    Record { rate: 4.0, readings: counts },
    upright,
  ) catch direction.StraightUp(_) {
    return
  }

  // In whole counts, an offset doesn't even change the rounding.
  shift = Reading { z: F64(offset.0), h1: F64(offset.1), h2: F64(offset.2) }
  expect analyze(Record { rate: 4.0, readings: counts.map(each => each + shift * 1e6) }, upright)
    == expected

  tilted = recorded_by(ground, degrees(azimuth), degrees(tilt), 1.0).readings
  found = analyze(
    Record { rate: 4.0, readings: tilted.map(each => each + shift / 1e3) },
    late_pick(leaning(azimuth, tilt), corners),
  )
  expect found.direction == expected.direction
  expect found.first_motion?.delay == expected.first_motion?.delay
}

test "the earthquake doesn't leak into the noise, and what follows the window changes nothing" (
  seed: u64,
  one: Settled,
  other: Settled,
  tail: List<(i32, i32, i32)>,
) {
  (high, low) = each_band(one, other)
  (ground, settings) = (long_ground(seed), late_pick(lying_sensor, as_corners(high, low)))
  expected = analyze(recorded(ground), settings) catch direction.StraightUp(_) { return }
  others: List<Counts> = tail.map(each => [Int(each.0), Int(each.1), Int(each.2)])
  expect analyze(recorded(ground[..56] + others), settings) == expected

  found = analyze(
    recorded(ground[..45] + [[5000, 0, 0]] + others),
    settings,
  ) catch direction.StraightUp(_) {
    return
  }

  expect found.first_motion?.noise_level == expected.first_motion?.noise_level
}

test "a filter takes off an offset or a drift, and doesn't leave its rounding as a first motion" (
  azimuth: HeadingInTenths,
  tilt: TiltInTenths,
  size: i16,
) {
  // The ground moves only horizontally until four samples after the pick, when it's pushed up.
  (offset, drift) = each((F64(size) * 1e3, 0), (0.0, Int(size)))
  ground: List<Counts> = List.filled_by(200, index => {
    push = if index < 194 { 0 } else { [50, 90, -50, -90, 0, 0][index - 194] }
    [push, drift * index - push, index % 3]
  })

  readings = recorded_by(ground, degrees(azimuth), degrees(tilt), 1.0).readings
    .map(each => Reading { ..each, z: each.z + offset })
  settings = late_pick(leaning(azimuth, tilt), Corners { highpass: 0.5 }, pick: 190.0)
  found = analyze(Record { rate: 4.0, readings }, settings)
  expect found.first_motion is some(first) and (first.noise_level, first.delay) == (0.0, 4)
  expect found.direction.answer is :chosen(_)
}

test "with any filter, a window is refused as still just when its readings don't change" (
  seed: u64,
  one: Settled,
  other: Settled,
  stuck: (i16, i16, i16),
) {
  (high, low) = each_band(one, other)
  settings = late_pick(lying_sensor, as_corners(high, low))
  var ground = long_ground(seed)
  for index in 43..=55 { ground[index] = [Int(stuck.0), Int(stuck.1), Int(stuck.2)] }
  expect analyze(recorded(ground), settings) fails polarization.NoPolarization.no_motion

  // One count is enough, on any component and at either end.
  (at, part) = each((43, 0), (49, 1), (55, 2))
  ground[at][part] += 1
  _ = analyze(recorded(ground), settings) catch direction.StraightUp(_) { return }
}

test "once its ringing has died away, a fill of any size leaves the report as it would have been" (
  seed: u64,
  one: Damped,
  other: Damped,
  magnitude: Magnitude,
  length: FillLength,
  is_filled: (Bool, Bool, Bool),
  is_in_meters: Bool,
  azimuth: HeadingInTenths,
  tilt: TiltInTenths,
) {
  (high, low) = each_band(one, other)
  settings = late_pick(leaning(azimuth, tilt), as_corners(high, low), pick: 5145.0)
  ground = List.filled(86, long_ground(seed)).flat_map(each => copy each)
  unit = if is_in_meters { 1e-10 } else { 1.0 }
  ordinary = recorded_by(ground, degrees(azimuth), degrees(tilt), unit)
  expected = analyze(ordinary, settings) catch direction.StraightUp(_) { return }

  fill = -1.2345 * 10.0.powi(magnitude)
  var padded = ordinary
  for edit reading in padded.readings[..length] {
    if is_filled.0 { reading.z = fill }
    if is_filled.1 { reading.h1 = fill }
    if is_filled.2 { reading.h2 = fill }
  }

  found = analyze(padded, settings)
  expect report.text(found) == report.text(expected)
  _ = rotated_file.prepare(padded, settings, found.direction)
}
