import random
import ./angles { HeadingInTenths, TiltInTenths, degrees }
import ./butterworth
import ./quakes { Quake }
import ./record { Reading, parse }
import ./report
import ./rotated_file

// In tenths of a degree.
type Slope = Int where 1 <= it < 900
type ModerateSlope = Int where 150 <= it <= 700
type ClearSlope = Int where 20 <= it <= 880
type SlightAngle = Int where 0 <= it <= 30

type Noise = Int where 1 <= it <= 15

fn locate(quake: Quake, pick: F64 = 2.0, corners: Corners = Corners {}) -> Direction {
  settings = Settings {
    orientation: Orientation(quake.azimuth, quake.tilt, quake.azimuth),
    pick,
    before: 0.05,
    after: 0.5,
    min_samples: 10,
    noise: 2.0,
    pick_slack: 2,
    corners,
  }

  analyze(parse(quake.file()), settings).direction
}

fn separation(a: Int, b: Int) -> Int { min((a - b).abs(), 3600 - (a - b).abs()) }

test "a clean wave is located exactly, however the sensor lies" (
  bearing: HeadingInTenths,
  incidence: Slope,
  azimuth: HeadingInTenths,
  tilt: TiltInTenths,
  is_push: Bool,
  offset: i16,
) {
  quake = Quake {
    back_azimuth: degrees(bearing),
    incidence: degrees(incidence),
    amplitude: if is_push { 100.0 } else { -100.0 },
    offset: F64(offset) / 3.0,
    azimuth: degrees(azimuth),
    tilt: degrees(tilt),
  }

  expect locate(quake) == Direction { answer: :chosen(bearing), incidence }
}

test "a wave well above the noise is located within two degrees" (
  bearing: HeadingInTenths,
  incidence: ModerateSlope,
  is_push: Bool,
  seed: u64,
) {
  quake = Quake {
    back_azimuth: degrees(bearing),
    incidence: degrees(incidence),
    amplitude: if is_push { 100.0 } else { -100.0 },
    noise: 1.0,
    seed,
    azimuth: 140.0,
    tilt: 12.0,
  }

  // A sample of noise at the pick may happen to beat all 200 before it, so pick the next one.
  found = locate(quake, pick: 2.01)
  expect found.answer is :chosen(chosen) and separation(chosen, bearing) <= 20
  expect (found.incidence - incidence).abs() <= 20
}

test "a weak wave or a poor pick never gives the opposite back azimuth" (
  bearing: HeadingInTenths,
  incidence: ModerateSlope,
  is_push: Bool,
  seed: u64,
  pick_error: i8,
) {
  quake = Quake {
    back_azimuth: degrees(bearing),
    incidence: degrees(incidence),
    amplitude: if is_push { 10.0 } else { -10.0 },
    noise: 1.0,
    seed,
  }

  if locate(quake, pick: 2.0 + F64(pick_error) / 1000.0).answer is :chosen(chosen) {
    expect separation(chosen, bearing) < 450
  }
}

test "a strong wave that's steep or shallow is never put on the wrong side" (
  bearing: HeadingInTenths,
  incidence: ClearSlope,
  is_push: Bool,
  seed: u64,
) {
  quake = Quake {
    back_azimuth: degrees(bearing),
    incidence: degrees(incidence),
    amplitude: if is_push { 100.0 } else { -100.0 },
    noise: 1.0,
    seed,
  }

  if locate(quake).answer is :chosen(chosen) { expect separation(chosen, bearing) < 450 }
}

// Over these 56 samples, the line's standard error is about a seventh of its scatter.
test "noise doesn't put an almost vertical or almost horizontal wave on the wrong side" (
  bearing: HeadingInTenths,
  slight: SlightAngle,
  noise: Noise,
  is_push: Bool,
  seed: u64,
) {
  quake = Quake {
    back_azimuth: degrees(bearing),
    incidence: degrees(each(slight, 900 - slight)),
    amplitude: if is_push { 100.0 } else { -100.0 },
    noise: F64(noise),
    seed,
  }

  found = locate(quake) catch direction.StraightUp(_) { return }  // The noise may leave it upright.
  if found.answer is :chosen(chosen) { expect separation(chosen, bearing) < 900 }
}

test "an S wave in the window doesn't turn the back azimuth around" {
  quake = Quake { amplitude: each(100.0, -100.0), sv: each(500.0, -500.0) }
  expect locate(quake).answer == :undecided(573, 2373, :contradicted)
}

// A later wave may drag the line of motion anywhere, but the first motion is still the P wave's.
test "whatever follows a clean P wave, a chosen source is within 45 degrees of the true one" (
  bearing: HeadingInTenths,
  incidence: Slope,
  is_push: Bool,
  shear: (i8, i8),
  azimuth: HeadingInTenths,
  tilt: TiltInTenths,
) {
  quake = Quake {
    back_azimuth: degrees(bearing),
    incidence: degrees(incidence),
    amplitude: if is_push { 10.0 } else { -10.0 },
    sv: F64(shear.0),
    sh: F64(shear.1),
    azimuth: degrees(azimuth),
    tilt: degrees(tilt),
  }

  found = locate(quake) catch direction.StraightUp(_) { return }  // The waves may add up to that.
  :chosen(chosen) = found.answer else return
  expect separation(chosen, bearing) <= 900

  // Rounding the limit, the back azimuth and the incidence may each add 0.05 degrees.
  reported = quakes.pointing(degrees(chosen), degrees(found.incidence))
  actual = quakes.pointing(quake.back_azimuth, quake.incidence)
  expect quakes.dot(reported, actual) >= 45.15.to_radians().cos()
}

test "with no noise, rounding doesn't show as noise or contradict a vertical first motion" (
  azimuth: HeadingInTenths,
  tilt: TiltInTenths,
) {
  // The ground moves only horizontally until it rises, and then swings down and to the north.
  ground: List<Counts> = [[7, 3, 1], [7, -3, -1], [7, 5, 5], [9, 0, 0], [-50, 40, 0]]
  settings = Settings {
    orientation: Orientation(degrees(azimuth), degrees(tilt), degrees(azimuth)),
    pick: 0.5,
    before: 0.0,
    after: 9.0,
    min_samples: 2,
    noise: 9.0,
    pick_slack: 0,
  }

  found = analyze(recorded_by(ground, degrees(azimuth), degrees(tilt), 1.0), settings)
  expect found.first_motion is some(first) and (first.noise_level, first.delay) == (0.0, 1)
  expect found.direction.answer is :chosen(_)
}

test "the record's units don't matter" {
  amplitude = each(1e-310, 1e-9, 1e300)
  expect locate(Quake { amplitude, azimuth: 45.0, tilt: 45.0 })
    == Direction { answer: :chosen(573), incidence: 300 }
}

// What follows is a model of the rules in NOTES.md. It works in whole counts, as a digitizer gives
// them, so it has no rounding error, and it shares no code with the program.

// Up, north and east.
type Counts = [Int; 3]

// Lengths of time, in samples.
type Length = Int where 0 <= it <= 14
type Slack = Int where 0 <= it <= 4

const model_samples = 12

// The values are few, so that ties are common.
fn random_ground(seed: u64) -> List<Counts> {
  var rng = random.new(seed)
  List.filled_by(model_samples, _ => [rng.below(7) - 3, rng.below(7) + 40, rng.below(7) - 90])
}

// The sensor lies with its top to the east and H1 to the north, so H2 points down.
const lying_sensor = Orientation(0.0, 90.0, 90.0)

fn recorded(ground: [Counts]) -> Record {
  readings = ground.map(each => Reading { z: F64(each[2]), h1: F64(each[1]), h2: F64(-each[0]) })
  Record { rate: 4.0, readings }
}

fn as_motion(counts: Counts) -> Motion {
  Motion { up: F64(counts[0]), north: F64(counts[1]), east: F64(counts[2]) }
}

// Returns the samples from `first` to `last` that the record has.
fn between(ground: [Counts], first: Int, last: Int) -> List<Counts> {
  var kept = List<Counts>()
  for index, counts in ground {
    if first <= index <= last { kept.push(counts) }
  }

  kept
}

// Returns how far a sample is above the noise's mean, times the number of samples in the noise.
fn scaled_height(counts: Counts, noise: [Counts]) -> Int { noise.sum(each => counts[0] - each[0]) }

// Returns the delay and the height of the first swing's top, or zeros if no swing starts.
fn model_swing(heights: [Int], level: Int, slack: Int) -> (Int, Int) {
  var top: Int? = none
  for index, height in heights {
    if top is some(best) {
      if height.sign() * heights[best].sign() <= 0 { break }
      if height.abs() > heights[best].abs() { top = index }
    } else if height.abs() > level or (height != 0 and index >= slack) {
      top = index
    }
  }

  top.map(index => (index, heights[index])) else (0, 0)
}

fn expect_first_motion(found: Analysis, noise: [Counts], arrival: [Counts], slack: Int) {
  if noise.size < 2 {
    expect found.first_motion is none and found.direction.answer is :undecided(_, _, :noise_unknown)
    return
  }

  level = noise.map(each => scaled_height(each, noise).abs()).max() else panic("there are two")
  (delay, height) = model_swing(arrival.map(each => scaled_height(each, noise)), level, slack)

  first = found.first_motion else panic("there's enough noise to measure")
  expect first.delay == delay
  expect first.noise_level.is_near(F64(level) / F64(noise.size), 1e-12)
  expect first.peak.up.is_near(F64(height) / F64(noise.size), 1e-12)
  expect (found.direction.answer is :undecided(_, _, :below_noise)) == (height.abs() < level)
  if height != 0 and height.abs() >= level and found.direction.incidence < 900 {
    top = arrival[delay]
    scaled = [0, 1, 2].map(part => noise.sum(each => top[part] - each[part]))
    expect_choice(found, as_motion([scaled[0], scaled[1], scaled[2]]), F64(level))
  }
}

// The first motion and the noise level are exact, and the line has been checked by
// `expect_line_of`.
fn expect_choice(found: Analysis, peak: Motion, level: F64) {
  axis = found.polarization.axis
  (ray, push) = (axis * axis.up.sign(), peak * peak.up.sign())
  is_close = ray.dot(push) / push.length() > 45.05.to_radians().cos()
  is_same_side = ray.dot(Motion { ..push, up: 0.0 }) / ray.horizontal() >= -level - 1e-9
  (answer, incidence) = (found.direction.answer, found.direction.incidence)
  if not (is_close and is_same_side) {
    expect answer is :undecided(_, _, :contradicted)
  } else if is_within_scatter(incidence, found.polarization) {
    expect answer is :undecided(_, _, :too_steep)
  } else if is_within_scatter(900 - incidence, found.polarization) {
    expect answer is :undecided(_, _, :too_shallow)
  } else {
    expect answer is :chosen(_)
  }
}

// The scatter rounds to more than an angle if it's half a tenth of a degree more.
fn is_within_scatter(tenths: Int, line: Polarization) -> Bool {
  (degrees(tenths) + 0.05).to_radians().tan().powi(2) <= 1.0 - line.rectilinearity
}

// Returns the covariance of two components, times the number of samples squared.
fn covariance(samples: [Counts], row: Int, column: Int) -> Int {
  samples.size * samples.sum(each => each[row] * each[column])
    - samples.sum(each => each[row]) * samples.sum(each => each[column])
}

fn covariance_row(samples: [Counts], row: Int) -> Motion {
  as_motion([covariance(samples, row, 0), covariance(samples, row, 1), covariance(samples, row, 2)])
}

// The axis has to be an eigenvector of the samples' covariance, with the variance that the
// rectilinearity implies.
fn expect_line_of(samples: [Counts], line: Polarization) {
  rows = [0, 1, 2].map(row => covariance_row(samples, row))
  axis = line.axis
  image = Motion { up: rows[0].dot(axis), north: rows[1].dot(axis), east: rows[2].dot(axis) }
  (along, total) = (image.dot(axis), rows[0].up + rows[1].north + rows[2].east)
  expect (image - axis * along).length() < 1e-9 * total
  expect line.rectilinearity.is_near(1.0 - (total - along) / (2.0 * along), 1e-9)
}

test "the window, the noise and the first motion agree with an exact model, at every pick" (
  seed: u64,
  before: Length,
  after: Length,
  noise: Length,
  slack: Slack,
  min_samples: Length,
) {
  ground = random_ground(seed)
  for pick in -1..=model_samples {
    // Each time is up to 0.4 of a sample off, to one side or the other.
    off = F64(pick.floor_mod(3) - 1) * 0.4
    settings = Settings {
      orientation: lying_sensor,
      pick: (F64(pick) + off) / 4.0,
      before: (F64(before) + off).abs() / 4.0,
      after: (F64(after) - off).abs() / 4.0,
      min_samples,
      noise: (F64(noise) + off).abs() / 4.0,
      pick_slack: slack,
    }

    samples = between(ground, pick - before, pick + after)
    is_usable = 0 <= pick < model_samples and samples.size >= max(min_samples, 2)
    found = analyze(recorded(ground), settings) catch refusal {
      expect (refusal is window.BadWindow(_)) == not is_usable
      continue
    }

    expect is_usable
    expect found.window.pick == pick and found.window.first == max(pick - before, 0)
    expect found.path == samples.map(each => as_motion(each))
    expect_line_of(samples, found.polarization)
    expect_first_motion(
      found,
      between(ground, pick - noise, pick - 1),
      between(ground, pick, pick + after),
      slack,
    )
  }
}

// Returns what a sensor that leans toward its azimuth reads, if one count is `unit`.
fn recorded_by(ground: [Counts], azimuth: F64, tilt: F64, unit: F64) -> Record {
  axes = quakes.sensor_axes(azimuth, tilt)
  readings = ground.map(counts => {
    moved = [F64(counts[0]) * unit, F64(counts[1]) * unit, F64(counts[2]) * unit]
    Reading {
      z: quakes.dot(axes[0], moved),
      h1: quakes.dot(axes[1], moved),
      h2: quakes.dot(axes[2], moved),
    }
  })

  Record { rate: 4.0, readings }
}

test "ties go as they do in whole counts, however the sensor lies and whatever its units" (
  seed: u64,
  azimuth: HeadingInTenths,
  tilt: TiltInTenths,
  noise: Length,
  slack: Slack,
) {
  ground = random_ground(seed)
  unit = each(1.0, 0.1, 1.37e-9)
  record = recorded_by(ground, degrees(azimuth), degrees(tilt), unit)
  for pick in 0..model_samples {
    exact = Settings {
      orientation: lying_sensor,
      pick: F64(pick) / 4.0,
      before: 9.0,
      after: 9.0,
      min_samples: 2,
      noise: F64(noise) / 4.0,
      pick_slack: slack,
    }

    expected = analyze(recorded(ground), exact) catch direction.StraightUp(_) { return }
    orientation = Orientation(degrees(azimuth), degrees(tilt), degrees(azimuth))
    found = analyze(record, Settings { ..exact, orientation })
    expect found.direction == expected.direction
    if (found.first_motion, expected.first_motion) is (some(first), some(whole)) {
      expect first.delay == whole.delay
      expect (first.peak.up / unit).is_near(whole.peak.up, 1e-9 * whole.peak.up.abs())
      expect (first.noise_level / unit).is_near(whole.noise_level, 1e-9 * whole.noise_level)
    }
  }
}

// What follows is a model of the filter's rules, for 60 samples at 4 a second.

// In twentieths of a hertz, so that the settling time is 7 samples or more, and may be all of them.
type Twentieths = Int where 3 <= it <= 39

// Rounds a fraction to the nearest whole number, and a half up.
fn nearest(top: Int, bottom: Int) -> Int { (2 * top + bottom) / (2 * bottom) }

// Returns each kind of filter in turn.
fn each_band(one: Twentieths, other: Twentieths) -> (Int?, Int?) {
  if one == other or each(true, false) { return each((one, none), (none, one)) }
  (min(one, other), max(one, other))
}

fn as_corners(high: Int?, low: Int?) -> Corners {
  Corners {
    highpass: high.map(each => F64(each) / 20.0),
    lowpass: low.map(each => F64(each) / 20.0),
  }
}

fn long_ground(seed: u64) -> List<Counts> {
  var rng = random.new(seed)
  List.filled_by(60, _ => [rng.below(2001) - 1000, rng.below(2001) + 4000, rng.below(2001) - 9000])
}

// Counts in billionths, so that the model above can take over.
fn model_filter(ground: [Counts], corners: Corners) -> List<Counts> {
  parts = [0, 1, 2].map(part => {
    butterworth.filtered(
      ground.map(each => F64(each[part])),
      corners.highpass,
      corners.lowpass,
      4.0,
    ).map(value => (value * 1e9).round().to_int() else panic("it's small"))
  })

  List.filled_by(ground.size, index => [parts[0][index], parts[1][index], parts[2][index]])
}

test "with a filter, the window, the noise and the first motion agree with a model, at every pick" (
  seed: u64,
  one: Twentieths,
  other: Twentieths,
  before: Length,
  after: Length,
  noise: Length,
  pick_slack: Slack,
) {
  (high, low) = each_band(one, other)
  corners = as_corners(high, low)
  usable = nearest(240, min(high else 40, low else 40))
  allowed = pick_slack + (low.map(each => nearest(40, each)) else 0)
  ground = long_ground(seed)
  model = model_filter(ground, corners)
  for pick in 0..ground.size {
    settings = Settings {
      orientation: lying_sensor,
      pick: F64(pick) / 4.0,
      before: F64(before) / 4.0,
      after: F64(after) / 4.0,
      min_samples: 3,
      noise: F64(noise) / 4.0,
      pick_slack,
      corners,
    }

    expected = between(model, max(pick - before, usable), pick + after)
    found = analyze(recorded(ground), settings) catch refusal {
      expect (refusal is window.BadWindow(:unsettled)) == (pick < usable)
      expect (refusal is window.BadWindow(_)) == (pick < usable or expected.size < 3)
      continue
    }

    // The program may leave out an offset.
    expect pick >= usable and found.window.first == max(pick - before, usable)
    expect found.path.size == expected.size
    for index, counts in expected {
      moved = (as_motion(counts) - as_motion(expected[0])) / 1e9
      expect (found.path[index] - found.path[0] - moved).length() < 1e-7
    }

    quiet = between(model, max(pick - noise, usable), pick - 1)
    expect (found.first_motion is none) == (quiet.size < 2)
    first = found.first_motion else continue
    level = quiet.map(each => scaled_height(each, quiet).abs()).max() else panic("there are two")
    heights = between(model, pick, pick + after).map(each => scaled_height(each, quiet))
    (delay, height) = model_swing(heights, level, allowed)
    expect first.delay == delay
    expect first.noise_level.is_near(F64(level) / F64(quiet.size) / 1e9, 1e-7)
    expect first.peak.up.is_near(F64(height) / F64(quiet.size) / 1e9, 1e-7)
  }
}

const bands = [
  Corners { highpass: 2.0 },
  Corners { lowpass: 8.0 },
  Corners { highpass: 2.0, lowpass: 8.0 },
]

test "with a filter too, a clean wave is located exactly, however the sensor lies" (
  bearing: HeadingInTenths,
  incidence: Slope,
  azimuth: HeadingInTenths,
  tilt: TiltInTenths,
  is_push: Bool,
  offset: i32,
) {
  quake = Quake {
    back_azimuth: degrees(bearing),
    incidence: degrees(incidence),
    amplitude: if is_push { 100.0 } else { -100.0 },
    offset: F64(offset) / 3.0,
    azimuth: degrees(azimuth),
    tilt: degrees(tilt),
  }

  expect locate(quake, corners: each(bands)) == Direction { answer: :chosen(bearing), incidence }
}

test "nor do the record's units matter with a filter" {
  amplitude = each(1e-310, 1e-9, 1e300)
  expect locate(Quake { amplitude, azimuth: 45.0, tilt: 45.0 }, corners: each(bands))
    == Direction { answer: :chosen(573), incidence: 300 }
}

test "a filter makes no motion out of an offset" (offset: i32, tilt: TiltInTenths) {
  quake = Quake { amplitude: 0.0, offset: F64(offset) / 3.0, tilt: degrees(tilt) }
  expect locate(quake, corners: each(bands)) fails polarization.NoPolarization.no_motion
}

// For `long_ground`. The pick is at sample 45, and the window ends at sample 55.
fn late_pick(orientation: Orientation, corners: Corners) -> Settings {
  Settings {
    orientation,
    pick: 11.25,
    before: 0.5,
    after: 2.5,
    min_samples: 2,
    noise: 3.0,
    pick_slack: 2,
    corners,
  }
}

// These have all settled by sample 40.
type Settled = Int where 6 <= it <= 39

test "with a filter, neither the sensor's lie nor an offset changes the answer" (
  seed: u64,
  one: Settled,
  other: Settled,
  azimuth: HeadingInTenths,
  tilt: TiltInTenths,
  offset: (i32, i32, i32),
) {
  (high, low) = each_band(one, other)
  (ground, corners) = (long_ground(seed), as_corners(high, low))
  upright = late_pick(Orientation(0.0, 0.0, 0.0), corners)
  counts = recorded_by(ground, 0.0, 0.0, 1.0).readings
    .map(each => Reading { z: each.z.round(), h1: each.h1.round(), h2: each.h2.round() })
  expected = analyze(
    Record { rate: 4.0, readings: counts },
    upright,
  ) catch direction.StraightUp(_) {
    return
  }

  // In whole counts, an offset doesn't even change the rounding.
  shift = Reading { z: F64(offset.0), h1: F64(offset.1), h2: F64(offset.2) }
  expect analyze(Record { rate: 4.0, readings: counts.map(each => each + shift * 1e6) }, upright)
    == expected

  tilted = recorded_by(ground, degrees(azimuth), degrees(tilt), 1.0).readings
  orientation = Orientation(degrees(azimuth), degrees(tilt), degrees(azimuth))
  found = analyze(
    Record { rate: 4.0, readings: tilted.map(each => each + shift / 1e3) },
    late_pick(orientation, corners),
  )
  expect found.direction == expected.direction
  expect found.first_motion?.delay == expected.first_motion?.delay
}

test "the earthquake doesn't leak into the noise, and what follows the window changes nothing" (
  seed: u64,
  one: Settled,
  other: Settled,
  tail: List<(i32, i32, i32)>,
) {
  (high, low) = each_band(one, other)
  (ground, settings) = (long_ground(seed), late_pick(lying_sensor, as_corners(high, low)))
  expected = analyze(recorded(ground), settings) catch direction.StraightUp(_) { return }
  others: List<Counts> = tail.map(each => [Int(each.0), Int(each.1), Int(each.2)])
  expect analyze(recorded(ground[..56] + others), settings) == expected

  found = analyze(
    recorded(ground[..45] + [[5000, 0, 0]] + others),
    settings,
  ) catch direction.StraightUp(_) {
    return
  }

  expect found.first_motion?.noise_level == expected.first_motion?.noise_level
}

test "a filter takes off an offset or a drift, and doesn't leave its rounding as a first motion" (
  azimuth: HeadingInTenths,
  tilt: TiltInTenths,
  size: i16,
) {
  // The ground moves only horizontally until four samples after the pick, when it's pushed up.
  (offset, drift) = each((F64(size) * 1e3, 0), (0.0, Int(size)))
  ground: List<Counts> = List.filled_by(200, index => {
    push = if index < 194 { 0 } else { [50, 90, -50, -90, 0, 0][index - 194] }
    [push, drift * index - push, index % 3]
  })

  readings = recorded_by(ground, degrees(azimuth), degrees(tilt), 1.0).readings
    .map(each => Reading { ..each, z: each.z + offset })
  orientation = Orientation(degrees(azimuth), degrees(tilt), degrees(azimuth))
  settings = Settings { ..late_pick(orientation, Corners { highpass: 0.5 }), pick: 47.5 }
  found = analyze(Record { rate: 4.0, readings }, settings)
  expect found.first_motion is some(first) and (first.noise_level, first.delay) == (0.0, 4)
  expect found.direction.answer is :chosen(_)
}

test "with any filter, a window is refused as still just when its readings don't change" (
  seed: u64,
  one: Settled,
  other: Settled,
  level: (i16, i16, i16),
) {
  (high, low) = each_band(one, other)
  settings = late_pick(lying_sensor, as_corners(high, low))
  var ground = long_ground(seed)
  for index in 43..=55 { ground[index] = [Int(level.0), Int(level.1), Int(level.2)] }
  expect analyze(recorded(ground), settings) fails polarization.NoPolarization.no_motion

  // One count is enough, on any component and at either end.
  (at, part) = each((43, 0), (49, 1), (55, 2))
  ground[at][part] += 1
  _ = analyze(recorded(ground), settings) catch direction.StraightUp(_) { return }
}

// At these corners, 5,000 samples take ringing down by a factor of more than 1e340.
type Damped = Int where 6 <= it <= 34
type Magnitude = Int where -20 <= it <= 299
type FillLength = Int where 1 <= it <= 100

test "once its ringing has died away, a fill of any size leaves the report as it would have been" (
  seed: u64,
  one: Damped,
  other: Damped,
  magnitude: Magnitude,
  length: FillLength,
  is_filled: (Bool, Bool, Bool),
  is_in_meters: Bool,
  azimuth: HeadingInTenths,
  tilt: TiltInTenths,
) {
  (high, low) = each_band(one, other)
  orientation = Orientation(degrees(azimuth), degrees(tilt), degrees(azimuth))
  settings = Settings { ..late_pick(orientation, as_corners(high, low)), pick: 1286.25 }
  ground = List.filled(86, long_ground(seed)).flat_map(each => copy each)
  unit = if is_in_meters { 1e-10 } else { 1.0 }
  ordinary = recorded_by(ground, degrees(azimuth), degrees(tilt), unit)
  expected = analyze(ordinary, settings) catch direction.StraightUp(_) { return }

  fill = -1.2345 * 10.0.powi(magnitude)
  var padded = ordinary
  for edit reading in padded.readings[..length] {
    if is_filled.0 { reading.z = fill }
    if is_filled.1 { reading.h1 = fill }
    if is_filled.2 { reading.h2 = fill }
  }

  found = analyze(padded, settings)
  expect report.text(found) == report.text(expected)
  _ = rotated_file.prepare(padded, settings, found.direction)
}
