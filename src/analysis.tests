import ./quakes { Quake }
import ./record

type Bearing = Int where 0 <= it < 3600
type Slope = Int where 1 <= it < 900
type ModerateSlope = Int where 150 <= it <= 700
type Lean = Int where 0 <= it <= 1800

fn degrees(tenths: Int) -> F64 { F64(tenths) / 10.0 }

fn locate(quake: Quake, pick: F64 = 2.0) -> Direction {
  var parser = record.Parser.new()
  for line in quake.file().lines() { parser.add_line(line) }
  settings = Settings {
    orientation: Orientation(quake.azimuth, quake.tilt, quake.azimuth),
    pick,
    before: 0.05,
    after: 0.5,
    min_samples: 10,
    noise: 2.0,
    pick_slack: 2,
  }

  analyze(parser.finish(), settings).direction
}

fn separation(a: Int, b: Int) -> Int { min((a - b).abs(), 3600 - (a - b).abs()) }

test "a clean wave is located exactly, however the sensor lies" (
  bearing: Bearing,
  incidence: Slope,
  azimuth: Bearing,
  tilt: Lean,
  is_push: Bool,
  offset: i16,
) {
  quake = Quake {
    back_azimuth: degrees(bearing),
    incidence: degrees(incidence),
    amplitude: if is_push { 100.0 } else { -100.0 },
    offset: F64(offset) / 3.0,
    azimuth: degrees(azimuth),
    tilt: degrees(tilt),
  }

  expect locate(quake) == Direction { answer: :chosen(bearing), incidence }
}

test "a wave well above the noise is located within two degrees" (
  bearing: Bearing,
  incidence: ModerateSlope,
  is_push: Bool,
  seed: u64,
) {
  quake = Quake {
    back_azimuth: degrees(bearing),
    incidence: degrees(incidence),
    amplitude: if is_push { 100.0 } else { -100.0 },
    noise: 1.0,
    seed,
    azimuth: 140.0,
    tilt: 12.0,
  }

  // A sample of noise at the pick may happen to beat all 200 before it, so pick the next one.
  found = locate(quake, pick: 2.01)
  expect found.answer is :chosen(chosen) and separation(chosen, bearing) <= 20
  expect (found.incidence - incidence).abs() <= 20
}

test "a weak wave or a poor pick never gives the opposite back azimuth" (
  bearing: Bearing,
  incidence: ModerateSlope,
  is_push: Bool,
  seed: u64,
  pick_error: i8,
) {
  quake = Quake {
    back_azimuth: degrees(bearing),
    incidence: degrees(incidence),
    amplitude: if is_push { 10.0 } else { -10.0 },
    noise: 1.0,
    seed,
  }

  if locate(quake, pick: 2.0 + F64(pick_error) / 1000.0).answer is :chosen(chosen) {
    expect separation(chosen, bearing) < 450
  }
}

test "the record's units don't matter" {
  amplitude = each(1e-310, 1e-9, 1e300)
  expect locate(Quake { amplitude, azimuth: 45.0, tilt: 45.0 })
    == Direction { answer: :chosen(573), incidence: 300 }
}
