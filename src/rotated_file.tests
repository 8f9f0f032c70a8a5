import ./angles { WholeHeading, WholeTilt }
import ./record { parse }

fn text_of(rotated: Record) -> Text {
  var bytes = List<u8>()
  write(rotated, line => bytes.extend(line))
  bytes.into_text() else panic("it isn't UTF-8")
}

test "the file has the comment, the rate, and then up, north and east for each sample" {
  readings: List<Reading> = [
    Reading { z: -11.6, h1: -3.5, h2: -8.7 },
    Reading { z: 0.0, h1: 4e6, h2: 1.5e-9 },
  ]

  // H1 points east, so H2 points south.
  rotated = rotate(Record { rate: 62.5, readings }, Orientation(90.0, 0.0, 0.0))
  expect text_of(rotated) == """
    # Rotated to vertical, north and east.
    rate 62.5
    -11.6 8.7 -3.5
    0 -1.5e-9 4000000

    """
}

test "every sample reads back exactly, once and in order, whatever the units and the rate" (
  first: (i32, i32, i32),
  rest: List<(i32, i32, i32)>,
  azimuth: WholeHeading,
  tilt: WholeTilt,
  tilt_toward: WholeHeading,
) {
  (unit, rate) = each((1.0, 100.0), (1.37e-9, 1.0 / 3.0), (5e-324, 5e-324), (1e290, 1.7e308))
  readings = ([first] + rest).map(((z, h1, h2)) => {
    Reading { z: F64(z), h1: F64(h1), h2: F64(h2) } * unit
  })

  sensor = Orientation(F64(azimuth), F64(tilt), F64(tilt_toward))
  saved = parse(text_of(rotate(Record { rate, readings }, sensor)))
  expect saved.rate == rate
  expect saved.readings.map(each => Orientation(0.0, 0.0, 0.0).to_ground(each))
    == readings.map(each => sensor.to_ground(each))
}
