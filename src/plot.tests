import ./analysis { Settings, analyze }
import ./orientation { Orientation }
import ./record { Reading, Record }

// Plots two samples of noise, and then a swing up and to the southwest and back. The swing is 7
// long, with 6 up, 3 south and 2 west.
fn figure(noise: F64) -> Text {
  swing =
    [0.0, 1.0, 0.0, -1.0].map(step => Reading { z: 6.0 * step, h1: -3.0 * step, h2: -2.0 * step })
  quiet = [noise, -noise].map(z => Reading { z, h1: 0.0, h2: 0.0 })
  settings = Settings {
    orientation: Orientation(0.0, 0.0, 0.0),
    pick: 2.0,
    before: 0.0,
    after: 3.0,
    min_samples: 4,
    noise: 2.0,
    pick_slack: 0,
  }

  svg(analyze(Record { rate: 1.0, readings: quiet + swing }, settings))
}

fn panels(text: Str) -> List<Str> {
  text.split_text(`font-size="15"`).list()[1..].map(each => each)
}

test "each plane shows its own two components, with north and up at the top" {
  // 130 pixels stand for 7, so 6, 3 and 2 are 111.4, 55.7 and 37.1.
  text = figure(0.0)
  [map, north, east] = panels(text) else panic("there should be three panels")
  expect map.contains("North – East") and map.contains(`points="0,0 -37.1,55.7"`)
  expect north.contains("Vertical – North") and north.contains(`points="0,0 -55.7,-111.4"`)
  expect east.contains("Vertical – East") and east.contains(`points="0,0 -37.1,-111.4"`)
  expect map.contains(`<circle cx="-37.1" cy="55.7"`)
  expect text.count("<polyline") == 9 and text.contains("outer ring: 7 from")
}

test "one arrow points at a chosen source, which is northeast and below" {
  text = figure(0.0)
  [map, north, east] = panels(text) else panic("there should be three panels")
  expect map.contains(`points="84.3,-126.5 `)
  expect north.contains(`points="68,136 `)
  expect east.contains(`points="48.1,144.2 `)
  expect text.count("<line") == 3 and text.contains("The first motion is up")
}

test "two arrows show the candidates when neither is chosen" {
  text = figure(9.0)
  expect text.contains(`points="84.3,-126.5 `) and text.contains(`points="-84.3,126.5 `)
  expect text.count("<line") == 6 and text.contains("Back azimuth 33.7° or 213.7°")
  expect not text.contains("toward the source")
}
