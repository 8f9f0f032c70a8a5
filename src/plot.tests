import random
import vectors { vec3 }
import ./analysis { analyze }
import ./orientation { Orientation }
import ./record { Reading, Record }
import ./settings { Settings }

// Plots an upright sensor's readings, which are a second apart. The window runs to the last one.
fn plotted(readings: [Reading], pick: F64, before: F64 = 0.0) -> Text {
  settings = Settings {
    orientation: Orientation(0.0, 0.0, 0.0),
    pick,
    before,
    after: 1000.0,
    min_samples: 4,
    noise: 2.0,
    pick_slack: 0,
  }

  svg(analyze(Record { rate: 1.0, readings: copy readings }, settings))
}

// A step of 1 is 7 long, with 6 up, 3 south and 2 west.
fn along_ray(steps: [F64]) -> List<Reading> {
  steps.map(step => Reading { z: 6.0 * step, h1: -3.0 * step, h2: -2.0 * step })
}

// Plots two samples of noise, and then a swing up and to the southwest and back.
fn figure(noise: F64) -> Text {
  quiet = [noise, -noise].map(z => Reading { z, h1: 0.0, h2: 0.0 })
  plotted(quiet + along_ray([0.0, 1.0, 0.0, -1.0]), pick: 2.0)
}

fn panels(text: Str) -> List<Str> {
  text.split_text(`font-size="15"`).list()[1..].map(each => each)
}

test "each plane shows its own two components, with north and up at the top" {
  // 130 pixels stand for 7, so 6, 3 and 2 are 111.4, 55.7 and 37.1.
  text = figure(0.0)
  [map, north, east] = panels(text) else panic("there should be three panels")
  expect map.contains("North – East") and map.contains(`points="0,0 -37.1,55.7"`)
  expect north.contains("Vertical – North") and north.contains(`points="0,0 -55.7,-111.4"`)
  expect east.contains("Vertical – East") and east.contains(`points="0,0 -37.1,-111.4"`)
  expect map.contains(`<circle cx="-37.1" cy="55.7"`)
  expect text.count("<polyline") == 9 and text.contains("outer ring: 7 from")
}

test "one arrow points at a chosen source, which is northeast and below" {
  text = figure(0.0)
  [map, north, east] = panels(text) else panic("there should be three panels")
  expect map.contains(`points="84.3,-126.5 `)
  expect north.contains(`points="68,136 `)
  expect east.contains(`points="48.1,144.2 `)
  expect text.count("<line") == 3 and text.contains("The first motion is up")
}

test "two arrows show the candidates when neither is chosen" {
  text = figure(9.0)
  expect text.contains(`points="84.3,-126.5 `) and text.contains(`points="-84.3,126.5 `)
  expect text.count("<line") == 6 and text.contains("Back azimuth 33.7° or 213.7°")
  expect not text.contains("toward the source")
}

test "the dot is on the first motion, when the window starts before the pick" {
  text = plotted(along_ray([0.0, 0.0, 0.0, 0.5, 1.0, -0.5, -1.0]), pick: 3.0, before: 2.0)
  [map, north, east] = panels(text) else panic("there should be three panels")
  expect map.contains(`<circle cx="-37.1" cy="55.7"`)
  expect north.contains(`<circle cx="-55.7" cy="-111.4"`)
  expect east.contains(`<circle cx="-37.1" cy="-111.4"`)

  // The legend's colors run from the window's start to its end.
  expect text.contains(`text-anchor="end">1 s<`) and text.contains(`x="216">6 s<`)
}

test "with no first motion, only the legend has a dot" {
  readings = [0.0, 0.0, 1.0, 0.0, -1.0].map(h1 => Reading { z: 0.0, h1, h2: h1 })
  expect plotted(readings, pick: each(0.0, 2.0), before: 2.0).count("<circle cx=") == 1
}

test "a pull is called down, and its arrows point where a push's do" {
  pull = plotted(along_ray([0.0, 0.0, 0.0, -1.0, 0.0, 1.0]), pick: 2.0)
  expect pull.contains(">The first motion is down, so the ground was pulled toward the source.<")
  expect figure(0.0)
    .contains(">The first motion is up, so the ground was pushed away from the source.<")
  expect points_of(pull, "<polygon") == points_of(figure(0.0), "<polygon")
}

test "the heading has the answer, and why none was chosen" {
  readings = [0.0, 0.0, 1.0, -1.0].map(step => Reading { z: step, h1: 0.0, h2: step })
  expect plotted(readings, pick: 2.0, before: 2.0)
    .contains(">Back azimuth 270.0°, incidence 45.0°<")
  expect figure(9.0)
    .contains(">Neither is chosen, because the first motion is smaller than the noise.<")
}

test "a plane that's at right angles to the motion has no arrows" {
  readings = [0.0, 0.0, 1.0, -1.0].map(h1 => Reading { z: 0.0, h1, h2: 0.0 })
  expect panels(plotted(readings, pick: 2.0, before: 2.0)).map(each => each.count("<line"))
    == [2, 2, 0]
}

test "the panels are side by side, and each side is labeled" {
  text = figure(0.0)
  expect [195, 565, 935].all(x => text.contains("translate({x} 275)"))
  labels = [("W", "E", "N", "S"), ("S", "N", "Up", "Down"), ("W", "E", "Up", "Down")]
  for index, drawn in panels(text) {
    (left, right, top, bottom) = labels[index]
    expect drawn.contains(`x="-171" y="4">` + "{left}<")
    expect drawn.contains(`x="171" y="4">` + "{right}<")
    expect drawn.contains(`y="-166">` + "{top}<") and drawn.contains(`y="176">` + "{bottom}<")
  }
}

// Returns the `points` of each element that starts with `tag`.
fn points_of(text: Str, tag: Str) -> List<Text> {
  text.split_text(tag).list()[1..].map(element => {
    (_, rest) = element.cut_text(`points="`)
    "{(rest else panic("it has no points")).cut('"').0}"
  })
}

// Reads a panel's path back, in the order of time. Each piece starts where the last one ended.
fn drawn_path(drawn: Str) -> List<Vec2<F64>> {
  var pairs = List<Text>()
  for piece in reverse points_of(drawn, "<polyline") {
    for pair in piece.words() { pairs.push(pair) }
  }

  pairs.dedup()
  pairs.map(pair => {
    [x, y] = pair.split(',').filter_map(number => number.to_float()) else panic("it's not a point")
    vec2(x, y)
  })
}

type SampleCount = Int where 4 <= it <= 80

test "each panel has every sample in order, centered on their mean and at one scale" (
  count: SampleCount,
  offset: (i16, i16, i16),
  seed: u64,
) {
  // Z and H1 zigzag, so that no sample is drawn on top of the one before it.
  var rng = random.new(seed)
  window = List.filled_by(count, index => Reading {
    z: F64(offset.0) + F64(index % 2 * 20 + rng.below(10)),
    h1: F64(offset.1) + F64(index % 2 * 20 + rng.below(10)),
    h2: F64(offset.2) + F64(rng.below(10)),
  })

  // The first two samples are outside the window, so they mustn't move the center or the scale.
  text = plotted(along_ray([1e6, 1e6]) + window, pick: 3.0, before: 1.0)
  points = window.map(each => vec3(each.h2, each.h1, each.z))
  center = vec3(points.sum(p => p.x), points.sum(p => p.y), points.sum(p => p.z)) / F64(count)
  farthest = points.map(point => (point - center).length()).max() else panic("there are four")

  paths = panels(text).map(drawn => drawn_path(drawn))
  expect paths.map(path => path.size) == [count, count, count]
  for index, point in points {
    pixels = (point - center) * 130.0 / farthest
    (east, north, up) = (pixels.x, pixels.y, pixels.z)
    for plane, expected in [vec2(east, -north), vec2(north, -up), vec2(east, -up)] {
      // Each coordinate is rounded to a tenth of a pixel.
      expect (paths[plane][index] - expected).length() < 0.071
    }
  }
}
