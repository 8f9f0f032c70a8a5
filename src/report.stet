// Words an analysis for the person who asked for it.
import printf
import ./analysis { Analysis }
import ./direction { Direction }
import ./first_motion { FirstMotion }

fn degrees_text(tenths: Int) -> Text { "{tenths / 10}.{tenths % 10}°" }

fn angle_text(tenths: Int) -> Text { "{tenths} tenths of a degree ({degrees_text(tenths)})" }

// Returns the time of a sample, counted from the record's first.
pub fn time_text(analysis: Analysis, index: Int) -> Text {
  "{(F64(index) / analysis.rate).round_to(6)} s"
}

// Keeps four significant digits at any size, since a record may be in counts or in meters.
pub fn number_text(number: F64) -> Text { printf.format_double(number, 'g', 4) }

fn first_motion_lines(analysis: Analysis, first: FirstMotion) -> List<Text> {
  height = first.peak.up
  sense = if height > 0.0 { "up" } else { "down" }
  time = time_text(analysis, analysis.window.pick + first.delay)
  swing = if height == 0.0 { "none" } else { "{sense} {number_text(height.abs())} at {time}" }
  ["first motion: {swing}", "noise level: {number_text(first.noise_level)}"]
}

// Returns none if nothing was filtered.
pub fn filter_line(analysis: Analysis) -> Text? {
  var passes = List<Text>()
  if analysis.corners.highpass is some(corner) { passes.push("high-pass {number_text(corner)} Hz") }

  if analysis.corners.lowpass is some(corner) { passes.push("low-pass {number_text(corner)} Hz") }

  if passes.is_empty() { none } else { "filter: {passes.join(", ")}" }
}

spec fn spelled(tenths: Int) -> [u8] {
  "{tenths} tenths of a degree ({tenths / 10}.{tenths % 10}°)\n".bytes
}

// The lines that a report has to start with.
pub spec fn opening(direction: Direction) -> [u8] {
  bearings = match direction.answer {
    :chosen(bearing) => "back azimuth: ".bytes + spelled(bearing)
    :undecided(low, high, doubt) => "back azimuth: not chosen, because {doubt.message}\n".bytes
      + "candidate: ".bytes
      + spelled(low)
      + "candidate: ".bytes
      + spelled(high)
  }

  bearings + "incidence: ".bytes + spelled(direction.incidence)
}

fn direction_text(direction: Direction) -> Text {
  claim result.bytes == opening(direction)

  bearings = match direction.answer {
    :chosen(bearing) => "back azimuth: {angle_text(bearing)}"
    :undecided(low, high, doubt) => """
      back azimuth: not chosen, because {doubt.message}
      candidate: {angle_text(low)}
      candidate: {angle_text(high)}
      """
  }

  "{bearings}\nincidence: {angle_text(direction.incidence)}\n"
}

pub fn text(analysis: Analysis) -> Text {
  claim opening(analysis.direction).is_prefix_of(result.bytes)

  var lines = List<Text>()
  if analysis.first_motion is some(first) { lines += first_motion_lines(analysis, first) }
  lines.push("rectilinearity: {analysis.polarization.rectilinearity.to_fixed(3)}")

  window = analysis.window
  span = "{time_text(analysis, window.first)} to {time_text(analysis, window.last)}"
  lines.push("window: {span}, {window.size()} samples")
  if filter_line(analysis) is some(line) { lines.push(line) }
  direction_text(analysis.direction) + lines.join("\n") + "\n"
}

pub fn headline(analysis: Analysis) -> Text {
  bearings = match analysis.direction.answer {
    :chosen(bearing) => degrees_text(bearing)
    :undecided(low, high, _) => "{degrees_text(low)} or {degrees_text(high)}"
  }

  "Back azimuth {bearings}, incidence {degrees_text(analysis.direction.incidence)}"
}

// Says in one sentence why a back azimuth was chosen, or why not.
pub fn verdict(analysis: Analysis) -> Text {
  if analysis.direction.answer is :undecided(_, _, doubt) {
    return "Neither is chosen, because {doubt.message}."
  }

  first = analysis.first_motion else panic("only a first motion can choose")
  if first.peak.up > 0.0 {
    "The first motion is up, so the ground was pushed away from the source."
  } else {
    "The first motion is down, so the ground was pulled toward the source."
  }
}
