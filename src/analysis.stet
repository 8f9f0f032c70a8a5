// Takes a record from the sensor's readings to the answer.
import ./direction { Direction }
import ./filter { Corners, Filter }
import ./first_motion { FirstMotion }
import ./motion { Motion }
import ./polarization { Polarization }
import ./record { Rate, Reading, Record }
import ./settings { Settings }
import ./timing { choose_window, sample_count, settling, slack }
import ./window { Window }

pub data Analysis {
  rate: Rate,
  corners: Corners,
  window: Window,
  path: List<Motion>,  // the window's samples, rotated and filtered
  polarization: Polarization,
  first_motion: FirstMotion?,
  direction: Direction,
}

// This goes by the readings, since a filter rings on long after they've stopped changing.
fn is_still(record: Record, span: Window) -> Bool {
  record.readings[span.first..span.last + 1].all(each => each == record.readings[span.first])
}

// Returns the record's samples from `first` up to `end`, as vertical, north and east.
fn unfiltered(record: Record, settings: Settings, first: Int, end: Int) -> List<Motion> {
  claim result.size == end - first
  claim every offset, sample in result {
    identical(sample, settings.orientation.to_ground(record.readings[first + offset]))
  }

  record.readings[first..end].map(each => settings.orientation.to_ground(each))
}

// The filter once it's been fed `held` forever, and then each of these readings in order. All are
// measured from `origin`.
spec fn filter_after(
  held: Reading,
  history: [Reading],
  origin: Reading,
  rate: Rate,
  settings: Settings,
) -> Filter {
  latest = history.last()
    else return Filter(settings.corners, rate, settings.orientation.to_ground(held - origin))
  filter_after(held, history[..history.size - 1], origin, rate, settings)
    .fed(settings.orientation.to_ground(latest - origin))
}

// Returns the same samples, filtered as if the record's first had held forever. Each is measured
// from the one at `first`, which takes off any offset before it can add to the rounding. A reading
// from further back wouldn't do, since it may be a fill value that would round these away.
fn filtered(record: Record, settings: Settings, first: Int, end: Int) -> List<Motion> {
  require 0 <= first < end

  // Each comes from that reading and all the earlier ones, and from no later one.
  claim result.size == end - first
  claim every offset, sample in result {
    history = record.readings[..first + offset + 1]
    identical(
      sample,
      filter_after(history[0], history, history[first], record.rate, settings).output,
    )
  }

  (held, origin) = (record.readings[0], record.readings[first])
  var running = Filter(settings.corners, record.rate, settings.orientation.to_ground(held - origin))
  var kept = List<Motion>()
  for index, reading in record.readings[..end] {
    invariant identical(
      running,
      filter_after(held, record.readings[..index], origin, record.rate, settings),
    )
    invariant kept.size == max(index - first, 0)

    running = running.fed(settings.orientation.to_ground(reading - origin))
    if index >= first { kept.push(running.output) }
  }

  kept
}

// Returns the samples from `first` up to `end`, as they're analyzed. With a low-pass alone, two
// stretches that start apart differ by an offset, so don't compare one's samples with the other's.
fn samples(record: Record, settings: Settings, first: Int, end: Int) -> List<Motion> {
  if settings.corners.is_empty() {
    unfiltered(record, settings, first, end)
  } else {
    filtered(record, settings, first, end)
  }
}

// Returns the readings from `first` up to `end` if they go through a filter, and none of them if
// not.
fn filter_input(record: Record, settings: Settings, first: Int, end: Int) -> [Reading] {
  if settings.corners.is_empty() { [] } else { record.readings[first..end] }
}

// Measures the noise and the first motion, from one stretch of samples that holds both.
fn measure_onset(record: Record, settings: Settings, span: Window) -> FirstMotion? {
  start = max(span.pick - sample_count(record, settings.noise), settling(record, settings.corners))
  stretch = samples(record, settings, start, span.last + 1)
  (noise, arrival) = (stretch[..span.pick - start], stretch[span.pick - start..])
  readings = filter_input(record, settings, start, span.last + 1)
  first_motion.measure(noise, arrival, slack(record, settings), readings)
}

// Whether the pick is in the record and past the settling samples, with enough of the samples that
// were asked for around it.
spec fn has_window(record: Record, settings: Settings) -> Bool {
  pick = (settings.pick * record.rate).round().to_int() else return false
  usable = settling(record, settings.corners)
  earlier = min(sample_count(record, settings.before), pick - usable)
  later = min(sample_count(record, settings.after), record.readings.size - 1 - pick)
  usable <= pick < record.readings.size and earlier + 1 + later >= max(settings.min_samples, 2)
}

pub fn analyze(record: Record, settings: Settings) -> Analysis {
  // No answer comes from a window that's too short or reaches outside the record.
  claim if succeeds {
    result.window.last < record.readings.size
      and result.window.last - result.window.first + 1 >= settings.min_samples
  }

  // Nor from one that holds a settling sample.
  claim if succeeds { result.window.first >= settling(record, settings.corners) }

  // A bad corner is refused first. Any other window is accepted, though its motion may be refused.
  claim (fails filter.BadCorner) == not settings.corners.suit(record.rate)
  claim (fails window.BadWindow)
    == (settings.corners.suit(record.rate) and not has_window(record, settings))

  // The window has just the samples that were asked for and that the record has after those.
  claim if succeeds {
    (settings.pick * record.rate).round().to_int() == result.window.pick
  }

  claim if succeeds {
    before = sample_count(record, settings.before)
    after = sample_count(record, settings.after)
    every index in settling(record, settings.corners)..record.readings.size {
      (result.window.first <= index <= result.window.last)
        == (result.window.pick - before <= index <= result.window.pick + after)
    }
  }

  // No answer comes from a window in which the sensor read the same throughout, whatever the
  // filter.
  claim if succeeds {
    any index in result.window.first..result.window.last + 1 {
      record.readings[index] != record.readings[result.window.first]
    }
  }

  // The line of motion comes from all of those samples, and no others.
  claim if succeeds {
    identical(result.path, samples(record, settings, result.window.first, result.window.last + 1))
  }

  claim if succeeds {
    identical(result.polarization, polarization.estimate(result.path))
  }

  // The noise is the samples just before the pick, for as long as was asked, but no settling one.
  claim if succeeds {
    pick = result.window.pick
    length = min(sample_count(record, settings.noise), pick - settling(record, settings.corners))
    stretch = samples(record, settings, pick - length, result.window.last + 1)
    match result.first_motion {
      some(first) => length >= 2 and first.has_level_of(stretch[..length])
      none => length < 2
    }
  }

  // The first motion is the first swing from the pick to the window's end.
  claim if succeeds and result.first_motion is some(first) {
    pick = result.window.pick
    length = min(sample_count(record, settings.noise), pick - settling(record, settings.corners))
    stretch = samples(record, settings, pick - length, result.window.last + 1)
    first.is_first_swing_of(stretch[length..], slack(record, settings))
  }

  // What those two allow for rounding comes from the same samples.
  claim if succeeds and result.first_motion is some(first) {
    pick = result.window.pick
    length = min(sample_count(record, settings.noise), pick - settling(record, settings.corners))
    stretch = samples(record, settings, pick - length, result.window.last + 1)
    readings = filter_input(record, settings, pick - length, result.window.last + 1)
    first.has_blur_of(stretch[..length], stretch[length..], readings)
  }

  // No back azimuth is chosen unless the noise was measured, and the first motion isn't below it.
  claim if succeeds and result.direction.answer is :chosen(_) {
    result.first_motion is some(first) and not (first.peak.up.abs() < first.noise_level)
  }

  claim if succeeds and result.direction.answer is :undecided(low, high, _) { high == low + 1800 }

  // The answer follows from the line of motion and the first motion that are reported with it.
  claim if succeeds { result.direction.lies_along(result.polarization.axis) }
  claim if succeeds {
    result.direction.is_decided_by(result.polarization, result.first_motion)
  }

  settings.corners.check(record.rate)
  span = choose_window(record, settings)
  if is_still(record, span) { fail polarization.NoPolarization.no_motion }

  onset = measure_onset(record, settings, span)  // Its samples are freed before the path is made.
  path = samples(record, settings, span.first, span.last + 1)
  line = polarization.estimate(path)
  Analysis {
    rate: record.rate,
    corners: settings.corners,
    window: span,
    path,
    polarization: line,
    first_motion: onset,
    direction: direction.resolve(line, onset),
  }
}

proof fn same_samples(one: Record, other: Record, settings: Settings, first: Int, end: Int) {
  require identical(one.rate, other.rate)
  require 0 <= first < end <= min(one.readings.size, other.readings.size)
  require identical(one.readings[..end], other.readings[..end])

  claim if samples(one, settings, first, end) returns a
      and samples(other, settings, first, end) returns b {
    identical(a, b)
  }
}

proof fn same_onset(one: Record, other: Record, settings: Settings, span: Window) {
  require identical(one.rate, other.rate) and one.readings.size == other.readings.size
  require settling(one, settings.corners) <= span.pick and span.last < one.readings.size
  require identical(one.readings[..span.last + 1], other.readings[..span.last + 1])

  claim if measure_onset(one, settings, span) returns a
      and measure_onset(other, settings, span) returns b {
    identical(a, b)
  }

  start = max(span.pick - sample_count(one, settings.noise), settling(one, settings.corners))
  same_samples(one, other, settings, start, span.last + 1)
  prove identical(one.readings[start..span.last + 1], other.readings[start..span.last + 1])
}

// No change to the samples that follow the window can change the answer, with or without a filter.
pub proof fn never_looks_ahead(one: Record, other: Record, settings: Settings) {
  require identical(one.rate, other.rate) and one.readings.size == other.readings.size

  claim if analyze(one, settings) returns a and analyze(other, settings) returns b {
    if identical(one.readings[..a.window.last + 1], other.readings[..a.window.last + 1]) {
      identical(a, b)
    }
  }

  if analyze(one, settings) returns a and analyze(other, settings) returns b {
    end = a.window.last + 1
    if identical(one.readings[..end], other.readings[..end]) {
      prove a.window == b.window
      same_samples(one, other, settings, a.window.first, end)
      prove identical(a.path, b.path)
      same_onset(one, other, settings, a.window)
      prove identical(a.first_motion, b.first_motion)
    }
  }
}
