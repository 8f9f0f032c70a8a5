// Rotates and filters stretches of a record, for the window's path and for the first motion.
//
// Two filtered stretches that start apart may differ by an offset. So the noise and the arrival are
// cut from one stretch and measured here, and the window's path is the only one that's handed out.
import ./filter { Filter }
import ./first_motion { FirstMotion }
import ./motion { Motion }
import ./record { Rate, Reading, Record }
import ./settings { Settings }
import ./timing { sample_count, settling, slack }
import ./window { Window }

// Returns the record's samples from `start` up to `end`, as vertical, north and east.
fn unfiltered(record: Record, settings: Settings, start: Int, end: Int) -> List<Motion> {
  claim result.size == end - start
  claim every offset, sample in result {
    identical(sample, settings.orientation.to_ground(record.readings[start + offset]))
  }

  record.readings[start..end].map(each => settings.orientation.to_ground(each))
}

// The filter once it's been fed `lead_in` forever, and then each reading of `history` in order, all
// with `baseline` taken off.
spec fn filter_after(
  lead_in: Reading,
  history: [Reading],
  baseline: Reading,
  rate: Rate,
  settings: Settings,
) -> Filter {
  latest = history.last()
    else return Filter(settings.corners, rate, settings.orientation.to_ground(lead_in - baseline))
  filter_after(lead_in, history[..history.size - 1], baseline, rate, settings)
    .fed(settings.orientation.to_ground(latest - baseline))
}

// Returns the same samples, filtered. The filter runs from the beginning of the record, wherever
// the stretch starts.
fn filtered(record: Record, settings: Settings, start: Int, end: Int) -> List<Motion> {
  require 0 <= start < end

  // Each comes from that reading and all the earlier ones, and from no later one.
  claim result.size == end - start
  claim every offset, sample in result {
    history = record.readings[..start + offset + 1]
    identical(
      sample,
      filter_after(history[0], history, history[start], record.rate, settings).output,
    )
  }

  lead_in = record.readings[0]  // It's taken to have held forever before the record.

  // Taking this off every reading removes any offset before it can add to the rounding. A reading
  // from before the stretch wouldn't do, since it may be a fill value that would round these away.
  baseline = record.readings[start]

  var running =
    Filter(settings.corners, record.rate, settings.orientation.to_ground(lead_in - baseline))
  var kept = List<Motion>()
  for index, reading in record.readings[..end] {
    invariant identical(
      running,
      filter_after(lead_in, record.readings[..index], baseline, record.rate, settings),
    )
    invariant kept.size == max(index - start, 0)

    running = running.fed(settings.orientation.to_ground(reading - baseline))
    if index >= start { kept.push(running.output) }
  }

  kept
}

fn samples(record: Record, settings: Settings, start: Int, end: Int) -> List<Motion> {
  if settings.corners.is_empty() {
    unfiltered(record, settings, start, end)
  } else {
    filtered(record, settings, start, end)
  }
}

// Returns the window's samples, as they're analyzed and plotted.
pub fn path(record: Record, settings: Settings, span: Window) -> List<Motion> {
  claim identical(result, samples(record, settings, span.first, span.last + 1))

  samples(record, settings, span.first, span.last + 1)
}

// Whether `found` is the right measure of the noise and the first motion. The noise is the samples
// just before the pick, for as long as was asked, but no settling one. The first motion is the
// first swing from the pick to the window's end. What they allow for rounding comes from the same
// samples.
pub spec fn is_onset(
  found: FirstMotion?,
  record: Record,
  settings: Settings,
  span: Window,
) -> Bool {
  length = min(sample_count(record, settings.noise), span.pick - settling(record, settings.corners))
  first = found else return length < 2
  stretch = samples(record, settings, span.pick - length, span.last + 1)
  (noise, arrival) = (stretch[..length], stretch[length..])
  readings = record.readings[span.pick - length..span.last + 1]
  length >= 2
    and first.has_level_of(noise)
    and first.is_first_swing_of(arrival, slack(record, settings))
    and first.has_blur_of(noise, arrival, if settings.corners.is_empty() { [] } else { readings })
}

// Measures the noise and the first motion. Returns none if there's too little noise.
pub fn measure_onset(record: Record, settings: Settings, span: Window) -> FirstMotion? {
  start = max(span.pick - sample_count(record, settings.noise), settling(record, settings.corners))
  stretch = samples(record, settings, start, span.last + 1)
  (noise, arrival) = (stretch[..span.pick - start], stretch[span.pick - start..])
  filter_input: [Reading] = if settings.corners.is_empty() {
    []
  } else {
    record.readings[start..span.last + 1]
  }

  first_motion.measure(noise, arrival, slack(record, settings), filter_input)
}

// No stretch depends on a reading that follows it. `analysis.never_looks_ahead` rests on these.

proof fn same_samples(one: Record, other: Record, settings: Settings, start: Int, end: Int) {
  require identical(one.rate, other.rate)
  require 0 <= start < end <= min(one.readings.size, other.readings.size)
  require identical(one.readings[..end], other.readings[..end])

  claim if samples(one, settings, start, end) returns a
      and samples(other, settings, start, end) returns b {
    identical(a, b)
  }
}

pub proof fn same_path(one: Record, other: Record, settings: Settings, span: Window) {
  require identical(one.rate, other.rate) and one.readings.size == other.readings.size
  require span.last < one.readings.size
  require identical(one.readings[..span.last + 1], other.readings[..span.last + 1])

  claim if path(one, settings, span) returns a and path(other, settings, span) returns b {
    identical(a, b)
  }

  // A path is just one stretch.
  same_samples(one, other, settings, span.first, span.last + 1)
}

pub proof fn same_onset(one: Record, other: Record, settings: Settings, span: Window) {
  require identical(one.rate, other.rate) and one.readings.size == other.readings.size
  require settling(one, settings.corners) <= span.pick and span.last < one.readings.size
  require identical(one.readings[..span.last + 1], other.readings[..span.last + 1])

  claim if measure_onset(one, settings, span) returns a
      and measure_onset(other, settings, span) returns b {
    identical(a, b)
  }

  start = max(span.pick - sample_count(one, settings.noise), settling(one, settings.corners))
  same_samples(one, other, settings, start, span.last + 1)
  prove identical(one.readings[start..span.last + 1], other.readings[start..span.last + 1])
}
