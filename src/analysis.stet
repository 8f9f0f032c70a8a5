// Takes a record from the sensor's readings to the answer.
import ./direction { Direction }
import ./first_motion { FirstMotion }
import ./motion { Motion }
import ./orientation { Orientation }
import ./polarization { Polarization }
import ./record { Rate, Record }
import ./window { Window }

pub type Seconds = F64 where it >= 0.0, "can't be negative"

pub data Settings {
  orientation: Orientation,
  pick: F64,  // in seconds after the first sample
  before: Seconds,
  after: Seconds,
  min_samples: Int,
  noise: Seconds,
  pick_slack: Int,
}

pub data Analysis {
  rate: Rate,
  window: Window,
  path: List<Motion>,  // the window's samples, rotated
  polarization: Polarization,
  first_motion: FirstMotion?,
  direction: Direction,
}

// Returns a length of time as the nearest number of samples. A window is clipped to the record, so
// anything longer than the record counts as its whole length.
fn sample_count(record: Record, length: Seconds) -> Size {
  claim F64(result) == min((length * record.rate).round(), F64(record.readings.size))

  (length * record.rate).round().to_int_clamped(0, record.readings.size)
}

fn choose_window(record: Record, settings: Settings) -> Window {
  pick = (settings.pick * record.rate).round().to_int() else fail window.BadWindow.pick_outside
  request = window.Request {
    pick,
    before: sample_count(record, settings.before),
    after: sample_count(record, settings.after),
    min_samples: settings.min_samples,
  }

  window.clip(request, record.readings.size)
}

// Returns the record's samples from `first` up to `end`, as vertical, north and east.
fn rotated(record: Record, settings: Settings, first: Int, end: Int) -> List<Motion> {
  claim result.size == end - first
  claim every offset, sample in result {
    identical(sample, settings.orientation.to_ground(record.readings[first + offset]))
  }

  record.readings[first..end].map(each => settings.orientation.to_ground(each))
}

// Whether the pick is in the record, with enough of the samples that were asked for around it.
spec fn has_window(record: Record, settings: Settings) -> Bool {
  pick = (settings.pick * record.rate).round().to_int() else return false
  earlier = min(sample_count(record, settings.before), pick)
  later = min(sample_count(record, settings.after), record.readings.size - 1 - pick)
  0 <= pick < record.readings.size and earlier + 1 + later >= max(settings.min_samples, 2)
}

pub fn analyze(record: Record, settings: Settings) -> Analysis {
  // No answer comes from a window that's too short or reaches outside the record.
  claim if succeeds {
    result.window.last < record.readings.size
      and result.window.last - result.window.first + 1 >= settings.min_samples
  }

  // Any other window is accepted, though its motion may still be refused.
  claim (fails window.BadWindow) == not has_window(record, settings)

  // The window has just the samples that were asked for and that the record has.
  claim if succeeds {
    (settings.pick * record.rate).round().to_int() == result.window.pick
  }

  claim if succeeds {
    before = sample_count(record, settings.before)
    after = sample_count(record, settings.after)
    every index in 0..record.readings.size {
      (result.window.first <= index <= result.window.last)
        == (result.window.pick - before <= index <= result.window.pick + after)
    }
  }

  // The line of motion comes from all of those samples, and no others.
  claim if succeeds {
    identical(result.path, rotated(record, settings, result.window.first, result.window.last + 1))
  }

  claim if succeeds {
    identical(result.polarization, polarization.estimate(result.path))
  }

  // The noise is the samples just before the pick, for as long as was asked.
  claim if succeeds {
    pick = result.window.pick
    length = min(sample_count(record, settings.noise), pick)
    match result.first_motion {
      some(first) =>
        length >= 2 and first.has_level_of(rotated(record, settings, pick - length, pick))
      none => length < 2
    }
  }

  // The first motion is the first swing from the pick to the window's end.
  claim if succeeds and result.first_motion is some(first) {
    arrival = result.path[result.window.pick - result.window.first..]
    first.is_first_swing_of(arrival, settings.pick_slack)
  }

  // What those two allow for rounding comes from the same samples.
  claim if succeeds and result.first_motion is some(first) {
    pick = result.window.pick
    length = min(sample_count(record, settings.noise), pick)
    arrival = result.path[pick - result.window.first..]
    first.has_blur_of(rotated(record, settings, pick - length, pick), arrival)
  }

  // No back azimuth is chosen unless the noise was measured, and the first motion isn't below it.
  claim if succeeds and result.direction.answer is :chosen(_) {
    result.first_motion is some(first) and not (first.peak.up.abs() < first.noise_level)
  }

  claim if succeeds and result.direction.answer is :undecided(low, high, _) { high == low + 1800 }

  // The answer follows from the line of motion and the first motion that are reported with it.
  claim if succeeds { result.direction.lies_along(result.polarization.axis) }
  claim if succeeds {
    result.direction.is_decided_by(result.polarization, result.first_motion)
  }

  span = choose_window(record, settings)
  noise_start = max(span.pick - sample_count(record, settings.noise), 0)
  noise = rotated(record, settings, noise_start, span.pick)
  path = rotated(record, settings, span.first, span.last + 1)

  line = polarization.estimate(path)
  onset = first_motion.measure(noise, path[span.pick - span.first..], settings.pick_slack)
  Analysis {
    rate: record.rate,
    window: span,
    path,
    polarization: line,
    first_motion: onset,
    direction: direction.resolve(line, onset),
  }
}
