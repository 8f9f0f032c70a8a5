// Takes a record from the sensor's readings to the answer.
import ./direction { Direction }
import ./first_motion { FirstMotion }
import ./motion { Motion }
import ./orientation { Orientation }
import ./polarization { Polarization }
import ./record { Rate, Record }
import ./window { Window }

pub type Seconds = F64 where it >= 0.0, "can't be negative"

pub data Settings {
  orientation: Orientation,
  pick: F64,  // in seconds after the first sample
  before: Seconds,
  after: Seconds,
  min_samples: Int,
  noise: Seconds,
  pick_slack: Int,
}

pub data Analysis {
  rate: Rate,
  window: Window,
  path: List<Motion>,  // the window's samples, rotated
  polarization: Polarization,
  first_motion: FirstMotion?,
  direction: Direction,
}

// Returns a length of time as the nearest number of samples. A window is clipped to the record, so
// anything longer than the record counts as its whole length.
fn sample_count(record: Record, length: Seconds) -> Size {
  (length * record.rate).round().to_int_clamped(0, record.readings.size)
}

fn choose_window(record: Record, settings: Settings) -> Window {
  pick = (settings.pick * record.rate).round().to_int() else fail window.BadWindow.pick_outside
  request = window.Request {
    pick,
    before: sample_count(record, settings.before),
    after: sample_count(record, settings.after),
    min_samples: settings.min_samples,
  }

  window.clip(request, record.readings.size)
}

pub fn analyze(record: Record, settings: Settings) -> Analysis {
  // No answer comes from a window that's too short or reaches outside the record.
  claim if succeeds {
    result.window.last < record.readings.size
      and result.window.last - result.window.first + 1 >= settings.min_samples
  }

  // No back azimuth is chosen unless the noise was measured, and the first motion isn't below it.
  claim if succeeds and result.direction.answer is :chosen(_) {
    result.first_motion is some(first) and not (first.peak.up.abs() < first.noise_level)
  }

  claim if succeeds and result.direction.answer is :undecided(low, high, _) { high == low + 1800 }

  // The answer follows from the line of motion and the first motion that are reported with it.
  claim if succeeds { result.direction.lies_along(result.polarization.axis) }
  claim if succeeds {
    result.direction.is_decided_by(result.polarization.axis, result.first_motion)
  }

  span = choose_window(record, settings)
  noise_start = max(span.pick - sample_count(record, settings.noise), 0)
  noise = record.readings[noise_start..span.pick].map(each => settings.orientation.to_ground(each))
  path =
    record.readings[span.first..span.last + 1].map(each => settings.orientation.to_ground(each))

  line = polarization.estimate(path)
  onset = first_motion.measure(noise, path[span.pick - span.first..], settings.pick_slack)
  Analysis {
    rate: record.rate,
    window: span,
    path,
    polarization: line,
    first_motion: onset,
    direction: direction.resolve(line.axis, onset),
  }
}
