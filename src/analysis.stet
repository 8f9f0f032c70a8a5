// Takes a record from the sensor's readings to the answer.
import ./record { Rate, Record }
import ./window { Window }

pub type Seconds = F64 where it >= 0.0, "can't be negative"

pub data Settings {
  pick: F64,  // in seconds after the first sample
  before: Seconds,
  after: Seconds,
  min_samples: Int,
}

pub data Analysis { rate: Rate, window: Window }

// Returns a length of time as the nearest number of samples. A window is clipped to the record, so
// anything longer than the record counts as its whole length.
fn sample_count(record: Record, length: Seconds) -> Size {
  (length * record.rate).round().to_int_clamped(0, record.readings.size)
}

fn choose_window(record: Record, settings: Settings) -> Window {
  pick = (settings.pick * record.rate).round().to_int() else fail window.BadWindow.pick_outside
  request = window.Request {
    pick,
    before: sample_count(record, settings.before),
    after: sample_count(record, settings.after),
    min_samples: settings.min_samples,
  }

  window.clip(request, record.readings.size)
}

pub fn analyze(record: Record, settings: Settings) -> Analysis {
  // No answer comes from a window that's too short or reaches outside the record.
  claim if succeeds {
    result.window.last < record.readings.size and result.window.size() >= settings.min_samples
  }

  Analysis { rate: record.rate, window: choose_window(record, settings) }
}
