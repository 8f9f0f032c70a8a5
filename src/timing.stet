// Turns the settings' times and frequencies into numbers of samples.
import ./filter { Corners }
import ./record { Record }
import ./settings { Seconds, Settings }
import ./window { Window }

// Returns a length of time as the nearest number of samples. A window is clipped to the record, so
// anything longer than the record counts as its whole length.
pub fn sample_count(record: Record, length: Seconds) -> Size {
  claim F64(result) == min((length * record.rate).round(), F64(record.readings.size))

  (length * record.rate).round().to_int_clamped(0, record.readings.size)
}

// Returns that many periods of a corner in the same way, or 0 if there's no corner. Going by way of
// seconds would round some exact halves down.
fn period_count(record: Record, periods: F64, corner: F64?) -> Size {
  claim match corner {
    some(hertz) => if record.rate / hertz * periods >= 0.0 {
      F64(result) == min((record.rate / hertz * periods).round(), F64(record.readings.size))
    }
    none => result == 0
  }

  hertz = corner else return 0
  (record.rate / hertz * periods).round().to_int_clamped(0, record.readings.size)
}

// Returns how many samples the filter rings for. A high-pass corner is the lower of two.
pub fn settling(record: Record, corners: Corners) -> Size {
  period_count(record, 3.0, corners.highpass else corners.lowpass)
}

// A low-pass makes the arrival rise slowly, so it adds half a period. The largest Int is already
// longer than any window.
pub fn slack(record: Record, settings: Settings) -> Int {
  settings.pick_slack.saturating_add(period_count(record, 0.5, settings.corners.lowpass))
}

pub fn choose_window(record: Record, settings: Settings) -> Window {
  pick = (settings.pick * record.rate).round().to_int() else fail window.BadWindow.pick_outside
  request = window.Request {
    pick,
    before: sample_count(record, settings.before),
    after: sample_count(record, settings.after),
    min_samples: settings.min_samples,
    settling: settling(record, settings.corners),
  }

  window.clip(request, record.readings.size)
}
