// Takes a record from the sensor's readings to the answer.
part look_ahead

import ./direction { Direction }
import ./filter { Corners }
import ./first_motion { FirstMotion }
import ./motion { Motion }
import ./polarization { Polarization }
import ./record { Rate, Record }
import ./settings { Settings }
import ./stretch
import ./timing { choose_window, sample_count, settling }
import ./window { Window }

pub data Analysis {
  rate: Rate,
  corners: Corners,
  window: Window,
  path: List<Motion>,  // the window's samples, rotated and filtered
  polarization: Polarization,
  first_motion: FirstMotion?,
  direction: Direction,
}

// This goes by the readings, since a filter rings on long after they've stopped changing.
fn is_still(record: Record, span: Window) -> Bool {
  record.readings[span.first..span.last + 1].all(each => each == record.readings[span.first])
}

// Whether the pick is in the record and past the settling samples, with enough of the samples that
// were asked for around it.
spec fn has_window(record: Record, settings: Settings) -> Bool {
  pick = (settings.pick * record.rate).round().to_int() else return false
  usable = settling(record, settings.corners)
  earlier = min(sample_count(record, settings.before), pick - usable)
  later = min(sample_count(record, settings.after), record.readings.size - 1 - pick)
  usable <= pick < record.readings.size and earlier + 1 + later >= max(settings.min_samples, 2)
}

pub fn analyze(record: Record, settings: Settings) -> Analysis {
  // No answer comes from a window that's too short or reaches outside the record.
  claim if succeeds {
    result.window.last < record.readings.size
      and result.window.last - result.window.first + 1 >= settings.min_samples
  }

  // Nor from one that holds a settling sample.
  claim if succeeds { result.window.first >= settling(record, settings.corners) }

  // A bad corner is refused first. Any other window is accepted, though its motion may be refused.
  claim (fails filter.BadCorner) == not settings.corners.suit(record.rate)
  claim (fails window.BadWindow)
    == (settings.corners.suit(record.rate) and not has_window(record, settings))

  // The window has just the samples that were asked for and that the record has after those.
  claim if succeeds {
    (settings.pick * record.rate).round().to_int() == result.window.pick
  }

  claim if succeeds {
    before = sample_count(record, settings.before)
    after = sample_count(record, settings.after)
    every index in settling(record, settings.corners)..record.readings.size {
      (result.window.first <= index <= result.window.last)
        == (result.window.pick - before <= index <= result.window.pick + after)
    }
  }

  // No answer comes from a window in which the sensor read the same throughout, whatever the
  // filter.
  claim if succeeds {
    any index in result.window.first..result.window.last + 1 {
      record.readings[index] != record.readings[result.window.first]
    }
  }

  // The line of motion comes from all of those samples, and no others.
  claim if succeeds {
    identical(result.path, stretch.path(record, settings, result.window))
  }

  claim if succeeds {
    identical(result.polarization, polarization.estimate(result.path))
  }

  // The noise and the first motion come from the samples on either side of the pick.
  claim if succeeds {
    stretch.is_onset(result.first_motion, record, settings, result.window)
  }

  // No back azimuth is chosen unless the noise was measured, and the first motion isn't below it.
  claim if succeeds and result.direction.answer is :chosen(_) {
    result.first_motion is some(first) and not (first.peak.up.abs() < first.noise_level)
  }

  claim if succeeds and result.direction.answer is :undecided(low, high, _) { high == low + 1800 }

  // The answer follows from the line of motion and the first motion that are reported with it.
  claim if succeeds { result.direction.lies_along(result.polarization.axis) }
  claim if succeeds {
    result.direction.is_decided_by(result.polarization, result.first_motion)
  }

  settings.corners.check(record.rate)
  span = choose_window(record, settings)
  if is_still(record, span) { fail polarization.NoPolarization.no_motion }

  // This comes first, so that its samples are freed before the path is made.
  onset = stretch.measure_onset(record, settings, span)
  path = stretch.path(record, settings, span)
  line = polarization.estimate(path)
  Analysis {
    rate: record.rate,
    corners: settings.corners,
    window: span,
    path,
    polarization: line,
    first_motion: onset,
    direction: direction.resolve(line, onset),
  }
}
