// Proves that the analysis never looks ahead.
part of analysis

// No change to the samples that follow the window can change the answer, with or without a filter.
pub proof fn never_looks_ahead(one: Record, other: Record, settings: Settings) {
  require identical(one.rate, other.rate) and one.readings.size == other.readings.size

  claim if analyze(one, settings) returns a and analyze(other, settings) returns b {
    if identical(one.readings[..a.window.last + 1], other.readings[..a.window.last + 1]) {
      identical(a, b)
    }
  }

  if analyze(one, settings) returns a and analyze(other, settings) returns b {
    end = a.window.last + 1
    if identical(one.readings[..end], other.readings[..end]) {
      prove a.window == b.window
      stretch.same_path(one, other, settings, a.window)
      prove identical(a.path, b.path)
      stretch.same_onset(one, other, settings, a.window)
      prove identical(a.first_motion, b.first_motion)
    }
  }
}
