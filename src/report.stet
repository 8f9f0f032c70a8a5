// Words an analysis for the person who asked for it.
import ./analysis { Analysis }

// Returns the time of a sample, counted from the record's first.
fn time_text(analysis: Analysis, index: Int) -> Text {
  "{(F64(index) / analysis.rate).round_to(6)} s"
}

pub fn text(analysis: Analysis) -> Text {
  window = analysis.window
  span = "{time_text(analysis, window.first)} to {time_text(analysis, window.last)}"
  "window: {span}, {window.size()} samples\n"
}
