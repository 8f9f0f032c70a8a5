// What the user asks of an analysis.
import ./filter { Corners }
import ./orientation { Orientation }

pub type Seconds = F64 where it >= 0.0, "can't be negative"

pub data Settings {
  orientation: Orientation,
  pick: F64,  // in seconds after the first sample
  before: Seconds,
  after: Seconds,
  min_samples: Int,
  noise: Seconds,
  pick_slack: Int,
  corners: Corners = Corners {},
}
