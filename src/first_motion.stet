// Measures the first swing of the vertical component after the pick, and the noise before it.
import ./motion { Motion }

// A single sample is its own mean, so it would show no noise at all.
const min_noise_samples = 2

// Everything is measured from `rest`, so a sensor's constant offset doesn't count as motion.
pub data FirstMotion {
  rest: Motion,      // the mean of the noise
  noise_level: F64,  // the largest vertical motion in the noise
  peak: Motion,      // the motion at the top of the first vertical swing, or zero if none starts
  delay: Int,        // how many samples after the pick that is
}

// `noise` ends just before the pick, and `arrival` starts at it. Returns none if there's too little
// noise to measure.
//
// A pick may be a little early, so the first `slack` samples count only if they beat the noise.
// After those, the first swing counts however weak it is. Waiting for a strong one would mistake
// the second swing of a weak arrival for its first.
pub fn measure(noise: [Motion], arrival: [Motion], slack: Int) -> FirstMotion? {
  require not arrival.is_empty()

  if noise.size < min_noise_samples { return none }
  rest = motion.mean(noise)
  var noise_level = 0.0
  for sample in noise { noise_level = max(noise_level, (sample.up - rest.up).abs()) }

  heights = arrival.map(sample => sample.up - rest.up)
  start = swing_start(heights, noise_level, slack)
    else return FirstMotion { rest, noise_level, peak: motion.still, delay: 0 }
  delay = swing_peak(heights, start)
  FirstMotion { rest, noise_level, peak: arrival[delay] - rest, delay }
}

// Returns none if nothing counts as motion.
fn swing_start(heights: [F64], noise_level: F64, slack: Int) -> Int? {
  for index, height in heights {
    threshold = if index < slack { noise_level } else { 0.0 }
    if height.abs() > threshold { return index }
  }

  none
}

// Returns where the height is greatest, from `start` until it next reaches or crosses zero.
fn swing_peak(heights: [F64], start: Int) -> Int {
  var peak = start
  for index in start..heights.size {
    if heights[index].sign() != heights[start].sign() { break }
    if heights[index].abs() > heights[peak].abs() { peak = index }
  }

  peak
}
