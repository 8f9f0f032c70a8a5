// Measures the first swing of the vertical component after the pick, and the noise before it.
import ./motion { Motion }
import ./record { Reading }
import ./rounding

// A single sample is its own mean, so it would show no noise at all.
const min_noise_samples = 2

// Everything is measured from `rest`, so a sensor's constant offset doesn't count as motion.
pub data FirstMotion {
  rest: Motion,      // the mean of the noise
  noise_level: F64,  // the largest vertical motion in the noise
  peak: Motion,      // the motion at the top of the first vertical swing, or zero if none starts
  delay: Int,        // how many samples after the pick that is
  blur: F64,         // Lengths that differ by no more than this are equal, but for rounding.
}

// Returns zero or the noise level if only rounding keeps `height` from being that.
fn without_rounding(height: F64, noise_level: F64, blur: F64) -> F64 {
  if height.abs() <= blur { return 0.0 }
  if (height.abs() - noise_level).abs() <= blur { noise_level * height.sign() } else { height }
}

// The first sample that moves, and is either past the slack or larger than the noise.
spec fn first_start(heights: [F64], noise_level: F64, slack: Int) -> Int? {
  range_list(0, heights.size).find_where(index => {
    size = heights.get(index).map(height => height.abs()) else 0.0
    (index < slack and size > noise_level) or (index >= slack and size > 0.0)
  })
}

// Whether the heights from `start` to `last` are all on one side of the rest.
spec fn is_one_swing(heights: [F64], start: Int, last: Int) -> Bool {
  0 <= start <= last < heights.size
    and every index in start + 1..last + 1 { heights[index].sign() == heights[start].sign() }
}

// Whether `top` is in the swing that begins at `start`, and nothing in that swing is larger by more
// than `blur`.
spec fn is_top(heights: [F64], start: Int, top: Int, blur: F64) -> Bool {
  is_one_swing(heights, start, top) and every index in start..heights.size {
    if is_one_swing(heights, start, index) {
      not (heights[index].abs() > heights[top].abs() + blur)
    }
  }
}

// Whether the allowance for rounding is the one for these samples.
pub spec fn FirstMotion.has_blur_of(
  self,
  noise: [Motion],
  arrival: [Motion],
  filter_input: [Reading],
) -> Bool {
  identical(@blur, rounding.blur(noise, arrival, filter_input))
}

// Whether the noise level is the largest vertical motion in `noise`, measured from its mean. It may
// be zero if that's only rounding.
pub spec fn FirstMotion.has_level_of(self, noise: [Motion]) -> Bool {
  identical(@rest, motion.mean(noise))
    and (every sample in noise {
      size = (sample.up - @rest.up).abs()
      not (size > @noise_level and size > @blur)
    })
    and (@noise_level == 0.0
      or any sample in noise { identical((sample.up - @rest.up).abs(), @noise_level) })
}

// Whether the peak is the top of the first swing in `arrival`, or is zero because none starts.
pub spec fn FirstMotion.is_first_swing_of(self, arrival: [Motion], slack: Int) -> Bool {
  heights = arrival.map(sample => without_rounding(sample.up - @rest.up, @noise_level, @blur))
  match first_start(heights, @noise_level, slack) {
    some(start) => is_top(heights, start, @delay, @blur)
      and identical(@peak, Motion { ..arrival[@delay] - @rest, up: heights[@delay] })
    none => @delay == 0 and @peak == motion.still
  }
}

// `noise` ends just before the pick, and `arrival` starts at it. Returns none if there's too little
// noise to measure. If they're filtered, `filter_input` is the readings that they came from.
//
// A pick may be a little early, so the first `slack` samples count only if they beat the noise.
// After those, the first swing counts however weak it is. Waiting for a strong one would mistake
// the second swing of a weak arrival for its first.
pub fn measure(
  noise: [Motion],
  arrival: [Motion],
  slack: Int,
  filter_input: [Reading] = [],
) -> FirstMotion? {
  require not arrival.is_empty()

  claim (result is none) == (noise.size < 2)
  claim if result is some(first) { first.has_blur_of(noise, arrival, filter_input) }
  claim if result is some(first) { first.has_level_of(noise) }
  claim if result is some(first) { first.is_first_swing_of(arrival, slack) }

  if noise.size < min_noise_samples { return none }
  (rest, blur) = (motion.mean(noise), rounding.blur(noise, arrival, filter_input))
  var noise_level = 0.0
  for sample in noise { noise_level = max(noise_level, (sample.up - rest.up).abs()) }
  if noise_level <= blur { noise_level = 0.0 }

  heights = arrival.map(sample => without_rounding(sample.up - rest.up, noise_level, blur))
  start = swing_start(heights, noise_level, slack)
    else return FirstMotion { rest, noise_level, peak: motion.still, delay: 0, blur }
  delay = swing_peak(heights, start, blur)
  peak = Motion { ..arrival[delay] - rest, up: heights[delay] }
  FirstMotion { rest, noise_level, peak, delay, blur }
}

// Returns none if nothing counts as motion.
fn swing_start(heights: [F64], noise_level: F64, slack: Int) -> Int? {
  claim result == first_start(heights, noise_level, slack)

  for index, height in heights {
    threshold = if index < slack { noise_level } else { 0.0 }
    if height.abs() > threshold { return index }
  }

  none
}

// Returns where the height is greatest, from `start` until it next reaches or crosses zero. Of
// two that are equal, that's the earlier.
fn swing_peak(heights: [F64], start: Int, blur: F64) -> Int {
  proved require 0 <= start < heights.size
  require blur >= 0.0
  claim is_top(heights, start, result, blur)

  var peak = start
  for index in start..heights.size {
    if heights[index].sign() != heights[start].sign() { break }
    if heights[index].abs() > heights[peak].abs() + blur { peak = index }
  }

  peak
}
