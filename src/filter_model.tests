// A model of what a filter changes in the analysis, at 4 samples a second. Corners are in
// twentieths of a hertz. It shares no code with the program.
import ./butterworth
import ./exact_model { first_swing, scaled_height, scaled_level }
import ./first_motion { FirstMotion }
import ./grounds { Counts }

// Rounds a fraction to the nearest whole number, and a half up.
fn nearest(top: Int, bottom: Int) -> Int { (2 * top + bottom) / (2 * bottom) }

// Returns how many samples make three periods of the lowest corner.
pub fn settling_samples(high: Int?, low: Int?) -> Int {
  nearest(240, min(high else 40, low else 40))
}

// Returns how many samples make half a period of the low-pass corner.
pub fn extra_slack(low: Int?) -> Int { low.map(each => nearest(40, each)) else 0 }

// Returns the filtered ground in billionths of a count, so that the exact model can take over.
pub fn filtered(ground: [Counts], high: Int?, low: Int?) -> List<Counts> {
  (highpass, lowpass) = (high.map(each => F64(each) / 20.0), low.map(each => F64(each) / 20.0))
  parts = [0, 1, 2].map(part => {
    butterworth.filtered(ground.map(each => F64(each[part])), highpass, lowpass, 4.0)
      .map(value => (value * 1e9).round().to_int() else panic("it's small"))
  })

  List.filled_by(ground.size, index => [parts[0][index], parts[1][index], parts[2][index]])
}

// `noise` and `arrival` come from `filtered`.
pub fn expect_first_motion(found: FirstMotion?, noise: [Counts], arrival: [Counts], slack: Int) {
  expect (found is none) == (noise.size < 2)
  first = found else return
  level = scaled_level(noise)
  (delay, height) = first_swing(arrival.map(each => scaled_height(each, noise)), level, slack)
  expect first.delay == delay
  expect first.noise_level.is_near(F64(level) / F64(noise.size) / 1e9, 1e-7)
  expect first.peak.up.is_near(F64(height) / F64(noise.size) / 1e9, 1e-7)
}
