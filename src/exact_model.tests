// A model of the rules for the window, the noise, the first motion and the choice. It works in
// whole counts, as a digitizer gives them, so it has no rounding error. It shares no code with the
// program.
import ./analysis { Analysis }
import ./angles { degrees }
import ./grounds { Counts, as_motion }
import ./motion { Motion }
import ./polarization { Polarization }

// Returns the samples from `first` to `last` that the record has.
pub fn between(ground: [Counts], first: Int, last: Int) -> List<Counts> {
  var kept = List<Counts>()
  for index, counts in ground {
    if first <= index <= last { kept.push(counts) }
  }

  kept
}

// Returns how far a sample is above the noise's mean, times the number of samples in the noise.
pub fn scaled_height(counts: Counts, noise: [Counts]) -> Int {
  noise.sum(each => counts[0] - each[0])
}

// Returns the delay and the height of the first swing's top, or zeros if no swing starts.
pub fn first_swing(heights: [Int], level: Int, slack: Int) -> (Int, Int) {
  var top: Int? = none
  for index, height in heights {
    if top is some(best) {
      if height.sign() * heights[best].sign() <= 0 { break }
      if height.abs() > heights[best].abs() { top = index }
    } else if height.abs() > level or (height != 0 and index >= slack) {
      top = index
    }
  }

  top.map(index => (index, heights[index])) else (0, 0)
}

// Returns the noise level, on the same scale as `scaled_height`.
pub fn scaled_level(noise: [Counts]) -> Int {
  noise.map(each => scaled_height(each, noise).abs()).max() else panic("there's no noise")
}

pub fn expect_first_motion(found: Analysis, noise: [Counts], arrival: [Counts], slack: Int) {
  if noise.size < 2 {
    expect found.first_motion is none and found.direction.answer is :undecided(_, _, :noise_unknown)
    return
  }

  level = scaled_level(noise)
  (delay, height) = first_swing(arrival.map(each => scaled_height(each, noise)), level, slack)

  first = found.first_motion else panic("there's enough noise to measure")
  expect first.delay == delay
  expect first.noise_level.is_near(F64(level) / F64(noise.size), 1e-12)
  expect first.peak.up.is_near(F64(height) / F64(noise.size), 1e-12)
  expect (found.direction.answer is :undecided(_, _, :below_noise)) == (height.abs() < level)
  if height != 0 and height.abs() >= level and found.direction.incidence < 900 {
    top = arrival[delay]
    scaled = [0, 1, 2].map(part => noise.sum(each => top[part] - each[part]))
    expect_choice(found, as_motion([scaled[0], scaled[1], scaled[2]]), F64(level))
  }
}

// The first motion and the noise level are exact, and the line has been checked by
// `expect_line_of`.
fn expect_choice(found: Analysis, peak: Motion, level: F64) {
  axis = found.polarization.axis
  (ray, push) = (axis * axis.up.sign(), peak * peak.up.sign())
  is_close = ray.dot(push) / push.length() > 45.05.to_radians().cos()
  is_same_side = ray.dot(Motion { ..push, up: 0.0 }) / ray.horizontal() >= -level - 1e-9
  (answer, incidence) = (found.direction.answer, found.direction.incidence)
  if not (is_close and is_same_side) {
    expect answer is :undecided(_, _, :contradicted)
  } else if is_within_scatter(incidence, found.polarization) {
    expect answer is :undecided(_, _, :too_steep)
  } else if is_within_scatter(900 - incidence, found.polarization) {
    expect answer is :undecided(_, _, :too_shallow)
  } else {
    expect answer is :chosen(_)
  }
}

// The scatter rounds to more than an angle if it's half a tenth of a degree more.
fn is_within_scatter(tenths: Int, line: Polarization) -> Bool {
  (degrees(tenths) + 0.05).to_radians().tan().powi(2) <= 1.0 - line.rectilinearity
}

// Returns the covariance of two components, times the number of samples squared.
fn covariance(samples: [Counts], row: Int, column: Int) -> Int {
  samples.size * samples.sum(each => each[row] * each[column])
    - samples.sum(each => each[row]) * samples.sum(each => each[column])
}

fn covariance_row(samples: [Counts], row: Int) -> Motion {
  as_motion([covariance(samples, row, 0), covariance(samples, row, 1), covariance(samples, row, 2)])
}

// The axis has to be an eigenvector of the samples' covariance, with the variance that the
// rectilinearity implies.
pub fn expect_line_of(samples: [Counts], line: Polarization) {
  rows = [0, 1, 2].map(row => covariance_row(samples, row))
  axis = line.axis
  image = Motion { up: rows[0].dot(axis), north: rows[1].dot(axis), east: rows[2].dot(axis) }
  (along, total) = (image.dot(axis), rows[0].up + rows[1].north + rows[2].east)
  expect (image - axis * along).length() < 1e-9 * total
  expect line.rectilinearity.is_near(1.0 - (total - along) / (2.0 * along), 1e-9)
}
