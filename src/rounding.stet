// Says how large a difference between samples may be, and still be nothing but rounding error.
import ./motion { Motion }
import ./record { Reading }

// Reading, rotating and averaging samples rounds them by far less than this fraction of the largest
// one, and a digitizer's step is far more.
const fraction = 1e-13

// `filter_input` is the readings that `noise` and `arrival` were filtered from, or is empty if
// there's no filter. A filter can take off nearly all of a reading, but not its rounding error.
pub fn blur(noise: [Motion], arrival: [Motion], filter_input: [Reading]) -> F64 {
  size = max(motion.reach(noise, motion.still), motion.reach(arrival, motion.still))
  fraction * max(size, largest_rounded(filter_input))
}

// Returns the size of the largest number that was rounded on its way into the filter.
fn largest_rounded(readings: [Reading]) -> F64 {
  var largest = 0.0
  for reading in readings {
    // The filter works on each reading less the first, so a drift counts, even in whole counts.
    largest = max(largest, (reading - readings[0]).length())

    // An offset counts only if reading it was inexact, which it isn't in whole counts.
    if not reading.is_whole() { largest = max(largest, reading.length()) }
  }

  largest
}
