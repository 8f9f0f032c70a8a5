// Four-pole Butterworth filters, which run forward in time, a sample at a time.
import math { pi }
import ./motion { Motion }
import ./record { Rate }

// In hertz. With neither, nothing is filtered.
pub data Corners { highpass: F64? = none, lowpass: F64? = none }

pub fn Corners.is_empty(self) -> Bool { @highpass is none and @lowpass is none }

pub table BadCorner | message: Str {
  out_of_range      | "a corner has to be above 0 and below half the record's rate"
  crossed           | "the high-pass corner has to be below the low-pass corner"
}

pub BadCorner is Shown {
  fn text(self) -> Text { @message }
}

pub spec fn Corners.suit(self, rate: Rate) -> Bool {
  match (@highpass, @lowpass) {
    (none, none) => true
    (some(corner), none) | (none, some(corner)) => 0.0 < corner < rate / 2.0
    (some(high), some(low)) => 0.0 < high < low < rate / 2.0
  }
}

pub fn Corners.check(self, rate: Rate) {
  claim succeeds == @suit(rate)

  if @highpass is some(high) and not (0.0 < high < rate / 2.0) { fail BadCorner.out_of_range }
  if @lowpass is some(low) and not (0.0 < low < rate / 2.0) { fail BadCorner.out_of_range }
  if (@highpass, @lowpass) is (some(high), some(low)) and high >= low { fail BadCorner.crossed }
}

type Pass = high | low

// Two poles, as two integrators in a loop that follow the trapezoidal rule. That's the bilinear
// transform, and unlike the usual difference equation it stays accurate at a corner far below the
// rate.
type Section {
  pass: Pass,
  gain: F64,  // each integrator's, prewarped
  damping: F64,
  band_state: Motion = motion.still,
  low_state: Motion = motion.still,
}

// Where a record goes flat, the ringing would end up circling among the very smallest floats. That
// would pass for motion, and arithmetic on those is dozens of times slower.
fn died_out(state: Motion) -> Motion {
  Motion { up: flushed(state.up), north: flushed(state.north), east: flushed(state.east) }
}

fn flushed(value: F64) -> F64 {
  if value.abs() < 1e-315 { 0.0 } else { value }
}

// Takes the next sample, and returns it filtered.
fn Section.step(edit self, sample: Motion) -> Motion {
  scale = 1.0 / (1.0 + @gain * (@gain + @damping))
  band = @band_state * scale + (sample - @low_state) * (@gain * scale)
  low = @low_state + band * @gain
  @band_state = died_out(band * 2.0 - @band_state)
  @low_state = died_out(low * 2.0 - @low_state)
  match @pass {
    :high => sample - band * @damping - low
    :low => low
  }
}

// Puts it in the state that `sample` would, had it held forever, and returns that filtered.
fn Section.hold(edit self, sample: Motion) -> Motion {
  @low_state = sample
  match @pass {
    :high => motion.still
    :low => sample
  }
}

type Butterworth { first: Section, second: Section }

// The poles are an eighth and three eighths of a half turn from the negative real axis.
fn Butterworth.new(pass: Pass, corner: F64, rate: Rate) -> Butterworth {
  gain = (pi * (corner / rate)).tan()
  Butterworth {
    first: Section { pass, gain, damping: 2.0 * (pi / 8.0).cos() },
    second: Section { pass, gain, damping: 2.0 * (3.0 * pi / 8.0).cos() },
  }
}

fn Butterworth.step(edit self, sample: Motion) -> Motion { @second.step(@first.step(sample)) }

fn Butterworth.hold(edit self, sample: Motion) -> Motion { @second.hold(@first.hold(sample)) }

// A filter at one instant.
pub type Filter { highpass: Butterworth?, lowpass: Butterworth?, pub readonly output: Motion }

// It starts as if it had always been fed `held`.
pub fn Filter.new(corners: Corners, rate: Rate, held: Motion = motion.still) -> Filter {
  var highpass = corners.highpass.map(corner => Butterworth(:high, corner, rate))
  var lowpass = corners.lowpass.map(corner => Butterworth(:low, corner, rate))
  var output = held
  if edit highpass is some(stage) { output = stage.hold(output) }
  if edit lowpass is some(stage) { output = stage.hold(output) }
  Filter { highpass, lowpass, output }
}

// Returns the filter one sample later.
pub fn Filter.fed(take self, sample: Motion) -> Filter {
  @output = sample
  if edit @highpass is some(stage) { @output = stage.step(@output) }
  if edit @lowpass is some(stage) { @output = stage.step(@output) }
  self
}
