// A model of the filters, from their textbook difference equations. It shares no code with the
// program.
import math { tau }

// Two poles with the quality factor `q`, as if the first value had held forever before it.
fn biquad(values: [F64], is_high: Bool, angle: F64, q: F64) -> List<F64> {
  (cosine, alpha) = (angle.cos(), angle.sin() / (2.0 * q))
  middle = if is_high { -1.0 - cosine } else { 1.0 - cosine }
  rest = if is_high { 0.0 } else { values[0] }
  var inputs = (values[0], values[0]), outputs = (rest, rest), filtered = List<F64>()
  for value in values {
    forward = middle.abs() / 2.0 * (value + inputs.1) + middle * inputs.0
    output = (forward + 2.0 * cosine * outputs.0 - (1.0 - alpha) * outputs.1) / (1.0 + alpha)
    inputs = (value, inputs.0)
    outputs = (output, outputs.0)
    filtered.push(output)
  }

  filtered
}

fn four_poles(values: [F64], is_high: Bool, corner: F64?, rate: F64) -> List<F64> {
  angle = tau * (corner else return copy values) / rate
  biquad(biquad(values, is_high, angle, 1.3065629648763766), is_high, angle, 0.541196100146197)
}

pub fn filtered(values: [F64], highpass: F64?, lowpass: F64?, rate: F64) -> List<F64> {
  four_poles(four_poles(values, true, highpass, rate), false, lowpass, rate)
}
