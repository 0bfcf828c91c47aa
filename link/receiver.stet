// Turns sent bits and noise into confidences. For a signal of amplitude A, and noise n of variance
// 1, a confidence is 4A(n + A) for a 1 and 4A(n - A) for a 0, rounded and limited to 15.
//
// `estimate` works that out in F32s, with a bound on its error. It gives up if a value is that
// close to where the rounding changes, which is a few times in 100,000 bits, and `exact` then
// decides.

import masks
import random { Rng }
import ../codec/soft { Confidence, max_confidence }
import ../glacier
import ./noise { window }

// An estimate is an i32 with the confidence in its top byte, and this is one unit of that.
const unit = 1 << 24
const lowest = unit / 2 - max_confidence * unit
const highest = unit / 2 + max_confidence * unit

// Noise is never over 14, so any stronger signal than this is heard just as surely.
const sure_amplitude = 32.0

// A confidence that isn't limited is made of terms of at most 4A^2 + 16. This share of that covers
// the roundings to F32, which add up to 1.3 parts in 10^7, and a part in 10^7 for the amplitude.
const rounding = 2.5e-7

// An estimate is `gain * noise` plus `one` or `zero`. Those include a half, so that dropping the
// fraction rounds it, and the error bound, so that it can only be too high. It's in doubt if its
// fraction is below `doubt`.
pub data Scale { gain: F32, one: F32, zero: F32, doubt: u32 }

// The amplitude may be out by a part in 10^7.
pub inline fn scale_for(amplitude: F64) -> Scale {
  limited = if amplitude < sure_amplitude { amplitude } else { sure_amplitude }
  gain = 4.0 * limited
  signal = gain * limited
  error = gain * noise.max_error + rounding * (signal + 16.0)
  Scale {
    gain: F32(F64(unit) * gain),
    one: F32(F64(unit) * (0.5 + error + signal)),
    zero: F32(F64(unit) * (0.5 + error - signal)),
    doubt: if amplitude.is_nan() {
      unit
    } else {
      u32(F32(2.0 * F64(unit) * error).to_int_clamped(0, unit))
    },
  }
}

// Fills `heard`, for bits that start from the lowest. Returns false if any of it is in doubt.
pub inline fn estimate(scale: Scale, bits: u64, samples: [F32], edit heard: [Confidence]) -> Bool {
  require samples.size == window, heard.size == window

  var values = [i32(0); window], fractions = [u32(unit); 16]
  for k in 0..window {
    value =
      samples[k].mul_add(scale.gain, if (bits >> k) & 1 == 1 { scale.one } else { scale.zero })
    values[k] = i32(value.to_int_clamped(lowest, highest))
  }

  for k in 0..window { heard[k] = i8(values[k] >> 24) }
  for row in 0..window / 16 {
    for k in 0..16 {
      fractions[k] = min(fractions[k], u32.wrap(values[16 * row + k]) % unit)
    }
  }

  masks.bitmask_x16(k => fractions[k] < scale.doubt) == 0
}

pub fn exact(amplitude: F64, bits: u64, edit rng: Rng, edit heard: [Confidence]) {
  require heard.size <= window

  for k in 0..heard.size {
    sign = if (bits >> k) & 1 == 1 { 1.0 } else { -1.0 }
    heard[k] = glacier.confidence(2.0 * amplitude * (sign * amplitude + rng.normal()))
  }
}
