// Turns sent bits and noise into confidences. For a signal of amplitude A, and noise n of variance
// 1, a confidence is 4A(n + A) for a 1 and 4A(n - A) for a 0, rounded and limited to 15.
//
// `estimate` works that out in F32s, with a bound on its error. It gives up if a value is that
// close to where the rounding changes, which is a few times in 100,000 bits, and `exact` then
// decides.

part proofs/rounding

import masks
import random { Rng }
import ../codec/soft { Confidence, max_confidence }
import ../glacier
import ./noise { max_error, window }

// An estimate is an i32 with the confidence in its top byte, and this is one unit of that.
const unit = 1 << 24
const lowest = unit / 2 - max_confidence * unit
const highest = unit / 2 + max_confidence * unit

// Noise is never over 14, so any stronger signal than this is heard just as surely.
const sure_amplitude = 32.0

// A confidence that isn't limited is made of terms of at most 4A^2 + 16. This share of that covers
// the roundings to F32, which add up to 1.3 parts in 10^7, and a part in 10^7 for the amplitude.
const rounding = 2.5e-7

// An estimate is `gain * noise` plus `one` or `zero`. Those include a half, so that dropping the
// fraction rounds it, and the error bound, so that it can only be too high. It's in doubt if its
// fraction is below `doubt`.
pub data Scale { gain: F32, one: F32, zero: F32, doubt: u32 }

// The amplitude may be out by a part in 10^7.
pub inline fn scale_for(amplitude: F64) -> Scale {
  limited = if amplitude < sure_amplitude { amplitude } else { sure_amplitude }
  gain = 4.0 * limited
  signal = gain * limited
  error = gain * max_error + rounding * (signal + 16.0)
  Scale {
    gain: F32(F64(unit) * gain),
    one: F32(F64(unit) * (0.5 + error + signal)),
    zero: F32(F64(unit) * (0.5 + error - signal)),
    doubt: if amplitude.is_nan() {
      unit
    } else {
      u32(F32(2.0 * F64(unit) * error).to_int_clamped(0, unit))
    },
  }
}

// Fills `heard`, for bits that start from the lowest. Returns false if any of it is in doubt.
pub inline fn estimate(scale: Scale, bits: u64, samples: [F32], edit heard: [Confidence]) -> Bool {
  require samples.size == window, heard.size == window

  claim every k in 0..window {
    heard[k] == value_of(scale, (bits >> k) & 1 == 1, samples[k]) >> 24
  }

  claim if result {
    every k in 0..window {
      is_trusted(scale, value_of(scale, (bits >> k) & 1 == 1, samples[k]))
    }
  }

  var values = [i32(0); window], fractions = [u32(unit); 16]
  for k in 0..window {
    values[k] = value_of(scale, (bits >> k) & 1 == 1, samples[k])
  }

  for k in 0..window { heard[k] = i8(values[k] >> 24) }
  for row in 0..window / 16 {
    invariant every j in 0..16 * row { fractions[j % 16] <= fraction_of(values[j]) }

    for k in 0..16 {
      fractions[k] = min(fractions[k], fraction_of(values[16 * row + k]))
    }
  }

  masks.bitmask_x16(k => fractions[k] < scale.doubt) == 0
}

inline fn value_of(scale: Scale, is_one: Bool, sample: F32) -> i32 {
  value = sample.mul_add(scale.gain, if is_one { scale.one } else { scale.zero })
  i32(value.to_int_clamped(lowest, highest))
}

inline fn fraction_of(value: i32) -> u32 { u32.wrap(value) % unit }

spec fn is_trusted(scale: Scale, value: i32) -> Bool { fraction_of(value) >= scale.doubt }

// An estimate that isn't in doubt gives the exact confidence, if the amplitude and the noise that
// it's made from are as close as their modules say.
pub proof fn trusted_is_exact(
  amplitude: F64,
  estimated: F64,
  exact_noise: F64,
  sample: F32,
  is_one: Bool,
) {
  spec scale = scale_for(estimated)
  spec value = value_of(scale, is_one, sample)

  require 0.0 <= amplitude <= 1e20, 0.0 <= estimated <= 2e20, is_close(amplitude, estimated)
  require exact_noise.abs() <= 14.0,
    sample.abs() <= 15.0,
    (F64(sample) - exact_noise).abs() <= max_error

  claim if is_trusted(scale, value) { value >> 24 == exact_one(amplitude, is_one, exact_noise) }

  a = if estimated < sure_amplitude { estimated } else { sure_amplitude }
  c = 2.0 * log_odds(amplitude, is_one, exact_noise)
  v = sample.mul_add(scale.gain, if is_one { scale.one } else { scale.zero })
  scale_is(estimated)
  if estimated >= sure_amplitude {
    strong_is_sure(amplitude, exact_noise, is_one)
    roughly_right(a, a, exact_noise, sample, is_one)
    strong_is_sure(a, exact_noise, is_one)
    limited_is_right(v, c)
  } else if c.abs() > 15.6 {
    roughly_right(amplitude, a, exact_noise, sample, is_one)
    limited_is_right(v, c)
  } else {
    finely_right(amplitude, a, exact_noise, sample, is_one)
    doubt_is(a)
    close_is_right(v, c, error_for(a), scale.doubt)
  }
}

pub fn exact(amplitude: F64, bits: u64, edit rng: Rng, edit heard: [Confidence]) {
  require heard.size <= window

  for k in 0..heard.size {
    heard[k] = exact_one(amplitude, (bits >> k) & 1 == 1, rng.normal())
  }
}

inline fn exact_one(amplitude: F64, is_one: Bool, exact_noise: F64) -> Confidence {
  glacier.confidence(log_odds(amplitude, is_one, exact_noise))
}

inline fn log_odds(amplitude: F64, is_one: Bool, exact_noise: F64) -> F64 {
  signal = if is_one { amplitude } else { -amplitude }
  2.0 * amplitude * (signal + exact_noise)
}
