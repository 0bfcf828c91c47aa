// A simulated radio link from a probe in moving ice to a receiver on the surface. The probe starts
// right below the receiver. As it drifts away its signal weakens, and also swells and fades as an
// echo from the glacier's bed goes in and out of phase. The receiver adds Gaussian noise, and knows
// how strong the signal is. The numbers are plausible, but aren't fitted to a real glacier.

pub module

import math { tau }
import random
import ./glacier { Bits, Confidence }

pub type NonNegative = F64 where it >= 0.0 and it.is_finite()
pub type Positive = F64 where it > 0.0 and it.is_finite()

pub data Site {
  // A sent bit's energy over the noise density (Es/N0) at the start, without the echo.
  snr_db: F64 = 10.0,
  depth_m: Positive = 70.0,
  absorption_db_per_m: NonNegative = 0.05,
  // The echo's amplitude, as a fraction of the direct signal's.
  echo: NonNegative = 0.5,
  // How far the probe drifts from one fade to the next.
  fade_spacing_m: Positive = 12.0,
  // How far the probe drifts while it sends one bit.
  drift_m_per_bit: NonNegative = 0.000_000_01,
} where snr_db.is_finite() and echo <= 1.0

pub type Channel { site: Site, pub readonly drifted_m: NonNegative, rng: random.Rng }

// The signal's strength is worked out afresh after this many bits.
const steady_bits = 64

// The same seed gives the same noise.
pub fn Channel.new(site: Site, seed: Int) -> Channel {
  Channel { site, drifted_m: 0.0, rng: random.new(seed) }
}

// Moves the probe along with the ice, as happens between reports.
pub fn Channel.drift(edit self, metres: NonNegative) { @drifted_m += metres }

// Es/N0 where the probe is now.
pub fn Channel.snr_db(self) -> F64 {
  range_m = @site.depth_m.hypot(@drifted_m)
  spreading_db = 20.0 * (range_m / @site.depth_m).log10()
  absorption_db = @site.absorption_db_per_m * (range_m - @site.depth_m)

  // The direct signal and the echo add as two vectors, with this angle between them.
  phase = tau * @drifted_m / @site.fade_spacing_m
  echo_db = 20.0 * (1.0 + @site.echo * phase.cos()).hypot(@site.echo * phase.sin()).log10()
  @site.snr_db - spreading_db - absorption_db + echo_db
}

// Sends the bits, and replaces what's in `received` with the receiver's confidence in each.
pub fn Channel.transmit(edit self, sent: Bits, edit received: List<Confidence>) {
  received.clear()
  received.reserve(sent.size)
  for start in 0..sent.size by steady_bits {
    end = min(start + steady_bits, sent.size)

    // The noise has a variance of 1, which makes N0 equal to 2.
    amplitude = (2.0 * F64(10.0).pow(@snr_db() / 10.0)).sqrt()
    for index in start..end {
      sign = F64(2 * Int(sent.is_one(index)) - 1)
      sample = sign * amplitude + @rng.normal()
      received.push(glacier.confidence(2.0 * amplitude * sample))
    }

    @drift(F64(end - start) * @site.drift_m_per_bit)
  }
}
