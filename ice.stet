// A simulated radio link from a probe in moving ice to a receiver on the surface. The probe starts
// right below the receiver. As it drifts away its signal weakens, and also swells and fades as an
// echo from the glacier's bed goes in and out of phase. The receiver adds Gaussian noise, and knows
// how strong the signal is. The numbers are plausible, but aren't fitted to a real glacier.

pub module

import hint
import math { tau }
import cpu/simd512
import ./glacier { Bits, Confidence }
import ./link/noise { Noise }
import ./link/receiver

pub type NonNegative = F64 where it >= 0.0 and it.is_finite()
pub type Positive = F64 where it > 0.0 and it.is_finite()

pub data Site {
  // A sent bit's energy over the noise density (Es/N0) at the start, without the echo.
  snr_db: F64 = 10.0,
  depth_m: Positive = 70.0,
  absorption_db_per_m: NonNegative = 0.05,
  // The echo's amplitude, as a fraction of the direct signal's.
  echo: NonNegative = 0.5,
  // How far the probe drifts from one fade to the next.
  fade_spacing_m: Positive = 12.0,
  // How far the probe drifts while it sends one bit.
  drift_m_per_bit: NonNegative = 0.000_000_01,
} where snr_db.is_finite() and echo <= 1.0

pub type Channel { site: Site, pub readonly drifted_m: NonNegative, noise: Noise }

// The signal's strength is worked out afresh after this many bits.
const steady_bits = 64

// It's estimated for this many such blocks at once.
const group_blocks = 8

// The same seed gives the same noise.
pub fn Channel.new(site: Site, seed: Int) -> Channel {
  Channel { site, drifted_m: 0.0, noise: Noise.new(seed) }
}

// Moves the probe along with the ice, as happens between reports.
pub fn Channel.drift(edit self, metres: NonNegative) { @drifted_m += metres }

// Es/N0 where the probe is now.
pub fn Channel.snr_db(self) -> F64 { snr_db_at(@site, @drifted_m) }

fn snr_db_at(site: Site, drifted_m: F64) -> F64 {
  range_m = site.depth_m.hypot(drifted_m)
  spreading_db = 20.0 * (range_m / site.depth_m).log10()
  absorption_db = site.absorption_db_per_m * (range_m - site.depth_m)

  // The direct signal and the echo add as two vectors, with this angle between them.
  phase = tau * drifted_m / site.fade_spacing_m
  echo_db = 20.0 * (1.0 + site.echo * phase.cos()).hypot(site.echo * phase.sin()).log10()
  site.snr_db - spreading_db - absorption_db + echo_db
}

// The noise has a variance of 1, which makes N0 equal to 2.
fn amplitude_at(site: Site, drifted_m: F64) -> F64 {
  hint.no_inline()
  (2.0 * F64(10.0).pow(snr_db_at(site, drifted_m) / 10.0)).sqrt()
}

// The same amplitude without the detour through decibels.
inline fn estimated_amplitude_at(site: Site, drifted_m: F64) -> F64 {
  depth_m = site.depth_m
  range_squared = depth_m * depth_m + drifted_m * drifted_m
  direct_db = site.snr_db - site.absorption_db_per_m * (range_squared.sqrt() - depth_m)
  cosine = (0.5 * (tau * drifted_m / site.fade_spacing_m)).cos()
  echo_power = (1.0 - site.echo) * (1.0 - site.echo) + 4.0 * site.echo * cosine * cosine
  (2.0 * (db_to_ln * direct_db).exp() * echo_power * (depth_m * depth_m / range_squared)).sqrt()
}

const db_to_ln = F64(10.0).ln() / 10.0

// Within these limits, nothing in the estimate overflows, and it's right to within a part in 10^8,
// or 10^-9 at the bottom of a fade. Past them, rounding can make the two formulas differ by more.
fn can_estimate(site: Site, drifted_m: F64) -> Bool {
  site.snr_db <= 100.0
    and 1e-9 <= site.depth_m <= 1e9
    and site.absorption_db_per_m * site.depth_m <= 1e6
    and drifted_m <= min(1e12, 1e6 * site.fade_spacing_m)
}

// Sends the bits, and replaces what's in `received` with the receiver's confidence in each.
pub simd fn Channel.transmit(edit self, sent: Bits, edit received: List<Confidence>) {
  simd512.enable()

  // The receiver writes a whole window at a time, which may run past the last bit.
  received.clear()
  received.grow_to(sent.size + noise.window, 0)
  for group_start in 0..sent.size by group_blocks * steady_bits {
    var places = [0.0; group_blocks], amplitudes = [0.0; group_blocks]
    for block in 0..group_blocks {
      places[block] = @drifted_m
      bit_count = (sent.size - group_start - block * steady_bits).clamp(0, steady_bits)
      @drift(F64(bit_count) * @site.drift_m_per_bit)
    }

    if can_estimate(@site, @drifted_m) {
      for k in 0..group_blocks { amplitudes[k] = estimated_amplitude_at(@site, places[k]) }
    } else {
      for k in 0..group_blocks { amplitudes[k] = amplitude_at(@site, places[k]) }
    }

    var scales = [receiver.Scale { gain: 0.0, one: 0.0, zero: 0.0, doubt: 0 }; group_blocks]
    for k in 0..group_blocks { scales[k] = receiver.scale_for(amplitudes[k]) }

    group_end = min(group_start + group_blocks * steady_bits, sent.size)
    var at = group_start
    while at < group_end {
      block = (at - group_start) / steady_bits
      offset = at % steady_bits
      count = min(min(steady_bits - offset, group_end - at), @noise.ready())
      bits = block_bits(sent, at - offset) >> offset
      edit heard = received[at..at + noise.window]
      if not receiver.estimate(scales[block], bits, @noise.upcoming(), edit heard) {
        var rng = @noise.exact()
        receiver.exact(amplitude_at(@site, places[block]), bits, edit rng, edit heard[..count])
      }

      @noise.skip(count)
      at += count
    }
  }

  received.truncate(sent.size)
}

// A block's bits, with the first one lowest.
inline fn block_bits(sent: Bits, start: Size) -> u64 {
  sent.bytes[start / 8..].load_le64_padded().swap_bytes().reverse_bits()
}
