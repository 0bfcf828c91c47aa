// A simulated radio link from a probe in moving ice to a receiver on the surface. The probe starts
// right below the receiver. As it drifts away its signal weakens, and also swells and fades as an
// echo from the glacier's bed goes in and out of phase. The receiver adds Gaussian noise, and knows
// how strong the signal is. The numbers are plausible, but aren't fitted to a real glacier.

pub module

must only panic explicitly

import cpu/simd512
import ./glacier { Bits, Confidence }
import ./link/fading { Chord }
import ./link/noise { Noise }
import ./link/receiver

pub type NonNegative = F64 where it >= 0.0 and it.is_finite()
pub type Positive = F64 where it > 0.0 and it.is_finite()

pub data Site {
  // A sent bit's energy over the noise density (Es/N0) at the start, without the echo.
  snr_db: F64 = 10.0,
  depth_m: Positive = 70.0,
  absorption_db_per_m: NonNegative = 0.05,
  // The echo's amplitude, as a fraction of the direct signal's.
  echo: NonNegative = 0.5,
  // How far the probe drifts from one fade to the next.
  fade_spacing_m: Positive = 12.0,
  // How far the probe drifts while it sends one bit.
  drift_m_per_bit: NonNegative = 0.000_000_01,
} where snr_db.is_finite() and echo <= 1.0

pub type Channel { site: Site, pub readonly drifted_m: NonNegative, chord: Chord, noise: Noise }

// The signal's strength is worked out afresh after this many bits.
const steady_bits = 64

// It's estimated for this many such blocks at once.
const group_blocks = fading.lanes

// The same seed gives the same noise.
pub fn Channel.new(site: Site, seed: Int) -> Channel {
  claim terminates

  Channel { site, drifted_m: 0.0, chord: Chord.new(), noise: Noise.new(seed) }
}

// Moves the probe along with the ice, as happens between reports.
pub fn Channel.drift(edit self, metres: NonNegative) { @drifted_m = finite(@drifted_m + metres) }

// A probe stops at the largest distance that a float holds, where nothing is heard of it.
inline fn finite(place: F64) -> NonNegative { NonNegative.of(place) else F64.max_value() }

// Es/N0 where the probe is now.
pub fn Channel.snr_db(self) -> F64 { fading.snr_db(@site, @drifted_m) }

// Sends the bits, and replaces what's in `received` with the receiver's confidence in each.
pub simd fn Channel.transmit(edit self, sent: Bits, edit received: List<Confidence>) {
  claim terminates

  simd512.enable()

  // The receiver writes a whole window at a time, which may run past the last bit.
  received.grow_to(sent.size + noise.window, 0)
  for group_start in 0..sent.size by group_blocks * steady_bits {
    group_size = min(sent.size - group_start, group_blocks * steady_bits)
    places = @drift_through(group_size)
    amplitudes = @chord.follow(@site, places)
    var scales = [receiver.Scale { gain: 0.0, one: 0.0, zero: 0.0, doubt: 0 }; group_blocks]
    for k in 0..group_blocks { scales[k] = receiver.scale_for(amplitudes[k]) }

    for block in 0..group_size.ceil_div(steady_bits) {
      start = group_start + block * steady_bits
      count = min(sent.size - start, steady_bits)
      bits = sent.bytes[start / 8..].load_le64_padded().swap_bytes().reverse_bits()

      // This takes a second pass if a batch of noise ends inside the block.
      var done: Size = 0
      while done < count {
        decreases count - done

        part = min(count - done, @noise.ready())
        edit heard = received[start + done..start + done + noise.window]
        if not receiver.estimate(scales[block], bits >> done, @noise.upcoming(), edit heard) {
          var rng = @noise.exact()
          amplitude = fading.amplitude(@site, places[block])
          receiver.exact(amplitude, bits >> done, edit rng, edit heard[..part])
        }

        @noise.skip(part)
        done += part
      }
    }
  }

  received.truncate(sent.size)
}

// Drifts while a group's bits are sent, and returns where the probe was as each block began. It
// adds a block at a time, since the rounding of the sums is part of what a seed repeats.
inline fn Channel.drift_through(edit self, bit_count: Size) -> fading.Row {
  var places = [0.0; group_blocks], place: F64 = @drifted_m
  for block in 0..group_blocks {
    places[block] = place
    place += F64((bit_count - block * steady_bits).clamp(0, steady_bits)) * @site.drift_m_per_bit
  }

  @drifted_m = finite(place)
  places
}
