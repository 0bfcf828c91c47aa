// How strong the signal is as the probe drifts: exactly, and by two quicker ways that are right to
// a part in 10^7, or to 10^-9 at the bottom of a fade.

import math { tau }
import cpu/simd512
import ../ice { Site }

pub fn snr_db(site: Site, drifted_m: F64) -> F64 {
  range_m = site.depth_m.hypot(drifted_m)
  spreading_db = 20.0 * (range_m / site.depth_m).log10()
  absorption_db = site.absorption_db_per_m * (range_m - site.depth_m)

  // The direct signal and the echo add as two vectors, with this angle between them.
  phase = tau * drifted_m / site.fade_spacing_m
  echo_db = 20.0 * (1.0 + site.echo * phase.cos()).hypot(site.echo * phase.sin()).log10()
  site.snr_db - spreading_db - absorption_db + echo_db
}

// The noise has a variance of 1, which makes N0 equal to 2.
pub fn amplitude(site: Site, drifted_m: F64) -> F64 {
  (2.0 * F64(10.0).pow(snr_db(site, drifted_m) / 10.0)).sqrt()
}

// Amplitudes are estimated for this many places at once.
pub const lanes = 8

pub type Row = [F64; lanes]

// A straight line that follows the amplitude from `from_m` to `to_m`.
pub type Chord { from_m: F64, to_m: F64, amplitude: F64, slope: F64 }

// One that covers no place yet.
pub fn Chord.new() -> Chord {
  Chord { from_m: 0.0, to_m: -1.0, amplitude: 0.0, slope: 0.0 }
}

// Estimates the amplitude at places that are in order, and moves the chord there if it can.
pub inline fn Chord.follow(edit self, site: Site, places: Row) -> Row {
  if not (@from_m <= places[0] and places[lanes - 1] <= @to_m) {
    from_m = places[0]
    to_m = from_m + straight_m(site)

    // Far enough out, the rounding of a place would make the amplitude too rough to follow.
    if not (places[lanes - 1] < to_m
        and to_m <= 1e9 * (to_m - from_m)
        and can_estimate(site, to_m)) {
      return estimate(site, places)
    }

    var ends = [to_m; lanes]
    ends[0] = from_m
    [first, last, ..] = estimate(site, ends)
    self = Chord { from_m, to_m, amplitude: first, slope: (last - first) / (to_m - from_m) }
  }

  var amplitudes = [0.0; lanes]
  for k in 0..lanes { amplitudes[k] = @amplitude + @slope * (places[k] - @from_m) }
  amplitudes
}

// How long a chord may be. The amplitude's second derivative is at most 2 * bend^2 times itself, so
// a chord of length h is out by at most (bend * h)^2 / 4 of it, which this makes 6.25 in 10^8.
inline fn straight_m(site: Site) -> F64 {
  echo_bend = tau / (site.fade_spacing_m * (1.0 - site.echo))
  bend = echo_bend + db_to_ln * site.absorption_db_per_m + 1.0 / site.depth_m
  0.000_5 / bend
}

const db_to_ln = F64(10.0).ln() / 10.0

// Works out amplitudes without the detour through decibels, for places that are in order.
simd fn estimate(site: Site, places: Row) -> Row {
  simd512.enable()
  var amplitudes = [0.0; lanes]
  if not can_estimate(site, places[lanes - 1]) {
    for k in 0..lanes { amplitudes[k] = amplitude(site, places[k]) }
    return amplitudes
  }

  depth_squared = site.depth_m * site.depth_m
  for k in 0..lanes {
    range_squared = depth_squared + places[k] * places[k]
    direct_db = site.snr_db - site.absorption_db_per_m * (range_squared.sqrt() - site.depth_m)
    direct_power = (db_to_ln * direct_db).exp() * (depth_squared / range_squared)
    cosine = (0.5 * (tau * places[k] / site.fade_spacing_m)).cos()
    echo_power = (1.0 - site.echo) * (1.0 - site.echo) + 4.0 * site.echo * cosine * cosine
    amplitudes[k] = (2.0 * direct_power * echo_power).sqrt()
  }

  amplitudes
}

// Within these limits, neither a chord's slope nor anything in `estimate` overflows, and `estimate`
// is right to a part in 10^8. Past them, rounding can make the two formulas differ by more.
inline fn can_estimate(site: Site, drifted_m: F64) -> Bool {
  site.snr_db <= 100.0
    and 1e-9 <= site.depth_m <= 1e9
    and 1e-100 <= site.fade_spacing_m
    and site.absorption_db_per_m * site.depth_m <= 1e6
    and drifted_m <= min(1e12, 1e6 * site.fade_spacing_m)
}
