// The slow and obvious version of the link, which works out every sample exactly. A channel has to
// give just the same confidences.

import math { tau }
import random
import ../glacier { Bits, Confidence }
import ../ice { Site }

pub data Link { site: Site, drifted_m: F64, rng: random.Rng }

pub fn Link.new(site: Site, seed: Int) -> Link {
  Link { site, drifted_m: 0.0, rng: random.new(seed) }
}

pub fn Link.snr_db(self) -> F64 {
  range_m = @site.depth_m.hypot(@drifted_m)
  spreading_db = 20.0 * (range_m / @site.depth_m).log10()
  absorption_db = @site.absorption_db_per_m * (range_m - @site.depth_m)
  phase = tau * @drifted_m / @site.fade_spacing_m
  echo_db = 20.0 * (1.0 + @site.echo * phase.cos()).hypot(@site.echo * phase.sin()).log10()
  @site.snr_db - spreading_db - absorption_db + echo_db
}

pub fn Link.transmit(edit self, sent: Bits) -> List<Confidence> {
  var received = List<Confidence>()
  for start in 0..sent.size by 64 {
    end = min(start + 64, sent.size)
    amplitude = (2.0 * F64(10.0).pow(@snr_db() / 10.0)).sqrt()
    for index in start..end {
      sign = F64(2 * Int(sent.is_one(index)) - 1)
      sample = sign * amplitude + @rng.normal()
      received.push(glacier.confidence(2.0 * amplitude * sample))
    }

    @drifted_m += F64(end - start) * @site.drift_m_per_bit
  }

  received
}
