// Sends long reports over a steady link, at the rates that `rate_for` chooses.

import random
import ../glacier { Confidence, Decoder, Rate }
import ../ice { Channel, Site }

// Sends `count` random reports of this size, and returns how many were refused.
fn losses(rate: Rate, snr_db: F64, size: Size, count: Int) -> Int {
  var channel = Channel.new(Site { snr_db, echo: 0.0, drift_m_per_bit: 0.0 }, 1)
  var rng = random.new(2), decoder = Decoder.new(), received = List<Confidence>(), lost = 0
  for _ in 0..count {
    report = rng.bytes(size)
    channel.transmit(glacier.encode(rate, report), edit received)
    decoded = decoder.decode(rate, received) catch _ {
      lost += 1
      continue
    }

    if decoded != report { panic("a damaged report passed its checksum") }
  }

  Console.print("{size} bytes, {rate.name}, {snr_db.to_fixed(2)} dB: lost {lost} of {count}")
  lost
}

// The weakest link on which a report of this size is given this rate, or a higher one. It's found
// by asking, so this shares no formula with `rate_for`.
fn weakest_link_db(rate: Rate, size: Size) -> F64 {
  var weak = -100.0, strong = 100.0
  for _ in 0..60 {
    middle = (weak + strong) / 2.0
    if Int(glacier.rate_for(middle, size)) >= Int(rate) { strong = middle } else { weak = middle }
  }

  strong
}

fn main() {
  if losses(glacier.rate_for(6.0, 500_000), 6.0, 500_000, 10) > 1 {
    panic("long logs are lost at 6 dB")
  }

  // One size is drawn from each factor of four, from 16 bytes to a megabyte. The lowest rate is
  // left out, since it's also given to links that are too weak for any.
  var rng = random.new(3)
  for power in 4..20 by 2 {
    for rate in Rate.all[1..] {
      size = rng.between(1 << power, 4 << power)
      count = (5_000_000 / size).clamp(10, 10_000)

      // One in 1,000 may be lost. Chance is allowed three standard deviations, and one report more.
      mean = F64(count) / 1000.0
      lost = losses(rate, weakest_link_db(rate, size), size, count)
      if F64(lost) > mean + 3.0 * mean.sqrt() + 1.0 {
        panic("a rate is chosen for a link that loses too many reports of that size")
      }
    }
  }
}
