// Sends long reports over a steady link, at the rates that `rate_for` chooses.

import random
import ../glacier { Confidence, Decoder, Rate }
import ../ice { Channel, Site }

// Sends `count` random reports of this size, and returns how many were refused.
fn losses(rate: Rate, snr_db: F64, size: Size, count: Int) -> Int {
  var channel = Channel.new(Site { snr_db, echo: 0.0, drift_m_per_bit: 0.0 }, 1)
  var rng = random.new(2), decoder = Decoder.new(), received = List<Confidence>(), lost = 0
  for _ in 0..count {
    report = rng.bytes(size)
    channel.transmit(glacier.encode(rate, report), edit received)
    decoded = decoder.decode(rate, received) catch _ {
      lost += 1
      continue
    }

    if decoded != report { panic("a damaged report passed its checksum") }
  }

  Console.print("{size} bytes, {rate.name}, {snr_db.to_fixed(2)} dB: lost {lost} of {count}")
  lost
}

fn main() {
  if losses(glacier.rate_for(6.0), 6.0, 500_000, 10) > 1 { panic("long logs are lost at 6 dB") }
}
