// Measures how many 64-byte reports each rate loses on a steady link, at each signal-to-noise
// ratio.

import random
import ../glacier { Confidence, Decoder, Rate }
import ../ice { Channel, Site }

const report_size = 64
const report_count = 10_000

fn lost_percent(rate: Rate, snr_db: F64) -> F64 {
  var channel = Channel.new(Site { snr_db, echo: 0.0, drift_m_per_bit: 0.0 }, 1)
  var rng = random.new(2), decoder = Decoder.new(), received = List<Confidence>(), lost = 0
  for _ in 0..report_count {
    report = rng.bytes(report_size)
    channel.transmit(glacier.encode(rate, report), edit received)
    decoded = decoder.decode(rate, received) catch _ {
      lost += 1
      continue
    }

    if decoded != report { panic("a damaged report passed its checksum") }
  }

  100.0 * F64(lost) / F64(report_count)
}

fn main() {
  Console.print("Es/N0 dB" + Rate.all.map(rate => rate.name.pad_start(16)).join(""))
  for half_db in -4..=13 {
    snr_db = F64(half_db) / 2.0
    cells = Rate.all.map(rate => "{lost_percent(rate, snr_db).to_fixed(2)}%".pad_start(16))
    Console.print(snr_db.to_fixed(1).pad_start(8) + cells.join(""))
  }
}
