// Times four million bits through each rate over a fading link, as one long report and as many
// short ones, and fails unless they all come back in time.

import random
import ../glacier { Confidence, Decoder, Rate }
import ../ice { Channel, Site }

const total_bytes = 500_000
const time_limit = 3s

// The signal swings between about 7 dB and 12 dB several times in each run.
const site = Site { snr_db: 10.0, echo: 0.3, fade_spacing_m: 2.0, drift_m_per_bit: 0.000_001 }

fn time_reports(edit decoder: Decoder, rate: Rate, report_size: Size) {
  var channel = Channel.new(site, 1), rng = random.new(2), received = List<Confidence>()
  var encoding = 0s, decoding = 0s, wrong_bits = 0
  for _ in 0..total_bytes / report_size {
    report = rng.bytes(report_size)
    encode_start = Clock.monotonic()
    sent = glacier.encode(rate, report)
    encoding += Clock.monotonic() - encode_start

    channel.transmit(sent, edit received)
    for index, confidence in received {
      wrong_bits += Int(confidence != 0 and (confidence > 0) != sent.is_one(index))
    }

    decode_start = Clock.monotonic()
    decoded = decoder.decode(rate, received)
    decoding += Clock.monotonic() - decode_start
    if decoded != report { panic("a damaged report passed its checksum") }
  }

  Console.print(
    "{rate.name.pad_end(14)} {report_size.text().pad_start(6)}-byte reports: "
      + "encoded in {encoding.ms()} ms, decoded in {decoding.ms()} ms, {wrong_bits} bits corrected"
  )
  if decoding > time_limit { panic("decoding took too long") }
}

fn main() {
  var decoder = Decoder.new()
  for report_size in [total_bytes, 50] {
    for rate in Rate.all { time_reports(edit decoder, rate, report_size) }
  }
}
