// Compares topping a refused report up with sending it all again, as a probe drifts through two
// fades. Both ways send the same reports from the same places, and may transmit as often.

import random
import ../glacier { Confidence, Decoder, Gathering, Rate }
import ../ice { Channel, Site }

const rate = Rate.seven_eighths
const report_size = 64
const report_count = 1000
const max_transmissions = 6

// The probe only drifts between reports, so sending more bits doesn't change the next one's link.
const site = Site { snr_db: 3.0, drift_m_per_bit: 0.0 }
const drift_m_per_report = 0.024

type Remedy = resend | top_up

type Link {
  channel: Channel = Channel.new(site, 1),
  gathering: Gathering = Gathering.new(rate),
  decoder: Decoder = Decoder.new(),
  received: List<Confidence> = [],
  bits_sent: Int = 0,
}

// Returns false if the report is still refused after the last transmission.
fn Link.deliver(edit self, report: [u8], remedy: Remedy) -> Bool {
  @gathering.reset(rate)
  for number in 0..max_transmissions {
    sent = match remedy {
      :resend => glacier.encode(rate, report)
      :top_up => glacier.encode_part(rate, report, number)
    }

    @channel.transmit(sent, edit @received)
    @bits_sent += sent.size
    if remedy is :top_up { @gathering.add(number, @received) }
    decoded = {
      match remedy {
        :resend => @decoder.decode(rate, @received)
        :top_up => @decoder.decode_gathering(@gathering)
      }
    } catch _ {
      continue
    }

    if decoded != report { panic("a damaged report passed its checksum") }
    return true
  }

  false
}

fn main() {
  for remedy in Remedy.all {
    var link = Link {}, rng = random.new(2), delivered = 0
    for _ in 0..report_count {
      delivered += Int(link.deliver(rng.bytes(report_size), remedy))
      link.channel.drift(drift_m_per_report)
    }

    Console.print(
      "{remedy.name}: delivered {delivered} of {report_count} reports, "
        + "and sent {link.bits_sent.with_commas()} bits"
    )
  }
}
