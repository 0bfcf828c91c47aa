// Tops up a log of four million bits at each rate, on a link that's too weak for part 0 alone, and
// fails unless it comes back in time. Then it does so in whole bytes, starting with the parts that
// can leave the size open.

import random
import ../glacier { Bits, Confidence, Decoder, Gathering, Rate }
import ../ice { Channel, Site }

const log_size = 500_000
const max_parts = 12
const time_limit = 3s

fn top_up(rate: Rate, log: [u8]) {
  var channel = Channel.new(Site { snr_db: -1.0, echo: 0.0, drift_m_per_bit: 0.0 }, 1)
  var gathering = Gathering.new(rate), decoder = Decoder.new(), received = List<Confidence>()
  var slowest = 0s
  for number in 0..max_parts {
    start = Clock.monotonic()
    channel.transmit(glacier.encode_part(rate, log, number), edit received)
    gathering.add(number, received)
    is_returned = {
      if decoder.decode_gathering(gathering) != log { panic("a damaged log passed its checksum") }
      true
    } catch _ {
      false
    }

    slowest = max(slowest, Clock.monotonic() - start)
    if slowest > time_limit { panic("a part took too long") }
    if is_returned {
      if number == 0 { panic("the log needed no topping up") }
      Console.print("{rate.name}: came back at part {number}, in at most {slowest.ms()} ms a part")
      return
    }
  }

  panic("the log never came back")
}

fn top_up_padded(rate: Rate, log: [u8]) {
  var channel = Channel.new(Site { snr_db: 3.0, echo: 0.0, drift_m_per_bit: 0.0 }, 1)
  var gathering = Gathering.new(rate), decoder = Decoder.new(), received = List<Confidence>()
  var bit_count = 0
  start = Clock.monotonic()
  for number in 1..=6 {
    sent = glacier.encode_part(rate, log, number)
    bit_count += sent.size
    channel.transmit(Bits { ..sent, size: 8 * sent.bytes.size }, edit received)
    gathering.add_padded(number, received)
  }

  if decoder.decode_gathering(gathering) != log { panic("the padded log came back wrong") }
  if gathering.bit_count != bit_count { panic("the count of bits is wrong") }
  if Clock.monotonic() - start > 6 * time_limit { panic("the padded parts took too long") }
}

fn main() {
  log = random.new(2).bytes(log_size)
  for rate in Rate.all {
    top_up(rate, log)
    top_up_padded(rate, log)
  }
}
