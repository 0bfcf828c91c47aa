// Tops up a log of four million bits at each rate, on a link that's too weak for part 0 alone, and
// fails unless it comes back in time.

import random
import ../glacier { Confidence, Decoder, Gathering, Rate }
import ../ice { Channel, Site }

const log_size = 500_000
const max_parts = 12
const time_limit = 3s

fn top_up(rate: Rate, log: [u8]) {
  var channel = Channel.new(Site { snr_db: -1.0, echo: 0.0, drift_m_per_bit: 0.0 }, 1)
  var gathering = Gathering.new(rate), decoder = Decoder.new(), received = List<Confidence>()
  var slowest = 0s
  for number in 0..max_parts {
    start = Clock.monotonic()
    channel.transmit(glacier.encode_part(rate, log, number), edit received)
    gathering.add(number, received)
    is_returned = {
      if decoder.decode_gathering(gathering) != log { panic("a damaged log passed its checksum") }
      true
    } catch _ {
      false
    }

    slowest = max(slowest, Clock.monotonic() - start)
    if slowest > time_limit { panic("a part took too long") }
    if is_returned {
      if number == 0 { panic("the log needed no topping up") }
      Console.print("{rate.name}: came back at part {number}, in at most {slowest.ms()} ms a part")
      return
    }
  }

  panic("the log never came back")
}

fn main() {
  log = random.new(2).bytes(log_size)
  for rate in Rate.all { top_up(rate, log) }
}
