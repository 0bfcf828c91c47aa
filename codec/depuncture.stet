// Puts received bits back in their places among a frame's symbols.

import ./rates { Rate }
import ./soft { Confidence }

const lanes = 16

// Fills `symbols`, with zero (unknown) for each one that wasn't sent. `received` must have a
// confidence for each of the others.
pub simd fn restore(rate: Rate, received: [Confidence], edit symbols: [Confidence]) {
  claim never allocates

  // One shuffle handles as many whole patterns as fit in a vector.
  span = lanes.round_down(2 * rate.period)
  var sources = [u8(0); lanes], is_sent = [u8(0); lanes], sent_in_span = 0
  for k in 0..span {
    sources[k] = u8(sent_in_span)
    is_sent[k] = u8(Int(rates.is_sent(rate, k)))
    sent_in_span += is_sent[k]
  }

  var done: Size = 0, used: Size = 0
  while done + lanes <= symbols.size and used + lanes <= received.size {
    var window: [Confidence; lanes] = [0; lanes]
    for k in 0..lanes { window[k] = received[used + k] }
    for k in 0..lanes {
      confidence = window[sources[k] % lanes]
      symbols[done + k] = if is_sent[k] == 1 { confidence } else { 0 }
    }

    done += span
    used += sent_in_span
  }

  for position in done..symbols.size {
    if rates.is_sent(rate, position) {
      symbols[position] = received[used]
      used += 1
    } else {
      symbols[position] = 0
    }
  }
}
