// What the codec has to do, in the terms that its claims use. It's written from the standard, one
// bit at a time and with exact integers, and calls none of the package's code.
//
// Each step makes two symbols, x and y, and `which` is 0 for x and 1 for y.

import ./bits { Bits }
import ./rates { Rate }
import ./soft { Confidence }

// A bit of some bytes, highest first. Before and after them there are only zeros.
pub spec fn bit_at(bytes: [u8], index: Int) -> Bool {
  0 <= index < 8 * bytes.size and (bytes[index / 8] >> (7 - index % 8)) & 1 == 1
}

// The encoder's state after this many steps is its last six bits, with the newest lowest.
pub spec fn state_after(frame: [u8], steps: Int) -> Int {
  opaque

  claim 0 <= result < 64

  32 * Int(bit_at(frame, steps - 6))
    + 16 * Int(bit_at(frame, steps - 5))
    + 8 * Int(bit_at(frame, steps - 4))
    + 4 * Int(bit_at(frame, steps - 3))
    + 2 * Int(bit_at(frame, steps - 2))
    + Int(bit_at(frame, steps - 1))
}

// A step's register is the state before it, and then its own bit.
pub spec fn register_at(frame: [u8], step: Int) -> Int {
  2 * state_after(frame, step) + Int(bit_at(frame, step))
}

// The polynomials 171 and 133 (octal), as sums of a register's bits.
pub spec fn symbol(register: Int, which: Int) -> Bool {
  opaque

  shared = register + register / 4 + register / 8 + register / 64
  (shared + if which == 0 { register / 2 } else { register / 32 }) % 2 == 1
}

// DVB-S's puncturing patterns.
pub spec fn is_sent(rate: Rate, step: Int, which: Int) -> Bool {
  opaque

  match rate {
    :one_half => true
    :two_thirds => step % 2 == 0 or which == 1
    :three_quarters => step % 3 == 0 or (which == 1) == (step % 3 == 1)
    :five_sixths => step % 5 == 0 or (which == 1) == (step % 5 is 1 | 3)
    :seven_eighths => step % 7 == 0 or (which == 1) == (step % 7 is 1 | 2 | 3 | 5)
  }
}

// The number of symbols that a step sends.
pub spec fn sent_in(rate: Rate, step: Int) -> Int {
  Int(is_sent(rate, step, 0)) + Int(is_sent(rate, step, 1))
}

// The number of bits that are sent before this step.
pub spec fn sent_before(rate: Rate, step: Int) -> Int {
  opaque

  claim result >= 0

  if step <= 0 { 0 } else { sent_before(rate, step - 1) + sent_in(rate, step - 1) }
}

// Where a symbol is among the bits that are sent.
pub spec fn place(rate: Rate, step: Int, which: Int) -> Int {
  sent_before(rate, step) + Int(which == 1 and is_sent(rate, step, 0))
}

// The sent bits have the symbols of the frame's first steps.
pub spec fn is_encoded(rate: Rate, frame: [u8], sent: [u8], steps: Int) -> Bool {
  every step in 0..steps { is_step_encoded(rate, frame, sent, step) }
}

pub spec fn is_step_encoded(rate: Rate, frame: [u8], sent: [u8], step: Int) -> Bool {
  every which in 0..2 {
    if is_sent(rate, step, which) {
      bit_at(sent, place(rate, step, which)) == symbol(register_at(frame, step), which)
    }
  }
}

// These are all the bits for a frame and the six zeros after it.
pub spec fn sends(rate: Rate, frame: [u8], sent: Bits) -> Bool {
  steps = 8 * frame.size + 6
  sent.size == sent_before(rate, steps) and is_encoded(rate, frame, sent.bytes, steps)
}

// What the receiver believes about a symbol. It knows nothing of one that wasn't sent.
pub spec fn heard(rate: Rate, received: [Confidence], step: Int, which: Int) -> Int {
  claim -15 <= result <= 15

  at = place(rate, step, which)
  if is_sent(rate, step, which) and at < received.size { received[at] } else { 0 }
}

// A path pays the receiver's confidence in each symbol that it contradicts.
pub spec fn penalty(is_one: Bool, confidence: Int) -> Int {
  max(if is_one { -confidence } else { confidence }, 0)
}

pub spec fn step_cost(rate: Rate, received: [Confidence], step: Int, register: Int) -> Int {
  opaque

  claim 0 <= result <= 15 * sent_in(rate, step)

  penalty(symbol(register, 0), heard(rate, received, step, 0))
    + penalty(symbol(register, 1), heard(rate, received, step, 1))
}

// What a frame's path pays in its first steps.
pub spec fn path_cost(rate: Rate, received: [Confidence], frame: [u8], steps: Int) -> Int {
  claim result >= 0

  if steps <= 0 { return 0 }
  path_cost(rate, received, frame, steps - 1)
    + step_cost(rate, received, steps - 1, register_at(frame, steps - 1))
}

// What it pays in all, with the six zeros after it. Lower is better.
pub spec fn score(rate: Rate, received: [Confidence], frame: [u8]) -> Int {
  path_cost(rate, received, frame, 8 * frame.size + 6)
}

// The receiver leans the right way, however faintly, on each symbol that this step sends.
pub spec fn is_step_clean(rate: Rate, received: [Confidence], step: Int, register: Int) -> Bool {
  every which in 0..2 {
    confidence = heard(rate, received, step, which)
    if is_sent(rate, step, which) {
      confidence != 0 and (confidence > 0) == symbol(register, which)
    }
  }
}

pub spec fn is_clean(rate: Rate, received: [Confidence], frame: [u8]) -> Bool {
  every step in 0..8 * frame.size + 6 {
    is_step_clean(rate, received, step, register_at(frame, step))
  }
}

// Something is heard of this step, and nothing that's heard of it is wrong.
pub spec fn is_step_evident(rate: Rate, received: [Confidence], step: Int, register: Int) -> Bool {
  (heard(rate, received, step, 0) != 0 or heard(rate, received, step, 1) != 0)
    and step_cost(rate, received, step, register) == 0
}

pub spec fn is_evident(rate: Rate, received: [Confidence], frame: [u8]) -> Bool {
  every step in 0..8 * frame.size + 6 {
    is_step_evident(rate, received, step, register_at(frame, step))
  }
}

// The plain Viterbi decoder's metric: the least that a path pays to be in this state after this
// many steps. It starts in state 0, so for six steps the bit that leaves the state can only be 0.
pub spec fn metric(rate: Rate, received: [Confidence], steps: Int, state: Int) -> Int {
  opaque

  claim 0 <= result <= 30 * max(steps, 0)

  if steps <= 0 { return 0 }
  by_zero =
    metric(rate, received, steps - 1, state / 2) + step_cost(rate, received, steps - 1, state)
  by_one = metric(rate, received, steps - 1, state / 2 + 32)
    + step_cost(rate, received, steps - 1, state + 64)
  if steps <= 6 { by_zero } else { min(by_zero, by_one) }
}

// The state before this one on its cheapest path. A tie goes to the one whose oldest bit is 1.
pub spec fn came_from(rate: Rate, received: [Confidence], steps: Int, state: Int) -> Int {
  opaque

  claim result == state / 2 or (steps > 6 and result == state / 2 + 32)

  by_zero =
    metric(rate, received, steps - 1, state / 2) + step_cost(rate, received, steps - 1, state)
  by_one = metric(rate, received, steps - 1, state / 2 + 32)
    + step_cost(rate, received, steps - 1, state + 64)
  if steps > 6 and by_one <= by_zero { state / 2 + 32 } else { state / 2 }
}

// Follows the cheapest path to a state back to where it was after `earlier` steps.
pub spec fn traced(
  rate: Rate,
  received: [Confidence],
  steps: Int,
  state: Int,
  earlier: Int,
) -> Int {
  opaque

  claim if 0 <= state < 64 { 0 <= result < 64 }
  decreases max(steps - earlier, 0)

  if steps <= earlier { return state }
  traced(rate, received, steps - 1, came_from(rate, received, steps, state), earlier)
}

// The byte of the frame that's on that path, and whose last bit is taken in step `end - 1`.
pub spec fn traced_byte(
  rate: Rate,
  received: [Confidence],
  steps: Int,
  state: Int,
  end: Int,
) -> Int {
  4 * traced(rate, received, steps, state, end - 2) + traced(rate, received, steps, state, end) % 4
}

// This is the frame that the plain decoder finds, on the cheapest path that ends in state 0.
pub spec fn is_decoded(rate: Rate, received: [Confidence], frame: [u8]) -> Bool {
  every index in 0..frame.size {
    frame[index] == traced_byte(rate, received, 8 * frame.size + 6, 0, 8 * index + 8)
  }
}

// The receiver leans the right way, however faintly, on every bit.
pub spec fn is_noiseless(sent: Bits, received: [Confidence]) -> Bool {
  received.size == sent.size and every index in 0..sent.size {
    received[index] != 0 and (received[index] > 0) == bit_at(sent.bytes, index)
  }
}

pub spec fn is_silent(received: [Confidence]) -> Bool {
  every confidence in received { confidence == 0 }
}

// The sum of the receiver's confidences against the first `count` of these bits.
pub spec fn misfit(sent: Bits, received: [Confidence], count: Int) -> Int {
  if not 0 < count <= received.size { return 0 }
  misfit(sent, received, count - 1) + penalty(bit_at(sent.bytes, count - 1), received[count - 1])
}

// The full code has all of a frame's symbols, and a position counts them: x0, y0, x1, y1…
pub spec fn full_size(frame_size: Int) -> Int { 2 * (8 * frame_size + 6) }

pub spec fn full_bit(frame: [u8], position: Int) -> Bool {
  symbol(register_at(frame, position / 2), position % 2)
}

// The spare bits are the ones that a rate omits, or all of them at the rate that omits none.
pub spec fn is_spare(rate: Rate, position: Int) -> Bool {
  rate is :one_half or not is_sent(rate, position / 2, position % 2)
}

pub spec fn spares_before(rate: Rate, position: Int) -> Int {
  opaque

  if position <= 0 { return 0 }
  spares_before(rate, position - 1) + Int(is_spare(rate, position - 1))
}

// Part 0 has what the rate sends, part 1 the first, third, fifth… spare bit, and part 2 the others.
pub spec fn is_in_part(rate: Rate, number: Int, position: Int) -> Bool {
  opaque

  match number % 3 {
    0 => is_sent(rate, position / 2, position % 2)
    1 => is_spare(rate, position) and spares_before(rate, position) % 2 == 0
    else => is_spare(rate, position) and spares_before(rate, position) % 2 == 1
  }
}

// The number of a part's bits that come before this position.
pub spec fn place_in_part(rate: Rate, number: Int, position: Int) -> Int {
  opaque

  claim result >= 0

  if position <= 0 { return 0 }
  place_in_part(rate, number, position - 1) + Int(is_in_part(rate, number, position - 1))
}

pub spec fn part_size(rate: Rate, number: Int, frame_size: Int) -> Int {
  place_in_part(rate, number, full_size(frame_size))
}

// These are all the bits of one of a frame's parts.
pub spec fn sends_part(rate: Rate, number: Int, frame: [u8], sent: Bits) -> Bool {
  sent.size == part_size(rate, number, frame.size) and every position in 0..full_size(frame.size) {
    if is_in_part(rate, number, position) {
      bit_at(sent.bytes, place_in_part(rate, number, position)) == full_bit(frame, position)
    }
  }
}

// A report's frame has four more bytes than it does. These two take the report's size.
pub spec fn report_full_size(size: Int) -> Int { full_size(size + 4) }

pub spec fn report_part_size(rate: Rate, number: Int, size: Int) -> Int {
  part_size(rate, number, size + 4)
}

// This length is that many bits, and then the fewest more that make a multiple of 8.
pub spec fn pads(length: Int, bit_count: Int) -> Bool {
  length % 8 == 0 and 0 <= length - bit_count <= 7
}

pub spec data Part { number: Int, received: List<Confidence>, is_padded: Bool = false }

// A report of this size gives the part the length that was heard.
pub spec fn has_length(rate: Rate, part: Part, size: Int) -> Bool {
  bit_count = report_part_size(rate, part.number, size)
  if part.is_padded { pads(part.received.size, bit_count) } else { part.received.size == bit_count }
}

// The number of the parts' bits that come before this position.
pub spec fn bits_before(rate: Rate, parts: [Part], position: Int) -> Int {
  parts.sum(part => place_in_part(rate, part.number, position))
}

pub spec fn times_heard(rate: Rate, parts: [Part], position: Int) -> Int {
  parts.count(part => is_in_part(rate, part.number, position))
}

// What a part says about a bit of the full code.
pub spec fn heard_in(rate: Rate, part: Part, position: Int) -> Int {
  claim -15 <= result <= 15

  at = place_in_part(rate, part.number, position)
  if is_in_part(rate, part.number, position) and at < part.received.size {
    part.received[at]
  } else {
    0
  }
}

pub spec fn total_heard(rate: Rate, parts: [Part], position: Int) -> Int {
  parts.sum(part => heard_in(rate, part, position))
}

pub spec fn limited(sum: Int) -> Int { max(-15, min(sum, 15)) }

// Each bit of the full code has the exact sum of what was heard of it, and only that is limited.
pub spec fn is_gathered(rate: Rate, parts: [Part], full: [Confidence]) -> Bool {
  every position in 0..full.size {
    full[position] == limited(total_heard(rate, parts, position))
  }
}
