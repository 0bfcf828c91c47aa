// Splits a frame's full code, which is what rate 1/2 sends, into the parts that top a report up.
// Part 0 is what a rate sends. The spare bits are the ones that it omits, or all of them at 1/2,
// and they go to parts 1 and 2 in turn. Sizes here are a frame's, and lengths.stet has a report's.

part proofs/positions

import ./bits { Bits }
import ./encoder
import ./model
import ./proofs/symbols
import ./rates { Rate }

// Part n + 3 is part n.
pub type PartNumber = Int where it >= 0

// Where the sent bits and the spare ones are, among the symbols of one period: x0, y0, x1, y1…
table offsets(rate: Rate, is_spare: Bool) -> [u8] {
  :one_half       | _     => [0, 1]
  :two_thirds     | false => [0, 1, 3]
  :two_thirds     | true  => [2]
  :three_quarters | false => [0, 1, 3, 4]
  :three_quarters | true  => [2, 5]
  :five_sixths    | false => [0, 1, 3, 4, 7, 8]
  :five_sixths    | true  => [2, 5, 6, 9]
  :seven_eighths  | false => [0, 1, 3, 5, 7, 8, 11, 12]
  :seven_eighths  | true  => [2, 4, 6, 9, 10, 13]
}

// Where one of a part's bits is in the full code.
pub inline fn position(rate: Rate, number: PartNumber, index: Size) -> Int {
  claim result == position_of(rate, number, index)

  is_spare = number % 3 != 0
  rank = if is_spare { 2 * index + number % 3 - 1 } else { index }
  in_period = offsets(rate, is_spare)
  rank / in_period.size * 2 * rate.period + in_period[rank % in_period.size]
}

// The number of bits in a part of a frame of this many bytes.
pub fn sent_count(rate: Rate, number: PartNumber, frame_size: Int) -> Int {
  require 0 <= frame_size <= 1 << 57
  claim result == model.part_size(rate, number, frame_size)

  proof count_is(rate, number, 8 * frame_size + 6)
  full = rates.sent_count(:one_half, frame_size)
  sent = rates.sent_count(rate, frame_size)
  spare = if rate is :one_half { full } else { full - sent }
  match number % 3 {
    0 => sent
    1 => spare.ceil_div(2)
    else => spare / 2
  }
}

pub fn encode(rate: Rate, number: PartNumber, frame: [u8]) -> Bits {
  claim result.size == sent_count(rate, number, frame.size)
  claim model.sends_part(rate, number, frame, result)

  if number % 3 == 0 {
    sent = encoder.encode(rate, frame)
    proof first_part_is_sent(rate, number, frame, sent)
    return sent
  }

  full = encoder.encode(:one_half, frame)
  size = sent_count(rate, number, frame.size)
  var bytes = List.filled(size.ceil_div(8), u8(0))
  for index in 0..size {
    invariant every k in 0..8 * bytes.size {
      model.bit_at(bytes, k) == (k < index and is_picked(rate, number, full.bytes, k))
    }

    proof position_is_inside(rate, number, index, model.full_size(frame.size))
    is_one = full.is_one(position(rate, number, index))
    bytes[index / 8] |= u8(is_one) << (7 - index % 8)
  }

  proof picked_part_is_sent(rate, number, frame, full, Bits { bytes, size })
  Bits { bytes, size }
}
