// Splits a frame's full code, which is what rate 1/2 sends, into the parts that top a report up.
// Part 0 is what a rate sends. The spare bits are the ones that it omits, or all of them at 1/2,
// and they go to parts 1 and 2 in turn.

part proofs/positions

import ./bits { Bits }
import ./code
import ./encoder
import ./frames
import ./model
import ./proofs/symbols
import ./rates { Rate }

// Part n + 3 is part n.
pub type PartNumber = Int where it >= 0

// Where the sent bits and the spare ones are, among the symbols of one period: x0, y0, x1, y1…
table offsets(rate: Rate, is_spare: Bool) -> [u8] {
  :one_half       | _     => [0, 1]
  :two_thirds     | false => [0, 1, 3]
  :two_thirds     | true  => [2]
  :three_quarters | false => [0, 1, 3, 4]
  :three_quarters | true  => [2, 5]
  :five_sixths    | false => [0, 1, 3, 4, 7, 8]
  :five_sixths    | true  => [2, 5, 6, 9]
  :seven_eighths  | false => [0, 1, 3, 5, 7, 8, 11, 12]
  :seven_eighths  | true  => [2, 4, 6, 9, 10, 13]
}

// Where one of a part's bits is in the full code.
pub inline fn position(rate: Rate, number: PartNumber, index: Size) -> Int {
  claim result == position_of(rate, number, index)

  is_spare = number % 3 != 0
  rank = if is_spare { 2 * index + number % 3 - 1 } else { index }
  in_period = offsets(rate, is_spare)
  rank / in_period.size * 2 * rate.period + in_period[rank % in_period.size]
}

// The number of bits in a part of a frame of this many bytes.
pub fn sent_count(rate: Rate, number: PartNumber, frame_size: Int) -> Int {
  require 0 <= frame_size <= 1 << 57
  claim result == model.part_size(rate, number, frame_size)

  proof count_is(rate, number, 8 * frame_size + 6)
  full = rates.sent_count(:one_half, frame_size)
  sent = rates.sent_count(rate, frame_size)
  spare = if rate is :one_half { full } else { full - sent }
  match number % 3 {
    0 => sent
    1 => spare.ceil_div(2)
    else => spare / 2
  }
}

// The size of the frame whose part has this many bits, if there is one.
pub fn frame_size(rate: Rate, number: PartNumber, bit_count: Size) -> Size? {
  claim if result is some(size) { model.part_size(rate, number, size) == bit_count }
  claim every size: Int {
    if size >= 0 and model.part_size(rate, number, size) == bit_count { result == size }
  } by {
    if size >= 0 { count_is(rate, number, 8 * size + 6) }
  }

  // One more bit would be past the frame's last step, but by less than a byte's steps.
  steps = position(rate, number, bit_count) / 2
  size = try Size.of((steps - code.memory) / 8)
  if sent_count(rate, number, size) == bit_count { size } else { none }
}

// The number of frame sizes, from 0 up, whose part has at most this many bits.
fn frames_within(rate: Rate, number: PartNumber, bit_count: Size) -> Int {
  claim 0 <= result <= bit_count + 4
  claim every size: Int {
    if size >= 0 {
      (size < result) == (model.part_size(rate, number, size) <= bit_count)
    }
  } by {
    if size >= 0 { comes_after(rate, number, bit_count, model.full_size(size)) }
  }

  // Those frames end before the bit that would come next.
  steps = position(rate, number, bit_count) / 2
  (steps - code.memory + 8) / 8
}

// Every size of a report from `least` to `most`, in bytes.
pub data Sizes { least: Size, most: Size } where least <= most

// The sizes of the reports whose part has this many bits once it's padded to whole bytes, if there
// are any. There can be several if the part grows by less than 8 bits for each byte of the report.
pub fn padded_sizes(rate: Rate, number: PartNumber, length: Size) -> Sizes? {
  claim every size: Size {
    model.pads(length, model.part_size(rate, number, size + frames.checksum_size))
      == (result is some(sizes) and sizes.least <= size <= sizes.most)
  } by {
    count_is(rate, number, 8 * (size + frames.checksum_size) + 6)
  }

  claim if result is some(sizes) {
    sizes.most - sizes.least <= if number % 3 == 0 or rate is :one_half { 0 } else { 3 }
  }

  if length == 0 or length % 8 != 0 { return none }
  least = max(frames_within(rate, number, length - 8) - frames.checksum_size, 0)
  most = frames_within(rate, number, length) - 1 - frames.checksum_size
  if least <= most { Sizes { least, most } } else { none }
}

pub fn encode(rate: Rate, number: PartNumber, frame: [u8]) -> Bits {
  claim result.size == sent_count(rate, number, frame.size)
  claim model.sends_part(rate, number, frame, result)

  if number % 3 == 0 {
    sent = encoder.encode(rate, frame)
    proof first_part_is_sent(rate, number, frame, sent)
    return sent
  }

  full = encoder.encode(:one_half, frame)
  size = sent_count(rate, number, frame.size)
  var bytes = List.filled(size.ceil_div(8), u8(0))
  for index in 0..size {
    invariant every k in 0..8 * bytes.size {
      model.bit_at(bytes, k) == (k < index and is_picked(rate, number, full.bytes, k))
    }

    proof position_is_inside(rate, number, index, model.full_size(frame.size))
    is_one = full.is_one(position(rate, number, index))
    bytes[index / 8] |= u8(is_one) << (7 - index % 8)
  }

  proof picked_part_is_sent(rate, number, frame, full, Bits { bytes, size })
  Bits { bytes, size }
}
