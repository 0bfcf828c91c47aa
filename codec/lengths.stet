// Converts between a report's size, in bytes, and the lengths of its parts, in bits. Every size
// here is a report's, and not a frame's, so callers needn't allow for the checksum.

import ./code
import ./frames
import ./model
import ./parts { PartNumber }
import ./rates { Rate }

// The number of bits in a report's full code.
pub fn of_full_code(size: Size) -> Int {
  claim result == model.report_full_size(size)

  rates.sent_count(:one_half, size + frames.checksum_size)
}

// The number of bits in one of a report's parts.
pub fn of_part(rate: Rate, number: PartNumber, size: Size) -> Int {
  claim result == model.report_part_size(rate, number, size)

  parts.sent_count(rate, number, size + frames.checksum_size)
}

// Every size from `least` to `most`.
pub data Sizes { least: Size, most: Size } where least <= most

// This is a spec function so that a caller's proofs needn't assume that it returns.
pub spec fn Sizes.count(self) -> Int { @most - @least + 1 }

// The sizes that are in both, if there are any.
pub fn Sizes.overlap(self, other: Sizes) -> Sizes? {
  (least, most) = (max(@least, other.least), min(@most, other.most))
  if least <= most { Sizes { least, most } } else { none }
}

// Each byte of a report adds at least 2 bits to a part, so this many sizes can share a padded
// length.
pub const max_fitting_sizes = 4

// The sizes whose part has this length, if there are any. A padded length is in whole bytes, and
// fits several sizes if the part grows by less than 8 bits for each byte of the report.
pub fn fitting_sizes(rate: Rate, number: PartNumber, length: Size, is_padded: Bool) -> Sizes? {
  claim every size: Size {
    bit_count = model.report_part_size(rate, number, size)
    (if is_padded { model.pads(length, bit_count) } else { length == bit_count })
      == (result is some(sizes) and sizes.least <= size <= sizes.most)
  } by {
    parts.count_is(rate, number, 8 * (size + frames.checksum_size) + 6)
  }

  claim if result is some(sizes) {
    may_be_several = is_padded and number % 3 != 0 and rate is not :one_half
    sizes.count() <= if may_be_several { max_fitting_sizes } else { 1 }
  }

  if length == 0 or (is_padded and length % 8 != 0) { return none }
  too_short = length - if is_padded { 8 } else { 1 }
  (least, most) = (sizes_within(rate, number, too_short), sizes_within(rate, number, length) - 1)
  if least <= most { Sizes { least, most } } else { none }
}

// The number of sizes, from 0 up, whose part has at most this many bits.
fn sizes_within(rate: Rate, number: PartNumber, bit_count: Size) -> Int {
  claim 0 <= result <= bit_count
  claim every size: Int {
    if size >= 0 {
      (size < result) == (model.report_part_size(rate, number, size) <= bit_count)
    }
  } by {
    if size >= 0 {
      parts.comes_after(rate, number, bit_count, model.report_full_size(size))
    }
  }

  // Their frames end before the bit that would come next.
  steps = parts.position(rate, number, bit_count) / 2
  largest_frame = (steps - code.memory).floor_div(8)
  max(largest_frame - frames.checksum_size + 1, 0)
}

// Part 0 is as long as what the rate sends.
pub proof fn first_part_is_counted(rate: Rate) {
  claim every size: Size {
    model.report_part_size(rate, 0, size) == rates.sent_count(rate, size + frames.checksum_size)
  } by {
    parts.count_is(rate, 0, 8 * (size + frames.checksum_size) + 6)
  }
}
