// Why what's heard of the padding doesn't matter.

import ../frames
import ../gatherings { Gathering }
import ../model { Part }
import ../parts
import ../rates { Rate }

// Both accepted the same parts of a report of this size, and heard the same of each bit that was
// sent for it. Only what came after those bits may differ.
pub spec fn have_same_bits(a: Gathering, b: Gathering, size: Int) -> Bool {
  a.rate == b.rate
    and a.allows(size)
    and b.allows(size)
    and are_same_before(a.rate, a.accepted, b.accepted, model.report_full_size(size))
}

spec fn are_same_before(rate: Rate, a: [Part], b: [Part], end: Int) -> Bool {
  a.size == b.size and every k in 0..a.size { is_same_before(rate, a[k], b[k], end) }
}

spec fn is_same_before(rate: Rate, a: Part, b: Part, end: Int) -> Bool {
  a.number == b.number and every index in 0..model.place_in_part(rate, a.number, end) {
    a.received.get(index) == b.received.get(index)
  }
}

pub spec fn have_same_lengths(a: Gathering, b: Gathering) -> Bool {
  a.accepted.size == b.accepted.size and every k in 0..a.accepted.size {
    a.accepted[k].number == b.accepted[k].number
      and a.accepted[k].is_padded == b.accepted[k].is_padded
      and a.accepted[k].received.size == b.accepted[k].received.size
  }
}

pub proof fn exact_part_fixes_size(gathering: Gathering, size: Size) {
  require gathering.part_count > 0 and not gathering.accepted[0].is_padded, gathering.allows(size)
  claim gathering.size == size

  first = gathering.accepted[0]
  parts.count_is(gathering.rate, first.number, 8 * (size + frames.checksum_size) + 6)
  prove every other: Size {
    if gathering.allows(other) { other == size }
  } by {
    parts.count_is(gathering.rate, first.number, 8 * (other + frames.checksum_size) + 6)
  }
}

proof fn totals_match(rate: Rate, a: [Part], b: [Part], at: Int, end: Int) {
  require 0 <= at <= end, are_same_before(rate, a, b, end)

  claim model.bits_before(rate, a, at) == model.bits_before(rate, b, at)
  claim if at < end {
    model.total_heard(rate, a, at) == model.total_heard(rate, b, at)
  }

  if not a.is_empty() {
    last = a.size - 1
    totals_match(rate, a[..last], b[..last], at, end)
    parts.place_grows(rate, a[last].number, at, end)
  }
}

// The sums only cover the least size that fits, so they end before any other size's padding starts.
pub proof fn sums_match(a: Gathering, b: Gathering, size: Size) {
  require have_same_bits(a, b, size), a.confidences.size == b.confidences.size
  claim a.confidences == b.confidences and a.bit_count == b.bit_count

  end = model.report_full_size(size)
  prove every at in 0..a.confidences.size { a.confidences[at] == b.confidences[at] } by {
    totals_match(a.rate, a.accepted, b.accepted, at, end)
  }
}
