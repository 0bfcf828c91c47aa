// Why the tallies of what may be padding give exact sums and counts, and when the size is fixed.

part of gatherings

// The number of bits that were heard from `start` up to `end`.
spec fn count_between(unsure: [Tally; max_unsure], start: Int, end: Int) -> Int {
  decreases max(end - start, 0)

  if end <= start or start < 0 { return 0 }
  count_between(unsure, start, end - 1) + unsure[(end - 1) % max_unsure].count
}

proof fn counts_add_up(
  rate: Rate,
  accepted: [Part],
  unsure: [Tally; max_unsure],
  start: Int,
  end: Int,
) {
  require 0 <= start <= end
  require every at in start..end {
    unsure[at % max_unsure].count == model.times_heard(rate, accepted, at)
  }

  claim model.bits_before(rate, accepted, end)
    == model.bits_before(rate, accepted, start) + count_between(unsure, start, end)
  decreases end - start

  if start < end { counts_add_up(rate, accepted, unsure, start, end - 1) }
}

proof fn totals_are_small(rate: Rate, accepted: [Part]) {
  claim every at: Int {
    model.total_heard(rate, accepted, at).abs() <= max_confidence * accepted.size
  }
}

proof fn bits_are_few(rate: Rate, accepted: [Part], end: Int) {
  require 0 <= end <= 1 << 48
  claim 0 <= model.bits_before(rate, accepted, end) <= accepted.size * (1 << 48)

  if accepted.last() is some(last) { bits_are_few(rate, accepted[..accepted.size - 1], end) }
}

// The size is fixed just when no other fits the accepted parts.
pub proof fn size_is_the_only_one_allowed(gathering: Gathering, size: Size) {
  claim (gathering.size == size) == every other: Size { gathering.allows(other) == (other == size) }
}
