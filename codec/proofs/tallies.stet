// Why a gathering's counts are exact and nothing overflows, and when its size is fixed.

part of gatherings

proof fn bits_add_up(rate: Rate, accepted: [Part], at: Int) {
  require at >= 0
  claim model.bits_before(rate, accepted, at + 1)
    == model.bits_before(rate, accepted, at) + model.times_heard(rate, accepted, at)

  if not accepted.is_empty() { bits_add_up(rate, accepted[..accepted.size - 1], at) }
}

proof fn bits_are_few(rate: Rate, accepted: [Part], end: Int) {
  require 0 <= end <= 1 << 48
  claim 0 <= model.bits_before(rate, accepted, end) <= accepted.size * (1 << 48)

  if accepted.last() is some(last) { bits_are_few(rate, accepted[..accepted.size - 1], end) }
}

// The size is fixed just when no other fits the accepted parts.
pub proof fn size_is_the_only_one_allowed(gathering: Gathering, size: Size) {
  claim (gathering.size == size) == every other: Size { gathering.allows(other) == (other == size) }
}
