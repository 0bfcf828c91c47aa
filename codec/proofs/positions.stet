// Why the table of offsets gives the model's parts.

part of parts

// What `position` gives, for any index.
pub spec fn position_of(rate: Rate, number: Int, index: Int) -> Int {
  opaque

  if number % 3 == 0 {
    nth(rate, false, index)
  } else {
    nth(rate, true, 2 * index + number % 3 - 1)
  }
}

// The position of the sent or spare bit that has `rank` others before it.
spec fn nth(rate: Rate, is_spare: Bool, rank: Int) -> Int {
  opaque

  if rank < 0 { return 0 }
  in_period = offsets(rate, is_spare)
  rank / in_period.size * 2 * rate.period + in_period[rank % in_period.size]
}

proof fn spares_are_the_rest(rate: Rate, at: Int) {
  require at >= 0
  claim model.spares_before(rate, at)
    == if rate is :one_half { at } else { at - model.place(rate, at / 2, at % 2) }

  if at > 0 { spares_are_the_rest(rate, at - 1) }
}

pub proof fn place_is(rate: Rate, number: Int, at: Int) {
  require at >= 0
  claim model.spares_before(rate, at) >= 0
  claim model.place_in_part(rate, number, at) == match number % 3 {
    0 => model.place(rate, at / 2, at % 2)
    1 => (model.spares_before(rate, at) + 1) / 2
    else => model.spares_before(rate, at) / 2
  }

  if at > 0 { place_is(rate, number, at - 1) }
}

pub proof fn count_is(rate: Rate, number: Int, steps: Int) {
  spec sent = steps + (steps + rate.period - 1) / rate.period
  spec spare = if rate is :one_half { 2 * steps } else { 2 * steps - sent }

  require steps >= 0

  claim model.place_in_part(rate, number, 2 * steps) == match number % 3 {
    0 => sent
    1 => (spare + 1) / 2
    else => spare / 2
  }

  place_is(rate, number, 2 * steps)
  spares_are_the_rest(rate, 2 * steps)
  symbols.count_is(rate, steps)
}

proof fn nth_is_sent(rate: Rate, rank: Int) {
  spec at = nth(rate, false, rank)

  require rank >= 0

  claim at >= 0 and model.is_sent(rate, at / 2, at % 2)
  claim model.place(rate, at / 2, at % 2) == rank

  symbols.count_is(rate, at / 2)
}

proof fn nth_is_spare(rate: Rate, rank: Int) {
  spec at = nth(rate, true, rank)

  require rank >= 0

  claim at >= 0 and model.is_spare(rate, at)
  claim model.spares_before(rate, at) == rank

  symbols.count_is(rate, at / 2)
  spares_are_the_rest(rate, at)
}

// A part has the bit at that position, and it's the one with that index.
proof fn position_has_place(rate: Rate, number: PartNumber, index: Int) {
  spec at = position_of(rate, number, index)

  require index >= 0

  claim at >= 0 and model.is_in_part(rate, number, at)
  claim model.place_in_part(rate, number, at) == index

  if number % 3 == 0 {
    nth_is_sent(rate, index)
  } else {
    nth_is_spare(rate, 2 * index + number % 3 - 1)
  }

  place_is(rate, number, at)
}

// A later position's bit comes after an earlier one's.
pub proof fn place_grows(rate: Rate, number: Int, at: Int, later: Int) {
  require 0 <= at <= later
  claim model.place_in_part(rate, number, at)
      + Int(at < later and model.is_in_part(rate, number, at))
    <= model.place_in_part(rate, number, later)
  decreases later - at

  if at < later { place_grows(rate, number, at + 1, later) }
}

// A part's bit has a position in the full code, and it's the only one with that place in the part.
pub proof fn position_is_inside(rate: Rate, number: PartNumber, index: Int, end: Int) {
  spec at = position_of(rate, number, index)

  require end >= 0, 0 <= index < model.place_in_part(rate, number, end)

  claim 0 <= at < end
  claim every other in 0..end {
    (model.is_in_part(rate, number, other) and model.place_in_part(rate, number, other) == index)
      == (other == at)
  } by {
    place_grows(rate, number, min(at, other), max(at, other))
  }

  position_has_place(rate, number, index)
}

// A part's bit is at or past a position just when no more than the bits before it come before that.
pub proof fn comes_after(rate: Rate, number: PartNumber, index: Int, end: Int) {
  spec at = position_of(rate, number, index)

  require index >= 0, end >= 0

  claim (end <= at) == (model.place_in_part(rate, number, end) <= index)

  position_has_place(rate, number, index)
}

// Sending a part

proof fn first_part_is_sent(rate: Rate, number: PartNumber, frame: [u8], sent: Bits) {
  spec end = model.full_size(frame.size)

  require number % 3 == 0, model.sends(rate, frame, sent)

  claim model.sends_part(rate, number, frame, sent)

  place_is(rate, number, end)
  prove every at in 0..end {
    if model.is_in_part(rate, number, at) {
      model.bit_at(sent.bytes, model.place_in_part(rate, number, at)) == model.full_bit(frame, at)
    }
  } by {
    place_is(rate, number, at)
  }
}

spec fn is_picked(rate: Rate, number: Int, full: [u8], index: Int) -> Bool {
  model.bit_at(full, position_of(rate, number, index))
}

proof fn picked_part_is_sent(rate: Rate, number: PartNumber, frame: [u8], full: Bits, sent: Bits) {
  spec end = model.full_size(frame.size)

  require model.sends(:one_half, frame, full), sent.size == model.place_in_part(rate, number, end)
  require every k in 0..sent.size {
    model.bit_at(sent.bytes, k) == is_picked(rate, number, full.bytes, k)
  }

  claim model.sends_part(rate, number, frame, sent)

  prove every at in 0..end {
    if model.is_in_part(rate, number, at) {
      model.bit_at(sent.bytes, model.place_in_part(rate, number, at)) == model.full_bit(frame, at)
    }
  } by {
    place_grows(rate, number, at, end)
    position_is_inside(rate, number, model.place_in_part(rate, number, at), end)
    symbols.count_is(:one_half, at / 2)
    prove model.is_step_encoded(:one_half, frame, full.bytes, at / 2)
  }
}
