// Receptions and parts that are padded to whole bytes.

import random
import ../codec/plain
import ../codec/proofs/answers { Answer, answer, gathered_answer, padded_answer }
import ../glacier { Confidence, Decoder, Gathering, Rate }
import ./helpers { Heard, heard, heard_part, offer, padded, with_a_dropout, with_noise }

fn padded_at_random(edit rng: random.Rng, received: [Confidence]) -> List<Confidence> {
  var whole = copy received
  while whole.size % 8 != 0 { whole.push(i8(rng.between(-15, 15))) }
  whole
}

test "a report of 64 bytes comes back whatever its padding, if it's said to be padded" {
  (rate, length) = each(
    (Rate.one_half, 1104),
    (Rate.two_thirds, 832),
    (Rate.three_quarters, 736),
    (Rate.five_sixths, 664),
    (Rate.seven_eighths, 632),
  )
  report = random.new(1).bytes(64)
  received = padded(heard(glacier.encode(rate, report), 1), i8(each(15, -15, 0)))
  var decoder = Decoder.new()
  expect received.size == length
  expect decoder.decode_padded(rate, received) == report
  expect decoder.decode(rate, received) fails :wrong_length
}

test "a report that lacks its padding is refused, unless it needs none" {
  rate = Rate.three_quarters
  (ice, ic) = (heard(glacier.encode(rate, "ice"), 4), heard(glacier.encode(rate, "ic"), 4))
  var decoder = Decoder.new()
  expect ice.size == 83 and padded(ice, 0).size == 88 and ic.size == 72
  expect decoder.decode_padded(rate, ice) fails :wrong_length
  expect decoder.decode_padded(rate, ice[..80]) fails :wrong_length
  expect decoder.decode_padded(rate, ic) == "ic"
  expect decoder.decode(rate, ic) == "ic"
}

test "an empty report comes back padded, and the lengths around it are refused" {
  exact = heard(glacier.encode(:one_half, ""), 4)
  var decoder = Decoder.new()
  expect exact.size == 76 and padded(exact, -4).size == 80
  expect decoder.decode_padded(:one_half, padded(exact, -4)) == ""
  expect decoder.decode_padded(:one_half, List.filled(each(0, 72, 88), 4)) fails :wrong_length
}

test "silence is refused, however loud its padding" {
  var decoder = Decoder.new()
  received = padded(List.filled(83, 0), 15)
  expect decoder.decode_padded(:three_quarters, received) fails :bad_checksum
}

test "a padded length is wrong just when no report has it" {
  rate = each(Rate.all)
  var decoder = Decoder.new()
  lengths = List.filled_by(40, size => 8 * glacier.encode(rate, List.filled(size, 0)).bytes.size)
  for length in 0..300 {
    expect padded_answer(edit decoder, rate, List.filled(length, 0))
      == :refused(if lengths.has(length) { :bad_checksum } else { :wrong_length })
  }
}

test "a padded reception gets the answer that it would if cut, even in a tie" (
  rate: Rate,
  seed: u32,
) {
  var rng = random.new(seed), decoder = Decoder.new()
  for damage in [0.0, 0.01, 0.03, 0.1] {
    for top in [1, 15] {
      exact = with_noise(edit rng, glacier.encode(rate, rng.bytes(rng.below(24))), damage, top)
      expect padded_answer(edit decoder, rate, padded_at_random(edit rng, exact))
        == answer(edit decoder, rate, exact)
    }
  }
}

// Parts

test "a report with a dropout comes through once it's topped up with two padded parts" {
  rate = Rate.three_quarters
  parts = List.filled_by(3, number => padded(heard_part(rate, "ice", number), 15))
  var gathering = Gathering.new(rate), decoder = Decoder.new()
  expect parts.map(part => part.size) == [88, 24, 24]
  gathering.add_padded(0, with_a_dropout(parts[0], 20, 40))
  expect decoder.decode_gathering(gathering) fails :bad_checksum
  gathering.add_padded(1, parts[1])
  expect decoder.decode_gathering(gathering) fails :bad_checksum
  expect gathering.add_padded(2, List.filled(32, 15)) fails :wrong_length
  gathering.add_padded(2, parts[2])
  expect decoder.decode_gathering(gathering) == "ice"
  expect gathering.size == 3 and gathering.part_count == 3 and gathering.bit_count == 124
}

test "one gathering takes both padded and exact parts" {
  last = heard_part(:one_half, "ice", 2, 1)
  var gathering = Gathering.new(:one_half), decoder = Decoder.new()
  expect last.size == 62 and padded(last, 15).size == 64
  gathering.add_padded(2, padded(last, 15))
  expect decoder.decode_gathering(gathering) == "ice"
  gathering.add(0, heard_part(:one_half, "ice", 0, 1))
  expect decoder.decode_gathering(gathering) == "ice"
  expect gathering.size == 3 and gathering.part_count == 2 and gathering.bit_count == 186
}

test "both padded and exact parts count toward a gathering's 1,000" {
  exact = heard_part(:seven_eighths, "ice", 0)
  whole = padded(exact, 15)
  var gathering = Gathering.new(:seven_eighths), decoder = Decoder.new()
  expect exact.size == 71 and whole.size == 72
  for _ in 0..500 { gathering.add_padded(0, whole) }
  for _ in 0..500 { gathering.add(0, exact) }
  expect gathering.add_padded(0, whole) fails :too_many_parts
  expect gathering.add_padded(0, whole[..5]) fails :too_many_parts
  expect decoder.decode_gathering(gathering) == "ice"
  expect gathering.part_count == 1000 and gathering.bit_count == 71_000
}

test "a padded part that fits three sizes waits for one that says which" {
  rate = Rate.three_quarters
  padding = i8(each(15, -15, 0))
  var gathering = Gathering.new(rate), decoder = Decoder.new()
  gathering.add_padded(1, padded(heard_part(rate, "ice", 1), padding))
  gathering.add_padded(2, padded(heard_part(rate, "ice", 2), padding))

  // Two bytes would have 18 bits in each.
  expect gathering.size is none and gathering.part_count == 2 and gathering.bit_count == 36
  expect decoder.decode_gathering(gathering) fails :bad_checksum
  for other in ["i", "icing"] {
    expect gathering.add(0, heard(glacier.encode(rate, other))) fails :wrong_length
  }

  // This part isn't enough without both of the others.
  gathering.add_padded(0, padded(with_a_dropout(heard_part(rate, "ice", 0), 20, 40), padding))
  expect decoder.decode_gathering(gathering) == "ice"
  expect gathering.size == 3 and gathering.part_count == 3 and gathering.bit_count == 124
}

test "two padded parts that each leave the size open can fix it together" {
  rate = Rate.five_sixths
  (first, second) = each((1, 2), (2, 1))
  parts = List.filled_by(3, number => padded(heard_part(rate, "ice", number), 15))
  var gathering = Gathering.new(rate)
  expect parts[1].size == 32 and parts[2].size == 24
  gathering.add_padded(first, parts[first])
  expect gathering.size is none and gathering.bit_count == if first == 1 { 25 } else { 18 }
  gathering.add_padded(second, parts[second])
  expect gathering.size == 3 and gathering.part_count == 2 and gathering.bit_count == 49
}

// All that a caller can learn of a gathering.
data Seen {
  size: Int?,
  part_count: Int,
  bit_count: Int,
  confidences: List<Confidence>,
  answer: Answer,
}

fn seen(edit decoder: Decoder, gathering: Gathering) -> Seen {
  Seen {
    size: gathering.size,
    part_count: gathering.part_count,
    bit_count: gathering.bit_count,
    confidences: gathering.confidences,
    answer: gathered_answer(edit decoder, gathering),
  }
}

fn plainly_fits(rate: Rate, part: Heard, size: Size) -> Bool {
  bit_count = plain.part_positions(rate, part.number, size + 4).size
  part.received.size == if part.is_padded { (bit_count + 7) / 8 * 8 } else { bit_count }
}

// Cuts each part to the least of the sizes that fit them all, and adds up what's left.
fn plainly_seen(edit decoder: Decoder, rate: Rate, parts: [Heard], sizes: [Size]) -> Seen {
  var sums = List.filled(16 * (sizes[0] + 4) + 12, 0), bit_count = 0
  for part in parts {
    for index, at in plain.part_positions(rate, part.number, sizes[0] + 4) {
      sums[at] += part.received[index]
      bit_count += 1
    }
  }

  confidences: List<Confidence> = sums.map(sum => i8(sum.clamp(-15, 15)))
  is_fixed = sizes.size == 1
  Seen {
    size: if is_fixed { sizes[0] } else { none },
    part_count: parts.size,
    bit_count,
    confidences,
    answer: if is_fixed {
      answer(edit decoder, :one_half, confidences)
    } else {
      :refused(:bad_checksum)
    },
  }
}

test "parts of nearby sizes are gathered as a plain model says, in any order" (
  rate: Rate,
  seed: u32,
) {
  var rng = random.new(seed), gathering = Gathering.new(rate), decoder = Decoder.new()
  for _ in 0..3 {
    report = rng.bytes(rng.below(16))
    var sizes = List<Size>.filled_by(24, size => size), accepted = List<Heard>()
    gathering.reset(rate)
    for _ in 0..8 {
      number = 3 * rng.below(2) + if rng.chance(0.2) { 0 } else { rng.between(1, 2) }
      nearby = rng.bytes(max(report.size + rng.between(-3, 3), 0))
      source = if rng.chance(0.3) { nearby } else { report }
      exact = with_noise(edit rng, glacier.encode_part(rate, source, number), 0.05)
      is_padded = rng.chance(0.85)
      received = if is_padded { padded_at_random(edit rng, exact) } else { exact }
      part = Heard { number, received, is_padded }

      left = sizes.filter(size => plainly_fits(rate, part, size))
      expect offer(edit gathering, part) == not left.is_empty()
      if not left.is_empty() {
        sizes = left
        accepted.push(part)
      }

      expect seen(edit decoder, gathering) == plainly_seen(edit decoder, rate, accepted, sizes)
    }

    in_order = seen(edit decoder, gathering)
    rng.shuffle(edit accepted)
    gathering.reset(rate)
    for part in accepted { expect offer(edit gathering, part) }
    expect seen(edit decoder, gathering) == in_order
  }
}

test "the padding never shows, and once the size is fixed it's as if it had been cut off" {
  rate = each(Rate.all)
  numbers = each([0, 1, 2], [1, 0, 2], [2, 0, 1], [1, 2, 0], [2, 1, 0])
  var rng = random.new(1), decoder = Decoder.new()
  for size in 0..30 {
    report = rng.bytes(size)
    var high = Gathering.new(rate), low = Gathering.new(rate), cut = Gathering.new(rate)
    for number in numbers {
      exact = heard_part(rate, report, number, 1)
      high.add_padded(number, padded(exact, 15))
      low.add_padded(number, padded(exact, -15))
      cut.add(number, exact)
      expect seen(edit decoder, high) == seen(edit decoder, low)
      if number == 0 { expect decoder.decode_gathering(high) == report }
      if high.size is not none { expect seen(edit decoder, high) == seen(edit decoder, cut) }
    }
  }
}

test "padding is what lies past a part's bits for the size that the gathering settles on" {
  rate = Rate.three_quarters
  shorter = heard_part(rate, "ic", 1, 1)
  (sent_as_padding, last) = (i8(each(15, 0, -15)), i8(each(15, 0, -15)))
  whole = shorter + List.filled(3, sent_as_padding) + List.filled(3, last)
  var gathering = Gathering.new(rate), cut = Gathering.new(rate), decoder = Decoder.new()
  expect shorter.size == 18
  gathering.add_padded(1, whole)
  gathering.add(0, heard_part(rate, "ice", 0, 4))
  expect gathering.size == 3 and gathering.part_count == 2 and gathering.bit_count == 104

  cut.add(1, whole[..21])
  cut.add(0, heard_part(rate, "ice", 0, 4))
  expect seen(edit decoder, gathering) == seen(edit decoder, cut)

  // The first three confidences after the part of "ic" are bits of the longer report, and count.
  if sent_as_padding == 0 { expect decoder.decode_gathering(gathering) == "ice" }
  if sent_as_padding == 15 {
    expect decoder.decode_gathering(gathering) fails :bad_checksum
  }
}

test "a part that's cut short shuts out the whole one, until the gathering is emptied" {
  report = random.new(1).bytes(64)
  whole = padded(heard_part(:three_quarters, report, 0), 15)
  var gathering = Gathering.new(:three_quarters), decoder = Decoder.new()
  expect whole.size == 736
  gathering.add_padded(0, whole[..728])
  expect gathering.size == 63
  expect decoder.decode_gathering(gathering) fails :bad_checksum
  expect gathering.add_padded(0, whole) fails :wrong_length

  gathering.reset(:three_quarters)
  gathering.add_padded(0, whole)
  expect decoder.decode_gathering(gathering) == report
}

test "999 parts can wait for the size, and lose nothing of their sums" {
  rate = Rate.two_thirds
  var waiting = Gathering.new(rate), cut = Gathering.new(rate), decoder = Decoder.new()
  for strength in [15, -15] {
    exact = heard_part(rate, "ice", 2, i8(strength))
    for _ in 0..if strength > 0 { 500 } else { 499 } {
      waiting.add_padded(2, padded(exact, 15))
      cut.add(2, exact)
    }
  }

  expect waiting.size is none
  waiting.add(0, heard_part(rate, "ice", 0))
  cut.add(0, heard_part(rate, "ice", 0))
  expect seen(edit decoder, waiting) == seen(edit decoder, cut)
}
