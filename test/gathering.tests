// What a gathering makes of exact parts. padding.tests has the padded ones.

import random
import ../codec/plain
import ../codec/proofs/answers { answer, gathered_answer }
import ../glacier { Confidence, Decoder, Gathering, PartRefusal, Rate }
import ./helpers { heard_part, with_a_dropout, with_noise }

test "a report with a dropout comes through once it's topped up twice" {
  var gathering = Gathering.new(:three_quarters), decoder = Decoder.new()
  gathering.add(0, with_a_dropout(heard_part(:three_quarters, "ice", 0), 20, 40))
  expect decoder.decode_gathering(gathering) fails :bad_checksum
  gathering.add(1, heard_part(:three_quarters, "ice", 1))
  expect decoder.decode_gathering(gathering) fails :bad_checksum
  gathering.add(2, heard_part(:three_quarters, "ice", 2))
  expect decoder.decode_gathering(gathering) == "ice"
  expect gathering.size == 3 and gathering.part_count == 3 and gathering.bit_count == 124
}

test "a gathering needn't have part 0, and opposite parts cancel" {
  var gathering = Gathering.new(:one_half), decoder = Decoder.new()
  gathering.add(2, heard_part(:one_half, "ice", 2, 1))
  expect decoder.decode_gathering(gathering) == "ice"
  gathering.add(5, heard_part(:one_half, "ice", 2, -1))
  expect decoder.decode_gathering(gathering) fails :bad_checksum
  gathering.add(1, heard_part(:one_half, "ice", 1, 1))
  expect decoder.decode_gathering(gathering) == "ice"
}

test "three parts outvote two, in every order" {
  first_sea = each(0..4)
  second_sea = each(first_sea + 1..5)
  var gathering = Gathering.new(:one_half), decoder = Decoder.new()
  for turn in 0..5 {
    report = if turn == first_sea or turn == second_sea { "sea" } else { "ice" }
    gathering.add(0, heard_part(:one_half, report, 0))
  }

  expect decoder.decode_gathering(gathering) == "ice"
}

test "a sure part outweighs three doubtful ones, but not four" {
  var gathering = Gathering.new(:one_half), decoder = Decoder.new()
  gathering.add(0, heard_part(:one_half, "ice", 0))
  for _ in 0..3 { gathering.add(0, heard_part(:one_half, "sea", 0, 4)) }
  expect decoder.decode_gathering(gathering) == "ice"
  gathering.add(0, heard_part(:one_half, "sea", 0, 4))
  expect decoder.decode_gathering(gathering) == "sea"
}

test "an exact part fixes a gathering's size if it's accepted, and not if it's refused" {
  var gathering = Gathering.new(:three_quarters), decoder = Decoder.new()
  twenty_bits = heard_part(:three_quarters, "ice", 2)
  expect gathering.add(1, twenty_bits) fails :wrong_length
  expect gathering.size is none
  expect decoder.decode_gathering(gathering) fails :wrong_length
  gathering.add(2, twenty_bits)
  expect gathering.size == 3

  shorter = heard_part(:three_quarters, "ic", 0)
  expect shorter.size == 72
  expect gathering.add(0, shorter) fails :wrong_length
  expect gathering.size == 3 and gathering.part_count == 1 and gathering.bit_count == 20
}

test "a silent part fixes a gathering's size, and counts like any other" {
  rate = Rate.three_quarters
  var gathering = Gathering.new(rate), decoder = Decoder.new()
  gathering.add(1, List.filled(21, 0))
  expect gathering.size == 3 and gathering.part_count == 1 and gathering.bit_count == 21
  expect decoder.decode_gathering(gathering) fails :bad_checksum

  expect gathering.add(0, heard_part(rate, "ic", 0)) fails :wrong_length
  gathering.add(0, heard_part(rate, "ice", 0, 1))
  expect decoder.decode_gathering(gathering) == "ice"
  expect gathering.part_count == 2 and gathering.bit_count == 104
}

test "an empty gathering accepts just the lengths that a report gives the part" {
  (rate, number) = (each(Rate.all), each(0..3))
  lengths = List.filled_by(200, size => glacier.part_bit_count(rate, size, number))
  for length in 0..300 {
    var gathering = Gathering.new(rate)
    silence = List<Confidence>.filled(length, 0)
    if lengths.has(length) {
      gathering.add(number, silence)
    } else {
      expect gathering.add(number, silence) fails :wrong_length
    }

    expect gathering.size == lengths.find(length)
  }
}

test "a gathering holds 1,000 parts, and refuses more whatever their length" {
  var gathering = Gathering.new(:seven_eighths), decoder = Decoder.new()
  (sea, ice) = (heard_part(:seven_eighths, "sea", 0), heard_part(:seven_eighths, "ice", 0))
  for _ in 0..499 { gathering.add(0, sea) }
  for _ in 0..501 { gathering.add(0, ice) }
  expect decoder.decode_gathering(gathering) == "ice"
  for _ in 0..3 { expect gathering.add(0, sea) fails :too_many_parts }
  expect gathering.add(0, sea[1..]) fails :too_many_parts
  expect decoder.decode_gathering(gathering) == "ice"
  expect gathering.part_count == 1000 and gathering.bit_count == 71_000
}

test "a gathering's refusals say what went wrong" {
  expect "{PartRefusal.wrong_length}" == "the part is the wrong length"
  expect "{PartRefusal.too_many_parts}" == "the gathering already has 1,000 parts"
}

test "1,000 sure parts that agree give their report" {
  var gathering = Gathering.new(:one_half), decoder = Decoder.new()
  for _ in 0..1000 { gathering.add(0, heard_part(:one_half, "ice", 0)) }
  expect decoder.decode_gathering(gathering) == "ice"
}

test "after each part, a gathering answers as plain sums do at 1/2" (rate: Rate, seed: u32) {
  var rng = random.new(seed), gathering = Gathering.new(rate), decoder = Decoder.new()
  report = rng.bytes(rng.below(24))
  damage = 0.2 * rng.float()
  var sums = List.filled(16 * (report.size + 4) + 12, 0), bit_count = 0
  for part_count in 1..=8 {
    number = rng.below(9)
    received = with_noise(edit rng, glacier.encode_part(rate, report, number), damage)
    gathering.add(number, received)
    bit_count += received.size
    for index, at in plain.part_positions(rate, number, report.size + 4) {
      sums[at] += received[index]
    }

    longer = heard_part(rate, rng.bytes(report.size + 1), number)
    expect gathering.add(number, longer) fails :wrong_length
    expect gathering.add(number, received[1..]) fails :wrong_length

    limited: List<Confidence> = sums.map(sum => i8(sum.clamp(-15, 15)))
    expect gathering.confidences == limited
    expect gathered_answer(edit decoder, gathering) == answer(edit decoder, :one_half, limited)
    expect gathering.size == report.size
    expect gathering.part_count == part_count and gathering.bit_count == bit_count
  }
}

test "neither the order of the parts nor decoding between them matters" (rate: Rate, seed: u32) {
  var rng = random.new(seed), decoder = Decoder.new(), parts = List<(Int, List<Confidence>)>()
  var in_order = Gathering.new(rate), shuffled = Gathering.new(rate)
  report = rng.bytes(rng.below(24))
  for number in 0..rng.below(12) {
    received = with_noise(edit rng, glacier.encode_part(rate, report, number), 0.15)
    in_order.add(number, received)
    parts.push((number, received))
  }

  rng.shuffle(edit parts)
  for (number, received) in parts {
    _ = gathered_answer(edit decoder, shuffled)
    shuffled.add(number, received)
  }

  expect gathered_answer(edit decoder, shuffled) == gathered_answer(edit decoder, in_order)
}

test "part 0 alone gets the answer that `decode` gives, even in a tie" (rate: Rate, seed: u32) {
  var rng = random.new(seed), decoder = Decoder.new()
  for damage in [0.0, 0.01, 0.03, 0.1] {
    sent = glacier.encode_part(rate, rng.bytes(rng.below(24)), 0)
    uneven = with_noise(edit rng, sent, damage)

    // Paths often tie when every bit is heard at the same strength.
    even: List<Confidence> = uneven.map(confidence => confidence.clamp(-1, 1))
    for received in [uneven, even] {
      var gathering = Gathering.new(rate)
      gathering.add(0, received)
      expect gathered_answer(edit decoder, gathering) == answer(edit decoder, rate, received)
    }
  }
}

test "without noise, any parts that include part 0 give the report" (
  rate: Rate,
  report: List<u8>,
  seed: u32,
) {
  var rng = random.new(seed), gathering = Gathering.new(rate), decoder = Decoder.new()
  var numbers = List.filled_by(rng.below(4), _ => rng.below(9))
  numbers.insert(rng.below(numbers.size + 1), 0)
  for number in numbers {
    gathering.add(number, with_noise(edit rng, glacier.encode_part(rate, report, number), 0.0))
  }

  expect decoder.decode_gathering(gathering) == report
}

test "an emptied gathering is like a new one, at any rate and size, even if it was full" {
  (earlier_rate, rate) = (each(Rate.all), each(Rate.all))
  report = each("", "ice", "icefall")
  var gathering = Gathering.new(earlier_rate), fresh = Gathering.new(rate), decoder = Decoder.new()
  sea = heard_part(earlier_rate, "sea", 0)
  for _ in 0..1000 { gathering.add(0, sea) }
  gathering.reset(rate)
  expect gathering.size is none and gathering.part_count == 0 and gathering.bit_count == 0
  expect decoder.decode_gathering(gathering) fails :wrong_length

  gathering.add(0, heard_part(rate, report, 0, 1))
  fresh.add(0, heard_part(rate, report, 0, 1))
  expect gathering.confidences == fresh.confidences
  expect decoder.decode_gathering(gathering) == report
}

test "a part that's added to a copy of a gathering leaves the first as it was" {
  var first = Gathering.new(:one_half), decoder = Decoder.new()
  first.add(0, heard_part(:one_half, "ice", 0, 1))
  var second = copy first
  second.add(0, heard_part(:one_half, "sea", 0))
  expect second.part_count == 2 and decoder.decode_gathering(second) == "sea"
  expect first.part_count == 1 and decoder.decode_gathering(first) == "ice"
}

test "one decoder serves two gatherings and ordinary receptions in turn" {
  var short = Gathering.new(:seven_eighths), long = Gathering.new(:two_thirds)
  var decoder = Decoder.new()
  for number in 0..4 {
    short.add(number, heard_part(:seven_eighths, "ice", number))
    long.add(number, heard_part(:two_thirds, "bergschrund", number))
    expect decoder.decode_gathering(long) == "bergschrund"
    expect decoder.decode(:five_sixths, heard_part(:five_sixths, "serac", 0)) == "serac"
    expect decoder.decode_gathering(short) == "ice"
  }
}
