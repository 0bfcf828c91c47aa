import random
import sim
import ../codec/plain
import ../glacier { Bits, Confidence, Decoder, Gathering, PartNumber, Rate, Refusal }

// What a receiver hears without noise.
fn heard(sent: Bits, strength: Confidence) -> List<Confidence> {
  plain.heard(List.filled_by(sent.size, index => sent.is_one(index)), strength)
}

fn padded(received: [Confidence], padding: Confidence) -> List<Confidence> {
  var whole = copy received
  while whole.size % 8 != 0 { whole.push(padding) }
  whole
}

fn padded_at_random(edit rng: random.Rng, received: [Confidence]) -> List<Confidence> {
  var whole = copy received
  while whole.size % 8 != 0 { whole.push(i8(rng.between(-15, 15))) }
  whole
}

// This share of the bits is wrong or unknown. Paths often tie if the top strength is 1.
fn with_noise(edit rng: random.Rng, sent: Bits, damage: F64, top: Int) -> List<Confidence> {
  heard(sent, 1).map(
    sign => sign * i8(if rng.chance(damage) { rng.between(-top, 0) } else { rng.between(1, top) })
  )
}

type Answer = report(List<u8>) | refused(Refusal)

fn exact_answer(edit decoder: Decoder, rate: Rate, received: [Confidence]) -> Answer {
  report = decoder.decode(rate, received) catch refusal { return :refused(refusal) }
  :report(copy report)
}

fn padded_answer(edit decoder: Decoder, rate: Rate, received: [Confidence]) -> Answer {
  report = decoder.decode_padded(rate, received) catch refusal { return :refused(refusal) }
  :report(copy report)
}

test "a report of 64 bytes comes back whatever its padding, if it's said to be padded" {
  (rate, length) = each(
    (Rate.one_half, 1104),
    (Rate.two_thirds, 832),
    (Rate.three_quarters, 736),
    (Rate.five_sixths, 664),
    (Rate.seven_eighths, 632),
  )
  report = random.new(1).bytes(64)
  received = padded(heard(glacier.encode(rate, report), 1), i8(each(15, -15, 0)))
  var decoder = Decoder.new()
  expect received.size == length
  expect decoder.decode_padded(rate, received) == report
  expect decoder.decode(rate, received) fails :wrong_length
}

test "a report that lacks its padding is refused, unless it needs none" {
  rate = Rate.three_quarters
  (ice, ic) = (heard(glacier.encode(rate, "ice"), 4), heard(glacier.encode(rate, "ic"), 4))
  var decoder = Decoder.new()
  expect ice.size == 83 and padded(ice, 0).size == 88 and ic.size == 72
  expect decoder.decode_padded(rate, ice) fails :wrong_length
  expect decoder.decode_padded(rate, ice[..80]) fails :wrong_length
  expect decoder.decode_padded(rate, ic) == "ic"
  expect decoder.decode(rate, ic) == "ic"
}

test "an empty report comes back padded, and the lengths around it are refused" {
  exact = heard(glacier.encode(:one_half, ""), 4)
  var decoder = Decoder.new()
  expect exact.size == 76 and padded(exact, -4).size == 80
  expect decoder.decode_padded(:one_half, padded(exact, -4)) == ""
  expect decoder.decode_padded(:one_half, List.filled(each(0, 72, 88), 4)) fails :wrong_length
}

test "silence is refused, however loud its padding" {
  var decoder = Decoder.new()
  received = padded(List.filled(83, 0), 15)
  expect decoder.decode_padded(:three_quarters, received) fails :bad_checksum
}

test "a padded length is wrong just when no report has it" {
  rate = each(Rate.all)
  var decoder = Decoder.new()
  lengths = List.filled_by(40, size => 8 * glacier.encode(rate, List.filled(size, 0)).bytes.size)
  for length in 0..300 {
    expect padded_answer(edit decoder, rate, List.filled(length, 0))
      == :refused(if lengths.has(length) { :bad_checksum } else { :wrong_length })
  }
}

test "a padded reception gets the answer that it would if cut, even in a tie" (
  rate: Rate,
  seed: u32,
) {
  var rng = random.new(seed), decoder = Decoder.new()
  for damage in [0.0, 0.01, 0.03, 0.1] {
    for top in [1, 15] {
      exact = with_noise(edit rng, glacier.encode(rate, rng.bytes(rng.below(24))), damage, top)
      expect padded_answer(edit decoder, rate, padded_at_random(edit rng, exact))
        == exact_answer(edit decoder, rate, exact)
    }
  }
}

test "a long padded log with an error comes back, and again without allocating" {
  set_time_limit(120s)
  log = random.new(1).bytes(500_000)
  sent = glacier.encode(:one_half, log)
  var received = padded(heard(sent, 4), 15), decoder = Decoder.new(), is_returned = false
  received[1000] = -received[1000]
  expect sent.size == 8_000_076 and received.size == 8_000_080
  expect decoder.decode_padded(:one_half, received) == log
  expect sim.bytes_allocated(() => {
    is_returned = decoder.decode_padded(:one_half, received) == log
  }) == 0

  expect is_returned
}

// Parts

fn ice_part(rate: Rate, number: PartNumber, strength: Confidence = 15) -> List<Confidence> {
  heard(glacier.encode_part(rate, "ice", number), strength)
}

fn with_a_dropout(received: [Confidence]) -> List<Confidence> {
  List.filled_by(received.size, index => if 20 <= index < 40 { 0 } else { received[index] })
}

test "a report with a dropout comes through once it's topped up with two padded parts" {
  rate = Rate.three_quarters
  parts = List.filled_by(3, number => padded(ice_part(rate, number), 15))
  var gathering = Gathering.new(rate), decoder = Decoder.new()
  expect parts.map(part => part.size) == [88, 24, 24]
  gathering.add_padded(0, with_a_dropout(parts[0]))
  expect decoder.decode_gathering(gathering) fails :bad_checksum
  gathering.add_padded(1, parts[1])
  expect decoder.decode_gathering(gathering) fails :bad_checksum
  expect gathering.add_padded(2, List.filled(32, 15)) fails :wrong_length
  gathering.add_padded(2, parts[2])
  expect decoder.decode_gathering(gathering) == "ice"
  expect gathering.size == 3 and gathering.part_count == 3 and gathering.bit_count == 124
}

test "one gathering takes both padded and exact parts" {
  last = ice_part(:one_half, 2, 1)
  var gathering = Gathering.new(:one_half), decoder = Decoder.new()
  expect last.size == 62 and padded(last, 15).size == 64
  gathering.add_padded(2, padded(last, 15))
  expect decoder.decode_gathering(gathering) == "ice"
  gathering.add(0, ice_part(:one_half, 0, 1))
  expect decoder.decode_gathering(gathering) == "ice"
  expect gathering.size == 3 and gathering.part_count == 2 and gathering.bit_count == 186
}

test "both kinds of part count toward the 1,000" {
  exact = ice_part(:seven_eighths, 0)
  whole = padded(exact, 15)
  var gathering = Gathering.new(:seven_eighths), decoder = Decoder.new()
  expect exact.size == 71 and whole.size == 72
  for _ in 0..500 { gathering.add_padded(0, whole) }
  for _ in 0..500 { gathering.add(0, exact) }
  expect gathering.add_padded(0, whole) fails :too_many_parts
  expect gathering.add_padded(0, whole[..5]) fails :too_many_parts
  expect decoder.decode_gathering(gathering) == "ice"
  expect gathering.part_count == 1000 and gathering.bit_count == 71_000
}

test "a padded part that fits three sizes waits for one that says which" {
  rate = Rate.three_quarters
  padding = i8(each(15, -15, 0))
  var gathering = Gathering.new(rate), decoder = Decoder.new()
  gathering.add_padded(1, padded(ice_part(rate, 1), padding))
  gathering.add_padded(2, padded(ice_part(rate, 2), padding))

  // Two bytes would have 18 bits in each.
  expect gathering.size is none and gathering.part_count == 2 and gathering.bit_count == 36
  expect decoder.decode_gathering(gathering) fails :bad_checksum
  for other in ["i", "icing"] {
    expect gathering.add(0, heard(glacier.encode(rate, other), 15)) fails :wrong_length
  }

  // This part isn't enough without both of the others.
  gathering.add_padded(0, padded(with_a_dropout(ice_part(rate, 0)), padding))
  expect decoder.decode_gathering(gathering) == "ice"
  expect gathering.size == 3 and gathering.part_count == 3 and gathering.bit_count == 124
}
