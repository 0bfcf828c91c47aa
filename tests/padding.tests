import random
import sim
import ../codec/plain
import ../glacier { Bits, Confidence, Decoder, Rate, Refusal }

// What a receiver hears without noise.
fn heard(sent: Bits, strength: Confidence) -> List<Confidence> {
  plain.heard(List.filled_by(sent.size, index => sent.is_one(index)), strength)
}

fn padded(received: [Confidence], padding: Confidence) -> List<Confidence> {
  var whole = copy received
  while whole.size % 8 != 0 { whole.push(padding) }
  whole
}

fn padded_at_random(edit rng: random.Rng, received: [Confidence]) -> List<Confidence> {
  var whole = copy received
  while whole.size % 8 != 0 { whole.push(i8(rng.between(-15, 15))) }
  whole
}

// This share of the bits is wrong or unknown. Paths often tie if the top strength is 1.
fn with_noise(edit rng: random.Rng, sent: Bits, damage: F64, top: Int) -> List<Confidence> {
  heard(sent, 1).map(
    sign => sign * i8(if rng.chance(damage) { rng.between(-top, 0) } else { rng.between(1, top) })
  )
}

type Answer = report(List<u8>) | refused(Refusal)

fn exact_answer(edit decoder: Decoder, rate: Rate, received: [Confidence]) -> Answer {
  report = decoder.decode(rate, received) catch refusal { return :refused(refusal) }
  :report(copy report)
}

fn padded_answer(edit decoder: Decoder, rate: Rate, received: [Confidence]) -> Answer {
  report = decoder.decode_padded(rate, received) catch refusal { return :refused(refusal) }
  :report(copy report)
}

test "a report of 64 bytes comes back whatever its padding, if it's said to be padded" {
  (rate, length) = each(
    (Rate.one_half, 1104),
    (Rate.two_thirds, 832),
    (Rate.three_quarters, 736),
    (Rate.five_sixths, 664),
    (Rate.seven_eighths, 632),
  )
  report = random.new(1).bytes(64)
  received = padded(heard(glacier.encode(rate, report), 1), i8(each(15, -15, 0)))
  var decoder = Decoder.new()
  expect received.size == length
  expect decoder.decode_padded(rate, received) == report
  expect decoder.decode(rate, received) fails :wrong_length
}

test "a report that lacks its padding is refused, unless it needs none" {
  rate = Rate.three_quarters
  (ice, ic) = (heard(glacier.encode(rate, "ice"), 4), heard(glacier.encode(rate, "ic"), 4))
  var decoder = Decoder.new()
  expect ice.size == 83 and padded(ice, 0).size == 88 and ic.size == 72
  expect decoder.decode_padded(rate, ice) fails :wrong_length
  expect decoder.decode_padded(rate, ice[..80]) fails :wrong_length
  expect decoder.decode_padded(rate, ic) == "ic"
  expect decoder.decode(rate, ic) == "ic"
}

test "an empty report comes back padded, and the lengths around it are refused" {
  exact = heard(glacier.encode(:one_half, ""), 4)
  var decoder = Decoder.new()
  expect exact.size == 76 and padded(exact, -4).size == 80
  expect decoder.decode_padded(:one_half, padded(exact, -4)) == ""
  expect decoder.decode_padded(:one_half, List.filled(each(0, 72, 88), 4)) fails :wrong_length
}

test "silence is refused, however loud its padding" {
  var decoder = Decoder.new()
  received = padded(List.filled(83, 0), 15)
  expect decoder.decode_padded(:three_quarters, received) fails :bad_checksum
}

test "a padded length is wrong just when no report has it" {
  rate = each(Rate.all)
  var decoder = Decoder.new()
  lengths = List.filled_by(40, size => 8 * glacier.encode(rate, List.filled(size, 0)).bytes.size)
  for length in 0..300 {
    expect padded_answer(edit decoder, rate, List.filled(length, 0))
      == :refused(if lengths.has(length) { :bad_checksum } else { :wrong_length })
  }
}

test "a padded reception gets the answer that it would if cut, even in a tie" (
  rate: Rate,
  seed: u32,
) {
  var rng = random.new(seed), decoder = Decoder.new()
  for damage in [0.0, 0.01, 0.03, 0.1] {
    for top in [1, 15] {
      exact = with_noise(edit rng, glacier.encode(rate, rng.bytes(rng.below(24))), damage, top)
      expect padded_answer(edit decoder, rate, padded_at_random(edit rng, exact))
        == exact_answer(edit decoder, rate, exact)
    }
  }
}

test "a long padded log with an error comes back, and again without allocating" {
  set_time_limit(120s)
  log = random.new(1).bytes(500_000)
  sent = glacier.encode(:one_half, log)
  var received = padded(heard(sent, 4), 15), decoder = Decoder.new(), is_returned = false
  received[1000] = -received[1000]
  expect sent.size == 8_000_076 and received.size == 8_000_080
  expect decoder.decode_padded(:one_half, received) == log
  expect sim.bytes_allocated(() => {
    is_returned = decoder.decode_padded(:one_half, received) == log
  }) == 0

  expect is_returned
}
