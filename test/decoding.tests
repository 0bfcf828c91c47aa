// What a decoder answers for a report that's sent whole.

import random
import ../codec/encoder
import ../codec/frames
import ../codec/plain
import ../codec/proofs/answers { Answer, answer }
import ../glacier { Confidence, Decoder, Rate, Refusal, bit_count, confidence, encode }
import ./helpers { heard, with_noise }

test confidence {
  0.0             => 0
  0.2             => 0
  0.24            => 0
  0.25            => 1
  -0.25           => -1
  0.3             => 1
  -0.3            => -1
  3.0             => 6
  7.24            => 14
  7.25            => 15
  -7.25           => -15
  -7.5            => -15
  1e300           => 15
  -F64.infinity() => -15
  0.0 / 0.0       => 0
}

test "without noise, a report comes back exactly" (rate: Rate, report: List<u8>) {
  var decoder = Decoder.new()
  expect decoder.decode(rate, heard(encode(rate, report))) == report
}

test "every short length comes back at every rate, however faint or uneven the signal" {
  rate = each(Rate.all)
  var rng = random.new(1), decoder = Decoder.new()
  for size in 0..60 {
    for report in [rng.bytes(size), List.filled(size, u8(0)), List.filled(size, u8(0xff))] {
      var received = heard(encode(rate, report), 1)
      expect decoder.decode(rate, received) == report
      for edit confidence in received { confidence *= i8(1 + rng.below(15)) }
      expect decoder.decode(rate, received) == report
    }
  }
}

// Two frames differ in at least this many sent bits.
table free_distance(rate: Rate) -> Int {
  :one_half       => 10
  :two_thirds     => 6
  :three_quarters => 5
  :five_sixths    => 4
  :seven_eighths  => 3
}

test "errors and erasures within the code's distance are corrected" (rate: Rate, seed: u32) {
  var rng = random.new(seed), decoder = Decoder.new()
  report = rng.bytes(rng.below(6))
  var received = heard(encode(rate, report))

  // They're close together, which is the hardest case. An error uses up twice what an erasure does.
  start = rng.below(received.size - 16 + 1)
  var room = free_distance(rate) - 1
  for index in rng.sample(List.filled_by(16, offset => start + offset), room) {
    if room >= 2 and rng.chance(0.5) {
      received[index] = -received[index]
      room -= 2
    } else if room >= 1 {
      received[index] = 0
      room -= 1
    }
  }

  expect decoder.decode(rate, received) == report
}

test "a report is returned just when the plain decoder's frame is intact" (rate: Rate, seed: u32) {
  var rng = random.new(seed), decoder = Decoder.new()
  for damage in [0.0, 0.002, 0.02, 0.1] {
    size = rng.below(24)
    sent = encode(rate, rng.bytes(size))
    received = with_noise(edit rng, sent, damage)
    frame = plain.best_frame(plain.restore(rate, received, size + frames.checksum_size))
    expected: Answer = if frames.is_intact(frame) {
      :report(copy frame[..size])
    } else {
      :refused(:bad_checksum)
    }

    expect answer(edit decoder, rate, received) == expected
  }
}

test "a well encoded frame with the wrong checksum is refused" (
  rate: Rate,
  report: List<u8>,
  place: u16,
) {
  var frame = frames.seal(report), decoder = Decoder.new()
  frame[place % frame.size] ^= 1
  expect decoder.decode(rate, heard(encoder.encode(rate, frame))) fails :bad_checksum
}

test "pure noise is refused" (rate: Rate, size: u8, seed: u32) {
  var rng = random.new(seed), decoder = Decoder.new(), received = List<Confidence>()
  for _ in 0..bit_count(rate, size) { received.push(i8(rng.below(31) - 15)) }
  expect decoder.decode(rate, received) fails :bad_checksum
}

test "silence or a stuck receiver is never taken for a report" {
  rate = each(Rate.all)
  var decoder = Decoder.new()
  for size in 0..40 {
    for level in [0, -1, 1, -15, 15] {
      received = List<Confidence>.filled(bit_count(rate, size), i8(level))
      expect decoder.decode(rate, received) fails :bad_checksum
    }
  }
}

test "64 bytes come back when heard faintly, but not from silence or a stuck receiver" {
  (rate, length) = each(
    (Rate.one_half, 1100),
    (Rate.two_thirds, 825),
    (Rate.three_quarters, 734),
    (Rate.five_sixths, 660),
    (Rate.seven_eighths, 629),
  )
  report = random.new(1).bytes(64)
  received = heard(encode(rate, report), 1)
  var decoder = Decoder.new()
  expect received.size == length
  expect decoder.decode(rate, received) == report
  expect decoder.decode(rate, List.filled(length, i8(each(0, 15, -15)))) fails :bad_checksum
}

test "a length that no report has is refused" {
  rate = each(Rate.all)
  var decoder = Decoder.new()
  lengths = List.filled_by(30, size => bit_count(rate, size))
  for length in 0..300 {
    if not lengths.has(length) {
      expect decoder.decode(rate, List<Confidence>.filled(length, -15)) fails :wrong_length
    }
  }
}

test "a decoder's refusals say what went wrong" {
  expect "{Refusal.wrong_length}" == "no report takes that many bits at that rate"
  expect "{Refusal.bad_checksum}" == "the report failed its checksum"
}

test "earlier reports don't change a decoder's answer" (reports: List<(Rate, u8)>, seed: u32) {
  var rng = random.new(seed), reused = Decoder.new()
  for (rate, size) in reports {
    var received = heard(encode(rate, rng.bytes(size % 32))), fresh = Decoder.new()
    for edit confidence in received {
      if rng.chance(0.02) { confidence = -confidence }
    }

    expect answer(edit reused, rate, received) == answer(edit fresh, rate, received)
  }
}
