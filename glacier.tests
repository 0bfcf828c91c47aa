import codec
import random
import sim
import ./codec/plain
import ./test/helpers { Answer, answer, heard, with_noise }

fn with_an_error(sent: Bits) -> List<Confidence> {
  var received = heard(sent)
  received[20] = -received[20]
  received
}

// Only the bits that two reports share are heard, so both cost nothing until near the end.
fn with_paths_apart(rate: Rate, size: Size) -> List<Confidence> {
  zeros = encode(rate, List.filled(size, u8(0)))
  other = encode(rate, List.filled(size, u8(0b0101_0101)))
  var received = heard(zeros)
  for index in 0..received.size - 100 {
    if zeros.is_one(index) != other.is_one(index) { received[index] = 0 }
  }

  received
}

test confidence {
  0.0             => 0
  0.2             => 0
  0.3             => 1
  -0.3            => -1
  3.0             => 6
  -7.5            => -15
  1e300           => 15
  -F64.infinity() => -15
  0.0 / 0.0       => 0
}

test rate_for {
  -20.0          => :one_half
  2.9            => :one_half
  3.0            => :two_thirds
  4.0            => :three_quarters
  5.0            => :five_sixths
  6.0            => :seven_eighths
  F64.infinity() => :seven_eighths
  0.0 / 0.0      => :one_half
}

test rate_for {
  6.0, 0            => :seven_eighths
  6.0, 64           => :seven_eighths
  6.0, 65           => :five_sixths
  6.0, 1000         => :five_sixths
  6.0, 10_000       => :three_quarters
  6.0, 500_000      => :two_thirds
  6.99, 1280        => :five_sixths
  7.01, 1280        => :seven_eighths
  4.99, 25_600      => :one_half
  5.01, 25_600      => :two_thirds
  5.9, 500_000      => :one_half
  8.9, 500_000      => :five_sixths
  9.0, 500_000      => :seven_eighths
  11.2, 400_000_000 => :five_sixths
  11.3, 400_000_000 => :seven_eighths
  2.9, 0            => :one_half
  3.0, 0            => :two_thirds
}

test "a ratio that isn't finite gets the same rate at any size" {
  size = each(0, 500_000, Size.largest())
  expect rate_for(F64.nan(), size) == :one_half
  expect rate_for(-F64.infinity(), size) == :one_half
  expect rate_for(F64.infinity(), size) == :seven_eighths
}

// Each threshold, with the rates below and above it.
const thresholds: List<(F64, Rate, Rate)> = [
  (3.0, :one_half, :two_thirds),
  (4.0, :two_thirds, :three_quarters),
  (5.0, :three_quarters, :five_sixths),
  (6.0, :five_sixths, :seven_eighths),
]

test "with no size, or up to 64 bytes, a rate starts exactly at its threshold" {
  (threshold, lower, higher) = each(thresholds)
  just_under = threshold.nextafter(0.0)
  expect rate_for(threshold) == higher and rate_for(just_under) == lower
  for size in 0..=64 {
    expect rate_for(threshold, size) == higher and rate_for(just_under, size) == lower
  }
}

test "past 64 bytes, a rate starts a decibel later for each factor of 20" (seed: u32) {
  var rng = random.new(seed)
  for power in 6..56 {
    size = rng.between(1 << power, 2 << power)
    margin = (F64(size).log2() - 6.0) / F64(20.0).log2()
    for (threshold, lower, higher) in thresholds {
      expect rate_for(threshold + margin + 1e-9, size) == higher
      expect rate_for(threshold + margin - 1e-9, size) == lower
    }
  }
}

fn margin_rises_to(size: Size) -> Bool { 0.0 <= margin_db(size - 1) <= margin_db(size) <= 12.0 }

test "one more byte never lowers the margin, at any size up to a megabyte" {
  for size in 1..=1 << 20 { expect margin_rises_to(size) }
}

// At the largest sizes, a byte adds less than the logarithm's rounding error.
test "nor does it at larger sizes" (seed: u32) {
  var rng = random.new(seed)
  for power in 20..56 {
    expect margin_rises_to(2 << power)
    for _ in 0..100 { expect margin_rises_to(rng.between(1 << power, 2 << power)) }
  }
}

test "without noise, a report comes back exactly" (rate: Rate, report: List<u8>) {
  var decoder = Decoder.new()
  expect decoder.decode(rate, heard(encode(rate, report))) == report
}

test "every short length comes back at every rate, however faint or uneven the signal" {
  rate = each(Rate.all)
  var rng = random.new(1), decoder = Decoder.new()
  for size in 0..60 {
    for report in [rng.bytes(size), List.filled(size, u8(0)), List.filled(size, u8(0xff))] {
      var received = heard(encode(rate, report), 1)
      expect decoder.decode(rate, received) == report
      for edit confidence in received { confidence *= i8(1 + rng.below(15)) }
      expect decoder.decode(rate, received) == report
    }
  }
}

// Two frames differ in at least this many sent bits.
table free_distance(rate: Rate) -> Int {
  :one_half       => 10
  :two_thirds     => 6
  :three_quarters => 5
  :five_sixths    => 4
  :seven_eighths  => 3
}

test "errors and erasures within the code's distance are corrected" (rate: Rate, seed: u32) {
  var rng = random.new(seed), decoder = Decoder.new()
  report = rng.bytes(rng.below(6))
  var received = heard(encode(rate, report))

  // They're close together, which is the hardest case. An error uses up twice what an erasure does.
  start = rng.below(received.size - 16 + 1)
  var room = free_distance(rate) - 1
  for index in rng.sample(List.filled_by(16, offset => start + offset), room) {
    if room >= 2 and rng.chance(0.5) {
      received[index] = -received[index]
      room -= 2
    } else if room >= 1 {
      received[index] = 0
      room -= 1
    }
  }

  expect decoder.decode(rate, received) == report
}

test "a report is returned just when the plain decoder's frame is intact" (rate: Rate, seed: u32) {
  var rng = random.new(seed), decoder = Decoder.new()
  for damage in [0.0, 0.002, 0.02, 0.1] {
    size = rng.below(24)
    sent = encode(rate, rng.bytes(size))
    received = with_noise(edit rng, sent, damage)
    frame = plain.best_frame(plain.restore(rate, received, size + frames.checksum_size))
    expected: Answer = if frames.is_intact(frame) {
      :report(copy frame[..size])
    } else {
      :refused(:bad_checksum)
    }

    expect answer(edit decoder, rate, received) == expected
  }
}

test "a well encoded frame with the wrong checksum is refused" (
  rate: Rate,
  report: List<u8>,
  place: u16,
) {
  var frame = frames.seal(report), decoder = Decoder.new()
  frame[place % frame.size] ^= 1
  expect decoder.decode(rate, heard(encoder.encode(rate, frame))) fails :bad_checksum
}

test "pure noise is refused" (rate: Rate, size: u8, seed: u32) {
  var rng = random.new(seed), decoder = Decoder.new(), received = List<Confidence>()
  for _ in 0..bit_count(rate, size) { received.push(i8(rng.below(31) - 15)) }
  expect decoder.decode(rate, received) fails :bad_checksum
}

test "silence or a stuck receiver is never taken for a report" {
  rate = each(Rate.all)
  var decoder = Decoder.new()
  for size in 0..40 {
    for level in [0, -1, 1, -15, 15] {
      received = List<Confidence>.filled(bit_count(rate, size), i8(level))
      expect decoder.decode(rate, received) fails :bad_checksum
    }
  }
}

test "64 bytes come back when heard faintly, but not from silence or a stuck receiver" {
  (rate, length) = each(
    (Rate.one_half, 1100),
    (Rate.two_thirds, 825),
    (Rate.three_quarters, 734),
    (Rate.five_sixths, 660),
    (Rate.seven_eighths, 629),
  )
  report = random.new(1).bytes(64)
  received = heard(encode(rate, report), 1)
  var decoder = Decoder.new()
  expect received.size == length
  expect decoder.decode(rate, received) == report
  expect decoder.decode(rate, List.filled(length, i8(each(0, 15, -15)))) fails :bad_checksum
}

test "a length that no report has is refused" {
  rate = each(Rate.all)
  var decoder = Decoder.new()
  lengths = List.filled_by(30, size => bit_count(rate, size))
  for length in 0..300 {
    if not lengths.has(length) {
      expect decoder.decode(rate, List<Confidence>.filled(length, -15)) fails :wrong_length
    }
  }
}

test "earlier reports don't change a decoder's answer" (reports: List<(Rate, u8)>, seed: u32) {
  var rng = random.new(seed), reused = Decoder.new()
  for (rate, size) in reports {
    var received = heard(encode(rate, rng.bytes(size % 32))), fresh = Decoder.new()
    for edit confidence in received {
      if rng.chance(0.02) { confidence = -confidence }
    }

    expect answer(edit reused, rate, received) == answer(edit fresh, rate, received)
  }
}

test "the buffers stay at the size of the longest report" {
  var decoder = Decoder.new()
  for size in [10, 96, 0, 96, 50] {
    _ = decoder.decode(:two_thirds, with_an_error(encode(:two_thirds, List.filled(size, u8(7)))))
  }

  // A row has one bit for each of 64 states in each of eight steps.
  expect decoder.frame.size == 100 + clean.slack and decoder.choices.size == 100
}

// A system may refuse a large request, even if the room would never be touched.
test "if the paths meet, a decoder asks for at most 34 MB more than the report's size" {
  set_time_limit(120s)
  rate = each(Rate.all)
  size = each(0, 1000, 600_000)
  sent = encode(rate, random.new(1).bytes(size))

  // Searching a long report is slow here, so that's done at one rate.
  is_searched = if size <= 1000 or rate is :seven_eighths { each(false, true) } else { false }
  received = if is_searched { with_an_error(sent) } else { heard(sent) }
  var decoder = Decoder.new()
  expect sim.bytes_allocated(() => { _ = decoder.decode(rate, received) }) <= size + 34_000_000
}

test "a decoder only allocates for a report that's longer than any before" {
  var decoder = Decoder.new(), rng = random.new(1)
  _ = decoder.decode(:one_half, heard(encode(:one_half, rng.bytes(1000))))
  damaged = with_an_error(encode(:seven_eighths, rng.bytes(1000)))
  expect sim.bytes_allocated(() => { _ = decoder.decode(:seven_eighths, damaged) }) == 0
}

test "nor does it allocate for a report whose paths don't meet" {
  rate = each(Rate.all)
  var decoder = Decoder.new()
  size = 1500
  _ = decoder.decode(rate, heard(encode(rate, List.filled(size, u8(0)))))
  received = with_paths_apart(rate, size)
  expect sim.bytes_allocated(() => {
    _ = decoder.decode(rate, received) catch _ {}
  }) == 0

  expect decoder.choices.size == size + frames.checksum_size
}

test "a long report is decoded again without allocating, even after a short one" {
  set_time_limit(120s)
  var decoder = Decoder.new(), rng = random.new(1), is_returned = false
  (long, short) = (rng.bytes(600_000), rng.bytes(10))
  received = with_an_error(encode(:seven_eighths, long))
  expect decoder.decode(:seven_eighths, received) == long
  expect decoder.decode(:seven_eighths, heard(encode(:seven_eighths, short))) == short
  expect sim.bytes_allocated(() => {
    is_returned = decoder.decode(:seven_eighths, received) == long
  }) == 0

  expect is_returned
}

type Hearing = perfect | one_error | paths_apart | silence | cut_short
data Reception { rate: Rate, received: List<Confidence> }

fn Reception.new(rate: Rate, size: Size, hearing: Hearing) -> Reception {
  sent = encode(rate, random.new(size).bytes(size))
  received: List<Confidence> = match hearing {
    :perfect => heard(sent)
    :one_error => with_an_error(sent)
    :paths_apart => with_paths_apart(rate, size)
    :silence => List.filled(sent.size, 0)
    :cut_short => copy heard(sent)[..sent.size - 1]
  }

  Reception { rate, received }
}

fn decode_all(edit decoder: Decoder, receptions: [Reception]) {
  for reception in receptions {
    _ = decoder.decode(reception.rate, reception.received) catch _ {}
  }
}

// Nothing is freed, so all that's been asked for is what's held.
test "however it's reused, a decoder holds 65 bytes for each byte of the longest frame" (
  reports: List<(Rate, u8, Hearing)>,
) {
  var decoder = Decoder.new(), held = 0, longest = 0
  for (rate, size, hearing) in reports {
    receptions = [Reception(rate, 2 * Int(size), hearing)]
    longest = max(longest, 2 * Int(size) + frames.checksum_size)
    held += sim.bytes_allocated(() => decode_all(edit decoder, receptions))

    // The frame's copy has a few spare bytes, and no list takes fewer than 16.
    expect held <= 65 * longest + 16
  }
}

test "a decoder never allocates for a reception that it has decoded before" (seed: u32) {
  var rng = random.new(seed), decoder = Decoder.new(), receptions = List<Reception>()
  for _ in 0..5 {
    (rate, hearing) = (sim.one_of(Rate.all), sim.one_of(Hearing.all))
    receptions.push(Reception(rate, rng.below(1 << rng.below(11)), hearing))
  }

  decode_all(edit decoder, receptions)
  rng.shuffle(edit receptions)
  expect sim.bytes_allocated(() => decode_all(edit decoder, receptions)) == 0
}

// The report of 600,000 bytes above covers :one_error.
test "nor for one that it has decoded before and is longer than the room that it reserves" {
  set_time_limit(120s)
  hearing = each(Hearing.perfect, :paths_apart, :silence, :cut_short)
  var decoder = Decoder.new()
  size = max_reserved_rows + 1000
  var receptions: List<Reception> = [Reception(:seven_eighths, size, hearing)]
  for other in Hearing.all { receptions.push(Reception(:one_half, 10, other)) }
  expect sim.bytes_allocated(() => decode_all(edit decoder, receptions))
    <= 65 * (size + frames.checksum_size) + clean.slack
  expect sim.bytes_allocated(() => decode_all(edit decoder, receptions)) == 0
  if hearing is :paths_apart { expect decoder.choices.size > max_reserved_rows }
}

fn part_bit_counts(rate: Rate, size: Size) -> List<Int> {
  List.filled_by(3, number => part_bit_count(rate, size, number))
}

test part_bit_counts {
  :one_half, 64       => [1100, 550, 550]
  :two_thirds, 64     => [825, 138, 137]
  :three_quarters, 64 => [734, 183, 183]
  :five_sixths, 64    => [660, 220, 220]
  :seven_eighths, 64  => [629, 236, 235]
  :two_thirds, 0      => [57, 10, 9]
}

fn part_of_ice(number: PartNumber) -> (Int, Text) {
  sent = encode_part(:three_quarters, "ice", number)
  (sent.size, codec.hex(sent.bytes))
}

test part_of_ice {
  0         => (83, "26865d9f46587d980e58a0")
  1         => (21, "e592c8")
  2         => (20, "f46330")
  4         => (21, "e592c8")
  1_000_000 => (21, "e592c8")
}

test "part 0 is what the rate sends" (rate: Rate, report: List<u8>) {
  expect encode_part(rate, report, 0) == encode(rate, report)
}
