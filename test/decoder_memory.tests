// How much memory a decoder holds, and when it allocates.

import random
import sim
import ../codec/clean
import ../codec/frames
import ../glacier {
  Bits, Confidence, Decoder, Rate, encode, frame_bytes_held, reserved_rows, rows_held,
}
import ./helpers { heard, padded }

fn with_an_error(sent: Bits) -> List<Confidence> {
  var received = heard(sent)
  received[20] = -received[20]
  received
}

// Only the bits that two reports share are heard, so both cost nothing until near the end.
fn with_paths_apart(rate: Rate, size: Size) -> List<Confidence> {
  zeros = encode(rate, List.filled(size, u8(0)))
  other = encode(rate, List.filled(size, u8(0b0101_0101)))
  var received = heard(zeros)
  for index in 0..received.size - 100 {
    if zeros.is_one(index) != other.is_one(index) { received[index] = 0 }
  }

  received
}

test "a decoder's buffers stay at the size of the longest report" {
  var decoder = Decoder.new()
  for size in [10, 96, 0, 96, 50] {
    _ = decoder.decode(:two_thirds, with_an_error(encode(:two_thirds, List.filled(size, u8(7)))))
  }

  // A row has one bit for each of 64 states in each of eight steps.
  expect frame_bytes_held(decoder) == 100 + clean.slack and rows_held(decoder) == 100
}

// A system may refuse a large request, even if the room would never be touched.
test "if the paths meet, a decoder asks for at most 34 MB more than the report's size" {
  set_time_limit(120s)
  rate = each(Rate.all)
  size = each(0, 1000, 600_000)
  sent = encode(rate, random.new(1).bytes(size))

  // Searching a long report is slow here, so that's done at one rate.
  is_searched = if size <= 1000 or rate is :seven_eighths { each(false, true) } else { false }
  received = if is_searched { with_an_error(sent) } else { heard(sent) }
  var decoder = Decoder.new()
  expect sim.bytes_allocated(() => { _ = decoder.decode(rate, received) }) <= size + 34_000_000
}

test "a decoder only allocates for a report that's longer than any before" {
  var decoder = Decoder.new(), rng = random.new(1)
  _ = decoder.decode(:one_half, heard(encode(:one_half, rng.bytes(1000))))
  damaged = with_an_error(encode(:seven_eighths, rng.bytes(1000)))
  expect sim.bytes_allocated(() => { _ = decoder.decode(:seven_eighths, damaged) }) == 0
}

test "after a report of the same size, a decoder doesn't allocate for one whose paths don't meet" {
  rate = each(Rate.all)
  var decoder = Decoder.new()
  size = 1500
  _ = decoder.decode(rate, heard(encode(rate, List.filled(size, u8(0)))))
  received = with_paths_apart(rate, size)
  expect sim.bytes_allocated(() => {
    _ = decoder.decode(rate, received) catch _ {}
  }) == 0

  expect rows_held(decoder) == size + frames.checksum_size
}

test "a long report is decoded again without allocating, even after a short one" {
  set_time_limit(120s)
  var decoder = Decoder.new(), rng = random.new(1), is_returned = false
  (long, short) = (rng.bytes(600_000), rng.bytes(10))
  received = with_an_error(encode(:seven_eighths, long))
  expect decoder.decode(:seven_eighths, received) == long
  expect decoder.decode(:seven_eighths, heard(encode(:seven_eighths, short))) == short
  expect sim.bytes_allocated(() => {
    is_returned = decoder.decode(:seven_eighths, received) == long
  }) == 0

  expect is_returned
}

type Hearing = perfect | one_error | paths_apart | silence | cut_short
data Reception { rate: Rate, received: List<Confidence> }

fn Reception.new(rate: Rate, size: Size, hearing: Hearing) -> Reception {
  sent = encode(rate, random.new(size).bytes(size))
  received: List<Confidence> = match hearing {
    :perfect => heard(sent)
    :one_error => with_an_error(sent)
    :paths_apart => with_paths_apart(rate, size)
    :silence => List.filled(sent.size, 0)
    :cut_short => copy heard(sent)[..sent.size - 1]
  }

  Reception { rate, received }
}

fn decode_all(edit decoder: Decoder, receptions: [Reception]) {
  for reception in receptions {
    _ = decoder.decode(reception.rate, reception.received) catch _ {}
  }
}

// Nothing is freed, so all that's been asked for is what's held.
test "however it's reused, a decoder holds 65 bytes for each byte of the longest frame" (
  reports: List<(Rate, u8, Hearing)>,
) {
  var decoder = Decoder.new(), held = 0, longest = 0
  for (rate, size, hearing) in reports {
    receptions = [Reception(rate, 2 * Int(size), hearing)]
    longest = max(longest, 2 * Int(size) + frames.checksum_size)
    held += sim.bytes_allocated(() => decode_all(edit decoder, receptions))

    // The frame's copy has a few spare bytes, and no list takes fewer than 16.
    expect held <= 65 * longest + 16
  }
}

test "a decoder never allocates for a reception that it has decoded before" (seed: u32) {
  var rng = random.new(seed), decoder = Decoder.new(), receptions = List<Reception>()
  for _ in 0..5 {
    (rate, hearing) = (sim.one_of(Rate.all), sim.one_of(Hearing.all))
    receptions.push(Reception(rate, rng.below(1 << rng.below(11)), hearing))
  }

  decode_all(edit decoder, receptions)
  rng.shuffle(edit receptions)
  expect sim.bytes_allocated(() => decode_all(edit decoder, receptions)) == 0
}

// The report of 600,000 bytes above covers :one_error.
test "a decoder doesn't allocate again for a reception that's longer than the room it reserves" {
  set_time_limit(120s)
  hearing = each(Hearing.perfect, :paths_apart, :silence, :cut_short)
  var decoder = Decoder.new()
  size = reserved_rows + 1000
  var receptions: List<Reception> = [Reception(:seven_eighths, size, hearing)]
  for other in Hearing.all { receptions.push(Reception(:one_half, 10, other)) }
  expect sim.bytes_allocated(() => decode_all(edit decoder, receptions))
    <= 65 * (size + frames.checksum_size) + clean.slack
  expect sim.bytes_allocated(() => decode_all(edit decoder, receptions)) == 0
  if hearing is :paths_apart { expect rows_held(decoder) > reserved_rows }
}

test "a long padded log with an error comes back, and again without allocating" {
  set_time_limit(120s)
  log = random.new(1).bytes(500_000)
  sent = encode(:one_half, log)
  var received = padded(heard(sent, 4), 15), decoder = Decoder.new(), is_returned = false
  received[1000] = -received[1000]
  expect sent.size == 8_000_076 and received.size == 8_000_080
  expect decoder.decode_padded(:one_half, received) == log
  expect sim.bytes_allocated(() => {
    is_returned = decoder.decode_padded(:one_half, received) == log
  }) == 0

  expect is_returned
}
