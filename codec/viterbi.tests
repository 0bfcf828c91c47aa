import random
import ./plain

fn size_of(rate: Rate, received: [Confidence]) -> Size {
  rates.frame_size(rate, received.size) else panic("the test made a frame of the wrong length")
}

// What an earlier frame left in the buffers mustn't matter.
fn decoded(received: [Confidence], rate: Rate = :one_half) -> (List<u8>, Int) {
  var choices = List.filled(3, [u8(0xff); 64])
  var frame = List.filled(size_of(rate, received), u8(0xa5))
  cost = decode(rate, received, edit choices, edit frame)
  (frame, cost)
}

// The chosen frame is encoded and scored afresh, so this covers the traceback as well as the
// metrics. It has to be the plain decoder's frame too, even in a tie.
fn is_decoded_best(received: [Confidence], rate: Rate = :one_half) -> Bool {
  (frame, cost) = decoded(received, rate)
  symbols = plain.restore(rate, received, frame.size)
  cost == plain.best_score(symbols)
    and cost == plain.score(plain.convolve(frame), symbols)
    and frame == plain.best_frame(symbols)
}

fn noise(
  edit rng: random.Rng,
  rate: Rate,
  frame_size: Size,
  levels: [Confidence],
) -> List<Confidence> {
  var received = List<Confidence>()
  for _ in 0..rates.sent_count(rate, frame_size) { received.push(levels[rng.below(levels.size)]) }
  received
}

test "a clean frame comes back at no cost" (rate: Rate, frame: List<u8>) {
  expect decoded(plain.heard(plain.encode(rate, frame)), rate) == (frame, 0)
}

test "the chosen path scores as well as the plain decoder's" (
  opening: [Confidence; 12],
  bytes: List<[Confidence; 16]>,
) {
  var symbols = List<Confidence>()
  symbols.extend(opening)
  for byte in bytes { symbols.extend(byte) }
  expect is_decoded_best(symbols)
}

test "no frame of one byte scores better than the chosen one" (symbols: [Confidence; 28]) {
  (frame, _) = decoded(symbols)
  chosen = plain.score(plain.convolve(frame), symbols)
  for other in 0..256 {
    expect chosen <= plain.score(plain.convolve([u8(other)]), symbols)
  }
}

test "loud noise, ties and silence don't upset the metrics" (rate: Rate, seed: u32) {
  var rng = random.new(seed)
  expect is_decoded_best(noise(edit rng, rate, 20, [-15, 15]), rate)
  expect is_decoded_best(noise(edit rng, rate, 5, [-15, 0, 15]), rate)
  expect is_decoded_best(noise(edit rng, rate, 5, [-1, 0, 1]), rate)
  expect is_decoded_best(noise(edit rng, rate, 2, [0]), rate)
}

test "a frame may end anywhere in a pattern or a stretch" {
  rate = each(Rate.all)
  var rng = random.new(1)
  levels: List<Confidence> = List.filled_by(31, level => i8(level - 15))
  for size in List.filled_by(16, size => size)
      + [stretch - 1, stretch, stretch + 1, 2 * stretch + 3] {
    expect is_decoded_best(noise(edit rng, rate, size, levels), rate)
  }
}

test "a long frame only holds the choices of about one stretch" {
  rate = each(Rate.all)
  var rng = random.new(1), choices = List<Row>(), frame = List.filled(3000, u8(0))
  _ = decode(rate, noise(edit rng, rate, frame.size, [-9, -2, 0, 3, 15]), edit choices, edit frame)
  expect choices.size < 2 * stretch
}

// Only the symbols that two frames share are heard, so both cost nothing until the very end.
test "paths that don't meet are all kept until they do" {
  zeros = List.filled(5 * stretch, u8(0))
  other = List.filled(5 * stretch, u8(0b0101_0101))
  sent = each(zeros, other)
  var received = plain.heard(plain.convolve(sent))
  (first, second) = (plain.convolve(zeros), plain.convolve(other))
  for index in 0..received.size - 40 {
    if first[index] != second[index] { received[index] = 0 }
  }

  var choices = List<Row>(), frame = List.filled(sent.size, u8(0))
  expect decode(:one_half, received, edit choices, edit frame) == 0
  expect choices.size == frame.size
  expect is_decoded_best(received)
}

test "a long frame's cost goes far past what 16 bits hold" {
  var rng = random.new(2)
  symbols = noise(edit rng, :one_half, 2500, [-15, 15])
  expect decoded(symbols).1 > 65_535
  expect is_decoded_best(symbols)
}

// A clean signal spreads the metrics furthest apart, and errors just after it then raise them all.
test "every burst of errors between two renormalisations leaves room in the metrics" {
  set_time_limit(120s)
  clean = plain.heard(plain.convolve([0, 0, 0]))
  for burst in 0..1 << 16 {
    var symbols = copy clean
    for index in 0..16 {
      if (burst >> index) & 1 == 1 { symbols[28 + index] = 15 }
    }

    expect decoded(symbols).1 <= 15 * burst.count_ones()
  }
}

test "a few sure symbols outweigh more doubtful ones" {
  // The frames 0x00 and 0x80 differ in ten symbols. Nine lean a little toward 0x80, and those that
  // the two share are sure, which rules out any third frame.
  var symbols = List<Confidence>()
  for symbol in plain.convolve([0x80]) {
    symbols.push(if symbol { 1 } else { -15 })
  }

  symbols[0] = -10
  expect decoded(symbols) == ([0x00], 9)
  symbols[0] = -8
  expect decoded(symbols) == ([0x80], 8)
}
