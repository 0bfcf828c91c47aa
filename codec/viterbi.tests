import random
import ./plain

fn decoded(symbols: [Confidence]) -> (List<u8>, Int) {
  size = (symbols.size - 12) / 16
  var decisions = List.filled(8 * size, u64.max_value()), frame = List.filled(size, u8(0xa5))
  cost = decode(symbols, edit decisions, edit frame)
  (frame, cost)
}

// The chosen frame is encoded and scored afresh, so this covers the traceback as well as the
// metrics.
fn is_decoded_best(symbols: [Confidence]) -> Bool {
  (frame, cost) = decoded(symbols)
  cost == plain.best_score(symbols) and cost == plain.score(plain.convolve(frame), symbols)
}

fn noise(edit rng: random.Rng, frame_size: Size, levels: [Confidence]) -> List<Confidence> {
  var symbols = List<Confidence>()
  for _ in 0..16 * frame_size + 12 { symbols.push(levels[rng.below(levels.size)]) }
  symbols
}

test "a clean frame comes back at no cost" (frame: List<u8>) {
  expect decoded(plain.heard(plain.convolve(frame))) == (frame, 0)
}

test "the path scores as well as the plain decoder's" (
  opening: [Confidence; 12],
  bytes: List<[Confidence; 16]>,
) {
  var symbols = List<Confidence>()
  symbols.extend(opening)
  for byte in bytes { symbols.extend(byte) }
  expect is_decoded_best(symbols)
}

test "no frame of one byte scores better than the chosen one" (symbols: [Confidence; 28]) {
  (frame, _) = decoded(symbols)
  chosen = plain.score(plain.convolve(frame), symbols)
  for other in 0..256 {
    expect chosen <= plain.score(plain.convolve([u8(other)]), symbols)
  }
}

test "loud noise, ties and silence don't upset the metrics" (seed: u32) {
  var rng = random.new(seed)
  expect is_decoded_best(noise(edit rng, 20, [-15, 15]))
  expect is_decoded_best(noise(edit rng, 5, [-15, 0, 15]))
  expect is_decoded_best(noise(edit rng, 5, [-1, 0, 1]))
  expect is_decoded_best(noise(edit rng, 2, [0]))
}

test "a long frame's cost goes far past what 16 bits hold" {
  var rng = random.new(2)
  symbols = noise(edit rng, 2500, [-15, 15])
  expect decoded(symbols).1 > 65_535
  expect is_decoded_best(symbols)
}

// A clean signal spreads the metrics furthest apart, and errors just after it then raise them all.
test "every burst of errors between two renormalisations leaves room in the metrics" {
  set_time_limit(120s)
  clean = plain.heard(plain.convolve([0, 0, 0]))
  for burst in 0..1 << 16 {
    var symbols = copy clean
    for index in 0..16 {
      if (burst >> index) & 1 == 1 { symbols[28 + index] = 15 }
    }

    expect decoded(symbols).1 <= 15 * burst.count_ones()
  }
}

test "a few sure symbols outweigh more doubtful ones" {
  // The frames 0x00 and 0x80 differ in ten symbols. Nine lean a little toward 0x80, and those that
  // the two share are sure, which rules out any third frame.
  var symbols = List<Confidence>()
  for symbol in plain.convolve([0x80]) {
    symbols.push(if symbol { 1 } else { -15 })
  }

  symbols[0] = -10
  expect decoded(symbols) == ([0x00], 9)
  symbols[0] = -8
  expect decoded(symbols) == ([0x80], 8)
}
