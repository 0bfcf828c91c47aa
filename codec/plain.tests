// Slow and obvious versions of the codec, for tests to compare it with. They're written from the
// standard's notation, and call none of the package's code.

import ./rates { Rate }
import ./soft { Confidence }

// The x and y symbols for a step's bit and the state before it, which has the newest bit highest.
fn symbols(bit: Int, state: Int) -> [Bool; 2] {
  register = 64 * bit + state
  [(register & 0o171).count_ones() % 2 == 1, (register & 0o133).count_ones() % 2 == 1]
}

// All of a frame's symbols, with none left out.
pub fn convolve(frame: [u8]) -> List<Bool> {
  var out = List<Bool>(), state = 0
  for step in 0..8 * frame.size + 6 {
    bit = if step < 8 * frame.size { Int(frame[step / 8] >> (7 - step % 8)) % 2 } else { 0 }
    out.extend(symbols(bit, state))
    state = 32 * bit + state / 2
  }

  out
}

table pattern(rate: Rate) -> (Str, Str) {
  :one_half       => ("1", "1")
  :two_thirds     => ("10", "11")
  :three_quarters => ("101", "110")
  :five_sixths    => ("10101", "11010")
  :seven_eighths  => ("1000101", "1111010")
}

pub fn is_sent(rate: Rate, position: Int) -> Bool {
  (x, y) = pattern(rate)
  row = if position % 2 == 0 { x } else { y }
  row[position / 2 % row.size] == '1'
}

pub fn encode(rate: Rate, frame: [u8]) -> List<Bool> {
  var out = List<Bool>()
  for position, symbol in convolve(frame) {
    if is_sent(rate, position) { out.push(symbol) }
  }

  out
}

// A path pays the receiver's confidence in each symbol that it contradicts.
fn penalty(symbol: Bool, confidence: Confidence) -> Int {
  is_contradicted = if symbol { confidence < 0 } else { confidence > 0 }
  if is_contradicted { Int(confidence).abs() } else { 0 }
}

pub fn score(sent: [Bool], received: [Confidence]) -> Int {
  require sent.size == received.size

  var total = 0
  for index, symbol in sent { total += penalty(symbol, received[index]) }
  total
}

// The best score of any path from state 0 to state 0, by a Viterbi search with wide integers.
pub fn best_score(received: [Confidence]) -> Int {
  unreachable = 1 << 60
  var scores = [unreachable; 64]
  scores[0] = 0
  for step in 0..received.size / 2 {
    var next = [unreachable; 64]
    for state in 0..64 {
      for bit in 0..2 {
        [x, y] = symbols(bit, state)
        total = scores[state] + penalty(x, received[2 * step]) + penalty(y, received[2 * step + 1])
        next[32 * bit + state / 2] = min(next[32 * bit + state / 2], total)
      }
    }

    scores = next
  }

  scores[0]
}

// The frame on that best path. Where two ways into a state tie, it takes the one whose oldest bit
// is 1.
pub fn best_frame(received: [Confidence]) -> List<u8> {
  unreachable = 1 << 60
  var scores = [unreachable; 64], came_from = List<[u8; 64]>()
  scores[0] = 0
  for step in 0..received.size / 2 {
    var next = [2 * unreachable; 64], sources = [u8(0); 64]
    for state in 0..64 {
      for bit in 0..2 {
        [x, y] = symbols(bit, state)
        total = scores[state] + penalty(x, received[2 * step]) + penalty(y, received[2 * step + 1])
        to = 32 * bit + state / 2
        if total <= next[to] { (next[to], sources[to]) = (total, u8(state)) }
      }
    }

    scores = next
    came_from.push(sources)
  }

  var frame = List.filled((came_from.size - 6) / 8, u8(0)), state: u8 = 0
  for step, sources in reverse came_from {
    if step < 8 * frame.size { frame[step / 8] |= (state / 32) << (7 - step % 8) }
    state = sources[state]
  }

  frame
}

// What a receiver hears without noise.
pub fn heard(sent: [Bool], strength: Confidence = 15) -> List<Confidence> {
  var received = List<Confidence>()
  for bit in sent {
    received.push(if bit { strength } else { -strength })
  }

  received
}

// All the symbols of a frame of this many bytes, with zero for those that weren't sent.
pub fn restore(rate: Rate, received: [Confidence], frame_size: Size) -> List<Confidence> {
  var symbols = List<Confidence>(), used = 0
  for position in 0..16 * frame_size + 12 {
    if is_sent(rate, position) {
      symbols.push(received[used])
      used += 1
    } else {
      symbols.push(0)
    }
  }

  symbols
}

// Where a part's bits are, among all the symbols of a frame of this many bytes.
pub fn part_positions(rate: Rate, number: Int, frame_size: Size) -> List<Int> {
  full = List.filled_by(16 * frame_size + 12, position => position)
  if number % 3 == 0 { return full.filter(position => is_sent(rate, position)) }

  omitted = full.filter(position => not is_sent(rate, position))
  spare = if omitted.is_empty() { full } else { omitted }
  var positions = List<Int>()
  for index in number % 3 - 1..spare.size by 2 { positions.push(spare[index]) }
  positions
}
