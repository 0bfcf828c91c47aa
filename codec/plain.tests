// Slow and obvious versions of the codec, for tests to compare it with. They're written from the
// standard's notation, and call none of the package's code.

import ./rates { Rate }

// The x and y symbols for a step's bit and the state before it, which has the newest bit highest.
fn symbols(bit: Int, state: Int) -> [Bool; 2] {
  register = 64 * bit + state
  [(register & 0o171).count_ones() % 2 == 1, (register & 0o133).count_ones() % 2 == 1]
}

// All of a frame's symbols, with none left out.
pub fn convolve(frame: [u8]) -> List<Bool> {
  var out = List<Bool>(), state = 0
  for step in 0..8 * frame.size + 6 {
    bit = if step < 8 * frame.size { Int(frame[step / 8] >> (7 - step % 8)) % 2 } else { 0 }
    out.extend(symbols(bit, state))
    state = 32 * bit + state / 2
  }

  out
}

table pattern(rate: Rate) -> (Str, Str) {
  :one_half       => ("1", "1")
  :two_thirds     => ("10", "11")
  :three_quarters => ("101", "110")
  :five_sixths    => ("10101", "11010")
  :seven_eighths  => ("1000101", "1111010")
}

pub fn is_sent(rate: Rate, position: Int) -> Bool {
  (x, y) = pattern(rate)
  row = if position % 2 == 0 { x } else { y }
  row[position / 2 % row.size] == '1'
}

pub fn encode(rate: Rate, frame: [u8]) -> List<Bool> {
  var out = List<Bool>()
  for position, symbol in convolve(frame) {
    if is_sent(rate, position) { out.push(symbol) }
  }

  out
}
