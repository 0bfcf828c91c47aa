// The code rates, and the puncturing patterns that make them. They're the ones that DVB-S uses.

import ./code

// A pattern repeats every `period` steps. It has two digits for each step, x and then y, starting
// from the left, and a 1 means that the symbol is sent.
pub table Rate   | period: Period | pattern: u16 {
  one_half       | 1              | 0b11
  two_thirds     | 2              | 0b11_01
  three_quarters | 3              | 0b11_01_10
  five_sixths    | 5              | 0b11_01_10_01_10
  seven_eighths  | 7              | 0b11_01_01_01_10_01_10
}

pub type Period = Int where 1 <= it <= 7

// Says whether a symbol is sent, given its position among all of a frame's symbols: x0, y0, x1, y1…
pub inline fn is_sent(rate: Rate, position: Int) -> Bool {
  require position >= 0

  length = 2 * rate.period
  (rate.pattern >> (length - 1 - position % length)) & 1 == 1
}

// The number of bits that are sent before this step. Each step sends one symbol, and the first of
// each period sends both.
pub inline fn sent_before(rate: Rate, step: Int) -> Int {
  require 0 <= step <= 1 << 61

  step + step.ceil_div(rate.period)
}

// The number of bits that are sent for a frame of this many bytes.
pub fn sent_count(rate: Rate, frame_size: Int) -> Int {
  require 0 <= frame_size <= 1 << 57

  sent_before(rate, code.step_count(frame_size))
}

// The size of the frame for which this many bits are sent, if there is one.
pub fn frame_size(rate: Rate, bit_count: Size) -> Size? {
  claim if result is some(size) { sent_count(rate, size) == bit_count }
  claim every size: Size {
    if sent_count(rate, size) == bit_count { result == size }
  }

  steps = bit_count - bit_count.ceil_div(rate.period + 1)
  size = try Size.of((steps - code.memory) / 8)
  if sent_count(rate, size) == bit_count { size } else { none }
}

pub proof fn no_step_is_left_out(rate: Rate, step: Size) {
  claim is_sent(rate, 2 * step) or is_sent(rate, 2 * step + 1)
}
