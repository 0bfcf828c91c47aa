// Ties the package's polynomials and patterns to the model's, and has the facts about them that
// other proofs use.

import ../code { Register }
import ../model { is_sent, place, sent_before, sent_in, symbol }
import ../rates { Rate }

pub proof fn taps_match(register: Register) {
  claim code.symbol(register, code.x_taps) == symbol(register, 0)
  claim code.symbol(register, code.y_taps) == symbol(register, 1)
}

pub proof fn pattern_matches(rate: Rate, step: Int) {
  require 0 <= step < 1 << 60
  claim rates.is_sent(rate, 2 * step) == is_sent(rate, step, 0)
  claim rates.is_sent(rate, 2 * step + 1) == is_sent(rate, step, 1)
}

pub proof fn count_is(rate: Rate, step: Int) {
  require step >= 0
  claim sent_before(rate, step) == step + (step + rate.period - 1) / rate.period

  if step > 0 { count_is(rate, step - 1) }
}

pub proof fn count_matches(rate: Rate, step: Int) {
  require 0 <= step < 1 << 60
  claim rates.sent_before(rate, step) == sent_before(rate, step)
}

pub proof fn pattern_repeats(rate: Rate, start: Int, step: Int) {
  require start >= 0, step >= 0, start % rate.period == 0
  claim is_sent(rate, start + step, 0) == is_sent(rate, step, 0)
  claim is_sent(rate, start + step, 1) == is_sent(rate, step, 1)
  claim sent_before(rate, start + step) == sent_before(rate, start) + sent_before(rate, step)
}

// A later step's bits come after an earlier one's.
pub proof fn count_grows(rate: Rate, step: Int, later: Int) {
  require 0 <= step <= later
  claim sent_before(rate, step) + later - step <= sent_before(rate, later)
  claim if step < later {
    sent_before(rate, step) + sent_in(rate, step) <= sent_before(rate, later)
  }

  decreases later - step

  if step < later { count_grows(rate, step + 1, later) }
}

pub proof fn count_orders(rate: Rate, a: Int, b: Int) {
  require a >= 0, b >= 0
  claim (sent_before(rate, a) < sent_before(rate, b)) == (a < b)
}

// For a loop over the symbols x0, y0, x1, y1… of the first `steps` steps.
pub proof fn next_place(rate: Rate, position: Int, steps: Int) {
  require 0 <= position < 2 * steps, steps <= 64
  claim rates.is_sent(rate, position) == is_sent(rate, position / 2, position % 2)
  claim place(rate, (position + 1) / 2, (position + 1) % 2)
    == place(rate, position / 2, position % 2) + Int(is_sent(rate, position / 2, position % 2))
  claim place(rate, (position + 1) / 2, (position + 1) % 2) <= sent_before(rate, steps)
}

// The two ways into a state send opposite symbols, and so do the two ways out.
pub proof fn end_bits_flip_both(register: Int) {
  require 0 <= register < 64
  claim symbol(register + 64, 0) != symbol(register, 0)
  claim symbol(register + 64, 1) != symbol(register, 1)
  claim symbol(2 * register + 1, 0) != symbol(2 * register, 0)
  claim symbol(2 * register + 1, 1) != symbol(2 * register, 1)
}

pub proof fn code_is_linear(a: u8, b: u8) {
  require a < 128, b < 128
  claim symbol(a ^ b, 0) == (symbol(a, 0) != symbol(b, 0)) by bits
  claim symbol(a ^ b, 1) == (symbol(a, 1) != symbol(b, 1)) by bits
}
