// Why the metrics stay close enough together to fit in bytes.

import ../model { heard, metric, sent_in, step_cost, symbol }
import ../rates { Rate }
import ../soft { Confidence }
import ./symbols

// The two ways into a state send opposite symbols, so one of them is free if the step sends one
// symbol, and costs at most 15 if it sends both.
pub proof fn one_way_is_cheap(rate: Rate, received: [Confidence], step: Int, state: Int) {
  require step >= 0, 0 <= state < 64
  claim min(step_cost(rate, received, step, state), step_cost(rate, received, step, state + 64))
    <= 15 * (sent_in(rate, step) - 1)
}

// No two states' metrics differ by more than 11 sure symbols.
pub proof fn metrics_are_close(rate: Rate, received: [Confidence], steps: Int, a: Int, b: Int) {
  require 0 <= a < 64, 0 <= b < 64
  claim metric(rate, received, steps, a) <= metric(rate, received, steps, b) + 11 * 15

  metrics_differ_by_weight(rate, received, steps, u8(a), u8(b))
  weight_is_small(u8(a) ^ u8(b))
}

// The number of 1s that are sent on the shortest way from state 0 to this one. The code is linear,
// so changing that many symbols turns a path to `a` into a path to `a ^ state`.
spec fn weight(state: Int) -> Int {
  claim result >= 0

  if state <= 0 {
    0
  } else {
    weight(state / 2) + Int(symbol(state, 0)) + Int(symbol(state, 1))
  }
}

proof fn weight_is_small(state: Int) {
  require 0 <= state < 64
  claim weight(state) <= 11
}

proof fn metrics_differ_by_weight(rate: Rate, received: [Confidence], steps: Int, a: u8, b: u8) {
  require a < 64, b < 64
  claim metric(rate, received, steps, a) <= metric(rate, received, steps, b) + 15 * weight(a ^ b)
  decreases max(steps, 0)

  if steps > 0 and a != b {
    prove (a / 2) ^ (b / 2) == (a ^ b) / 2
      and u8(a / 2 + 32) ^ u8(b / 2 + 32) == (a ^ b) / 2 by bits
    prove u8(a + 64) ^ u8(b + 64) == a ^ b and a ^ b != 0 by bits
    metrics_differ_by_weight(rate, received, steps - 1, a / 2, b / 2)
    metrics_differ_by_weight(rate, received, steps - 1, a / 2 + 32, b / 2 + 32)

    // Whichever way into `b` is cheaper, the matching way into `a` costs at most its symbols more.
    costs_differ_by_symbols(rate, received, steps - 1, a, b)
    costs_differ_by_symbols(rate, received, steps - 1, a + 64, b + 64)
  }
}

proof fn costs_differ_by_symbols(rate: Rate, received: [Confidence], step: Int, a: u8, b: u8) {
  require a < 128, b < 128
  claim step_cost(rate, received, step, a)
    <= step_cost(rate, received, step, b) + 15 * (Int(symbol(a ^ b, 0)) + Int(symbol(a ^ b, 1)))

  symbols.code_is_linear(a, b)
}
