// The soft-decision Viterbi decoder. A state is the encoder's last six bits, with the newest
// lowest, and its metric is the cost of the cheapest path that leads to it.
//
// Why a metric fits in a byte: a step costs at most 30, and any state can be reached from any other
// in six steps. Renormalising makes the lowest metric 0, and the lowest was no higher than that at
// any earlier step. So no metric is over 6 * 30 for the next six steps, and after eight, when it's
// time to renormalise again, no sum has been over 8 * 30 = 240.

import masks
import ./code
import ./soft { Confidence, max_confidence }

type Metrics = [u8; 64]

const max_step_cost = 2 * max_confidence

// Finds the frame that fits the symbols best, and returns its cost. `decisions` is scratch space,
// with a bit for each state in each step.
pub fn decode(symbols: [Confidence], edit decisions: [u64], edit frame: [u8]) -> Int {
  require decisions.size == 8 * frame.size
  require symbols.size == 2 * (code.memory + decisions.size)
  claim never allocates

  cost = search(symbols, edit decisions)
  trace_back(decisions, edit frame)
  cost
}

// Returns the cost of the cheapest path from state 0 to state 0. The first six steps have no choice
// to record, so `decisions[n]` is from step n + 6, and tells which bit n of the frame was.
simd fn search(symbols: [Confidence], edit decisions: [u64]) -> Int {
  require symbols.size == 2 * (code.memory + decisions.size)

  var metrics = opening_metrics(symbols[..2 * code.memory])
  var subtracted = 0, peaks = [u8(0); 32]
  for byte in 0..decisions.size / 8 {
    subtracted += renormalise(edit metrics)
    for bit in 0..8 {
      for k in 0..32 { peaks[k] = max(peaks[k], max(metrics[k], metrics[k + 32])) }
      step = code.memory + 8 * byte + bit
      decisions[8 * byte + bit] = advance(edit metrics, symbols[2 * step], symbols[2 * step + 1])
    }
  }

  // A guard on each sum would slow the loop by half. This one check covers them all, since a sum
  // can only wrap if a metric was already within a step's cost of the top.
  if peaks.any(peak => peak > 255 - max_step_cost) { panic("a path metric was about to overflow") }
  subtracted + metrics[0]
}

// Just one path leads from state 0 to each state in six steps. Working out its cost means that no
// metric has to stand for "unreachable", which a byte has no room for.
fn opening_metrics(symbols: [Confidence]) -> Metrics {
  require symbols.size == 2 * code.memory

  var metrics = [u8(0); 64]
  for step in 0..code.memory {
    (same, flipped) = branch_costs(symbols[2 * step], symbols[2 * step + 1])
    for k in reverse 0..1 << step {
      metrics[2 * k + 1] = metrics[k] + flipped[k]
      metrics[2 * k] = metrics[k] + same[k]
    }
  }

  metrics
}

// Subtracts the lowest metric from all of them, and returns it.
inline fn renormalise(edit metrics: Metrics) -> u8 {
  var lowest: u8 = 255
  for k in 0..64 { lowest = min(lowest, metrics[k]) }
  for k in 0..64 { metrics[k] = metrics[k] -% lowest }
  lowest
}

// Takes one step. States k and k + 32 both lead to states 2k and 2k + 1, each of which keeps the
// cheaper way in. The result has a 1 where that came from k + 32: in bit k for state 2k, and in bit
// k + 32 for state 2k + 1.
inline fn advance(edit metrics: Metrics, x: Confidence, y: Confidence) -> u64 {
  (same, flipped) = branch_costs(x, y)
  var even = [u8(0); 32], even_by_high = [u8(0); 32]
  var odd = [u8(0); 32], odd_by_high = [u8(0); 32]
  for k in 0..32 {
    even_by_high[k] = metrics[k + 32] +% flipped[k]
    odd_by_high[k] = metrics[k + 32] +% same[k]
    even[k] = min(metrics[k] +% same[k], even_by_high[k])
    odd[k] = min(metrics[k] +% flipped[k], odd_by_high[k])
  }

  for k in 0..32 {
    metrics[2 * k] = even[k]
    metrics[2 * k + 1] = odd[k]
  }

  even_choices = masks.bitmask_x32(k => even[k] == even_by_high[k])
  odd_choices = masks.bitmask_x32(k => odd[k] == odd_by_high[k])
  u64(even_choices) | (u64(odd_choices) << 32)
}

// The costs of going from each state k to state 2k, and of the opposite symbols, which are sent if
// either the newest or the oldest bit is different.
inline fn branch_costs(x: Confidence, y: Confidence) -> ([u8; 32], [u8; 32]) {
  x_row = max_confidence + Int(x)
  y_row = max_confidence + Int(y)
  var same = [u8(0); 32], flipped = [u8(0); 32]
  for k in 0..32 { same[k] = x_costs[x_row][k] +% y_costs[y_row][k] }
  for k in 0..32 {
    flipped[k] = x_costs[x_row][k + 32] +% y_costs[y_row][k + 32]
  }

  (same, flipped)
}

// Has a row for each confidence, with the symbol's 32 costs and then its opposite's.
type CostTable = [[u8; 64]; 2 * max_confidence + 1]

const x_costs: CostTable = cost_table(code.x_taps)
const y_costs: CostTable = cost_table(code.y_taps)

fn cost_table(taps: code.Register) -> CostTable {
  var rows = [[u8(0); 64]; 2 * max_confidence + 1]
  for row in 0..rows.size {
    confidence = i8(row - max_confidence)
    for k in 0..32 {
      rows[row][k] = soft.cost(code.symbol(2 * k, taps), confidence)
      rows[row][k + 32] = soft.cost(not code.symbol(2 * k, taps), confidence)
    }
  }

  rows
}

// Follows the choices back from state 0. It tracks where the state's bit is in a step's decisions,
// which is the state rotated right by one, since that takes fewer dependent instructions.
simd fn trace_back(decisions: [u64], edit frame: [u8]) {
  require decisions.size == 8 * frame.size

  var place: u64 = 0
  for byte in reverse 0..frame.size {
    var value: u64 = 0
    for bit in reverse 0..8 {
      choice = (decisions[8 * byte + bit] >> Int(place & 63)) & 1
      value |= choice << (7 - bit)
      place = ((place >> 1) & 15) | ((place & 1) << 5) | (choice << 4)
    }

    frame[byte] = u8(value)
  }
}
