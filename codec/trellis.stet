// Takes the Viterbi search through a frame's steps. A state is the encoder's last six bits, with
// the newest lowest, and its metric is the cost of the cheapest path that leads to it.
//
// All 64 metrics are one vector, and a step updates them in place: two states that differ only in
// their oldest bit hand their lanes to the two that follow them. So a state's lane is its number
// rotated, and by one bit less after each step. Every fourth step moves them all, which keeps the
// other three within 16 bytes, where shuffles are quick. After each four, lane k has state k.

import masks
import cpu/simd512
import ./code
import ./rates { Rate }
import ./soft { Confidence, max_confidence }

// A byte for each state.
pub type Row = [u8; 64]

// A state's cost is `subtracted` plus its metric. `used` counts the received bits so far.
pub data Search { metrics: Row, subtracted: Int, used: Size }

// Why a metric never overflows. Of the two ways into a state, which send opposite symbols, one
// costs at most 15. So the highest metric rises by at most 15 in a step that sends both symbols,
// and not at all in a step that sends one. Until a fifth step sends both, no sum is more than 75
// above where the highest began, and breaking a tie adds 1. `make_room` is called before then.
const ceiling = 255 - 1 - 5 * max_confidence

// Just one path leads from state 0 to each state in six steps. Working out its cost means that no
// metric has to stand for "unreachable", which a byte has no room for.
pub simd fn open(rate: Rate, received: [Confidence]) -> Search {
  claim never allocates

  simd512.enable()
  var metrics = [u8(0); 64], used = 0
  for position in 0..2 * code.memory {
    if rates.is_sent(rate, position) {
      ones = opening_symbols[position]
      confidence = received[used]
      for k in 0..64 { metrics[k] +%= soft.cost(ones[k] == 1, confidence) }
      used += 1
    }
  }

  Search { metrics, subtracted: 0, used }
}

const opening_symbols: List<Row> = List.filled_by(2 * code.memory, position => {
  var ones = [u8(0); 64]
  taps = if position % 2 == 0 { code.x_taps } else { code.y_taps }
  for state in 0..64 {
    ones[state] = u8(Int(code.symbol(state >> (5 - position / 2), taps)))
  }

  ones
})

// Takes eight steps for each row, and records in it the eight choices on each state's cheapest
// path, first one highest. A choice is the bit that left the state, so that's a byte of the frame,
// and its top six bits are the state that the path was in before. The search must be a whole number
// of puncturing patterns past its opening.
pub simd fn Search.advance(edit self, rate: Rate, received: [Confidence], edit rows: [Row]) {
  claim never allocates

  simd512.enable()

  // Each rate gets its own copy of the loop, which does nothing for the symbols that aren't sent.
  match rate {
    :one_half => @advance_at(:one_half, received, edit rows)
    :two_thirds => @advance_at(:two_thirds, received, edit rows)
    :three_quarters => @advance_at(:three_quarters, received, edit rows)
    :five_sixths => @advance_at(:five_sixths, received, edit rows)
    :seven_eighths => @advance_at(:seven_eighths, received, edit rows)
  }
}

inline fn Search.advance_at(edit self, rate: Rate, received: [Confidence], edit rows: [Row]) {
  var search = copy self
  for start in 0..rows.size by rate.period {
    // The pattern is back where it began after `period` bytes, which is at most 7. They're written
    // out because a loop over them isn't unrolled.
    search.take_byte(rate, received, start, 0, edit rows)
    search.take_byte(rate, received, start, 1, edit rows)
    search.take_byte(rate, received, start, 2, edit rows)
    search.take_byte(rate, received, start, 3, edit rows)
    search.take_byte(rate, received, start, 4, edit rows)
    search.take_byte(rate, received, start, 5, edit rows)
    search.take_byte(rate, received, start, 6, edit rows)
  }

  self = search
}

// Takes the eight steps for row `start + phase`, if the pattern and the rows go that far.
inline fn Search.take_byte(
  edit self,
  rate: Rate,
  received: [Confidence],
  start: Size,
  phase: Size,
  edit rows: [Row],
) {
  if phase >= rate.period or start + phase >= rows.size { return }

  first = code.memory + 8 * phase
  count = rates.sent_before(rate, first + 8) - rates.sent_before(rate, first)
  heard = received[@used..@used + count]
  var paths = [u8(0); 64]
  for k in 0..64 { paths[k] = u8(4 * k) }
  for offset in 0..8 {
    if offset == 0 or (offset == 4 and rate is :one_half) { @make_room() }
    at = rates.sent_before(rate, first + offset) - rates.sent_before(rate, first)
    costs = branch_costs(rate, first + offset, offset % 4, heard[at..])
    take_step(offset % 4, costs, edit @metrics, edit paths)

    // The two bits that have just entered each state are the last two that will leave it.
    if offset == 1 {
      for k in 0..64 { paths[k] |= u8(state_in(k, 1) % 4) }
    }
  }

  rows[start + phase] = paths
  @used += count
}

// The state that a lane has after the step at this turn, from 0 to 3.
inline fn state_in(lane: Int, turn: Int) -> Int { ((lane * 65) >> (3 - turn)) & 63 }

// Renormalises the metrics if any is over the ceiling, by subtracting the lowest from them all.
inline fn Search.make_room(edit self) {
  if masks.bitmask_x64(k => @metrics[k] > ceiling) != 0 {
    var lowest: u8 = 255
    for k in 0..64 { lowest = min(lowest, @metrics[k]) }
    for k in 0..64 { @metrics[k] -%= lowest }
    @subtracted += lowest

    // Changing at most 11 symbols turns the best path into one to any other state, so no metric is
    // now over 165.
    if masks.bitmask_x64(k => @metrics[k] > ceiling) != 0 { panic("a path metric could overflow") }
  }
}

// What each lane pays for its first way in, and for its other.
data Costs { first: Row, other: Row }

// Each lane keeps the cheaper of its two ways in, and in a tie, the one whose oldest bit was 1. The
// sums can't wrap, as `ceiling` explains.
inline fn take_step(turn: Int, costs: Costs, edit metrics: Row, edit paths: Row) {
  var first = copy metrics, first_paths = copy paths
  var other = [u8(0); 64], other_paths = [u8(0); 64]
  if turn == 0 {
    for k in 0..64 { first[k] = metrics[state_in(k, 0) / 2 + 32] }
    for k in 0..64 { other[k] = metrics[state_in(k, 0) / 2] }
    for k in 0..64 { first_paths[k] = paths[state_in(k, 0) / 2 + 32] }
    for k in 0..64 { other_paths[k] = paths[state_in(k, 0) / 2] }
  } else {
    for k in 0..64 { other[k] = metrics[k ^ (8 >> turn)] }
    for k in 0..64 { other_paths[k] = paths[k ^ (8 >> turn)] }
  }

  for k in 0..64 {
    by_first = first[k] +% costs.first[k]
    by_other = other[k] +% costs.other[k]
    metrics[k] = min(by_first, by_other)
    is_other = if turn == 0 {
      by_other < by_first
    } else {
      by_other < by_first +% u8(1 - first_oldest_bit(k, turn))
    }

    paths[k] = if is_other { other_paths[k] } else { first_paths[k] }
  }
}

// The oldest bit of the state that a lane's first way in comes from. Except at turn 0, that's the
// state that the lane had before.
inline fn first_oldest_bit(lane: Int, turn: Int) -> Int {
  if turn == 0 { 1 } else { (lane >> (3 - turn)) & 1 }
}

// `heard` starts with the step's first symbol that was sent.
inline fn branch_costs(rate: Rate, step: Int, turn: Int, heard: [Confidence]) -> Costs {
  var first = [u8(0); 64], other = [u8(0); 64], at = 0
  for symbol in 0..2 {
    if rates.is_sent(rate, 2 * step + symbol) {
      row = max_confidence + Int(heard[at])
      for k in 0..64 { first[k] +%= cost_rows[turn][symbol][0][row][k] }
      for k in 0..64 { other[k] +%= cost_rows[turn][symbol][1][row][k] }
      at += 1
    }
  }

  Costs { first, other }
}

// For each turn and symbol (x or y), and by confidence, the cost of each lane's first way in, and
// of its other, which sends the opposite symbol.
type CostRows = [[[[Row; 2 * max_confidence + 1]; 2]; 2]; 4]

const cost_rows: CostRows = make_cost_rows()

fn make_cost_rows() -> CostRows {
  var rows: CostRows = [[[[[0; 64]; 2 * max_confidence + 1]; 2]; 2]; 4]
  for turn in 0..4 {
    for symbol, taps in [code.x_taps, code.y_taps] {
      for row in 0..=2 * max_confidence {
        for k in 0..64 {
          register = 64 * first_oldest_bit(k, turn) + state_in(k, turn)
          is_one = code.symbol(register, taps)
          rows[turn][symbol][0][row][k] = soft.cost(is_one, i8(row - max_confidence))
          rows[turn][symbol][1][row][k] = soft.cost(not is_one, i8(row - max_confidence))
        }
      }
    }
  }

  rows
}
