// Takes the Viterbi search through a frame's steps. A state is the encoder's last six bits, with
// the newest lowest, and its metric is the cost of the cheapest path that leads to it.
//
// All 64 metrics are one vector, and a step updates them in place: two states that differ only in
// their oldest bit hand their lanes to the two that follow them. So a state's lane is its number
// rotated, and by one bit less after each step. Every fourth step moves them all, which keeps the
// other three within 16 bytes, where shuffles are quick. After each four, lane k has state k.

part proofs/lanes, proofs/choices

import masks
import cpu/simd512
import ./code
import ./model
import ./proofs/spread
import ./proofs/symbols
import ./rates { Rate }
import ./soft { Confidence, max_confidence }

// A byte for each state.
pub type Row = [u8; 64]

// A state's cost is `subtracted` plus its metric. `used` counts the received bits so far.
pub data Search { metrics: Row, subtracted: Int, used: Size, steps: ProofOnly<Int> }

// The search has the plain decoder's metrics, exactly, so none has overflowed.
pub spec fn Search.is_exact(self, rate: Rate, received: [Confidence]) -> Bool {
  @steps >= code.memory
    and @used == model.sent_before(rate, @steps)
    and are_exact(rate, received, @steps, 3, @metrics, @subtracted)
}

// Why a metric never overflows. Of the two ways into a state, which send opposite symbols, one
// costs at most 15. So the highest metric rises by at most 15 in a step that sends both symbols,
// and not at all in a step that sends one. Until a fifth step sends both, no sum is more than 75
// above where the highest began, and breaking a tie adds 1. `make_room` is called before then.
// `take_step` has its callers prove this, so a higher ceiling is refused.
const ceiling = 255 - 1 - 5 * max_confidence

// Just one path leads from state 0 to each state in six steps. Working out its cost means that no
// metric has to stand for "unreachable", which a byte has no room for.
pub simd fn open(rate: Rate, received: [Confidence]) -> Search {
  require received.size >= rates.sent_before(rate, code.memory)
  claim result.steps == code.memory and result.is_exact(rate, received)
  claim never allocates

  simd512.enable()
  var metrics = [u8(0); 64], used = 0
  for position in 0..2 * code.memory {
    invariant used == model.place(rate, position / 2, position % 2)
    invariant every k in 0..64 { metrics[k] == opening_cost(rate, received, position, k) }

    proof symbols.next_place(rate, position, code.memory)
    if rates.is_sent(rate, position) {
      ones = opening.symbols[position]
      confidence = received[used]
      for k in 0..64 { metrics[k] +%= soft.cost(ones[k] == 1, confidence) }
      used += 1
    }
  }

  proof opening_ends(rate, received)
  Search { metrics, subtracted: 0, used, steps: proof_only(code.memory) }
}

// The symbols that are sent on the way to each state.
type Opening { symbols: [Row; 2 * code.memory] }
  claim every position in 0..2 * code.memory {
    every k in 0..64 { (@symbols[position][k] == 1) == opening_symbol(position, k) }
  }

const opening = Opening.new()

fn Opening.new() -> Opening {
  var rows = [[u8(0); 64]; 2 * code.memory]
  for position in 0..2 * code.memory {
    taps = if position % 2 == 0 { code.x_taps } else { code.y_taps }
    var ones = [u8(0); 64]
    for state in 0..64 {
      invariant every k in 0..state { (ones[k] == 1) == opening_symbol(position, k) }

      register = state >> (5 - position / 2)
      proof symbols.taps_match(register)
      ones[state] = u8(Int(code.symbol(register, taps)))
    }

    rows[position] = ones
  }

  Opening { symbols: rows }
}

// Takes eight steps for each row, and records in it the eight choices on each state's cheapest
// path, first one highest. A choice is the bit that left the state, so that's a byte of the frame,
// and its top six bits are the state that the path was in before. The search must be a whole number
// of puncturing patterns past its opening.
pub simd fn Search.advance(edit self, rate: Rate, received: [Confidence], edit rows: [Row]) {
  proved require @is_ready(rate, received, rows.size)
  claim @steps == old @steps + 8 * rows.size and @is_exact(rate, received)
  claim are_choices(rate, received, old @steps, rows)
  claim never allocates

  simd512.enable()

  // Each rate gets its own copy of the loop, which does nothing for the symbols that aren't sent.
  match rate {
    :one_half => @advance_at(:one_half, received, edit rows)
    :two_thirds => @advance_at(:two_thirds, received, edit rows)
    :three_quarters => @advance_at(:three_quarters, received, edit rows)
    :five_sixths => @advance_at(:five_sixths, received, edit rows)
    :seven_eighths => @advance_at(:seven_eighths, received, edit rows)
  }
}

inline fn Search.advance_at(edit self, rate: Rate, received: [Confidence], edit rows: [Row]) {
  proved require @is_ready(rate, received, rows.size)
  claim @steps == old @steps + 8 * rows.size and @is_exact(rate, received)
  claim are_choices(rate, received, old @steps, rows)

  var search = copy self
  spec origin = @steps
  for start in 0..rows.size by rate.period {
    // The pattern is back where it began after `period` bytes, which is at most 7. They're written
    // out because a loop over them isn't unrolled.
    search.take_byte(rate, received, start, 0, edit rows, proof_only(origin))
    search.take_byte(rate, received, start, 1, edit rows, proof_only(origin))
    search.take_byte(rate, received, start, 2, edit rows, proof_only(origin))
    search.take_byte(rate, received, start, 3, edit rows, proof_only(origin))
    search.take_byte(rate, received, start, 4, edit rows, proof_only(origin))
    search.take_byte(rate, received, start, 5, edit rows, proof_only(origin))
    search.take_byte(rate, received, start, 6, edit rows, proof_only(origin))
  }

  self = search
}

// Takes the eight steps for row `start + phase`, if the pattern and the rows go that far.
inline fn Search.take_byte(
  edit self,
  rate: Rate,
  received: [Confidence],
  start: Size,
  phase: Size,
  edit rows: [Row],
  origin: ProofOnly<Int>,
) {
  proved require fits(rate, received, origin, rows.size) and start % rate.period == 0
  proved require @has_taken(rate, received, origin, rows, start + min(phase, rate.period))
  claim @has_taken(rate, received, origin, rows, start + min(phase + 1, rate.period))

  if phase >= rate.period or start + phase >= rows.size { return }

  first = code.memory + 8 * phase
  rows[start + phase] = @take_eight_steps(rate, received, first)
}

// `first` is any step that's at the same place in the pattern as the next one.
inline fn Search.take_eight_steps(
  edit self,
  rate: Rate,
  received: [Confidence],
  first: Int,
) -> Row {
  proved require @is_exact(rate, received) and is_in_phase(rate, received, @steps, first)
  claim @steps == old @steps + 8 and @is_exact(rate, received)
  claim is_row(rate, received, old @steps, result)

  count = rates.sent_before(rate, first + 8) - rates.sent_before(rate, first)
  proof counts_in_phase(rate, received, @steps, first, 8)
  heard = received[@used..@used + count]
  var paths = [u8(0); 64]
  for k in 0..64 { paths[k] = u8(4 * k) }
  spec steps = @steps
  for offset in 0..8 {
    // Each lane has the plain decoder's metric for its state, and the start of that state's path.
    invariant are_exact(rate, received, steps + offset, (offset + 3) % 4, @metrics, @subtracted)
      and are_paths(rate, received, steps, offset, offset >= 2, paths)
    invariant offset == 0 or are_at_most(@metrics, highest(rate, steps, offset))

    if offset == 0 or (offset == 4 and rate is :one_half) {
      @make_room(proof_only(rate), proof_only(received), proof_only(steps + offset))
    }

    spec top = if offset == 4 and rate is :one_half {
      ceiling
    } else {
      highest(rate, steps, offset)
    }

    proof room_lasts(rate, steps, offset)
    proof counts_in_phase(rate, received, steps, first, offset)
    at = rates.sent_before(rate, first + offset) - rates.sent_before(rate, first)
    costs = branch_costs(rate, first + offset, offset % 4, heard[at..])
    proof costs_are_the_models(rate, received, steps, first, offset, heard[at..], costs)
    spec before = @metrics
    spec paths_before = paths

    // No metric is over `top`, which leaves room for the most that this step can add.
    proof sums_have_room(rate, received, steps + offset, offset % 4, costs, before, top)
    take_step(offset % 4, costs, edit @metrics, edit paths)
    proof step_is_exact(
      rate,
      received,
      steps + offset,
      offset % 4,
      costs,
      before,
      @metrics,
      @subtracted,
      top,
    )

    proof paths_go_on(
      rate, received, steps, offset, costs, before, @subtracted, paths_before, paths,
    )

    // The two bits that have just entered each state are the last two that will leave it.
    if offset == 1 {
      spec unmarked = paths
      mark(edit paths)
      proof paths_are_marked(rate, received, steps, unmarked, paths)
    }
  }

  @used += count
  @steps = proof_only(steps + 8)
  paths
}

// Adds each lane's two newest bits to its path, after the step at turn 1.
inline fn mark(edit paths: Row) {
  claim every k in 0..64 { paths[k] == (old paths)[k] | u8(state_in(k, 1) % 4) }

  for k in 0..64 { paths[k] |= u8(state_in(k, 1) % 4) }
}

// The state that a lane has after the step at this turn, from 0 to 3.
inline fn state_in(lane: Int, turn: Int) -> Int { ((lane * 65) >> (3 - turn)) & 63 }

// Renormalises the metrics if any is over the ceiling, by subtracting the lowest from them all.
inline fn Search.make_room(
  edit self,
  rate: ProofOnly<Rate>,
  received: ProofOnly<List<Confidence>>,
  steps: ProofOnly<Int>,
) {
  proved require steps <= 1 << 56 and are_exact(rate, received, steps, 3, @metrics, @subtracted)
  claim are_exact(rate, received, steps, 3, @metrics, @subtracted)
  claim are_at_most(@metrics, ceiling)
  claim @steps == old @steps and @used == old @used

  if masks.bitmask_x64(k => @metrics[k] > ceiling) != 0 {
    var lowest: u8 = 255
    spec var cheapest = 0
    for k in 0..64 {
      invariant 0 <= cheapest < 64 and @metrics[cheapest] <= lowest
      invariant every j in 0..k { lowest <= @metrics[j] }

      spec cheapest = if @metrics[k] <= lowest { k } else { cheapest }
      lowest = min(lowest, @metrics[k])
    }

    // No metric is over 165 afterward, which is under the ceiling.
    prove every k in 0..64 { @metrics[k] <= lowest + 11 * max_confidence } by {
      spread.metrics_are_close(rate, received, steps, k, cheapest)
    }

    for k in 0..64 { @metrics[k] -%= lowest }
    @subtracted += lowest
  }
}

// What each lane pays for its first way in, and for its other.
data Costs { first: Row, other: Row }

// Each lane keeps the cheaper of its two ways in, and in a tie, the one whose oldest bit was 1. The
// sums are proved not to wrap, and only use `+%` so that the vector code has no guards.
inline fn take_step(turn: Int, costs: Costs, edit metrics: Row, edit paths: Row) {
  proved require 0 <= turn < 4 and has_room(turn, costs, metrics)
  claim is_step(turn, costs, old metrics, metrics)
  claim follows_step(turn, costs, old metrics, old paths, paths)

  var first = copy metrics, first_paths = copy paths
  var other = [u8(0); 64], other_paths = [u8(0); 64]
  if turn == 0 {
    for k in 0..64 { first[k] = metrics[state_in(k, 0) / 2 + 32] }
    for k in 0..64 { other[k] = metrics[state_in(k, 0) / 2] }
    for k in 0..64 { first_paths[k] = paths[state_in(k, 0) / 2 + 32] }
    for k in 0..64 { other_paths[k] = paths[state_in(k, 0) / 2] }
  } else {
    for k in 0..64 { other[k] = metrics[k ^ (8 >> turn)] }
    for k in 0..64 { other_paths[k] = paths[k ^ (8 >> turn)] }
  }

  for k in 0..64 {
    invariant every j in 0..k { metrics[j] == cheaper_way(j, turn, costs, old metrics) }

    proof lane_matches(k, turn)
    by_first = first[k] +% costs.first[k]
    by_other = other[k] +% costs.other[k]
    metrics[k] = min(by_first, by_other)
    is_other = if turn == 0 {
      by_other < by_first
    } else {
      by_other < by_first +% u8(1 - first_oldest_bit(k, turn))
    }

    paths[k] = if is_other { other_paths[k] } else { first_paths[k] }
  }
}

// The oldest bit of the state that a lane's first way in comes from. Except at turn 0, that's the
// state that the lane had before.
inline fn first_oldest_bit(lane: Int, turn: Int) -> Int {
  if turn == 0 { 1 } else { (lane >> (3 - turn)) & 1 }
}

// `heard` starts with the step's first symbol that was sent.
inline fn branch_costs(rate: Rate, step: Int, turn: Int, heard: [Confidence]) -> Costs {
  proved require 0 <= turn < 4 and 0 <= step < 100 and heard.size >= model.sent_in(rate, step)
  claim are_costs(rate, step, turn, heard, result, 2)

  proof symbols.pattern_matches(rate, step)
  var first = [u8(0); 64], other = [u8(0); 64], at = 0
  for symbol in 0..2 {
    invariant symbol == 2 or at == Int(symbol == 1 and model.is_sent(rate, step, 0))
    invariant are_costs(rate, step, turn, heard, Costs { first, other }, symbol)

    if rates.is_sent(rate, 2 * step + symbol) {
      cost_table.add(turn, symbol, heard[at], edit first, edit other)
      at += 1
    }
  }

  Costs { first, other }
}

// For each turn and symbol (x or y), and by confidence, the cost of each lane's first way in, and
// of its other, which sends the opposite symbol.
type CostTable { rows: [[[CostRows; 2]; 2]; 4] }
  claim every turn in 0..4 {
    every symbol in 0..2 { are_cost_rows(turn, symbol, @rows[turn][symbol]) }
  }

inline fn CostTable.add(
  self,
  turn: Int,
  symbol: Int,
  confidence: Confidence,
  edit first: Row,
  edit other: Row,
) {
  proved require 0 <= turn < 4 and 0 <= symbol < 2
  proved require are_at_most(first, max_confidence) and are_at_most(other, max_confidence)
  claim every k in 0..64 {
    first[k] == (old first)[k] + model.penalty(first_symbol(k, turn, symbol), confidence)
      and other[k] == (old other)[k] + model.penalty(not first_symbol(k, turn, symbol), confidence)
  }

  row = max_confidence + Int(confidence)
  for k in 0..64 { first[k] +%= @rows[turn][symbol][0][row][k] }
  for k in 0..64 { other[k] +%= @rows[turn][symbol][1][row][k] }
}

type CostRows = [Row; 2 * max_confidence + 1]

const cost_table = CostTable { rows: [turn_rows(0), turn_rows(1), turn_rows(2), turn_rows(3)] }

fn turn_rows(turn: Int) -> [[CostRows; 2]; 2] {
  require 0 <= turn < 4
  claim every symbol in 0..2 { are_cost_rows(turn, symbol, result[symbol]) }

  [symbol_rows(turn, 0), symbol_rows(turn, 1)]
}

fn symbol_rows(turn: Int, symbol: Int) -> [CostRows; 2] {
  require 0 <= turn < 4, 0 <= symbol < 2
  claim are_cost_rows(turn, symbol, result)

  taps = if symbol == 0 { code.x_taps } else { code.y_taps }
  var first: CostRows = [[0; 64]; 2 * max_confidence + 1], other = copy first
  for row in 0..2 * max_confidence + 1 {
    var first_row = [u8(0); 64], other_row = [u8(0); 64]
    for k in 0..64 {
      invariant are_symbol_costs(turn, symbol, row - 15, first_row, other_row, k)

      proof lane_matches(k, turn)
      register = 64 * first_oldest_bit(k, turn) + state_in(k, turn)
      proof symbols.taps_match(register)
      is_one = code.symbol(register, taps)
      first_row[k] = soft.cost(is_one, i8(row - max_confidence))
      other_row[k] = soft.cost(not is_one, i8(row - max_confidence))
    }

    (first[row], other[row]) = (first_row, other_row)
  }

  [first, other]
}
