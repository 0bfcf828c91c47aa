// How the search's lanes follow the plain decoder's metrics, and why their sums fit in a byte.

part of trellis

// These are the plain decoder's metrics after this many steps, of which the last was at this turn.
pub spec fn are_exact(
  rate: Rate,
  received: [Confidence],
  steps: Int,
  turn: Int,
  metrics: Row,
  subtracted: Int,
) -> Bool {
  subtracted >= 0 and every k in 0..64 {
    subtracted + metrics[k] == model.metric(rate, received, steps, lane_state(k, turn))
  }
}

pub spec fn lane_state(lane: Int, turn: Int) -> Int {
  claim if 0 <= lane < 64 { 0 <= result < 64 }

  if turn == 0 {
    lane / 8 + 8 * (lane % 8)
  } else if turn == 1 {
    lane / 4 + 16 * (lane % 4)
  } else if turn == 2 {
    lane / 2 + 32 * (lane % 2)
  } else {
    lane
  }
}

spec fn are_at_most(metrics: Row, top: Int) -> Bool {
  every k in 0..64 { metrics[k] <= top }
}

// A search after `steps` steps is at the start of a pattern, and has the bits for `count` rows.
pub spec fn fits(rate: Rate, received: [Confidence], steps: Int, count: Int) -> Bool {
  steps >= code.memory
    and (steps - code.memory) % rate.period == 0
    and model.sent_before(rate, steps + 8 * count) <= received.size
}

pub spec fn Search.is_ready(self, rate: Rate, received: [Confidence], count: Int) -> Bool {
  @is_exact(rate, received) and fits(rate, received, @steps, count)
}

// The search began these rows after `origin` steps, and has taken `count` of them, or all.
spec fn Search.has_taken(
  self,
  rate: Rate,
  received: [Confidence],
  origin: Int,
  rows: [Row],
  count: Int,
) -> Bool {
  @is_exact(rate, received)
    and @steps == origin + 8 * min(count, rows.size)
    and every index in 0..min(count, rows.size) {
      is_row(rate, received, origin + 8 * index, rows[index])
    }
}

// The opening

spec fn opening_register(step: Int, state: Int) -> Int {
  state / match step {
    0 => 32
    1 => 16
    2 => 8
    3 => 4
    4 => 2
    else => 1
  }
}

spec fn opening_symbol(position: Int, state: Int) -> Bool {
  model.symbol(opening_register(position / 2, state), position % 2)
}

// What the path to a state pays for the symbols before this position.
spec fn opening_cost(rate: Rate, received: [Confidence], position: Int, state: Int) -> Int {
  claim 0 <= result <= 15 * max(position, 0)

  if position <= 0 { return 0 }
  last = position - 1
  opening_cost(rate, received, last, state)
    + model.penalty(opening_symbol(last, state), model.heard(rate, received, last / 2, last % 2))
}

proof fn opening_ends(rate: Rate, received: [Confidence]) {
  claim every k in 0..64 {
    opening_cost(rate, received, 12, k) == model.metric(rate, received, 6, k)
  } by {
    opening_is_metric(rate, received, 6, k)
  }
}

proof fn opening_is_metric(rate: Rate, received: [Confidence], steps: Int, state: Int) {
  require 0 <= steps <= 6, 0 <= state < 64
  claim opening_cost(rate, received, 2 * steps, state)
    == model.metric(rate, received, steps, opening_register(steps - 1, state))

  if steps > 0 { opening_is_metric(rate, received, steps - 1, state) }
}

// The pattern

// Step `first` is at the same place in the pattern as step `steps`, whose byte has been received.
spec fn is_in_phase(rate: Rate, received: [Confidence], steps: Int, first: Int) -> Bool {
  0 <= first <= min(steps, 60)
    and (steps - first) % rate.period == 0
    and model.sent_before(rate, steps + 8) <= received.size
}

proof fn counts_in_phase(rate: Rate, received: [Confidence], steps: Int, first: Int, offset: Int) {
  require is_in_phase(rate, received, steps, first), 0 <= offset <= 8
  claim rates.sent_before(rate, first + offset) - rates.sent_before(rate, first)
    == model.sent_before(rate, steps + offset) - model.sent_before(rate, steps)
  claim model.sent_before(rate, steps) <= model.sent_before(rate, steps + offset)
  claim model.sent_before(rate, steps + offset) <= model.sent_before(rate, steps + 8)
  claim model.sent_before(rate, steps + 8) >= steps + 8
  claim model.sent_before(rate, steps + offset + 1)
    == model.sent_before(rate, steps + offset) + model.sent_in(rate, first + offset)

  symbols.count_matches(rate, first)
  symbols.count_matches(rate, first + offset)
  symbols.pattern_repeats(rate, steps - first, first)
  symbols.pattern_repeats(rate, steps - first, first + offset)
}

// Room in a byte

// No metric is over this when `offset` of the eight steps after `steps` have been taken.
spec fn highest(rate: Rate, steps: Int, offset: Int) -> Int {
  opaque

  checked = if rate is :one_half and offset > 4 { 4 } else { 0 }
  sent = model.sent_before(rate, steps + offset) - model.sent_before(rate, steps + checked)
  ceiling + 15 * (sent - (offset - checked))
}

proof fn room_lasts(rate: Rate, steps: Int, offset: Int) {
  spec top = if offset == 4 and rate is :one_half { ceiling } else { highest(rate, steps, offset) }

  require steps >= 0, 0 <= offset < 8

  claim highest(rate, steps, 0) == ceiling
  claim highest(rate, steps, offset + 1) == top + 15 * (model.sent_in(rate, steps + offset) - 1)
  claim highest(rate, steps, offset + 1) + 15 < 255

  unfold highest(rate, steps, offset)
  symbols.count_is(rate, steps)
  symbols.count_is(rate, steps + 4)
  symbols.count_is(rate, steps + offset + 1)
}

// The costs of a step

// The register on a lane's first way in. Its other way in differs in the oldest bit.
spec fn first_register(lane: Int, turn: Int) -> Int {
  lane_state(lane, turn) + 64 * Int(first_is_one(lane, turn))
}

spec fn other_register(lane: Int, turn: Int) -> Int {
  lane_state(lane, turn) + 64 * Int(not first_is_one(lane, turn))
}

spec fn first_is_one(lane: Int, turn: Int) -> Bool {
  turn == 0 or (if turn == 1 { lane / 4 } else if turn == 2 { lane / 2 } else { lane }) % 2 == 1
}

proof fn lane_matches(lane: Int, turn: Int) {
  require 0 <= lane < 64, 0 <= turn < 4
  claim state_in(lane, turn) == lane_state(lane, turn)
  claim first_oldest_bit(lane, turn) == Int(first_is_one(lane, turn))
  claim if turn > 0 { lane ^ (8 >> turn) == other_lane(lane, turn) }
}

spec fn first_symbol(lane: Int, turn: Int, which: Int) -> Bool {
  model.symbol(first_register(lane, turn), which)
}

spec fn are_symbol_costs(
  turn: Int,
  which: Int,
  confidence: Int,
  first: Row,
  other: Row,
  lanes: Int,
) -> Bool {
  every k in 0..min(lanes, 64) {
    first[k] == model.penalty(first_symbol(k, turn, which), confidence)
      and other[k] == model.penalty(not first_symbol(k, turn, which), confidence)
  }
}

spec fn are_cost_rows(turn: Int, which: Int, rows: [CostRows; 2]) -> Bool {
  every row in 0..31 {
    are_symbol_costs(turn, which, row - 15, rows[0][row], rows[1][row], 64)
  }
}

// The confidence in a symbol of a step whose bits are at the start of `heard`.
spec fn heard_in(rate: Rate, step: Int, heard: [Confidence], which: Int) -> Int {
  at = Int(which == 1 and model.is_sent(rate, step, 0))
  if model.is_sent(rate, step, which) and at < heard.size { heard[at] } else { 0 }
}

// These are the costs of the step's first `count` symbols.
spec fn are_costs(
  rate: Rate,
  step: Int,
  turn: Int,
  heard: [Confidence],
  costs: Costs,
  count: Int,
) -> Bool {
  x = if count >= 1 { heard_in(rate, step, heard, 0) } else { 0 }
  y = if count >= 2 { heard_in(rate, step, heard, 1) } else { 0 }
  every k in 0..64 {
    costs.first[k]
        == model.penalty(first_symbol(k, turn, 0), x) + model.penalty(first_symbol(k, turn, 1), y)
      and costs.other[k]
        == model.penalty(not first_symbol(k, turn, 0), x)
          + model.penalty(not first_symbol(k, turn, 1), y)
  }
}

spec fn are_step_costs(
  rate: Rate,
  received: [Confidence],
  step: Int,
  turn: Int,
  costs: Costs,
) -> Bool {
  every k in 0..64 {
    costs.first[k] == model.step_cost(rate, received, step, first_register(k, turn))
      and costs.other[k] == model.step_cost(rate, received, step, other_register(k, turn))
  }
}

proof fn costs_are_the_models(
  rate: Rate,
  received: [Confidence],
  steps: Int,
  first: Int,
  offset: Int,
  heard: [Confidence],
  costs: Costs,
) {
  spec step = steps + offset

  require is_in_phase(rate, received, steps, first), 0 <= offset < 8
  require model.sent_before(rate, step) <= model.sent_before(rate, steps + 8)
  require heard == received[model.sent_before(rate, step)..model.sent_before(rate, steps + 8)]
  require are_costs(rate, first + offset, offset % 4, heard, costs, 2)

  claim are_step_costs(rate, received, step, offset % 4, costs)

  symbols.pattern_repeats(rate, steps - first, first + offset)
  symbols.count_grows(rate, step, steps + 8)
  prove every k in 0..64 {
    costs.first[k] == model.step_cost(rate, received, step, first_register(k, offset % 4))
      and costs.other[k] == model.step_cost(rate, received, step, other_register(k, offset % 4))
  } by {
    symbols.end_bits_flip_both(lane_state(k, offset % 4))
  }
}

// A step

// The lanes that had the states which a lane's two ways in come from.
spec fn first_lane(lane: Int, turn: Int) -> Int {
  claim if 0 <= lane < 64 { 0 <= result < 64 }

  if turn == 0 { lane_state(lane, 0) / 2 + 32 } else { lane }
}

spec fn other_lane(lane: Int, turn: Int) -> Int {
  claim if 0 <= lane < 64 { 0 <= result < 64 }

  apart = if turn == 1 { 4 } else if turn == 2 { 2 } else { 1 }
  if turn == 0 {
    lane_state(lane, 0) / 2
  } else if first_is_one(lane, turn) {
    lane - apart
  } else {
    lane + apart
  }
}

proof fn lanes_line_up(lane: Int, turn: Int) {
  require 0 <= lane < 64, 0 <= turn < 4
  claim lane_state(first_lane(lane, turn), (turn + 3) % 4) == first_register(lane, turn) / 2 by {
    cases turn, lane
  }

  claim lane_state(other_lane(lane, turn), (turn + 3) % 4) == other_register(lane, turn) / 2
}

// Every sum of a step fits in a byte, with 1 to spare for breaking a tie.
spec fn has_room(turn: Int, costs: Costs, metrics: Row) -> Bool {
  every k in 0..64 {
    metrics[first_lane(k, turn)] + costs.first[k] + 1 <= 255
      and metrics[other_lane(k, turn)] + costs.other[k] <= 255
  }
}

spec fn cheaper_way(lane: Int, turn: Int, costs: Costs, metrics: Row) -> Int {
  require 0 <= lane < 64

  min(
    Int(metrics[first_lane(lane, turn)]) + costs.first[lane],
    Int(metrics[other_lane(lane, turn)]) + costs.other[lane],
  )
}

spec fn is_step(turn: Int, costs: Costs, before: Row, after: Row) -> Bool {
  every k in 0..64 { after[k] == cheaper_way(k, turn, costs, before) }
}

proof fn sums_have_room(
  rate: Rate,
  received: [Confidence],
  step: Int,
  turn: Int,
  costs: Costs,
  metrics: Row,
  top: Int,
) {
  require are_step_costs(rate, received, step, turn, costs), are_at_most(metrics, top)
  require top + 15 * model.sent_in(rate, step) < 255
  claim has_room(turn, costs, metrics)
}

proof fn step_is_exact(
  rate: Rate,
  received: [Confidence],
  step: Int,
  turn: Int,
  costs: Costs,
  before: Row,
  after: Row,
  subtracted: Int,
  top: Int,
) {
  require step >= 6, 0 <= turn < 4, are_step_costs(rate, received, step, turn, costs)
  require are_exact(rate, received, step, (turn + 3) % 4, before, subtracted)
  require are_at_most(before, top), is_step(turn, costs, before, after)
  claim are_exact(rate, received, step + 1, turn, after, subtracted)
  claim are_at_most(after, top + 15 * (model.sent_in(rate, step) - 1))

  prove every k in 0..64 {
    subtracted + after[k] == model.metric(rate, received, step + 1, lane_state(k, turn))
  } by {
    lanes_line_up(k, turn)
  }

  prove every k in 0..64 { after[k] <= top + 15 * (model.sent_in(rate, step) - 1) } by {
    spread.one_way_is_cheap(rate, received, step, lane_state(k, turn))
  }
}
