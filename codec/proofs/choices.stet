// How the rows that the search records follow the plain decoder's paths.

part of trellis

// The row has the choices of the eight steps after `steps`, on each state's cheapest path.
pub spec fn is_row(rate: Rate, received: [Confidence], steps: Int, row: Row) -> Bool {
  opaque

  every state in 0..64 {
    row[state] == model.traced_byte(rate, received, steps + 8, state, steps + 2)
  }
}

pub spec fn are_choices(rate: Rate, received: [Confidence], steps: Int, rows: [Row]) -> Bool {
  every index in 0..rows.size { is_row(rate, received, steps + 8 * index, rows[index]) }
}

// Each lane has the state that its path was in after `steps` steps, and if it's marked, the two
// bits that entered next.
spec fn are_paths(
  rate: Rate,
  received: [Confidence],
  steps: Int,
  offset: Int,
  is_marked: Bool,
  paths: Row,
) -> Bool {
  opaque

  every k in 0..64 {
    paths[k]
      == path_so_far(rate, received, steps, offset, is_marked, lane_state(k, (offset + 3) % 4))
  }
}

spec fn path_so_far(
  rate: Rate,
  received: [Confidence],
  steps: Int,
  offset: Int,
  is_marked: Bool,
  state: Int,
) -> Int {
  mark = if is_marked {
    model.traced(rate, received, steps + offset, state, steps + 2) % 4
  } else {
    0
  }

  4 * model.traced(rate, received, steps + offset, state, steps) + mark
}

// The lane whose path a lane takes over.
spec fn chosen_lane(lane: Int, turn: Int, costs: Costs, metrics: Row) -> Int {
  require 0 <= lane < 64
  claim 0 <= result < 64

  by_first = Int(metrics[first_lane(lane, turn)]) + costs.first[lane]
  by_other = Int(metrics[other_lane(lane, turn)]) + costs.other[lane]
  if by_other < by_first or (by_other == by_first and not first_is_one(lane, turn)) {
    other_lane(lane, turn)
  } else {
    first_lane(lane, turn)
  }
}

spec fn follows_step(turn: Int, costs: Costs, metrics: Row, before: Row, after: Row) -> Bool {
  every k in 0..64 { after[k] == before[chosen_lane(k, turn, costs, metrics)] }
}

proof fn paths_go_on(
  rate: Rate,
  received: [Confidence],
  steps: Int,
  offset: Int,
  costs: Costs,
  metrics: Row,
  subtracted: Int,
  before: Row,
  after: Row,
) {
  spec step = steps + offset
  spec turn = offset % 4

  require steps >= 6, offset >= 0, are_step_costs(rate, received, step, turn, costs)
  require are_exact(rate, received, step, (offset + 3) % 4, metrics, subtracted)
  require are_paths(rate, received, steps, offset, offset >= 2, before)
  require follows_step(turn, costs, metrics, before, after)

  claim are_paths(rate, received, steps, offset + 1, offset >= 2, after)

  prove every k in 0..64 {
    lane_state(chosen_lane(k, turn, costs, metrics), (offset + 3) % 4)
      == model.came_from(rate, received, step + 1, lane_state(k, turn))
  } by {
    lanes_line_up(k, turn)
  }
}

proof fn paths_are_marked(rate: Rate, received: [Confidence], steps: Int, before: Row, after: Row) {
  require are_paths(rate, received, steps, 2, false, before)
  require every k in 0..64 { after[k] == before[k] | u8(state_in(k, 1) % 4) }
  claim are_paths(rate, received, steps, 2, true, after)
}
