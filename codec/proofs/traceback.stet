// Why following the recorded choices gives the plain decoder's frame, even where that's done before
// the search has reached the end.

part of viterbi

// The state before row `index`, on the path that's in `last` after the last row.
spec fn followed(choices: [Row], last: Int, index: Int) -> Int {
  require 0 <= last < 64, index >= 0
  claim 0 <= result < 64
  decreases max(choices.size - index, 0)

  if index >= choices.size { last } else { choices[index][followed(choices, last, index + 1)] / 4 }
}

spec fn is_traced(choices: [Row], last: Int, bytes: [u8], from: Int) -> Bool {
  0 <= last < 64 and from >= 0 and bytes.size == choices.size and every index in from..bytes.size {
    bytes[index] == choices[index][followed(choices, last, index + 1)]
  }
}

spec fn all_meet(choices: [Row], index: Int, state: Int) -> Bool {
  index >= 0 and every last in 0..64 { followed(choices, last, index) == state }
}

// The state that the winning path is in before this row of a frame of `size` bytes.
spec fn winner(rate: Rate, received: [Confidence], size: Int, row: Int) -> Int {
  claim 0 <= result < 64

  model.traced(rate, received, 8 * size + 6, 0, 8 * row + 6)
}

// The frame's first `count` bytes are the plain decoder's.
spec fn is_settled(rate: Rate, received: [Confidence], frame: [u8], count: Int) -> Bool {
  every index in 0..min(count, frame.size) {
    frame[index] == model.traced_byte(rate, received, 8 * frame.size + 6, 0, 8 * index + 8)
  }
}

// What's true between two stretches.
spec fn Progress.is_right(
  self,
  rate: Rate,
  received: [Confidence],
  choices: [Row],
  frame: [u8],
) -> Bool {
  received.size == model.sent_before(rate, 8 * frame.size + 6)
    and @settled + @held <= frame.size
    and (@settled + @held) % stretch == 0
    and @search.steps == 8 * (@settled + @held) + 6
    and @search.is_exact(rate, received)
    and @held <= choices.size
    and trellis.are_choices(rate, received, 8 * @settled + 6, choices[..@held])
    and is_settled(rate, received, frame, @settled)
}

proof fn tracing_in_two_legs(
  rate: Rate,
  received: [Confidence],
  steps: Int,
  state: Int,
  middle: Int,
  earlier: Int,
) {
  spec there = model.traced(rate, received, steps, state, middle)

  require earlier <= middle <= steps

  claim model.traced(rate, received, steps, state, earlier)
    == model.traced(rate, received, middle, there, earlier)

  decreases steps - middle

  if steps > middle {
    before = model.came_from(rate, received, steps, state)
    tracing_in_two_legs(rate, received, steps - 1, before, middle, earlier)
  }
}

proof fn row_has_winner(rate: Rate, received: [Confidence], size: Int, index: Int, row: Row) {
  spec byte = row[winner(rate, received, size, index + 1)]

  require index < size, trellis.is_row(rate, received, 8 * index + 6, row)

  claim byte == model.traced_byte(rate, received, 8 * size + 6, 0, 8 * index + 8)
  claim byte / 4 == winner(rate, received, size, index)

  tracing_in_two_legs(rate, received, 8 * size + 6, 0, 8 * index + 14, 8 * index + 6)
  tracing_in_two_legs(rate, received, 8 * size + 6, 0, 8 * index + 14, 8 * index + 8)
}

// The choices are the frame's rows from `first` on.
proof fn winner_is_followed(
  rate: Rate,
  received: [Confidence],
  size: Int,
  first: Int,
  choices: [Row],
  index: Int,
) {
  require trellis.are_choices(rate, received, 8 * first + 6, choices)
  require first + choices.size <= size, 0 <= index <= choices.size
  claim followed(choices, winner(rate, received, size, first + choices.size), index)
    == winner(rate, received, size, first + index)
  decreases choices.size - index

  if index < choices.size {
    winner_is_followed(rate, received, size, first, choices, index + 1)
    row_has_winner(rate, received, size, first + index, choices[index])
  }
}

// Tracing back from a state on the winning path settles the bytes of those rows.
proof fn more_is_settled(
  rate: Rate,
  received: [Confidence],
  before: [u8],
  frame: [u8],
  first: Int,
  choices: [Row],
) {
  spec end = first + choices.size

  require 0 <= first, end <= frame.size, before.size == frame.size
  require is_settled(rate, received, before, first), frame[..first] == before[..first]
  require trellis.are_choices(rate, received, 8 * first + 6, choices)
  require is_traced(choices, winner(rate, received, frame.size, end), frame[first..end], 0)

  claim is_settled(rate, received, frame, end)

  prove every index in first..end {
    frame[index] == model.traced_byte(rate, received, 8 * frame.size + 6, 0, 8 * index + 8)
  } by {
    winner_is_followed(rate, received, frame.size, first, choices, index - first + 1)
    row_has_winner(rate, received, frame.size, index, choices[index - first])
  }
}
