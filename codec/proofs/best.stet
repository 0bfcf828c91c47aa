// The plain decoder's frame scores best of all, and without noise it's the one that was sent.

import ../model {
  bit_at, came_from, is_decoded, is_evident, is_step_evident, metric, path_cost, register_at, score,
  state_after, step_cost, traced,
}
import ../rates { Rate }
import ../soft { Confidence }
import ./symbols

pub proof fn decoded_scores_best(rate: Rate, received: [Confidence], frame: [u8], other: [u8]) {
  require is_decoded(rate, received, frame), other.size == frame.size
  claim score(rate, received, frame) == metric(rate, received, 8 * frame.size + 6, 0)
  claim score(rate, received, frame) <= score(rate, received, other)

  decoded_pays_metric(rate, received, frame, 8 * frame.size + 6)
  no_path_pays_less(rate, received, other, 8 * frame.size + 6)
}

proof fn only_evident_is_decoded(rate: Rate, received: [Confidence], sent: [u8], frame: [u8]) {
  require is_evident(rate, received, sent),
    is_decoded(rate, received, frame),
    sent.size == frame.size
  claim frame == sent

  decoded_scores_best(rate, received, frame, sent)
  evident_is_free(rate, received, sent, 8 * sent.size + 6)
  free_is_evident(rate, received, sent, frame, 8 * sent.size + 6)
  prove every index in 0..frame.size { frame[index] == sent[index] } by {
    byte_has_bits(frame, index)
    byte_has_bits(sent, index)
  }
}

pub proof fn evident_is_decoded(rate: Rate, received: [Confidence], sent: [u8]) {
  require is_evident(rate, received, sent)
  claim is_decoded(rate, received, sent)

  frame = range_list(0, sent.size)
    .map(index => u8.wrap(model.traced_byte(rate, received, 8 * sent.size + 6, 0, 8 * index + 8)))
  only_evident_is_decoded(rate, received, sent, frame)
}

pub proof fn clean_is_decoded(rate: Rate, received: [Confidence], sent: [u8]) {
  require model.is_clean(rate, received, sent)
  claim is_decoded(rate, received, sent)

  evident_is_decoded(rate, received, sent)
}

pub proof fn byte_has_bits(frame: [u8], index: Int) {
  require 0 <= index < frame.size
  claim frame[index]
    == 4 * state_after(frame, 8 * index + 6)
      + 2 * Int(bit_at(frame, 8 * index + 6))
      + Int(bit_at(frame, 8 * index + 7))
}

proof fn no_path_pays_less(rate: Rate, received: [Confidence], frame: [u8], steps: Int) {
  require steps >= 0
  claim metric(rate, received, steps, state_after(frame, steps))
    <= path_cost(rate, received, frame, steps)

  if steps > 0 { no_path_pays_less(rate, received, frame, steps - 1) }
}

proof fn traced_steps_back(rate: Rate, received: [Confidence], end: Int, state: Int, steps: Int) {
  require steps <= end
  claim traced(rate, received, end, state, steps - 1)
    == came_from(rate, received, steps, traced(rate, received, end, state, steps))
  decreases end - steps

  if steps < end {
    traced_steps_back(rate, received, end - 1, came_from(rate, received, end, state), steps)
  }
}

// A bit that enters the state is `later` places higher that many steps on.
proof fn traced_bit_moves_up(rate: Rate, received: [Confidence], end: Int, steps: Int, later: Int) {
  require 0 <= later <= 6, steps + later <= end
  claim traced(rate, received, end, 0, steps) % (64 >> later)
      == traced(rate, received, end, 0, steps + later) >> later by {
    cases later
  }

  claim if steps + later <= 6 {
    traced(rate, received, end, 0, steps) == traced(rate, received, end, 0, steps + later) >> later
  }

  if later > 0 {
    traced_bit_moves_up(rate, received, end, steps, later - 1)
    traced_steps_back(rate, received, end, 0, steps + later)
  }
}

proof fn decoded_bit_is_traced(rate: Rate, received: [Confidence], frame: [u8], step: Int) {
  spec end = 8 * frame.size + 6

  require is_decoded(rate, received, frame), 0 <= step < end

  claim bit_at(frame, step) == (traced(rate, received, end, 0, step + 1) % 2 == 1) by {
    cases step % 8
  }

  if step < 8 * frame.size {
    prove frame[step / 8] == model.traced_byte(rate, received, end, 0, 8 * (step / 8) + 8)
  }

  traced_bit_moves_up(
    rate,
    received,
    end,
    step + 1,
    if step % 8 < 6 { 5 - step % 8 } else { 7 - step % 8 },
  )
}

proof fn decoded_pays_metric(rate: Rate, received: [Confidence], frame: [u8], steps: Int) {
  spec end = 8 * frame.size + 6
  spec state = traced(rate, received, end, 0, steps)

  require is_decoded(rate, received, frame), 0 <= steps <= end

  claim state_after(frame, steps) == state
  claim path_cost(rate, received, frame, steps) == metric(rate, received, steps, state)

  if steps == 0 {
    traced_bit_moves_up(rate, received, end, 0, 6)
  } else {
    decoded_pays_metric(rate, received, frame, steps - 1)
    decoded_bit_is_traced(rate, received, frame, steps - 1)
    traced_steps_back(rate, received, end, 0, steps)
  }
}

// Of the two ways out of a state, only the one that was sent is free.
proof fn only_evident_step_is_free(
  rate: Rate,
  received: [Confidence],
  step: Int,
  sent: Int,
  other: Int,
) {
  require step >= 0, 0 <= sent < 128, 0 <= other < 128, sent / 2 == other / 2
  require is_step_evident(rate, received, step, sent)
  claim (step_cost(rate, received, step, other) == 0) == (other == sent)

  symbols.end_bits_flip_both(sent / 2)
}

proof fn evident_is_free(rate: Rate, received: [Confidence], sent: [u8], steps: Int) {
  require is_evident(rate, received, sent), 0 <= steps <= 8 * sent.size + 6
  claim path_cost(rate, received, sent, steps) == 0

  if steps > 0 { evident_is_free(rate, received, sent, steps - 1) }
}

proof fn free_is_evident(rate: Rate, received: [Confidence], sent: [u8], frame: [u8], steps: Int) {
  require is_evident(rate, received, sent), 0 <= steps <= 8 * sent.size + 6
  require path_cost(rate, received, frame, steps) == 0
  claim every step in 0..steps { bit_at(frame, step) == bit_at(sent, step) }
  claim every step in 0..steps + 1 { state_after(frame, step) == state_after(sent, step) }

  if steps > 0 {
    last = steps - 1
    free_is_evident(rate, received, sent, frame, last)
    only_evident_step_is_free(
      rate,
      received,
      last,
      register_at(sent, last),
      register_at(frame, last),
    )
  }
}
