// What the plain decoder makes of a gathering's sums.

import ../bits { Bits }
import ../gatherings { Gathering }
import ../model {
  Part, came_from, full_bit, full_size, heard, heard_in, is_decoded, is_in_part, is_silent, metric,
  place_in_part, total_heard, traced,
}
import ../parts { PartNumber }
import ../rates { Rate }
import ../soft { Confidence }
import ./best
import ./symbols

proof fn full_code_is_heard(full: [Confidence], step: Int) {
  require 0 <= step, 2 * step + 1 < full.size
  claim heard(:one_half, full, step, 0) == full[2 * step]
  claim heard(:one_half, full, step, 1) == full[2 * step + 1]
}

// The order of the parts

pub proof fn order_is_ignored(a: Gathering, b: Gathering) {
  require a.rate == b.rate, is_permutation(a.accepted, b.accepted)
  claim a.size == b.size and a.confidences == b.confidences

  // An exact sum is the same in any order.
  prove every at in 0..a.confidences.size { a.confidences[at] == b.confidences[at] }
}

// Part 0 alone

// The same is heard of each symbol in the first steps, at this rate and in the full code.
spec fn are_alike(rate: Rate, received: [Confidence], full: [Confidence], steps: Int) -> Bool {
  every step in 0..steps {
    heard(rate, received, step, 0) == heard(:one_half, full, step, 0)
      and heard(rate, received, step, 1) == heard(:one_half, full, step, 1)
  }
}

proof fn metrics_match(
  rate: Rate,
  received: [Confidence],
  full: [Confidence],
  steps: Int,
  state: Int,
) {
  require are_alike(rate, received, full, steps)
  claim metric(rate, received, steps, state) == metric(:one_half, full, steps, state)
  claim came_from(rate, received, steps, state) == came_from(:one_half, full, steps, state)

  if steps > 0 {
    metrics_match(rate, received, full, steps - 1, state / 2)
    metrics_match(rate, received, full, steps - 1, state / 2 + 32)
  }
}

proof fn paths_match(
  rate: Rate,
  received: [Confidence],
  full: [Confidence],
  steps: Int,
  state: Int,
  earlier: Int,
) {
  require are_alike(rate, received, full, steps)
  claim traced(rate, received, steps, state, earlier)
    == traced(:one_half, full, steps, state, earlier)
  decreases max(steps - earlier, 0)

  if steps > earlier {
    metrics_match(rate, received, full, steps, state)
    paths_match(rate, received, full, steps - 1, came_from(rate, received, steps, state), earlier)
  }
}

// Both are silent or neither is, and the plain decoder takes the same path through both.
pub spec fn decode_alike(rate: Rate, received: [Confidence], full: [Confidence]) -> Bool {
  end = full.size / 2
  is_silent(full) == is_silent(received) and every earlier: Int {
    traced(rate, received, end, 0, earlier) == traced(:one_half, full, end, 0, earlier)
  }
}

pub proof fn first_part_is_alike(gathering: Gathering, received: [Confidence]) {
  spec (rate, full) = (gathering.rate, gathering.confidences)

  require gathering.accepted == [Part { number: 0, received }]

  claim decode_alike(rate, received, full)

  part = Part { number: 0, received }
  end = full.size / 2
  prove every at in 0..full.size { full[at] == heard_in(rate, part, at) }
  prove every step in 0..end {
    heard(rate, received, step, 0) == heard(:one_half, full, step, 0)
      and heard(rate, received, step, 1) == heard(:one_half, full, step, 1)
  } by {
    parts.place_is(rate, 0, 2 * step)
  }

  prove every earlier: Int {
    traced(rate, received, end, 0, earlier) == traced(:one_half, full, end, 0, earlier)
  } by {
    paths_match(rate, received, full, end, 0, earlier)
  }

  if is_silent(full) {
    prove every index in 0..received.size { received[index] == 0 } by {
      parts.position_is_inside(rate, 0, index, full.size)
      prove full[parts.position_of(rate, 0, index)] == received[index]
    }
  }
}

// Parts without noise

// The receiver leans the right way on this bit, however faintly, if it has been heard at all.
spec fn leans_right(frame: [u8], at: Int, confidence: Int, is_heard: Bool) -> Bool {
  if is_heard {
    confidence != 0 and (confidence > 0) == full_bit(frame, at)
  } else {
    confidence == 0
  }
}

pub spec fn is_part_clean(rate: Rate, part: Part, frame: [u8]) -> Bool {
  opaque

  every at in 0..full_size(frame.size) {
    leans_right(frame, at, heard_in(rate, part, at), is_in_part(rate, part.number, at))
  }
}

pub proof fn noiseless_part_is_clean(
  rate: Rate,
  number: PartNumber,
  received: [Confidence],
  frame: [u8],
  sent: Bits,
) {
  spec part = Part { number, received }

  require model.sends_part(rate, number, frame, sent), model.is_noiseless(sent, received)

  claim is_part_clean(rate, part, frame)

  prove every at in 0..full_size(frame.size) {
    leans_right(frame, at, heard_in(rate, part, at), is_in_part(rate, number, at))
  }
}

proof fn clean_sum_leans_right(rate: Rate, accepted: [Part], frame: [u8], at: Int) {
  require 0 <= at < full_size(frame.size),
    every part in accepted { is_part_clean(rate, part, frame) }
  claim leans_right(frame, at, total_heard(rate, accepted, at), any part in accepted {
    is_in_part(rate, part.number, at)
  })

  if accepted.last() is some(last) {
    clean_sum_leans_right(rate, accepted[..accepted.size - 1], frame, at)
  }
}

// Part 0 has a symbol of every step, and no other part can cancel it.
pub proof fn clean_parts_are_decoded(gathering: Gathering, frame: [u8]) {
  spec (rate, full) = (gathering.rate, gathering.confidences)

  require full.size == full_size(frame.size)
  require every part in gathering.accepted { is_part_clean(rate, part, frame) }
  require any part in gathering.accepted { part.number % 3 == 0 }

  claim is_decoded(:one_half, full, frame) and not is_silent(full)

  prove every step in 0..8 * frame.size + 6 {
    model.is_step_evident(:one_half, full, step, model.register_at(frame, step))
  } by {
    full_code_is_heard(full, step)
    clean_sum_leans_right(rate, gathering.accepted, frame, 2 * step)
    clean_sum_leans_right(rate, gathering.accepted, frame, 2 * step + 1)
  }

  best.evident_is_decoded(:one_half, full, frame)
}
