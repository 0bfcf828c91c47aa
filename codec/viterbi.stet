// The soft-decision Viterbi decoder. It searches a stretch of the frame at a time. Followed back
// far enough, the paths to all 64 states nearly always meet, and whichever wins, the frame's bytes
// before that point are the same. So those are traced back at once, and their choices are dropped.

part proofs/traceback

import masks
import cpu/simd512
import ./buffers
import ./model
import ./proofs/best
import ./proofs/symbols
import ./rates { Rate }
import ./soft { Confidence }
import ./trellis { Row }

// This many bytes are a whole number of patterns at every rate, and their choices fit in the cache.
const stretch = 2 * 3 * 5 * 7

// Finds the frame that fits the received bits best, and returns its cost. `choices` is scratch
// space, with a bit for each state in each step that isn't settled.
pub fn decode(
  rate: Rate,
  received: [Confidence],
  edit choices: List<Row>,
  edit frame: [u8],
) -> Int {
  require received.size == rates.sent_count(rate, frame.size)
  claim result == model.metric(rate, received, 8 * frame.size + 6, 0)
  claim model.is_decoded(rate, received, frame)
  claim every other: List<u8> {
    if other.size == frame.size {
      model.score(rate, received, frame) <= model.score(rate, received, other)
    }
  } by {
    best.decoded_scores_best(rate, received, frame, other)
  }

  // So this doesn't allocate if the caller has reserved a row for each byte.
  claim old choices.size <= choices.size <= max(old choices.size, frame.size)

  proof symbols.count_matches(rate, 8 * frame.size + 6)
  var progress = Progress { search: trellis.open(rate, received), settled: 0, held: 0 }
  loop {
    // The settled bytes and the held choices are the plain decoder's.
    invariant progress.is_right(rate, received, choices, frame)
    decreases frame.size - progress.settled - progress.held

    buffers.grow_exactly(edit choices, progress.held + progress.next_count(frame.size), [0; 64])
    if progress.run(rate, received, edit choices, edit frame) is some(cost) { return cost }
  }
}

// The frame's first `settled` bytes are known, and the choices are held for the next `held`.
data Progress { search: trellis.Search, settled: Size, held: Size }

// The size of the next stretch. If the paths don't meet, the stretches get longer, so that looking
// takes linear time in all.
inline fn Progress.next_count(self, frame_size: Size) -> Int {
  min(frame_size - @settled - @held, max(stretch, @held.round_down(stretch)))
}

// Searches to the frame's end and returns its cost, or stops if it needs more room for choices.
fn Progress.run(
  edit self,
  rate: Rate,
  received: [Confidence],
  edit choices: [Row],
  edit frame: [u8],
) -> Int? {
  require @settled + @held <= frame.size
  proved require @is_right(rate, received, choices, frame)
  require @held + @next_count(frame.size) <= choices.size
  claim if result is some(cost) {
    cost == model.metric(rate, received, 8 * frame.size + 6, 0)
      and model.is_decoded(rate, received, frame)
  } else {
    @is_right(rate, received, choices, frame)
  }

  claim result is not none or old @settled + old @held < @settled + @held <= frame.size

  claim never allocates

  loop {
    // The settled bytes and the held choices are the plain decoder's.
    invariant @settled + @held <= frame.size and @is_right(rate, received, choices, frame)
    decreases frame.size - @settled - @held

    count = @next_count(frame.size)
    if @held + count > choices.size { return none }

    @search.advance(rate, received, edit choices[@held..@held + count])
    @held += count
    if @settled + @held == frame.size { break }

    if find_meeting(choices[..@held]) is some(Meeting { rows, state }) {
      // The winning path is one of those that meet.
      proof winner_is_followed(rate, received, frame.size, @settled, choices[..@held], rows)
      spec before = frame
      trace_back(choices[..rows], state, edit frame[@settled..@settled + rows])
      proof more_is_settled(rate, received, before, frame, @settled, choices[..rows])
      choices.copy_items(rows, 0, @held - rows)
      @settled += rows
      @held -= rows
    }
  }

  spec before = frame
  trace_back(choices[..@held], 0, edit frame[@settled..])
  proof more_is_settled(rate, received, before, frame, @settled, choices[..@held])
  @search.subtracted + @search.metrics[0]
}

// Every path is in this state after this many rows.
data Meeting { rows: Size, state: u8 }

// Follows all 64 paths back at once, and returns the latest point where they meet.
simd fn find_meeting(choices: [Row]) -> Meeting? {
  claim if result is some(meeting) { meeting.rows < choices.size and meeting.state < 64 }
  claim if result is some(meeting) { all_meet(choices, meeting.rows, meeting.state) }
  claim never allocates

  simd512.enable()
  var states = [u8(0); 64]
  for k in 0..64 { states[k] = u8(k) }
  for index in reverse 0..choices.size {
    invariant every k in 0..64 { states[k] == followed(choices, k, index) }

    row = copy choices[index]
    for k in 0..64 { states[k] = row[states[k] % 64] / 4 }
    state = states[0]
    if masks.bitmask_x64(k => states[k] != state) == 0 { return Meeting { rows: index, state } }
  }

  none
}

// Follows the choices back from the state that the path is in after the last row.
fn trace_back(choices: [Row], last_state: u8, edit bytes: [u8]) {
  require choices.size == bytes.size, last_state < 64
  claim is_traced(choices, last_state, bytes, 0)
  claim never allocates

  var state = last_state
  for index in reverse 0..bytes.size {
    invariant state == followed(choices, last_state, index)

    bytes[index] = choices[index][state]
    state = bytes[index] / 4
  }
}
