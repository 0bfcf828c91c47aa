// Reads a frame that arrived without a single error, which takes no search. If every confidence
// leans one way, and those bits are just what some frame sends, then that frame costs nothing. Any
// other differs in a sent symbol and costs more, so it's the one that the search would have found.

part proofs/reading

import masks
import cpu/simd512
import ./code
import ./groups { Group, Table, group }
import ./model
import ./proofs/symbols
import ./proofs/words
import ./rates { Rate }
import ./soft { Confidence }

// Whole words are stored, so a frame needs this many bytes of room after it.
pub const slack = 8

// The confidences are looked at this many at a time.
const window = 64

type State = u64 where it < 64

// What a group's bits give from state 0, and what each state gives with bits that are all 0.
data Inverse { of_bits: Table, of_state: [u64; 64] }

type Inverses { by_rate: [Inverse; 5] }
  claim every rate: Rate { is_inverse(rate, @by_rate[Int(rate)]) }

const inverses = Inverses {
  by_rate: [
    inverse(:one_half),
    inverse(:two_thirds),
    inverse(:three_quarters),
    inverse(:five_sixths),
    inverse(:seven_eighths),
  ],
}

fn inverse(rate: Rate) -> Inverse {
  claim is_inverse(rate, result)

  var images = [u64(0); 64], of_state = [u64(0); 64]
  for k in 0..64 {
    images[k] = read_group(rate, 0, u64(1) << k)
    of_state[k] = read_group(rate, u64(k), 0)
  }

  Inverse { of_bits: groups.tabulate(images), of_state }
}

// Gives what `read_group` does.
inline fn Inverses.look_up(self, rate: Rate, state: State, bits: u64) -> u64 {
  claim is_read(rate, state, bits, result)

  tables = @by_rate[Int(rate)]
  proof look_up_is_read(rate, tables, state, bits)
  tables.of_bits.look_up(bits) ^ tables.of_state[state]
}

// Works out a group's bytes from its sent bits, each step's bit from the step's first symbol. Both
// have the first one lowest. Above the bytes is a 1 for each second symbol that disagrees.
fn read_group(rate: Rate, first_state: State, bits: u64) -> u64 {
  claim is_read(rate, first_state, bits, result)

  steps = 8 * group(rate).frame_bytes
  var word: u64 = 0, state = Int(first_state)
  for step in 0..steps {
    invariant 0 <= state < 64 and state == words.state_in(first_state, word, step)

    proof step_fits(rate, step)
    used = rates.sent_before(rate, step)
    sends_x = rates.is_sent(rate, 2 * step)
    is_one = code.symbol(2 * state, if sends_x { code.x_taps } else { code.y_taps })
      != ((bits >> used) & 1 == 1)
    register = 2 * state + Int(is_one)
    disagrees = sends_x
      and rates.is_sent(rate, 2 * step + 1)
      and code.symbol(register, code.y_taps) != ((bits >> (used + 1)) & 1 == 1)

    proof symbols.taps_match(2 * state)
    proof symbols.taps_match(register)
    spec before = word
    if is_one { word |= u64(1) << (step ^ 7) }
    if disagrees { word |= u64(1) << (steps + used - step) }
    proof one_more_step(rate, first_state, bits, before, word, step, is_one, disagrees)
    state = register % 64
  }

  word
}

// Puts the frame at the front of `buffer` and returns true, or gives up and leaves anything there.
// It gives up on a frame of under 64 bits too.
pub simd fn read(rate: Rate, received: [Confidence], edit buffer: [u8]) -> Bool {
  require buffer.size >= slack, received.size == rates.sent_count(rate, buffer.size - slack)
  claim if result {
    model.is_clean(rate, received, buffer[..buffer.size - slack])
  }

  claim never allocates

  simd512.enable()
  if received.size < window { return false }

  Group { frame_bytes, sent_bytes } = group(rate)
  wanted = groups.low_bits(8 * sent_bytes)
  var state: State = 0, used: Size = 0, done: Size = 0
  spec end = 8 * (buffer.size - slack) + 6
  proof symbols.count_matches(rate, end)
  loop {
    invariant used < received.size and done + slack <= buffer.size
    invariant used % 8 == 0 and words.is_group_start(rate, done, used / 8)
    invariant is_clean_up_to(rate, received, buffer, 8 * done) and is_state_at(state, buffer, done)
    decreases received.size - used

    // The last group is padded with zeros, as the encoder would go on to send from state 0.
    start = min(used, received.size - window)
    heard = received[start..start + window]
    ones = masks.bitmask_x64(k => heard[k] > 0)
    unknown = masks.bitmask_x64(k => heard[k] == 0)
    bits = (ones >> (used - start)) & wanted
    word = inverses.look_up(rate, state, bits)
    if (word >> (8 * frame_bytes)) | unknown != 0 { return false }

    proof window_has_signs(received, start, used, 8 * sent_bytes, ones, unknown, wanted)
    spec before = buffer
    groups.store(edit buffer, done, word)
    proof store_keeps_the_rest(rate, received, before, buffer, done, state, word)
    proof group_is_clean(rate, received, buffer, done, used, end, state, bits, word)
    proof words.next_group_start(rate, done, used / 8)
    proof symbols.count_orders(rate, 8 * (done + frame_bytes), end)
    used += 8 * sent_bytes

    // The last group has the tail, and so must be all zeros after the frame.
    if used >= received.size {
      proof tail_is_zero(rate, received, buffer, done, word)
      return word >> (8 * (buffer.size - slack - done)) == 0
    }

    state = (word >> (8 * frame_bytes - 8)) & 63
    done += frame_bytes
  }
}
