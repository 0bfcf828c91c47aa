// Reads a frame that arrived without a single error, which takes no search. If every confidence
// leans one way, and those bits are just what some frame sends, then that frame costs nothing. Any
// other differs in a sent symbol and costs more, so it's the one that the search would have found.

import masks
import cpu/simd512
import ./code
import ./groups { Group, Table, group }
import ./rates { Rate }
import ./soft { Confidence }

// Whole words are stored, so a frame needs this many bytes of room after it.
pub const slack = 8

// The confidences are looked at this many at a time.
const window = 64

// What a group's bits give from state 0, and what each state gives with bits that are all 0.
data Inverse { of_bits: Table, of_state: [u64; 64] }

const inverses: List<Inverse> = Rate.all.map(inverse)

fn inverse(rate: Rate) -> Inverse {
  var of_state = [u64(0); 64]
  for state in 0..64 { of_state[state] = read_group(rate, state, 0) }
  var images = [u64(0); 64]
  for place in 0..64 { images[place] = read_group(rate, 0, u64(1) << place) }
  Inverse { of_bits: groups.tabulate(images), of_state }
}

// Works out a group's bytes from its sent bits, each step's bit from the step's first symbol. Both
// have the first one lowest. Above the bytes is a 1 for each second symbol that disagrees.
fn read_group(rate: Rate, first_state: Int, bits: u64) -> u64 {
  steps = 8 * group(rate).frame_bytes
  var result: u64 = 0, state = first_state, used = 0, checks = 0
  for step in 0..steps {
    var register = 2 * state, is_known = false
    for symbol, taps in [code.x_taps, code.y_taps] {
      if not rates.is_sent(rate, 2 * step + symbol) { continue }

      differs = Int(code.symbol(register, taps) != ((bits >> used) & 1 == 1))
      used += 1
      if is_known {
        result |= u64(differs) << (steps + checks)
        checks += 1
      } else {
        register += differs
        is_known = true
      }
    }

    result |= u64(register % 2) << (step ^ 7)
    state = register % 64
  }

  result
}

// Puts the frame at the front of `buffer` and returns true, or gives up and leaves anything there.
// It gives up on a frame of under 64 bits too.
pub simd fn read(rate: Rate, received: [Confidence], edit buffer: [u8]) -> Bool {
  require received.size == rates.sent_count(rate, buffer.size - slack)
  claim never allocates

  simd512.enable()
  if received.size < window { return false }

  Group { frame_bytes, sent_bytes } = group(rate)
  tables = inverses[Int(rate)]
  wanted = groups.low_bits(8 * sent_bytes)
  var state = 0, used: Size = 0, done: Size = 0
  loop {
    // The last group is padded with zeros, as the encoder would go on to send from state 0.
    start = min(used, received.size - window)
    heard = received[start..start + window]
    bits = masks.bitmask_x64(k => heard[k] > 0) >> (used - start)
    unknown = masks.bitmask_x64(k => heard[k] == 0)
    word = tables.of_bits.look_up(bits & wanted) ^ tables.of_state[state]
    if (word >> (8 * frame_bytes)) | unknown != 0 { return false }

    buffer.store_le64(done, word)
    used += 8 * sent_bytes

    // The last group has the tail, and so must be all zeros after the frame.
    if used >= received.size { return word >> (8 * (buffer.size - slack - done)) == 0 }
    state = Int((word >> (8 * frame_bytes - 8)) & 63)
    done += frame_bytes
  }
}
