// Checks that a receiver which hears every bit as a 1 is refused, at each rate and at every size up
// to the argument. It decodes to all ones but for the frame's first byte and its checksum, and
// those repeat with the puncturing pattern. So only short frames are searched, and for the rest a
// hash is kept running.

import xxh
import ../codec/frames
import ../codec/trellis
import ../codec/viterbi
import ../glacier { Confidence, Rate }

// This is a whole number of patterns at every rate. Shorter reports are decoded one by one.
const cycle = 2 * 3 * 5 * 7

const seed: u64 = 22
const hash_bits: u32 = 0x7fff_ffff

fn stuck_frame(rate: Rate, size: Size) -> List<u8> {
  received = List<Confidence>.filled(glacier.bit_count(rate, size), 15)
  var frame = List.filled(size + frames.checksum_size, u8(0)), choices = List<trellis.Row>()
  _ = viterbi.decode(rate, received, edit choices, edit frame)
  frame
}

// The hash that would make this frame intact, or none if its parity rules that out.
fn passing_hash(frame: [u8]) -> u32? {
  if frame.sum(byte => byte.count_ones()) % 2 == 0 { return none }
  frame.load_le32(frame.size - frames.checksum_size) & hash_bits
}

fn check(rate: Rate, max_size: Int) {
  for size in 0..cycle {
    if frames.is_intact(stuck_frame(rate, size)) { panic("a stuck receiver gives a short report") }
  }

  start = copy stuck_frame(rate, cycle)[..cycle]
  passing = List.filled_by(cycle, extra => {
    frame = stuck_frame(rate, cycle + extra)
    for turns in 0..3 {
      ones = List.filled(turns * cycle + extra, u8(0xff))
      if stuck_frame(rate, cycle + ones.size) != concat([start, ones, frame[cycle + extra..]]) {
        panic("a stuck receiver's frames don't repeat")
      }
    }

    passing_hash(frame)
  })

  var running = xxh.Xxh64.new(seed)
  running.add(start)
  if passing_hash(frames.seal(start)) != u32.wrap(running.digest()) & hash_bits {
    panic("this isn't the package's hash")
  }

  for size in cycle..=max_size {
    if passing[size % cycle] is some(hash) and hash == u32.wrap(running.digest()) & hash_bits {
      panic("a stuck receiver gives a long report")
    }

    running.add([0xff])
  }
}

fn main() {
  [argument] = Env.args() else panic("give the largest size")
  max_size = argument.to_int() else panic("the argument is a number")
  for rate in Rate.all { check(rate, max_size) }
}
