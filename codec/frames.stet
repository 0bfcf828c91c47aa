// A frame is a report followed by its checksum, which is 31 bits of a hash and a parity bit.
//
// A CRC won't do. It's linear, so records that end in their own CRC can stand in for each other.
// Nor will a hash alone, since it could miss a single changed bit, or pass a frame of all zeros.

part proofs/parity

import xxh

pub const checksum_size = 4

// With most seeds, what a stuck receiver decodes to is intact at some size under 3 GB.
// slow/stuck_receiver.sh checks that it isn't with this one.
const seed: u64 = 22

// The highest bit gives the frame an odd number of ones.
fn checksum(report: [u8]) -> [u8; checksum_size] {
  claim (ones_in(report) + ones_in(result)) % 2 == 1

  hash = u32.wrap(xxh.xxh64(report, seed)) & 0x7fff_ffff
  is_odd = has_odd_ones(report) != (hash.count_ones() % 2 == 1)
  whole = if is_odd { hash } else { hash | 0x8000_0000 }
  proof word_ones(whole, whole.le_bytes())
  whole.le_bytes()
}

fn has_odd_ones(bytes: [u8]) -> Bool {
  claim result == (ones_in(bytes) % 2 == 1)

  var folded: u8 = 0
  for index, byte in bytes {
    invariant folded.count_ones() % 2 == ones_in(bytes[..index]) % 2

    proof xor_adds_parity(folded, byte)
    folded ^= byte
  }

  folded.count_ones() % 2 == 1
}

pub fn seal(report: [u8]) -> List<u8> {
  claim result.size == report.size + checksum_size and result[..report.size] == report
  claim is_intact(result)

  concat([report, checksum(report)])
}

pub fn is_intact(frame: [u8]) -> Bool {
  end = frame.size - checksum_size
  end >= 0 and frame[end..] == checksum(frame[..end])
}

// A frame passes just if it's what its report would be sent as.
pub proof fn intact_is_sealed(frame: [u8]) {
  require frame.size >= checksum_size
  claim is_intact(frame) == (seal(frame[..frame.size - checksum_size]) == frame)
}
