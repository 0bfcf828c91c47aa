// A group is a few bytes of a frame that take a whole number of puncturing patterns, and are sent
// as a whole number of bytes. The code is linear, so a group can be converted either way by looking
// up each of its bytes in a table, and XORing what's found.

part proofs/tables

import ./rates { Rate }

pub data Group { frame_bytes: Int where 1 <= it <= 7, sent_bytes: Int where 1 <= it <= 8 }

// The largest group whose sent bytes fit in a word.
pub table group(rate: Rate) -> Group {
  :one_half       => Group { frame_bytes: 4, sent_bytes: 8 }
  :two_thirds     => Group { frame_bytes: 4, sent_bytes: 6 }
  :three_quarters => Group { frame_bytes: 6, sent_bytes: 8 }
  :five_sixths    => Group { frame_bytes: 5, sent_bytes: 6 }
  :seven_eighths  => Group { frame_bytes: 7, sent_bytes: 8 }
}

// What a linear function gives for each value of each byte of a word, lowest byte first. `images`
// has what it gives for each bit alone.
pub type Table { rows: [[u64; 256]; 8], pub readonly images: ProofOnly<[u64; 64]> }
  claim every byte in 0..8 { is_row(@images, byte, @rows[byte], 256) }

// The XOR of the images of the word's lowest `count` bits.
pub spec fn image(images: [u64; 64], word: u64, count: Int) -> u64 {
  require count <= 64

  if count <= 0 { return 0 }
  image(images, word, count - 1) ^ if has_bit(word, count - 1) { images[count - 1] } else { 0 }
}

pub fn tabulate(images: [u64; 64]) -> Table {
  claim result.images == images

  var rows = [[u64(0); 256]; 8]
  for byte in 0..8 {
    var row = [u64(0); 256]
    for value in 0..256 { row[value] = byte_image(images, byte, u8(value)) }

    rows[byte] = row
  }

  Table { rows, images: proof_only(images) }
}

fn byte_image(images: [u64; 64], byte: Int, value: u8) -> u64 {
  require 0 <= byte < 8
  claim result == bits_image(images, byte, value, 8)

  var sum: u64 = 0
  for bit in 0..8 {
    invariant sum == bits_image(images, byte, value, bit)

    if (value >> bit) & 1 == 1 { sum ^= images[8 * byte + bit] }
  }

  sum
}

pub inline fn Table.look_up(self, word: u64) -> u64 {
  claim result == image(@images, word, 64)

  var sum: u64 = 0
  for byte in 0..8 {
    invariant sum == image(@images, word, 8 * byte)

    proof image_of_byte(@images, word, byte, 8)
    sum ^= @rows[byte][u8.wrap(word >> (8 * byte))]
  }

  sum
}

// A word whose low `count` bits are set.
pub inline fn low_bits(count: Int) -> u64 {
  require 1 <= count <= 64
  claim every k in 0..64 { has_bit(result, k) == (k < count) }

  u64.max_value() >> (64 - count)
}

// This is `store_le64`, with claims that spare its callers' proofs the arithmetic.
pub inline fn store(edit bytes: [u8], at: Int, word: u64) {
  require 0 <= at, at + 8 <= bytes.size
  claim every k in 0..at { bytes[k] == (old bytes)[k] }
  claim every k in 0..8 { bytes[at + k] == u8.wrap(word >> (8 * k)) }

  bytes.store_le64(at, word)
}
