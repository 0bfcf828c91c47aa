// A group is a few bytes of a frame that take a whole number of puncturing patterns, and are sent
// as a whole number of bytes. The code is linear, so a group can be converted either way by looking
// up each of its bytes in a table, and XORing what's found.

import ./rates { Rate }

pub data Group { frame_bytes: Int where 1 <= it <= 7, sent_bytes: Int where 1 <= it <= 8 }

// The largest group whose sent bytes fit in a word.
pub table group(rate: Rate) -> Group {
  :one_half       => Group { frame_bytes: 4, sent_bytes: 8 }
  :two_thirds     => Group { frame_bytes: 4, sent_bytes: 6 }
  :three_quarters => Group { frame_bytes: 6, sent_bytes: 8 }
  :five_sixths    => Group { frame_bytes: 5, sent_bytes: 6 }
  :seven_eighths  => Group { frame_bytes: 7, sent_bytes: 8 }
}

// What a linear function gives for each value of each byte of a word, lowest byte first.
pub type Table = [[u64; 256]; 8]

pub fn tabulate(linear: fn(u64) -> u64) -> Table {
  var rows = [[u64(0); 256]; 8]
  for place in 0..64 {
    (byte, bit) = (place / 8, 1 << (place % 8))
    image = linear(u64(1) << place)
    for below in 0..bit { rows[byte][bit + below] = rows[byte][below] ^ image }
  }

  rows
}

pub inline fn look_up(rows: Table, word: u64) -> u64 {
  var image: u64 = 0
  for byte in 0..8 { image ^= rows[byte][u8.wrap(word >> (8 * byte))] }
  image
}

// A word whose low `count` bits are set.
pub inline fn low_bits(count: Int) -> u64 {
  require 1 <= count <= 64

  u64.max_value() >> (64 - count)
}
