// The damage that the parity bit always catches, at any size and whatever the hash gives.

part of frames

spec fn ones_in(bytes: [u8]) -> Int { bytes.sum(byte => byte.count_ones()) }

proof fn xor_adds_parity(a: u8, b: u8) {
  claim (a ^ b).count_ones() % 2 == (a.count_ones() + b.count_ones()) % 2 by bits
}

proof fn word_ones(word: u32, bytes: [u8; 4]) {
  require bytes == word.le_bytes()
  claim ones_in(bytes) == word.count_ones()

  prove word.count_ones()
    == u8.wrap(word).count_ones()
      + u8.wrap(word >> 8).count_ones()
      + u8.wrap(word >> 16).count_ones()
      + u8.wrap(word >> 24).count_ones() by bits
}

proof fn intact_has_odd_ones(frame: [u8]) {
  require is_intact(frame)
  claim ones_in(frame) % 2 == 1
}

pub proof fn one_changed_bit_is_caught(frame: [u8], changed: [u8], index: Int, bit: Int) {
  require is_intact(frame), 0 <= index < frame.size, 0 <= bit < 8
  require changed == frame.with_item_at(index, frame[index] ^ (u8(1) << bit))
  claim not is_intact(changed)

  // The change leaves an even number of ones.
  intact_has_odd_ones(frame)
  xor_adds_parity(frame[index], u8(1) << bit)
}

// Silence decodes to all ones, and a receiver that's stuck at 0 gives all zeros.
pub proof fn uniform_frame_is_caught(frame: [u8], byte: u8) {
  require byte is 0 | 0xff, every each in frame { each == byte }
  claim not is_intact(frame)

  uniform_ones(frame, byte)
}

proof fn uniform_ones(bytes: [u8], byte: u8) {
  require byte is 0 | 0xff, every each in bytes { each == byte }
  claim ones_in(bytes) % 2 == 0

  if not bytes.is_empty() { uniform_ones(bytes[..bytes.size - 1], byte) }
}
