import ./model

// Bits to transmit, packed into bytes from the highest bit down. The last byte is padded with
// zeros, which aren't counted in `size` and needn't be sent.
pub data Bits { bytes: List<u8>, size: Size } where bytes.size == (size + 7) / 8

pub fn Bits.is_one(self, index: Int) -> Bool {
  require 0 <= index < @size
  claim result == model.bit_at(@bytes, index)

  (@bytes[index / 8] >> (7 - index % 8)) & 1 == 1
}

expect Bits { bytes: [0b0100_0000, 0b1000_0000], size: 9 }.is_one(1)
expect Bits { bytes: [0b0100_0000, 0b1000_0000], size: 9 }.is_one(8)
expect not Bits { bytes: [0b0100_0000, 0b1000_0000], size: 9 }.is_one(7)
