import arrays
import random

// The expected value is from zlib's crc32, given the same starting value.
expect seal("123456789") == concat(["123456789", [0x0f, 0x57, 0xb7, 0x62]])

test "a frame with any one bit changed isn't intact" (report: List<u8>) {
  var frame = seal(report)
  for index in 0..frame.size {
    for bit in 0..8 {
      frame[index] ^= u8(1) << bit
      expect not is_intact(frame)
      frame[index] ^= u8(1) << bit
    }
  }

  expect is_intact(frame)
}

test "no frame of all zeros or all ones is intact, up to a megabyte" {
  byte = each(u8(0), u8(0xff))
  var running = checksum_start
  for _ in 0..1_000_000 {
    expect running.le_bytes() != [byte; 4]
    running = crc.crc32(running, [byte])
  }
}

// If damage that one report hides were hidden by all, then some layout of records would always let
// it through. That's so of every CRC, whatever its polynomial or starting value.
test "the change from one frame to another doesn't leave a third intact" (size: u8, seed: u32) {
  var rng = random.new(seed)
  [a, b, c] = arrays.map([0; 3], _ => seal(rng.bytes(8 + Int(size))))
  expect not is_intact(List.filled_by(c.size, index => a[index] ^ b[index] ^ c[index]))
}
