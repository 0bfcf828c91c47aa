import codec
import random

fn checksum_in_hex(report: Str) -> Text { codec.hex(seal(report)[report.size..]) }

// The hashes are from xxHash's own C library, given the same seed. "ice" is README.md's example.
test checksum_in_hex {
  ""          => "5f7b80f3"
  "ice"       => "e2f3d7fb"
  "123456789" => "300e4599"
  "pressure=612kPa tilt=1.1 temperature=-0.4C" => "3cfd3793"
}

test "a frame with any one bit changed isn't intact" (report: List<u8>) {
  var frame = seal(report)
  for index in 0..frame.size {
    for bit in 0..8 {
      frame[index] ^= u8(1) << bit
      expect not is_intact(frame)
      frame[index] ^= u8(1) << bit
    }
  }

  expect is_intact(frame)
}

// If damage that one report hides were hidden by all, then some layout of records would always let
// it through. That's so of every CRC, whatever its polynomial or starting value.
test "the change from one frame to another doesn't leave a third intact" (size: u8, draw: u32) {
  var rng = random.new(draw)
  var mixed = seal(rng.bytes(8 + Int(size)))
  for _ in 0..2 {
    for index, byte in seal(rng.bytes(8 + Int(size))) { mixed[index] ^= byte }
  }

  expect not is_intact(mixed)
}
