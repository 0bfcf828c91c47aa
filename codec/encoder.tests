import random
import ./plain

fn unpacked(sent: Bits) -> List<Bool> { List.filled_by(sent.size, index => sent.is_one(index)) }

test "a single 1 spells out the two polynomials" {
  // x is 1111001 and y is 1011011, and they take turns.
  expect encode(:one_half, [0x80]) == Bits { bytes: [0b11_10_11_11, 0b00_01_11_00, 0, 0], size: 28 }
}

test "the encoder agrees with the plain one" (rate: Rate, frame: List<u8>) {
  expect unpacked(encode(rate, frame)) == plain.encode(rate, frame)
}

test "a frame may end anywhere in a pattern, and is padded with zeros" {
  rate = each(Rate.all)
  var rng = random.new(1)
  for size in 0..60 {
    frame = rng.bytes(size)
    sent = encode(rate, frame)
    expected = plain.encode(rate, frame)
    expect unpacked(sent) == expected
    expect sent.bytes.sum(byte => byte.count_ones()) == expected.count(bit => bit)
  }
}
