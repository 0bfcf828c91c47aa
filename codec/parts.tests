import random
import ./plain

test "a part has the plain encoder's bits, wherever in a pattern it ends, and then zeros" {
  rate = each(Rate.all)
  number = each(0, 1, 2, 3, 4, 5, Int.max_value())
  var rng = random.new(1)
  for size in 0..30 {
    frame = rng.bytes(size)
    sent = encode(rate, number, frame)
    full = plain.convolve(frame)
    expected = plain.part_positions(rate, number, size).map(at => full[at])
    expect List.filled_by(sent.size, index => sent.is_one(index)) == expected
    expect sent.bytes.sum(byte => byte.count_ones()) == expected.count(bit => bit)
    expect sent_count(rate, number, size) == expected.size
  }
}
