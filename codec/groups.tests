test "a group is whole patterns, and fills its sent bytes" {
  rate = each(Rate.all)
  steps = 8 * group(rate).frame_bytes
  expect steps % rate.period == 0
  expect steps + steps / rate.period == 8 * group(rate).sent_bytes
}

fn scramble(word: u64) -> u64 { word ^ word.rotate_left(13) ^ (word >> 7) }

test "a lookup table gives what its linear function does" (word: u64) {
  var images = [u64(0); 64]
  for place in 0..64 { images[place] = scramble(u64(1) << place) }
  expect tabulate(images).look_up(word) == scramble(word)
}
