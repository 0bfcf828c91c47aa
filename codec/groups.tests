test "a group is whole patterns, and fills its sent bytes" {
  rate = each(Rate.all)
  steps = 8 * group(rate).frame_bytes
  expect steps % rate.period == 0
  expect steps + steps / rate.period == 8 * group(rate).sent_bytes
}

fn scramble(word: u64) -> u64 { word ^ word.rotate_left(13) ^ (word >> 7) }

test "a table gives what its function does" (word: u64) {
  expect look_up(tabulate(scramble), word) == scramble(word)
}
