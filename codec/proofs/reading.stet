// Why a frame that's read directly is one that sends just the bits that were heard.

part of clean

// Where a word says whether this step's second symbol disagrees.
spec fn check_place(rate: Rate, step: Int) -> Int {
  words.group_steps(rate) + model.sent_before(rate, step) - step
}

// The word's bytes would send the symbol that `bits` has, unless the word says that it disagrees.
spec fn is_symbol_read(
  rate: Rate,
  state: u64,
  bits: u64,
  word: u64,
  step: Int,
  which: Int,
) -> Bool {
  disagrees = which == 1 and model.is_sent(rate, step, 0) and has_bit(word, check_place(rate, step))
  if model.is_sent(rate, step, which) {
    (words.symbol_in(state, word, step, which) != has_bit(bits, model.place(rate, step, which)))
      == disagrees
  }
}

spec fn is_step_read(rate: Rate, state: u64, bits: u64, word: u64, step: Int) -> Bool {
  is_symbol_read(rate, state, bits, word, step, 0)
    and is_symbol_read(rate, state, bits, word, step, 1)
}

spec fn is_read(rate: Rate, state: u64, bits: u64, word: u64) -> Bool {
  opaque

  every step in 0..words.group_steps(rate) { is_step_read(rate, state, bits, word, step) }
}

spec fn are_read(rate: Rate, images: [u64; 64], of_state: [u64; 64], count: Int) -> Bool {
  every k in 0..min(count, 64) {
    is_read(rate, 0, u64(1) << k, images[k]) and is_read(rate, u64(k), 0, of_state[k])
  }
}

spec fn is_inverse(rate: Rate, inverse: Inverse) -> Bool {
  are_read(rate, inverse.of_bits.images, inverse.of_state, 64)
}

// Making the tables

// The word has the first `count` steps, and zeros where the others will go.
spec fn is_read_up_to(rate: Rate, state: u64, bits: u64, word: u64, count: Int) -> Bool {
  (every step in 0..count { is_step_read(rate, state, bits, word, step) })
    and (every step in count..words.group_steps(rate) { not words.word_bit(word, step) })
    and every place in check_place(rate, count)..64 { not has_bit(word, place) }
}

proof fn step_fits(rate: Rate, step: Int) {
  require 0 <= step < words.group_steps(rate)
  claim rates.is_sent(rate, 2 * step) == model.is_sent(rate, step, 0)
  claim rates.is_sent(rate, 2 * step + 1) == model.is_sent(rate, step, 1)
  claim rates.sent_before(rate, step) == model.sent_before(rate, step)
  claim model.sent_in(rate, step) >= 1 and step <= model.sent_before(rate, step)
  claim model.sent_before(rate, step + 1)
    == model.sent_before(rate, step) + model.sent_in(rate, step)
  claim check_place(rate, step + 1) <= 8 * group(rate).sent_bytes
}

proof fn one_more_step(
  rate: Rate,
  state: u64,
  bits: u64,
  before: u64,
  word: u64,
  step: Int,
  is_one: Bool,
  disagrees: Bool,
) {
  spec register = 2 * words.state_in(state, before, step) + Int(is_one)
  spec used = model.sent_before(rate, step)
  spec check = check_place(rate, step)
  spec with_bit = if is_one { before | (u64(1) << (step ^ 7)) } else { before }

  require 0 <= step < words.group_steps(rate), is_read_up_to(rate, state, bits, before, step)
  require is_one
    == (model.symbol(register - Int(is_one), Int(not model.is_sent(rate, step, 0)))
      != has_bit(bits, used))
  require disagrees
    == (model.sent_in(rate, step) == 2 and model.symbol(register, 1) != has_bit(bits, used + 1))
  require if disagrees {
    0 <= check < 64 and word == with_bit | (u64(1) << check)
  } else {
    word == with_bit
  }

  claim is_read_up_to(rate, state, bits, word, step + 1)
  claim words.state_in(state, word, step + 1) == register % 64

  step_fits(rate, step)
  prove step ^ 7 == 8 * (step / 8) + 7 - step % 8
  set_bit_if(before, step ^ 7, is_one)
  prove every place in 0..64 {
    has_bit(word, place)
      == (has_bit(before, place)
        or (is_one and place == step ^ 7)
        or (disagrees and place == check))
  }

  prove every index in 0..words.group_steps(rate) {
    words.word_bit(word, index) == (words.word_bit(before, index) or (is_one and index == step))
  }

  prove every done in 0..step { is_step_read(rate, state, bits, word, done) } by {
    step_fits(rate, done)
    symbols.count_grows(rate, done + 1, step)
    prove is_step_read(rate, state, bits, before, done)
    prove words.register_in(state, word, done) == words.register_in(state, before, done)
    unfold words.symbol_in(state, before, done, 0)
    unfold words.symbol_in(state, before, done, 1)
  }

  words.later_bits_dont_matter(state, before, word, step)
  symbols.end_bits_flip_both(register / 2)
}

// Looking a group up

proof fn reading_is_linear(
  rate: Rate,
  state_a: u64,
  bits_a: u64,
  a: u64,
  state_b: u64,
  bits_b: u64,
  b: u64,
) {
  require is_read(rate, state_a, bits_a, a), is_read(rate, state_b, bits_b, b)
  claim is_read(rate, state_a ^ state_b, bits_a ^ bits_b, a ^ b)

  prove every step in 0..words.group_steps(rate) {
    is_step_read(rate, state_a ^ state_b, bits_a ^ bits_b, a ^ b, step)
  } by {
    words.symbol_is_linear(state_a, a, state_b, b, step, 0)
    words.symbol_is_linear(state_a, a, state_b, b, step, 1)
    words.xor_has_bit(bits_a, bits_b, model.place(rate, step, 0))
  }
}

proof fn image_is_read(rate: Rate, inverse: Inverse, bits: u64, count: Int) {
  spec images = inverse.of_bits.images

  require is_inverse(rate, inverse), 0 <= count <= 64

  claim is_read(rate, 0, words.low_part(bits, count), groups.image(images, bits, count))

  if count == 0 {
    reading_is_linear(rate, 0, 1, images[0], 0, 1, images[0])
  } else {
    last = count - 1
    image_is_read(rate, inverse, bits, last)
    words.low_part_grows(bits, last)
    reading_is_linear(
      rate,
      0,
      words.low_part(bits, last),
      groups.image(images, bits, last),
      0,
      u64(1) << last,
      images[last],
    )
  }
}

proof fn look_up_is_read(rate: Rate, inverse: Inverse, state: State, bits: u64) {
  spec image = groups.image(inverse.of_bits.images, bits, 64)

  require is_inverse(rate, inverse)

  claim is_read(rate, state, bits, image ^ inverse.of_state[state])

  image_is_read(rate, inverse, bits, 64)
  reading_is_linear(rate, 0, bits, image, state, 0, inverse.of_state[state])
}

// Going through a frame

spec fn is_clean_up_to(rate: Rate, received: [Confidence], buffer: [u8], steps: Int) -> Bool {
  every step in 0..steps {
    model.is_step_clean(rate, received, step, model.register_at(buffer, step))
  }
}

spec fn is_state_at(state: u64, buffer: [u8], at: Int) -> Bool {
  every k in 0..6 { has_bit(state, k) == model.bit_at(buffer, 8 * at - 1 - k) }
}

// `bits` has the signs of `count` confidences from `used` on, or all that there are. None is 0.
spec fn has_signs(received: [Confidence], used: Int, count: Int, bits: u64) -> Bool {
  used >= 0 and every at in used..min(used + count, received.size) {
    received[at] != 0 and has_bit(bits, at - used) == (received[at] > 0)
  }
}

proof fn window_has_signs(
  received: [Confidence],
  start: Int,
  used: Int,
  count: Int,
  ones: u64,
  unknown: u64,
  wanted: u64,
) {
  require 0 <= used < received.size,
    0 <= start == min(used, received.size - 64),
    count <= 64,
    unknown == 0
  require every k in 0..64 { has_bit(ones, k) == (received[start + k] > 0) }
  require every k in 0..64 { has_bit(unknown, k) == (received[start + k] == 0) }
  require every k in 0..64 { has_bit(wanted, k) == (k < count) }
  claim has_signs(received, used, count, (ones >> (used - start)) & wanted)
}

proof fn store_keeps_the_rest(
  rate: Rate,
  received: [Confidence],
  before: [u8],
  buffer: [u8],
  done: Int,
  state: u64,
  word: u64,
) {
  require 0 <= done, done + 8 <= buffer.size, before.size == buffer.size
  require every k in 0..done { buffer[k] == before[k] }
  require every k in 0..8 { buffer[done + k] == u8.wrap(word >> (8 * k)) }
  require is_clean_up_to(rate, received, before, 8 * done), is_state_at(state, before, done)
  claim is_clean_up_to(rate, received, buffer, 8 * done)
  claim words.are_frame_bits(state, word, buffer, 8 * done, 64)

  same_bits_are_clean(rate, received, before, buffer, 8 * done)
}

proof fn same_bits_are_clean(rate: Rate, received: [Confidence], a: [u8], b: [u8], steps: Int) {
  require is_clean_up_to(rate, received, a, steps)
  require every index in -6..steps { model.bit_at(b, index) == model.bit_at(a, index) }
  claim is_clean_up_to(rate, received, b, steps)

  prove every step in 0..steps { model.register_at(b, step) == model.register_at(a, step) }
}

proof fn group_is_clean(
  rate: Rate,
  received: [Confidence],
  buffer: [u8],
  done: Int,
  used: Int,
  end: Int,
  state: u64,
  bits: u64,
  word: u64,
) {
  spec steps = words.group_steps(rate)

  require used % 8 == 0, words.is_group_start(rate, done, used / 8)
  require received.size == model.sent_before(rate, end),
    has_signs(received, used, 8 * group(rate).sent_bytes, bits)
  require is_read(rate, state, bits, word), word >> steps == 0
  require words.are_frame_bits(state, word, buffer, 8 * done, 64)
  require is_clean_up_to(rate, received, buffer, 8 * done)

  claim is_clean_up_to(rate, received, buffer, min(8 * done + steps, end))

  unfold is_read(rate, state, bits, word)
  prove every step in 8 * done..min(8 * done + steps, end) {
    model.is_step_clean(rate, received, step, model.register_at(buffer, step))
  } by {
    offset = step - 8 * done
    step_fits(rate, offset)
    symbols.pattern_repeats(rate, 8 * done, offset)
    symbols.count_grows(rate, step, end)
    words.shifted_has_bit(word, steps, check_place(rate, offset) - steps)
    words.symbol_is_the_frames(state, word, buffer, 8 * done, offset, 0)
    words.symbol_is_the_frames(state, word, buffer, 8 * done, offset, 1)
  }
}

proof fn tail_is_zero(rate: Rate, received: [Confidence], buffer: [u8], done: Int, word: u64) {
  spec size = buffer.size - slack

  require 0 <= done <= size < done + 8, is_clean_up_to(rate, received, buffer, 8 * size + 6)
  require every k in 0..8 { buffer[done + k] == u8.wrap(word >> (8 * k)) }

  claim if word >> (8 * (size - done)) == 0 { model.is_clean(rate, received, buffer[..size]) }

  if word >> (8 * (size - done)) == 0 {
    same_bits_are_clean(rate, received, buffer, buffer[..size], 8 * size + 6)
  }
}
