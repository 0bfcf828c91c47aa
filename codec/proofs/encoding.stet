// Why the encoder's tables give the model's symbols.

part of encoder

// The word has the byte before a group and then the group, and `sent` has this symbol of it.
spec fn has_symbol(rate: Rate, word: u64, sent: u64, step: Int, which: Int) -> Bool {
  if model.is_sent(rate, step, which) {
    words.word_bit(sent, model.place(rate, step, which))
      == words.symbol_in(word, word >> 8, step, which)
  }
}

spec fn is_group_sent(rate: Rate, word: u64, sent: u64) -> Bool {
  opaque

  every step in 0..words.group_steps(rate) {
    every which in 0..2 { has_symbol(rate, word, sent, step, which) }
  }
}

spec fn are_images(rate: Rate, images: [u64; 64], count: Int) -> Bool {
  every place in 0..min(count, 64) { is_group_sent(rate, u64(1) << place, images[place]) }
}

// Making a table

// `sent` has the symbols before this position, and then zeros.
spec fn has_symbols(rate: Rate, word: u64, sent: u64, position: Int) -> Bool {
  used = model.place(rate, position / 2, position % 2)
  (every index in used..64 { not words.word_bit(sent, index) }) and every done in 0..position {
    has_symbol(rate, word, sent, done / 2, done % 2)
      and (model.place(rate, done / 2, done % 2) < used
        or not model.is_sent(rate, done / 2, done % 2))
  }
}

proof fn register_is_read(word: u64, step: Int) {
  require 0 <= step < 56
  claim (word.swap_bytes() >> (55 - step)) & 127 == words.register_in(word, word >> 8, step)
}

proof fn one_more_symbol(rate: Rate, word: u64, before: u64, sent: u64, position: Int) {
  spec (step, which) = (position / 2, position % 2)
  spec used = model.place(rate, step, which)
  spec is_one = model.is_sent(rate, step, which)
    and model.symbol(words.register_in(word, word >> 8, step), which)

  require 0 <= position < 2 * words.group_steps(rate), has_symbols(rate, word, before, position)
  require if is_one {
    used < 64 and sent == before | (u64(1) << (used ^ 7))
  } else {
    sent == before
  }

  claim has_symbols(rate, word, sent, position + 1)

  if is_one {
    prove every index in 0..64 {
      words.word_bit(sent, index) == (words.word_bit(before, index) or index == used)
    } by {
      words.or_has_word_bit(before, used, index)
    }
  }
}

proof fn all_symbols(rate: Rate, word: u64, sent: u64) {
  require has_symbols(rate, word, sent, 2 * words.group_steps(rate))
  claim is_group_sent(rate, word, sent)

  prove every step in 0..words.group_steps(rate) {
    has_symbol(rate, word, sent, 2 * step / 2, 2 * step % 2)
      and has_symbol(rate, word, sent, (2 * step + 1) / 2, (2 * step + 1) % 2)
  }
}

// Looking a word up

proof fn one_symbol_is_linear(
  rate: Rate,
  a: u64,
  sent_a: u64,
  b: u64,
  sent_b: u64,
  step: Int,
  which: Int,
) {
  require has_symbol(rate, a, sent_a, step, which), has_symbol(rate, b, sent_b, step, which)
  claim has_symbol(rate, a ^ b, sent_a ^ sent_b, step, which)

  prove (a ^ b) >> 8 == (a >> 8) ^ (b >> 8)

  words.symbol_is_linear(a, a >> 8, b, b >> 8, step, which)
}

proof fn sending_is_linear(rate: Rate, a: u64, sent_a: u64, b: u64, sent_b: u64) {
  require is_group_sent(rate, a, sent_a), is_group_sent(rate, b, sent_b)
  claim is_group_sent(rate, a ^ b, sent_a ^ sent_b)

  prove every step in 0..words.group_steps(rate) {
    every which in 0..2 { has_symbol(rate, a ^ b, sent_a ^ sent_b, step, which) }
  } by {
    one_symbol_is_linear(rate, a, sent_a, b, sent_b, step, 0)
    one_symbol_is_linear(rate, a, sent_a, b, sent_b, step, 1)
  }
}

proof fn image_is_sent(rate: Rate, images: [u64; 64], word: u64, count: Int) {
  require are_images(rate, images, 64), 0 <= count <= 64
  claim is_group_sent(rate, words.low_part(word, count), groups.image(images, word, count))

  if count > 0 {
    last = count - 1
    image_is_sent(rate, images, word, last)
    words.low_part_grows(word, last)
    sending_is_linear(
      rate,
      words.low_part(word, last),
      groups.image(images, word, last),
      u64(1) << last,
      images[last],
    )
  }
}

// Going through a frame

proof fn word_is_the_frames(rate: Rate, frame: [u8], from: Int, loaded: u64, wanted: u64) {
  spec word = loaded & wanted

  require every k in 0..8 { u8.wrap(loaded >> (8 * k)) == (frame.get(from + k) else 0) }
  require every k in 0..64 { has_bit(wanted, k) == (k < 8 + words.group_steps(rate)) }

  claim words.are_frame_bits(word, word >> 8, frame, 8 * (from + 1), words.group_steps(rate))

  prove every index in -6..words.group_steps(rate) {
    words.bit_in(word, word >> 8, index) == model.bit_at(frame, 8 * (from + 1) + index)
  } by {
    at = index + 8
    prove words.bit_in(word, word >> 8, index) == words.word_bit(word, at) by { cases index }
    prove has_bit(wanted, 8 * (at / 8) + 7 - at % 8)
    words.byte_has_word_bit(loaded, at)
  }
}

proof fn first_word_is_the_frames(rate: Rate, frame: [u8], loaded: u64, wanted: u64) {
  spec word = (loaded <<% 8) & wanted

  require every k in 0..8 { u8.wrap(loaded >> (8 * k)) == (frame.get(k) else 0) }
  require every k in 0..64 { has_bit(wanted, k) == (k < 8 + words.group_steps(rate)) }

  claim words.are_frame_bits(word, word >> 8, frame, 0, words.group_steps(rate))
}

proof fn earlier_steps_stay(
  rate: Rate,
  frame: [u8],
  before: [u8],
  after: [u8],
  steps: Int,
  count: Int,
) {
  require model.is_encoded(rate, frame, before, steps), model.sent_before(rate, steps) <= 8 * count
  require count <= before.size, count <= after.size, every k in 0..count { after[k] == before[k] }
  claim model.is_encoded(rate, frame, after, steps)
}

proof fn group_is_encoded(
  rate: Rate,
  frame: [u8],
  bytes: [u8],
  start: Int,
  to: Int,
  word: u64,
  sent: u64,
) {
  require words.is_group_start(rate, start, to), model.is_encoded(rate, frame, bytes, 8 * start)
  require words.are_frame_bits(word, word >> 8, frame, 8 * start, words.group_steps(rate))
  require is_group_sent(rate, word, sent)
  require every index in 0..64 {
    model.bit_at(bytes, 8 * to + index) == words.word_bit(sent, index)
  }

  claim model.is_encoded(rate, frame, bytes, 8 * start + words.group_steps(rate))

  words.group_is_whole(rate)
  prove every step in 8 * start..8 * start + words.group_steps(rate) {
    model.is_step_encoded(rate, frame, bytes, step)
  } by {
    offset = step - 8 * start
    symbols.pattern_repeats(rate, 8 * start, offset)
    symbols.count_grows(rate, offset, words.group_steps(rate))
    words.symbol_is_the_frames(word, word >> 8, frame, 8 * start, offset, 0)
    words.symbol_is_the_frames(word, word >> 8, frame, 8 * start, offset, 1)
    prove has_symbol(rate, word, sent, offset, 0) and has_symbol(rate, word, sent, offset, 1)
  }
}
