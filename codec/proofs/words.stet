// A group's bits as they lie in words, and why the code is linear in those.

import ../groups { group }
import ../model { bit_at, register_at, sent_before, symbol }
import ../rates { Rate }
import ./symbols

// A bit of the bytes in a word, which has the first byte lowest and each byte's first bit highest.
pub spec fn word_bit(word: u64, index: Int) -> Bool {
  has_bit(word, 8 * (index / 8) + 7 - index % 8)
}

// A bit of a group's bytes, or before those, of the state that it starts in.
pub spec fn bit_in(state: u64, bytes: u64, index: Int) -> Bool {
  if index < 0 { has_bit(state, -1 - index) } else { word_bit(bytes, index) }
}

pub spec fn state_in(state: u64, bytes: u64, step: Int) -> Int {
  opaque

  claim 0 <= result < 64

  32 * Int(bit_in(state, bytes, step - 6))
    + 16 * Int(bit_in(state, bytes, step - 5))
    + 8 * Int(bit_in(state, bytes, step - 4))
    + 4 * Int(bit_in(state, bytes, step - 3))
    + 2 * Int(bit_in(state, bytes, step - 2))
    + Int(bit_in(state, bytes, step - 1))
}

pub spec fn register_in(state: u64, bytes: u64, step: Int) -> Int {
  2 * state_in(state, bytes, step) + Int(bit_in(state, bytes, step))
}

pub spec fn symbol_in(state: u64, bytes: u64, step: Int, which: Int) -> Bool {
  opaque

  symbol(register_in(state, bytes, step), which)
}

pub spec fn group_steps(rate: Rate) -> Int { 8 * group(rate).frame_bytes }

// A group is whole patterns, and fills its sent bytes.
pub proof fn group_is_whole(rate: Rate) {
  claim group_steps(rate) % rate.period == 0
  claim sent_before(rate, group_steps(rate)) == 8 * group(rate).sent_bytes

  symbols.count_is(rate, group_steps(rate))
}

// A group starts at this byte of the frame, and at byte `to` of what's sent.
pub spec fn is_group_start(rate: Rate, start: Int, to: Int) -> Bool {
  start >= 0 and 8 * start % rate.period == 0 and sent_before(rate, 8 * start) == 8 * to
}

pub proof fn next_group_start(rate: Rate, start: Int, to: Int) {
  require is_group_start(rate, start, to)
  claim is_group_start(rate, start + group(rate).frame_bytes, to + group(rate).sent_bytes)

  group_is_whole(rate)
  symbols.pattern_repeats(rate, 8 * start, group_steps(rate))
}

// The word's lowest `count` bits.
pub spec fn low_part(word: u64, count: Int) -> u64 {
  require count >= 0

  if count >= 64 { word } else { word & u64((1 << count) - 1) }
}

pub proof fn low_part_grows(word: u64, count: Int) {
  require 0 <= count < 64
  claim low_part(word, count + 1)
    == low_part(word, count) ^ if has_bit(word, count) { u64(1) << count } else { 0 }
}

// Setting one bit leaves the others alone.
pub proof fn or_has_word_bit(word: u64, set: Int, index: Int) {
  require 0 <= set < 64, 0 <= index < 64
  claim word_bit(word | (u64(1) << (set ^ 7)), index) == (word_bit(word, index) or index == set)
}

pub proof fn xor_has_bit(a: u64, b: u64, index: Int) {
  claim has_bit(a ^ b, index) == (has_bit(a, index) != has_bit(b, index))
}

pub proof fn shifted_has_bit(word: u64, shift: Int, index: Int) {
  require 0 <= shift < 64, index >= 0
  claim has_bit(word >> shift, index) == has_bit(word, shift + index)
}

pub proof fn later_bits_dont_matter(state: u64, a: u64, b: u64, step: Int) {
  require every index in 0..step { word_bit(a, index) == word_bit(b, index) }
  claim state_in(state, a, step) == state_in(state, b, step)
}

proof fn symbol_is_a_sum(state: u64, bytes: u64, step: Int, which: Int) {
  claim symbol_in(state, bytes, step, which)
    == ((bit_in(state, bytes, step) != bit_in(state, bytes, step - 2))
      != ((bit_in(state, bytes, step - 3) != bit_in(state, bytes, step - 6))
        != bit_in(state, bytes, if which == 0 { step - 1 } else { step - 5 })))
}

pub proof fn symbol_is_linear(state_a: u64, a: u64, state_b: u64, b: u64, step: Int, which: Int) {
  claim symbol_in(state_a ^ state_b, a ^ b, step, which)
    == (symbol_in(state_a, a, step, which) != symbol_in(state_b, b, step, which))

  prove every index in step - 6..step + 1 {
    bit_in(state_a ^ state_b, a ^ b, index)
      == (bit_in(state_a, a, index) != bit_in(state_b, b, index))
  }

  symbol_is_a_sum(state_a, a, step, which)
  symbol_is_a_sum(state_b, b, step, which)
  symbol_is_a_sum(state_a ^ state_b, a ^ b, step, which)
}

// The words have the frame's bits from six steps before `start`, and for `count` steps after it.
pub spec fn are_frame_bits(state: u64, bytes: u64, frame: [u8], start: Int, count: Int) -> Bool {
  every index in -6..count { bit_in(state, bytes, index) == bit_at(frame, start + index) }
}

pub proof fn symbol_is_the_frames(
  state: u64,
  bytes: u64,
  frame: [u8],
  start: Int,
  step: Int,
  which: Int,
) {
  require step >= 0, are_frame_bits(state, bytes, frame, start, step + 1)
  claim symbol_in(state, bytes, step, which) == symbol(register_at(frame, start + step), which)
}

pub proof fn byte_has_word_bit(word: u64, index: Int) {
  require 0 <= index < 64
  claim word_bit(word, index) == ((u8.wrap(word >> (8 * (index / 8))) >> (7 - index % 8)) & 1 == 1)
}

// What a store leaves in the bytes from `at` on.
pub proof fn stored_bits(bytes: [u8], at: Int, word: u64) {
  require 0 <= at, at + 8 <= bytes.size
  require every k in 0..8 { bytes[at + k] == u8.wrap(word >> (8 * k)) }
  claim every index in 0..64 { bit_at(bytes, 8 * at + index) == word_bit(word, index) }
}
