// Encodes and punctures a frame in one pass, a group of bytes at a time.

part proofs/encoding

import ./bits { Bits }
import ./code
import ./groups { Group, Table, group }
import ./model
import ./proofs/symbols
import ./proofs/words
import ./rates { Rate }

// Each rate's table, which gives what `encode_group` does.
type Tables { by_rate: [Table; 5] }
  claim every rate: Rate { are_images(rate, @by_rate[Int(rate)].images, 64) }

const tables = Tables {
  by_rate: [
    table_for(:one_half),
    table_for(:two_thirds),
    table_for(:three_quarters),
    table_for(:five_sixths),
    table_for(:seven_eighths),
  ],
}

fn table_for(rate: Rate) -> Table {
  claim are_images(rate, result.images, 64)

  var images = [u64(0); 64]
  for place in 0..64 { images[place] = encode_group(rate, u64(1) << place) }

  groups.tabulate(images)
}

inline fn Tables.look_up(self, rate: Rate, word: u64) -> u64 {
  claim is_group_sent(rate, word, result)

  proof image_is_sent(rate, @by_rate[Int(rate)].images, word, 64)
  @by_rate[Int(rate)].look_up(word)
}

// The word has the byte before a group, which gives the state, and then the group. It and the sent
// bytes that are returned both have their first byte lowest.
fn encode_group(rate: Rate, word: u64) -> u64 {
  claim is_group_sent(rate, word, result)

  bits = word.swap_bytes()
  var sent: u64 = 0, used = 0
  proof words.group_is_whole(rate)
  for position in 0..16 * group(rate).frame_bytes {
    invariant used == model.place(rate, position / 2, position % 2)
    invariant has_symbols(rate, word, sent, position)

    proof symbols.next_place(rate, position, words.group_steps(rate))
    spec before = sent
    if rates.is_sent(rate, position) {
      register = Int((bits >> (55 - position / 2)) & 127)
      proof register_is_read(word, position / 2)
      proof symbols.taps_match(register)
      taps = if position % 2 == 0 { code.x_taps } else { code.y_taps }
      sent |= if code.symbol(register, taps) { u64(1) << (used ^ 7) } else { 0 }
      used += 1
    }

    proof one_more_symbol(rate, word, before, sent, position)
  }

  proof all_symbols(rate, word, sent)
  sent
}

// Encodes the frame's bits, highest first, and then the zeros that lead back to state 0.
pub fn encode(rate: Rate, frame: [u8]) -> Bits {
  claim result.size == rates.sent_count(rate, frame.size)
  claim model.sends(rate, frame, result)

  size = rates.sent_count(rate, frame.size)
  Group { frame_bytes, sent_bytes } = group(rate)
  proof symbols.count_matches(rate, 8 * frame.size + 6)

  // The bytes past a group don't matter, but leaving them out keeps their rows out of the cache.
  wanted = groups.low_bits(8 + 8 * frame_bytes)

  // Whole words are stored, and the frame is taken to go on with zeros. Those give its tail, and
  // then the zeros that pad the last byte.
  var bytes = List.filled(size.ceil_div(8) + 7, u8(0))
  first = (frame.load_le64_padded() <<% 8) & wanted
  proof first_word_is_the_frames(rate, frame, frame.load_le64_padded(), wanted)
  store_group(rate, first, edit bytes, 0, proof_only(frame), proof_only(0))
  var to = sent_bytes, from = frame_bytes - 1
  while from < frame.size {
    invariant words.is_group_start(rate, from + 1, to)

    // Every step before this group has its bits in place.
    invariant model.is_encoded(rate, frame, bytes, 8 * (from + 1))

    proof symbols.count_grows(rate, 8 * (from + 1), 8 * frame.size + 6)
    loaded = frame[from..].load_le64_padded()
    proof word_is_the_frames(rate, frame, from, loaded, wanted)
    store_group(rate, loaded & wanted, edit bytes, to, proof_only(frame), proof_only(from + 1))
    proof words.next_group_start(rate, from + 1, to)
    from += frame_bytes
    to += sent_bytes
  }

  spec padded = bytes
  bytes.truncate(size.ceil_div(8))
  proof earlier_steps_stay(rate, frame, padded, bytes, 8 * frame.size + 6, bytes.size)
  Bits { bytes, size }
}

// The word has the frame's bytes from the one before `start`.
inline fn store_group(
  rate: Rate,
  word: u64,
  edit bytes: [u8],
  to: Int,
  frame: ProofOnly<List<u8>>,
  start: ProofOnly<Int>,
) {
  proved require 0 <= to and to + 8 <= bytes.size and words.is_group_start(rate, start, to)
  proved require words.are_frame_bits(word, word >> 8, frame, 8 * start, words.group_steps(rate))
  proved require model.is_encoded(rate, frame, bytes, 8 * start)
  claim model.is_encoded(rate, frame, bytes, 8 * start + words.group_steps(rate))

  sent = tables.look_up(rate, word)
  groups.store(edit bytes, to, sent)
  proof earlier_steps_stay(rate, frame, old bytes, bytes, 8 * start, to)
  proof words.stored_bits(bytes, to, sent)
  proof group_is_encoded(rate, frame, bytes, start, to, word, sent)
}
