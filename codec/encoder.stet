// Encodes and punctures a frame in one pass, a group of bytes at a time.

import ./bits { Bits }
import ./code
import ./groups { Group, Table, group }
import ./rates { Rate }

const tables: List<Table> = Rate.all.map(rate => groups.tabulate(word => encode_group(rate, word)))

// The word has the byte before a group, which gives the state, and then the group. It and the sent
// bytes that are returned both have their first byte lowest.
fn encode_group(rate: Rate, word: u64) -> u64 {
  bits = word.swap_bytes()
  var sent: u64 = 0, place = 63
  for position in 0..16 * group(rate).frame_bytes {
    if rates.is_sent(rate, position) {
      register = Int((bits >> (55 - position / 2)) & 127)
      taps = if position % 2 == 0 { code.x_taps } else { code.y_taps }
      sent |= u64(Int(code.symbol(register, taps))) << place
      place -= 1
    }
  }

  sent.swap_bytes()
}

// Encodes the frame's bits, highest first, and then the zeros that lead back to state 0.
pub fn encode(rate: Rate, frame: [u8]) -> Bits {
  size = rates.sent_count(rate, frame.size)
  Group { frame_bytes, sent_bytes } = group(rate)
  rows = tables[Int(rate)]

  // The bytes past a group don't matter, but leaving them out keeps their rows out of the cache.
  wanted = groups.low_bits(8 + 8 * frame_bytes)

  // Whole words are stored, and the frame is taken to go on with zeros. Those give its tail, and
  // then the zeros that pad the last byte.
  var bytes = List.filled(size.ceil_div(8) + 7, u8(0))
  bytes.store_le64(0, groups.look_up(rows, (frame.load_le64_padded() <<% 8) & wanted))
  var to = sent_bytes, from = frame_bytes - 1
  while from < frame.size {
    bytes.store_le64(to, groups.look_up(rows, frame[from..].load_le64_padded() & wanted))
    from += frame_bytes
    to += sent_bytes
  }

  bytes.truncate(size.ceil_div(8))
  Bits { bytes, size }
}
