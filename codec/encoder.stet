// Encodes and punctures a frame in one pass, a byte at a time.

import ./bits { Bits }
import ./code
import ./rates { Rate }

// The 16 symbols of a byte's eight steps, first symbol highest. The code is linear, so they're the
// XOR of what the byte gives from state 0 and what the state gives when zeros follow it.
const symbols_of_byte: List<u16> = List.filled_by(256, byte => eight_steps(byte))
const symbols_of_state: List<u16> = List.filled_by(64, state => eight_steps(state << 8))

fn eight_steps(window: Int) -> u16 {
  var symbols: u16 = 0
  for step in 0..8 {
    register = (window >> (7 - step)) & 127
    x = code.symbol(register, code.x_taps)
    y = code.symbol(register, code.y_taps)
    symbols = (symbols << 2) | u16(2 * Int(x) + Int(y))
  }

  symbols
}

// Encodes the frame's bits, highest first, and then the zeros that lead back to state 0.
pub fn encode(rate: Rate, frame: [u8]) -> Bits {
  size = rates.sent_count(rate, frame.size)
  masks = byte_masks(rate)
  var packer = Packer {}, state: u8 = 0, phase = 0
  packer.bytes.reserve(size.ceil_div(8))
  for byte in frame {
    packer.add(symbols_of_state[state] ^ symbols_of_byte[byte], masks[phase])
    state = byte & 63
    phase = if phase + 1 == rate.period { 0 } else { phase + 1 }
  }

  tail_mask = u16.max_value() <<% (16 - 2 * code.memory)
  packer.add(symbols_of_state[state], masks[phase] & tail_mask)
  Bits { bytes: packer.finish(), size }
}

// Marks which of its 16 symbols are sent, for each byte until the pattern repeats.
fn byte_masks(rate: Rate) -> [u16; 7] {
  var masks = [u16(0); 7]
  for position in 0..16 * rate.period {
    masks[position / 16] |= u16(Int(rates.is_sent(rate, position))) << (15 - position % 16)
  }

  masks
}

// The low `pending_count` bits of `pending` are waiting to fill a byte.
type Packer { bytes: List<u8> = [], pending: u32 = 0, pending_count: Size = 0 }

// Adds the symbols that the mask marks.
fn Packer.add(edit self, symbols: u16, mask: u16) {
  var pending = @pending
  for place in reverse 0..16 {
    is_sent = (mask >> place) & 1
    pending = (pending <<% Int(is_sent)) | u32((symbols >> place) & is_sent)
  }

  @pending = pending
  @pending_count += mask.count_ones()
  while @pending_count >= 8 {
    @pending_count -= 8
    @bytes.push(u8.wrap(pending >> @pending_count))
  }
}

fn Packer.finish(take self) -> List<u8> {
  if @pending_count > 0 { @bytes.push(u8.wrap(@pending <<% (8 - @pending_count))) }
  @bytes
}
