// What the tests share: ways to hear the bits that were sent, and to hand them to a gathering. It
// isn't a .tests file, since the scripts' programs couldn't import one.

import random
import ../glacier { Bits, Confidence, Gathering, PartNumber, Rate }

// What a receiver hears without noise: `strength` for each 1, and its opposite for each 0.
pub fn heard(sent: Bits, strength: Confidence = 15) -> List<Confidence> {
  List.filled_by(sent.size, index => if sent.is_one(index) { strength } else { -strength })
}

// The same, for one part of a report.
pub fn heard_part(
  rate: Rate,
  report: [u8],
  number: PartNumber,
  strength: Confidence = 15,
) -> List<Confidence> {
  heard(glacier.encode_part(rate, report, number), strength)
}

// Each bit is heard at a strength of its own, up to `top`, and the share `damage` of them is wrong
// or unknown. Paths often tie if `top` is 1.
pub fn with_noise(
  edit rng: random.Rng,
  sent: Bits,
  damage: F64,
  top: Int = 15,
) -> List<Confidence> {
  heard(sent, 1).map(
    sign => sign * i8(if rng.chance(damage) { rng.between(-top, 0) } else { rng.between(1, top) })
  )
}

// Nothing is heard of the bits from `start` up to `end`.
pub fn with_a_dropout(received: [Confidence], start: Int, end: Int) -> List<Confidence> {
  List.filled_by(received.size, index => if start <= index < end { 0 } else { received[index] })
}

// Fills the last byte with this confidence.
pub fn padded(received: [Confidence], padding: Confidence) -> List<Confidence> {
  var whole = copy received
  while whole.size % 8 != 0 { whole.push(padding) }
  whole
}

// A part as it's handed to a gathering.
pub data Heard { number: PartNumber, received: List<Confidence>, is_padded: Bool }

// Returns false if the part is refused.
pub fn offer(edit gathering: Gathering, part: Heard) -> Bool {
  {
    if part.is_padded {
      gathering.add_padded(part.number, part.received)
    } else {
      gathering.add(part.number, part.received)
    }

    true
  } catch _ {
    false
  }
}
