// Adds up what's heard of a report's parts, into one confidence for each bit of the full code.

import ./frames
import ./parts { PartNumber }
import ./rates { Rate }
import ./soft { Confidence, max_confidence }

const max_parts = 1000

pub type PartRefusal =
  | wrong_length    // No report gives the part this length, or the size that's fixed doesn't.
  | too_many_parts  // The gathering is full.

pub PartRefusal is Shown {
  fn text(self) -> Text {
    match self {
      :wrong_length => "the part is the wrong length"
      :too_many_parts => "the gathering already has {max_parts.with_commas()} parts"
    }
  }
}

pub type Gathering {
  rate: Rate,
  // The report's size in bytes, once a part has been accepted.
  pub readonly size: Size? = none,
  pub readonly part_count: Int where 0 <= it <= max_parts = 0,
  pub readonly bit_count: Int = 0,
  // These are exact, since limiting them along the way would make the order of the parts matter.
  sums: List<i16> = [],
  // The sums, limited to a confidence's range. They're a reception at :one_half.
  pub readonly confidences: List<Confidence> = [],
}

pub fn Gathering.new(rate: Rate) -> Gathering { Gathering { rate } }

// Empties the gathering for the next report, and keeps its room.
pub fn Gathering.reset(edit self, rate: Rate) {
  @rate = rate
  @size = none
  @part_count = 0
  @bit_count = 0
  @sums.clear()
  @confidences.clear()
}

// Adds the receiver's confidence in each bit of a part. A refused part changes nothing.
pub fn Gathering.add(edit self, number: PartNumber, received: [Confidence]) fails PartRefusal {
  if @part_count == max_parts { fail :too_many_parts }
  frame_size = parts.frame_size(@rate, number, received.size) else fail :wrong_length
  size = Size.of(frame_size - frames.checksum_size) else fail :wrong_length
  if @size is some(fixed) and fixed != size { fail :wrong_length }

  @size = size
  @part_count += 1
  @bit_count += received.size
  @sums.grow_to(rates.sent_count(:one_half, frame_size), 0)
  @confidences.grow_to(@sums.size, 0)
  for index, confidence in received {
    at = parts.position(@rate, number, index)
    @sums[at] += confidence
    @confidences[at] = i8(@sums[at].clamp(-max_confidence, max_confidence))
  }
}
