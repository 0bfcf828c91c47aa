// Adds up what's heard of a report's parts, into one confidence for each bit of the full code.

import ./frames
import ./model { Part }
import ./parts { PartNumber }
import ./rates { Rate }
import ./soft { Confidence, max_confidence }

const max_parts = 1000

pub type PartRefusal =
  | wrong_length    // No report gives the part this length, or the size that's fixed doesn't.
  | too_many_parts  // The gathering is full.

pub PartRefusal is Shown {
  fn text(self) -> Text {
    match self {
      :wrong_length => "the part is the wrong length"
      :too_many_parts => "the gathering already has {max_parts.with_commas()} parts"
    }
  }
}

pub type Gathering {
  pub readonly rate: Rate,
  // The report's size in bytes, once a part has been accepted.
  pub readonly size: Size? = none,
  pub readonly part_count: Int where 0 <= it <= max_parts = 0,
  pub readonly bit_count: Int = 0,
  // These are exact, since limiting them along the way would make the order of the parts matter.
  sums: List<i16> = [],
  // The sums, limited to a confidence's range. They're a reception at :one_half.
  pub readonly confidences: List<Confidence> = [],
  // Only claims see this, and it takes no memory.
  pub readonly accepted: ProofOnly<List<Part>> = proof_only([]),
}
  claim @part_count == @accepted.size and (@size is none) == (@part_count == 0)
  claim @bit_count == @accepted.sum(part => part.received.size)
  claim @sums.size
    == if @size is some(size) { model.full_size(size + frames.checksum_size) } else { 0 }
  claim every part in @accepted {
    part.number >= 0 and part.received.size == model.place_in_part(@rate, part.number, @sums.size)
  }

  claim every at in 0..@sums.size { @sums[at] == model.total_heard(@rate, @accepted, at) }
  claim @confidences.size == @sums.size and model.is_gathered(@rate, @accepted, @confidences)

  // So nothing overflows. No list has more than 2^48 items.
  claim every at in 0..@sums.size { Int(@sums[at]).abs() <= max_confidence * @part_count }
  claim 0 <= @bit_count <= @part_count * (1 << 48)

pub fn Gathering.new(rate: Rate) -> Gathering {
  claim result.rate == rate and result.accepted == []

  Gathering { rate }
}

// Empties the gathering for the next report, and keeps its room.
pub fn Gathering.reset(edit self, rate: Rate) {
  claim @rate == rate and @accepted == []

  @rate = rate
  @size = none
  @part_count = 0
  @bit_count = 0
  @sums.clear()
  @confidences.clear()
  @accepted = proof_only([])
}

// A report of this size gives the part that length, and no other size has been fixed.
pub spec fn Gathering.fits(self, size: Size, number: Int, length: Int) -> Bool {
  (@size is none or @size == size)
    and length == model.part_size(@rate, number, size + frames.checksum_size)
}

// Adds the receiver's confidence in each bit of a part. A refused part changes nothing.
pub fn Gathering.add(edit self, number: PartNumber, received: [Confidence]) fails PartRefusal {
  claim (fails :too_many_parts) == (old @part_count == 1000)
  claim every size: Size {
    if old @part_count < 1000 and (old self).fits(size, number, received.size) {
      succeeds and @size == size
    }
  }

  claim if succeeds {
    @size is some(size) and (old self).fits(size, number, received.size)
  }

  claim if succeeds {
    @rate == old @rate and @accepted == old @accepted + [Part { number, received }]
  }

  claim if fails { identical(self, old self) }
  claim never panics
  claim terminates

  if @part_count == max_parts { fail :too_many_parts }
  frame_size = parts.frame_size(@rate, number, received.size) else fail :wrong_length
  size = Size.of(frame_size - frames.checksum_size) else fail :wrong_length
  if @size is some(fixed) and fixed != size { fail :wrong_length }

  @size = size
  @part_count += 1
  @bit_count += received.size
  @sums.grow_to(rates.sent_count(:one_half, frame_size), 0)
  @confidences.grow_to(@sums.size, 0)
  add_to_sums(@rate, number, received, edit @sums, edit @confidences)
  @accepted = proof_only(@accepted + [Part { number, received }])
}

fn add_to_sums(
  rate: Rate,
  number: PartNumber,
  received: [Confidence],
  edit sums: [i16],
  edit confidences: [Confidence],
) {
  spec part = Part { number, received }

  proved require received.size == model.place_in_part(rate, number, sums.size)
  proved require confidences.size == sums.size
  proved require every at in 0..sums.size { Int(sums[at]).abs() <= max_confidence * max_parts }
  proved require every at in 0..sums.size { confidences[at] == model.limited(sums[at]) }

  claim every at in 0..sums.size { sums[at] == (old sums)[at] + model.heard_in(rate, part, at) }
  claim every at in 0..sums.size { confidences[at] == model.limited(sums[at]) }

  for index, confidence in received {
    invariant every at in 0..sums.size {
      is_added = model.place_in_part(rate, number, at) < index
      sums[at] == (old sums)[at] + if is_added { model.heard_in(rate, part, at) } else { 0 }
    }

    proof parts.position_is_inside(rate, number, index, sums.size)
    at = parts.position(rate, number, index)
    sums[at] += confidence
    confidences[at] = i8(sums[at].clamp(-max_confidence, max_confidence))
  }
}
