// Adds up what's heard of a report's parts, into one confidence for each bit of the full code.

part proofs/tallies

import ./buffers
import ./lengths { Sizes, max_fitting_sizes }
import ./model { Part }
import ./parts { PartNumber }
import ./rates { Rate }
import ./soft { Confidence, max_confidence }

const max_parts = 1000

pub type PartRefusal =
  | wrong_length    // No report gives the part this length, or none that fits the earlier parts.
  | too_many_parts  // The gathering is full.

pub PartRefusal is Shown {
  fn text(self) -> Text {
    match self {
      :wrong_length => "the part is the wrong length"
      :too_many_parts => "the gathering already has {max_parts.with_commas()} parts"
    }
  }
}

const any_size = Sizes { least: 0, most: Size.largest() }

// The most by which the full codes of the sizes that fit a part can differ, at 16 bits for a byte.
const max_unsure = 16 * (max_fitting_sizes - 1)

// What's been heard at one position of the full code, and in how many parts.
data Tally { sum: i16 = 0, count: i16 = 0 }

// While the size is open, a gathering only counts the bits that the least of its sizes has, so no
// padding ever reaches `bit_count`, `sums` or `confidences`. What's heard past those waits in
// `unsure`, until a later part shows whether it's padding.
pub type Gathering {
  // The rate that it was given by `new`, or by the latest `reset`.
  pub readonly rate: Rate,
  // The report's size in bytes, once the accepted parts fit only one. Until then it's open.
  pub readonly size: Size? = none,
  pub readonly part_count: Int where 0 <= it <= max_parts = 0,
  // The number of bits that the accepted parts have for the least size that fits them.
  pub readonly bit_count: Int = 0,
  // The sizes that fit all the accepted parts.
  sizes: Sizes = any_size,
  // One for each bit of the least size's full code, and none before the first part. They're exact,
  // since limiting them along the way would make the order of the parts matter.
  sums: List<i16> = [],
  // For each bit of the least size's full code, the sum of what was heard of it, limited to a
  // confidence's range. They're a reception at :one_half.
  pub readonly confidences: List<Confidence> = [],
  // What's heard past the sums, by its position modulo `max_unsure`. Keeping it here means that the
  // order of the parts can't change how much room they need.
  unsure: [Tally; max_unsure] = [Tally {}; max_unsure],
  // Only claims see this, and it takes no memory.
  pub readonly accepted: ProofOnly<List<Part>> = proof_only([]),
}
  claim @part_count == @accepted.size
  claim every part in @accepted { part.number >= 0 }
  claim every size: Size { (@sizes.least <= size <= @sizes.most) == @allows(size) }
  claim @size == if @sizes.least == @sizes.most { @sizes.least } else { none }
  claim @bit_count == model.bits_before(@rate, @accepted, @sums.size)
  claim if @part_count == 0 {
    @sums.size == 0 and @sizes == any_size and every tally in @unsure { tally == Tally {} }
  } else {
    @sums.size == model.report_full_size(@sizes.least)
      and @sizes.count() <= max_fitting_sizes
      and are_tallied(@rate, @accepted, @unsure, @sums.size, model.report_full_size(@sizes.most))
  }

  claim are_summed(@rate, @accepted, @sums, @confidences)

  // So nothing overflows. No list has more than 2^48 items.
  claim every at in 0..@sums.size { Int(@sums[at]).abs() <= max_confidence * @part_count }
  claim 0 <= @bit_count <= @part_count * (1 << 48)

// Each sum is exact, and has a confidence that's the sum once it's limited.
spec fn are_summed(rate: Rate, accepted: [Part], sums: [i16], confidences: [Confidence]) -> Bool {
  confidences.size == sums.size
    and model.is_gathered(rate, accepted, confidences)
    and every at in 0..sums.size { sums[at] == model.total_heard(rate, accepted, at) }
}

// The tallies are exact at each position from `start` up to `end`.
spec fn are_tallied(
  rate: Rate,
  accepted: [Part],
  unsure: [Tally; max_unsure],
  start: Int,
  end: Int,
) -> Bool {
  every at in start..end {
    unsure[at % max_unsure].sum == model.total_heard(rate, accepted, at)
      and unsure[at % max_unsure].count == model.times_heard(rate, accepted, at)
  }
}

pub fn Gathering.new(rate: Rate) -> Gathering {
  claim result.rate == rate and result.accepted == []

  Gathering { rate }
}

// Empties the gathering for the next report, and keeps its room.
pub fn Gathering.reset(edit self, rate: Rate) {
  claim @rate == rate and @accepted == []

  @rate = rate
  @size = none
  @part_count = 0
  @bit_count = 0
  @sizes = any_size
  @sums.clear()
  @confidences.clear()
  @unsure.fill(Tally {})
  @accepted = proof_only([])
}

// A report of this size gives each accepted part its length.
pub spec fn Gathering.allows(self, size: Int) -> Bool {
  every part in @accepted { model.has_length(@rate, part, size) }
}

// A report of this size gives the part that length, and the accepted parts theirs.
pub spec fn Gathering.fits(self, size: Size, number: Int, length: Int) -> Bool {
  @allows(size) and length == model.report_part_size(@rate, number, size)
}

// The same, for a part that's padded.
pub spec fn Gathering.fits_padded(self, size: Size, number: Int, length: Int) -> Bool {
  @allows(size) and model.pads(length, model.report_part_size(@rate, number, size))
}

// Adds the receiver's confidence in each bit of a part. A refused part changes nothing.
pub fn Gathering.add(edit self, number: PartNumber, received: [Confidence]) fails PartRefusal {
  claim (fails :too_many_parts) == (old @part_count == 1000)
  claim every size: Size {
    if old @part_count < 1000 and (old self).fits(size, number, received.size) {
      succeeds and @size == size
    }
  }

  claim if succeeds {
    @size is some(size) and (old self).fits(size, number, received.size)
  }

  claim if succeeds {
    @rate == old @rate and @accepted == old @accepted + [Part { number, received }]
  }

  claim if fails { identical(self, old self) }
  claim never panics
  claim terminates

  if @part_count == max_parts { fail :too_many_parts }
  fitting =
    lengths.fitting_sizes(@rate, number, received.size, is_padded: false) else fail :wrong_length
  @accept(number, received, fitting, proof_only(false))
}

// Does the same for a part that's padded to whole bytes. Several sizes may give part 1 or 2 the
// same padded length, and then the size stays open until later parts leave only one.
pub fn Gathering.add_padded(edit self, number: PartNumber, received: [Confidence])
    fails PartRefusal {
  claim (fails :too_many_parts) == (old @part_count == 1000)
  claim every size: Size {
    if old @part_count < 1000 {
      (old self).fits_padded(size, number, received.size) == (succeeds and @allows(size))
    }
  }

  claim if succeeds {
    any size: Size { (old self).fits_padded(size, number, received.size) }
  }

  claim if succeeds {
    @rate == old @rate and @accepted == old @accepted + [Part { number, received, is_padded: true }]
  }

  claim if succeeds and (number % 3 == 0 or @rate is :one_half) { @size is not none }
  claim if fails { identical(self, old self) }
  claim never panics
  claim terminates

  if @part_count == max_parts { fail :too_many_parts }
  fitting =
    lengths.fitting_sizes(@rate, number, received.size, is_padded: true) else fail :wrong_length
  @accept(number, received, fitting, proof_only(true))
}

// Adds a part that has the right length for just these sizes, unless they've all been ruled out.
fn Gathering.accept(
  edit self,
  number: PartNumber,
  received: [Confidence],
  fitting: Sizes,
  is_padded: ProofOnly<Bool>,
) fails PartRefusal {
  spec part = Part { number, received, is_padded }

  proved require @part_count < max_parts, fitting.count() <= max_fitting_sizes
  proved require every size: Size {
    model.has_length(@rate, part, size) == (fitting.least <= size <= fitting.most)
  }

  claim succeeds == (max(old @sizes.least, fitting.least) <= min(old @sizes.most, fitting.most))
  claim if succeeds {
    @sizes.least == max(old @sizes.least, fitting.least)
      and @sizes.most == min(old @sizes.most, fitting.most)
  }

  claim if succeeds { @rate == old @rate and @accepted == old @accepted + [part] }
  claim if fails { (fails :wrong_length) and identical(self, old self) }

  sizes = @sizes.overlap(fitting) else fail :wrong_length
  end = lengths.of_full_code(sizes.least)
  settled = extend_sums(proof_only(@rate), @accepted, @unsure, end, edit @sums, edit @confidences)
  added = add_to_sums(@rate, number, received, sizes.least, edit @sums, edit @confidences)
  if sizes.least < sizes.most { add_to_tallies(@rate, number, received, sizes, edit @unsure) }

  @sizes = sizes
  @size = if sizes.least == sizes.most { sizes.least } else { none }
  @part_count += 1
  @bit_count += settled + added
  @accepted = proof_only(@accepted + [part])
}

// Makes room for sums up to `end`, and starts the new ones with what the earlier parts left unsure
// there, which has turned out not to be padding. Returns the number of bits that this settles.
fn extend_sums(
  rate: ProofOnly<Rate>,
  earlier: ProofOnly<List<Part>>,
  unsure: [Tally; max_unsure],
  end: Int,
  edit sums: List<i16>,
  edit confidences: List<Confidence>,
) -> Int {
  proved require sums.size <= end and are_summed(rate, earlier, sums, confidences)
  proved require (sums.size == 0) == earlier.is_empty() and earlier.size <= max_parts
  proved require earlier.is_empty() or are_tallied(rate, earlier, unsure, sums.size, end)

  claim sums.size == end and are_summed(rate, earlier, sums, confidences)
  claim result
    == model.bits_before(rate, earlier, end) - model.bits_before(rate, earlier, old sums.size)

  // So the next part can't make anything overflow.
  claim every at in 0..end { Int(sums[at]).abs() <= max_confidence * earlier.size }

  claim 0 <= model.bits_before(rate, earlier, end) <= earlier.size * (1 << 48) by {
    bits_are_few(rate, earlier, end)
  }

  start = sums.size
  buffers.grow_exactly(edit sums, end, 0)
  buffers.grow_exactly(edit confidences, end, 0)

  // Nothing is unsure before the first part.
  if start == 0 { return 0 }

  var bit_count = 0
  for at in start..end {
    proof bits_add_up(rate, earlier, at)
    tally = unsure[at % max_unsure]
    sums[at] = tally.sum
    confidences[at] = limited(tally.sum)
    bit_count += tally.count
  }

  bit_count
}

// Adds the bits that a part has for a report of this size, and returns their number.
fn add_to_sums(
  rate: Rate,
  number: PartNumber,
  received: [Confidence],
  size: Size,
  edit sums: [i16],
  edit confidences: [Confidence],
) -> Int {
  spec part = Part { number, received }

  // Testing this once saves a guard on each bit.
  require confidences.size == sums.size
  proved require received.size >= model.report_part_size(rate, number, size)
  proved require sums.size == model.report_full_size(size)
  proved require every at in 0..sums.size { Int(sums[at]).abs() <= max_confidence * max_parts }
  proved require every at in 0..sums.size { confidences[at] == model.limited(sums[at]) }

  claim result == model.report_part_size(rate, number, size)
  claim every at in 0..sums.size {
    sums[at] == (old sums)[at] + model.heard_in(rate, part, at)
  } by {
    parts.place_grows(rate, number, at, sums.size)
  }

  claim every at in 0..sums.size { confidences[at] == model.limited(sums[at]) }

  bit_count = lengths.of_part(rate, number, size)
  for index, confidence in received[..bit_count] {
    invariant every at in 0..sums.size {
      is_added = model.place_in_part(rate, number, at) < index
      sums[at] == (old sums)[at] + if is_added { model.heard_in(rate, part, at) } else { 0 }
    }

    proof parts.position_is_inside(rate, number, index, sums.size)
    at = parts.position(rate, number, index)
    sums[at] += confidence
    confidences[at] = limited(sums[at])
  }

  bit_count
}

// Adds the bits of a part that the largest of these sizes has, and the least doesn't.
fn add_to_tallies(
  rate: Rate,
  number: PartNumber,
  received: [Confidence],
  sizes: Sizes,
  edit unsure: [Tally; max_unsure],
) {
  spec part = Part { number, received }
  spec start = model.report_full_size(sizes.least)
  spec end = model.report_full_size(sizes.most)

  proved require end <= start + max_unsure
  proved require received.size >= model.place_in_part(rate, number, end)
  proved require every at in start..end {
    Int(unsure[at % max_unsure].sum).abs() <= max_confidence * max_parts
      and 0 <= unsure[at % max_unsure].count <= max_parts
  }

  claim every at in start..end {
    (before, after) = ((old unsure)[at % max_unsure], unsure[at % max_unsure])
    after.sum == before.sum + model.heard_in(rate, part, at)
      and after.count == before.count + Int(model.is_in_part(rate, number, at))
  }

  first = lengths.of_part(rate, number, sizes.least)
  for index in first..lengths.of_part(rate, number, sizes.most) {
    invariant every at in start..end {
      (before, after) = ((old unsure)[at % max_unsure], unsure[at % max_unsure])
      is_added =
        model.is_in_part(rate, number, at) and model.place_in_part(rate, number, at) < index
      after.sum == before.sum + (if is_added { model.heard_in(rate, part, at) } else { 0 })
        and after.count == before.count + Int(is_added)
    }

    proof parts.position_is_inside(rate, number, index, end)
    proof parts.comes_after(rate, number, index, start)
    edit tally = unsure[parts.position(rate, number, index) % max_unsure]
    tally.sum += received[index]
    tally.count += 1
  }
}

fn limited(sum: i16) -> Confidence { i8(sum.clamp(-max_confidence, max_confidence)) }
