// Error correction for reports from probes buried in ice: a punctured convolutional code with a
// checksum, and its soft-decision Viterbi decoder.

pub module

must only panic explicitly

part codec/proofs/margins

import ./codec/bits
import ./codec/buffers
import ./codec/clean
import ./codec/encoder
import ./codec/frames
import ./codec/gatherings
import ./codec/lengths
import ./codec/model
import ./codec/parts
import ./codec/proofs/best
import ./codec/rates
import ./codec/soft
import ./codec/trellis
import ./codec/viterbi

// How many of the sent bits carry data: :one_half, :two_thirds, :three_quarters, :five_sixths or
// :seven_eighths. A higher rate saves battery, and needs a better link.
pub type Rate = rates.Rate

// The type of `rate.period`: the number of steps after which a rate's puncturing pattern repeats.
pub type Period = rates.Period

// Bits to transmit. It has `size`, `is_one(index)`, and the bits packed in `bytes`, highest first.
pub type Bits = bits.Bits

// What a receiver believes about one bit, from -15 (surely 0) through 0 (unknown) to 15 (surely 1).
pub type Confidence = soft.Confidence

// Converts a receiver's log-likelihood ratio, ln(P(1) / P(0)), to a confidence, in steps of a half.
// Odds of over about 1,800 to 1 all count as sure, and NaN counts as unknown.
pub fn confidence(log_odds: F64) -> Confidence {
  if log_odds.is_nan() { return 0 }
  i8((2.0 * log_odds).round().to_int_clamped(-soft.max_confidence, soft.max_confidence))
}

pub type Refusal =
  | wrong_length  // No report takes this many bits at this rate.
  | bad_checksum  // The noise was too much for the code.

pub Refusal is Shown {
  fn text(self) -> Text {
    match self {
      :wrong_length => "no report takes that many bits at that rate"
      :bad_checksum => "the report failed its checksum"
    }
  }
}

// The rate that sends the fewest bits on a steady link with this Es/N0, while losing at most about
// one in a thousand reports of `size` bytes. The thresholds are what examples/losses.stet measures,
// rounded up to whole decibels. On a link where no rate does that well, :one_half comes closest.
// Subtract a margin of your own if the link may fade.
pub fn rate_for(snr_db: F64, size: Size = short_size) -> Rate {
  margin = margin_db(size)
  if snr_db >= 6.0 + margin { return :seven_eighths }
  if snr_db >= 5.0 + margin { return :five_sixths }
  if snr_db >= 4.0 + margin { return :three_quarters }
  if snr_db >= 3.0 + margin { return :two_thirds }
  :one_half
}

// The size of the reports that the thresholds were measured on.
const short_size = 64

// A longer report has more places to go wrong, and each decibel makes that about 20 times rarer.
fn margin_db(size: Size) -> F64 {
  if size <= short_size { return 0.0 }
  (F64(size) / F64(short_size)).ln() / F64(20.0).ln()
}

// The number of bits that it takes to send a report of this many bytes.
pub fn bit_count(rate: Rate, size: Size) -> Int {
  rates.sent_count(rate, size + frames.checksum_size)
}

// The size of the report that takes this many bits, if there is one.
pub fn report_size(rate: Rate, bits_sent: Size) -> Size? {
  claim if result is some(size) { bit_count(rate, size) == bits_sent }
  claim every size: Size {
    if bit_count(rate, size) == bits_sent { result == size }
  }

  frame_size = try rates.frame_size(rate, bits_sent)
  Size.of(frame_size - frames.checksum_size)
}

// Returns the bits to transmit for a report, which may be of any size.
pub fn encode(rate: Rate, report: [u8]) -> Bits {
  claim result.size == bit_count(rate, report.size)
  claim model.sends(rate, frames.seal(report), result)

  encoder.encode(rate, frames.seal(report))
}

// A report can be sent in parts, so that one that's refused is topped up. Part 0 is what `encode`
// gives. The bits that the rate omits, or all of them at :one_half, go to parts 1 and 2 in turn.
// Then the parts repeat: part n + 3 is part n.
pub type PartNumber = parts.PartNumber

// The number of bits in one part of a report of this many bytes.
pub fn part_bit_count(rate: Rate, size: Size, number: PartNumber) -> Int {
  lengths.of_part(rate, number, size)
}

// Returns the bits to transmit for one part of a report.
pub fn encode_part(rate: Rate, report: [u8], number: PartNumber) -> Bits {
  claim result.size == part_bit_count(rate, report.size, number)
  claim model.sends_part(rate, number, frames.seal(report), result)

  parts.encode(rate, number, frames.seal(report))
}

// What a receiver has heard of one report's parts. Start with `Gathering.new(rate)`, and call
// `add(number, received)` or `add_padded` for each part, in any order. It has its `rate`, the
// report's `size` once that's fixed, the `part_count` and `bit_count` that it has accepted, and the
// `confidences` that they add up to. Keep one, and call `reset(rate)` for each report, and it only
// allocates when a report is longer than any before.
pub type Gathering = gatherings.Gathering

// A part's number and what was heard of it. It's only for claims, which can read the parts that a
// gathering has `accepted`.
pub type Part = model.Part

// Why a gathering refused a part: :wrong_length, or :too_many_parts once it has 1,000.
pub type PartRefusal = gatherings.PartRefusal

// Holds the buffers for decoding. They normally use a copy of the longest report so far and about
// 20 KB, and reserve up to 34 MB more. Keep one and reuse it, and it only allocates when a report
// is longer than any before, or is over half a megabyte and needs more than that room. It keeps all
// the room that it grows, so it never allocates for a reception that it has decoded before.
pub type Decoder { choices: List<trellis.Row>, frame: List<u8> }

// The choices for four million bits. A longer frame gets more room only when it needs it, since a
// system may refuse to reserve 64 times its size.
const max_reserved_rows = 1 << 19

pub fn Decoder.new() -> Decoder { Decoder { choices: [], frame: [] } }

// Recovers a report from the receiver's confidence in each bit that was sent for it. The result
// borrows the decoder's buffer. What's proved of it is in proved.stet.
pub fn Decoder.decode(edit self, rate: Rate, received: [Confidence]) -> edit [u8] fails Refusal {
  size = @recover(rate, received)
  @frame[..size]
}

// Does the same for a radio that hears whole bytes. After the report's bits come the 0 to 7
// confidences that make a multiple of 8, and those are ignored.
pub fn Decoder.decode_padded(edit self, rate: Rate, received: [Confidence]) -> edit [u8]
    fails Refusal {
  // Each byte of a report adds more than 8 bits to its part 0, so only one size can fit.
  sizes = lengths.fitting_sizes(rate, 0, received.size, is_padded: true) else fail :wrong_length
  @decode(rate, received[..bit_count(rate, sizes.least)])
}

// Recovers a report from the parts that have been gathered so far. An empty gathering is the wrong
// length, and one whose size is still open fails its checksum. The result borrows the decoder's
// buffer.
pub fn Decoder.decode_gathering(edit self, gathering: Gathering) -> edit [u8] fails Refusal {
  // Trying each size that fits could take padding for a report's bits.
  if gathering.part_count > 0 and gathering.size is none { fail :bad_checksum }
  @decode(:one_half, gathering.confidences)
}

// Leaves the report at the front of `frame`, and returns its size.
fn Decoder.recover(edit self, rate: Rate, received: [Confidence]) -> Size fails Refusal {
  claim if succeeds { result <= @frame.size }
  claim if succeeds { result == report_size(rate, received.size) }
  claim (fails :wrong_length) == (report_size(rate, received.size) is none)
  claim if report_size(rate, received.size) is some(size) {
    @frame.size >= size + frames.checksum_size
      and model.is_decoded(rate, received, @frame[..size + frames.checksum_size])
      and succeeds
        == (frames.is_intact(@frame[..size + frames.checksum_size])
          and not model.is_silent(received))
  }

  size = report_size(rate, received.size) else fail :wrong_length
  frame_size = size + frames.checksum_size
  buffers.grow_exactly(edit @frame, frame_size + clean.slack, 0)

  // This is room for the worst case, in which no two paths meet. The search seldom touches more
  // than the first 20 KB, and the rest takes no real memory until it does.
  @choices.reserve_exact(max(min(frame_size, max_reserved_rows) - @choices.size, 0))
  if clean.read(rate, received, edit @frame[..frame_size + clean.slack]) {
    proof best.clean_is_decoded(rate, received, @frame[..frame_size])
  } else {
    _ = viterbi.decode(rate, received, edit @choices, edit @frame[..frame_size])
  }

  if not frames.is_intact(@frame[..frame_size]) { fail :bad_checksum }

  // Every frame fits silence equally well, so refusing it mustn't depend on how ties are broken.
  if received.all(heard => heard == 0) { fail :bad_checksum }
  size
}
