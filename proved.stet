// The promises that README.md calls proved, of `Decoder.decode`, `decode_padded` and
// `decode_gathering`. Those lend their bytes from a buffer, and such a function can't have claims,
// so they're made here, of functions that call them. Each holds for any decoder, whatever is in its
// buffers.

part codec/proofs/promise_helpers

import ./codec/frames
import ./codec/lengths
import ./codec/model
import ./codec/proofs/answers { answer, gathered_answer, padded_answer }
import ./codec/proofs/best
import ./codec/proofs/padding
import ./codec/proofs/sending
import ./codec/proofs/topping_up
import ./glacier {
  Confidence, Decoder, Gathering, PartNumber, PartRefusal, Rate, Refusal, bit_count, encode,
  encode_part, part_bit_count, report_size,
}

// Whole reports

// Any report can be encoded. That the bits are the model's is claimed on `encode` itself.
pub fn encoding_returns(rate: Rate, report: [u8]) -> glacier.Bits {
  claim never panics
  claim terminates

  encode(rate, report)
}

// How strongly a bit is heard.
pub type Strength = Confidence where it > 0

// Without noise, every report comes back exactly, at every rate and however faintly each bit is
// heard.
pub fn round_trip(
  edit decoder: Decoder,
  rate: Rate,
  report: [u8],
  strengths: [Strength],
) -> List<u8> fails Refusal {
  require strengths.size == bit_count(rate, report.size)
  claim succeeds and result == report

  sent = encode(rate, report)
  received = hear(sent, strengths)
  proof sending.noiseless_is_clean(rate, received, frames.seal(report), sent)
  proof best.clean_is_decoded(rate, received, frames.seal(report))
  decode(edit decoder, rate, received)
}

// A reception is the wrong length just when no report takes that many bits, and silence is always
// refused.
pub fn decode(edit decoder: Decoder, rate: Rate, received: [Confidence]) -> List<u8> fails Refusal {
  claim (fails :wrong_length) == (report_size(rate, received.size) is none)
  claim if succeeds { result.size == report_size(rate, received.size) }
  claim never panics
  claim terminates

  claim if model.is_silent(received) { fails }

  // Otherwise it returns a report just when the plain decoder finds that report, and its right
  // checksum.
  claim if succeeds { model.is_decoded(rate, received, frames.seal(result)) }
  claim every report: List<u8> {
    if bit_count(rate, report.size) == received.size
        and not model.is_silent(received)
        and model.is_decoded(rate, received, frames.seal(report)) {
      succeeds and result == report
    }
  }

  copy decoder.decode(rate, received)
}

// A report is never returned if another would fit what was heard better. This only speaks of the
// bits that `encode` gives, so it doesn't rest on the model's decoder being right.
pub fn fits_best(edit decoder: Decoder, rate: Rate, received: [Confidence], other: [u8]) -> List<u8>
    fails Refusal {
  claim if succeeds and other.size == result.size {
    model.misfit(encode(rate, result), received, received.size)
      <= model.misfit(encode(rate, other), received, received.size)
  }

  report = decode(edit decoder, rate, received)
  proof if other.size == report.size {
    sending.misfit_is_score(rate, received, frames.seal(report), encode(rate, report))
    sending.misfit_is_score(rate, received, frames.seal(other), encode(rate, other))
    best.decoded_scores_best(rate, received, frames.seal(report), frames.seal(other))
  }

  report
}

// Nothing that a decoder did before changes its answer.
pub fn agree(edit one: Decoder, edit another: Decoder, rate: Rate, received: [Confidence]) -> Bool {
  claim result

  answer(edit one, rate, received) == answer(edit another, rate, received)
}

// Reports in parts

// A part that's sent, and how strongly each of its bits is heard.
pub data Transmission { number: PartNumber, strengths: List<Strength> }

// Without noise, any of a report's parts that include part 0 give that report back.
pub fn parts_round_trip(
  edit decoder: Decoder,
  edit gathering: Gathering,
  rate: Rate,
  report: [u8],
  transmissions: [Transmission],
) -> List<u8> fails Refusal | PartRefusal {
  require transmissions.size <= 1000, transmissions.any(each => each.number % 3 == 0)
  require transmissions.all(
    each => each.strengths.size == part_bit_count(rate, report.size, each.number)
  )
  claim succeeds and result == report

  spec frame = frames.seal(report)
  gathering.reset(rate)
  for done, transmission in transmissions {
    invariant gathering.rate == rate and gathering.part_count == done
    invariant done == 0 or gathering.size == report.size
    invariant every k in 0..done { gathering.accepted[k].number == transmissions[k].number }

    // Every part leans the right way on each of its bits, so their sums do too.
    invariant every part in gathering.accepted { topping_up.is_part_clean(rate, part, frame) }

    sent = encode_part(rate, report, transmission.number)
    received = hear(sent, transmission.strengths)
    proof topping_up.noiseless_part_is_clean(rate, transmission.number, received, frame, sent)
    gathering.add(transmission.number, received)
  }

  proof topping_up.clean_parts_are_decoded(gathering, frame)
  decode_gathering(edit decoder, gathering)
}

// This says what `decode` does, of the gathering's limited sums at :one_half.
pub fn decode_gathering(edit decoder: Decoder, gathering: Gathering) -> List<u8> fails Refusal {
  spec full = gathering.confidences

  claim (fails :wrong_length) == (gathering.part_count == 0)
  claim if succeeds { result.size == gathering.size }
  claim never panics
  claim terminates

  claim if model.is_silent(full) { fails }
  claim if succeeds { model.is_decoded(:one_half, full, frames.seal(result)) }
  claim every report: List<u8> {
    if report.size == gathering.size
        and not model.is_silent(full)
        and model.is_decoded(:one_half, full, frames.seal(report)) {
      succeeds and result == report
    }
  }

  copy decoder.decode_gathering(gathering)
}

// Part 0 alone gives the answer that `decode` gives for it.
pub fn first_part_agrees(
  edit decoder: Decoder,
  edit gathering: Gathering,
  rate: Rate,
  received: [Confidence],
) -> Bool {
  claim result

  gathering.reset(rate)
  proof lengths.first_part_is_counted(rate)

  // The gathering and the decoder accept the same lengths.
  prove if report_size(rate, received.size) is some(size) { gathering.fits(size, 0, received.size) }
  gathering.add(0, received) catch refusal {
    return refusal is :wrong_length
      and answer(edit decoder, rate, received) == :refused(:wrong_length)
  }

  proof topping_up.first_part_is_alike(gathering, received)
  answers_match(edit decoder, gathering, rate, received)
}

// Gatherings that accepted the same parts give the same answer, whatever the order, and whatever
// else they or their decoders have done.
pub fn gatherings_agree(
  edit one: Decoder,
  edit another: Decoder,
  a: Gathering,
  b: Gathering,
) -> Bool {
  proved require a.rate == b.rate and is_permutation(a.accepted, b.accepted)
  claim result

  // Neither the sizes that fit nor the exact sums depend on the order.
  proof topping_up.order_is_ignored(a, b)
  gathered_answer(edit one, a) == gathered_answer(edit another, b)
}

// Padding

// A padded reception is the wrong length just when no report has that length once it's padded.
pub fn decode_padded(edit decoder: Decoder, rate: Rate, received: [Confidence]) -> List<u8>
    fails Refusal {
  claim (fails :wrong_length)
    == every size: Size { not model.pads(received.size, bit_count(rate, size)) }
  claim never panics
  claim terminates

  proof lengths.first_part_is_counted(rate)
  copy decoder.decode_padded(rate, received)
}

// Any other gets the report or refusal that `decode` gives once its padding is cut off. So what's
// heard of the padding doesn't matter.
pub fn padded_agrees(
  edit one: Decoder,
  edit another: Decoder,
  rate: Rate,
  received: [Confidence],
  size: Size,
) -> Bool {
  proved require model.pads(received.size, bit_count(rate, size))
  claim result

  proof lengths.first_part_is_counted(rate)
  cut = received[..bit_count(rate, size)]
  padded_answer(edit one, rate, received) == answer(edit another, rate, cut)
}

// What's heard of the padding changes nothing that a gathering shows, even while its size is open.
// The parts may be those of a report of any size that fits them.
pub fn padding_is_ignored(
  edit one: Decoder,
  edit another: Decoder,
  a: Gathering,
  b: Gathering,
  size: Size,
) -> Bool {
  proved require padding.have_same_bits(a, b, size) and padding.have_same_lengths(a, b)
  claim result

  look_alike(edit one, edit another, a, b, proof_only(size))
}

// Once its size is fixed, a gathering shows what it would if its padding had been cut off.
pub fn cutting_is_ignored(
  edit one: Decoder,
  edit another: Decoder,
  padded: Gathering,
  cut: Gathering,
  size: Size,
) -> Bool {
  proved require padded.size == size and padding.have_same_bits(padded, cut, size)
  proved require every part in cut.accepted { not part.is_padded }
  claim result

  // An exact part fits only one size, so both gatherings have the same one.
  proof padding.exact_part_fixes_size(cut, size)
  look_alike(edit one, edit another, padded, cut, proof_only(size))
}
