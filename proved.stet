// What's proved of the bytes that `Decoder.decode` returns. It lends them from its buffer, and such
// a function can't have claims, so they're made here, of functions that call it. Each holds for any
// decoder, whatever is in its buffers.

import ./codec/frames
import ./codec/model
import ./codec/proofs/best
import ./codec/proofs/sending
import ./glacier { Confidence, Decoder, Rate, Refusal, bit_count, encode, report_size }

pub fn decode(edit decoder: Decoder, rate: Rate, received: [Confidence]) -> List<u8> fails Refusal {
  claim (fails :wrong_length) == (report_size(rate, received.size) is none)
  claim if succeeds { result.size == report_size(rate, received.size) }
  claim never panics
  claim terminates

  claim if model.is_silent(received) { fails }

  // Otherwise it returns a report just when the plain decoder finds that report, and its right
  // checksum.
  claim if succeeds { model.is_decoded(rate, received, frames.seal(result)) }
  claim every report: List<u8> {
    if bit_count(rate, report.size) == received.size
        and not model.is_silent(received)
        and model.is_decoded(rate, received, frames.seal(report)) {
      succeeds and result == report
    }
  }

  copy decoder.decode(rate, received)
}

pub type Strength = Confidence where it > 0

// Without noise, every report comes back exactly, at every rate and however faintly each bit is
// heard.
pub fn round_trip(
  edit decoder: Decoder,
  rate: Rate,
  report: [u8],
  strengths: [Strength],
) -> List<u8> fails Refusal {
  require strengths.size == bit_count(rate, report.size)
  claim succeeds and result == report

  sent = encode(rate, report)
  received: List<Confidence> = List.filled_by(sent.size, index => if sent.is_one(index) {
    strengths[index]
  } else {
    -strengths[index]
  })

  proof sending.noiseless_is_clean(rate, received, frames.seal(report), sent)
  proof best.clean_is_decoded(rate, received, frames.seal(report))
  decode(edit decoder, rate, received)
}

// A report is never returned if another would fit what was heard better. This only speaks of the
// bits that `encode` gives, so it doesn't rest on the model's decoder being right.
pub fn fits_best(edit decoder: Decoder, rate: Rate, received: [Confidence], other: [u8]) -> List<u8>
    fails Refusal {
  claim if succeeds and other.size == result.size {
    model.misfit(encode(rate, result), received, received.size)
      <= model.misfit(encode(rate, other), received, received.size)
  }

  report = decode(edit decoder, rate, received)
  proof if other.size == report.size {
    sending.misfit_is_score(rate, received, frames.seal(report), encode(rate, report))
    sending.misfit_is_score(rate, received, frames.seal(other), encode(rate, other))
    best.decoded_scores_best(rate, received, frames.seal(report), frames.seal(other))
  }

  report
}

// Nothing that a decoder did before changes its answer.
pub fn agree(edit one: Decoder, edit another: Decoder, rate: Rate, received: [Confidence]) -> Bool {
  claim result

  first = decode(edit one, rate, received) catch refusal {
    _ = decode(edit another, rate, received) catch again { return again == refusal }
    return false
  }

  second = decode(edit another, rate, received) catch _ { return false }
  first == second
}

// Any report can be encoded. That the bits are the model's is claimed on `encode` itself.
pub fn encoding_returns(rate: Rate, report: [u8]) -> glacier.Bits {
  claim never panics
  claim terminates

  encode(rate, report)
}
