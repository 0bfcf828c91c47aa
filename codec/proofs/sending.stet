// Restates the model's rules about a frame's symbols in terms of the bits that are sent for it.

import ../bits { Bits }
import ../model { bit_at, is_encoded, penalty, sent_before }
import ../rates { Rate }
import ../soft { Confidence }
import ./symbols

pub proof fn noiseless_is_clean(rate: Rate, received: [Confidence], frame: [u8], sent: Bits) {
  spec end = 8 * frame.size + 6

  require model.sends(rate, frame, sent), model.is_noiseless(sent, received)

  claim model.is_clean(rate, received, frame)

  prove every step in 0..end {
    model.is_step_clean(rate, received, step, model.register_at(frame, step))
  } by {
    symbols.count_grows(rate, step, end)
  }
}

pub proof fn misfit_is_score(rate: Rate, received: [Confidence], frame: [u8], sent: Bits) {
  require model.sends(rate, frame, sent), sent.size == received.size
  claim model.misfit(sent, received, sent.size) == model.score(rate, received, frame)

  misfit_is_path_cost(rate, received, frame, sent, 8 * frame.size + 6)
}

proof fn misfit_is_path_cost(
  rate: Rate,
  received: [Confidence],
  frame: [u8],
  sent: Bits,
  steps: Int,
) {
  require model.sends(rate, frame, sent),
    sent.size == received.size,
    0 <= steps <= 8 * frame.size + 6
  claim model.misfit(sent, received, sent_before(rate, steps))
    == model.path_cost(rate, received, frame, steps)

  if steps > 0 {
    misfit_is_path_cost(rate, received, frame, sent, steps - 1)
    symbols.count_grows(rate, steps, 8 * frame.size + 6)
  }
}
