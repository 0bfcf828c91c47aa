// Lets the claims in proved.stet, and the tests, say "the same report or the same refusal" with
// `==`.

import ../../glacier { Confidence, Decoder, Gathering, Rate, Refusal }

pub type Answer = report(List<u8>) | refused(Refusal)

pub fn answer(edit decoder: Decoder, rate: Rate, received: [Confidence]) -> Answer {
  report = decoder.decode(rate, received) catch refusal { return :refused(refusal) }
  :report(copy report)
}

pub fn padded_answer(edit decoder: Decoder, rate: Rate, received: [Confidence]) -> Answer {
  report = decoder.decode_padded(rate, received) catch refusal { return :refused(refusal) }
  :report(copy report)
}

pub fn gathered_answer(edit decoder: Decoder, gathering: Gathering) -> Answer {
  report = decoder.decode_gathering(gathering) catch refusal { return :refused(refusal) }
  :report(copy report)
}
