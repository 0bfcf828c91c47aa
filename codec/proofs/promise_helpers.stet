// What the promises in proved.stet share, or have proved apart to keep each search short.

part of proved

// What a receiver hears without noise, at a strength of its own for each bit.
fn hear(sent: glacier.Bits, strengths: [Strength]) -> List<Confidence> {
  require strengths.size == sent.size
  claim model.is_noiseless(sent, result)

  List.filled_by(sent.size, index => if sent.is_one(index) {
    strengths[index]
  } else {
    -strengths[index]
  })
}

// The gathering gives the answer that this reception does.
fn answers_match(
  edit decoder: Decoder,
  gathering: Gathering,
  rate: Rate,
  received: [Confidence],
) -> Bool {
  proved require gathering.size == report_size(rate, received.size)
  proved require gathering.size is not none
  proved require topping_up.decode_alike(rate, received, gathering.confidences)
  claim result

  gathered_answer(edit decoder, gathering) == answer(edit decoder, rate, received)
}

// The two gatherings show a caller the same size, counts, confidences and answer.
fn look_alike(
  edit one: Decoder,
  edit another: Decoder,
  a: Gathering,
  b: Gathering,
  size: ProofOnly<Size>,
) -> Bool {
  proved require padding.have_same_bits(a, b, size)
  proved require a.size == b.size and a.confidences.size == b.confidences.size
  claim result

  proof padding.sums_match(a, b, size)
  (a.size, a.part_count, a.bit_count) == (b.size, b.part_count, b.bit_count)
    and a.confidences == b.confidences
    and gathered_answer(edit one, a) == gathered_answer(edit another, b)
}
