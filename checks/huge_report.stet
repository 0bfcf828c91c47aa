// Sends a report of 400 MB without noise. With its confidences, that takes 5 GB of memory.

import random
import ../glacier { Confidence, Decoder }

fn main() {
  report = random.new(1).bytes(400_000_000)
  sent = glacier.encode(:seven_eighths, report)
  var received: List<Confidence> =
    List.filled_by(sent.size, index => if sent.is_one(index) { 15 } else { -15 })
  var decoder = Decoder.new()
  if decoder.decode(:seven_eighths, received) != report { panic("the report came back wrong") }

  // With an error, it has to be searched.
  received[20] = -received[20]
  if decoder.decode(:seven_eighths, received) != report { panic("the error wasn't corrected") }
}
