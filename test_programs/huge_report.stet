// Sends a report of 400 MB without noise. With its confidences, that takes 5 GB of memory.

import random
import ../glacier { Decoder }
import ../test/helpers { heard }

fn main() {
  report = random.new(1).bytes(400_000_000)
  sent = glacier.encode(:seven_eighths, report)
  var received = heard(sent), decoder = Decoder.new()
  if decoder.decode(:seven_eighths, received) != report { panic("the report came back wrong") }

  // With an error, it has to be searched.
  received[20] = -received[20]
  if decoder.decode(:seven_eighths, received) != report { panic("the error wasn't corrected") }
}
