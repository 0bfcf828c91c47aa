import random
import ./plain

fn read_frame(rate: Rate, received: [Confidence], size: Size) -> List<u8>? {
  var buffer = List.filled(size + slack, u8(0xa5))
  if read(rate, received, edit buffer) { copy buffer[..size] } else { none }
}

test "a clean frame is read, wherever it ends in a group" {
  rate = each(Rate.all)
  var rng = random.new(1)
  for size in 7..40 {
    frame = rng.bytes(size)
    var received = plain.heard(plain.encode(rate, frame), 1)
    for edit confidence in received { confidence *= i8(1 + rng.below(15)) }
    expect read_frame(rate, received, size) == frame
  }
}

test "one wrong or unknown bit, anywhere, leaves the frame to the search" {
  rate = each(Rate.all)
  var rng = random.new(1)
  for size in 7..15 {
    var received = plain.heard(plain.encode(rate, rng.bytes(size)))
    for index in 0..received.size {
      clean = received[index]
      for damaged in [-clean, 0] {
        received[index] = damaged
        expect read_frame(rate, received, size) is none
      }

      received[index] = clean
    }
  }
}

// This is the start of a longer frame, so it may have no error but in its tail.
test "a frame that doesn't end in state 0 is left to the search" {
  rate = each(Rate.all)
  var rng = random.new(1)
  for size in 7..15 {
    frame = rng.bytes(size)
    for tail in 1..64 {
      sent = plain.encode(rate, concat([frame, [u8(4 * tail)]]))
      expect read_frame(rate, plain.heard(sent[..rates.sent_count(rate, size)]), size) is none
    }
  }
}
