// How much memory a gathering holds, and when it allocates.

import random
import sim
import ../codec/proofs/answers { gathered_answer }
import ../glacier { Confidence, Decoder, Gathering, Rate }
import ../ice { Channel, Site }
import ./helpers { Heard, heard_part, offer, padded }

// A gathering may hold 48 bytes for each byte of a report's frame, and at most 1 KB more.
fn frame_room(report_size: Size) -> Int { 48 * (report_size + 4) }

// What it needs of that 1 KB for the six steps that follow each frame.
const tail_room = 36

test "a gathering takes 48 bytes for each byte of the frame, however many parts it has" {
  rate = each(Rate.all)
  report = random.new(1).bytes(100)
  parts = List.filled_by(3, number => heard_part(rate, report, number))
  var gathering = Gathering.new(rate)
  expect sim.bytes_allocated(() => gathering.add(1, parts[1]))
    <= frame_room(report.size) + tail_room
  expect sim.bytes_allocated(() => {
    for number in 2..=1000 { gathering.add(number, parts[number % 3]) }
  }) == 0
}

test "a gathering whose size is open doesn't grow with its parts" {
  report = random.new(1).bytes(100)
  whole = padded(heard_part(:two_thirds, report, 1), 15)
  var gathering = Gathering.new(:two_thirds)
  expect sim.bytes_allocated(() => {
    for _ in 0..1000 { gathering.add_padded(1, whole) }
  }) <= frame_room(report.size) + tail_room

  expect gathering.size is none
}

test "a gathering that's reused for a report one byte longer takes only that report's room" {
  rate = each(Rate.all)
  parts = [10_000, 10_001].map(size => heard_part(rate, random.new(1).bytes(size), 0))
  var gathering = Gathering.new(rate)
  for limit in [frame_room(10_001) + 1024, 0] {
    expect sim.bytes_allocated(() => {
      for received in parts {
        gathering.reset(rate)
        gathering.add(0, received)
      }
    }) <= limit
  }
}

// Nothing is freed, so all that's been asked for is what's held.
test "however it's reused, a gathering holds 48 bytes for each byte of the longest frame" (
  reports: List<(Rate, u8)>,
  seed: u32,
) {
  var rng = random.new(seed), gathering = Gathering.new(:one_half), held = 0, longest = 0
  for (rate, size) in reports {
    report = rng.bytes(size)
    longest = max(longest, report.size)
    held += sim.bytes_allocated(() => gathering.reset(rate))
    for _ in 0..rng.between(1, 3) {
      (number, is_padded) = (rng.below(6), rng.chance(0.7))
      exact = heard_part(rate, report, number)
      part = Heard {
        number,
        received: if is_padded { padded(exact, 15) } else { exact },
        is_padded,
      }

      held += sim.bytes_allocated(() => { expect offer(edit gathering, part) })

      // The gathering's own fields take under half of the 1 KB that's allowed.
      expect held <= frame_room(longest) + 512
    }
  }
}

test "an emptied gathering keeps its room, even after a shorter report at another rate" {
  (rate, other_rate) = (each(Rate.all), each(Rate.all))
  report = random.new(1).bytes(300)
  parts = List.filled_by(3, number => heard_part(rate, report, number))
  shorter = heard_part(other_rate, "ice", 0)
  var gathering = Gathering.new(rate), decoder = Decoder.new()
  for is_again in [false, true] {
    allocated = sim.bytes_allocated(() => {
      gathering.reset(rate)
      for number, received in reverse parts {
        gathering.add(number, received)
        _ = decoder.decode_gathering(gathering) catch _ {}
      }

      gathering.reset(other_rate)
      gathering.add(0, shorter)
      _ = decoder.decode_gathering(gathering)
    })

    expect (allocated == 0) == is_again
  }
}

test "an emptied gathering takes the same parts in any order without allocating" {
  rate = each(Rate.all)
  is_first_padded = each(false, true)
  for size in 100..108 {
    report = random.new(1).bytes(size)
    parts = List.filled_by(3, number => {
      exact = heard_part(rate, report, number)
      is_padded = number != 0 or is_first_padded
      Heard { number, received: if is_padded { padded(exact, 15) } else { exact }, is_padded }
    })

    var gathering = Gathering.new(rate), decoder = Decoder.new()
    expect sim.bytes_allocated(() => {
      for part in parts { _ = offer(edit gathering, part) }
    }) <= frame_room(size) + tail_room

    _ = decoder.decode_gathering(gathering)
    expect sim.bytes_allocated(() => {
      gathering.reset(rate)
      for part in reverse parts {
        _ = offer(edit gathering, part)
        _ = decoder.decode_gathering(gathering) catch _ {}
      }
    }) == 0

    expect decoder.decode_gathering(gathering) == report
  }
}

test "a long log is topped up on a weak link, and gathered again without allocating" {
  set_time_limit(120s)
  log = random.new(2).bytes(500_000)
  var channel = Channel.new(Site { snr_db: 4.0, echo: 0.0, drift_m_per_bit: 0.0 }, 1)
  var gathering = Gathering.new(:seven_eighths), decoder = Decoder.new()
  var receptions = List<List<Confidence>>(), last = gathered_answer(edit decoder, gathering)
  for number in 0..=5 {
    var received = List<Confidence>()
    channel.transmit(glacier.encode_part(:seven_eighths, log, number), edit received)
    gathering.add(number, received)
    receptions.push(received)
    last = gathered_answer(edit decoder, gathering)
    if number == 0 { expect last == :refused(:bad_checksum) }
    if last is :report(_) { break }
  }

  expect last == :report(log)

  var is_returned = false
  expect sim.bytes_allocated(() => {
    gathering.reset(:seven_eighths)
    for number, received in receptions {
      gathering.add(number, received)
      is_returned = (decoder.decode_gathering(gathering) == log) catch _ { false }
    }
  }) == 0

  expect is_returned
}
