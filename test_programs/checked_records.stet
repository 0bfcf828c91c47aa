// Sends reports whose records end in checksums of their own. It tries every single dropout, and
// every place to change to another report, and fails if any gives a report that wasn't sent.

import crc
import random
import ../codec/frames
import ../glacier { Decoder, Rate }
import ../test/helpers { heard }

type Checksum = crc32 | crc32c | the_packages_own

data Layout { record_size: Size, checksum: Checksum, is_reversed: Bool }

fn Layout.draw_report(self, edit rng: random.Rng) -> List<u8> {
  var report = List<u8>()
  for _ in 0..3 {
    record = rng.bytes(@record_size)
    var ending: List<u8> = match @checksum {
      :crc32 => copy crc.crc32(0, record).le_bytes()[..]
      :crc32c => copy crc.crc32c(0, record).le_bytes()[..]
      :the_packages_own => copy frames.seal(record)[record.size..]
    }

    if @is_reversed { ending.reverse() }
    report.extend(record + ending)
  }

  report
}

fn count_wrong_dropouts(rate: Rate, report: [u8]) -> Int {
  whole = heard(glacier.encode(rate, report))
  var decoder = Decoder.new(), wrong = 0
  for start in 0..whole.size {
    var received = copy whole
    for last in start..whole.size {
      received[last] = 0
      decoded = decoder.decode(rate, received) catch _ { continue }
      wrong += Int(decoded != report)
    }
  }

  wrong
}

fn count_wrong_changes(rate: Rate, first: [u8], second: [u8]) -> Int {
  var received = heard(glacier.encode(rate, second)), decoder = Decoder.new(), wrong = 0
  for last, confidence in heard(glacier.encode(rate, first)) {
    received[last] = confidence
    decoded = decoder.decode(rate, received) catch _ { continue }
    wrong += Int(decoded != first and decoded != second)
  }

  wrong
}

// Returns the number of wrong reports, at all the rates together.
fn try_layout(layout: Layout, edit rng: random.Rng) -> Int {
  var dropouts = 0, changes = 0
  for rate in Rate.all {
    dropouts += count_wrong_dropouts(rate, layout.draw_report(edit rng))
    for _ in 0..10 {
      (first, second) = (layout.draw_report(edit rng), layout.draw_report(edit rng))
      changes += count_wrong_changes(rate, first, second)
    }
  }

  Console.print("{layout}: {dropouts} wrong from dropouts, {changes} from changes")
  dropouts + changes
}

fn main() {
  var rng = random.new(1), wrong = 0
  for record_size in [4, 7, 15] {
    for checksum in Checksum.all {
      for is_reversed in [false, true] {
        wrong += try_layout(Layout { record_size, checksum, is_reversed }, edit rng)
      }
    }
  }

  if wrong > 0 { panic("a report that wasn't sent passed its checksum") }
}
