// A report that nobody sent must be refused, even if each of its records has its own right CRC.

import codec
import crc
import ../glacier { Decoder, Gathering, Rate }
import ./helpers { heard, heard_part, padded, with_a_dropout }

fn with_crc(record: [u8]) -> List<u8> { concat([record, crc.crc32(0, record).le_bytes()]) }

const readings = [u32(612), 613, 614].flat_map(reading => with_crc(reading.le_bytes()))
const report_a = with_crc("pressure=612kPa") + with_crc("tilt=1.1")
const report_b = with_crc("pressure=655kPa") + with_crc("tilt=9.7")

expect codec.hex(readings) == "64020000266b849665020000430c382e66020000ada38d3c"

test "a reading that drops out with its CRC is refused, until it's topped up" {
  (rate, bit_count, start, end) =
    each((Rate.one_half, 460, 128, 268), (Rate.seven_eighths, 263, 74, 154))
  received = with_a_dropout(heard(glacier.encode(rate, readings)), start, end)
  var decoder = Decoder.new(), gathering = Gathering.new(rate)
  expect received.size == bit_count
  expect decoder.decode(rate, received) fails :bad_checksum
  expect decoder.decode_padded(rate, padded(received, 15)) fails :bad_checksum

  gathering.add(0, received)
  expect decoder.decode_gathering(gathering) fails :bad_checksum
  gathering.add(3, heard_part(rate, readings, 3))
  expect decoder.decode_gathering(gathering) == readings
}

test "a gathering of one report's start and another's end is refused" {
  first = heard_part(:one_half, report_a, 0)
  second = heard_part(:one_half, report_b, 3)
  var decoder = Decoder.new(), gathering = Gathering.new(:one_half)
  expect report_a.size == 31 and report_b.size == 31 and first.size == 572
  gathering.add(0, with_a_dropout(first, 343, 572))
  expect decoder.decode_gathering(gathering) fails :bad_checksum
  gathering.add(3, with_a_dropout(second, 0, 343))
  expect decoder.decode_gathering(gathering) fails :bad_checksum
}

test "wherever one report gives way to another, the answer is one of them or a refusal" {
  rate = each(Rate.all)
  (first, second) = (heard(glacier.encode(rate, report_a)), heard(glacier.encode(rate, report_b)))
  var decoder = Decoder.new()
  for change in 0..=first.size {
    report = decoder.decode(rate, first[..change] + second[change..]) catch refusal {
      expect refusal == :bad_checksum
      continue
    }

    expect report == report_a or report == report_b
  }
}
