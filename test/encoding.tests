// The bits that are sent for a report and its parts, and how many there are.

import codec
import ../glacier { PartNumber, Rate, encode, encode_part, part_bit_count, report_size }

fn sent_in_hex(rate: Rate, report: Str) -> (Int, Text) {
  sent = encode(rate, report)
  (sent.size, codec.hex(sent.bytes))
}

test sent_in_hex {
  :one_half, ""         => (76, "38a2d0d80eacd99bfdb0")
  :seven_eighths, ""    => (44, "24b285a8af50")
  :one_half, "ice"      => (124, "35da554bb8be6154e85b2ae123c4e1b0")
  :seven_eighths, "ice" => (71, "3fbaadec7535929ace")
}

test report_size {
  :one_half, 76       => 0
  :one_half, 92       => 1
  :one_half, 0        => none
  :one_half, 12       => none
  :one_half, 60       => none
  :one_half, 75       => none
  :one_half, 77       => none
  :seven_eighths, 629 => 64
  :seven_eighths, 628 => none
  :seven_eighths, 630 => none
}

fn part_bit_counts(rate: Rate, size: Size) -> List<Int> {
  List.filled_by(3, number => part_bit_count(rate, size, number))
}

test part_bit_counts {
  :one_half, 64       => [1100, 550, 550]
  :two_thirds, 64     => [825, 138, 137]
  :three_quarters, 64 => [734, 183, 183]
  :five_sixths, 64    => [660, 220, 220]
  :seven_eighths, 64  => [629, 236, 235]
  :two_thirds, 0      => [57, 10, 9]
}

fn part_of_ice(number: PartNumber) -> (Int, Text) {
  sent = encode_part(:three_quarters, "ice", number)
  (sent.size, codec.hex(sent.bytes))
}

test part_of_ice {
  0         => (83, "26865d9f46587d980e58a0")
  1         => (21, "e592c8")
  2         => (20, "f46330")
  4         => (21, "e592c8")
  1_000_000 => (21, "e592c8")
}

test "part 0 is what the rate sends" (rate: Rate, report: List<u8>) {
  expect encode_part(rate, report, 0) == encode(rate, report)
}
