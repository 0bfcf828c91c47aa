// The rule that `rate_for` follows. That the rule gets reports through is tested in ice.tests and
// by long_logs.sh.

import random
import ../glacier { Rate, margin_db_for, rate_for }

test rate_for {
  -20.0          => :one_half
  2.9            => :one_half
  3.0            => :two_thirds
  4.0            => :three_quarters
  5.0            => :five_sixths
  6.0            => :seven_eighths
  F64.infinity() => :seven_eighths
  0.0 / 0.0      => :one_half
}

test rate_for {
  6.0, 0            => :seven_eighths
  6.0, 64           => :seven_eighths
  6.0, 65           => :five_sixths
  6.0, 1000         => :five_sixths
  6.0, 10_000       => :three_quarters
  6.0, 500_000      => :two_thirds
  6.99, 1280        => :five_sixths
  7.01, 1280        => :seven_eighths
  4.99, 25_600      => :one_half
  5.01, 25_600      => :two_thirds
  5.9, 500_000      => :one_half
  8.9, 500_000      => :five_sixths
  9.0, 500_000      => :seven_eighths
  11.2, 400_000_000 => :five_sixths
  11.3, 400_000_000 => :seven_eighths
  2.9, 0            => :one_half
  3.0, 0            => :two_thirds
}

test "a signal-to-noise ratio that isn't finite gets the same rate at any size" {
  size = each(0, 500_000, Size.largest())
  expect rate_for(F64.nan(), size) == :one_half
  expect rate_for(-F64.infinity(), size) == :one_half
  expect rate_for(F64.infinity(), size) == :seven_eighths
}

// Each threshold, with the rates below and above it.
const thresholds: List<(F64, Rate, Rate)> = [
  (3.0, :one_half, :two_thirds),
  (4.0, :two_thirds, :three_quarters),
  (5.0, :three_quarters, :five_sixths),
  (6.0, :five_sixths, :seven_eighths),
]

test "with no size, or up to 64 bytes, a rate starts exactly at its threshold" {
  (threshold, lower, higher) = each(thresholds)
  just_under = threshold.nextafter(0.0)
  expect rate_for(threshold) == higher and rate_for(just_under) == lower
  for size in 0..=64 {
    expect rate_for(threshold, size) == higher and rate_for(just_under, size) == lower
  }
}

test "past 64 bytes, a rate starts a decibel later for each factor of 20" (seed: u32) {
  var rng = random.new(seed)
  for power in 6..56 {
    size = rng.between(1 << power, 2 << power)
    margin = (F64(size).log2() - 6.0) / F64(20.0).log2()
    for (threshold, lower, higher) in thresholds {
      expect rate_for(threshold + margin + 1e-9, size) == higher
      expect rate_for(threshold + margin - 1e-9, size) == lower
    }
  }
}

fn margin_rises_to(size: Size) -> Bool {
  0.0 <= margin_db_for(size - 1) <= margin_db_for(size) <= 12.0
}

test "one more byte never lowers the margin, at any size up to a megabyte" {
  for size in 1..=1 << 20 { expect margin_rises_to(size) }
}

// At the largest sizes, a byte adds less than the logarithm's rounding error.
test "one more byte never lowers the margin, at random sizes past a megabyte" (seed: u32) {
  var rng = random.new(seed)
  for power in 20..56 {
    expect margin_rises_to(2 << power)
    for _ in 0..100 { expect margin_rises_to(rng.between(1 << power, 2 << power)) }
  }
}
