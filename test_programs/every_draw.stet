// Compares the ziggurat's estimates with what `Rng.normal` really gives, for all 2^32 values of the
// part of a draw that they read. The draw's other 32 bits only move its point one way, so it's
// enough to try them all off and all on. With an argument n, this only tries one value in n.

import random { Rng }
import ../link/noise { max_error }
import ../link/ziggurat

// The bits of a draw that `shorten` leaves out.
const missing_bits: u64 = 0xff_ffff_ff00

fn lengthen(short: u32) -> u64 { u64(short).rotate_right(24) }

// Undoes `xoshiro.draw`, by the inverses of 9 and 5.
fn word_for(draw: u64) -> u64 {
  (draw *% 0x8e38_e38e_38e3_8e39).rotate_right(7) *% 0xcccc_cccc_cccc_cccd
}

// What `normal` gives when these are the next two draws, and how many it takes, or 3 for more.
inline fn normal_from(first: u64, second: u64) -> (F64, Int) {
  b = word_for(first)
  var rng = Rng.from_stand_in((1, b, word_for(second) ^ b ^ 1, 2)) else panic("it isn't all zeros")
  var follower = copy rng
  sample = rng.normal()
  if follower.next() != first { panic("the generator isn't xoshiro256**") }
  if follower.stand_in() == rng.stand_in() { return (sample, 1) }
  _ = follower.next()
  (sample, if follower.stand_in() == rng.stand_in() { 2 } else { 3 })
}

fn verdict_for(short: u32, height: u32) -> ziggurat.Verdict {
  layer = ziggurat.layer_of(short)
  if not ziggurat.may_be_outside_core(short, layer) { return ziggurat.in_core }
  ziggurat.judge(ziggurat.point(short, layer), short, height)
}

// Returns the estimate's error, if it's used. `height` is the top 24 bits of the next draw.
inline fn check(short: u32, height: u32) -> F64 {
  verdict = verdict_for(short, height)
  if verdict == ziggurat.unsure { return 0.0 }

  estimate = F64(ziggurat.point(short, ziggurat.layer_of(short)))
  var worst = 0.0
  for rest in [0, missing_bits] {
    // The next draw's other bits are set so as to come closest to changing the verdict.
    next = (u64(height) << 40) | if verdict == ziggurat.under_curve { (1 << 40) - 1 } else { 0 }
    (sample, draws) = normal_from(lengthen(short) | rest, next)
    expected = if verdict == ziggurat.in_core {
      1
    } else if verdict == ziggurat.under_curve {
      2
    } else {
      3
    }

    if draws != expected { panic("a verdict is wrong") }
    if verdict != ziggurat.over_curve { worst = max(worst, (sample - estimate).abs()) }
  }

  worst
}

const heights = 1 << 24

// The lowest height that passes the test, given that all those above it do, or else `heights`.
inline fn first_height(passes: fn(u32) -> Bool) -> u32 {
  var low: u32 = 0, high: u32 = heights
  while low < high {
    middle = (low + high) / 2
    if passes(middle) { high = middle } else { low = middle + 1 }
  }

  low
}

fn main() {
  stride = if Env.args() is [n] { n.to_int() else panic("the argument is a number") } else { 1 }
  var worst = 0.0
  for value in 0..1 << 32 by stride {
    short = u32(value)
    if ziggurat.shorten(lengthen(short) | missing_bits) != short {
      panic("a draw is cut otherwise")
    }

    worst = max(worst, check(short, 0))

    // Outside the core, this tries the heights that are trusted nearest the curve, on each side.
    if verdict_for(short, 0) != ziggurat.in_core {
      doubted = first_height(height => verdict_for(short, height) != ziggurat.under_curve)
      over = first_height(height => verdict_for(short, height) == ziggurat.over_curve)
      if doubted > 0 { worst = max(worst, check(short, doubted - 1)) }
      if over < heights { worst = max(worst, check(short, over)) }
    }
  }

  Console.print("The worst estimate is out by {worst}")
  if not (worst <= max_error) { panic("that's over max_error") }
}
