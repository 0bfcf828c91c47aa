// The receiver's Gaussian noise, which is the sequence that `Rng.normal` gives for a seed. It's
// made a batch at a time, as estimates that suit vector code. The exact values are there on
// request.

import random { Rng }

// No estimate is further than this from the exact value.
pub const max_error = 0.000_002

// How many estimates a caller sees at once.
pub const window = 64

const batch_size = 2048

pub type Noise {
  batch_start: Rng,
  next_batch_start: Rng,
  estimates: [F32; batch_size + window] = [0.0; batch_size + window],
  used: Size = 0,
  count: Size = 0,
} where used <= count <= batch_size

pub fn Noise.new(seed: Int) -> Noise {
  Noise { batch_start: random.new(seed), next_batch_start: random.new(seed) }
}

// Makes sure that at least one estimate is ready, and returns how many are.
pub inline fn Noise.ready(edit self) -> Size {
  if @used == @count { @refill() }
  @count - @used
}

// The next `window` estimates. Any beyond those that are ready mean nothing.
pub inline fn Noise.upcoming(self) -> [F32] { @estimates[@used..@used + window] }

pub inline fn Noise.skip(edit self, count: Size) { @used += count }

// A generator whose `normal` gives the exact values of the upcoming noise. This takes microseconds.
pub fn Noise.exact(self) -> Rng {
  var rng = @batch_start
  for _ in 0..@used { _ = rng.normal() }
  rng
}

fn Noise.refill(edit self) {
  var rng = @next_batch_start
  @batch_start = rng
  for index in 0..batch_size { @estimates[index] = F32(rng.normal()) }
  @next_batch_start = rng
  @used = 0
  @count = batch_size
}
