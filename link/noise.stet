// The receiver's Gaussian noise, which is the sequence that `Rng.normal` gives for a seed. It's
// made a batch at a time, as estimates that suit vector code. The exact values are there on
// request.

import masks
import random { Rng }
import cpu/simd
import cpu/simd512
import ./xoshiro { Lanes, Trail, batch_size, lanes, run_size }
import ./ziggurat

// No estimate is further than this from the exact value.
pub const max_error = 0.000_001

// How many estimates a caller sees at once.
pub const window = 64

// A batch's points are stored this far into the buffer, and are moved to the front this many at a
// time, leaving out those that aren't samples. So a move can run past its end without harm.
const gap = 128

type Buffer = [F32; gap + batch_size + gap]

pub type Noise {
  estimates: Buffer,
  used: Size,
  count: Size,
  // This makes the first of the estimates next.
  batch_start: Rng,
  next_batch: Lanes,
  // How many of the next batch's draws went into this one's last sample.
  borrowed: Size,
} where used <= count <= batch_size

pub fn Noise.new(seed: Int) -> Noise {
  rng = random.new(seed)
  Noise {
    estimates: [0.0; gap + batch_size + gap],
    used: 0,
    count: 0,
    batch_start: rng,
    next_batch: Lanes.new(rng),
    borrowed: 0,
  }
}

// Makes more estimates if there are none, and returns how many are ready.
pub inline fn Noise.ready(edit self) -> Size {
  claim result == @count - @used and result > 0

  if @used == @count { @refill() }
  @count - @used
}

// The next `window` estimates. Any beyond those that are ready mean nothing.
pub inline fn Noise.upcoming(self) -> [F32] { @estimates[@used..@used + window] }

pub inline fn Noise.skip(edit self, count: Size) {
  require count <= @count - @used

  @used += count
}

// A generator whose `normal` gives the exact values of the upcoming noise. This takes microseconds.
pub fn Noise.exact(self) -> Rng {
  var rng = @batch_start
  for _ in 0..@used { _ = rng.normal() }
  rng
}

// A bit for each draw of a batch, lowest first.
type Marks = [u8; batch_size / 8]

simd fn Noise.refill(edit self) {
  claim @used < @count

  simd512.enable()
  simd.enable_gathers()

  @batch_start = @next_batch.rng()
  for _ in 0..@borrowed { _ = @batch_start.next() }

  var trail: Trail = [[0; lanes]; run_size + 3], outside_core: Marks = [0; batch_size / 8]
  make_points(@next_batch, edit trail, edit @estimates, edit outside_core)
  @next_batch = xoshiro.jump(trail)

  var indexes = [u16(0); batch_size + 16]
  index_count = list_marks(outside_core, edit indexes)

  // Draws before `from` have been dealt with, and have made `count` samples.
  var from = @borrowed, count = 0
  for first in 0..index_count by 16 {
    invariant 0 <= count <= min(from, batch_size)

    verdicts = judge(trail, @estimates, indexes[first..first + 16])
    for k in 0..min(16, index_count - first) {
      index = Int(indexes[first + k])
      if index < from { continue }

      var kept = Int(verdicts[k] != ziggurat.over_curve)
      var draws = 1 + Int(verdicts[k] != ziggurat.in_core)
      if verdicts[k] == ziggurat.unsure {
        (@estimates[gap + index], draws) = exact_sample(trail, index)
      }

      move_forward(edit @estimates, gap + from, count, index + kept - from)
      count += index + kept - from
      from = index + draws
    }
  }

  rest = max(batch_size - from, 0)
  move_forward(edit @estimates, gap + batch_size - rest, count, rest)
  if count + rest == 0 { panic("a batch of draws has at least one sample") }
  (@used, @count, @borrowed) = (0, count + rest, max(from - batch_size, 0))
}

// Stores every draw's point, and marks those that may be outside their layer's core.
inline fn make_points(start: Lanes, edit trail: Trail, edit points: Buffer, edit marks: Marks) {
  var state = copy start, step: Size = 0
  while step + 16 <= run_size {
    // Each row has two steps of every lane, and then 16 steps of one.
    var rows = [[u32(0); 16]; lanes]
    for row in 0..lanes {
      first = state.step()
      second = state.step()
      trail[step + 2 * row] = first
      trail[step + 2 * row + 1] = second
      for k in 0..lanes {
        rows[row][2 * k] = ziggurat.shorten(xoshiro.draw(first[k]))
        rows[row][2 * k + 1] = ziggurat.shorten(xoshiro.draw(second[k]))
      }
    }

    for _ in 0..3 { rows = riffle(rows) }
    for lane in 0..lanes {
      index = run_size * lane + step
      var layers = [i32(0); 16]
      for k in 0..16 { layers[k] = ziggurat.layer_of(rows[lane][k]) }
      for k in 0..16 {
        points[gap + index + k] = ziggurat.point(rows[lane][k], layers[k])
      }

      outside = masks.bitmask_x16(k => ziggurat.may_be_outside_core(rows[lane][k], layers[k]))
      marks.store_le16(index / 8, outside)
    }

    step += 16
  }

  for extra in 0..3 { trail[run_size + extra] = state.step() }
}

// Interleaves the pairs of the first four rows with those of the last four. Doing so three times
// transposes them.
inline fn riffle(rows: [[u32; 16]; lanes]) -> [[u32; 16]; lanes] {
  var mixed = [[u32(0); 16]; lanes]
  for row in 0..lanes {
    for k in 0..16 {
      place = 8 * (row % 2) + 2 * (k / 4) + k % 2
      mixed[row][k] = if k % 4 < 2 { rows[row / 2][place] } else { rows[row / 2 + 4][place] }
    }
  }

  mixed
}

// Lists the marked draws, and returns their number. Four are written for each word whether it has
// them or not, since a loop's end would be mispredicted.
inline fn list_marks(marks: Marks, edit indexes: [u16; batch_size + 16]) -> Size {
  claim result <= batch_size
  claim every i in 0..result { indexes[i] < batch_size }

  var count = 0
  for word in 0..batch_size / 64 {
    invariant 0 <= count <= 64 * word
    invariant every i in 0..count { indexes[i] < batch_size }

    var left = marks.load_le64(8 * word), at = count
    count += left.count_ones()
    loop {
      invariant 0 <= at <= count and left.count_ones() == count - at
      decreases count - at

      for k in 0..4 {
        invariant left.count_ones() == max(count - at - k, 0)
        invariant every i in 0..min(at + k, count) { indexes[i] < batch_size }

        proof clearing_drops_one(left)
        indexes[at + k] = u16(64 * word + masks.first_set_bit(left))
        left = masks.clear_first_set_bit(left)
      }

      if left == 0 { break }
      at += 4
    }
  }

  count
}

proof fn clearing_drops_one(mask: u64) {
  claim (mask == 0) == (mask.count_ones() == 0)
  claim masks.clear_first_set_bit(mask).count_ones() == max(mask.count_ones() - 1, 0)
}

inline fn judge(trail: Trail, points: Buffer, indexes: [u16]) -> [ziggurat.Verdict; 16] {
  require indexes.size == 16

  var verdicts = [u32(0); 16]
  for k in 0..16 {
    index = u32(indexes[k]) % batch_size
    next = (index + 1) % batch_size
    verdict = ziggurat.judge(points[gap + index], short_at(trail, index), short_at(trail, next))

    // The draw after the last one isn't in this batch.
    verdicts[k] = if next == 0 { ziggurat.unsure } else { verdict }
  }

  verdicts
}

inline fn short_at(trail: Trail, index: u32) -> u32 {
  ziggurat.shorten(xoshiro.draw(trail[index % run_size][index / run_size]))
}

// Returns the sample that starts at this draw, and how many draws it takes.
fn exact_sample(trail: Trail, index: Size) -> (F32, Size) {
  require index < batch_size
  claim 1 <= result.1 <= batch_size

  var rng = xoshiro.rng_at(trail, index), follower = copy rng
  sample = rng.normal()
  for draws in 1..=batch_size {
    _ = follower.next()
    if follower.stand_in() == rng.stand_in() { return (F32(sample), draws) }
  }

  panic("a sample takes fewer draws than a whole batch has")
}

inline fn move_forward(edit buffer: Buffer, from: Size, to: Size, count: Size) {
  for done in 0..count by gap {
    var moving = [F32(0); gap]
    for k in 0..gap { moving[k] = buffer[from + done + k] }
    for k in 0..gap { buffer[to + done + k] = moving[k] }
  }
}
