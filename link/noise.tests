// Checks whole batches against the plain generator, and returns how many of them ended in the
// middle of a sample.
fn expect_plain_noise(seed: Int, batches: Size) -> Int {
  var noise = Noise.new(seed), rng = random.new(seed), split_samples = 0
  for _ in 0..batches {
    for index in 0..noise.ready() {
      sample = rng.normal()
      expect (F64(noise.upcoming()[0]) - sample).abs() <= max_error

      // The states are compared after the sample, since before it, `exact` may already be past two
      // draws that were dropped at the end of the last batch.
      if index % 1000 == 0 {
        var exact = noise.exact()
        expect exact.normal() == sample and exact.stand_in() == rng.stand_in()
      }

      noise.skip(1)
    }

    split_samples += Int(noise.borrowed > 0)
  }

  split_samples
}

test "every estimate of the noise is close to what the plain generator gives" (seed: Int) {
  _ = expect_plain_noise(seed, 3)
}

test "a sample may take draws from two batches" { expect expect_plain_noise(1, 400) >= 2 }

test "every marked draw is listed, however many there are" (pattern: u64) {
  var marks: Marks = [0; batch_size / 8], indexes = [u16(0); batch_size + 16]
  word = each(pattern, u64.max_value())
  for at in 0..marks.size by 8 { marks.store_le64(at, word) }
  count = list_marks(marks, edit indexes)
  all = List.filled_by(batch_size, index => u16(index))
  expect indexes[..count] == all.filter(index => (word >> Int(index % 64)) & 1 == 1)
}

// A generator that starts with these draws. It undoes `xoshiro.draw`, by the inverses of 9 and 5.
fn rng_with(draws: [u64; 4]) -> Rng {
  var trail: Trail = [[0; lanes]; run_size + 3]
  for step, draw in draws {
    trail[step][0] = (draw *% 0x8e38_e38e_38e3_8e39).rotate_right(7) *% 0xcccc_cccc_cccc_cccd
  }

  xoshiro.rng_at(trail, 0)
}

// The first draw picks the curve's tail, and the next two say how far out. Chance would never give
// the draws that go furthest, which are near 0 or the largest.
test "the noise is never over 14, and fits an F32, however far into the tail it goes" {
  first = each(u64(0), ~u64(0xff))
  var extremes: List<u64> = [0, ~u64(0)], furthest = 0.0
  for bit in 0..64 { extremes.extend([u64(1) << bit, ~(u64(1) << bit)]) }
  for second in extremes {
    for third in extremes {
      var rng = rng_with([first, second, third, 1])
      sample = rng.normal()
      expect sample.abs() <= 14.0 and (F64(F32(sample)) - sample).abs() <= max_error
      furthest = max(furthest, sample.abs())
    }
  }

  expect furthest > 12.0
}
