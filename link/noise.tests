// Checks whole batches against the plain generator, and returns how many of them ended in the
// middle of a sample.
fn expect_plain_noise(seed: Int, batches: Size) -> Int {
  var noise = Noise.new(seed), rng = random.new(seed), split_samples = 0
  for _ in 0..batches {
    for index in 0..noise.ready() {
      sample = rng.normal()
      expect (F64(noise.upcoming()[0]) - sample).abs() <= max_error

      // The states are compared after the sample, since before it, `exact` may already be past two
      // draws that were dropped at the end of the last batch.
      if index % 1000 == 0 {
        var exact = noise.exact()
        expect exact.normal() == sample and exact.stand_in() == rng.stand_in()
      }

      noise.skip(1)
    }

    split_samples += Int(noise.borrowed > 0)
  }

  split_samples
}

test "every estimate is close to what the plain generator gives" (seed: Int) {
  _ = expect_plain_noise(seed, 3)
}

test "a sample may take draws from two batches" { expect expect_plain_noise(1, 400) >= 2 }

test "every marked draw is listed, however many there are" (pattern: u64) {
  var marks: Marks = [0; batch_size / 8], indexes = [u16(0); batch_size + 16]
  word = each(pattern, u64.max_value())
  for at in 0..marks.size by 8 { marks.store_le64(at, word) }
  count = list_marks(marks, edit indexes)
  all = List.filled_by(batch_size, index => u16(index))
  expect indexes[..count] == all.filter(index => (word >> Int(index % 64)) & 1 == 1)
}
