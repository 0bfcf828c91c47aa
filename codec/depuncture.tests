import random
import ./plain

test "each received bit goes back to its place, and the gaps are unknown" (seed: u32) {
  var rng = random.new(seed)
  for rate in Rate.all {
    for size in 0..16 {
      var received = List<Confidence>()
      for _ in 0..rates.sent_count(rate, size) { received.push(i8(rng.below(31) - 15)) }

      // What an earlier frame left in the buffer mustn't show through the gaps.
      var symbols = List<Confidence>.filled(16 * size + 12, 9)
      restore(rate, received, edit symbols)
      expect symbols == plain.restore(rate, received, size)
    }
  }
}
