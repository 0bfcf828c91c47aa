import random

// The noise is put right beside a point where the rounding changes, and its estimate is as far out
// as it may be.
test "an estimate near a rounding boundary is right, or in doubt" (seed: u32) {
  var rng = random.new(seed), heard: [Confidence; window] = [0; window], trusted = 0
  for _ in 0..200 {
    amplitude = 0.3 + 10.0 * rng.float() * rng.float()
    is_one = rng.chance(0.5)
    signal = if is_one { amplitude } else { -amplitude }
    boundary = F64(rng.between(-15, 14)) + 0.5
    sample = boundary / (4.0 * amplitude) - signal + 2e-5 * (rng.float() - 0.5)
    rough = F32(sample + 0.7 * noise.max_error * rng.float().round().mul_add(2.0, -1.0))
    scale = scale_for(amplitude * (1.0 + 2e-7 * (rng.float() - 0.5)))
    if estimate(scale, if is_one { u64.max_value() } else { 0 }, [rough; window], edit heard) {
      expect heard[0] == glacier.confidence(2.0 * amplitude * (signal + sample))
      trusted += 1
    }
  }

  expect 0 < trusted < 200
}
