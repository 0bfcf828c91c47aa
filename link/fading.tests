import random

fn power_of_ten(edit rng: random.Rng, low: F64, high: F64) -> F64 {
  F64(10.0).pow(low + (high - low) * rng.float())
}

fn any_site(edit rng: random.Rng) -> Site {
  depth_m = power_of_ten(edit rng, -9.0, 9.0)
  Site {
    snr_db: 100.0 * rng.float(),
    depth_m,
    absorption_db_per_m: power_of_ten(edit rng, -6.0, 6.0) / depth_m,
    echo: if rng.chance(0.2) { 1.0 } else { 1.0 - power_of_ten(edit rng, -3.0, 0.0) },
    fade_spacing_m: depth_m * power_of_ten(edit rng, -9.0, 2.0),
  }
}

// Half of them are at the bottom of a fade, where the amplitude bends the most.
fn any_place(edit rng: random.Rng, site: Site, most_digits: F64) -> F64 {
  turns = power_of_ten(edit rng, -2.0, most_digits)
  site.fade_spacing_m * if rng.chance(0.5) { turns } else { turns.floor() + 0.5 }
}

// Reaches far past every limit in `can_estimate` and `follow`, to notice one that's set too high.
fn outlandish_site(edit rng: random.Rng) -> Site {
  var site = any_site(edit rng)
  if rng.chance(0.3) {
    site = Site { ..site, snr_db: power_of_ten(edit rng, 2.0, 3.5) }
  }

  if rng.chance(0.3) {
    site = Site { ..site, echo: 1.0 - power_of_ten(edit rng, -16.0, -3.0) }
  }

  if rng.chance(0.3) {
    site = Site { ..site, absorption_db_per_m: power_of_ten(edit rng, 6.0, 16.0) / site.depth_m }
  }

  if rng.chance(0.3) {
    scale = power_of_ten(edit rng, -200.0, 200.0)
    site = Site {
      ..site,
      depth_m: site.depth_m * scale,
      absorption_db_per_m: site.absorption_db_per_m / scale,
      fade_spacing_m: site.fade_spacing_m * scale,
    }
  }

  if rng.chance(0.2) {
    fade_spacing_m = power_of_ten(edit rng, -200.0, 200.0)
    site = Site { ..site, fade_spacing_m, absorption_db_per_m: 0.0 }
  }

  site
}

// Just beside the bottom of a fade, the amplitude is steepest for its size, so rounding shows most.
fn any_flank(edit rng: random.Rng, site: Site) -> F64 {
  turns = power_of_ten(edit rng, 0.0, 12.0).floor() + 0.5
  site.fade_spacing_m * (turns + (1.0 - site.echo) * rng.float() / 2.0)
}

// Where the exact formula overflows or has no answer, the estimate has to say the same.
fn is_within(share: F64, site: Site, place: F64, estimated: F64) -> Bool {
  exact = amplitude(site, place)
  if not exact.is_finite() {
    return estimated == exact or (estimated.is_nan() and exact.is_nan())
  }

  (estimated - exact).abs() <= share * exact + 1e-9
}

test "an estimated amplitude is right to a part in 10^8" (seed: u32) {
  var rng = random.new(seed)
  for _ in 0..100 {
    site = any_site(edit rng)
    place = any_place(edit rng, site, 6.5)
    expect amplitude(site, place).is_finite()
    expect is_within(1e-8, site, place, estimate(site, [place; lanes])[0])
  }
}

// Checks a few rows of places from `from_m` on, and returns whether a chord was made for them.
fn expect_close_along(edit rng: random.Rng, site: Site, from_m: F64) -> Bool {
  var chord = Chord.new(), place = from_m, places = [0.0; lanes]
  step_m = straight_m(site) * power_of_ten(edit rng, -1.5, -0.5)
  for _ in 0..4 {
    for k in 0..lanes { (places[k], place) = (place, place + step_m) }
    for k, estimated in chord.follow(site, places) {
      expect is_within(1e-7, site, places[k], estimated)
    }
  }

  chord.to_m > 0.0
}

test "a chord is right to a part in 10^7, along it and past its end" (seed: u32) {
  var rng = random.new(seed), chords = 0
  for _ in 0..100 {
    site = any_site(edit rng)
    place = any_place(edit rng, site, 6.5)
    expect amplitude(site, place).is_finite()
    chords += Int(expect_close_along(edit rng, site, place))
  }

  expect chords > 0
}

test "an amplitude's estimate and chord are right past the limits of the quick ways" (seed: u32) {
  var rng = random.new(seed)
  for _ in 0..300 {
    site = outlandish_site(edit rng)
    place = if rng.chance(0.3) {
      any_flank(edit rng, site)
    } else {
      any_place(edit rng, site, 16.0)
    }

    expect is_within(1e-8, site, place, estimate(site, [place; lanes])[0])
    _ = expect_close_along(edit rng, site, place)
  }
}

// Any positive float, and as often as not one that's near the smallest or the largest.
fn any_magnitude(edit rng: random.Rng) -> F64 {
  (low, high) = match rng.below(4) {
    0 => (-323.0, -295.0)
    1 => (295.0, 308.0)
    2 => (-323.0, 308.0)
    else => (-9.0, 9.0)
  }

  power_of_ten(edit rng, low, high)
}

test "an amplitude's estimate and chord are right over the whole range of floats" (seed: u32) {
  var rng = random.new(seed)
  for _ in 0..2000 {
    site = Site {
      snr_db: if rng.chance(0.8) {
        200.0 * rng.float() - 80.0
      } else {
        any_magnitude(edit rng) * if rng.chance(0.5) { 1.0 } else { -1.0 }
      },
      depth_m: any_magnitude(edit rng),
      absorption_db_per_m: any_magnitude(edit rng),
      echo: if rng.chance(0.5) { rng.float() } else { min(any_magnitude(edit rng), 1.0) },
      fade_spacing_m: any_magnitude(edit rng),
    }

    place = if rng.chance(0.5) { any_magnitude(edit rng) } else { any_place(edit rng, site, 6.5) }
    expect is_within(1e-8, site, place, estimate(site, [place; lanes])[0])
    _ = expect_close_along(edit rng, site, place)
  }
}
