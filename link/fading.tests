import random

fn power_of_ten(edit rng: random.Rng, low: F64, high: F64) -> F64 {
  F64(10.0).pow(low + (high - low) * rng.float())
}

fn any_site(edit rng: random.Rng) -> Site {
  depth_m = power_of_ten(edit rng, -9.0, 9.0)
  Site {
    snr_db: 100.0 * rng.float(),
    depth_m,
    absorption_db_per_m: power_of_ten(edit rng, -6.0, 6.0) / depth_m,
    echo: if rng.chance(0.2) { 1.0 } else { 1.0 - power_of_ten(edit rng, -3.0, 0.0) },
    fade_spacing_m: depth_m * power_of_ten(edit rng, -9.0, 2.0),
  }
}

// Half of them are at the bottom of a fade, where the amplitude bends the most.
fn any_place(edit rng: random.Rng, site: Site) -> F64 {
  turns = power_of_ten(edit rng, -2.0, 6.5)
  site.fade_spacing_m * if rng.chance(0.5) { turns } else { turns.floor() + 0.5 }
}

fn is_within(share: F64, site: Site, place: F64, estimated: F64) -> Bool {
  exact = amplitude(site, place)
  (estimated - exact).abs() <= share * exact + 1e-9
}

test "an estimated amplitude is right to a part in 10^8" (seed: u32) {
  var rng = random.new(seed)
  for _ in 0..100 {
    site = any_site(edit rng)
    place = any_place(edit rng, site)
    expect is_within(1e-8, site, place, estimate(site, [place; lanes])[0])
  }
}

test "a chord is right to a part in 10^7, along it and past its end" (seed: u32) {
  var rng = random.new(seed), chords = 0
  for _ in 0..100 {
    site = any_site(edit rng)
    var chord = Chord.new(), place = any_place(edit rng, site), places = [0.0; lanes]
    step_m = straight_m(site) * power_of_ten(edit rng, -1.5, -0.5)
    for _ in 0..4 {
      for k in 0..lanes { (places[k], place) = (place, place + step_m) }
      for k, estimated in chord.follow(site, places) {
        expect is_within(1e-7, site, places[k], estimated)
      }
    }

    chords += Int(chord.to_m > 0.0)
  }

  expect chords > 0
}
