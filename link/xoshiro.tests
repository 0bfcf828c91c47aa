test "the lanes make the plain generator's draws, batch after batch" (seed: Int) {
  var rng = random.new(seed), trail: Trail = [[0; lanes]; run_size + 3]
  var state = Lanes.new(rng)
  for _ in 0..2 {
    expect state.rng().stand_in() == rng.stand_in()
    for edit row in trail { row = state.step() }
    for index in 0..batch_size {
      expect rng_at(trail, index).stand_in() == rng.stand_in()
      expect draw(trail[index % run_size][index / run_size]) == rng.next()
    }

    state = jump(trail)
  }
}
