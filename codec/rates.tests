import ./code

// Finds the fewest sent bits in which two different frames can differ, by a search for the lightest
// path that leaves state 0 and comes back to it.
fn free_distance(rate: Rate) -> Int {
  unreached = 1000
  var lightest = unreached
  for start in 0..rate.period {
    var weights = List.filled(64, unreached)
    weights[1] = weight(rate, start, 1)
    for step in start + 1..start + 60 {
      var next = List.filled(64, unreached)
      for register in 2..128 {
        total = weights[register / 2] + weight(rate, step, register)
        next[register % 64] = min(next[register % 64], total)
      }

      weights = next
      lightest = min(lightest, weights[0])
    }
  }

  lightest
}

fn weight(rate: Rate, step: Int, register: code.Register) -> Int {
  x = is_sent(rate, 2 * step) and code.symbol(register, code.x_taps)
  y = is_sent(rate, 2 * step + 1) and code.symbol(register, code.y_taps)
  Int(x) + Int(y)
}

// These are the published distances (ETSI EN 300 421, table 2).
test free_distance {
  :one_half       => 10
  :two_thirds     => 6
  :three_quarters => 5
  :five_sixths    => 4
  :seven_eighths  => 3
}

test "the count of sent bits agrees with the pattern" {
  rate = each(Rate.all)
  for size in 0..30 {
    var count = 0
    for position in 0..2 * (8 * size + 6) { count += Int(is_sent(rate, position)) }
    expect sent_count(rate, size) == count
    expect frame_size(rate, count) == size
    expect frame_size(rate, count - 1) is none and frame_size(rate, count + 1) is none
  }
}
