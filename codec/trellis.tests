// `make_room` relies on this. The code is linear, so these are also the changes that turn a path to
// one state into a path to any other.
test "any state is within 11 symbols of state 0, which leaves its metric under the ceiling" {
  for state in 0..64 { expect opening.symbols.sum(ones => Int(ones[state])) <= 11 }
  expect 11 * max_confidence <= ceiling
}

test "room is made before a fifth step sends both symbols" {
  rate = each(Rate.all)
  steps = if rate is :one_half { 4 } else { 8 }
  for first in 0..rate.period {
    expect rates.sent_before(rate, first + steps) - rates.sent_before(rate, first) <= steps + 4
  }
}
