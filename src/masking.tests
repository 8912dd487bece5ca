// An option that hides each of these lamps from these seats.
fn option(stop: Size, hides: [(Size, u64)]) -> Option {
  Option {
    stop,
    travel: stop,
    hides: hides.map(((lamp, seats)) => Hidden { lamp, seats: [seats] }),
  }
}

test "one curtain takes over a lamp, so that another can leave it" {
  options: List<List<Option>> = [
    [option(0, [(0, 1)]), option(1, [(1, 1)])],
    [option(0, []), option(1, [(0, 1)])],
  ]
  expect best_stops(options, [[1], [1]], [1]) == [1, 1]
}

test "a seat that would be clear counts for more than two that wouldn't" {
  options: List<List<Option>> = [[option(0, [(0, 0b110)]), option(1, [(0, 0b001)])]]
  expect best_stops(options, [[0b111]], [0b001]) == [1]
  expect best_stops(options, [[0b111]], [0b111]) == [0]
}

test "a curtain goes no farther than it has to" {
  options: List<List<Option>> = [[option(0, []), option(5, [(0, 1)]), option(9, [(0, 1)])]]
  expect best_stops(options, [[1]], [1]) == [5]
  expect best_stops(options, [[0]], [1]) == [0]
}

expect best_stops([], [[1]], [1]) == []
