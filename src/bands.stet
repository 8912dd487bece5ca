// Decides exactly whether some spot on a panel meets three conditions at once, each of which keeps
// it between two parallel planes. A spot is two fractions from 0 to 1, which say how far to go down
// each of the panel's edges, so this solves inequalities in two unknowns. It gets rid of one
// unknown at a time, which is Fourier-Motzkin elimination.

// Some measure, such as height, is `start` at the panel's corner, and grows by `along` and `up`
// down its edges. It has to be from `low` to `high`, and not at either if the band is open.
pub data Band { start: Int, along: Int, up: Int, low: Int, high: Int, is_open: Bool }

// Returns true if some spot is in all three bands. Two of them may measure a distance, and the
// third a product of two distances. Then nothing here gets above 10^38, so it all fits in an i128.
pub inline fn have_common_spot(a: Band, b: Band, c: Band) -> Bool {
  // Nearly always, the whole panel is outside one of them.
  if a.is_missed() or b.is_missed() or c.is_missed() { return false }
  are_solvable([
    a.above_low(),
    a.below_high(),
    b.above_low(),
    b.below_high(),
    c.above_low(),
    c.below_high(),
  ])
}

inline fn Band.is_missed(self) -> Bool {
  @start + max(@along, 0) + max(@up, 0) < @low or @start + min(@along, 0) + min(@up, 0) > @high
}

// The two unknowns times `first` and `second`, plus `constant`, come to more than 0. Unless it's
// strict, they may come to just 0.
data Inequality { first: i128, second: i128, constant: i128, is_strict: Bool }

fn Band.above_low(self) -> Inequality {
  Inequality { first: @along, second: @up, constant: @start - @low, is_strict: @is_open }
}

fn Band.below_high(self) -> Inequality {
  Inequality { first: -@along, second: -@up, constant: @high - @start, is_strict: @is_open }
}

fn are_solvable(rules: [Inequality]) -> Bool {
  without_first(without_first(rules))
    .all(rule => rule.constant > 0 or (rule.constant == 0 and not rule.is_strict))
}

const at_least_zero = Inequality { first: 1, second: 0, constant: 0, is_strict: false }
const at_most_one = Inequality { first: -1, second: 0, constant: 1, is_strict: false }

// Returns what the second unknown has to meet, for there to be a first from 0 to 1. It's the first
// unknown of the result.
fn without_first(given: [Inequality]) -> List<Inequality> {
  rules = given + [at_least_zero, at_most_one]
  var rest = List<Inequality>()
  for rule in rules {
    if rule.first == 0 {
      rest.push(Inequality { ..rule, first: rule.second, second: 0 })
    }

    if rule.first <= 0 { continue }
    for upper in rules {
      if upper.first < 0 { rest.push(leaving_room(rule, upper)) }
    }
  }

  rest
}

// Returns the condition that a lower limit on the first unknown doesn't pass an upper one.
fn leaving_room(lower: Inequality, upper: Inequality) -> Inequality {
  Inequality {
    first: lower.first * upper.second - upper.first * lower.second,
    second: 0,
    constant: lower.first * upper.constant - upper.first * lower.constant,
    is_strict: lower.is_strict or upper.is_strict,
  }
}
