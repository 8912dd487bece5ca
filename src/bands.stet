// Decides exactly whether some spot on a panel meets three conditions at once, each of which keeps
// it between two parallel planes. A spot is two fractions from 0 to 1, which say how far to go down
// each of the panel's edges, so this solves inequalities in two unknowns. It gets rid of one
// unknown at a time, which is Fourier-Motzkin elimination.
part proofs/bands

// Some measure, such as height, is `start` at the panel's corner, and grows by `along` and `up`
// down its edges. It has to be from `low` to `high`, and not at either if the band is open.
pub data Band { start: Int, along: Int, up: Int, low: Int, high: Int, is_open: Bool }

// Two fractions over `whole`.
pub spec data Spot { along: Int, up: Int, whole: Int }

// Says that it's on the panel or its rim.
pub spec fn Spot.is_on_panel(self) -> Bool {
  0 < @whole and 0 <= @along <= @whole and 0 <= @up <= @whole
}

pub spec fn Band.has(self, spot: Spot) -> Bool {
  measure = @start * spot.whole + @along * spot.along + @up * spot.up
  if @is_open {
    @low * spot.whole < measure < @high * spot.whole
  } else {
    @low * spot.whole <= measure <= @high * spot.whole
  }
}

pub spec fn are_all_at(spot: Spot, a: Band, b: Band, c: Band) -> Bool {
  spot.is_on_panel() and a.has(spot) and b.has(spot) and c.has(spot)
}

// Returns true if some spot is in all three bands. Two of them may measure a distance, and the
// third a product of two distances. Then nothing here gets above 10^38, so it all fits in an i128.
pub inline fn have_common_spot(a: Band, b: Band, c: Band) -> Bool {
  claim result == any spot: Spot { are_all_at(spot, a, b, c) }

  // Nearly always, the whole panel is outside one of them.
  if a.is_missed() or b.is_missed() or c.is_missed() { return false }
  rules = [
    a.above_low(),
    a.below_high(),
    b.above_low(),
    b.below_high(),
    c.above_low(),
    c.below_high(),
  ]
  are_solvable(rules)
}

inline fn Band.is_missed(self) -> Bool {
  claim if result {
    every spot: Spot { not (spot.is_on_panel() and @has(spot)) }
  }

  @start + max(@along, 0) + max(@up, 0) < @low or @start + min(@along, 0) + min(@up, 0) > @high
}

// The two unknowns times `first` and `second`, plus `constant`, come to more than 0. Unless it's
// strict, they may come to just 0.
data Inequality { first: i128, second: i128, constant: i128, is_strict: Bool }

fn Band.above_low(self) -> Inequality {
  Inequality { first: @along, second: @up, constant: @start - @low, is_strict: @is_open }
}

fn Band.below_high(self) -> Inequality {
  Inequality { first: -@along, second: -@up, constant: @high - @start, is_strict: @is_open }
}

fn are_solvable(rules: [Inequality]) -> Bool {
  claim result == has_solution(rules)

  constants = without_first(without_first(rules))
  proof constants_decide(constants)
  constants.all(rule => rule.constant > 0 or (rule.constant == 0 and not rule.is_strict))
}

const at_least_zero = Inequality { first: 1, second: 0, constant: 0, is_strict: false }
const at_most_one = Inequality { first: -1, second: 0, constant: 1, is_strict: false }

// Returns what the second unknown has to meet, for there to be a first from 0 to 1. It's the first
// unknown of the result.
fn without_first(given: [Inequality]) -> List<Inequality> {
  claim has_solution(result) == has_solution(given)
  claim every rule in result { rule.second == 0 }
  claim if every rule in given { rule.second == 0 } {
    every rule in result { rule.first == 0 }
  }

  rules = given + [at_least_zero, at_most_one]
  var rest = List<Inequality>()
  for at, rule in rules {
    invariant every done in 0..at { is_covered(rules[done], rules, rest) }

    if rule.first == 0 {
      rest.push(Inequality { ..rule, first: rule.second, second: 0 })
    }

    if rule.first <= 0 { continue }
    for next, upper in rules {
      invariant every found in rest { comes_from(found, rules) }
      invariant every done in 0..next {
        if rules[done].first < 0 {
          any found in rest { is_joined(found, rule, rules[done]) }
        }
      }

      if upper.first < 0 { rest.push(leaving_room(rule, upper)) }
    }
  }

  proof elimination_is_exact(given, rules, rest)
  rest
}

// Returns the condition that a lower limit on the first unknown doesn't pass an upper one.
fn leaving_room(lower: Inequality, upper: Inequality) -> Inequality {
  require lower.first > 0 and upper.first < 0
  claim is_joined(result, lower, upper)

  Inequality {
    first: lower.first * upper.second - upper.first * lower.second,
    second: 0,
    constant: lower.first * upper.constant - upper.first * lower.constant,
    is_strict: lower.is_strict or upper.is_strict,
  }
}
