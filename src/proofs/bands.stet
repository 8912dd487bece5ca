// Why getting rid of an unknown loses no solution, and adds none.
part of bands

spec fn Inequality.value(self, spot: Spot) -> Int {
  @first * spot.along + @second * spot.up + @constant * spot.whole
}

spec fn Inequality.holds(self, spot: Spot) -> Bool {
  opaque

  if @is_strict { @value(spot) > 0 } else { @value(spot) >= 0 }
}

spec fn solves(spot: Spot, rules: [Inequality]) -> Bool {
  spot.is_on_panel() and every rule in rules { rule.holds(spot) }
}

spec fn has_solution(rules: [Inequality]) -> Bool {
  any spot: Spot { solves(spot, rules) }
}

proof fn constants_decide(rules: [Inequality]) {
  require every rule in rules { rule.first == 0 and rule.second == 0 }
  claim has_solution(rules) == every rule in rules {
    rule.constant > 0 or (rule.constant == 0 and not rule.is_strict)
  }

  corner = Spot { along: 0, up: 0, whole: 1 }
  prove every spot: Spot {
    if solves(spot, rules) { solves(corner, rules) }
  }

  prove has_solution(rules) == solves(corner, rules)
}

// Says that `found` is a rule that had no first unknown.
spec fn is_moved(found: Inequality, rule: Inequality) -> Bool {
  rule.first == 0 and found == Inequality { ..rule, first: rule.second, second: 0 }
}

// Says that `found` is the sum of these two, each scaled so that the first unknown cancels.
spec fn is_joined(found: Inequality, lower: Inequality, upper: Inequality) -> Bool {
  opaque

  lower.first > 0
    and upper.first < 0
    and found.first == lower.first * upper.second - upper.first * lower.second
    and found.second == 0
    and found.constant == lower.first * upper.constant - upper.first * lower.constant
    and found.is_strict == (lower.is_strict or upper.is_strict)
}

spec fn comes_from(found: Inequality, rules: [Inequality]) -> Bool {
  any rule in rules {
    is_moved(found, rule) or any upper in rules { is_joined(found, rule, upper) }
  }
}

spec fn is_covered(rule: Inequality, rules: [Inequality], rest: [Inequality]) -> Bool {
  (if rule.first == 0 {
    any found in rest { is_moved(found, rule) }
  })
    and every upper in rules {
      if rule.first > 0 and upper.first < 0 {
        any found in rest { is_joined(found, rule, upper) }
      }
    }
}

proof fn elimination_is_exact(given: [Inequality], rules: [Inequality], rest: [Inequality]) {
  require rules == given + [at_least_zero, at_most_one]
  require every found in rest { comes_from(found, rules) }
  require every rule in rules { is_covered(rule, rules, rest) }
  claim has_solution(rest) == has_solution(given)

  prove every spot: Spot {
    if solves(spot, given) { has_solution(rest) }
  } by {
    solution_is_kept(spot, rules, rest)
  }

  prove every spot: Spot {
    if solves(spot, rest) { has_solution(given) }
  } by {
    lower = tightest(rules, 1, spot, at_least_zero)
    upper = tightest(rules, -1, spot, at_most_one)
    found = halfway(lower, upper, spot)
    prove every rule in rules { rule.holds(found) } by {
      halfway_meets(rule, lower, upper, spot, rules, rest)
    }

    halfway_is_on_panel(lower, upper, spot)
  }
}

proof fn solution_is_kept(spot: Spot, rules: [Inequality], rest: [Inequality]) {
  require solves(spot, rules), every found in rest { comes_from(found, rules) }
  claim has_solution(rest)

  moved = Spot { along: spot.up, up: 0, whole: spot.whole }
  prove every found in rest { found.holds(moved) } by {
    prove every rule in rules {
      every upper in rules {
        if is_joined(found, rule, upper) { found.holds(moved) }
      }
    } by {
      sum_holds(found, rule, upper, spot)
    }
  }
}

proof fn sum_holds(found: Inequality, lower: Inequality, upper: Inequality, spot: Spot) {
  spec moved = Spot { along: spot.up, up: 0, whole: spot.whole }

  require is_joined(found, lower, upper), lower.holds(spot), upper.holds(spot)

  claim found.holds(moved)

  prove found.value(moved) == lower.first * upper.value(spot) - upper.first * lower.value(spot)
}

// The rest of a rule's value, if the second unknown is `spot.along`.
spec fn Inequality.slack(self, spot: Spot) -> Int { @second * spot.along + @constant * spot.whole }

// Says that `a` leaves the first unknown no more room than `b` does. `side` is 1 for two lower
// limits, and -1 for two upper ones.
spec fn is_tighter(a: Inequality, b: Inequality, side: Int, spot: Spot) -> Bool {
  opaque

  a.slack(spot) * (side * b.first) <= b.slack(spot) * (side * a.first)
}

proof fn tighter_is_an_order(a: Inequality, b: Inequality, c: Inequality, side: Int, spot: Spot) {
  require side * a.first > 0, side * b.first > 0, side * c.first > 0
  require not is_tighter(b, a, side, spot), is_tighter(b, c, side, spot)
  claim is_tighter(a, c, side, spot)

  fractions_chain(
    a.slack(spot),
    side * a.first,
    b.slack(spot),
    side * b.first,
    c.slack(spot),
    side * c.first,
  )
}

proof fn fractions_chain(a: Int, per_a: Int, b: Int, per_b: Int, c: Int, per_c: Int) {
  require per_a > 0, per_b > 0, per_c > 0, a * per_b <= b * per_a, b * per_c <= c * per_b
  claim a * per_c <= c * per_a
}

spec fn tightest(rules: [Inequality], side: Int, spot: Spot, start: Inequality) -> Inequality {
  require side * start.first > 0
  claim side * result.first > 0 and (result == start or rules.has(result))
  claim every rule in rules {
    if side * rule.first > 0 { is_tighter(result, rule, side, spot) }
  }

  last = rules.last() else return start
  before = rules[..rules.size - 1]
  best = tightest(before, side, spot, start)
  if side * last.first <= 0 or is_tighter(best, last, side, spot) { return best }
  prove every rule in before {
    if side * rule.first > 0 { is_tighter(last, rule, side, spot) }
  } by {
    tighter_is_an_order(last, best, rule, side, spot)
  }

  last
}

// The first unknown is halfway between these two limits, and the second is `spot.along`.
spec fn halfway(lower: Inequality, upper: Inequality, spot: Spot) -> Spot {
  opaque

  scale = -2 * lower.first * upper.first
  Spot {
    along: lower.slack(spot) * upper.first + upper.slack(spot) * lower.first,
    up: scale * spot.along,
    whole: scale * spot.whole,
  }
}

proof fn halfway_is_on_panel(lower: Inequality, upper: Inequality, spot: Spot) {
  spec found = halfway(lower, upper, spot)

  require lower.first > 0, upper.first < 0, spot.is_on_panel()
  require at_least_zero.holds(found), at_most_one.holds(found)

  claim found.is_on_panel()
}

proof fn halfway_meets(
  rule: Inequality,
  lower: Inequality,
  upper: Inequality,
  spot: Spot,
  rules: [Inequality],
  rest: [Inequality],
) {
  spec middle = halfway(lower, upper, spot)

  require solves(spot, rest), every each_rule in rules { is_covered(each_rule, rules, rest) }
  require rules.has(rule), rules.has(lower), rules.has(upper), lower.first > 0, upper.first < 0
  require if rule.first > 0 { is_tighter(lower, rule, 1, spot) }
  require if rule.first < 0 { is_tighter(upper, rule, -1, spot) }

  claim rule.holds(middle)

  prove every found in rest {
    if is_moved(found, rule) or is_joined(found, rule, upper) or is_joined(found, lower, rule) {
      rule.holds(middle)
    }
  } by {
    if is_moved(found, rule) {
      moved_holds_halfway(found, rule, lower, upper, spot)
    } else if is_joined(found, rule, upper) {
      lower_holds_halfway(found, rule, lower, upper, spot)
    } else {
      upper_holds_halfway(found, rule, lower, upper, spot)
    }
  }
}

proof fn moved_holds_halfway(
  found: Inequality,
  rule: Inequality,
  lower: Inequality,
  upper: Inequality,
  spot: Spot,
) {
  require is_moved(found, rule), found.holds(spot), lower.first > 0, upper.first < 0
  claim rule.holds(halfway(lower, upper, spot))

  prove rule.value(halfway(lower, upper, spot))
    == -2 * lower.first * upper.first * found.value(spot)
}

proof fn lower_holds_halfway(
  found: Inequality,
  rule: Inequality,
  lower: Inequality,
  upper: Inequality,
  spot: Spot,
) {
  require is_joined(found, rule, upper), found.holds(spot)
  require lower.first > 0, is_tighter(lower, rule, 1, spot)
  claim rule.holds(halfway(lower, upper, spot))

  spare = rule.slack(spot) * lower.first - lower.slack(spot) * rule.first
  prove rule.value(halfway(lower, upper, spot))
    == lower.first * found.value(spot) - upper.first * spare
}

proof fn upper_holds_halfway(
  found: Inequality,
  rule: Inequality,
  lower: Inequality,
  upper: Inequality,
  spot: Spot,
) {
  require is_joined(found, lower, rule), found.holds(spot)
  require upper.first < 0, is_tighter(upper, rule, -1, spot)
  claim rule.holds(halfway(lower, upper, spot))

  spare = upper.slack(spot) * rule.first - rule.slack(spot) * upper.first
  prove rule.value(halfway(lower, upper, spot))
    == lower.first * spare - upper.first * found.value(spot)
}
