// Picks one stop for each curtain, so that between them they hide the lamps. That's a set cover,
// with too many combinations to try, so this improves one choice until it can't.
//
// A choice is judged first by the seats that it spoils, which see all the dancing and would be
// clear but for a lamp. Then it's judged by the lines that it leaves open, and then by the sliding.
import masks
import parallel
import ./cloud { block_size, each_bit }
import ./lamp_lines { Lines, Masker }

// Returns a stop for each curtain. The result is at least as good as the nearest stop that each may
// take, and no change to one curtain improves it.
pub fn best_stops(maskers: [Masker], lines: Lines, see_all_dancing: [u64]) -> List<Size> {
  seat_cost = lines.all.size * block_size + 1
  problem = Problem { maskers, lines, see_all_dancing, seat_cost }
  var setting = Setting(problem), alone = List<Move?>.filled(maskers.size, none)

  // Each pair of curtains is tried in rotation, until all have failed since the last improvement.
  // The longer none has helped, the more pairs the cores try at once.
  pairs = maskers.size * maskers.size
  var next = 0, failures = 0
  while failures < pairs {
    count = min(failures.clamp(1, 32), pairs - failures)
    trials =
      parallel.filled_by(count, ahead => setting.try_pair(problem, alone, (next + ahead) % pairs))
    for trial in trials {
      next = (next + 1) % pairs
      failures += 1
      if trial.first_stop == setting.picks[trial.first] { alone[trial.second] = trial.move }
      if not setting.is_improved_by(problem, trial) { continue }

      setting.hang(problem, trial.first, trial.first_stop)
      setting.hang(problem, trial.second, trial.move.stop)
      setting.count_covers(problem)
      alone.fill(none)
      failures = 0
      break
    }
  }

  setting.picks
}

data Trial { first: Size, second: Size, first_stop: Size, move: Move }

// Two curtains are taken down together, since one may have to take over a lamp before the other is
// free to leave it. If they're the same, that one moves alone. `alone` has the best move for each
// curtain by itself, where that's known.
fn Setting.try_pair(self, problem: Problem, alone: [Move?], pair: Size) -> Trial {
  (first, second) = (pair / @picks.size, pair % @picks.size)
  if first != second {
    var exposed = @expose(first, second)
    first_stop = problem.best_move(first, exposed).stop
    if first_stop != @picks[first] {
      hide(edit exposed, problem.maskers[first], first_stop)
      return Trial { first, second, first_stop, move: problem.best_move(second, exposed) }
    }
  }

  // Most often the first goes back where it was, which leaves the second to move alone.
  move = alone[second] else problem.best_move(second, @expose(second, second))
  Trial { first, second, first_stop: @picks[first], move }
}

fn Setting.is_improved_by(self, problem: Problem, trial: Trial) -> Bool {
  (first, second) = (problem.maskers[trial.first].stops, problem.maskers[trial.second].stops)
  travel = first.slide(trial.first_stop).abs() + second.slide(trial.move.stop).abs()
  travel_now = first.slide(@picks[trial.first]).abs() + second.slide(@picks[trial.second]).abs()
  (trial.move.cost, travel) < (@cost, travel_now)
}

// An open line costs 1, and a spoiled seat costs `seat_cost`, which is more than all the lines.
type Problem { maskers: [Masker], lines: read Lines, see_all_dancing: [u64], seat_cost: Int }

// A stop for each curtain, and the lines that are then hidden by no curtain, by one and by two.
type Setting {
  picks: List<Size>,
  hidden_by_curtain: List<List<u64>>,
  bare: List<u64>,
  once: List<u64>,
  twice: List<u64>,
  cost: Int = 0,
}

fn Setting.new(problem: Problem) -> Setting {
  // The sets are padded, so that vectors can go through them 64 bundles at a time.
  no_lines = List.filled(problem.lines.all.size.round_up(64), u64(0))
  var setting = Setting {
    picks: problem.maskers.map(nearest_stop),
    hidden_by_curtain: List.filled(problem.maskers.size, no_lines),
    bare: no_lines,
    once: no_lines,
    twice: no_lines,
  }

  for curtain in 0..problem.maskers.size { setting.find_hidden(problem, curtain) }
  setting.count_covers(problem)
  setting
}

// Returns the stop that takes the least sliding, of those that the curtain may take.
fn nearest_stop(masker: Masker) -> Size {
  nearest_in_each = masker.freedom.map(span => masker.stops.home().clamp(span.first, span.end - 1))
  nearest_in_each.min_by(stop => masker.stops.rank(stop)) else panic("every curtain has a stop")
}

fn Setting.hang(edit self, problem: Problem, curtain: Size, stop: Size) {
  if replace(edit @picks[curtain], stop) != stop { @find_hidden(problem, curtain) }
}

// Works out the lines that a curtain hides at its stop.
simd fn Setting.find_hidden(edit self, problem: Problem, curtain: Size) {
  (masker, stop) = (problem.maskers[curtain], @picks[curtain])
  edit hidden = @hidden_by_curtain[curtain]
  for bundle in 0..masker.can_hide.size { hidden[bundle] = masker.hidden_at(bundle, stop) }
}

simd fn Setting.count_covers(edit self, problem: Problem) {
  count = problem.lines.all.size
  edit bare = @bare[..count]
  edit once = @once[..count]
  edit twice = @twice[..count]
  bare.copy_from(problem.lines.all)
  once.fill(0)
  twice.fill(0)
  for padded in @hidden_by_curtain {
    for bundle, hidden in padded[..count] {
      twice[bundle] = (twice[bundle] & ~hidden) | (once[bundle] & hidden)
      once[bundle] = (once[bundle] & ~hidden) | (bare[bundle] & hidden)
      bare[bundle] &= ~hidden
    }
  }

  var spoiled = List.filled(problem.see_all_dancing.size, u64(0))
  @cost = 0
  for bundle, open in bare {
    if open == 0 { continue }
    block = problem.lines.bundles[bundle].block
    spoiled[block] |= open & problem.see_all_dancing[block]
    @cost += open.count_ones()
  }

  @cost += problem.seat_cost * spoiled.sum(seats => seats.count_ones())
}

// The lines of one bundle that are open.
data Exposed { bundle: Size, lines: u64 }

// Lists the lines that are open once these two curtains are taken down. They may be the same one.
simd fn Setting.expose(self, first: Size, second: Size) -> List<Exposed> {
  var exposed = List<Exposed>()
  exposed.reserve(256)
  by_both = if first == second { 0 } else { u64.max_value() }
  for from in 0..@bare.size by 64 {
    (bare, once, twice) = (@bare[from..][..64], @once[from..][..64], @twice[from..][..64])
    (a, b) = (@hidden_by_curtain[first][from..][..64], @hidden_by_curtain[second][from..][..64])
    var open = [u64(0); 64]
    for at in 0..64 {
      open[at] = bare[at] | (once[at] & (a[at] | b[at])) | (twice[at] & a[at] & b[at] & by_both)
    }

    each_bit(masks.bitmask_x64(at => open[at] != 0), at => {
      exposed.push(Exposed { bundle: from + at, lines: open[at] })
    })
  }

  exposed
}

simd fn hide(edit exposed: [Exposed], masker: Masker, stop: Size) {
  for edit open in exposed { open.lines &= ~masker.hidden_at(open.bundle, stop) }
}

data Move { stop: Size, cost: Int }

// Returns the best stop for a curtain, against the lines that are exposed.
simd fn Problem.best_move(self, curtain: Size, exposed: [Exposed]) -> Move {
  masker = @maskers[curtain]

  // How much more each stop takes off the cost than the one before it does.
  var savings = List.filled(masker.stops.count() + 1, 0)
  var cost = 0, from = 0
  while from < exposed.size {
    block = @lines.bundles[exposed[from].bundle].block
    var to = from + 1
    while to < exposed.size and @lines.bundles[exposed[to].bundle].block == block { to += 1 }
    cost += @add_block(masker, exposed[from..to], @see_all_dancing[block], edit savings)
    from = to
  }

  // Up to where the curtain hangs, a later stop is nearer, and after that an earlier one is.
  home = masker.stops.home()
  var left = Move { stop: 0, cost: Int.max_value() }, passed = 0
  var right = left
  for span in masker.freedom {
    cost -= savings[passed..span.first].sum()
    for stop in span.first..min(span.end, home) {
      cost -= savings[stop]
      if cost <= left.cost { left = Move { stop, cost } }
    }

    for stop in max(span.first, home)..span.end {
      cost -= savings[stop]
      if cost < right.cost { right = Move { stop, cost } }
    }

    passed = span.end
  }

  is_left = (left.cost, masker.stops.rank(left.stop)) < (right.cost, masker.stops.rank(right.stop))
  if is_left { left } else { right }
}

// Returns the cost of one block's exposed lines, and notes what each stop would take off it.
inline fn Problem.add_block(
  self,
  masker: Masker,
  exposed: [Exposed],
  see_all_dancing: u64,
  edit savings: [Int],
) -> Int {
  var line_count = 0, spoiled: u64 = 0, beyond_help: u64 = 0
  for open in exposed {
    can_hide = masker.can_hide[open.bundle]
    line_count += open.lines.count_ones()
    spoiled |= open.lines & see_all_dancing
    beyond_help |= open.lines & ~can_hide
    masker.each_span(open.bundle, open.lines & can_hide, (_, span) => {
      savings[span.first] += 1
      savings[span.end] -= 1
    })
  }

  // A seat is saved by the stops that hide all of its lines.
  each_bit(spoiled & ~beyond_help, seat => {
    var first = 0, end = savings.size
    for open in exposed {
      masker.each_span(open.bundle, open.lines & (u64(1) << seat), (_, span) => {
        (first, end) = (max(first, span.first), min(end, span.end))
      })
    }

    if first < end {
      savings[first] += @seat_cost
      savings[end] -= @seat_cost
    }
  })

  line_count + @seat_cost * spoiled.count_ones()
}
