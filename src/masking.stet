// Picks one stop for each curtain, so that between them they hide the lamps. That's a set cover,
// with too many combinations to try, so this improves one choice until it can't.
//
// A choice is judged first by the seats that it spoils, which see all the dancing and would be
// clear but for a lamp. Then it's judged by the lines that it leaves open, and then by the sliding.
import masks
import ./cloud { block_size, each_bit }
import ./lamp_lines { Lines, Masker }

// Returns a stop for each curtain. The result is at least as good as the nearest stop that each may
// take, and no change to one curtain improves it.
pub fn best_stops(maskers: [Masker], lines: Lines, see_all_dancing: [u64]) -> List<Size> {
  seat_cost = lines.all.size * block_size + 1
  problem = Problem { maskers, lines, see_all_dancing, seat_cost }
  var setting = Setting(problem), scratch = Scratch {}

  // Two curtains are taken down together, since one may have to take over a lamp before the other
  // is free to leave it. If `first` and `second` are the same, that one moves alone. The pairs are
  // tried in rotation, until each has failed since the last improvement.
  pairs = maskers.size * maskers.size
  var alone = List<Move?>.filled(maskers.size, none), pair = 0, failures = 0
  while failures < pairs {
    (first, second) = (pair / maskers.size, pair % maskers.size)
    var first_stop = setting.picks[first]
    if first != second {
      setting.expose(first, second, edit scratch.exposed)
      first_stop = problem.best_move(first, edit scratch).stop
    }

    // Most often the first goes back where it was, which leaves the second to move alone.
    move = if first_stop == setting.picks[first] {
      if alone[second] is none {
        setting.expose(second, second, edit scratch.exposed)
        alone[second] = problem.best_move(second, edit scratch)
      }

      alone[second] else panic("it was just worked out")
    } else {
      hide(edit scratch.exposed, maskers[first], first_stop)
      problem.best_move(second, edit scratch)
    }

    travel = problem.travel(first, first_stop) + problem.travel(second, move.stop)
    travel_now =
      problem.travel(first, setting.picks[first]) + problem.travel(second, setting.picks[second])
    failures += 1
    if (move.cost, travel) < (setting.cost, travel_now) {
      setting.hang(problem, first, first_stop)
      setting.hang(problem, second, move.stop)
      setting.count_covers(problem)
      alone.fill(none)
      failures = 0
    }

    pair = (pair + 1) % pairs
  }

  setting.picks
}

// An open line costs 1, and a spoiled seat costs `seat_cost`, which is more than all the lines.
type Problem { maskers: [Masker], lines: read Lines, see_all_dancing: [u64], seat_cost: Int }

fn Problem.travel(self, curtain: Size, stop: Size) -> Int {
  @maskers[curtain].stops.slide(stop).abs()
}

// A stop for each curtain, and the lines that are then hidden by no curtain, by one and by two.
type Setting {
  picks: List<Size>,
  hidden_by_curtain: List<List<u64>>,
  bare: List<u64>,
  once: List<u64>,
  twice: List<u64>,
  cost: Int = 0,
}

fn Setting.new(problem: Problem) -> Setting {
  // The sets are padded, so that vectors can go through them 64 bundles at a time.
  no_lines = List.filled(problem.lines.all.size.round_up(64), u64(0))
  var setting = Setting {
    picks: problem.maskers.map(masker => masker.stops.count()),
    hidden_by_curtain: List.filled(problem.maskers.size, no_lines),
    bare: no_lines,
    once: no_lines,
    twice: no_lines,
  }

  for curtain, masker in problem.maskers {
    nearest = masker.freedom
      .map(span => masker.stops.home().clamp(span.first, span.end - 1))
      .min_by(stop => masker.stops.rank(stop))
    setting.hang(problem, curtain, nearest else panic("every curtain has a stop"))
  }

  setting.count_covers(problem)
  setting
}

simd fn Setting.hang(edit self, problem: Problem, curtain: Size, stop: Size) {
  if replace(edit @picks[curtain], stop) == stop { return }
  masker = problem.maskers[curtain]
  edit hidden = @hidden_by_curtain[curtain]
  for bundle in 0..masker.can_hide.size { hidden[bundle] = masker.hidden_at(bundle, stop) }
}

simd fn Setting.count_covers(edit self, problem: Problem) {
  count = problem.lines.all.size
  edit bare = @bare[..count]
  edit once = @once[..count]
  edit twice = @twice[..count]
  bare.copy_from(problem.lines.all)
  once.fill(0)
  twice.fill(0)
  for padded in @hidden_by_curtain {
    for bundle, hidden in padded[..count] {
      twice[bundle] = (twice[bundle] & ~hidden) | (once[bundle] & hidden)
      once[bundle] = (once[bundle] & ~hidden) | (bare[bundle] & hidden)
      bare[bundle] &= ~hidden
    }
  }

  var spoiled = List.filled(problem.see_all_dancing.size, u64(0))
  @cost = 0
  for bundle, open in bare {
    if open == 0 { continue }
    block = problem.lines.bundles[bundle].block
    spoiled[block] |= open & problem.see_all_dancing[block]
    @cost += open.count_ones()
  }

  @cost += problem.seat_cost * spoiled.sum(seats => seats.count_ones())
}

// The lines of one bundle that are open.
data Exposed { bundle: Size, lines: u64 }

// Lists the lines that are open once these two curtains are taken down. They may be the same one.
simd fn Setting.expose(self, first: Size, second: Size, edit exposed: List<Exposed>) {
  exposed.clear()
  by_both = if first == second { 0 } else { u64.max_value() }
  for from in 0..@bare.size by 64 {
    (bare, once, twice) = (@bare[from..][..64], @once[from..][..64], @twice[from..][..64])
    (a, b) = (@hidden_by_curtain[first][from..][..64], @hidden_by_curtain[second][from..][..64])
    var open = [u64(0); 64]
    for at in 0..64 {
      open[at] = bare[at] | (once[at] & (a[at] | b[at])) | (twice[at] & a[at] & b[at] & by_both)
    }

    each_bit(masks.bitmask_x64(at => open[at] != 0), at => {
      exposed.push(Exposed { bundle: from + at, lines: open[at] })
    })
  }
}

simd fn hide(edit exposed: [Exposed], masker: Masker, stop: Size) {
  for edit open in exposed { open.lines &= ~masker.hidden_at(open.bundle, stop) }
}

// `savings` has how much more each stop takes off the cost than the one before it.
type Scratch { exposed: List<Exposed> = [], savings: List<Int> = [] }

data Move { stop: Size, cost: Int }

// Returns the best stop for a curtain, against the lines that are exposed.
simd fn Problem.best_move(self, curtain: Size, edit scratch: Scratch) -> Move {
  masker = @maskers[curtain]
  scratch.savings.clear()
  scratch.savings.grow_by(masker.stops.count() + 1, 0)
  exposed = scratch.exposed[..]
  var cost = 0, from = 0
  while from < exposed.size {
    block = @lines.bundles[exposed[from].bundle].block
    var to = from + 1
    while to < exposed.size and @lines.bundles[exposed[to].bundle].block == block { to += 1 }
    cost += @add_block(masker, exposed[from..to], @see_all_dancing[block], edit scratch.savings)
    from = to
  }

  var best = Move { stop: 0, cost: Int.max_value() }, passed = 0
  home = masker.stops.home()
  for span in masker.freedom {
    for saving in scratch.savings[passed..span.first] { cost -= saving }
    for stop in span.first..span.end {
      cost -= scratch.savings[stop]
      if cost < best.cost
          or (cost == best.cost
            and (stop <= home or masker.stops.rank(stop) < masker.stops.rank(best.stop))) {
        best = Move { stop, cost }
      }
    }

    passed = span.end
  }

  best
}

// Returns the cost of one block's exposed lines, and notes what each stop would take off it.
inline fn Problem.add_block(
  self,
  masker: Masker,
  exposed: [Exposed],
  see_all_dancing: u64,
  edit savings: [Int],
) -> Int {
  var line_count = 0, spoiled: u64 = 0, beyond_help: u64 = 0
  for open in exposed {
    can_hide = masker.can_hide[open.bundle]
    line_count += open.lines.count_ones()
    spoiled |= open.lines & see_all_dancing
    beyond_help |= open.lines & ~can_hide
    if open.lines & can_hide == 0 { continue }
    hiding = masker.hiding(open.bundle)
    each_bit(open.lines & can_hide, lane => {
      savings[hiding.first[lane]] += 1
      savings[hiding.end[lane]] -= 1
    })
  }

  // A seat is saved by the stops that hide all of its lines.
  each_bit(spoiled & ~beyond_help, lane => {
    var first = 0, end = savings.size
    for open in exposed {
      if (open.lines >> lane) & 1 == 0 { continue }
      span = masker.hiding(open.bundle).at(lane)
      (first, end) = (max(first, span.first), min(end, span.end))
    }

    if first < end {
      savings[first] += @seat_cost
      savings[end] -= @seat_cost
    }
  })

  line_count + @seat_cost * spoiled.count_ones()
}
