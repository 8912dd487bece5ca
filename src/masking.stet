// Picks one option for each curtain, so that between them they hide the lamps. That's a set cover,
// with too many combinations to try, so this improves one choice until it can't. A set of seats is
// a list of bit masks.

// The seats from which a curtain hides one lamp.
pub data Hidden { lamp: Size, seats: List<u64> }

// One place where a curtain may hang, and how far that is from where it hangs now.
pub data Option { stop: Size, travel: Int, hides: List<Hidden> }

// Lower is better, and an earlier field counts before any later one.
data Score {
  spoiled_seats: Int,  // These see all the dancing, and would be clear but for a lamp.
  lamp_lines: Int,     // Each lamp counts once for each seat that sees it.
  travel: Int,
}

Score is Ordered

// What's left once some of the curtains have been placed.
type Exposure { seats_by_lamp: List<List<u64>>, travel: Int = 0 }

fn Exposure.add(edit self, option: Option) {
  @travel += option.travel
  for hidden in option.hides {
    edit seats = @seats_by_lamp[hidden.lamp]
    for block, mask in hidden.seats { seats[block] &= ~mask }
  }
}

// Returns the score once this option has been added too. Its lamps have to be in order.
simd fn Exposure.score_with(self, option: Option, see_all_dancing: [u64]) -> Score {
  nobody = List.filled(see_all_dancing.size, u64(0))
  var see_a_lamp = copy nobody, lamp_lines = 0, next = 0
  for lamp, seats in @seats_by_lamp {
    is_hidden = next < option.hides.size and option.hides[next].lamp == lamp
    hidden = if is_hidden { option.hides[next].seats[..] } else { nobody[..] }
    next += Int(is_hidden)
    for block in 0..seats.size {
      left = seats[block] & ~hidden[block]
      see_a_lamp[block] |= left
      lamp_lines += left.count_ones()
    }
  }

  var spoiled_seats = 0
  for block, mask in see_a_lamp {
    spoiled_seats += (mask & see_all_dancing[block]).count_ones()
  }

  Score { spoiled_seats, lamp_lines, travel: @travel + option.travel }
}

// Returns the `stop` of the option that's picked for each curtain. `open_lamps` has the seats that
// would see each lamp with no curtains. The result is at least as good as each one's first option,
// and no change to one curtain improves it.
pub fn best_stops(
  options: [List<Option>],
  open_lamps: [List<u64>],
  see_all_dancing: [u64],
) -> List<Size> {
  require options.all(own => not own.is_empty())

  var picks = List<Size>.filled(options.size, 0), is_improving = true
  while is_improving {
    is_improving = false

    // Two curtains are taken down together, since one may have to take over a lamp before the
    // other is free to leave it. If `first` and `second` are the same, that one moves alone.
    for first in 0..options.size {
      for second in 0..options.size {
        var others = Exposure { seats_by_lamp: open_lamps }
        for curtain, pick in picks {
          if curtain != first and curtain != second { others.add(options[curtain][pick]) }
        }

        var as_picked = copy others, first_pick = picks[first]
        if first != second {
          as_picked.add(options[first][first_pick])
          first_pick = best_pick(others, options[first], see_all_dancing)
          others.add(options[first][first_pick])
        }

        second_pick = best_pick(others, options[second], see_all_dancing)
        before = as_picked.score_with(options[second][picks[second]], see_all_dancing)
        if others.score_with(options[second][second_pick], see_all_dancing) < before {
          picks[first] = first_pick
          picks[second] = second_pick
          is_improving = true
        }
      }
    }
  }

  List.filled_by(picks.size, curtain => options[curtain][picks[curtain]].stop)
}

fn best_pick(exposure: Exposure, options: [Option], see_all_dancing: [u64]) -> Size {
  options.find_min_by(option => exposure.score_with(option, see_all_dancing))
    else panic("every curtain has an option")
}
