// What the whole house sees all evening past some of the curtains. The prospects for a few curtains
// each can be put together, so moving one pair doesn't mean looking past all the others again.
import ./scene { Curtain }
import ./shadows { Scenery }
import ./sights { Sights, see_all_evening }

// Each of these is a set of seats. `seats_by_lamp` has a lamp once for each act that it's in.
pub type Prospect { see_all_dancing: List<u64>, seats_by_lamp: List<List<u64>> }

pub fn Prospect.past(acts: [Sights], curtains: [Curtain]) -> Prospect {
  scenery = Scenery.of(curtains)
  see_all_dancing = see_all_evening(acts, scenery)
  Prospect { see_all_dancing, seats_by_lamp: acts.flat_map(sights => sights.lamps_past(scenery)) }
}

// Returns the prospect past the curtains of both.
pub fn Prospect.joined(take self, other: Prospect) -> Prospect {
  keep(edit @see_all_dancing, other.see_all_dancing)
  for lamp, seats in other.seats_by_lamp { keep(edit @seats_by_lamp[lamp], seats) }
  self
}

pub fn Prospect.count_clear_seats(self) -> Int {
  var clear = copy @see_all_dancing
  for seats in @seats_by_lamp {
    for block, see_lamp in seats { clear[block] &= ~see_lamp }
  }

  clear.sum(seats => seats.count_ones())
}

fn keep(edit set: [u64], other: [u64]) {
  for block, seats in other { set[block] &= seats }
}
