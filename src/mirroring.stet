// Evens up each pair of legs, by having one mirror the place that the search chose for the other.
import ./ballet { Ballet }
import ./evening { Tally }
import ./geometry { Panel }
import ./harm { takes_dancing }
import ./obstacles { obstacles_in, slid_in_reach }
import ./pairs { Pair, pairs_in }
import ./scene { Curtain }
import ./sights { Sights }
import ./survey

// Returns the ballet's curtains with each pair evened in turn, starting from the search's setting.
pub fn even_up(ballet: Ballet, acts: [Sights], take setting: List<Curtain>) -> List<Curtain> {
  obstacles = obstacles_in(ballet.whole)
  for pair in pairs_in(ballet.whole.curtains) {
    setting = even_pair(ballet, acts, obstacles, pair, setting)
  }

  setting
}

// A way that isn't safe is never taken, so a pair with no safe way stays as it is.
fn even_pair(
  ballet: Ballet,
  acts: [Sights],
  obstacles: [Panel],
  pair: Pair,
  take setting: List<Curtain>,
) -> List<Curtain> {
  as_hung = ballet.whole.curtains[..]
  left_inward = setting[pair.left].corner.x - as_hung[pair.left].corner.x
  right_inward = as_hung[pair.right].corner.x - setting[pair.right].corner.x
  if left_inward == right_inward { return setting }

  (outer, inner) = if left_inward < right_inward {
    (pair.left, pair.right)
  } else {
    (pair.right, pair.left)
  }

  opened = mirror(ballet, acts, obstacles, setting, inner, outer)
  closed = mirror(ballet, acts, obstacles, setting, outer, inner)
  if opened is some(wide) and closed is some(narrow) {
    return if clear_seats(acts, narrow) > clear_seats(acts, wide) { narrow } else { wide }
  }

  opened else closed else setting
}

// Returns the setting with one curtain mirroring its partner's place. That's none if the crew can't
// slide it there, or if it would take a point from a seat that sees it as the curtains hang.
fn mirror(
  ballet: Ballet,
  acts: [Sights],
  obstacles: [Panel],
  setting: [Curtain],
  mover: Size,
  partner: Size,
) -> List<Curtain>? {
  as_hung = ballet.whole.curtains[..]
  slide = as_hung[partner].corner.x - setting[partner].corner.x
  moved = try slid_in_reach(as_hung[mover], slide, obstacles)

  // The others take nothing where they are, so only this one has to be checked.
  if acts.any(sights => takes_dancing(sights, [moved])) { return none }

  var mirrored = copy setting
  mirrored[mover] = moved
  mirrored
}

fn clear_seats(acts: [Sights], setting: [Curtain]) -> Int {
  Tally.of(acts.map(sights => survey.verdicts(sights, setting))).evening.of(:clear)
}
