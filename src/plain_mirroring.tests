// Evening up the pairs, done plainly, as README.md describes it. The fast version has to agree.
import ./ballet { Ballet }
import ./geometry { Place }
import ./plain_obstacles { can_slide }
import ./scene { Curtain, Scene }
import ./views { View, plain_survey }

pub fn even_up(ballet: Ballet, chosen: [Curtain]) -> List<Curtain> {
  as_hung = ballet.whole.curtains[..]
  var setting = copy chosen, taken = Set<Size>()
  for first, curtain in as_hung {
    if taken.has(first) { continue }
    second = List<Size>
        .filled_by(as_hung.size, at => at)
        .find_where(at => at != first and not taken.has(at) and are_a_pair(curtain, as_hung[at]))
      else continue
    taken.extend([first, second])

    (left, right) = if right_edge(curtain) <= 0 { (first, second) } else { (second, first) }
    ways = [(left, right), (right, left)]
      .filter_map(((mover, partner)) => mirroring(setting, mover, partner))
      .filter(way => is_safe(ballet, way))
    if ways.min_by(way => (-clear_seats(ballet, way), left_edge(way[left]))) is some(best) {
      setting = best
    }
  }

  setting
}

fn left_edge(curtain: Curtain) -> Int { min(curtain.corner.x, curtain.opposite.x) }

fn right_edge(curtain: Curtain) -> Int { max(curtain.corner.x, curtain.opposite.x) }

fn corners(curtain: Curtain, x_sign: Int) -> List<(Int, Int, Int)> {
  ends = [curtain.corner, curtain.opposite]
  ends.flat_map(end => ends.map(level => (x_sign * end.x, Int(end.y), Int(level.z)))).sorted()
}

fn are_a_pair(a: Curtain, b: Curtain) -> Bool {
  corners(a, 1) == corners(b, -1) and not (left_edge(a) < 0 < right_edge(a))
}

// Returns none if the mirrored place is off the track.
fn mirroring(setting: [Curtain], mover: Size, partner: Size) -> List<Curtain>? {
  own = setting[mover]
  by = -right_edge(setting[partner]) - left_edge(own)
  var way = copy setting
  way[mover] = try Curtain.hang(
    own.name,
    Place { ..own.corner, x: own.corner.x + by },
    Place { ..own.opposite, x: own.opposite.x + by },
    own.track,
  )

  way
}

fn views_with(act: Scene, curtains: [Curtain]) -> List<View> {
  plain_survey(Scene { ..act, curtains: copy curtains })
}

// Returns true if the crew can reach this setting, and it takes no point that's seen now.
pub fn is_safe(ballet: Ballet, setting: [Curtain]) -> Bool {
  for act in ballet.acts {
    for at, moved in setting {
      if not can_slide(act, act.curtains[at], moved) { return false }
    }

    before = plain_survey(act)
    for seat, view in views_with(act, setting) {
      if view.blocked.any(lost => not before[seat].blocked.any(had => had.point == lost.point)) {
        return false
      }
    }
  }

  true
}

fn clear_seats(ballet: Ballet, setting: [Curtain]) -> Int {
  by_act = ballet.acts.map(act => views_with(act, setting))
  List<Size>
    .filled_by(ballet.whole.seats.size, seat => seat)
    .count(seat => by_act.all(views => views[seat].verdict() == :clear))
}
