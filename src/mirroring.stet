// Evens up each pair of legs, by having one mirror the place that the search chose for the other.
import ./ballet { Ballet }
import ./dancing
import ./geometry { Panel }
import ./obstacle_rule { gets_past_all, is_way_clear }
import ./obstacles { obstacles_in, slid_in_reach }
import ./pairs { Pair, are_mirror_images, pairs_in }
import ./prospects { Prospect }
import ./scene { Curtain, is_slid }
import ./sights { Sights }

// One way to even a pair: the curtain `mover` goes to `place`, and its partner stays.
data Way { mover: Size, partner: Size, place: Curtain }

spec fn are_slid(setting: [Curtain], as_hung: [Curtain]) -> Bool {
  setting.size == as_hung.size and every at, curtain in setting { is_slid(curtain, as_hung[at]) }
}

// Says that the crew can slide the mover to its place, and that this mirrors its partner's.
spec fn Way.is_sound(self, as_hung: [Curtain], chosen: [Curtain], obstacles: [Panel]) -> Bool {
  as_hung.get(@mover) is some(hung)
    and is_slid(@place, hung)
    and gets_past_all(hung, obstacles, @place.corner.x - hung.corner.x)
    and mirrors_partner(@place, @mover, @partner, as_hung, chosen)
}

spec fn mirrors_partner(
  place: Curtain,
  mover: Size,
  partner: Size,
  as_hung: [Curtain],
  chosen: [Curtain],
) -> Bool {
  (Pair { left: mover, right: partner }.is_in(as_hung)
      or Pair { left: partner, right: mover }.is_in(as_hung))
    and chosen.get(partner) is some(other)
    and are_mirror_images(place, other)
}

// Returns the setting that the search chose, with each pair evened in turn. A way is only taken if
// the crew can reach it, and it hides no dancing that's seen now. So a pair may stay uneven.
pub fn even_up(ballet: Ballet, acts: [Sights], chosen: [Curtain]) -> List<Curtain> {
  spec whole = ballet.whole

  proved require are_slid(chosen, whole.curtains)

  claim are_slid(result, whole.curtains)
  claim every at, curtain in result {
    curtain == chosen[at]
      or (is_way_clear(whole, whole.curtains[at], curtain.corner.x - whole.curtains[at].corner.x)
        and any partner in 0..chosen.size {
          mirrors_partner(curtain, at, partner, whole.curtains, chosen)
        })
  }

  as_hung = ballet.whole.curtains[..]
  obstacles = obstacles_in(ballet.whole)
  in_reach = pairs_in(as_hung).flat_map(pair => ways_in_reach(as_hung, chosen, obstacles, pair))
  best = best_for_each_pair(acts, chosen, harmless(acts, in_reach))
  prove every way in best { way.is_sound(as_hung, chosen, obstacles) }

  var setting = copy chosen
  for way in best { setting[way.mover] = way.place }

  setting
}

// The way that's farther toward the wings comes first. A pair that's even already has none.
fn ways_in_reach(
  as_hung: [Curtain],
  chosen: [Curtain],
  obstacles: [Panel],
  pair: Pair,
) -> List<Way> {
  proved require are_slid(chosen, as_hung), pair.is_in(as_hung)
  claim every way in result { way.is_sound(as_hung, chosen, obstacles) }

  (left, right) = (pair.left, pair.right)
  left_inward = chosen[left].slide_from(as_hung[left])
  right_inward = -chosen[right].slide_from(as_hung[right])
  if left_inward == right_inward { return [] }

  (outer, inner) = if left_inward < right_inward { (left, right) } else { (right, left) }
  [(inner, outer), (outer, inner)].filter_map(((mover, partner)) => {
    slide = -chosen[partner].slide_from(as_hung[partner])
    Way { mover, partner, place: try slid_in_reach(as_hung[mover], slide, obstacles) }
  })
}

// Whether a curtain takes a point that's seen now doesn't depend on where the others end up.
fn harmless(acts: [Sights], ways: [Way]) -> List<Way> {
  claim every way in result { ways.has(way) }

  var kept = List<Way>()
  for at, is_harmless in dancing.are_harmless(acts, ways.map(way => way.place)) {
    if is_harmless { kept.push(ways[at]) }
  }

  kept
}

// Takes the pairs in turn, and returns the first of each one's ways that leaves the most seats
// clear.
fn best_for_each_pair(acts: [Sights], chosen: [Curtain], ways: [Way]) -> List<Way> {
  claim every way in result { ways.has(way) }

  turns = ways.chunks_by(way => min(way.mover, way.partner)).list()
  if turns.all(own => own.size == 1) { return copy ways }

  // For each turn, from the last, the prospect past the curtains that stay and the later pairs.
  staying =
    List<Size>.filled_by(chosen.size, at => at).filter(at => not ways.any(way => way.mover == at))
  var later: List<Prospect> = [Prospect.past(acts, staying.map(at => chosen[at]))]
  for own in reverse turns[1..] {
    waiting = Prospect.past(acts, [chosen[own[0].mover], chosen[own[0].partner]])
    later.push(waiting.joined(later[later.size - 1]))
  }

  var best = List<Way>(), earlier = Prospect.past(acts, [])
  for own in turns {
    others = (later.pop() else panic("each turn has one")).joined(earlier)
    tried = own.map(way => Prospect.past(acts, [way.place, chosen[way.partner]]))
    winner = tried.find_min_by(pair => -pair.joined(others).count_clear_seats())
      else panic("each turn has a way")
    earlier = earlier.joined(tried[winner])
    best.push(own[winner])
  }

  best
}
