// Chooses where each curtain should hang for the whole evening, among the stops that the crew can
// slide it to. The dancing comes first, which leaves each curtain some of those, and the lamps then
// decide among them.
import parallel
import ./ballet { Ballet }
import ./cloud { Cloud }
import ./dancing { Opening, Promise }
import ./harm { takes_dancing }
import ./lamp_lines { Lines, Masker }
import ./masking
import ./mirroring { even_up }
import ./obstacle_rule { is_way_clear }
import ./obstacles { obstacles_in, stops_in_reach }
import ./scene { Curtain, Step, is_slid }
import ./sights { Sights }
import ./slides { Rail }
import ./views { Stage, keeps_dancing }

// Says that these are what can be seen in each of the ballet's acts.
pub spec fn are_sights_of(acts: [Sights], ballet: Ballet) -> Bool {
  acts.size == ballet.acts.size and every at, sights in acts { sights.scene == ballet.acts[at] }
}

// Says that each curtain has only slid along its track, with nothing of any act in its way, and
// that no seat has lost a point by it in any act.
pub spec fn are_safe_for(curtains: [Curtain], ballet: Ballet) -> Bool {
  whole = ballet.whole
  curtains.size == whole.curtains.size
    and (every at, curtain in curtains {
      track = whole.curtains[at].track
      is_slid(curtain, whole.curtains[at])
        and track.left <= curtain.corner.x <= track.right
        and track.left <= curtain.opposite.x <= track.right
        and is_way_clear(whole, whole.curtains[at], curtain.corner.x - whole.curtains[at].corner.x)
    })
    and every act in ballet.acts {
      keeps_dancing(act.seats, Stage.of(act, act.curtains), Stage.of(act, curtains))
    }
}

// Returns the ballet's curtains, in the same order, at their suggested positions. If `is_even`, the
// pairs are then evened up.
pub fn suggest(ballet: Ballet, acts: [Sights], step: Step, is_even: Bool = false) -> List<Curtain> {
  proved require are_sights_of(acts, ballet)
  claim are_safe_for(result, ballet)

  as_hung = ballet.whole.curtains[..]
  obstacles = obstacles_in(ballet.whole)
  stops = parallel.map(as_hung, curtain => stops_in_reach(curtain, step, obstacles))
  chosen = choose(acts, List.filled_by(as_hung.size, at => Rail(as_hung[at], stops[at])))
  found = List.filled_by(as_hung.size, at => as_hung[at].at_stop(stops[at], chosen[at]))
  suggested = if is_even { even_up(ballet, acts, found) } else { found }

  // The search isn't proved, so its answer is put to a check that is.
  if acts.any(sights => takes_dancing(sights, suggested)) {
    panic("the search took a point from a seat that sees it")
  }

  suggested
}

// Returns a stop for each curtain. The acts all have the same seats and curtains, so a seat has the
// same slot in each, and the first act's house stands for them all.
fn choose(acts: [Sights], rails: [Rail]) -> List<Size> {
  lines = Lines.of(acts)
  var opening = Opening(acts, rails)
  loop {
    stops = hide_lamps(acts[0].house, rails, lines, opening.promise(acts))

    // A curtain that moved for a lamp may have left another as the only one in front of a dancer.
    // Each round promises more dancing than the last, so they come to an end.
    if not opening.widen_from(acts, stops) { return stops }
  }
}

fn hide_lamps(house: Cloud, rails: [Rail], lines: Lines, promise: Promise) -> List<Size> {
  maskers = parallel.filled_by(rails.size, at => {
    Masker.of(rails[at], promise.freedoms[at], lines, house)
  })

  masking.best_stops(maskers, lines, promise.see_all_dancing)
}
