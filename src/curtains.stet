// Chooses where each curtain should hang, among the stops that the crew can slide it to. The
// dancing comes first, which leaves each curtain some of those, and the lamps then decide among
// them.
import parallel
import ./dancing { Opening, Promise }
import ./harm { takes_dancing }
import ./lamp_lines { Lines, Masker }
import ./masking
import ./obstacles { is_way_clear, obstacles_in, stops_in_reach }
import ./scene { Curtain, Step, is_slid }
import ./sights { Sights }
import ./slides { Rail }
import ./views { Stage, keeps_dancing }

// Returns the scene's curtains, in the same order, at their suggested positions.
pub fn suggest(sights: Sights, step: Step) -> List<Curtain> {
  claim result.size == sights.scene.curtains.size
  claim every at, curtain in result {
    track = sights.scene.curtains[at].track
    is_slid(curtain, sights.scene.curtains[at])
      and track.left <= curtain.corner.x <= track.right
      and track.left <= curtain.opposite.x <= track.right
      and is_way_clear(
        sights.scene,
        sights.scene.curtains[at],
        curtain.corner.x - sights.scene.curtains[at].corner.x,
      )
  }

  claim keeps_dancing(
    sights.scene.seats,
    Stage.of(sights.scene, sights.scene.curtains),
    Stage.of(sights.scene, result),
  )

  as_hung = sights.scene.curtains[..]
  obstacles = obstacles_in(sights.scene)
  stops = parallel.map(as_hung, curtain => stops_in_reach(curtain, step, obstacles))
  chosen = choose(sights, List.filled_by(as_hung.size, at => Rail(as_hung[at], stops[at])))
  suggested = List.filled_by(as_hung.size, at => as_hung[at].at_stop(stops[at], chosen[at]))

  // The search isn't proved, so its answer is put to a check that is.
  if takes_dancing(sights, suggested) { panic("the search took a point from a seat that sees it") }
  suggested
}

// Returns a stop for each curtain.
fn choose(sights: Sights, rails: [Rail]) -> List<Size> {
  lines = Lines.of(sights)
  var opening = Opening(sights, rails)
  loop {
    stops = hide_lamps(sights, rails, lines, opening.promise(sights))

    // A curtain that moved for a lamp may have left another as the only one in front of a dancer.
    // Each round promises more dancing than the last, so they come to an end.
    if not opening.widen_from(sights, stops) { return stops }
  }
}

fn hide_lamps(sights: Sights, rails: [Rail], lines: Lines, promise: Promise) -> List<Size> {
  maskers = parallel.filled_by(rails.size, at => {
    Masker.of(rails[at], promise.freedoms[at], lines, sights, sights.scene.lamps)
  })

  masking.best_stops(maskers, lines, promise.see_all_dancing)
}
