// Chooses where each curtain should hang. The dancing comes first, which leaves each curtain some
// of its stops, and the lamps then decide among those.
import parallel
import ./dancing { Opening, Promise }
import ./harm { takes_dancing }
import ./lamp_lines { Lines, Masker }
import ./masking
import ./scene { Curtain, Step, is_slid }
import ./sights { Sights }
import ./slides { Rail }
import ./views { Stage, keeps_dancing }

// Returns the scene's curtains, in the same order, at their suggested positions.
pub fn suggest(sights: Sights, step: Step) -> List<Curtain> {
  claim result.size == sights.scene.curtains.size
  claim every at, curtain in result {
    track = sights.scene.curtains[at].track
    is_slid(curtain, sights.scene.curtains[at])
      and track.left <= curtain.corner.x <= track.right
      and track.left <= curtain.opposite.x <= track.right
  }

  claim keeps_dancing(
    sights.scene.seats,
    Stage.of(sights.scene, sights.scene.curtains),
    Stage.of(sights.scene, result),
  )

  as_hung = sights.scene.curtains[..]
  chosen = choose(sights, step)
  suggested = List.filled_by(as_hung.size, at => as_hung[at].at_stop(step, chosen[at]))

  // The search isn't proved, so its answer is put to a check that is.
  if takes_dancing(sights, suggested) { panic("the search took a point from a seat that sees it") }
  suggested
}

// Returns a stop for each curtain.
fn choose(sights: Sights, step: Step) -> List<Size> {
  lines = Lines.of(sights)
  var opening = Opening(sights, step)
  loop {
    stops = hide_lamps(sights, step, lines, opening.promise(sights))

    // A curtain that moved for a lamp may have left another as the only one in front of a dancer.
    // Each round promises more dancing than the last, so they come to an end.
    if not opening.widen_from(sights, stops) { return stops }
  }
}

fn hide_lamps(sights: Sights, step: Step, lines: Lines, promise: Promise) -> List<Size> {
  scene = sights.scene
  maskers = parallel.filled_by(scene.curtains.size, at => {
    Masker.of(Rail(scene.curtains[at], step), promise.freedoms[at], lines, sights, scene.lamps)
  })

  masking.best_stops(maskers, lines, promise.see_all_dancing)
}
