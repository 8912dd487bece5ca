// Chooses where each curtain should hang. The dancing comes first, which leaves each curtain some
// of its stops, and the lamps then decide among those.
import parallel
import ./dancing
import ./lamp_lines { Lines, Masker }
import ./masking
import ./scene { Curtain, Scene, Step, is_slid }
import ./sights { Sights }
import ./slides { Rail }

// Returns the scene's curtains, in the same order, at their suggested positions.
pub fn suggest(scene: Scene, step: Step) -> List<Curtain> {
  claim result.size == scene.curtains.size
  claim every at, curtain in result {
    track = scene.curtains[at].track
    is_slid(curtain, scene.curtains[at])
      and track.left <= curtain.corner.x <= track.right
      and track.left <= curtain.opposite.x <= track.right
  }

  chosen = choose(scene, step)
  List.filled_by(scene.curtains.size, at => scene.curtains[at].at_stop(step, chosen[at]))
}

// Returns a stop for each curtain.
fn choose(scene: Scene, step: Step) -> List<Size> {
  sights = Sights(scene)
  promise = dancing.promise(sights, scene.curtains, step)
  lines = Lines.of(sights)
  maskers = parallel.filled_by(scene.curtains.size, at => {
    Masker.of(Rail(scene.curtains[at], step), promise.freedoms[at], lines, sights, scene.lamps)
  })

  masking.best_stops(maskers, lines, promise.see_all_dancing)
}
