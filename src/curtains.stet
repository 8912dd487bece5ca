// Chooses where each curtain should hang. The dancing comes first, which leaves each curtain some
// of its stops, and the lamps then decide among those.
import parallel
import ./dancing
import ./masking
import ./scene { Curtain, Scene, Step, Target, is_slid }
import ./shadows { Cover, Scenery }
import ./sights { Sights }

// Returns the scene's curtains, in the same order, at their suggested positions.
pub fn suggest(scene: Scene, step: Step) -> List<Curtain> {
  claim result.size == scene.curtains.size
  claim every at, curtain in result {
    track = scene.curtains[at].track
    is_slid(curtain, scene.curtains[at])
      and track.left <= curtain.corner.x <= track.right
      and track.left <= curtain.opposite.x <= track.right
  }

  chosen = choose(scene, step)
  List.filled_by(scene.curtains.size, at => scene.curtains[at].at_stop(step, chosen[at]))
}

// Returns a stop for each curtain.
fn choose(scene: Scene, step: Step) -> List<Size> {
  sights = Sights(scene)
  promise = dancing.promise(sights, scene.curtains, step)
  options = List.filled_by(scene.curtains.size, at => {
    curtain = scene.curtains[at]
    stops = curtain.stops(step)
    free = promise.freedoms[at].flat_map(
      span => List<Size>.filled_by(span.end - span.first, n => span.first + n)
    )
    parallel.map(free.sorted_by(stop => stops.rank(stop)), stop => masking.Option {
      stop,
      travel: stops.slide(stop).abs(),
      hides: lamps_hidden(sights, curtain.at_stop(step, stop), scene.lamps),
    })
  })

  // allow(slow-guard): it looks at each curtain once in a run.
  masking.best_stops(options, sights.seats_by_lamp, promise.see_all_dancing)
}

fn lamps_hidden(sights: Sights, curtain: Curtain, lamps: [Target]) -> List<masking.Hidden> {
  alone = Scenery([curtain.panel()])
  var hidden = List<masking.Hidden>()
  for lamp, among in sights.seats_by_lamp {
    var open = copy among, covers = List<Cover>()
    alone.cast(lamps[lamp].place, sights.house, edit open, edit covers)
    if covers.is_empty() { continue }
    hidden.push(masking.Hidden {
      lamp,
      seats: List.filled_by(open.size, at => among[at] & ~open[at]),
    })
  }

  hidden
}
