// Chooses where each curtain should hang. The dancing comes first, which leaves each curtain some
// of its stops, and the lamps then decide among those.
import parallel
import ./cloud { Cloud }
import ./geometry { Panel, Place }
import ./masking
import ./scene { Curtain, Scene, Step, Target, is_slid }
import ./shadows { Cover, Scenery }
import ./survey { house_of, seen_from }

// For each target, a set of seats.
type Lines = List<List<u64>>

// Returns the scene's curtains, in the same order, at their suggested positions.
pub fn suggest(scene: Scene, step: Step) -> List<Curtain> {
  claim result.size == scene.curtains.size
  claim every at, curtain in result {
    track = scene.curtains[at].track
    is_slid(curtain, scene.curtains[at])
      and track.left <= curtain.corner.x <= track.right
      and track.left <= curtain.opposite.x <= track.right
  }

  ranked = scene.curtains.map(curtain => {
    stops = curtain.stops(step)
    List<Size>.filled_by(stops.count(), stop => stop).sorted_by(stop => stops.rank(stop))
  })

  positions = List.filled_by(
    ranked.size,
    at => ranked[at].map(stop => scene.curtains[at].at_stop(step, stop)),
  )
  chosen = choose(scene, positions)
  List.filled_by(ranked.size, at => scene.curtains[at].at_stop(step, ranked[at][chosen[at]]))
}

// Returns a position in each curtain's list of stops.
fn choose(scene: Scene, stops: [List<Curtain>]) -> List<Size> {
  house = house_of(scene)
  fixtures = scene.fixtures.map(fixture => fixture.panel)
  promised = best_dancing(scene, house, fixtures, stops)
  open_lamps = open_lines(house, fixtures, scene.lamps)

  options = stops.map(own => {
    found = parallel.filled_by(own.size, stop => {
      panel = own[stop].panel()
      if hides_any(house, panel, scene.points, promised) { return none }
      masking.Option {
        stop,
        travel: (own[stop].corner.x - own[0].corner.x).abs(),
        hides: lamps_hidden(house, panel, scene.lamps, open_lamps),
      }
    })

    found.filter_map(option => option)
  })

  var see_all_dancing = house.everything()
  for seats in promised {
    for block, mask in seats { see_all_dancing[block] &= mask }
  }

  // allow(slow-guard): it looks at each curtain once in a run.
  masking.best_stops(options, open_lamps, see_all_dancing)
}

// Returns the lines to the dancing that are open once each curtain hides as few as it can, without
// hiding any that's open now.
fn best_dancing(scene: Scene, house: Cloud, fixtures: [Panel], stops: [List<Curtain>]) -> Lines {
  possible = open_lines(house, fixtures, scene.points)
  open_now = open_lines(house, scene.panels(), scene.points)
  least_in_the_way = parallel.map(stops, own => {
    var best = own[0].panel()
    var fewest = count_hidden(house, best, scene.points, possible)
    for stop in own[1..] {
      if fewest == 0 { break }
      panel = stop.panel()
      if hides_any(house, panel, scene.points, open_now) { continue }
      count = count_hidden(house, panel, scene.points, possible)
      if count < fewest { (best, fewest) = (panel, count) }
    }

    best
  })

  open_lines(house, fixtures + least_in_the_way, scene.points)
}

fn open_lines(house: Cloud, panels: [Panel], targets: [Target]) -> Lines {
  scenery = Scenery(panels)
  parallel.map(targets, target => seen_from(house, scenery, target.place))
}

fn hides_any(house: Cloud, panel: Panel, targets: [Target], among: Lines) -> Bool {
  alone = Scenery([panel])
  for at, target in targets {
    if hidden_from(house, alone, target.place, among[at]) is not none { return true }
  }

  false
}

fn count_hidden(house: Cloud, panel: Panel, targets: [Target], among: Lines) -> Int {
  alone = Scenery([panel])
  var count = 0
  for at, target in targets {
    seats = hidden_from(house, alone, target.place, among[at]) else continue
    count += seats.sum(mask => mask.count_ones())
  }

  count
}

fn lamps_hidden(house: Cloud, panel: Panel, lamps: [Target], among: Lines) -> List<masking.Hidden> {
  alone = Scenery([panel])
  var hidden = List<masking.Hidden>()
  for lamp, target in lamps {
    seats = hidden_from(house, alone, target.place, among[lamp]) else continue
    hidden.push(masking.Hidden { lamp, seats })
  }

  hidden
}

// Returns the seats of `among` from which the target is hidden, or none if there aren't any.
fn hidden_from(house: Cloud, scenery: Scenery, target: Place, among: [u64]) -> List<u64>? {
  var open = copy among, covers = List<Cover>()
  scenery.cast(target, house, edit open, edit covers)
  if covers.is_empty() { none } else { List.filled_by(open.size, at => among[at] & ~open[at]) }
}
