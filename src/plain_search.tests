// The curtain search, done plainly: each stop is tried on each line. The fast one has to agree.
// A scene here has the things of all the acts, each with its heading.
import ./geometry { Panel, Place }
import ./plain_obstacles { can_slide }
import ./scene { Curtain, Scene, Step, Target }

// Returns the positions to try, nearest first.
pub fn stops(curtain: Curtain, step: Step) -> List<Curtain> {
  room_left = min(curtain.corner.x, curtain.opposite.x) - curtain.track.left
  room_right = curtain.track.right - max(curtain.corner.x, curtain.opposite.x)
  var slides: List<Int> = [0]
  for distance in 1..=max(room_left, room_right) {
    is_whole = distance % step == 0
    if distance == room_left or (is_whole and distance < room_left) { slides.push(-distance) }
    if distance == room_right or (is_whole and distance < room_right) { slides.push(distance) }
  }

  slides.map(by => {
    corner = Place { ..curtain.corner, x: curtain.corner.x + by }
    opposite = Place { ..curtain.opposite, x: curtain.opposite.x + by }
    Curtain.hang(curtain.name, corner, opposite, curtain.track) else panic("it's on its track")
  })
}

// Returns those that the crew can slide it to.
pub fn stops_in_reach(scene: Scene, curtain: Curtain, step: Step) -> List<Curtain> {
  stops(curtain, step).filter(stop => can_slide(scene, curtain, stop))
}

// A seat and a target. It's listed once for each act in which it's open.
type Line = (Size, Size)

fn is_on_stage(heading: [Size], act: Size) -> Bool { heading == [] or heading.has(act) }

fn open_lines(scene: Scene, acts: Size, curtains: [Curtain], targets: [Target]) -> List<Line> {
  var lines = List<Line>()
  for act in 0..acts {
    fixtures = scene.fixtures.filter(fixture => is_on_stage(fixture.heading, act))
    panels = Scene { fixtures, curtains }.panels()
    for seat in 0..scene.seats.size {
      for at, target in targets {
        if not is_on_stage(target.heading, act) { continue }
        if not panels.any(panel => panel.crosses(scene.seats[seat].eye, target.place)) {
          lines.push((seat, at))
        }
      }
    }
  }

  lines
}

fn hides(scene: Scene, curtain: Curtain, targets: [Target], lines: [Line]) -> List<Bool> {
  panel = curtain.panel()
  lines.map(((seat, at)) => panel.crosses(scene.seats[seat].eye, targets[at].place))
}

fn dancing_hidden(scene: Scene, curtain: Curtain, lines: [Line]) -> Int {
  hides(scene, curtain, scene.points, lines).count(is_hidden => is_hidden)
}

// One place where a curtain may hang, and whether it then hides each line to a lamp.
data Option { curtain: Curtain, travel: Int, hides: List<Bool> }

pub fn suggest(scene: Scene, step: Step, acts: Size = 1) -> List<Curtain> {
  possible = dancing_past(scene, acts, [])
  open_now = dancing_past(scene, acts, scene.curtains)
  allowed = scene.curtains.map(curtain => {
    stops_in_reach(scene, curtain, step).filter(stop => dancing_hidden(scene, stop, open_now) == 0)
  })

  alone = allowed.map(own => least_harmful(scene, own, possible))
  var promised = dancing_past(scene, acts, widened(scene, acts, allowed, alone))
  loop {
    suggested = hide_lamps(scene, acts, step, promised)

    // Look for more dancing from there, with each curtain out of the way that can be.
    start = List.filled_by(alone.size, at => {
      if dancing_hidden(scene, alone[at], possible) == 0 { alone[at] } else { suggested[at] }
    })

    wider = dancing_past(scene, acts, widened(scene, acts, allowed, start))
    if wider.size == promised.size { return suggested }
    promised = wider
  }
}

fn dancing_past(scene: Scene, acts: Size, curtains: [Curtain]) -> List<Line> {
  open_lines(scene, acts, curtains, scene.points)
}

fn least_harmful(scene: Scene, allowed: [Curtain], lines: [Line]) -> Curtain {
  allowed.min_by(stop => dancing_hidden(scene, stop, lines))
    else panic("it's harmless where it hangs")
}

// Moves one curtain at a time, for as long as that shows more dancing.
fn widened(scene: Scene, acts: Size, allowed: [List<Curtain>], start: [Curtain]) -> List<Curtain> {
  var curtains = copy start
  for at in 0..curtains.size {
    lines = dancing_past(scene, acts, curtains[..at] + curtains[at + 1..])
    best = least_harmful(scene, allowed[at], lines)
    if dancing_hidden(scene, best, lines) < dancing_hidden(scene, curtains[at], lines) {
      curtains[at] = best
    }
  }

  if curtains == start { curtains } else { widened(scene, acts, allowed, curtains) }
}

fn hide_lamps(scene: Scene, acts: Size, step: Step, promised: [Line]) -> List<Curtain> {
  lamp_lines = open_lines(scene, acts, [], scene.lamps)
  options = scene.curtains.map(curtain => {
    stops_in_reach(scene, curtain, step)
      .filter(stop => dancing_hidden(scene, stop, promised) == 0)
      .map(stop => Option {
        curtain: stop,
        travel: (stop.corner.x - curtain.corner.x).abs(),
        hides: hides(scene, stop, scene.lamps, lamp_lines),
      })
  })

  var points_seen = List.filled(scene.seats.size, 0)
  for (seat, _) in promised { points_seen[seat] += 1 }
  all_points =
    scene.points.sum(point => if point.heading == [] { acts } else { point.heading.size })
  search = Search {
    options,
    lamp_lines,
    sees_all_dancing: points_seen.map(count => count == all_points),
  }

  picks = search.best_picks()
  List.filled_by(picks.size, at => search.options[at][picks[at]].curtain)
}

type Search { options: List<List<Option>>, lamp_lines: List<Line>, sees_all_dancing: List<Bool> }

// Returns the spoiled seats, the lamp lines and the travel. `absent` is a curtain that's taken
// down.
fn Search.score(self, picks: [Size], absent: Size? = none) -> (Int, Int, Int) {
  var is_hidden = List.filled(@lamp_lines.size, false), travel = 0
  for curtain, pick in picks {
    if absent == curtain { continue }
    option = @options[curtain][pick]
    travel += option.travel
    for line, hides_line in option.hides { is_hidden[line] |= hides_line }
  }

  var is_spoiled = List.filled(@sees_all_dancing.size, false), lines = 0
  for line, (seat, _) in @lamp_lines {
    if is_hidden[line] { continue }
    lines += 1
    is_spoiled[seat] = @sees_all_dancing[seat]
  }

  (is_spoiled.count(spoiled => spoiled), lines, travel)
}

fn Search.move_to_best(self, edit picks: [Size], curtain: Size, absent: Size? = none) {
  scores = List.filled_by(@options[curtain].size, pick => {
    picks[curtain] = pick
    @score(picks, absent)
  })

  picks[curtain] = scores.find_min_by(score => score) else panic("every curtain has an option")
}

fn Search.best_picks(self) -> List<Size> {
  var picks = List<Size>.filled(@options.size, 0), is_improving = true
  while is_improving {
    is_improving = false
    for first in 0..picks.size {
      for second in 0..picks.size {
        var tried = copy picks
        if first != second { @move_to_best(edit tried, first, absent: second) }
        @move_to_best(edit tried, second)
        if @score(tried) < @score(picks) { (picks, is_improving) = (tried, true) }
      }
    }
  }

  picks
}
