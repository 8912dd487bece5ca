// What each seat can see, worked out plainly, one line at a time. The fast survey has to agree.
import ./geometry { Panel, Place }
import ./scene { Scene, Target }

// A point that a seat can't see, and the first panel in `Scene.panels()` that's in the way.
pub data Blocked { point: Size, panel: Size }

// What's wrong with one seat's view, in the order of the scene's points and lamps.
pub data View { blocked: List<Blocked> = [], lamps_seen: List<Size> = [] }

pub table Verdict | label: Str {
  clear           | "Clear"
  loses_dancing   | "Lose some dancing"
  sees_lamp       | "See a lamp"
  both            | "Lose dancing and see a lamp"
}

pub fn View.verdict(self) -> Verdict {
  match (@blocked.is_empty(), @lamps_seen.is_empty()) {
    (true, true) => :clear
    (false, true) => :loses_dancing
    (true, false) => :sees_lamp
    (false, false) => :both
  }
}

spec fn is_visible(panels: [Panel], eye: Place, target: Target) -> Bool {
  every panel in panels { not panel.crosses(eye, target.place) }
}

fn plain_view(eye: Place, points: [Target], lamps: [Target], panels: [Panel]) -> View {
  claim (result.verdict() == :clear)
    == ((every point in points { is_visible(panels, eye, point) })
      and (every lamp in lamps { not is_visible(panels, eye, lamp) }))

  // The panel that's named really crosses the line, and the lamp that's named is really in sight.
  claim every blocked in result.blocked {
    blocked.point < points.size
      and blocked.panel < panels.size
      and panels[blocked.panel].crosses(eye, points[blocked.point].place)
  }

  claim every lamp in result.lamps_seen {
    lamp < lamps.size and is_visible(panels, eye, lamps[lamp])
  }

  var view = View {}
  for point, target in points {
    if panels.find_where(panel => panel.crosses(eye, target.place)) is some(panel) {
      view.blocked.push(Blocked { point, panel })
    }
  }

  for lamp, target in lamps {
    if not panels.any(panel => panel.crosses(eye, target.place)) { view.lamps_seen.push(lamp) }
  }

  view
}

// Returns the view from each seat.
pub fn plain_survey(scene: Scene) -> List<View> {
  claim result.size == scene.seats.size
  claim every at, seat in scene.seats {
    result[at] == plain_view(seat.eye, scene.points, scene.lamps, scene.panels())
  }

  panels = scene.panels()
  scene.seats.map(seat => plain_view(seat.eye, scene.points, scene.lamps, panels))
}
