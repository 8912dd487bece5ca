// What each seat can see, worked out plainly, one line at a time. The fast survey has to agree.
import ./geometry { Panel, Place }
import ./scene { Curtain, Scene, Seat, Target }

// A point that a seat can't see, and the first panel in `Scene.panels()` that's in the way.
pub data Blocked { point: Size, panel: Size }

// What's wrong with one seat's view, in the order of the scene's points and lamps.
pub data View { blocked: List<Blocked> = [], lamps_seen: List<Size> = [] }

pub table Verdict | label: Str {
  clear           | "Clear"
  loses_dancing   | "Lose some dancing"
  sees_lamp       | "See a lamp"
  both            | "Lose dancing and see a lamp"
}

pub fn View.verdict(self) -> Verdict {
  match (@blocked.is_empty(), @lamps_seen.is_empty()) {
    (true, true) => :clear
    (false, true) => :loses_dancing
    (true, false) => :sees_lamp
    (false, false) => :both
  }
}

// The claims on both surveys are written in these terms.
pub spec fn is_in_the_way(panel: Panel, eye: Place, target: Place) -> Bool {
  opaque

  panel.crosses(eye, target)
}

pub spec fn is_visible(panels: [Panel], eye: Place, target: Place) -> Bool {
  every panel in panels { not is_in_the_way(panel, eye, target) }
}

pub spec fn is_first_in_the_way(panels: [Panel], at: Int, eye: Place, target: Place) -> Bool {
  0 <= at < panels.size
    and is_in_the_way(panels[at], eye, target)
    and (every earlier in 0..at { not is_in_the_way(panels[earlier], eye, target) })
}

// All that there is to look at and to look past, with the curtains in one position.
pub spec data Stage { points: List<Target>, lamps: List<Target>, panels: List<Panel> }

pub spec fn Stage.of(scene: Scene, curtains: [Curtain]) -> Stage {
  Stage {
    points: scene.points,
    lamps: scene.lamps,
    panels: scene.fixtures.map(fixture => fixture.panel) + curtains.map(curtain => curtain.panel()),
  }
}

pub spec fn Stage.shows_point(self, eye: Place, point: Int) -> Bool {
  0 <= point < @points.size and is_visible(@panels, eye, @points[point].place)
}

pub spec fn Stage.shows_lamp(self, eye: Place, lamp: Int) -> Bool {
  0 <= lamp < @lamps.size and is_visible(@panels, eye, @lamps[lamp].place)
}

// Says that this panel crosses the line to this point, and that no earlier one does.
pub spec fn Stage.blames(self, eye: Place, point: Int, panel: Int) -> Bool {
  0 <= point < @points.size and is_first_in_the_way(@panels, panel, eye, @points[point].place)
}

pub spec fn Stage.verdict(self, eye: Place) -> Verdict {
  opaque

  sees_dancing = every point in 0..@points.size { @shows_point(eye, point) }
  sees_lamp = any lamp in 0..@lamps.size { @shows_lamp(eye, lamp) }
  if sees_dancing {
    if sees_lamp { :sees_lamp } else { :clear }
  } else {
    if sees_lamp { :both } else { :loses_dancing }
  }
}

// Rule 4 of NOTES.md: each point that a seat saw before, it still sees.
pub spec fn keeps_dancing(seats: [Seat], before: Stage, after: Stage) -> Bool {
  every seat in seats {
    every point in 0..before.points.size {
      if before.shows_point(seat.eye, point) { after.shows_point(seat.eye, point) }
    }
  }
}

// Says that it lists every hidden point and every lamp in sight, and nothing else.
pub spec fn View.is_from(self, eye: Place, stage: Stage) -> Bool {
  (every lost in @blocked { stage.blames(eye, lost.point, lost.panel) })
    and (every point in 0..stage.points.size {
      stage.shows_point(eye, point) or any lost in @blocked { lost.point == point }
    })
    and (every lamp in @lamps_seen { stage.shows_lamp(eye, lamp) })
    and (every lamp in 0..stage.lamps.size {
      if stage.shows_lamp(eye, lamp) {
        any seen in @lamps_seen { seen == lamp }
      }
    })
}

fn plain_view(eye: Place, points: [Target], lamps: [Target], panels: [Panel]) -> View {
  spec stage = Stage { points, lamps, panels }
  claim result.is_from(eye, stage)

  var view = View {}
  for point, target in points {
    invariant every lost in view.blocked { stage.blames(eye, lost.point, lost.panel) }
    invariant every done in 0..point {
      stage.shows_point(eye, done) or any lost in view.blocked { lost.point == done }
    }

    if panels.find_where(panel => panel.crosses(eye, target.place)) is some(panel) {
      prove is_first_in_the_way(panels, panel, eye, target.place)
      view.blocked.push(Blocked { point, panel })
    }
  }

  for lamp, target in lamps {
    invariant every seen in view.lamps_seen { stage.shows_lamp(eye, seen) }
    invariant every done in 0..lamp {
      if stage.shows_lamp(eye, done) {
        any seen in view.lamps_seen { seen == done }
      }
    }

    if not panels.any(panel => panel.crosses(eye, target.place)) { view.lamps_seen.push(lamp) }
  }

  view
}

// Returns the view from each seat.
pub fn plain_survey(scene: Scene) -> List<View> {
  claim result.size == scene.seats.size
  claim every at, seat in scene.seats {
    result[at] == plain_view(seat.eye, scene.points, scene.lamps, scene.panels())
  }

  claim every at, seat in scene.seats {
    result[at].is_from(seat.eye, Stage.of(scene, scene.curtains))
  }

  panels = scene.panels()
  scene.seats.map(seat => plain_view(seat.eye, scene.points, scene.lamps, panels))
}
