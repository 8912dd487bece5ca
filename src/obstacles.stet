// Finds how far the crew can slide a curtain before it runs into something. `gets_past`,
// `heads_for` and `runs_into` are each proved equal to the rule's term of the same name.
import ./bands { Band, Spot, are_all_at, have_common_spot }
import ./geometry { Offset, Panel, Place, max_millimeters }
import ./obstacle_rule as rule {
  Contact, Instant, TargetContact, gap_at, is_contact, is_target_contact,
}
import ./scene { Curtain, Room, Scene, Step, Stops, Target, is_slid }

part proofs/obstacles

// Returns the fixed panels, the points and the lamps. Curtains don't limit each other.
pub fn obstacles_in(scene: Scene) -> List<Panel> {
  claim every curtain in scene.curtains {
    every slide: Int {
      rule.gets_past_all(curtain, result, slide) == rule.is_way_clear(scene, curtain, slide)
    }
  }

  scene.fixtures.map(fixture => fixture.panel)
    + scene.points.map(as_post)
    + scene.lamps.map(as_post)
}

// A point or a lamp is given a millimeter of height, so that a hem runs into it, as it doesn't into
// a floor. One at the greatest height needs none, since no curtain hangs above that.
fn as_post(target: Target) -> Panel {
  claim every curtain: Curtain {
    every slide: Int {
      rule.gets_past(curtain, result, slide) == rule.gets_past_target(curtain, target, slide)
    }
  }

  place = target.place
  post = Panel.upright(place, Place { ..place, z: min(place.z + 1, max_millimeters) })
  prove every curtain: Curtain {
    every slide: Int {
      rule.gets_past(curtain, post, slide) == rule.gets_past_target(curtain, target, slide)
    }
  } by {
    post_stands_in(curtain, post, slide)
    direction_decides(curtain, post, slide)
  }

  post
}

// Returns the curtain's stops, less any that something keeps it from getting to.
pub fn stops_in_reach(curtain: Curtain, step: Step, obstacles: [Panel]) -> Stops {
  claim result.are_on_track(curtain)
  claim every slide: Int {
    result.has(slide)
      == (curtain.stops(step).has(slide) and rule.gets_past_all(curtain, obstacles, slide))
  }

  var stops = curtain.stops(step)
  for obstacle in obstacles {
    spec before = stops
    stops.room_left = room_before(curtain, obstacle, -1, stops.room_left, step)
    stops.room_right = room_before(curtain, obstacle, 1, stops.room_right, step)
    prove every slide: Int {
      stops.has(slide) == (before.has(slide) and rule.gets_past(curtain, obstacle, slide))
    } by {
      both_sides(curtain, obstacle, before, stops, slide)
    }
  }

  stops
}

// Returns the curtain this far to the right, which needn't be a stop, if the crew can slide it
// there.
pub fn slid_in_reach(curtain: Curtain, slide: Int, obstacles: [Panel]) -> Curtain? {
  claim (result is not none)
    == (curtain.track.left <= min(curtain.corner.x, curtain.opposite.x) + slide
      and max(curtain.corner.x, curtain.opposite.x) + slide <= curtain.track.right
      and rule.gets_past_all(curtain, obstacles, slide))
  claim if result is some(moved) {
    is_slid(moved, curtain) and moved.corner.x == curtain.corner.x + slide
  }

  track = curtain.stops(1)
  if slide < -track.room_left or slide > track.room_right { return none }
  is_clear = obstacles.all(obstacle => gets_past(curtain, obstacle, slide))
  if is_clear { curtain.slid(slide) } else { none }
}

// Returns all of the room to one side if the obstacle doesn't limit it, and otherwise the whole
// steps that it allows. `side` is -1 for the left, and 1 for the right.
fn room_before(curtain: Curtain, obstacle: Panel, side: Int, room: Room, step: Step) -> Room {
  require side == -1 or side == 1
  claim is_room_before(result, curtain, obstacle, side, room, step)

  if gets_past(curtain, obstacle, side * room) { return room }

  var clear = 0, blocked = room.ceil_div(step)
  while blocked - clear > 1 {
    invariant 0 <= clear < blocked and clear * step < room and (blocked - 1) * step < room

    // The last stop in reach is from `clear` up to, but not including, `blocked`.
    invariant rule.gets_past(curtain, obstacle, side * clear * step)
    invariant not rule.gets_past(curtain, obstacle, side * min(blocked * step, room))

    middle = (clear + blocked) / 2
    if gets_past(curtain, obstacle, side * middle * step) {
      clear = middle
    } else {
      blocked = middle
    }
  }

  clear * step
}

// Returns true if the obstacle lets the curtain slide this far to the right. One that it already
// runs into as it hangs only stops it if that's upright, and the curtain heads for it.
inline fn gets_past(curtain: Curtain, obstacle: Panel, slide: Int) -> Bool {
  claim result == rule.gets_past(curtain, obstacle, slide)

  proof longer_way_runs_into_too(curtain, obstacle, 0, slide)
  if not runs_into(curtain, obstacle, slide) { return true }
  if not runs_into(curtain, obstacle, 0) { return false }
  not (obstacle.is_upright() and heads_for(curtain, obstacle, slide))
}

// Returns true if a slide this way starts to bring the curtain's middle nearer to a panel's plane.
fn heads_for(curtain: Curtain, panel: Panel, slide: Int) -> Bool {
  claim result == rule.heads_for(curtain, panel, slide)

  middle =
    panel.across(panel.corner.to(curtain.corner)) + panel.across(panel.corner.to(curtain.opposite))
  rightward = panel.across(Offset { x: 1, y: 0, z: 0 })
  proof direction_decides(curtain, panel, slide)
  middle.sign() * rightward.sign() * slide.sign() < 0
}

// Returns true if a spot of the obstacle, rim included, is strictly inside the curtain's rim at any
// instant as it slides this far to the right. A slide of 0 asks about where it hangs.
inline fn runs_into(curtain: Curtain, obstacle: Panel, slide: Int) -> Bool {
  claim result == rule.runs_into(curtain, obstacle, slide)

  edge = curtain.corner.to(curtain.opposite)
  if edge.x == 0 and edge.y == 0 { return false }

  start = curtain.corner.to(obstacle.corner)
  (along, up) = (obstacle.corner.to(obstacle.along), obstacle.corner.to(obstacle.up))
  height = band_to(edge.z, start.z, along.z, up.z, is_open: true)
  depth = band_to(edge.y, start.y, along.y, up.y, is_open: edge.y != 0)
  width = if edge.y == 0 {
    // It slides within its own plane, so its edge leads, and may touch what it comes to.
    (low, high) = (min(edge.x, 0) + min(slide, 0), max(edge.x, 0) + max(slide, 0))
    Band { start: start.x, along: along.x, up: up.x, low, high, is_open: true }
  } else {
    // At an angle, its face leads, and may not.
    band_to(
      edge.y * slide,
      beside(edge, start),
      beside(edge, along),
      beside(edge, up),
      is_open: false,
    )
  }

  proof bands_are_the_way(curtain, obstacle, slide, depth, height, width)
  have_common_spot(depth, height, width)
}

// Returns the band from 0 to `end`, which may be on either side of 0.
inline fn band_to(end: Int, start: Int, along: Int, up: Int, is_open: Bool) -> Band {
  Band { start, along, up, low: min(end, 0), high: max(end, 0), is_open }
}

// Returns how far an offset leads to the right of a curtain with this diagonal, times `edge.y`.
inline fn beside(edge: Offset, offset: Offset) -> Int { edge.y * offset.x - edge.x * offset.y }
