// Finds how far the crew can slide a curtain before it runs into something.
import ./bands { Band, have_common_spot }
import ./geometry { Offset, Panel }
import ./scene { Curtain, Room, Scene, Step, Stops, Target }

// Returns the fixed panels, the points and the lamps. Curtains don't limit each other.
pub fn obstacles_in(scene: Scene) -> List<Panel> {
  scene.fixtures.map(fixture => fixture.panel)
    + scene.points.map(as_panel)
    + scene.lamps.map(as_panel)
}

fn as_panel(target: Target) -> Panel {
  Panel { corner: target.place, along: target.place, up: target.place }
}

// Returns the curtain's stops, less any that it would run into something at, or on the way to.
// What it already runs into as it hangs doesn't count.
pub fn stops_in_reach(curtain: Curtain, step: Step, obstacles: [Panel]) -> Stops {
  var stops = curtain.stops(step)
  for obstacle in obstacles {
    stops.room_left = room_before(curtain, obstacle, -1, stops.room_left, step)
    stops.room_right = room_before(curtain, obstacle, 1, stops.room_right, step)
  }

  stops
}

// Returns all of the room to one side if the obstacle doesn't limit it, and otherwise the whole
// steps that stay clear of it. `side` is -1 for the left, and 1 for the right.
fn room_before(curtain: Curtain, obstacle: Panel, side: Int, room: Room, step: Step) -> Room {
  if not runs_into(curtain, obstacle, side * room) or runs_into(curtain, obstacle, 0) {
    return room
  }

  var clear = 0, blocked = room.ceil_div(step)
  while blocked - clear > 1 {
    middle = (clear + blocked) / 2
    if runs_into(curtain, obstacle, side * middle * step) {
      blocked = middle
    } else {
      clear = middle
    }
  }

  clear * step
}

// Returns true if a spot of the obstacle, rim included, is strictly inside the curtain's rim at any
// instant as it slides this far to the right. A slide of 0 asks about where it hangs.
inline fn runs_into(curtain: Curtain, obstacle: Panel, slide: Int) -> Bool {
  edge = curtain.corner.to(curtain.opposite)
  if edge.x == 0 and edge.y == 0 { return false }

  start = curtain.corner.to(obstacle.corner)
  (along, up) = (obstacle.corner.to(obstacle.along), obstacle.corner.to(obstacle.up))
  height = band_to(edge.z, start.z, along.z, up.z, is_open: true)
  depth = band_to(edge.y, start.y, along.y, up.y, is_open: edge.y != 0)
  width = if edge.y == 0 {
    // It slides within its own plane, so its edge leads, and may touch what it comes to.
    (low, high) = (min(edge.x, 0) + min(slide, 0), max(edge.x, 0) + max(slide, 0))
    Band { start: start.x, along: along.x, up: up.x, low, high, is_open: true }
  } else {
    // At an angle, its face leads, and may not.
    band_to(
      edge.y * slide,
      beside(edge, start),
      beside(edge, along),
      beside(edge, up),
      is_open: false,
    )
  }

  have_common_spot(depth, height, width)
}

// Returns the band from 0 to `end`, which may be on either side of 0.
inline fn band_to(end: Int, start: Int, along: Int, up: Int, is_open: Bool) -> Band {
  Band { start, along, up, low: min(end, 0), high: max(end, 0), is_open }
}

// Returns how far an offset leads to the right of a curtain with this diagonal, times `edge.y`.
inline fn beside(edge: Offset, offset: Offset) -> Int { edge.y * offset.x - edge.x * offset.y }
