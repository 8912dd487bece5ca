// A panel doesn't hide what lies on it, and the files don't say which side of it a point is on.
// That matters if there are seats on both sides, since some of them would see the point through it.
import ./bands { Band, have_common_spot }
import ./extents { Extent }
import ./geometry { Panel, Place, volume }
import ./scene { Scene, Seat }

// A point that lies on a fixture with seats on both sides, by their numbers in the scene.
pub data Doubt { point: Size, fixture: Size }

// Returns the first such point, and the first such fixture for it.
pub fn first_doubt(scene: Scene) -> Doubt? {
  require not scene.points.is_empty()

  dancing = Extent.around(scene.points.map(point => point.place))
  var first: Doubt? = none
  for fixture, candidate in scene.fixtures {
    panel = candidate.panel
    if not reaches(panel, dancing) { continue }
    earlier = scene.points[..first?.point else scene.points.size]
    point = earlier.find_where(target => lies_on(panel, target.place)) else continue
    if has_seats_on_both_sides(panel, scene.seats) { first = Doubt { point, fixture } }
  }

  first
}

fn has_seats_on_both_sides(panel: Panel, seats: [Seat]) -> Bool {
  seats.any(seat => side(panel, seat.eye) > 0) and seats.any(seat => side(panel, seat.eye) < 0)
}

// Returns a number that's positive on one side of the panel's plane, and negative on the other.
inline fn side(panel: Panel, place: Place) -> Int {
  volume(panel.corner.to(place), panel.corner.to(panel.along), panel.corner.to(panel.up))
}

// Returns true if the place is on the panel or its rim.
inline fn lies_on(panel: Panel, place: Place) -> Bool {
  side(panel, place) == 0 and reaches(panel, Extent.at(place))
}

// Returns true if some spot of the panel, rim included, is in the box.
fn reaches(panel: Panel, box: Extent) -> Bool {
  (start, along, up) = (panel.corner, panel.corner.to(panel.along), panel.corner.to(panel.up))
  (low, high, is_open) = (box.low, box.high, false)
  have_common_spot(
    Band { start: start.x, along: along.x, up: up.x, low: low.x, high: high.x, is_open },
    Band { start: start.y, along: along.y, up: up.y, low: low.y, high: high.y, is_open },
    Band { start: start.z, along: along.z, up: up.z, low: low.z, high: high.z, is_open },
  )
}
