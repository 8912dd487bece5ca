// A panel doesn't hide what lies on it, and the files don't say which side of it a point is on.
// That matters if there are seats on both sides, since some of them would see the point through it.
import ./bands { Band, have_common_spot }
import ./geometry { Panel, Place, volume }
import ./scene { Scene, Seat }

// A point that lies on a fixture with seats on both sides, by their numbers in the scene.
pub data Doubt { point: Size, fixture: Size }

// Returns the first such point, and the first such fixture for it.
pub fn first_doubt(scene: Scene) -> Doubt? {
  var first: Doubt? = none
  for fixture, candidate in scene.fixtures {
    panel = candidate.panel
    earlier = scene.points[..first?.point else scene.points.size]
    point = earlier.find_where(target => lies_on(panel, target.place)) else continue
    if has_seats_on_both_sides(panel, scene.seats) { first = Doubt { point, fixture } }
  }

  first
}

fn has_seats_on_both_sides(panel: Panel, seats: [Seat]) -> Bool {
  seats.any(seat => side(panel, seat.eye) > 0) and seats.any(seat => side(panel, seat.eye) < 0)
}

// Returns a number that's positive on one side of the panel's plane, and negative on the other.
inline fn side(panel: Panel, place: Place) -> Int {
  volume(panel.corner.to(place), panel.corner.to(panel.along), panel.corner.to(panel.up))
}

// Returns true if the place is on the panel or its rim.
inline fn lies_on(panel: Panel, place: Place) -> Bool {
  if side(panel, place) != 0 { return false }
  (start, along, up) =
    (place.to(panel.corner), panel.corner.to(panel.along), panel.corner.to(panel.up))
  have_common_spot(
    at_zero(start.x, along.x, up.x),
    at_zero(start.y, along.y, up.y),
    at_zero(start.z, along.z, up.z),
  )
}

inline fn at_zero(start: Int, along: Int, up: Int) -> Band {
  Band { start, along, up, low: 0, high: 0, is_open: false }
}
