// A panel doesn't hide what lies on it, and the files don't say which side of it a point is on.
// That matters if there are seats on both sides, since some of them would see the point through it.
// It also matters if a seat is below it, since the point may well be standing on top.
import ./ballet { Ballet, act_is_part_of_whole }
import ./bands { Band, Spot, have_common_spot }
import ./extents { Extent }
import ./geometry { Offset, Panel, Place, volume }
import ./scene { Scene, Seat, share_an_act }

part proofs/sides

// A point that lies on a fixture with seats on both sides or a seat below it, in an act that they
// share, by their numbers in the scene.
pub data Doubt { point: Size, fixture: Size, seating: Seating }

pub table Seating | words: Str {
  both_sides      | "seats on both sides"
  below           | "a seat below it"
}

// Says that going some way down each of the panel's edges leads to the place.
spec fn is_on(panel: Panel, place: Place) -> Bool {
  opaque

  any spot: Spot { is_at(spot, panel, place) }
}

spec fn is_at(spot: Spot, panel: Panel, place: Place) -> Bool {
  (way, along, up) =
    (panel.corner.to(place), panel.corner.to(panel.along), panel.corner.to(panel.up))
  spot.is_on_panel()
    and spot.whole * way.x == spot.along * along.x + spot.up * up.x
    and spot.whole * way.y == spot.along * along.y + spot.up * up.y
    and spot.whole * way.z == spot.along * along.z + spot.up * up.z
}

spec fn parts_seats(panel: Panel, seats: [Seat]) -> Bool {
  opaque

  (along, up) = (panel.corner.to(panel.along), panel.corner.to(panel.up))
  (any seat in seats { volume(panel.corner.to(seat.eye), along, up) > 0 })
    and (any seat in seats { volume(panel.corner.to(seat.eye), along, up) < 0 })
}

// Says that going straight up from the place, by some fraction of millimeters, leads to the panel's
// plane, which it isn't in already.
spec fn is_below(place: Place, panel: Panel) -> Bool {
  opaque

  (along, up) = (panel.corner.to(panel.along), panel.corner.to(panel.up))
  start = volume(panel.corner.to(place), along, up)
  per_millimeter = volume(Offset { x: 0, y: 0, z: 1 }, along, up)
  start != 0 and any climb: Climb { climb.is_to_zero(start, per_millimeter) }
}

spec data Climb { part: Int, whole: Int }

spec fn Climb.is_to_zero(self, start: Int, per_millimeter: Int) -> Bool {
  @part > 0 and @whole > 0 and @whole * start + @part * per_millimeter == 0
}

// Says that a seat might see what lies on the panel through it.
spec fn may_be_seen_through(panel: Panel, seats: [Seat]) -> Bool {
  opaque

  parts_seats(panel, seats) or any seat in seats { is_below(seat.eye, panel) }
}

spec fn is_doubt(scene: Scene, point: Int, fixture: Int) -> Bool {
  0 <= point < scene.points.size
    and 0 <= fixture < scene.fixtures.size
    and share_an_act(scene.points[point].heading, scene.fixtures[fixture].heading)
    and is_on(scene.fixtures[fixture].panel, scene.points[point].place)
    and may_be_seen_through(scene.fixtures[fixture].panel, scene.seats)
}

// Rule 8 of NOTES.md is about the scenes that this is true of.
pub spec fn has_doubt(scene: Scene) -> Bool {
  any point in scene.points {
    any fixture in scene.fixtures {
      share_an_act(point.heading, fixture.heading)
        and is_on(fixture.panel, point.place)
        and may_be_seen_through(fixture.panel, scene.seats)
    }
  }
}

// The check is made on all of a ballet's things together, and that leaves no doubt in any act.
pub proof fn acts_have_no_doubt(ballet: Ballet) {
  require not has_doubt(ballet.whole)
  claim every act in ballet.acts { not has_doubt(act) }

  prove every at, act in ballet.acts { not has_doubt(act) } by { act_is_part_of_whole(ballet, at) }
}

// Says that it's the first, among the fixtures before `end`.
spec fn is_first(found: Doubt?, scene: Scene, end: Int) -> Bool {
  (if found is some(first) {
    first.fixture < end and is_doubt(scene, first.point, first.fixture)
  })
    and every fixture in 0..end {
      every point in 0..scene.points.size {
        if is_doubt(scene, point, fixture) {
          found is some(first)
            and (first.point < point or (first.point == point and first.fixture <= fixture))
        }
      }
    }
}

// Returns the first such point, and the first such fixture for it.
pub fn first_doubt(scene: Scene) -> Doubt? {
  require not scene.points.is_empty()
  claim (result is not none) == has_doubt(scene), is_first(result, scene, scene.fixtures.size)

  dancing = Extent.around(scene.points.map(point => point.place))
  var first: Doubt? = none
  for fixture, candidate in scene.fixtures {
    invariant is_first(first, scene, fixture)

    panel = candidate.panel
    if not reaches(panel, dancing) { continue }
    earlier = scene.points[..first?.point else scene.points.size]
    point = earlier.find_where(target => {
      lies_on(panel, target.place) and share_an_act(target.heading, candidate.heading)
    }) else continue

    if doubtful_seating(panel, scene.seats) is some(seating) {
      first = Doubt { point, fixture, seating }
    }
  }

  first
}

fn doubtful_seating(panel: Panel, seats: [Seat]) -> Seating? {
  claim (result is not none) == may_be_seen_through(panel, seats)

  if panel.is_upright() {
    return if has_seats_on_both_sides(panel, seats) { :both_sides } else { none }
  }

  // Of any other panel's two sides, one is below it.
  if not seats.any(seat => lies_below(panel, seat.eye)) { return none }
  if has_seats_on_both_sides(panel, seats) { :both_sides } else { :below }
}

fn has_seats_on_both_sides(panel: Panel, seats: [Seat]) -> Bool {
  claim result == parts_seats(panel, seats)

  seats.any(seat => side(panel, seat.eye) > 0) and seats.any(seat => side(panel, seat.eye) < 0)
}

// Returns a number that's positive on one side of the panel's plane, and negative on the other.
inline fn side(panel: Panel, place: Place) -> Int { panel.across(panel.corner.to(place)) }

// Returns true if the place is strictly below the panel's plane. Nothing is below an upright one.
inline fn lies_below(panel: Panel, place: Place) -> Bool {
  claim result == is_below(place, panel)

  (start, upward) = (side(panel, place), panel.across(Offset { x: 0, y: 0, z: 1 }))
  proof signs_decide_climb(start, upward)
  start.sign() * upward.sign() < 0
}

// Returns true if the place is on the panel or its rim.
inline fn lies_on(panel: Panel, place: Place) -> Bool {
  claim result == is_on(panel, place)

  proof panel_is_in_its_plane(panel, place)
  side(panel, place) == 0 and reaches(panel, Extent.at(place))
}

// Returns true if some spot of the panel, rim included, is in the box.
fn reaches(panel: Panel, box: Extent) -> Bool {
  claim every place: Place {
    if box.has(place) and is_on(panel, place) { result }
  }

  claim if result and box.low == box.high { is_on(panel, box.low) }

  (start, along, up) = (panel.corner, panel.corner.to(panel.along), panel.corner.to(panel.up))
  (low, high, is_open) = (box.low, box.high, false)
  have_common_spot(
    Band { start: start.x, along: along.x, up: up.x, low: low.x, high: high.x, is_open },
    Band { start: start.y, along: along.y, up: up.y, low: low.y, high: high.y, is_open },
    Band { start: start.z, along: along.z, up: up.z, low: low.z, high: high.z, is_open },
  )
}
