// Why a place that's to one side of a panel's plane can't be on the panel, and when it's below.
part of sides

proof fn panel_is_in_its_plane(panel: Panel, place: Place) {
  claim if is_on(panel, place) { side(panel, place) == 0 }

  (way, along, up) =
    (panel.corner.to(place), panel.corner.to(panel.along), panel.corner.to(panel.up))
  prove every spot: Spot {
    if is_at(spot, panel, place) { volume(way, along, up) == 0 }
  } by {
    flat_box_is_empty(spot, way, along, up)
  }
}

proof fn flat_box_is_empty(spot: Spot, way: Offset, along: Offset, up: Offset) {
  require spot.whole > 0
  require spot.whole * way.x == spot.along * along.x + spot.up * up.x
  require spot.whole * way.y == spot.along * along.y + spot.up * up.y
  require spot.whole * way.z == spot.along * along.z + spot.up * up.z
  claim volume(way, along, up) == 0
}

proof fn signs_decide_climb(start: Int, per_millimeter: Int) {
  claim (start != 0 and any climb: Climb { climb.is_to_zero(start, per_millimeter) })
    == (start.sign() * per_millimeter.sign() < 0)

  climb = Climb { part: start.abs(), whole: per_millimeter.abs() }
  prove if start.sign() * per_millimeter.sign() < 0 { climb.is_to_zero(start, per_millimeter) }
}
