type Near = Int where -3000 <= it <= 3000
type Level = stalls | circle | gallery

test "each seat is inside its section, and no two sections overlap" (
  places: List<(Level, Near, Near)>,
) {
  seats =
    places.map(((level, x, y)) => Seat { section: level.name, name: "", eye: Place { x, y, z: 0 } })
  placed = sections(seats)
  for seat in seats {
    section = placed[seat.section]
    at = spot(seat.eye)
    mark = Spot { ..at, y: at.y + section.drop }.padded(10)
    expect section.frame.joined(mark) == section.frame
    expect placed.all(
      (name, other) => name == seat.section or not other.frame.overlaps(section.frame)
    )
  }
}

test "a section that covers no other stays in its true place" {
  left = Seat { section: "Left box", name: "1", eye: Place { x: -9000, y: -3000, z: 3000 } }
  right = Seat { section: "Right box", name: "1", eye: Place { x: 9000, y: -3000, z: 3000 } }
  expect sections([left, right]).all((_, section) => section.drop == 0)
}

test "labels keep apart, and one that has no room is left out" {
  var taken = List<Frame>()
  frames = List.filled_by(7, _ => place_label("a label", Spot { x: 0, y: 0 }, edit taken))
  expect frames[1] is not none and frames[6] is none
  for i, frame in taken { expect not taken[..i].any(other => other.overlaps(frame)) }
}
