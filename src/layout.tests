type Near = Int where -3000 <= it <= 3000
type Level = stalls | circle | gallery

test "each seat is inside its section, and no two sections overlap" (
  places: List<(Level, Near, Near)>,
) {
  seats =
    places.map(((level, x, y)) => Seat { section: level.name, name: "", eye: Place { x, y, z: 0 } })
  placed = sections(seats)
  for seat in seats {
    section = placed[seat.section]
    at = spot(seat.eye)
    mark = Spot { ..at, y: at.y + section.drop }.padded(10)
    expect section.frame.joined(mark) == section.frame
    expect placed.all(
      (name, other) => name == seat.section or not other.frame.overlaps(section.frame)
    )
  }
}

test "a section that covers no other stays in its true place" {
  left = Seat { section: "Left box", name: "1", eye: Place { x: -9000, y: -3000, z: 3000 } }
  right = Seat { section: "Right box", name: "1", eye: Place { x: 9000, y: -3000, z: 3000 } }
  expect sections([left, right]).all((_, section) => section.drop == 0)
}

test "labels keep apart, and one that has no room is left out" {
  (width, near) = (text_width("a label", label_font_size), Spot { x: 0, y: 0 })
  var taken = Taken(label_room(width, near))
  frames = List.filled_by(7, _ => place_label(width, near, edit taken))
  placed = frames.filter_map(frame => frame)
  expect frames[1] is not none and frames[6] is none
  for i, frame in placed { expect not placed[..i].any(other => other.overlaps(frame)) }
}

fn frame_at(x: i8, y: i8, size: u8, scale: Int) -> Frame {
  (left, top) = (Int(x) * scale, Int(y) * scale)
  Frame { left, top, right: left + Int(size) % 50 * scale, bottom: top + 13 * scale }
}

test "the grid finds just the overlaps that a list does" (
  drawn: List<(i8, i8, u8)>,
  asked: List<(i8, i8, u8)>,
) {
  scale = each(1, 300)
  questions = asked.map(((x, y, size)) => frame_at(x, y, size, scale))
  var area = questions.first() else return
  for frame in questions { area = area.joined(frame) }

  frames = drawn.map(((x, y, size)) => frame_at(x, y, size, scale))
  var taken = Taken(area)
  for frame in frames { taken.add(frame) }
  for frame in questions {
    expect taken.overlaps(frame) == frames.any(other => other.overlaps(frame))
  }
}
