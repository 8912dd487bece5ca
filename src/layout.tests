type Near = Int where -3000 <= it <= 3000
type Level = stalls | circle | gallery

test "each seat is inside one frame, which has its section's name, and no two frames overlap" (
  places: List<(Level, Near, Near)>,
) {
  seats =
    places.map(((level, x, y)) => Seat { section: level.name, name: "", eye: Place { x, y, z: 0 } })
  placed = tiers(seats)
  for at, mark in seat_pixels(seats, placed) {
    expect placed.count(tier => tier.seats.has(at)) == 1
    tier = placed.first_where(tier => tier.seats.has(at)) else panic("it was counted")
    expect tier.section == seats[at].section and tier.frame.joined(mark.padded(10)) == tier.frame
    expect mark == Pixel { ..pixel_of(seats[at].eye), y: pixel_of(seats[at].eye).y + tier.drop }
  }

  for at, tier in placed {
    expect not placed[..at].any(other => other.frame.overlaps(tier.frame))
  }
}

test "seats that are shoulder to shoulder stay in one frame, whichever way their row runs" {
  (x, y) = each((400, 0), (0, 400), (283, 283))
  seats = List.filled_by(21, at => {
    Seat { section: "Bench", name: "", eye: Place { x: (at - 10) * x, y: (at - 10) * y, z: 0 } }
  })

  expect tiers(seats).size == 1
}

test "a section that covers no other stays in its true place" {
  left = Seat { section: "Left box", name: "1", eye: Place { x: -9000, y: -3000, z: 3000 } }
  right = Seat { section: "Right box", name: "1", eye: Place { x: 9000, y: -3000, z: 3000 } }
  expect tiers([left, right]).all(tier => tier.drop == 0)
}

test "labels keep apart, and one that has no room is left out" {
  (width, near) = (text_width("a label", label_font_size), Pixel { x: 0, y: 0 })
  var taken = Taken(label_room(width, near))
  frames = List.filled_by(7, _ => place_label(width, near, edit taken))
  placed = frames.filter_map(frame => frame)
  expect frames[1] is not none and frames[6] is none
  for i, frame in placed { expect not placed[..i].any(other => other.overlaps(frame)) }
}

fn frame_at(x: i8, y: i8, size: u8, scale: Int) -> Frame {
  (left, top) = (Int(x) * scale, Int(y) * scale)
  Frame { left, top, right: left + Int(size) % 50 * scale, bottom: top + 13 * scale }
}

test "the grid finds just the overlaps that a list does" (
  drawn: List<(i8, i8, u8)>,
  asked: List<(i8, i8, u8)>,
) {
  scale = each(1, 300)
  questions = asked.map(((x, y, size)) => frame_at(x, y, size, scale))
  var area = questions.first() else return
  for frame in questions { area = area.joined(frame) }

  frames = drawn.map(((x, y, size)) => frame_at(x, y, size, scale))
  var taken = Taken(area)
  for frame in frames { taken.add(frame) }
  for frame in questions {
    expect taken.overlaps(frame) == frames.any(other => other.overlaps(frame))
  }
}
