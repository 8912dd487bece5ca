// Where things go on the map, in pixels. The stage is at the top, and y runs down the page.
import unicode
import ./geometry { Place }
import ./scene { Seat }

// At this scale, seats that are half a meter apart don't overlap.
const millimeters_per_pixel = 25
pub const pixels_per_meter = 1000 / millimeters_per_pixel

pub data Spot { x: Int, y: Int }
pub data Frame { left: Int, top: Int, right: Int, bottom: Int }

pub fn spot(place: Place) -> Spot {
  Spot { x: place.x / millimeters_per_pixel, y: -place.y / millimeters_per_pixel }
}

pub fn Spot.padded(self, by: Int) -> Frame {
  Frame { left: @x - by, top: @y - by, right: @x + by, bottom: @y + by }
}

pub fn Frame.joined(self, other: Frame) -> Frame {
  Frame {
    left: min(@left, other.left),
    top: min(@top, other.top),
    right: max(@right, other.right),
    bottom: max(@bottom, other.bottom),
  }
}

pub fn Frame.overlaps(self, other: Frame) -> Bool {
  @left < other.right and other.left < @right and @top < other.bottom and other.top < @bottom
}

// An SVG can't measure its text, so this allows for a wide font.
pub fn text_width(text: Str, font_size: Int) -> Int {
  unicode.display_width(text) * font_size * 3 / 5
}

pub const section_font_size = 13

// A section's frame has room for its name at the top. `drop` is how far down the page it was moved.
pub data Section { name: Text, frame: Frame, drop: Int }

// A circle is above the stalls, so in a true plan it would cover them. This moves each section down
// the page until it's clear of those before it.
pub fn sections(seats: [Seat]) -> Map<Text, Section> {
  var frames = Map<Text, Frame>()
  for seat in seats {
    around = spot(seat.eye).padded(26)
    edit frame = frames.get_or_insert(seat.section, around)
    frame = frame.joined(around)
  }

  var placed = Map<Text, Section>(), taken = List<Frame>()
  for name, around in frames {
    right = max(around.right, around.left + text_width(name, section_font_size) + 20)
    var frame = Frame { ..around, top: around.top - section_font_size, right }
    while taken.first_where(other => other.overlaps(frame)) is some(other) {
      top = other.bottom + 12
      frame = Frame { ..frame, top, bottom: top + frame.bottom - frame.top }
    }

    taken.push(frame)
    placed[name] = Section { name, frame, drop: frame.bottom - around.bottom }
  }

  placed
}

pub const label_font_size = 11

// Finds room for a label beside a spot, and adds it to `taken`. Returns none if it's too crowded.
pub fn place_label(text: Str, near: Spot, edit taken: List<Frame>) -> Frame? {
  width = text_width(text, label_font_size)
  centered = -width / 2
  for (right, down) in [
    (centered, -23),
    (centered, 10),
    (11, -6),
    (-11 - width, -6),
    (centered, -37),
    (centered, 24),
  ] {
    (left, top) = (near.x + right, near.y + down)
    frame = Frame { left, top, right: left + width, bottom: top + label_font_size + 2 }
    if not taken.any(other => other.overlaps(frame)) {
      taken.push(frame)
      return frame
    }
  }

  none
}
