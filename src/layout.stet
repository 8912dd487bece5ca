// Where things go on the map, in pixels. The stage is at the top, and y runs down the page.
import unicode
import ./geometry { Place }
import ./scene { Seat }

// At this scale, seats that are half a meter apart don't overlap.
const millimeters_per_pixel = 25
pub const pixels_per_meter = 1000 / millimeters_per_pixel

pub data Pixel { x: Int, y: Int }
pub data Frame { left: Int, top: Int, right: Int, bottom: Int }

pub fn pixel_of(place: Place) -> Pixel {
  Pixel { x: place.x / millimeters_per_pixel, y: -place.y / millimeters_per_pixel }
}

pub fn Pixel.padded(self, by: Int) -> Frame {
  Frame { left: @x - by, top: @y - by, right: @x + by, bottom: @y + by }
}

pub fn Frame.joined(self, other: Frame) -> Frame {
  Frame {
    left: min(@left, other.left),
    top: min(@top, other.top),
    right: max(@right, other.right),
    bottom: max(@bottom, other.bottom),
  }
}

pub fn Frame.overlaps(self, other: Frame) -> Bool {
  (@left < other.right) & (other.left < @right) & (@top < other.bottom) & (other.top < @bottom)
}

// An SVG can't measure its text, so this allows for a wide font.
pub fn text_width(text: Str, font_size: Int) -> Int {
  unicode.display_width(text) * font_size * 3 / 5
}

pub const section_font_size = 13
pub const seat_radius = 9

// Some seats of one section, which are drawn together. The frame has room for the section's name at
// the top, and `drop` is how far down the page it was moved.
pub data Tier { section: Text, seats: List<Size>, frame: Frame, drop: Int }

// A circle is above the stalls, and one box may be above another, so in a true plan they would
// cover each other. This moves each tier down the page until it's clear of those before it.
pub fn tiers(seats: [Seat]) -> List<Tier> {
  var by_section = Map<Str, List<Size>>(), placed = List<Tier>(), taken = List<Frame>()
  for at, seat in seats { by_section.get_or_insert(seat.section, []).push(at) }
  for section, own in by_section {
    var rest = copy own
    while not rest.is_empty() {
      tier = take_tier(seats, edit rest)
      around = frame_around(seats, tier)
      right = max(around.right, around.left + text_width(section, section_font_size) + 20)
      frame = drop_clear(Frame { ..around, top: around.top - section_font_size, right }, edit taken)
      placed.push(Tier { section, seats: tier, frame, drop: frame.bottom - around.bottom })
    }
  }

  placed
}

// Moves a frame down until it's clear, and adds it to `taken`. That's in order from the top of the
// page, so a frame that has been passed can't be met again.
fn drop_clear(start: Frame, edit taken: List<Frame>) -> Frame {
  var frame = start
  for other in taken {
    if not other.overlaps(frame) { continue }
    top = other.bottom + 12
    frame = Frame { ..frame, top, bottom: top + frame.bottom - frame.top }
  }

  taken.insert(taken.partition_point(other => other.top <= frame.top), frame)
  frame
}

// Takes each seat out of `rest`, unless its mark would cover the middle of one that was taken.
fn take_tier(seats: [Seat], edit rest: List<Size>) -> List<Size> {
  var tier = List<Size>(), taken = Taken(frame_around(seats, rest))
  for at in replace(edit rest, []) {
    middle = pixel_of(seats[at].eye).padded(seat_radius / 2 + 1)
    if taken.overlaps(middle) {
      rest.push(at)
    } else {
      taken.add(middle)
      tier.push(at)
    }
  }

  tier
}

fn frame_around(seats: [Seat], chosen: [Size]) -> Frame {
  var frame = pixel_of(seats[chosen[0]].eye).padded(26)
  for at in chosen { frame = frame.joined(pixel_of(seats[at].eye).padded(26)) }
  frame
}

// Returns where each seat is drawn, once its tier has been moved.
pub fn seat_pixels(seats: [Seat], placed: [Tier]) -> List<Pixel> {
  var pixels = seats.map(seat => pixel_of(seat.eye))
  for tier in placed {
    for at in tier.seats { pixels[at].y += tier.drop }
  }

  pixels
}

// What's been drawn in one area of the page. Each cell of a grid has a chain of the frames that
// touch it, which starts in `heads`. Links are counted from 1, and 0 ends a chain.
//
// There are also dots, half a cell apart. In a crowd, nearly any frame has a dot that another has
// taken, and that's quicker to find.
pub type Taken {
  pub readonly area: Frame,
  cell_bits: CellBits,
  columns: Size,
  heads: List<u32>,
  links: List<Link> = [],
  frames: List<Frame> = [],
  is_dot_taken: List<Bool>,
}

type CellBits = Int where 4 <= it < 64

data Link { frame: u32, next: u32 }

pub fn Taken.new(area: Frame) -> Taken {
  (width, height) = (area.right - area.left, area.bottom - area.top)

  // Cells are 16 pixels on a side, or larger if it would take more than 128 of them to cross.
  cell_bits = max(4, max(width, height).bit_width() - 7)
  columns = (width >> cell_bits) + 1
  cells = columns * ((height >> cell_bits) + 1)
  Taken {
    area,
    cell_bits,
    columns,
    heads: List.filled(cells, 0),
    is_dot_taken: List.filled(4 * cells, false),
  }
}

// Returns the columns and rows of the cells that a frame touches. Both ends are included.
inline fn Taken.cells(self, frame: Frame) -> Frame {
  Frame {
    left: (max(frame.left, @area.left) - @area.left) >> @cell_bits,
    top: (max(frame.top, @area.top) - @area.top) >> @cell_bits,
    right: (min(frame.right, @area.right) - @area.left) >> @cell_bits,
    bottom: (min(frame.bottom, @area.bottom) - @area.top) >> @cell_bits,
  }
}

// Returns the columns and rows of the dots that are inside a frame. The far ends aren't included.
// A dot is at the middle of a pixel, so it's never on an edge.
inline fn Taken.dots(self, frame: Frame) -> Frame {
  (bits, rounding) = (@cell_bits - 1, (1 << (@cell_bits - 1)) - 1)
  Frame {
    left: (max(frame.left, @area.left) - @area.left + rounding) >> bits,
    top: (max(frame.top, @area.top) - @area.top + rounding) >> bits,
    right: (min(frame.right, @area.right) - @area.left + rounding) >> bits,
    bottom: (min(frame.bottom, @area.bottom) - @area.top + rounding) >> bits,
  }
}

pub fn Taken.add(edit self, frame: Frame) {
  if not @area.overlaps(frame) { return }
  cells = @cells(frame)
  for row in cells.top..=cells.bottom {
    for edit head in @heads[row * @columns..][cells.left..cells.right + 1] {
      @links.push(Link { frame: u32(@frames.size), next: head })
      head = u32(@links.size)
    }
  }

  @frames.push(frame)
  dots = @dots(frame)
  for row in dots.top..dots.bottom {
    for column in dots.left..dots.right { @is_dot_taken[2 * row * @columns + column] = true }
  }
}

// The frame has to be inside the area.
fn Taken.overlaps(self, frame: Frame) -> Bool {
  dots = @dots(frame)
  for row in dots.top..dots.bottom {
    for column in dots.left..dots.right {
      if @is_dot_taken[2 * row * @columns + column] { return true }
    }
  }

  cells = @cells(frame)
  for row in cells.top..=cells.bottom {
    for head in @heads[row * @columns..][cells.left..cells.right + 1] {
      var next = head
      while next != 0 {
        link = @links[next - 1]
        if @frames[link.frame].overlaps(frame) { return true }
        next = link.next
      }
    }
  }

  false
}

pub const label_font_size = 11

// Returns a frame that's around every place where `place_label` may put this label.
pub fn label_room(width: Int, near: Pixel) -> Frame {
  Frame {
    left: near.x - width - 12,
    top: near.y - 38,
    right: near.x + width + 12,
    bottom: near.y + 38,
  }
}

// Finds room for a label beside a pixel, and adds it to `taken`. Returns none if it's too crowded.
pub fn place_label(width: Int, near: Pixel, edit taken: Taken) -> Frame? {
  require taken.area.joined(label_room(width, near)) == taken.area

  centered = -width / 2
  for (right, down) in [
    (centered, -23),
    (centered, 10),
    (11, -6),
    (-11 - width, -6),
    (centered, -37),
    (centered, 24),
  ] {
    (left, top) = (near.x + right, near.y + down)
    frame = Frame { left, top, right: left + width, bottom: top + label_font_size + 2 }
    if not taken.overlaps(frame) {
      taken.add(frame)
      return frame
    }
  }

  none
}
