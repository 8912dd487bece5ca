// A *beam* is all the lines from one place to a box. Most panels are nowhere near any of them, and
// this passes over those 16 at a time.
import masks
import ./cloud { Bounds, Triple, Triples, each_bit, greater, lanes, lesser }
import ./extents { Extent }
import ./geometry {
  Millimeters, Panel, Place, Share, crossing_is_between_corners, crossing_share, is_between_corners,
}
import ./views { is_in_the_way }

part proofs/beams

// The boxes around 16 panels, by their lowest and highest corners. `used` has a bit for each lane
// that holds one.
type Rack { lows: Triples = Triples {}, highs: Triples = Triples {}, used: u16 = 0 }

pub type Racks { racks: List<Rack> }

pub fn Racks.new(count: Size) -> Racks {
  claim result.has_room_for(count)

  Racks { racks: List.filled(count.ceil_div(lanes), Rack {}) }
}

pub spec fn Racks.has_room_for(self, count: Int) -> Bool {
  @racks.size == (count + lanes - 1) / lanes
}

// Says that this box goes around a panel, with enough to spare for rounding.
pub spec fn Racks.has_box(self, at: Int, panel: Panel) -> Bool {
  0 <= at
    and @racks.get(at / lanes) is some(rack)
    and has_bit(rack.used, at % lanes)
    and is_around(rack.lows.at(at % lanes), rack.highs.at(at % lanes), panel)
}

// Sets one box, to go around a panel that may slide to the right by anything from `least` to
// `most`.
pub fn Racks.put(edit self, at: Size, panel: Panel, least: Int, most: Int) {
  claim @racks.size == old @racks.size
  claim if least == 0 and most == 0 { @has_box(at, panel) }
  claim every other: Size {
    every kept: Panel {
      if other != at and (old self).has_box(other, kept) { @has_box(other, kept) }
    }
  }

  (low, high) = box_around(panel, least, most)
  edit rack = @racks[at / lanes]
  rack.lows.put(at % lanes, low)
  rack.highs.put(at % lanes, high)
  rack.used |= u16(1) << (at % lanes)
}

inline fn box_around(panel: Panel, least: Int, most: Int) -> (Triple, Triple) {
  claim if least == 0 and most == 0 { is_around(result.0, result.1, panel) }

  x = extent(panel.corner.x, panel.along.x, panel.up.x)
  y = extent(panel.corner.y, panel.along.y, panel.up.y)
  z = extent(panel.corner.z, panel.along.z, panel.up.z)
  (
    Triple { x: F32(x.0 + least), y: F32(y.0), z: F32(z.0) },
    Triple { x: F32(x.1 + most), y: F32(y.1), z: F32(z.1) },
  )
}

// Returns a panel's range on one axis, and a millimeter more at each end, which covers any
// rounding.
fn extent(corner: Millimeters, along: Millimeters, up: Millimeters) -> (Int, Int) {
  opposite = along + up - corner
  (min(min(corner, opposite), min(along, up)) - 1, max(max(corner, opposite), max(along, up)) + 1)
}

pub fn Racks.count(self) -> Size { @racks.size }

// Visits, in order, each box that may meet a line from the light to the bounds.
pub inline fn Racks.each_in_beam(self, light: Place, bounds: Bounds, visit: fn(Size)) {
  beam = Beam(light, bounds)
  for at in 0..@count() {
    each_bit(@in_beam(at, beam), lane => visit(at * lanes + lane))
  }
}

// Returns a bit for each box of one rack that may be in the beam.
pub inline fn Racks.in_beam(self, rack: Size, beam: Beam) -> u16 {
  claim every lane in 0..lanes {
    has_bit(result, lane) == @may_be_in(rack * lanes + lane, beam)
  }

  boxes = @racks[rack]
  boxes.used & masks.bitmask_x16(lane => beam.may_meet(boxes.lows.at(lane), boxes.highs.at(lane)))
}

pub spec fn Racks.may_be_in(self, at: Int, beam: Beam) -> Bool {
  0 <= at
    and @racks.get(at / lanes) is some(rack)
    and has_bit(rack.used, at % lanes)
    and beam.reaches(rack.lows.at(at % lanes), rack.highs.at(at % lanes))
}

// A beam passes over no panel that crosses one of its lines.
pub proof fn beam_meets(
  racks: Racks,
  at: Int,
  panel: Panel,
  light: Place,
  extent: Extent,
  place: Place,
) {
  require racks.has_box(at, panel), extent.has(place)
  claim if is_in_the_way(panel, light, place) {
    racks.may_be_in(at, Beam(light, Bounds.of(extent)))
  }

  if is_in_the_way(panel, light, place) {
    rack = racks.racks[at / lanes]
    box_is_met(rack.lows.at(at % lanes), rack.highs.at(at % lanes), panel, light, extent, place)
  }
}

pub type Beam { x: Spread, y: Spread, z: Spread }

// On one axis, some fraction of the way to the box, the lines run from that fraction of `low` to
// that fraction of `high`, counting from the light. These are 1/low and 1/high.
type Spread { light: F32, per_low: F32, per_high: F32 }

pub inline fn Beam.new(from: Place, box: Bounds) -> Beam {
  light = Triple.of(from)
  Beam {
    x: Spread(light.x, box.center.x, box.half.x),
    y: Spread(light.y, box.center.y, box.half.y),
    z: Spread(light.z, box.center.z, box.half.z),
  }
}

// The box is made half a millimeter larger, so that no side of it is level with the light.
inline fn Spread.new(light: F32, center: F32, half: F32) -> Spread {
  Spread {
    light,
    per_low: 1.0 / (center - half - 0.5 - light),
    per_high: 1.0 / (center + half + 0.5 - light),
  }
}

// Narrows a range of fractions to those at which the lines reach something from `low` to `high`.
inline fn Spread.narrow(self, fractions: (F32, F32), low: F32, high: F32) -> (F32, F32) {
  var (from, to) = fractions
  (at_high, at_low) = ((high - @light) * @per_low, (low - @light) * @per_high)
  to = if @per_low > 0.0 { lesser(to, at_high) } else { to }
  from = if @per_low > 0.0 { from } else { greater(from, at_high) }
  from = if @per_high > 0.0 { greater(from, at_low) } else { from }
  to = if @per_high > 0.0 { to } else { lesser(to, at_low) }
  (from, to)
}

// Returns false if the box with these corners is surely outside the beam.
inline fn Beam.may_meet(self, low: Triple, high: Triple) -> Bool {
  across = @x.narrow((0.0, 1.0), low.x, high.x)
  (from, to) = @z.narrow(@y.narrow(across, low.y, high.y), low.z, high.z)
  from <= to
}
