// A *beam* is all the lines from one place to a box. Most panels are nowhere near any of them, and
// this passes over those 16 at a time.
import masks
import ./cloud { Bounds, Triple, Triples, each_bit, greater, lanes, lesser }
import ./geometry { Panel, Place }

// The boxes around 16 panels, by their lowest and highest corners. `used` has a bit for each lane
// that holds one.
type Rack { lows: Triples = Triples {}, highs: Triples = Triples {}, used: u16 = 0 }

pub type Racks { racks: List<Rack> }

pub fn Racks.new(count: Size) -> Racks {
  Racks { racks: List.filled(count.ceil_div(lanes), Rack {}) }
}

// Sets one box, to go around a panel that may slide to the right by anything from `least` to
// `most`.
pub fn Racks.put(edit self, at: Size, panel: Panel, least: Int, most: Int) {
  x = extent(panel.corner.x, panel.along.x, panel.up.x)
  y = extent(panel.corner.y, panel.along.y, panel.up.y)
  z = extent(panel.corner.z, panel.along.z, panel.up.z)
  edit rack = @racks[at / lanes]
  rack.lows.put(at % lanes, Triple { x: x.0 + F32(least), y: y.0, z: z.0 })
  rack.highs.put(at % lanes, Triple { x: x.1 + F32(most), y: y.1, z: z.1 })
  rack.used |= u16(1) << (at % lanes)
}

// Returns a panel's range on one axis, and a millimeter more at each end, which covers any
// rounding.
fn extent(corner: Int, along: Int, up: Int) -> (F32, F32) {
  opposite = along + up - corner
  (
    F32(min(min(corner, opposite), min(along, up)) - 1),
    F32(max(max(corner, opposite), max(along, up)) + 1),
  )
}

// Visits, in order, each box that may meet a line from the light to the bounds.
pub inline fn Racks.each_in_beam(self, light: Place, bounds: Bounds, visit: fn(Size)) {
  beam = Beam(Triple.of(light), bounds)
  for at, rack in @racks {
    each_bit(beam.may_meet(rack), lane => visit(at * lanes + lane))
  }
}

type Beam { x: Spread, y: Spread, z: Spread }

// On one axis, some fraction of the way to the box, the lines run from that fraction of `low` to
// that fraction of `high`, counting from the light. These are 1/low and 1/high.
type Spread { light: F32, per_low: F32, per_high: F32 }

inline fn Beam.new(light: Triple, box: Bounds) -> Beam {
  Beam {
    x: Spread(light.x, box.center.x, box.half.x),
    y: Spread(light.y, box.center.y, box.half.y),
    z: Spread(light.z, box.center.z, box.half.z),
  }
}

// The box is made half a millimeter larger, so that no side of it is level with the light.
inline fn Spread.new(light: F32, center: F32, half: F32) -> Spread {
  Spread {
    light,
    per_low: 1.0 / (center - half - 0.5 - light),
    per_high: 1.0 / (center + half + 0.5 - light),
  }
}

// Narrows a range of fractions to those at which the lines reach something from `low` to `high`.
inline fn Spread.narrow(self, fractions: (F32, F32), low: F32, high: F32) -> (F32, F32) {
  var (from, to) = fractions
  (at_high, at_low) = ((high - @light) * @per_low, (low - @light) * @per_high)
  to = if @per_low > 0.0 { lesser(to, at_high) } else { to }
  from = if @per_low > 0.0 { from } else { greater(from, at_high) }
  from = if @per_high > 0.0 { greater(from, at_low) } else { from }
  to = if @per_high > 0.0 { to } else { lesser(to, at_low) }
  (from, to)
}

// Returns a bit for each panel whose box is in the beam.
inline fn Beam.may_meet(self, rack: Rack) -> u16 {
  rack.used & masks.bitmask_x16(lane => {
    (low, high) = (rack.lows.at(lane), rack.highs.at(lane))
    across = @x.narrow((0.0, 1.0), low.x, high.x)
    (from, to) = @z.narrow(@y.narrow(across, low.y, high.y), low.z, high.z)
    from <= to
  })
}
