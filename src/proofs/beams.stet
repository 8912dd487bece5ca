// Why a beam passes over no panel that crosses one of its lines. The crossing is some fraction of
// the way along that line, and no narrowing leaves that fraction out, since the half millimeter
// around the beam and the millimeter around the panel are more than all the rounding.
part of beams

spec fn is_range(
  low: F32,
  high: F32,
  corner: Millimeters,
  along: Millimeters,
  up: Millimeters,
) -> Bool {
  identical(low, F32(extent(corner, along, up).0))
    and identical(high, F32(extent(corner, along, up).1))
}

pub spec fn is_around(low: Triple, high: Triple, panel: Panel) -> Bool {
  opaque

  is_range(low.x, high.x, panel.corner.x, panel.along.x, panel.up.x)
    and is_range(low.y, high.y, panel.corner.y, panel.along.y, panel.up.y)
    and is_range(low.z, high.z, panel.corner.z, panel.along.z, panel.up.z)
}

pub spec fn Beam.reaches(self, low: Triple, high: Triple) -> Bool {
  opaque

  @may_meet(low, high)
}

// The fraction is cut down to a whole number of these parts, which an F64 can hold.
const parts = 1 << 30

spec fn fraction_of(count: Int) -> F64 { F64(count) / 1_073_741_824.0 }

proof fn parts_stay_below(share: Share, way: Int, limit: Int) {
  spec count = share.part * parts / share.whole

  require 0 < share.part < share.whole, -1_000_000 <= way <= 1_000_000
  require share.part * way <= share.whole * limit

  claim 0 <= count <= parts, count * way <= parts * limit + 1_000_000
}

// Says that at this fraction, a line that goes `way` is short of `limit` by more than half a unit.
spec fn is_short_of(fraction: F64, way: F64, limit: F64) -> Bool {
  0.0 <= fraction <= 1.0
    and -1.1e6 <= way <= 1.1e6
    and -2.1e6 <= limit <= 2.1e6
    and fraction * way <= limit - 0.6
}

proof fn fraction_is_short(count: Int, way: Int, limit: Int, side: F64, edge: F64) {
  require 0 <= count <= parts, -1_000_000 <= way <= 1_000_000, -2_000_000 <= limit <= 2_000_000
  require count * way <= parts * limit + 1_000_000
  require -1.1e6 <= side <= 1.1e6,
    -2.1e6 <= edge <= 2.1e6,
    side <= F64(way),
    edge >= F64(limit) + 0.7
  claim is_short_of(fraction_of(count), side, edge)
}

proof fn high_edge_keeps(fraction: F64, side: F32, edge: F32) {
  spec at_edge = F64(edge * (1.0 / side))

  require is_short_of(fraction, F64(side), F64(edge)),
    0.05 <= side <= 1.1e6 or -1.1e6 <= side <= -0.05,
    -2.1e6 <= edge <= 2.1e6

  claim if 1.0 / side > 0.0 { fraction <= at_edge } else { at_edge <= fraction }
}

proof fn low_edge_keeps(fraction: F64, side: F32, edge: F32) {
  spec at_edge = F64(edge * (1.0 / side))

  require is_short_of(fraction, -F64(side), -F64(edge)),
    0.05 <= side <= 1.1e6 or -1.1e6 <= side <= -0.05,
    -2.1e6 <= edge <= 2.1e6

  claim if 1.0 / side > 0.0 { at_edge <= fraction } else { fraction <= at_edge }
}

proof fn low_side_is_clear(
  light: Millimeters,
  center: Millimeters,
  half: Millimeters,
  place: Millimeters,
) {
  spec side = F32(center) - F32(half) - 0.5 - F32(light)

  require half >= 0, -500_000 <= center - half <= place

  claim F64(side) <= F64(place - light), 0.05 <= side <= 1.1e6 or -1.1e6 <= side <= -0.05

  prove (F64(side) - F64(center - half - light) + 0.5).abs() <= 0.4
  cases center - half - light >= 1
}

proof fn high_side_is_clear(
  light: Millimeters,
  center: Millimeters,
  half: Millimeters,
  place: Millimeters,
) {
  spec side = F32(center) + F32(half) + 0.5 - F32(light)

  require half >= 0, place <= center + half <= 500_000

  claim -F64(side) <= F64(light - place), 0.05 <= side <= 1.1e6 or -1.1e6 <= side <= -0.05

  prove (F64(side) - F64(center + half - light) - 0.5).abs() <= 0.4
  cases center + half - light >= 0
}

proof fn edge_is_near(edge: Int, light: Millimeters) {
  spec found = F32(edge) - F32(light)

  require -1_500_001 <= edge <= 1_500_001

  claim -2.1e6 <= found <= 2.1e6
  claim F64(found) >= F64(edge - 1 - light) + 0.7, -F64(found) >= F64(light - edge - 1) + 0.7
}

spec fn is_kept(fraction: F64, fractions: (F32, F32)) -> Bool {
  opaque

  0.0 <= fractions.0 <= 2.0
    and -1.0 <= fractions.1 <= 1.0
    and F64(fractions.0) <= fraction <= F64(fractions.1)
}

proof fn axis_keeps(
  share: Share,
  fractions: (F32, F32),
  light: Millimeters,
  center: Millimeters,
  half: Millimeters,
  place: Millimeters,
  corner: Millimeters,
  along: Millimeters,
  up: Millimeters,
) {
  spec count = share.part * parts / share.whole
  spec (low, high) = (extent(corner, along, up).0, extent(corner, along, up).1)

  require 0 < share.part < share.whole, is_between_corners(share, light, place, corner, along, up)
  require half >= 0, -500_000 <= center - half <= place <= center + half <= 500_000
  require is_kept(fraction_of(count), fractions)

  claim is_kept(
    fraction_of(count),
    Spread(F32(light), F32(center), F32(half)).narrow(fractions, F32(low), F32(high)),
  )

  low_side = F32(center) - F32(half) - 0.5 - F32(light)
  high_side = F32(center) + F32(half) + 0.5 - F32(light)
  low_side_is_clear(light, center, half, place)
  high_side_is_clear(light, center, half, place)
  edge_is_near(low, light)
  edge_is_near(high, light)
  parts_stay_below(share, place - light, high - 1 - light)
  parts_stay_below(share, light - place, light - low - 1)
  fraction_is_short(
    count,
    place - light,
    high - 1 - light,
    F64(low_side),
    F64(F32(high) - F32(light)),
  )
  fraction_is_short(
    count,
    light - place,
    light - low - 1,
    -F64(high_side),
    -F64(F32(low) - F32(light)),
  )
  high_edge_keeps(fraction_of(count), low_side, F32(high) - F32(light))
  low_edge_keeps(fraction_of(count), high_side, F32(low) - F32(light))
}

proof fn box_is_met(
  low: Triple,
  high: Triple,
  panel: Panel,
  light: Place,
  extent: Extent,
  place: Place,
) {
  spec beam = Beam(light, Bounds.of(extent))

  require is_around(low, high, panel), extent.has(place), is_in_the_way(panel, light, place)

  claim beam.reaches(low, high)

  unfold beam.reaches(low, high)
  share = crossing_share(panel, light, place)
  (center, half) = (extent.center(), extent.half())
  (corner, along, up) = (panel.corner, panel.along, panel.up)
  across = beam.x.narrow((0.0, 1.0), low.x, high.x)
  deep = beam.y.narrow(across, low.y, high.y)
  crossing_is_between_corners(panel, light, place)
  parts_stay_below(share, 0, 0)
  fraction = fraction_of(share.part * parts / share.whole)
  axis_keeps(share, (0.0, 1.0), light.x, center.x, half.x, place.x, corner.x, along.x, up.x)
  axis_keeps(share, across, light.y, center.y, half.y, place.y, corner.y, along.y, up.y)
  axis_keeps(share, deep, light.z, center.z, half.z, place.z, corner.z, along.z, up.z)
  something_is_left(fraction, beam.z.narrow(deep, low.z, high.z))
}

proof fn something_is_left(fraction: F64, fractions: (F32, F32)) {
  require is_kept(fraction, fractions)
  claim fractions.0 <= fractions.1
}
