// Tests panels against the lines from one place to all the places of a cloud.
//
// If that one place were a light, a panel would hide from it just the places in the panel's shadow.
// Whether a place is in that shadow comes down to three dot products. Vector lanes work those out
// in F32: first for the boxes around 16 blocks, and then for the places in each block that the
// shadow's edge runs through. A place that's so near the edge that rounding could matter is done
// again in whole numbers. So the answers are exact.
import masks
import ./beams { Racks }
import ./cloud {
  Block, Bounds, Cloud, Triple, block_size, each_bit, lanes, lesser, rounding_allowance,
}
import ./geometry { Offset, Panel, Place, max_millimeters }
import ./scene { Curtain }

// Panels, laid out for vectors.
pub type Scenery { panels: List<Panel>, racks: Racks }

pub fn Scenery.new(take panels: List<Panel>) -> Scenery {
  var racks = Racks(panels.size)
  for at, panel in panels { racks.put(at, panel, 0, 0) }
  Scenery { panels, racks }
}

pub fn Scenery.of(curtains: [Curtain]) -> Scenery {
  Scenery(curtains.map(curtain => curtain.panel()))
}

// The places of one block that a panel is the first to hide.
pub data Cover { panel: u32, block: u32, places: u64 }

// Removes from the set `open` each place that a panel hides from the light, and says which panel
// did so in `covers`, in the order of the panels and then of the blocks.
pub simd fn Scenery.cast(
  self,
  light: Place,
  cloud: Cloud,
  edit open: [u64],
  edit covers: List<Cover>,
) {
  require open.size == cloud.blocks.size

  @racks.each_in_beam(light, cloud.bounds, panel => {
    shade(@panels[panel], light, cloud, edit open, (block, places) => {
      covers.push(Cover { panel: u32(panel), block: u32(block), places })
    })
  })
}

// Returns true if a panel hides any of the set `open`, and may then leave some out of that set.
pub simd fn Scenery.hides_any(self, light: Place, cloud: Cloud, edit open: [u64]) -> Bool {
  require open.size == cloud.blocks.size

  var is_hidden = false
  @racks.each_in_beam(light, cloud.bounds, panel => {
    if is_hidden { return }
    shade(@panels[panel], light, cloud, edit open, (_, _) => { is_hidden = true })
  })

  is_hidden
}

inline fn scaled(a: Triple, by: F32) -> Triple { Triple { x: a.x * by, y: a.y * by, z: a.z * by } }

inline fn absolute(a: Triple) -> Triple { Triple { x: a.x.abs(), y: a.y.abs(), z: a.z.abs() } }

inline fn dot_plus(a: Triple, b: Triple, plus: F32) -> F32 {
  a.x.mul_add(b.x, a.y.mul_add(b.y, a.z.mul_add(b.z, plus)))
}

// Returns the largest dot product of a normal with anything in a box.
inline fn highest(normal: Triple, center: Triple, half: Triple) -> F32 {
  dot_plus(normal, center, dot_plus(absolute(normal), half, 0.0))
}

const max_area = 8 * max_millimeters * max_millimeters

type Area = Int where -max_area <= it <= max_area

// A cross product of two offsets.
type Normal { x: Area, y: Area, z: Area }

inline fn cross(a: Offset, b: Offset) -> Normal {
  Normal { x: a.y * b.z - a.z * b.y, y: a.z * b.x - a.x * b.z, z: a.x * b.y - a.y * b.x }
}

inline fn Normal.dot(self, way: Offset) -> Int { @x * way.x + @y * way.y + @z * way.z }

// A dot product as a function of the place, rounded to F32.
type Gauge { normal: Triple, at_origin: F32 }

inline fn Gauge.new(normal: Normal, light: Place, sign: F32) -> Gauge {
  at_origin = normal.dot(light.to(Place { x: 0, y: 0, z: 0 }))
  Gauge {
    normal: scaled(Triple { x: F32(normal.x), y: F32(normal.y), z: F32(normal.z) }, sign),
    at_origin: F32(at_origin) * sign,
  }
}

inline fn Gauge.read(self, place: Triple) -> F32 { dot_plus(place, @normal, @at_origin) }

// Returns a bound on the size of every partial sum in a reading, for any place in a box.
inline fn Gauge.magnitude(self, bounds: Bounds) -> F32 {
  highest(absolute(@normal), absolute(bounds.center), bounds.half) + @at_origin.abs()
}

// The line from the light to a place meets the panel's plane at along/depth and up/depth of the way
// down its two edges, and the place is beyond that plane if depth is more than panel_depth. A
// place's *clearance* is positive if it's inside all five of the shadow's faces, and rounding
// changes it by less than `margin`.
type Shadow { along: Gauge, up: Gauge, depth: Gauge, panel_depth: F32, margin: F32 }

// Returns none if the light is in the panel's plane, where there's no shadow.
inline fn Shadow.cast(panel: Panel, light: Place, bounds: Bounds) -> Shadow? {
  to_corner = light.to(panel.corner)
  edge_along = panel.corner.to(panel.along)
  edge_up = panel.corner.to(panel.up)
  normal = cross(edge_along, edge_up)
  exact_depth = normal.dot(to_corner)
  if exact_depth == 0 { return none }

  sign = F32(exact_depth).sign()
  along = Gauge(cross(edge_up, to_corner), light, sign)
  up = Gauge(cross(to_corner, edge_along), light, sign)
  depth = Gauge(normal, light, sign)
  panel_depth = F32(exact_depth).abs()
  magnitude = along.magnitude(bounds) + up.magnitude(bounds) + depth.magnitude(bounds) + panel_depth
  Shadow { along, up, depth, panel_depth, margin: rounding_allowance * magnitude }
}

inline fn Shadow.clearance(self, place: Triple) -> F32 {
  (along, up, depth) = (@along.read(place), @up.read(place), @depth.read(place))
  lesser(lesser(lesser(along, up), lesser(depth - along, depth - up)), depth - @panel_depth)
}

// Returns a bound on the clearances in a box: an upper one if `side` is 1, and a lower one if -1.
inline fn Shadow.clearance_bound(self, box: Bounds, side: F32) -> F32 {
  (along, up, depth) = (@along.read(box.center), @up.read(box.center), @depth.read(box.center))
  near_along = along + side * swing(@along.normal, box)
  near_up = up + side * swing(@up.normal, box)
  far_along = depth - along + side * swing(@depth.normal.minus(@along.normal), box)
  far_up = depth - up + side * swing(@depth.normal.minus(@up.normal), box)
  beyond = depth - @panel_depth + side * swing(@depth.normal, box)
  lesser(lesser(lesser(near_along, near_up), lesser(far_along, far_up)), beyond)
}

inline fn swing(normal: Triple, box: Bounds) -> F32 { dot_plus(absolute(normal), box.half, 0.0) }

// Returns the places that are surely in the shadow, and those that may be.
inline fn Shadow.sweep(self, block: Block) -> (u64, u64) {
  var sure: u64 = 0, possible: u64 = 0
  for part in 0..block_size / lanes {
    var clearance = [F32(0); lanes]
    for lane in 0..lanes { clearance[lane] = @clearance(block.at(part * lanes + lane)) }
    sure |= u64(masks.bitmask_x16(lane => clearance[lane] > @margin)) << (part * lanes)
    possible |= u64(masks.bitmask_x16(lane => clearance[lane] >= -@margin)) << (part * lanes)
  }

  (sure, possible)
}

// Removes from `open` the places that the panel hides, and passes them on a block at a time.
inline fn shade(panel: Panel, light: Place, cloud: Cloud, edit open: [u64], found: fn(Size, u64)) {
  shadow = Shadow.cast(panel, light, cloud.bounds) else return
  for group, boxes in cloud.boxes {
    var most = [F32(0); lanes], least = [F32(0); lanes]
    for lane in 0..lanes {
      most[lane] = shadow.clearance_bound(boxes.at(lane), 1.0)
      least[lane] = shadow.clearance_bound(boxes.at(lane), -1.0)
    }

    touched = masks.bitmask_x16(lane => most[lane] >= -shadow.margin) & boxes.used
    covered = masks.bitmask_x16(lane => least[lane] > shadow.margin)
    each_bit(touched, lane => {
      block = group * lanes + lane
      var hidden = open[block]
      if hidden != 0 and (covered >> lane) & 1 == 0 {
        (sure, possible) = shadow.sweep(cloud.blocks[block])
        doubtful = hidden & possible & ~sure
        hidden &= sure
        if doubtful != 0 {
          hidden |= exactly_hidden(panel, light, cloud, block, doubtful)
        }
      }

      if hidden != 0 {
        open[block] &= ~hidden
        found(block, hidden)
      }
    })
  }
}

fn exactly_hidden(panel: Panel, light: Place, cloud: Cloud, block: Size, among: u64) -> u64 {
  var hidden: u64 = 0
  each_bit(among, lane => {
    if panel.crosses(light, cloud.place(block * block_size + lane)) { hidden |= u64(1) << lane }
  })

  hidden
}
