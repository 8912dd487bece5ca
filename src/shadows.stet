// Tests a panel against the lines from all the seats to one target, 64 seats at a time.
//
// If the target were a light, the panel would hide it from just the seats in the panel's shadow.
// Whether an eye is in that shadow comes down to three dot products. Vector lanes work those out in
// F32, and a seat that's so near the shadow's edge that rounding could matter is done again in
// whole numbers. So the answers are exact.
import masks
import ./geometry { Offset, Panel, Place, max_millimeters }

const block_size = 64

// The eyes of up to 64 seats. An F32 holds any Millimeters exactly.
type Block { x: [F32; block_size], y: [F32; block_size], z: [F32; block_size] }

// The seats, laid out for vectors. A set of seats is a u64 for each block, with a bit for each
// seat.
pub type House {
  eyes: List<Place>,
  blocks: List<Block>,
  low: Place,  // This and `high` are opposite corners of a box around all the eyes.
  high: Place,
}

pub fn House.new(take eyes: List<Place>) -> House {
  zeros = [F32(0); block_size]
  var blocks = List.filled(eyes.size.ceil_div(block_size), Block { x: zeros, y: zeros, z: zeros })
  var low = eyes.first() else Place { x: 0, y: 0, z: 0 }
  var high = low
  for seat, eye in eyes {
    edit block = blocks[seat / block_size]
    lane = seat % block_size
    (block.x[lane], block.y[lane], block.z[lane]) = (F32(eye.x), F32(eye.y), F32(eye.z))
    low = Place { x: min(low.x, eye.x), y: min(low.y, eye.y), z: min(low.z, eye.z) }
    high = Place { x: max(high.x, eye.x), y: max(high.y, eye.y), z: max(high.z, eye.z) }
  }

  House { eyes, blocks, low, high }
}

// Returns the set of all the seats.
pub fn House.everyone(self) -> List<u64> {
  List.filled_by(
    @blocks.size,
    block => masks.bitmask_x64(lane => block * block_size + lane < @eyes.size),
  )
}

pub fn each_seat(seats: [u64], visit: fn(Size)) {
  for block, mask in seats {
    var rest = mask
    while rest != 0 {
      visit(block * block_size + masks.first_set_bit(rest))
      rest = masks.clear_first_set_bit(rest)
    }
  }
}

// Returns the seats of `among` from which the panel hides the target, or none if there aren't any.
pub fn House.hidden(self, panel: Panel, target: Place, among: [u64]) -> List<u64>? {
  shadow = try Shadow.cast(panel, target)
  if shadow.misses_box(@low, @high) { return none }
  @sweep(shadow, among)
}

const max_area = 8 * max_millimeters * max_millimeters

type Area = Int where -max_area <= it <= max_area

// A cross product of two offsets.
type Normal { x: Area, y: Area, z: Area }

fn cross(a: Offset, b: Offset) -> Normal {
  Normal { x: a.y * b.z - a.z * b.y, y: a.z * b.x - a.x * b.z, z: a.x * b.y - a.y * b.x }
}

fn Normal.dot(self, way: Offset) -> Int { @x * way.x + @y * way.y + @z * way.z }

fn Normal.flipped(self) -> Normal { Normal { x: -@x, y: -@y, z: -@z } }

// Take the dot product of each normal with the way from the target to an eye. The line then meets
// the panel's plane at along/depth and up/depth of the way down its two edges, and the eye is
// beyond that plane if depth is more than panel_depth.
type Shadow { target: Place, along: Normal, up: Normal, depth: Normal, panel_depth: Int }

// Returns none if the target is in the panel's plane, where there's no shadow.
fn Shadow.cast(panel: Panel, target: Place) -> Shadow? {
  to_corner = target.to(panel.corner)
  edge_along = panel.corner.to(panel.along)
  edge_up = panel.corner.to(panel.up)
  along = cross(edge_up, to_corner)
  up = cross(to_corner, edge_along)
  depth = cross(edge_along, edge_up)
  panel_depth = depth.dot(to_corner)
  if panel_depth == 0 { return none }
  if panel_depth > 0 { return Shadow { target, along, up, depth, panel_depth } }
  Shadow {
    target,
    along: along.flipped(),
    up: up.flipped(),
    depth: depth.flipped(),
    panel_depth: -panel_depth,
  }
}

fn Shadow.covers(self, eye: Place) -> Bool {
  way = @target.to(eye)
  depth = @depth.dot(way)
  depth > @panel_depth and 0 <= @along.dot(way) <= depth and 0 <= @up.dot(way) <= depth
}

// Returns true if the whole box is outside one of the shadow's five faces.
fn Shadow.misses_box(self, low: Place, high: Place) -> Bool {
  from = @target.to(low)
  to = @target.to(high)
  highest(@depth.x, @depth.y, @depth.z, from, to) <= @panel_depth
    or highest(@along.x, @along.y, @along.z, from, to) < 0
    or highest(@up.x, @up.y, @up.z, from, to) < 0
    or highest(@depth.x - @along.x, @depth.y - @along.y, @depth.z - @along.z, from, to) < 0
    or highest(@depth.x - @up.x, @depth.y - @up.y, @depth.z - @up.z, from, to) < 0
}

// Returns the largest dot product of (x, y, z) with anything in a box. The difference of two
// normals has twice a normal's range, so the sum may not fit in an Int.
fn highest(x: Int, y: Int, z: Int, from: Offset, to: Offset) -> i128 {
  i128(max(x * from.x, x * to.x)) + max(y * from.y, y * to.y) + max(z * from.z, z * to.z)
}

// One of a shadow's dot products as a function of the eye's place, rounded to F32.
type Gauge { x: F32, y: F32, z: F32, at_origin: F32 }

fn Gauge.new(normal: Normal, target: Place) -> Gauge {
  at_origin = normal.dot(target.to(Place { x: 0, y: 0, z: 0 }))
  Gauge { x: F32(normal.x), y: F32(normal.y), z: F32(normal.z), at_origin: F32(at_origin) }
}

inline fn Gauge.read(self, x: F32, y: F32, z: F32) -> F32 {
  x.mul_add(@x, y.mul_add(@y, z.mul_add(@z, @at_origin)))
}

// Returns a bound on the size of every partial sum in a reading, for any eye in a box.
fn Gauge.magnitude(self, low: Place, high: Place) -> F32 {
  @x.abs() * F32(max(-low.x, high.x))
    + @y.abs() * F32(max(-low.y, high.y))
    + @z.abs() * F32(max(-low.z, high.z))
    + @at_origin.abs()
}

// A rounding is off by at most 2^-24 of the magnitudes that it works on. A clearance has been
// through five: one of its inputs, three in a reading and one in a difference. This allows for 16.
const rounding_allowance: F32 = 1.0 / 1_048_576.0

inline fn lesser(a: F32, b: F32) -> F32 {
  if a < b { a } else { b }
}

simd fn House.sweep(self, shadow: Shadow, among: [u64]) -> List<u64>? {
  require among.size == @blocks.size

  along_gauge = Gauge(shadow.along, shadow.target)
  up_gauge = Gauge(shadow.up, shadow.target)
  depth_gauge = Gauge(shadow.depth, shadow.target)
  panel_depth = F32(shadow.panel_depth)
  margin = rounding_allowance * (
    along_gauge.magnitude(@low, @high) + up_gauge.magnitude(@low, @high)
      + depth_gauge.magnitude(@low, @high) + panel_depth
  )

  var hidden = List.filled(among.size, u64(0)), any_hidden: u64 = 0
  for at, block in @blocks {
    if among[at] == 0 { continue }

    // An eye's clearance is positive if it's inside all five of the shadow's faces.
    var clearance = [F32(0); block_size]
    for lane in 0..block_size {
      (x, y, z) = (block.x[lane], block.y[lane], block.z[lane])
      along = along_gauge.read(x, y, z)
      up = up_gauge.read(x, y, z)
      depth = depth_gauge.read(x, y, z)
      clearance[lane] =
        lesser(lesser(lesser(along, up), lesser(depth - along, depth - up)), depth - panel_depth)
    }

    possible = masks.bitmask_x64(lane => clearance[lane] >= -margin) & among[at]
    if possible == 0 { continue }
    var inside = masks.bitmask_x64(lane => clearance[lane] > margin) & possible
    var doubtful = possible & ~inside
    while doubtful != 0 {
      lane = masks.first_set_bit(doubtful)
      if shadow.covers(@eyes[at * block_size + lane]) { inside |= u64(1) << lane }
      doubtful = masks.clear_first_set_bit(doubtful)
    }

    hidden[at] = inside
    any_hidden |= inside
  }

  if any_hidden == 0 { none } else { hidden }
}
