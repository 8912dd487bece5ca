// Tests panels against the lines from one place to all the places of a cloud.
//
// If that one place were a light, a panel would hide from it just the places in the panel's shadow.
// Whether a place is in that shadow comes down to three dot products. Vector lanes work those out
// in F32: first for the boxes around 16 blocks, and then for the places in each block that the
// shadow's edge runs through. A place that's so near the edge that rounding could matter is done
// again in whole numbers. So the answers are exact.
import masks
import ./beams { Beam, Racks, beam_meets }
import ./cloud {
  Block, Bounds, Boxes, Cloud, Triple, block_size, each_bit, holds, is_group_of, lanes, lesser,
  rounding_allowance,
}
import ./extents { Extent }
import ./geometry { Millimeters, Offset, Panel, Place, max_millimeters, volume }
import ./rounding {
  conversion_is_near, difference_is_near, is_in_range, is_near, max_factor, order_is_kept, size_of,
  step_is_near, sum_is_near, whole,
}
import ./scene { Curtain }
import ./views { is_first_in_the_way, is_in_the_way, is_visible }

part proofs/shadows, proofs/casting

// Panels, laid out for vectors.
pub type Scenery { pub readonly panels: List<Panel>, racks: Racks }
  claim @racks.has_room_for(@panels.size)
    and every at, panel in @panels { @racks.has_box(at, panel) }

pub fn Scenery.new(take panels: List<Panel>) -> Scenery {
  claim result.panels == old panels

  var racks = Racks(panels.size)
  for at, panel in panels { racks.put(at, panel, 0, 0) }

  Scenery { panels, racks }
}

pub fn Scenery.of(curtains: [Curtain]) -> Scenery {
  claim result.panels == curtains.map(curtain => curtain.panel())

  Scenery(curtains.map(curtain => curtain.panel()))
}

// The places of one block that a panel is the first to hide.
pub data Cover { panel: u32, block: u32, places: u64 } where places != 0

// Says that a cover is of places that were in the set `start`, and that it blames the right panel.
pub spec fn Cover.is_true(self, start: [u64], panels: [Panel], light: Place, cloud: Cloud) -> Bool {
  @places != 0 and @block < start.size and every lane in 0..block_size {
    if has_bit(@places, lane) {
      has_bit(start[@block], lane)
        and is_first_in_the_way(panels, @panel, light, cloud.at(@block, lane))
    }
  }
}

pub spec fn is_covered(covers: [Cover], block: Int, lane: Int) -> Bool {
  any cover in covers { cover.block == block and has_bit(cover.places, lane) }
}

// Says that `open` is just those of the set `start` that are in sight from the light.
pub spec fn are_in_sight(
  open: [u64],
  start: [u64],
  panels: [Panel],
  light: Place,
  cloud: Cloud,
) -> Bool {
  open.size == start.size and every block in 0..open.size {
    every lane in 0..block_size {
      has_bit(open[block], lane)
        == (has_bit(start[block], lane) and is_visible(panels, light, cloud.at(block, lane)))
    }
  }
}

// Says that the covers are true, and have each of the set `start` that isn't in sight.
pub spec fn cover_the_rest(
  covers: [Cover],
  start: [u64],
  panels: [Panel],
  light: Place,
  cloud: Cloud,
) -> Bool {
  (every cover in covers { cover.is_true(start, panels, light, cloud) })
    and every block in 0..start.size {
      every lane in 0..block_size {
        if has_bit(start[block], lane) {
          is_covered(covers, block, lane) or is_visible(panels, light, cloud.at(block, lane))
        }
      }
    }
}

// Removes from the set `open` each place that a panel hides from the light, and replaces `covers`
// with which panel did so, in the order of the panels and then of the blocks.
pub simd fn Scenery.cast(
  self,
  light: Place,
  cloud: Cloud,
  edit open: [u64],
  edit covers: List<Cover>,
) {
  require open.size == cloud.blocks.size
  proved require cloud.has_set(open)
  claim are_in_sight(open, old open, @panels, light, cloud)
  claim cover_the_rest(covers, old open, @panels, light, cloud)

  covers.clear()
  start: ProofOnly<List<u64>> = proof_only(open)
  beam = Beam(light, cloud.bounds)
  for rack in 0..@racks.count() {
    @cast_rack(rack, beam, light, cloud, edit open, edit covers, start)
  }

  proof everything_is_cast(start, open, covers, @panels, @racks.count() * lanes, light, cloud)
}

// `start` is what `open` was before the first panel.
inline fn Scenery.cast_rack(
  self,
  rack: Size,
  beam: Beam,
  light: Place,
  cloud: Cloud,
  edit open: [u64],
  edit covers: List<Cover>,
  start: ProofOnly<List<u64>>,
) {
  proved require identical(beam, Beam(light, cloud.bounds))
  proved require is_cast(start, open, covers, @panels, rack * lanes, light, cloud)
  claim is_cast(start, open, covers, @panels, (rack + 1) * lanes, light, cloud)

  near = @near(rack, beam, light, cloud)
  var rest = u64(near)
  spec var done = 0
  while rest != 0 {
    invariant every other in 0..64 {
      has_bit(rest, other) == (other >= done and has_bit(near, other))
    }

    lane = masks.first_set_bit(rest)
    proof far_panels(start, open, covers, @panels, light, cloud, rack, near, done, lane)
    shade(@panels, rack * lanes + lane, light, cloud, edit open, edit covers, start)
    rest = masks.clear_first_set_bit(rest)
    spec done = lane + 1
  }

  proof far_panels(start, open, covers, @panels, light, cloud, rack, near, done, lanes)
}

// Returns a bit for each panel of one rack, unless it surely hides nothing.
inline fn Scenery.near(self, rack: Size, beam: Beam, light: Place, cloud: Cloud) -> u16 {
  proved require identical(beam, Beam(light, cloud.bounds))
  claim every lane in 0..lanes {
    has_bit(result, lane) or is_idle(@panels, rack * lanes + lane, light, cloud)
  }

  prove every lane in 0..lanes {
    @racks.may_be_in(rack * lanes + lane, beam)
      or is_idle(@panels, rack * lanes + lane, light, cloud)
  } by {
    outside_the_beam(self, rack * lanes + lane, light, cloud)
  }

  @racks.in_beam(rack, beam)
}

// Returns true if a panel hides any of the set `open`.
pub simd fn Scenery.hides_any(self, light: Place, cloud: Cloud, open: [u64]) -> Bool {
  require open.size == cloud.blocks.size
  proved require cloud.has_set(open)
  claim result == not are_in_sight(open, open, @panels, light, cloud)

  beam = Beam(light, cloud.bounds)
  for rack in 0..@racks.count() {
    near = @near(rack, beam, light, cloud)
    for lane in 0..lanes {
      invariant every at in 0..rack * lanes + lane { hides_none(@panels, at, open, light, cloud) }

      at = rack * lanes + lane
      if (near >> lane) & 1 == 0 {
        proof idle_panel_hides_none(@panels, at, open, light, cloud)
      } else if shades_any(@panels[at], light, cloud, open) {
        return true
      }
    }
  }

  false
}

const max_area = 16 * max_millimeters * max_millimeters

type Area = Int where -max_area <= it <= max_area

// A cross product of two offsets, or the difference of two of those.
type Normal { x: Area, y: Area, z: Area }

inline fn cross(a: Offset, b: Offset) -> Normal {
  Normal { x: a.y * b.z - a.z * b.y, y: a.z * b.x - a.x * b.z, z: a.x * b.y - a.y * b.x }
}

inline fn Normal.dot(self, way: Offset) -> Int { @x * way.x + @y * way.y + @z * way.z }

inline fn Normal.reversed(self) -> Normal { Normal { x: -@x, y: -@y, z: -@z } }

inline fn Normal.minus(self, other: Normal) -> Normal {
  Normal { x: @x - other.x, y: @y - other.y, z: @z - other.z }
}

inline fn Normal.absolute(self) -> Normal { Normal { x: @x.abs(), y: @y.abs(), z: @z.abs() } }

inline fn Normal.rounded(self) -> Triple { Triple { x: F32(@x), y: F32(@y), z: F32(@z) } }

inline fn Normal.at_origin(self, light: Place) -> Int {
  -(@x * light.x + @y * light.y + @z * light.z)
}

// Returns a bound on the size of every partial sum in a reading, for any place within this reach.
inline fn Normal.magnitude(self, light: Place, reach: Place) -> Int {
  @x.abs() * reach.x + @y.abs() * reach.y + @z.abs() * reach.z + @at_origin(light).abs()
}

// A shadow, in whole numbers. Take the dot product of each normal with the way from the light to a
// place. That line meets the panel's plane at along/depth and up/depth of the way down its two
// edges, and the place is beyond that plane if depth is more than panel_depth.
type Faces { along: Normal, up: Normal, depth: Normal, panel_depth: Int }

// Returns none if the light is in the panel's plane, where there's no shadow.
inline fn Faces.of(panel: Panel, light: Place) -> Faces? {
  to_corner = light.to(panel.corner)
  edge_along = panel.corner.to(panel.along)
  edge_up = panel.corner.to(panel.up)
  depth = cross(edge_along, edge_up)
  panel_depth = depth.dot(to_corner)
  if panel_depth == 0 { return none }

  (along, up) = (cross(edge_up, to_corner), cross(to_corner, edge_along))
  if panel_depth > 0 { return Faces { along, up, depth, panel_depth } }
  Faces {
    along: along.reversed(),
    up: up.reversed(),
    depth: depth.reversed(),
    panel_depth: -panel_depth,
  }
}

inline fn dot_plus(a: Triple, b: Triple, plus: F32) -> F32 {
  a.x.mul_add(b.x, a.y.mul_add(b.y, a.z.mul_add(b.z, plus)))
}

// One of those dot products as a function of the place, rounded to F32.
type Gauge { normal: Triple, at_origin: F32 }

inline fn Gauge.new(normal: Normal, light: Place) -> Gauge {
  Gauge { normal: normal.rounded(), at_origin: F32(normal.at_origin(light)) }
}

inline fn Gauge.read(self, place: Triple) -> F32 { dot_plus(@normal, place, @at_origin) }

// Something for each of a shadow's five faces.
type Five<T> { near_along: T, near_up: T, far_along: T, far_up: T, beyond: T }

inline fn least_of(five: Five<F32>) -> F32 {
  lesser(
    lesser(lesser(five.near_along, five.near_up), lesser(five.far_along, five.far_up)),
    five.beyond,
  )
}

// The faces in F32. A place's *clearance* is positive if it's inside all five, and rounding changes
// it by less than `margin`. `slopes` says how fast it can change along each axis.
type Shadow {
  along: Gauge,
  up: Gauge,
  depth: Gauge,
  panel_depth: F32,
  slopes: Five<Triple>,
  margin: F32,
}

// The proof works with the whole part of each F32, and this covers the fractions that it drops.
const least_margin: F32 = 64.0

inline fn Shadow.new(faces: Faces, light: Place, reach: Place) -> Shadow {
  Shadow {
    along: Gauge(faces.along, light),
    up: Gauge(faces.up, light),
    depth: Gauge(faces.depth, light),
    panel_depth: F32(faces.panel_depth),
    slopes: Five {
      near_along: faces.along.absolute().rounded(),
      near_up: faces.up.absolute().rounded(),
      far_along: faces.depth.minus(faces.along).absolute().rounded(),
      far_up: faces.depth.minus(faces.up).absolute().rounded(),
      beyond: faces.depth.absolute().rounded(),
    },
    margin: margin_for(
      faces.along.magnitude(light, reach),
      faces.up.magnitude(light, reach),
      faces.depth.magnitude(light, reach),
      faces.panel_depth,
    ),
  }
}

inline fn margin_for(along: Int, up: Int, depth: Int, panel_depth: Int) -> F32 {
  rounding_allowance * (F32(along) + F32(up) + F32(depth) + F32(panel_depth)) + least_margin
}

inline fn Shadow.clearances(self, place: Triple) -> Five<F32> {
  (along, up, depth) = (@along.read(place), @up.read(place), @depth.read(place))
  Five {
    near_along: along,
    near_up: up,
    far_along: depth - along,
    far_up: depth - up,
    beyond: depth - @panel_depth,
  }
}

inline fn Shadow.clearance(self, place: Triple) -> F32 { least_of(@clearances(place)) }

// Returns an upper or a lower bound on the clearances in a box.
inline fn Shadow.clearance_bound(self, box: Bounds, is_upper: Bool) -> F32 {
  least_of(all_swung(@clearances(box.center), @slopes, box.half, is_upper))
}

inline fn all_swung(
  center: Five<F32>,
  slopes: Five<Triple>,
  half: Triple,
  is_upper: Bool,
) -> Five<F32> {
  Five {
    near_along: swung(center.near_along, slopes.near_along, half, is_upper),
    near_up: swung(center.near_up, slopes.near_up, half, is_upper),
    far_along: swung(center.far_along, slopes.far_along, half, is_upper),
    far_up: swung(center.far_up, slopes.far_up, half, is_upper),
    beyond: swung(center.beyond, slopes.beyond, half, is_upper),
  }
}

// Returns the most or the least that a clearance can be in a box, given what it is at the center.
inline fn swung(at_center: F32, slopes: Triple, half: Triple, is_upper: Bool) -> F32 {
  swing = dot_plus(slopes, half, 0.0)
  if is_upper { at_center + swing } else { at_center - swing }
}

// Returns the places that are surely in the shadow, and those that may be.
inline fn Shadow.sweep(self, block: Block) -> (u64, u64) {
  claim every lane in 0..block_size { is_swept(self, block, lane, result.0, result.1) }

  var sure: u64 = 0, possible: u64 = 0
  for part in 0..block_size / lanes {
    invariant every lane in part * lanes..block_size { not has_bit(sure, lane) }

    var clearance = [F32(0); lanes]
    for lane in 0..lanes {
      invariant every done in 0..lane {
        identical(clearance[done], @clearance_at(block, part * lanes + done))
      }

      clearance[lane] = @clearance(block.at(part * lanes + lane))
    }

    surely = masks.bitmask_x16(lane => clearance[lane] > @margin)
    possibly = masks.bitmask_x16(lane => clearance[lane] >= -@margin)
    sure |= u64(surely) << (part * lanes)
    possible |= u64(possibly) << (part * lanes)
  }

  (sure, possible)
}

// Returns the blocks of one group that the shadow may touch, and those that it surely covers.
inline fn Shadow.sweep_boxes(self, boxes: Boxes) -> (u16, u16) {
  claim every lane in 0..lanes { is_box_swept(self, boxes, lane, result.0, result.1) }

  var most = [F32(0); lanes], least = [F32(0); lanes]
  for lane in 0..lanes {
    invariant every done in 0..lane {
      identical(most[done], @bound_at(boxes, done, true))
        and identical(least[done], @bound_at(boxes, done, false))
    }

    most[lane] = @clearance_bound(boxes.at(lane), is_upper: true)
    least[lane] = @clearance_bound(boxes.at(lane), is_upper: false)
  }

  touched = masks.bitmask_x16(lane => most[lane] >= -@margin) & boxes.used
  (touched, masks.bitmask_x16(lane => least[lane] > @margin))
}

// Returns the blocks of one group in which the panel may hide a place, and those that it hides
// whole.
inline fn Shadow.blocks_hidden(
  self,
  panel: Panel,
  light: Place,
  cloud: Cloud,
  group: Size,
) -> (u16, u16) {
  proved require @is_cast_by(panel, light, cloud.extent)
  claim are_blocks_sorted(panel, light, cloud, group, result.0, result.1)

  (touched, covered) = @sweep_boxes(cloud.boxes[group])
  proof boxes_settle(self, panel, light, cloud, group, touched, covered)
  (touched, covered)
}

// Returns the places `among` one block that the panel hides.
inline fn Shadow.hidden_in(
  self,
  panel: Panel,
  light: Place,
  cloud: Cloud,
  block: Size,
  among: u64,
) -> u64 {
  proved require @is_cast_by(panel, light, cloud.extent), cloud.has_all(block, among)
  claim is_hidden_part(result, among, panel, light, cloud, block)

  (sure, possible) = @sweep(cloud.blocks[block])
  proof sweep_settles(self, panel, light, cloud, block, sure, possible)
  doubtful = among & possible & ~sure
  if doubtful == 0 { return among & sure }
  (among & sure) | exactly_hidden(panel, light, cloud, block, doubtful)
}

fn exactly_hidden(panel: Panel, light: Place, cloud: Cloud, block: Size, among: u64) -> u64 {
  claim is_hidden_part(result, among, panel, light, cloud, block)

  var hidden: u64 = 0
  each_bit(among, lane => {
    invariant every other in 0..block_size {
      has_bit(hidden, other)
        == (other < lane
          and has_bit(among, other)
          and is_in_the_way(panel, light, cloud.at(block, other)))
    }

    if panel.crosses(light, cloud.place(block * block_size + lane)) { hidden |= u64(1) << lane }
  })

  hidden
}

// Removes from `open` the places that one panel hides, and adds a cover for each block of them.
inline fn shade(
  panels: [Panel],
  at: Size,
  light: Place,
  cloud: Cloud,
  edit open: [u64],
  edit covers: List<Cover>,
  start: ProofOnly<List<u64>>,
) {
  proved require is_cast(start, open, covers, panels, at, light, cloud)
  claim is_cast(start, open, covers, panels, at + 1, light, cloud)

  panel = panels[at]
  faces = Faces.of(panel, light) else {
    prove every place: Place { not is_in_the_way(panel, light, place) }

    proof idle_panel(start, open, covers, panels, at, light, cloud)
    return
  }

  shadow = Shadow(faces, light, cloud.extent.reach())
  for group in 0..cloud.boxes.size {
    (touched, covered) = shadow.blocks_hidden(panel, light, cloud, group)
    spec var done = 0
    each_bit(touched, lane => {
      invariant 0 <= done <= min(lane, lanes)
        and every other in done..lane { not has_bit(touched, other) }

      block = group * lanes + lane
      proof untouched_blocks(
        start, open, covers, panels, at, light, cloud, group, touched, covered, done, lane,
      )
      var hidden = open[block]
      prove cloud.has_all(block, hidden) by {
        open_is_in_cloud(start, open, covers, panels, at, block, light, cloud)
      }

      if hidden != 0 and (covered >> lane) & 1 == 0 {
        hidden = shadow.hidden_in(panel, light, cloud, block, hidden)
      }

      proof one_more_block(start, open, covers, panels, at, block, light, cloud, hidden)
      if hidden != 0 {
        open[block] &= ~hidden
        covers.push(Cover { panel: u32(at), block: u32(block), places: hidden })
      }

      spec done = lane + 1
    })

    proof untouched_blocks(
      start, open, covers, panels, at, light, cloud, group, touched, covered, done, lanes,
    )
  }

  proof all_blocks_done(start, open, covers, panels, at, cloud.boxes.size * lanes, light, cloud)
}

// Returns true if one panel hides any of the set `open`.
inline fn shades_any(panel: Panel, light: Place, cloud: Cloud, open: [u64]) -> Bool {
  proved require cloud.has_set(open)
  claim result == any block in 0..open.size { hides_part(open[block], panel, light, cloud, block) }

  faces = Faces.of(panel, light) else {
    prove every place: Place { not is_in_the_way(panel, light, place) }

    return false
  }

  shadow = Shadow(faces, light, cloud.extent.reach())
  for group in 0..cloud.boxes.size {
    (touched, covered) = shadow.blocks_hidden(panel, light, cloud, group)
    for lane in 0..lanes {
      invariant every block in 0..min(group * lanes + lane, open.size) {
        not hides_part(open[block], panel, light, cloud, block)
      }

      block = group * lanes + lane
      prove is_block_sorted(
        panel,
        light,
        cloud,
        block,
        has_bit(touched, lane),
        has_bit(covered, lane),
      )
      if (touched >> lane) & 1 == 0 {
        prove if block < open.size { not hides_part(open[block], panel, light, cloud, block) }
        continue
      }

      hidden = shadow.hidden_in(panel, light, cloud, block, open[block])
      prove (hidden != 0) == hides_part(open[block], panel, light, cloud, block)
      if hidden != 0 { return true }
    }
  }

  false
}
