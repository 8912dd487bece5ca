// Finds the stops at which a curtain crosses a line, without trying each one. They always make one
// unbroken span, from where one edge of the curtain meets the line to where the other leaves it.
//
// As in shadows.stet, vector lanes do this in F32 for the lines from one place to a cloud, and a
// line for which rounding could matter is done again in whole numbers.
import masks
import ./cloud {
  Block, Boxes, Cloud, lanes_where, Row, Triple, block_size, each_bit, greater, lanes, lesser,
  rounding_allowance,
}
import ./geometry { Panel, Place }
import ./scene { Curtain, Stops }

// The stops from `first` up to, but not including, `end`.
pub data Span { first: Size, end: Size }

// A curtain that may slide. `front` and `back` are its downstage and upstage edges, which have its
// lowest and highest z. The rest is what vectors need.
pub type Rail {
  pub readonly stops: Stops,
  front: Place,
  back: Place,
  near: Triple,
  far: Triple,
  slant: F32,  // how much x changes with y, or 0 if y doesn't change
  scale: Scale,
}

// Stops, in F32.
type Scale { leftmost: F32, rightmost: F32, home: F32, count: F32, per_millimeter: F32 }

pub fn Rail.new(curtain: Curtain, stops: Stops) -> Rail {
  (a, b) = (curtain.corner, curtain.opposite)
  front = Place { ..if a.y <= b.y { a } else { b }, z: min(a.z, b.z) }
  back = Place { ..if a.y <= b.y { b } else { a }, z: max(a.z, b.z) }
  Rail {
    stops,
    front,
    back,
    near: Triple.of(front),
    far: Triple.of(back),
    slant: if front.y == back.y { 0.0 } else { F32(back.x - front.x) / F32(back.y - front.y) },
    scale: Scale {
      leftmost: F32(-stops.room_left),
      rightmost: F32(stops.room_right),
      home: F32(stops.home()),
      count: F32(stops.count()),
      per_millimeter: 1.0 / F32(stops.step),
    },
  }
}

// Returns a rail whose only stop is where the curtain is. With no room, any step would do.
pub fn Rail.held_still(curtain: Curtain) -> Rail {
  Rail(curtain, Stops { room_left: 0, room_right: 0, step: 1 })
}

pub fn Rail.panel(self) -> Panel { Panel.upright(@front, @back) }

// The slides that are left, both included.
type Slides { least: Int, most: Int }

// Keeps the slides for which `start + rate * slide` is from `low` to `high`.
inline fn Slides.keep(edit self, start: Int, rate: Int, low: Int, high: Int) {
  if rate > 0 {
    @least = max(@least, (low - start).ceil_div(rate))
    @most = min(@most, (high - start).floor_div(rate))
  } else if rate < 0 {
    @least = max(@least, (start - high).ceil_div(-rate))
    @most = min(@most, (start - low).floor_div(-rate))
  } else if start < low or start > high {
    @most = @least - 1
  }
}

// Returns the stops at which the curtain crosses a line. These are the fractions of Panel.crosses,
// which are simpler for an upright panel, and each of them changes steadily as the curtain slides.
pub fn Rail.exact_span(self, eye: Place, target: Place) -> Span? {
  (line, corner, edge) = (eye.to(target), eye.to(@front), @front.to(@back))
  signed_whole = edge.y * line.x - edge.x * line.y
  if signed_whole == 0 or edge.z == 0 { return none }

  (whole, sign) = (signed_whole.abs(), signed_whole.sign())
  (sight, sight_rate) = (sign * (edge.y * corner.x - edge.x * corner.y), sign * edge.y)
  (along, along_rate) = (sign * (line.y * corner.x - line.x * corner.y), sign * line.y)
  var slides = Slides { least: -@stops.room_left, most: @stops.room_right }
  slides.keep(sight, sight_rate, 1, whole - 1)
  slides.keep(along, along_rate, 0, whole)
  slides.keep(sight * line.z, sight_rate * line.z, corner.z * whole, (corner.z + edge.z) * whole)
  if slides.least > slides.most { return none }

  (first, end) = (@stops.count_below(slides.least), @stops.count_below(slides.most + 1))
  if first < end { Span { first, end } } else { none }
}

// A span for each place in a block. `crossed` has a bit for each place that has one.
pub data Spans { first: [F32; block_size], end: [F32; block_size], crossed: u64 }

pub inline fn Spans.at(self, lane: masks.Lane64) -> Span {
  Span { first: stop_number(@first[lane]), end: stop_number(@end[lane]) }
}

inline fn stop_number(stop: F32) -> Size { stop.to_int(0, 1 << 24) else panic("it's a stop") }

// Returns the places whose spans have one of these stops.
pub inline fn Spans.overlapping(self, stops: Span) -> u64 {
  (first, end) = (F32(stops.first), F32(stops.end))
  @crossed & lanes_where(lane => (@first[lane] < end) & (@end[lane] > first))
}

inline fn Scale.count_below(self, slide: F32) -> F32 {
  inside = (slide * @per_millimeter).ceil() + @home
  if slide <= @leftmost { 0.0 } else if slide > @rightmost { @count } else { inside }
}

// Returns the spans for the lines from `light` to the places `among` one block.
pub inline fn Rail.spans(self, light: Place, cloud: Cloud, block: Size, among: u64) -> Spans {
  from = Triple.of(light)
  (near, far) = (@near.minus(from), @far.minus(from))
  (x_size, z_size) = (near.x.abs() + far.x.abs() + 1.0, near.z.abs() + far.z.abs() + 1.0)
  places = cloud.blocks[block]
  var spans = Spans { first: [0.0; block_size], end: [0.0; block_size], crossed: 0 }
  var doubtful: u64 = 0
  for part in 0..block_size / lanes {
    at = part * lanes
    var is_crossed = [u32(0); lanes], is_doubtful = [u32(0); lanes]
    for lane in 0..lanes {
      line = places.at(at + lane).minus(from)
      per_y = 1.0 / line.y
      (drift, rise) = (line.x * per_y, line.z * per_y)

      // The line is level with the curtain from `enters` to `leaves`, which are values of y.
      (start, finish) = (lesser(line.y, 0.0), greater(line.y, 0.0))
      (enters, leaves) = (greater(near.y, start), lesser(far.y, finish))
      is_level = (near.y < finish) & (far.y > start)

      z_margin = rounding_allowance * (line.z.abs() + z_size)
      lowest = lesser(enters * rise, leaves * rise)
      highest = greater(enters * rise, leaves * rise)
      may_meet = is_level & (highest + z_margin >= near.z) & (lowest - z_margin <= far.z)
      does_meet = (lowest - z_margin >= near.z) & (highest + z_margin <= far.z)

      x_margin = rounding_allowance * (line.x.abs() + x_size)
      at_entry = enters.mul_add(drift, -(enters - near.y).mul_add(@slant, near.x))
      at_exit = leaves.mul_add(drift, -(leaves - far.y).mul_add(@slant, far.x))
      (least, most) = (lesser(at_entry, at_exit), greater(at_entry, at_exit))
      first = @scale.count_below(least - x_margin)
      end = @scale.count_below(most + x_margin)
      is_sure = does_meet
        & (first == @scale.count_below(least + x_margin))
        & (end == @scale.count_below(most - x_margin))

      (spans.first[at + lane], spans.end[at + lane]) = (first, end)
      may_cross = may_meet & (first < end)
      is_crossed[lane] = if may_cross { 1 } else { 0 }
      is_doubtful[lane] = if (may_cross & (not is_sure)) | (line.y == 0.0) { 1 } else { 0 }
    }

    spans.crossed |= u64(masks.bitmask_x16(lane => is_crossed[lane] != 0)) << at
    doubtful |= u64(masks.bitmask_x16(lane => is_doubtful[lane] != 0)) << at
  }

  spans.crossed &= among & ~doubtful
  each_bit(doubtful & among, lane => {
    span = @exact_span(light, cloud.place(block * block_size + lane)) else return
    (spans.first[lane], spans.end[lane]) = (F32(span.first), F32(span.end))
    spans.crossed |= u64(1) << lane
  })

  spans
}

// Bounds on how much x, or z, changes with y along the lines to each of 16 boxes.
type Slopes { least: Row, most: Row }

// Bounds on the lines from one place to each of 16 boxes. The lines to the `sideways` boxes may
// run straight across the stage, so their slopes have no bounds.
pub type Fan {
  from: Triple,
  start: Row,
  finish: Row,
  drifts: Slopes,
  rises: Slopes,
  sideways: u16,
  used: u16,
}

pub inline fn Fan.new(light: Place, boxes: Boxes) -> Fan {
  from = Triple.of(light)
  zeros = [F32(0); lanes]
  var start = zeros, finish = zeros, product = copy zeros
  var drifts = Slopes { least: zeros, most: zeros }, rises = Slopes { least: zeros, most: zeros }
  for lane in 0..lanes {
    box = boxes.at(lane)
    way = box.center.minus(from)
    (low, high) = (way.y - box.half.y, way.y + box.half.y)
    (start[lane], finish[lane], product[lane]) = (lesser(low, 0.0), greater(high, 0.0), low * high)
    (per_low, per_high) = (1.0 / low, 1.0 / high)
    (drifts.least[lane], drifts.most[lane]) =
      extremes(way.x - box.half.x, way.x + box.half.x, per_low, per_high)
    (rises.least[lane], rises.most[lane]) =
      extremes(way.z - box.half.z, way.z + box.half.z, per_low, per_high)
  }

  sideways = masks.bitmask_x16(lane => product[lane] <= 0.0)
  Fan { from, start, finish, drifts, rises, sideways, used: boxes.used }
}

// Returns the least and the greatest product of `a` or `b` with `c` or `d`.
inline fn extremes(a: F32, b: F32, c: F32, d: F32) -> (F32, F32) {
  (
    lesser(lesser(a * c, a * d), lesser(b * c, b * d)),
    greater(greater(a * c, a * d), greater(b * c, b * d)),
  )
}

// The values of x that a curtain passes over as it slides through some of its stops.
pub data Reach { left: F32, right: F32 }

pub fn Rail.reach(self, stops: Span) -> Reach {
  Reach {
    left: F32(min(@front.x, @back.x) + @stops.slide(stops.first)),
    right: F32(max(@front.x, @back.x) + @stops.slide(stops.end - 1)),
  }
}

// Returns a bit for each box, unless the curtain surely crosses no line to it within this reach.
pub inline fn Fan.may_cross(self, rail: Rail, reach: Reach) -> u16 {
  (near, far) = (rail.near.minus(@from), rail.far.minus(@from))
  across = @drifts.may_meet(near.y, far.y, reach.left - @from.x, reach.right - @from.x) | @sideways
  if across & @used == 0 { return 0 }

  upright = @rises.may_meet(near.y, far.y, near.z, far.z) | @sideways
  is_level = masks.bitmask_x16(lane => (near.y <= @finish[lane]) & (far.y >= @start[lane]))
  across & upright & is_level & @used
}

// Returns the boxes whose lines may be from `low` to `high` somewhere between two values of y.
inline fn Slopes.may_meet(self, near: F32, far: F32, low: F32, high: F32) -> u16 {
  // A product is only rounded to the wrong side of a limit if it's about that limit's size.
  margin = rounding_allowance * (low.abs() + high.abs() + 1.0)
  masks.bitmask_x16(lane => {
    (least, most) = extremes(@least[lane], @most[lane], near, far)
    (most >= low - margin) & (least <= high + margin)
  })
}

// Returns a bit for each place in a block, unless the curtain surely misses the line to it within
// this reach. It's much quicker than working out their spans.
pub inline fn Rail.may_cross(self, light: Place, places: Block, reach: Reach) -> u64 {
  from = Triple.of(light)
  (near, far) = (@near.y - from.y, @far.y - from.y)

  // A millimeter on each side is more than any rounding.
  (left, right) = (reach.left - from.x - 1.0, reach.right - from.x + 1.0)
  lanes_where(lane => {
    line = places.at(lane).minus(from)
    (across, deep) = (if line.y < 0.0 { -line.x } else { line.x }, line.y.abs())
    (greater(near * across, far * across) >= left * deep)
      & (lesser(near * across, far * across) <= right * deep)
      & (near <= greater(line.y, 0.0))
  })
}
