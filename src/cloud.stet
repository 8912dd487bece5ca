// Many places, such as all the seats or all the points, laid out for vectors. Places that are near
// each other share a block, so that the box around a block can often answer for all of it.
//
// A place's *slot* is its position in that layout. A set of places is a u64 for each block, with a
// bit for each slot.
import masks
import sorted
import ./extents { Extent }
import ./geometry { Place }

pub const block_size = 64
pub const lanes = 16

// A rounding is off by at most 2^-24 of the magnitudes that it works on. Nothing that's worked out
// in F32 goes through more than 12, and this allows for 16. That's proved to be enough for
// shadows.stet, and is tested for slides.stet.
pub const rounding_allowance: F32 = 1.0 / 1_048_576.0

// One vector. An F32 holds any Millimeters exactly.
pub type Row = [F32; lanes]

pub data Block { x: [F32; block_size], y: [F32; block_size], z: [F32; block_size] }

pub inline fn Block.at(self, lane: masks.Lane64) -> Triple {
  Triple { x: @x[lane], y: @y[lane], z: @z[lane] }
}

pub data Triple { x: F32, y: F32, z: F32 }

pub inline fn Triple.of(place: Place) -> Triple {
  Triple { x: F32(place.x), y: F32(place.y), z: F32(place.z) }
}

pub inline fn Triple.minus(self, other: Triple) -> Triple {
  Triple { x: @x - other.x, y: @y - other.y, z: @z - other.z }
}

// A triple in each lane.
pub data Triples { x: Row = [0.0; lanes], y: Row = [0.0; lanes], z: Row = [0.0; lanes] }

pub inline fn Triples.at(self, lane: masks.Lane16) -> Triple {
  Triple { x: @x[lane], y: @y[lane], z: @z[lane] }
}

pub fn Triples.put(edit self, lane: masks.Lane16, triple: Triple) {
  (@x[lane], @y[lane], @z[lane]) = (triple.x, triple.y, triple.z)
}

// An upright box, which goes `half` each way from its center.
pub data Bounds { center: Triple, half: Triple }

pub fn Bounds.of(extent: Extent) -> Bounds {
  Bounds { center: Triple.of(extent.center()), half: Triple.of(extent.half()) }
}

// The boxes around 16 blocks. `used` has a bit for each lane that holds one.
pub data Boxes { centers: Triples = Triples {}, halves: Triples = Triples {}, used: u16 = 0 }

pub inline fn Boxes.at(self, lane: masks.Lane16) -> Bounds {
  Bounds { center: @centers.at(lane), half: @halves.at(lane) }
}

pub type Cloud {
  pub readonly places: List<Place>,
  pub readonly blocks: List<Block>,
  pub readonly extents: List<Extent>,  // of each block, which is what proofs know of the boxes
  pub readonly boxes: List<Boxes>,
  pub readonly extent: Extent,
  pub readonly bounds: Bounds,
  pub readonly index_by_slot: List<u32>,  // where each place was in the list that was given
  pub readonly slot_by_index: List<u32>,
  pub readonly full: List<u64>,  // the set of all the places
}
  claim @full.size == @blocks.size and is_full(@full, @places.size)
  claim @blocks.size == (@places.size + block_size - 1) / block_size
    and @extents.size == @blocks.size
  claim every block in 0..@blocks.size {
    holds(@blocks[block], @extents[block], @places, block) and @extents[block].is_within(@extent)
  }
  claim are_boxes_of(@boxes, @extents) and identical(@bounds, Bounds.of(@extent))

// Says that a block has its share of the places in F32, and that its extent has them too.
pub spec fn holds(block: Block, extent: Extent, places: [Place], number: Int) -> Bool {
  every lane in 0..block_size {
    if places.get(number * block_size + lane) is some(place) {
      identical(block.at(lane), Triple.of(place)) and extent.has(place)
    }
  }
}

pub spec fn is_group_of(boxes: Boxes, extents: [Extent], group: Int) -> Bool {
  every lane in 0..lanes {
    if extents.get(group * lanes + lane) is some(extent) {
      has_bit(boxes.used, lane) and identical(boxes.at(lane), Bounds.of(extent))
    } else {
      not has_bit(boxes.used, lane)
    }
  }
}

pub spec fn are_boxes_of(boxes: [Boxes], extents: [Extent]) -> Bool {
  boxes.size == (extents.size + lanes - 1) / lanes
    and every group in 0..boxes.size { is_group_of(boxes[group], extents, group) }
}

// Says that each slot has one of these places, and that each of them has a slot.
pub spec fn Cloud.is_of(self, given: [Place]) -> Bool {
  @places.size == given.size
    and @index_by_slot.size == given.size
    and @slot_by_index.size == given.size
    and (every slot, index in @index_by_slot {
      index < given.size and @places[slot] == given[index]
    })
    and (every index, slot in @slot_by_index {
      slot < given.size and @index_by_slot[slot] == index
    })
}

pub fn Cloud.new(given: [Place]) -> Cloud {
  claim result.is_of(given)

  index_by_slot = neighborly_order(given)
  places = index_by_slot.map(index => given[index])
  count = places.size.ceil_div(block_size)
  extents = List.filled_by(count, block => Extent.around(members(places, block)))
  blocks = List.filled_by(count, block => Block.of(members(places, block)))
  prove every block in 0..count { holds(blocks[block], extents[block], places, block) }

  var extent = extents.first() else Extent.at(Place { x: 0, y: 0, z: 0 })
  for at, other in extents {
    invariant every done in extents[..at] { done.is_within(extent) }

    extent = extent.joined(other)
  }

  Cloud {
    boxes: List.filled_by(count.ceil_div(lanes), group => Boxes.of(extents, group)),
    bounds: Bounds.of(extent),
    slot_by_index: inverse(index_by_slot),
    full: full_set(places.size),
    places,
    blocks,
    extents,
    extent,
    index_by_slot,
  }
}

inline fn members(places: [Place], block: Size) -> [Place] {
  places[block * block_size..min((block + 1) * block_size, places.size)]
}

fn Block.of(places: [Place]) -> Block {
  require places.size <= block_size
  claim every lane, place in places { identical(result.at(lane), Triple.of(place)) }

  zeros = [F32(0); block_size]
  var block = Block { x: zeros, y: zeros, z: zeros }
  for lane, place in places {
    (block.x[lane], block.y[lane], block.z[lane]) = (F32(place.x), F32(place.y), F32(place.z))
  }

  block
}

fn Boxes.of(extents: [Extent], group: Size) -> Boxes {
  claim is_group_of(result, extents, group)

  var boxes = Boxes {}
  for lane in 0..lanes {
    bounds = Bounds.of(extents.get(group * lanes + lane) else continue)
    boxes.centers.put(lane, bounds.center)
    boxes.halves.put(lane, bounds.half)
  }

  boxes.used = masks.bitmask_x16(lane => group * lanes + lane < extents.size)
  boxes
}

fn inverse(order: [u32]) -> List<u32> {
  claim result.size == order.size
  claim every index in order {
    index < order.size and result[index] < order.size and order[result[index]] == index
  }

  var positions = List.filled(order.size, u32(0))
  for at, index in order { positions[index] = u32(at) }

  positions
}

// Returns the index of each place, in an order that puts neighbors in one block.
fn neighborly_order(places: [Place]) -> List<u32> {
  claim result.size == places.size
  claim every index in 0..places.size {
    any found in result { found == index }
  }

  var order = List.filled_by(places.size, index => u32(index))
  gather_neighbors(edit order, places.map(place => [i32(place.x), i32(place.y), i32(place.z)]))
  order
}

// Cuts the places in two across their longest side, again and again, until each part is a block.
fn gather_neighbors(edit order: [u32], coordinates: [[i32; 3]]) {
  claim is_permutation(order, old order)

  if order.size <= block_size { return }
  axis = longest_side(order, coordinates)
  middle = order.size.ceil_div(block_size) / 2 * block_size
  sorted.select_nth(edit order, middle, (a, b) => coordinates[a][axis] < coordinates[b][axis])
  gather_neighbors(edit order[..middle], coordinates)
  gather_neighbors(edit order[middle..], coordinates)
}

fn longest_side(order: [u32], coordinates: [[i32; 3]]) -> Int {
  var low = coordinates[order[0]]
  var high = copy low
  for index in order {
    for axis in 0..3 {
      low[axis] = min(low[axis], coordinates[index][axis])
      high[axis] = max(high[axis], coordinates[index][axis])
    }
  }

  (x, y, z) = (high[0] - low[0], high[1] - low[1], high[2] - low[2])
  if x >= y and x >= z { 0 } else if y >= z { 1 } else { 2 }
}

pub fn Cloud.size(self) -> Size { @places.size }

pub fn Cloud.place(self, slot: Size) -> Place { @places[slot] }

pub spec fn Cloud.at(self, block: Int, lane: Int) -> Place {
  @places.get(block * block_size + lane) else Place { x: 0, y: 0, z: 0 }
}

// Says that each of these lanes of a block has a place in it.
pub spec fn Cloud.has_all(self, block: Int, mask: u64) -> Bool {
  0 <= block < @blocks.size and every lane in 0..block_size {
    if has_bit(mask, lane) { block * block_size + lane < @places.size }
  }
}

pub spec fn Cloud.has_set(self, set: [u64]) -> Bool {
  set.size == @blocks.size and every block in 0..set.size { @has_all(block, set[block]) }
}

pub spec fn is_full(set: [u64], count: Int) -> Bool {
  every block in 0..set.size {
    every lane in 0..block_size {
      has_bit(set[block], lane) == (block * block_size + lane < count)
    }
  }
}

fn full_set(count: Size) -> List<u64> {
  claim result.size == (count + block_size - 1) / block_size and is_full(result, count)

  var all = List.filled(count.ceil_div(block_size), u64.max_value())
  if edit all.last() is some(last) { last >>= all.size * block_size - count }
  all
}

pub inline fn has_slot(set: [u64], slot: Size) -> Bool {
  claim result == is_member(set, slot)

  (set[slot / block_size] >> (slot % block_size)) & 1 == 1
}

// Returns a bit for each lane of a block. It compiles to less than masks.bitmask_x64 does.
pub inline fn lanes_where(is_set: fn(masks.Lane64) -> Bool) -> u64 {
  var found: u64 = 0
  for part in 0..block_size / lanes {
    found |= u64(masks.bitmask_x16(lane => is_set(part * lanes + lane))) << (part * lanes)
  }

  found
}

// Visits each lane whose bit is set, in rising order. It's passed as an Int, so that a caller's
// invariant can name it.
pub inline fn each_bit(mask: u64, visit: fn(Int)) {
  var rest = mask
  while rest != 0 {
    invariant every lane in 0..64 {
      has_bit(rest, lane) == (has_bit(mask, lane) and lane >= masks.first_set_bit(rest))
    }

    visit(masks.first_set_bit(rest))
    rest = masks.clear_first_set_bit(rest)
  }
}

pub spec fn is_member(set: [u64], number: Int) -> Bool {
  0 <= number < block_size * set.size and has_bit(set[number / block_size], number % block_size)
}

// These are one instruction each, since they needn't look for a NaN.
pub inline fn lesser(a: F32, b: F32) -> F32 {
  if a < b { a } else { b }
}

pub inline fn greater(a: F32, b: F32) -> F32 {
  if a > b { a } else { b }
}
