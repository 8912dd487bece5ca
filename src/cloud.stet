// Many places, such as all the seats or all the points, laid out for vectors. Places that are near
// each other share a block, so that the box around a block can often answer for all of it.
//
// A place's *slot* is its position in that layout. A set of places is a u64 for each block, with a
// bit for each slot.
import masks
import sorted
import ./geometry { Place }

pub const block_size = 64
pub const lanes = 16

// A rounding is off by at most 2^-24 of the magnitudes that it works on. Nothing that's worked out
// in F32 goes through more than 12, and this allows for 16.
pub const rounding_allowance: F32 = 1.0 / 1_048_576.0

// One vector. An F32 holds any Millimeters exactly, and half of one.
pub type Row = [F32; lanes]

pub data Block { x: [F32; block_size], y: [F32; block_size], z: [F32; block_size] }

pub inline fn Block.at(self, lane: masks.Lane64) -> Triple {
  Triple { x: @x[lane], y: @y[lane], z: @z[lane] }
}

pub data Triple { x: F32, y: F32, z: F32 }

pub inline fn Triple.of(place: Place) -> Triple {
  Triple { x: F32(place.x), y: F32(place.y), z: F32(place.z) }
}

pub inline fn Triple.minus(self, other: Triple) -> Triple {
  Triple { x: @x - other.x, y: @y - other.y, z: @z - other.z }
}

// A triple in each lane.
pub data Triples { x: Row = [0.0; lanes], y: Row = [0.0; lanes], z: Row = [0.0; lanes] }

pub inline fn Triples.at(self, lane: masks.Lane16) -> Triple {
  Triple { x: @x[lane], y: @y[lane], z: @z[lane] }
}

pub fn Triples.put(edit self, lane: masks.Lane16, triple: Triple) {
  (@x[lane], @y[lane], @z[lane]) = (triple.x, triple.y, triple.z)
}

// An upright box, which goes `half` each way from its center.
pub data Bounds { center: Triple, half: Triple }

// The boxes around 16 blocks. `used` has a bit for each lane that holds one.
pub data Boxes { centers: Triples = Triples {}, halves: Triples = Triples {}, used: u16 = 0 }

pub inline fn Boxes.at(self, lane: masks.Lane16) -> Bounds {
  Bounds { center: @centers.at(lane), half: @halves.at(lane) }
}

pub type Cloud {
  pub readonly blocks: List<Block>,
  pub readonly boxes: List<Boxes>,
  pub readonly bounds: Bounds,
  pub readonly index_by_slot: List<u32>,  // where each place was in the list that was given
}

// A place, as it's being sorted into its slot.
type Entry { coordinates: [i32; 3], index: u32 }

pub fn Cloud.new(count: Size, place_at: fn(Size) -> Place) -> Cloud {
  var entries = List.filled_by(count, index => {
    place = place_at(index)
    Entry { coordinates: [i32(place.x), i32(place.y), i32(place.z)], index: u32(index) }
  })

  gather_neighbors(edit entries)

  var blocks = List<Block>(), boxes = List.filled(count.ceil_div(block_size * lanes), Boxes {})
  blocks.reserve_exact(count.ceil_div(block_size))
  for members in entries.chunks(block_size) {
    bounds = bounds_of(members)
    edit group = boxes[blocks.size / lanes]
    lane = blocks.size % lanes
    group.centers.put(lane, bounds.center)
    group.halves.put(lane, bounds.half)
    group.used |= u16(1) << lane
    blocks.push(block_of(members))
  }

  Cloud {
    blocks,
    boxes,
    bounds: bounds_of(entries),
    index_by_slot: entries.map(entry => entry.index),
  }
}

fn block_of(members: [Entry]) -> Block {
  zeros = [F32(0); block_size]
  var block = Block { x: zeros, y: zeros, z: zeros }
  for lane, member in members {
    [x, y, z] = member.coordinates
    (block.x[lane], block.y[lane], block.z[lane]) = (F32(x), F32(y), F32(z))
  }

  block
}

fn bounds_of(entries: [Entry]) -> Bounds {
  var low = entries.first()?.coordinates else [0; 3]
  var high = copy low
  for entry in entries {
    for axis in 0..3 {
      low[axis] = min(low[axis], entry.coordinates[axis])
      high[axis] = max(high[axis], entry.coordinates[axis])
    }
  }

  Bounds {
    center: Triple {
      x: F32(high[0] + low[0]) / 2.0,
      y: F32(high[1] + low[1]) / 2.0,
      z: F32(high[2] + low[2]) / 2.0,
    },
    half: Triple {
      x: F32(high[0] - low[0]) / 2.0,
      y: F32(high[1] - low[1]) / 2.0,
      z: F32(high[2] - low[2]) / 2.0,
    },
  }
}

// Cuts the entries in two across their longest side, again and again, until each part is a block.
fn gather_neighbors(edit entries: [Entry]) {
  if entries.size <= block_size { return }
  half = bounds_of(entries).half
  axis = if half.x >= half.y and half.x >= half.z { 0 } else if half.y >= half.z { 1 } else { 2 }
  middle = entries.size.ceil_div(block_size) / 2 * block_size
  sorted.select_nth(edit entries, middle, (a, b) => a.coordinates[axis] < b.coordinates[axis])
  gather_neighbors(edit entries[..middle])
  gather_neighbors(edit entries[middle..])
}

pub fn Cloud.size(self) -> Size { @index_by_slot.size }

pub fn Cloud.place(self, slot: Size) -> Place {
  block = @blocks[slot / block_size]
  lane = slot % block_size
  Place { x: whole(block.x[lane]), y: whole(block.y[lane]), z: whole(block.z[lane]) }
}

fn whole(length: F32) -> Int {
  length.to_int() else panic("a block holds whole millimeters")
}

// Returns the set of all the places.
pub fn Cloud.everything(self) -> List<u64> {
  var all = List.filled(@blocks.size, u64.max_value())
  if edit all.last() is some(last) { last >>= all.size * block_size - @size() }
  all
}

// Returns a bit for each lane of a block. It compiles to less than masks.bitmask_x64 does.
pub inline fn lanes_where(is_set: fn(masks.Lane64) -> Bool) -> u64 {
  var found: u64 = 0
  for part in 0..block_size / lanes {
    found |= u64(masks.bitmask_x16(lane => is_set(part * lanes + lane))) << (part * lanes)
  }

  found
}

// Visits each lane whose bit is set, in rising order. It's passed as an Int, so that a caller's
// invariant can name it.
pub inline fn each_bit(mask: u64, visit: fn(Int)) {
  var rest = mask
  while rest != 0 {
    invariant every lane in 0..64 {
      has_bit(rest, lane) == (has_bit(mask, lane) and lane >= masks.first_set_bit(rest))
    }

    visit(masks.first_set_bit(rest))
    rest = masks.clear_first_set_bit(rest)
  }
}

pub spec fn is_member(set: [u64], number: Int) -> Bool {
  0 <= number < block_size * set.size and has_bit(set[number / block_size], number % block_size)
}

// These are one instruction each, since they needn't look for a NaN.
pub inline fn lesser(a: F32, b: F32) -> F32 {
  if a < b { a } else { b }
}

pub inline fn greater(a: F32, b: F32) -> F32 {
  if a > b { a } else { b }
}
