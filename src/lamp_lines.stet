// The lines from the seats to the lamps that no fixture hides, and what each curtain can do about
// them. A *bundle* is the lines from one block of seats to one lamp in one act, and a set of lines
// is a u64 for each bundle.
import masks
import ./cloud { Cloud, block_size, each_bit, lanes }
import ./dancing { Freedom }
import ./geometry { Place }
import ./scene { Stops }
import ./sights { Sights }
import ./slides { Fan, Rail, Span, Spans }

pub data Bundle { block: u32, lamp: u32 }

// Only the bundles that have a line are kept, in the order of their blocks. `lamps` has a lamp once
// for each act that it's in.
pub data Lines { lamps: List<Place> = [], bundles: List<Bundle> = [], all: List<u64> = [] }

pub fn Lines.of(acts: [Sights]) -> Lines {
  var lines = Lines { lamps: acts.flat_map(act => act.scene.lamps.map(lamp => lamp.place)) }
  seats_by_lamp = acts.flat_map(act => act.seats_by_lamp.map(seats => seats[..]))
  for block in 0..acts[0].house.blocks.size {
    for lamp, seats in seats_by_lamp {
      if seats[block] == 0 { continue }
      lines.bundles.push(Bundle { block: u32(block), lamp: u32(lamp) })
      lines.all.push(seats[block])
    }
  }

  lines
}

// For each line of a bundle, 16 bits of each end of the span of stops at which a curtain hides it.
data Halves { first: [u16; block_size], end: [u16; block_size] }

inline fn Halves.of(spans: Spans, shift: Int) -> Halves {
  var halves = Halves { first: [0; block_size], end: [0; block_size] }
  for lane in 0..block_size {
    halves.first[lane] = u16.wrap(spans.first[lane].to_int_clamped(0, 1 << 24) >> shift)
    halves.end[lane] = u16.wrap(spans.end[lane].to_int_clamped(0, 1 << 24) >> shift)
  }

  halves
}

// A curtain, as the search sees it.
pub type Masker {
  pub readonly stops: Stops,
  pub readonly freedom: Freedom,     // the stops that it may take
  pub readonly can_hide: List<u64>,  // the lines that it hides at any of those
  entry_by_bundle: List<u32>,
  low_halves: List<Halves> = [],
  high_halves: List<Halves> = [],  // kept only for a track with too many stops for 16 bits
}

// Returns one that can't hide any line yet.
pub fn Masker.new(stops: Stops, take freedom: Freedom, lines: Lines) -> Masker {
  require not freedom.is_empty()

  count = lines.bundles.size
  Masker { stops, freedom, can_hide: List.filled(count, 0), entry_by_bundle: List.filled(count, 0) }
}

pub inline fn Masker.add(edit self, bundle: Size, spans: Spans) {
  var can_hide: u64 = 0
  for span in @freedom { can_hide |= spans.overlapping(span) }
  if can_hide == 0 { return }

  @can_hide[bundle] = can_hide
  @entry_by_bundle[bundle] = u32(@low_halves.size)
  @low_halves.push(Halves.of(spans, 0))
  if @stops.count() > u16.max_value() { @high_halves.push(Halves.of(spans, 16)) }
}

// Passes on the span for each of these lines of a bundle, which have to be in `can_hide`.
pub inline fn Masker.each_span(self, bundle: Size, lines: u64, visit: fn(masks.Lane64, Span)) {
  if lines == 0 { return }
  low = @low_halves[@entry_by_bundle[bundle]]
  if @high_halves.is_empty() {
    return each_bit(lines, lane => visit(lane, Span { first: low.first[lane], end: low.end[lane] }))
  }

  high = @high_halves[@entry_by_bundle[bundle]]
  each_bit(lines, lane => visit(lane, Span {
    first: (Int(high.first[lane]) << 16) + low.first[lane],
    end: (Int(high.end[lane]) << 16) + low.end[lane],
  }))
}

// Returns the lines of a bundle that it hides at one of the stops that it may take.
pub inline fn Masker.hidden_at(self, bundle: Size, stop: Size) -> u64 {
  if @can_hide[bundle] == 0 { return 0 }
  if @high_halves.is_empty() {
    (low, at) = (@low_halves[@entry_by_bundle[bundle]], u16(stop))
    return @can_hide[bundle]
      & masks.bitmask_x64(lane => (low.first[lane] <= at) & (at < low.end[lane]))
  }

  var hidden: u64 = 0
  @each_span(bundle, @can_hide[bundle], (lane, span) => {
    if span.first <= stop < span.end { hidden |= u64(1) << lane }
  })

  hidden
}

pub simd fn Masker.of(rail: Rail, freedom: Freedom, lines: Lines, house: Cloud) -> Masker {
  lamps = lines.lamps[..]
  var masker = Masker(rail.stops, freedom, lines)
  reach = rail.reach(Span { first: freedom[0].first, end: freedom[freedom.size - 1].end })
  var boxes_by_lamp = List.filled(lamps.size, u16(0)), group = -1, in_reach = List<Size>()
  for at, bundle in lines.bundles {
    if Int(bundle.block) / lanes != group {
      group = Int(bundle.block) / lanes
      for lamp, place in lamps {
        boxes_by_lamp[lamp] = Fan(place, house.boxes[group]).may_cross(rail, reach)
      }
    }

    if (boxes_by_lamp[bundle.lamp] >> (bundle.block % lanes)) & 1 == 1 { in_reach.push(at) }
  }

  masker.low_halves.reserve_exact(in_reach.size)
  for at in in_reach {
    bundle = lines.bundles[at]
    masker.add(at, rail.spans(lamps[bundle.lamp], house, bundle.block, lines.all[at]))
  }

  masker
}
