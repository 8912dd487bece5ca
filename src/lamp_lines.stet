// The lines from the seats to the lamps that no fixture hides, and what each curtain can do about
// them. A *bundle* is the lines from one block of seats to one lamp, and a set of lines is a u64
// for each bundle.
import masks
import ./cloud { block_size, lanes_where, lanes }
import ./dancing { Freedom }
import ./scene { Stops, Target }
import ./sights { Sights }
import ./slides { Fan, Rail, Span, Spans }

pub data Bundle { block: u32, lamp: u32 }

// Only the bundles that have a line are kept, in the order of their blocks.
pub data Lines { bundles: List<Bundle> = [], all: List<u64> = [] }

pub fn Lines.of(sights: Sights) -> Lines {
  var lines = Lines {}
  for block in 0..sights.house.blocks.size {
    for lamp, seats in sights.seats_by_lamp {
      if seats[block] == 0 { continue }
      lines.bundles.push(Bundle { block: u32(block), lamp: u32(lamp) })
      lines.all.push(seats[block])
    }
  }

  lines
}

// For each line of a bundle, the span of stops at which a curtain hides it.
pub data Hiding { first: [i32; block_size], end: [i32; block_size] }

pub inline fn Hiding.at(self, lane: masks.Lane64) -> Span {
  Span { first: @first[lane], end: @end[lane] }
}

pub inline fn Hiding.hidden_at(self, stop: Size) -> u64 {
  at = i32(stop)
  lanes_where(lane => (@first[lane] <= at) & (at < @end[lane]))
}

// A curtain, as the search sees it.
pub type Masker {
  pub readonly stops: Stops,
  pub readonly freedom: Freedom,     // the stops that it may take
  pub readonly can_hide: List<u64>,  // the lines that it hides at any of those
  hiding_by_bundle: List<u32>,
  hidings: List<Hiding> = [],
}

// Returns one that can't hide any line yet.
pub fn Masker.new(stops: Stops, take freedom: Freedom, lines: Lines) -> Masker {
  require not freedom.is_empty()

  count = lines.bundles.size
  Masker {
    stops,
    freedom,
    can_hide: List.filled(count, 0),
    hiding_by_bundle: List.filled(count, 0),
  }
}

pub inline fn Masker.add(edit self, bundle: Size, spans: Spans) {
  var can_hide: u64 = 0
  for span in @freedom { can_hide |= spans.overlapping(span) }
  if can_hide == 0 { return }

  var hiding = Hiding { first: [0; block_size], end: [0; block_size] }
  for lane in 0..block_size {
    hiding.first[lane] = i32(spans.first[lane].to_int_clamped(0, 1 << 24))
    hiding.end[lane] = i32(spans.end[lane].to_int_clamped(0, 1 << 24))
  }

  @can_hide[bundle] = can_hide
  @hiding_by_bundle[bundle] = u32(@hidings.size)
  @hidings.push(hiding)
}

// Only the lanes in `can_hide` mean anything.
pub inline fn Masker.hiding(self, bundle: Size) -> read Hiding {
  @hidings[@hiding_by_bundle[bundle]]
}

// Returns the lines of a bundle that it hides at one of the stops that it may take.
pub inline fn Masker.hidden_at(self, bundle: Size, stop: Size) -> u64 {
  if @can_hide[bundle] == 0 { 0 } else { @can_hide[bundle] & @hiding(bundle).hidden_at(stop) }
}

pub simd fn Masker.of(
  rail: Rail,
  freedom: Freedom,
  lines: Lines,
  sights: Sights,
  lamps: [Target],
) -> Masker {
  var masker = Masker(rail.stops, freedom, lines)
  reach = rail.reach(Span { first: freedom[0].first, end: freedom[freedom.size - 1].end })
  var in_reach = List.filled(lamps.size, u16(0)), group = -1
  for at, bundle in lines.bundles {
    if Int(bundle.block) / lanes != group {
      group = Int(bundle.block) / lanes
      for lamp, target in lamps {
        in_reach[lamp] = Fan(target.place, sights.house.boxes[group]).may_cross(rail, reach)
      }
    }

    if (in_reach[bundle.lamp] >> (bundle.block % lanes)) & 1 == 0 { continue }
    masker.add(at, rail.spans(lamps[bundle.lamp].place, sights.house, bundle.block, lines.all[at]))
  }

  masker
}
