// Finds the stops that each curtain may take, given that the dancing comes first. A line from a
// seat to a point counts once for each act that has it.
import masks
import parallel
import ./beams { Racks }
import ./cloud { Block, Cloud, each_bit, lanes }
import ./geometry { Place }
import ./scene { Curtain }
import ./shadows { Scenery }
import ./sights { Gaze, Sights, see_all_evening }
import ./slides { Fan, Rail, Reach, Span, Spans }

// Some of a curtain's stops, as spans from left to right.
pub type Freedom = List<Span>

pub data Promise {
  freedoms: List<Freedom>,     // for each curtain, the stops that hide none of the promised dancing
  see_all_dancing: List<u64>,  // the seats that are promised every point of every act
}

// The curtains, placed to hide as few lines to the dancing as they can, without hiding any that's
// open now. One that can get out of the way altogether has no effect on that, so only the rest,
// which are *stuck*, are given a stop.
pub type Opening { rails: List<Rail>, out_of_the_way: List<Freedom>, stuck: List<Stuck> }

// `at` is the curtain's number in the scene, and `allowed` is the stops that hide no open line.
type Stuck { at: Size, allowed: Freedom, stop: Size }

pub fn Opening.new(acts: [Sights], rails: [Rail]) -> Opening {
  no_curtains = Scenery([])
  out_of_the_way = harmless_stops(acts, no_curtains, rails)
  var opening = Opening { rails, out_of_the_way, stuck: [] }
  stuck = List<Size>.filled_by(rails.size, at => at).filter(at => out_of_the_way[at].is_empty())
  if stuck.is_empty() { return opening }

  // Each starts as if it hung alone, or two that hide the same dancer would wait for each other.
  allowed = harmless_stops(acts, Scenery.of(acts[0].scene.curtains), stuck.map(at => rails[at]))
  for index, at in stuck {
    stop = least_harmful(acts, no_curtains, rails[at], allowed[index], rails[at].stops.home())
    opening.stuck.push(Stuck { at, allowed: allowed[index], stop })
  }

  opening.widen(acts)
  opening
}

// Moves one stuck curtain at a time, until no move shows more of the dancing.
fn Opening.widen(edit self, acts: [Sights]) {
  // One that's stuck by itself already hides as little as it can.
  var is_widening = @stuck.size > 1
  while is_widening {
    is_widening = false
    for index in 0..@stuck.size {
      own = @stuck[index]
      others = @scenery(acts, @stuck.filter(other => other.at != own.at))
      stop = least_harmful(acts, others, @rails[own.at], own.allowed, own.stop)
      if replace(edit @stuck[index].stop, stop) != stop { is_widening = true }
    }
  }
}

// Starts again from these stops, which keep the promise. Returns true if that leads to more
// dancing.
pub fn Opening.widen_from(edit self, acts: [Sights], stops: [Size]) -> Bool {
  if @stuck.all(own => own.stop == stops[own.at]) { return false }
  promised = @count_open_lines(acts)
  for edit own in @stuck { own.stop = stops[own.at] }
  @widen(acts)
  @count_open_lines(acts) > promised
}

// Promises the lines to the dancing that this opening shows.
pub fn Opening.promise(self, acts: [Sights]) -> Promise {
  in_the_way = @scenery(acts, @stuck)
  freedoms = if @stuck.is_empty() {
    @out_of_the_way
  } else {
    harmless_stops(acts, in_the_way, @rails)
  }

  Promise { freedoms, see_all_dancing: see_all_evening(acts, in_the_way) }
}

fn Opening.scenery(self, acts: [Sights], stuck: [Stuck]) -> Scenery {
  Scenery.of(stuck.map(own => {
    acts[0].scene.curtains[own.at].at_stop(@rails[own.at].stops, own.stop)
  }))
}

fn Opening.count_open_lines(self, acts: [Sights]) -> Int {
  in_the_way = @scenery(acts, @stuck)
  var count = 0
  for sights in acts {
    var gaze = Gaze(sights)
    for seat in 0..sights.house.size() {
      gaze.look(sights, seat, in_the_way)
      count += gaze.open.sum(points => points.count_ones())
    }
  }

  count
}

// Returns true for each of these curtains that, just where it is, hides no dancing that's seen now.
pub fn are_harmless(acts: [Sights], placed: [Curtain]) -> List<Bool> {
  if placed.is_empty() { return [] }

  // The search's own test does this on vectors. Each curtain has one stop, which it keeps or loses.
  rails = placed.map(Rail.held_still)
  harmless_stops(acts, Scenery.of(acts[0].scene.curtains), rails).map(stops => not stops.is_empty())
}

// The seats are dealt into this many shares, for the cores to take.
const shares = 8

// The stops of a curtain that haven't been ruled out, and the reach of each span of them.
type Candidates { spans: Freedom, reaches: List<Reach> }

fn Candidates.new(rail: Rail, take spans: Freedom) -> Candidates {
  reaches = spans.map(span => rail.reach(span))
  Candidates { spans, reaches }
}

inline fn Candidates.boxes_in_reach(self, rail: Rail, fan: Fan) -> u16 {
  var boxes: u16 = 0
  for reach in @reaches { boxes |= fan.may_cross(rail, reach) }
  boxes
}

inline fn Candidates.lines_in_reach(self, rail: Rail, eye: Place, points: Block) -> u64 {
  var lines: u64 = 0
  for reach in @reaches { lines |= rail.may_cross(eye, points, reach) }
  lines
}

// Returns the lines that the curtain would hide at one of these stops.
inline fn Candidates.harmed(self, lines: Spans) -> u64 {
  var harmed: u64 = 0
  for span in @spans { harmed |= lines.overlapping(span) }
  harmed
}

// Removes every stop that hides one of these lines.
inline fn Candidates.remove(edit self, rail: Rail, lines: Spans) {
  loop {
    harmed = @harmed(lines)
    if harmed == 0 { return }
    lost = lines.at(masks.first_set_bit(harmed))
    rest = [Span { first: 0, end: lost.first }, Span { first: lost.end, end: rail.stops.count() }]
    self = Candidates(rail, in_both(@spans, rest))
  }
}

// Returns each curtain's stops that hide none of the dancing that can be seen past `others`.
fn harmless_stops(acts: [Sights], others: Scenery, rails: [Rail]) -> List<Freedom> {
  all = rails.map(rail => Candidates(rail, [Span { first: 0, end: rail.stops.count() }]))
  by_share = parallel.filled_by(shares, share => {
    var candidates = copy all, swept = Racks(rails.size), near = List<Size>()
    for at, rail in rails { sweep(edit swept, at, rail, all[at].spans) }
    for sights in acts {
      var gaze = Gaze(sights)
      for seat in share..sights.house.size() by shares {
        eye = sights.house.place(seat)
        find_near(edit near, swept, eye, sights.points)
        near.retain(at => not candidates[at].spans.is_empty())
        if near.is_empty() { continue }
        gaze.look(sights, seat, others)
        rule_out(edit candidates, edit swept, rails, near, eye, sights.points, gaze.open)
      }
    }

    candidates
  })

  List.filled_by(rails.size, at => {
    var stops = copy all[at].spans
    for candidates in by_share { stops = in_both(stops, candidates[at].spans) }
    stops
  })
}

// Puts a box around all that a curtain passes over between these stops.
fn sweep(edit swept: Racks, at: Size, rail: Rail, spans: [Span]) {
  if spans.is_empty() { return }
  (first, last) = (spans[0].first, spans[spans.size - 1].end - 1)
  swept.put(at, rail.panel(), rail.stops.slide(first), rail.stops.slide(last))
}

simd fn find_near(edit near: List<Size>, swept: Racks, eye: Place, points: Cloud) {
  near.clear()
  swept.each_in_beam(eye, points.bounds, at => near.push(at))
}

// One line rules out a whole span, so the candidates soon shrink to stops that few lines reach.
simd fn rule_out(
  edit by_rail: [Candidates],
  edit swept: Racks,
  rails: [Rail],
  near: [Size],
  eye: Place,
  points: Cloud,
  open: [u64],
) {
  for group, boxes in points.boxes {
    fan = Fan(eye, boxes)
    for at in near {
      rail = rails[at]
      edit candidates = by_rail[at]
      each_bit(candidates.boxes_in_reach(rail, fan), lane => {
        block = group * lanes + lane
        if open[block] == 0 { return }
        suspects = open[block] & candidates.lines_in_reach(rail, eye, points.blocks[block])
        if suspects == 0 { return }
        candidates.remove(rail, rail.spans(eye, points, block, suspects))
        sweep(edit swept, at, rail, candidates.spans)
      })
    }
  }
}

fn in_both(some_spans: [Span], others: [Span]) -> Freedom {
  var both = List<Span>(), a = 0, b = 0
  while a < some_spans.size and b < others.size {
    (first, end) =
      (max(some_spans[a].first, others[b].first), min(some_spans[a].end, others[b].end))
    if first < end { both.push(Span { first, end }) }
    if some_spans[a].end == end { a += 1 } else { b += 1 }
  }

  both
}

// Returns the allowed stop that hides the fewest of the lines that are open past `others`. That's
// `current` unless another hides fewer, and then it's the nearest of those.
fn least_harmful(
  acts: [Sights],
  others: Scenery,
  rail: Rail,
  allowed: Freedom,
  current: Size,
) -> Size {
  candidates = Candidates(rail, allowed)
  by_share = parallel.filled_by(shares, share => {
    var changes = List.filled(rail.stops.count() + 1, 0)
    for sights in acts {
      var gaze = Gaze(sights)
      for seat in share..sights.house.size() by shares {
        gaze.look(sights, seat, others)
        tally(edit changes, candidates, rail, sights, seat, gaze.open)
      }
    }

    changes
  })

  var hidden = 0
  hidden_by_stop = List.filled_by(rail.stops.count(), stop => {
    hidden += by_share.sum(changes => changes[stop])
    hidden
  })

  stops =
    allowed.flat_map(span => List<Size>.filled_by(span.end - span.first, at => span.first + at))
  stops.min_by(stop => (hidden_by_stop[stop], stop != current, rail.stops.rank(stop)))
    else panic("a curtain may stay where it hangs")
}

// Adds 1 at the stop where each line comes to be hidden, and takes 1 away where that ends. It
// leaves out the lines that no candidate hides.
simd fn tally(
  edit changes: [Int],
  candidates: Candidates,
  rail: Rail,
  sights: Sights,
  seat: Size,
  open: [u64],
) {
  eye = sights.house.place(seat)
  for group, boxes in sights.points.boxes {
    each_bit(candidates.boxes_in_reach(rail, Fan(eye, boxes)), box => {
      block = group * lanes + box
      lines = rail.spans(eye, sights.points, block, open[block])
      each_bit(candidates.harmed(lines), lane => {
        span = lines.at(lane)
        changes[span.first] += 1
        changes[span.end] -= 1
      })
    })
  }
}
