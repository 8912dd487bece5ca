import random
import ./draws { between }
import ./geometry { max_millimeters }
import ./grids { Grid }
import ./props { hung }
import ./scene { Step }

fn tried_span(curtain: Curtain, step: Step, eye: Place, target: Place) -> Span? {
  stops = curtain.stops(step)
  crossing = List<Size>
    .filled_by(stops.count(), stop => stop)
    .filter(stop => curtain.at_stop(stops, stop).panel().crosses(eye, target))
  span = Span { first: try crossing.first(), end: try crossing.last() + 1 }
  if span.end - span.first != crossing.size { panic("the stops that cross a line have a gap") }
  span
}

test "a span has just the stops that cross the line, where lines graze edges" (
  grid: Grid,
  seed: u64,
) {
  var rng = random.new(seed)
  (curtain, step, light) = (grid.curtain(edit rng), grid.step(edit rng), grid.place(edit rng))
  rail = Rail(curtain, curtain.stops(step))
  cloud = Cloud(List.filled_by(1 + rng.below(block_size), _ => grid.place(edit rng)))
  spans = rail.spans(light, cloud, 0, cloud.full[0])
  for lane in 0..cloud.size() {
    expected = tried_span(curtain, step, light, cloud.place(lane))
    expect rail.exact_span(light, cloud.place(lane)) == expected
    expect expected == if (spans.crossed >> lane) & 1 == 1 { some(spans.at(lane)) } else { none }
  }
}

test "the quick tests pass over no line that a curtain crosses" (grid: Grid, seed: u64) {
  var rng = random.new(seed)
  (curtain, step, light) = (grid.curtain(edit rng), grid.step(edit rng), grid.place(edit rng))
  rail = Rail(curtain, curtain.stops(step))
  for _ in 0..30 {
    cloud = Cloud(List.filled_by(1 + rng.below(2), _ => grid.place(edit rng)))
    span = rail.exact_span(light, cloud.place(0)) else continue
    for stop in [span.first, span.end - 1] {
      reach = rail.reach(Span { first: stop, end: stop + 1 })
      expect rail.may_cross(light, cloud.blocks[0], reach) & 1 == 1
      expect Fan(light, cloud.boxes[0]).may_cross(rail, reach) == 1
    }
  }
}

fn limit(edit rng: random.Rng) -> Place {
  bits = rng.below(8)
  Place {
    x: (bits % 2 * 2 - 1) * max_millimeters,
    y: (bits / 2 % 2 * 2 - 1) * max_millimeters,
    z: (bits / 4 * 2 - 1) * max_millimeters,
  }
}

test "nothing overflows when every place is at a limit" (seed: u64) {
  var rng = random.new(seed)
  curtain = hung(limit(edit rng), limit(edit rng))
  (eye, target) = (limit(edit rng), limit(edit rng))
  expect Rail(curtain, curtain.stops(100_000)).exact_span(eye, target)
    == tried_span(curtain, 100_000, eye, target)
}

// Lines from one light that all pass through a spot on a curtain's rim at one of its stops, or miss
// it by the least that they can. A grid's few round numbers seldom bring out the worst rounding, so
// these have any slope and length, and may lie anywhere up to the limits.
data Grazing { rail: Rail, light: Place, targets: List<Place> }

// Returns a length of up to `most`, with short ones as likely as long ones.
fn any_length(edit rng: random.Rng, most: Int) -> Int {
  between(edit rng, 0, most / [1, 1, 3, 30, 1000][rng.below(5)])
}

fn any_coordinate(edit rng: random.Rng, near: Int) -> Int {
  if rng.below(2) == 0 {
    near - any_length(edit rng, near + max_millimeters)
  } else {
    near + any_length(edit rng, max_millimeters - near)
  }
}

fn Grazing.new(edit rng: random.Rng) -> Grazing {
  light = Place {
    x: between(edit rng, -max_millimeters, max_millimeters),
    y: between(edit rng, -max_millimeters, max_millimeters),
    z: between(edit rng, -max_millimeters, max_millimeters),
  }

  // The spot is `near` strides from the light, and each target is up to `far` strides from it.
  near = 1 + any_length(edit rng, 3000)
  far = near + 1 + any_length(edit rng, 3000)
  stride = Place {
    x: (any_coordinate(edit rng, light.x) - light.x) / far,
    y: (any_coordinate(edit rng, light.y) - light.y) / far,
    z: (any_coordinate(edit rng, light.z) - light.z) / far,
  }

  targets = List.filled_by(block_size, _ => {
    target = strides_from(light, stride, between(edit rng, near + 1, far))
    nudge = if rng.below(4) == 0 { between(edit rng, -1, 1) } else { 0 }
    Place { ..target, x: (target.x + nudge).clamp(-max_millimeters, max_millimeters) }
  })

  // The curtain hangs a whole number of steps from where its corner is on that spot.
  spot = strides_from(light, stride, near)
  step = 1 + any_length(edit rng, 3000)
  home = any_coordinate(edit rng, light.x)
  corner = Place { ..spot, x: spot.x + (home - spot.x) / step * step }
  opposite = Place {
    x: any_coordinate(edit rng, corner.x),
    y: if rng.below(2) == 0 { corner.y } else { any_coordinate(edit rng, corner.y) },
    z: any_coordinate(edit rng, corner.z),
  }

  // The spot may be partway up an edge, and not at the corner.
  past = any_coordinate(edit rng, corner.z)
  is_partway = (past - corner.z).sign() != (opposite.z - corner.z).sign()
  curtain = hung(if is_partway { Place { ..corner, z: past } } else { corner }, opposite)
  Grazing { rail: Rail(curtain, curtain.stops(step)), light, targets }
}

fn strides_from(start: Place, stride: Place, count: Int) -> Place {
  Place {
    x: start.x + count * stride.x,
    y: start.y + count * stride.y,
    z: start.z + count * stride.z,
  }
}

test "rounding moves no end of a span, on lines that graze at any slope" {
  var rng = random.new(each(u64(0), 1, 2, 3))
  for _ in 0..500 {
    Grazing { rail, light, targets } = Grazing(edit rng)
    cloud = Cloud(targets)
    spans = rail.spans(light, cloud, 0, cloud.full[0])
    for lane, target in cloud.places {
      found = if (spans.crossed >> lane) & 1 == 1 { some(spans.at(lane)) } else { none }
      expect found == rail.exact_span(light, target)
    }
  }
}

test "rounding makes no quick test pass over a line that grazes at any slope" {
  var rng = random.new(each(u64(0), 1, 2, 3))
  for _ in 0..500 {
    Grazing { rail, light, targets } = Grazing(edit rng)
    for target in targets.first_items(24) {
      span = rail.exact_span(light, target) else continue
      cloud = Cloud([target])
      for stop in [span.first, span.end - 1] {
        reach = rail.reach(Span { first: stop, end: stop + 1 })
        expect rail.may_cross(light, cloud.blocks[0], reach) & 1 == 1
        expect Fan(light, cloud.boxes[0]).may_cross(rail, reach) == 1
      }
    }
  }
}
