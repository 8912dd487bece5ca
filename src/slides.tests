import random
import ./geometry { max_millimeters }
import ./grids { Grid }
import ./scene { Track }

fn tried_span(curtain: Curtain, step: Step, eye: Place, target: Place) -> Span? {
  crossing = List<Size>
    .filled_by(curtain.stops(step).count(), stop => stop)
    .filter(stop => curtain.at_stop(step, stop).panel().crosses(eye, target))
  span = Span { first: try crossing.first(), end: try crossing.last() + 1 }
  if span.end - span.first != crossing.size { panic("the stops that cross a line have a gap") }
  span
}

test "a span has just the stops that cross the line, where lines graze edges" (
  grid: Grid,
  seed: u64,
) {
  var rng = random.new(seed)
  (curtain, step, light) = (grid.curtain(edit rng), grid.step(edit rng), grid.place(edit rng))
  rail = Rail(curtain, step)
  cloud = Cloud(List.filled_by(1 + rng.below(block_size), _ => grid.place(edit rng)))
  spans = rail.spans(light, cloud, 0, cloud.full[0])
  for lane in 0..cloud.size() {
    expected = tried_span(curtain, step, light, cloud.place(lane))
    expect rail.exact_span(light, cloud.place(lane)) == expected
    expect expected == if (spans.crossed >> lane) & 1 == 1 { some(spans.at(lane)) } else { none }
  }
}

test "the quick tests pass over no line that a curtain crosses" (grid: Grid, seed: u64) {
  var rng = random.new(seed)
  (curtain, step, light) = (grid.curtain(edit rng), grid.step(edit rng), grid.place(edit rng))
  rail = Rail(curtain, step)
  for _ in 0..30 {
    cloud = Cloud(List.filled_by(1 + rng.below(2), _ => grid.place(edit rng)))
    span = rail.exact_span(light, cloud.place(0)) else continue
    for stop in [span.first, span.end - 1] {
      reach = rail.reach(Span { first: stop, end: stop + 1 })
      expect rail.may_cross(light, cloud.blocks[0], reach) & 1 == 1
      expect Fan(light, cloud.boxes[0]).may_cross(rail, reach) == 1
    }
  }
}

fn limit(edit rng: random.Rng) -> Place {
  bits = rng.below(8)
  Place {
    x: (bits % 2 * 2 - 1) * max_millimeters,
    y: (bits / 2 % 2 * 2 - 1) * max_millimeters,
    z: (bits / 4 * 2 - 1) * max_millimeters,
  }
}

test "nothing overflows when every place is at a limit" (seed: u64) {
  var rng = random.new(seed)
  track = Track { left: -max_millimeters, right: max_millimeters }
  curtain = Curtain.hang("", limit(edit rng), limit(edit rng), track) else panic("it fits")
  (eye, target) = (limit(edit rng), limit(edit rng))
  expect Rail(curtain, 100_000).exact_span(eye, target) == tried_span(curtain, 100_000, eye, target)
}
