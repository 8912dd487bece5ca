import random
import ./geometry { Millimeters, Place, max_millimeters }
import ./grids { Grid }
import ./plain_obstacles
import ./plain_search
import ./props { at, hung }
import ./scene { Fixture }

fn dot(place: Place) -> Panel { Panel { corner: place, along: place, up: place } }

const straight = hung(at(0, 0, 0), at(2000, 0, 8000))
const angled = hung(at(0, 0, 0), at(2000, 1000, 8000))

// Returns true if the curtain can slide this far to the right, and not a millimeter more.
fn stops_after(curtain: Curtain, obstacle: Panel, slide: Int) -> Bool {
  not runs_into(curtain, obstacle, slide) and runs_into(curtain, obstacle, slide + 1)
}

test "a curtain's edge may touch a wall or a dancer" {
  wall = Panel.upright(at(3000, -5000, 0), at(3000, 5000, 9000))
  expect stops_after(each(straight, angled), wall, 1000)
  expect stops_after(straight, dot(at(3000, 0, 1400)), 1000)
}

test "a curtain's face may not touch a lamp, a flat that lies along it, or a panel's rim" {
  flat = Panel.upright(at(1000, 0, 0), at(3000, 1000, 500))
  end_on = Panel.upright(at(2000, 500, 0), at(9000, 500, 500))
  expect stops_after(angled, each(dot(at(2000, 500, 1)), flat, end_on), 999)
}

test "a curtain passes what only meets its rim" {
  floor = Panel { corner: at(-9000, -9000, 0), along: at(9000, -9000, 0), up: at(-9000, 9000, 0) }
  expect not runs_into(each(straight, angled), each(floor, dot(at(3000, 0, 8000))), 9000)
  expect not runs_into(angled, Panel.upright(at(3000, 1000, 0), at(5000, 4000, 2000)), 9000)
}

test "a curtain stops where a slope rises past its hem" {
  ramp = Panel {
    corner: at(3000, -1000, -100),
    along: at(5000, -1000, 100),
    up: at(3000, 2000, -100),
  }

  expect stops_after(each(straight, angled), ramp, 2000)
}

// Returns whether the curtain can slide a millimeter and a long way, to the left and to the right.
fn ways_past(curtain: Curtain, obstacle: Panel) -> List<Bool> {
  [-9000, -1, 1, 9000].map(slide => slid_in_reach(curtain, slide, [obstacle]) is not none)
}

fn wall_at(x: Millimeters) -> Panel { Panel.upright(at(x, -5000, 0), at(x, 5000, 9000)) }

test "a curtain may only back away from a wall that it hangs in, unless its middle is in it" {
  curtain = each(straight, angled)
  expect ways_past(curtain, wall_at(each(1001, 1999))) == [true, true, false, false]
  expect ways_past(curtain, wall_at(each(1, 999))) == [false, false, true, true]
  expect ways_past(curtain, wall_at(1000)) == [true, true, true, true]
}

test "a curtain's middle may be half a millimeter from a wall" {
  odd = hung(at(0, 0, 0), at(2001, 0, 8000))
  expect ways_past(odd, wall_at(1000)) == [false, false, true, true]
  expect ways_past(odd, wall_at(1001)) == [true, true, false, false]
}

test "a curtain isn't limited by a flat along its track, a leaning wall or a dancer that it's in" {
  flat = Panel.upright(at(1500, 0, 0), at(5000, 0, 500))
  leaning = Panel { ..wall_at(1900), up: at(1901, -5000, 9000) }
  obstacle = each(flat, leaning, as_post(Target { name: "", place: at(1900, 0, 0) }))
  expect runs_into(straight, obstacle, 0)
  expect ways_past(straight, obstacle) == [true, true, true, true]
}

test "a point or a lamp is run into from the hem up to, but not including, the top" {
  (hem, top) = each((0, 8000), (0, 1), (-max_millimeters, max_millimeters))
  curtain = hung(at(0, -500, top), at(2000, 500, hem))
  z = Millimeters.of(each(hem - 1, hem, top - 1, top)) else return
  post = as_post(Target { name: "", place: at(3000, 0, z) })
  expect runs_into(curtain, post, 9000) == (hem <= z < top)
}

fn expect_plain(curtain: Curtain, step: Int, stop: Size, obstacle: Panel) {
  moved = curtain.at_stop(curtain.stops(step), stop)
  expect runs_into(curtain, obstacle, moved.corner.x - curtain.corner.x)
    == plain_obstacles.runs_into(curtain, moved, obstacle)
}

test "a curtain runs into just what no plane parts it from, where rims graze" (
  grid: Grid,
  seed: u64,
) {
  var rng = random.new(seed)
  for _ in 0..20 {
    (curtain, step) = (grid.curtain(edit rng), grid.step(edit rng))
    obstacle = if rng.below(4) == 0 { dot(grid.place(edit rng)) } else { grid.panel(edit rng) }
    for stop in 0..curtain.stops(step).count() { expect_plain(curtain, step, stop, obstacle) }
  }
}

test "nothing overflows when every place is at a limit, or a millimeter from one" (seed: u64) {
  var rng = random.new(seed)
  for _ in 0..20 {
    ends = List.filled_by(15, _ => (max_millimeters - rng.below(2)) * (rng.below(2) * 2 - 1))
    places = ends.chunks(3).map(end => at(end[0], end[1], end[2]))
    curtain = hung(places[0], places[1])
    obstacle = Panel { corner: places[2], along: places[3], up: places[4] }
    for stop in 0..curtain.stops(400_000).count() { expect_plain(curtain, 400_000, stop, obstacle) }
    for slide in [-1, 1] {
      expect heads_for(curtain, obstacle, slide)
        == plain_obstacles.sets_off_toward(curtain, slide, obstacle)
    }
  }
}

test "the stops in reach are the plain search's, where rims graze" (grid: Grid, seed: u64) {
  var rng = random.new(seed)
  (curtain, step) = (grid.curtain(edit rng), grid.step(edit rng))
  scene = Scene {
    points: List.filled_by(8, _ => Target { name: "", place: grid.place(edit rng) }),
    lamps: List.filled_by(8, _ => Target { name: "", place: grid.place(edit rng) }),
    fixtures: List.filled_by(rng.below(8), _ => Fixture { name: "", panel: grid.panel(edit rng) }),
    curtains: [curtain, grid.curtain(edit rng)],
  }

  stops = stops_in_reach(curtain, step, obstacles_in(scene))
  expect List.filled_by(stops.count(), stop => curtain.at_stop(stops, stop))
    == plain_search.stops_in_reach(scene, curtain, step).sorted_by(stop => stop.corner.x)
}

test "a curtain can slide right up to a wall or the end of its track, and no farther" {
  wall = Panel.upright(at(3037, -5000, 0), at(3037, 5000, 9000))
  expect slid_in_reach(straight, 1037, [wall]) == hung(at(1037, 0, 0), at(3037, 0, 8000))
  expect slid_in_reach(straight, each(1038, 9000), [wall]) is none
  expect slid_in_reach(straight, each(-500_000, 498_000), []) is not none
  expect slid_in_reach(straight, each(-500_001, 498_001), []) is none
}

test "a place is in reach just when the plain version says so, where rims graze" (
  grid: Grid,
  seed: u64,
) {
  var rng = random.new(seed)
  (curtain, step) = (grid.curtain(edit rng), grid.step(edit rng))
  scene = Scene {
    points: List.filled_by(8, _ => Target { name: "", place: grid.place(edit rng) }),
    fixtures: List.filled_by(rng.below(8), _ => Fixture { name: "", panel: grid.panel(edit rng) }),
  }

  for stop in 0..curtain.stops(step).count() {
    moved = curtain.at_stop(curtain.stops(step), stop)
    expected: Curtain? = if plain_obstacles.can_slide(scene, curtain, moved) { moved } else { none }
    expect slid_in_reach(curtain, moved.corner.x - curtain.corner.x, obstacles_in(scene))
      == expected
  }
}

// The scenes above seldom have a point or a lamp that alone decides how far a curtain gets.
test "a point or a lamp at the hem or the top stops a curtain just when the plain version says so" (
  grid: Grid,
  seed: u64,
) {
  var rng = random.new(seed)
  curtain = grid.curtain(edit rng)
  stops = curtain.stops(grid.step(edit rng))
  for _ in 0..20 {
    rim = [curtain.corner.z, curtain.opposite.z][rng.below(2)]
    z = Millimeters.of(rim + rng.below(3) - 1) else continue
    y = (curtain.corner.y + curtain.opposite.y) / 2
    target = Target { name: "", place: at(grid.coordinate(edit rng), y, z) }
    scene = if rng.below(2) == 0 { Scene { points: [target] } } else { Scene { lamps: [target] } }
    moved = curtain.at_stop(stops, rng.below(stops.count()))
    found = slid_in_reach(curtain, moved.corner.x - curtain.corner.x, obstacles_in(scene))
    expect (found is not none) == plain_obstacles.can_slide(scene, curtain, moved)
  }
}
