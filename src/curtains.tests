import random
import ./dancing
import ./draws { between, somewhere }
import ./geometry { Panel, Place }
import ./grids { Grid }
import ./headings { in_acts }
import ./plain_obstacles { can_slide }
import ./plain_search
import ./props { hung, leg, one_seat }
import ./scene { Fixture, Scene, Seat, Target, Track }
import ./views { Blocked, View, plain_survey }

const step = 700

// A small theater whose curtains may start in front of the dancers, and may be unable to leave.
fn any_theater(seed: u64, seat_count: Int = 6, point_count: Int = 3) -> Scene {
  var rng = random.new(seed), scene = Scene {}
  for _ in 0..seat_count {
    scene.seats.push(Seat { section: "", name: "", eye: somewhere(edit rng, 6000, -15_000, -3000) })
  }

  for _ in 0..point_count {
    scene.points.push(Target { name: "", place: somewhere(edit rng, 4000, 3000, 9000) })
  }

  for _ in 0..3 {
    scene.lamps.push(Target { name: "", place: somewhere(edit rng, 12_000, 3000, 9000) })
  }

  tree = Panel.upright(somewhere(edit rng, 8000, 0, 2000), somewhere(edit rng, 8000, 0, 2000))
  scene.fixtures.push(Fixture { name: "", panel: tree })
  for _ in 0..rng.below(4) {
    corner = Place { ..somewhere(edit rng, 8000, 0, 4000), z: 0 }
    opposite = Place {
      x: corner.x + between(edit rng, 500, 3000),
      y: corner.y + rng.below(500),
      z: 9000,
    }

    track = Track { left: corner.x - rng.below(3000), right: opposite.x + rng.below(3000) }
    scene.curtains.push(hung(corner, opposite, track))
  }

  scene
}

// A small theater with so many curtains, on such short tracks, that several hide the same dancing.
fn cramped_theater(seed: u64) -> Scene {
  var rng = random.new(~seed), scene = Scene { ..any_theater(seed), curtains: [] }
  for _ in 0..between(edit rng, 3, 6) {
    corner = Place { ..somewhere(edit rng, 4000, 0, 3000), z: 0 }
    opposite = Place { x: corner.x + between(edit rng, 500, 2500), y: corner.y, z: 9000 }
    track = Track { left: corner.x - rng.below(1500), right: opposite.x + rng.below(1500) }
    scene.curtains.push(hung(corner, opposite, track))
  }

  scene
}

// A small theater with a point, a lamp or a low panel at any slope beside each curtain's track.
fn cluttered_theater(seed: u64) -> Scene {
  var rng = random.new(seed ^ 1), scene = cramped_theater(seed)
  scene.curtains = scene.curtains[..2] + any_theater(seed).curtains
  for curtain in copy scene.curtains {
    x = between(edit rng, curtain.track.left, curtain.track.right)
    place = Place { x, y: (curtain.corner.y + curtain.opposite.y) / 2, z: rng.below(3) * 500 }
    match rng.below(4) {
      0 => scene.points.push(Target { name: "", place })
      1 => scene.lamps.push(Target { name: "", place })
      else => {
        corner = Place { ..place, y: place.y - 300 }
        along = Place { x: x + rng.below(500), y: place.y + 300, z: rng.below(500) }
        up = Place { x: x - rng.below(500), y: corner.y + rng.below(300), z: rng.below(500) }
        scene.fixtures.push(Fixture { name: "", panel: Panel { corner, along, up } })
      }
    }
  }

  scene
}

fn suggest_for(scene: Scene, gap: Step) -> List<Curtain> { suggest_evening(Ballet(scene), gap) }

fn suggest_evening(ballet: Ballet, gap: Step) -> List<Curtain> {
  suggest(ballet, ballet.acts.map(act => Sights(act)), gap)
}

fn views_with(scene: Scene, curtains: List<Curtain>) -> List<View> {
  plain_survey(Scene { ..scene, curtains })
}

// Returns true if every point that a seat saw before, it still sees.
fn sees_as_much(before: [View], after: [View]) -> Bool {
  for seat, view in after {
    if view.blocked.any(lost => not before[seat].blocked.any(had => had.point == lost.point)) {
      return false
    }
  }

  true
}

fn blocked_lines(seen: [View]) -> Int { seen.sum(view => view.blocked.size) }

// Lower is better.
fn lamp_score(seen: [View]) -> (Int, Int) {
  (seen.count(view => view.verdict() == :sees_lamp), seen.sum(view => view.lamps_seen.size))
}

test "the crew can slide each curtain to its suggested place" (seed: u64) {
  scene = each(any_theater(seed), cramped_theater(seed), cluttered_theater(seed))
  for at, moved in suggest_for(scene, step) { expect can_slide(scene, scene.curtains[at], moved) }
}

test "no seat loses a point that it sees now" (seed: u64) {
  scene = each(any_theater(seed), cramped_theater(seed), cluttered_theater(seed))
  expect sees_as_much(plain_survey(scene), views_with(scene, suggest_for(scene, step)))
}

test "no seat loses a point that it sees now, with many blocks of seats or of points" {
  (seat_count, point_count) = each((1100, 2), (70, 70), (2, 1100))
  scene = any_theater(each(u64(5), 6, 7, 8), seat_count, point_count)
  expect sees_as_much(plain_survey(scene), views_with(scene, suggest_for(scene, step)))
}

test "the check on the search finds a lost point just when the plain views do" (seed: u64) {
  var rng = random.new(seed)
  scene = any_theater(seed, seat_count: 1 + rng.below(70))
  moved = scene.curtains.map(curtain => {
    stops = curtain.stops(step)
    curtain.at_stop(stops, rng.below(stops.count()))
  })

  expect takes_dancing(Sights(scene), moved)
    == not sees_as_much(plain_survey(scene), views_with(scene, moved))
}

test "curtains move only to show more dancing or to hide more of the lamps" (seed: u64) {
  scene = each(any_theater(seed), cramped_theater(seed), cluttered_theater(seed))
  suggested = suggest_for(scene, step)
  before = plain_survey(scene)
  after = views_with(scene, suggested)
  expect suggested == scene.curtains
    or blocked_lines(after) < blocked_lines(before)
    or lamp_score(after) < lamp_score(before)
}

// Tries each curtain at each stop in reach. No such move may show more dancing and keep all that's
// seen now, or hide the lamps better and show the same dancing.
fn expect_no_better_move(ballet: Ballet) {
  suggested = suggest_evening(ballet, step)
  (before, after) = (evening_views(ballet, ballet.whole.curtains), evening_views(ballet, suggested))
  for at, curtain in ballet.whole.curtains {
    for stop in plain_search.stops_in_reach(ballet.whole, curtain, step) {
      var moved = copy suggested
      moved[at] = stop
      other = evening_views(ballet, moved)
      if sees_as_much(before, other) { expect blocked_lines(after) <= blocked_lines(other) }
      if sees_as_much(after, other) and sees_as_much(other, after) {
        expect lamp_score(after) <= lamp_score(other)
      }
    }
  }
}

// Returns what's wrong with each seat's view, act after act. Each act's points are given numbers of
// their own, so that a point that's gained in one act can't make up for a loss in another.
fn evening_views(ballet: Ballet, curtains: List<Curtain>) -> List<View> {
  var views = ballet.whole.seats.map(_ => View {}), first_point = 0
  for act in ballet.acts {
    for seat, view in views_with(act, curtains) {
      views[seat].blocked += view.blocked.map(lost => Blocked {
        ..lost,
        point: first_point + lost.point,
      })

      views[seat].lamps_seen += view.lamps_seen
    }

    first_point += act.points.size
  }

  views
}

test "no move of one curtain is better for the dancing, or else for the lamps" (seed: u64) {
  scene = each(any_theater(seed), cramped_theater(seed), cluttered_theater(seed))
  expect_no_better_move(Ballet(scene))
}

test "if every curtain can get out of the dancers' way, they all do" (seed: u64) {
  scene = any_theater(seed)
  bare = blocked_lines(views_with(scene, []))
  if scene.curtains.all(
    curtain => plain_search.stops_in_reach(scene, curtain, step)
      .any(stop => blocked_lines(views_with(scene, [stop])) == bare)
  ) {
    expect blocked_lines(views_with(scene, suggest_for(scene, step))) == bare
  }
}

// A leg that's 3 m wide.
fn wide_leg(left_edge: Int, y: Int, track: Track) -> Curtain {
  leg(left_edge, left_edge + 3000, y, track)
}

// The one seat also looks off to the right, at a lamp.
fn with_lamp(curtains: List<Curtain>) -> Scene {
  lamp = Target { name: "", place: Place { x: 8000, y: 5000, z: 2000 } }
  Scene { ..one_seat(curtains), lamps: [lamp] }
}

const long_track = Track { left: -1000, right: 12_000 }

test "a curtain closes just far enough to hide a lamp" {
  expect suggest_for(with_lamp([wide_leg(7000, 0, long_track)]), 100)
    == [wide_leg(4000, 0, long_track)]
}

test "a curtain closes just far enough on a track of more than 65,536 stops" {
  track = Track { left: each(-61_535, -61_536, -70_000), right: each(10_000, 80_000) }
  expect suggest_for(with_lamp([wide_leg(7000, 0, track)]), 1) == [wide_leg(4000, 0, track)]
  expect suggest_for(with_lamp([wide_leg(3000, 0, track)]), 1) == [wide_leg(3000, 0, track)]
}

test "two curtains that hide the same dancer both open" {
  suggested =
    suggest_for(with_lamp([wide_leg(-500, 0, long_track), wide_leg(-500, 1000, long_track)]), 100)
  expect suggested == [wide_leg(1000, 0, long_track), wide_leg(100, 1000, long_track)]
}

test "a curtain isn't opened for a dancer that another has to hide anyway" {
  stuck = wide_leg(-2500, 1000, Track { left: -2500, right: 500 })
  scene = with_lamp([wide_leg(-500, -2000, long_track), stuck])
  expect suggest_for(scene, 100) == scene.curtains
}

// The first leg's track is too short for it to clear both dancers.
test "a curtain opens for one dancer, by covering a second that another has to hide anyway" {
  short_track = Track { left: -1000, right: 4000 }
  stuck = wide_leg(3000, 1000, Track { left: 3000, right: 6000 })
  var scene = with_lamp([wide_leg(-1000, 0, short_track), stuck])
  scene.points.push(Target { name: "", place: Place { x: 6000, y: 5000, z: 0 } })
  expect suggest_for(scene, 100) == [wide_leg(100, 0, short_track), stuck]
}

// Both legs hide the first dancer, so neither gains by moving alone, until one goes to the lamp.
test "a curtain opens for a dancer that another has left to hide a lamp" {
  (far_track, near_track) = (Track { left: -1000, right: 4000 }, Track { left: -2000, right: 3100 })
  stuck = wide_leg(1000, 1000, Track { left: 1000, right: 4000 })
  var scene = with_lamp([wide_leg(-1000, 0, far_track), wide_leg(-2000, -1000, near_track), stuck])
  scene.points.push(Target { name: "", place: Place { x: 6000, y: 5000, z: 0 } })
  expected: List<Curtain> = [wide_leg(1000, 0, far_track), wide_leg(100, -1000, near_track), stuck]
  expect suggest_for(scene, 100) == expected and plain_search.suggest(scene, 100) == expected
}

test "the suggestion is the plain search's" (seed: u64) {
  scene = each(any_theater(seed), cramped_theater(seed), cluttered_theater(seed))
  expect suggest_for(scene, step) == plain_search.suggest(scene, step)
}

test "the suggestion is the plain search's, with many blocks of seats or of points" {
  (seat_count, point_count) = each((1100, 2), (70, 70), (2, 1100))
  scene = any_theater(each(u64(1), 2, 3, 4), seat_count, point_count)
  expect suggest_for(scene, step) == plain_search.suggest(scene, step)
}

test "the suggestion is the plain search's, where lines graze edges" (grid: Grid, seed: u64) {
  expect_plain_on_grid(grid, seed, 1, 12)
}

test "the suggestion is the plain search's, where many blocks of lines graze edges" {
  expect_plain_on_grid(each(Grid.all), each(u64(1), 2), 200, 300)
}

fn expect_plain_on_grid(grid: Grid, seed: u64, fewest_seats: Int, most_seats: Int) {
  var rng = random.new(seed), scene = Scene {}
  for _ in 0..between(edit rng, fewest_seats, most_seats) {
    scene.seats.push(Seat { section: "", name: "", eye: grid.place(edit rng) })
  }

  for _ in 0..=rng.below(2) {
    scene.points.push(Target { name: "", place: grid.place(edit rng) })
  }

  for _ in 0..rng.below(8) {
    scene.lamps.push(Target { name: "", place: grid.place(edit rng) })
  }

  for _ in 0..rng.below(6) { scene.curtains.push(grid.curtain(edit rng)) }
  scene.fixtures.push(Fixture { name: "", panel: grid.curtain(edit rng).panel() })

  grazing_step = grid.step(edit rng)
  expect suggest_for(scene, grazing_step) == plain_search.suggest(scene, grazing_step)
}

// One of the small theaters, with more things, which are dealt out to some acts.
fn any_ballet(seed: u64) -> Ballet {
  var scene = each(any_theater(seed), cramped_theater(seed), cluttered_theater(seed))
  more = any_theater(seed ^ 2)
  scene.points += more.points
  scene.lamps += more.lamps
  scene.fixtures += more.fixtures
  in_acts(scene, seed)
}

test "one setting can be reached past every act's things, and takes no point in any act" (
  seed: u64,
) {
  ballet = any_ballet(seed)
  suggested = suggest_evening(ballet, step)
  for act in ballet.acts {
    for at, moved in suggested { expect can_slide(act, act.curtains[at], moved) }
    expect sees_as_much(plain_survey(act), views_with(act, suggested))
  }
}

test "no move of one curtain is better for the evening's dancing, or else for its lamps" (
  seed: u64,
) {
  expect_no_better_move(any_ballet(seed))
}

test "the evening's suggestion is the plain search's" (seed: u64) {
  ballet = any_ballet(seed)
  expect suggest_evening(ballet, step) == plain_search.suggest(ballet.whole, step, ballet.acts.size)
}

test "the evening's suggestion is the plain search's, with many blocks of seats or of points" {
  (seat_count, point_count) = each((1100, 4), (70, 140), (2, 1100))
  seed = each(u64(1), 2, 3, 4)
  ballet = in_acts(any_theater(seed, seat_count, point_count), seed)
  expect suggest_evening(ballet, step) == plain_search.suggest(ballet.whole, step, ballet.acts.size)
}

fn in_three_acts(scene: Scene) -> Ballet { Ballet(scene, ["Garden", "Lake", "Storm"]) }

test "a lamp in two acts counts for more than a lamp in one" {
  (far, near) = (Place { x: 20_000, y: 5000, z: 2000 }, Place { x: 8000, y: 5000, z: 2000 })
  var scene = with_lamp([wide_leg(6000, 0, long_track)])
  scene.lamps = [
    Target { name: "", place: far, heading: [0] },
    Target { name: "", place: near, heading: [2] },
  ]
  expect suggest_evening(in_three_acts(scene), 100) == [wide_leg(7000, 0, long_track)]

  scene.lamps[1].heading = [1, 2]
  expect suggest_evening(in_three_acts(scene), 100) == [wide_leg(4000, 0, long_track)]
}

test "a curtain stays open for a dancer that's only hidden anyway in another act" {
  var scene = with_lamp([wide_leg(7000, 0, long_track)])
  scene.points.push(Target { name: "", place: Place { x: 9000, y: 5000, z: 0 } })
  wall = Panel.upright(Place { x: 8000, y: 4000, z: -1000 }, Place { x: 9000, y: 4000, z: 1000 })
  scene.fixtures.push(Fixture { name: "", panel: wall, heading: [0, 1] })
  expect suggest_evening(in_three_acts(scene), 100) == [wide_leg(1400, 0, long_track)]

  scene.fixtures[0].heading = [0, 1, 2]
  expect suggest_evening(in_three_acts(scene), 100) == [wide_leg(4000, 0, long_track)]
}

test "a curtain is harmless just when the plain views lose no point, where lines graze edges" (
  grid: Grid,
  seed: u64,
) {
  var rng = random.new(seed)
  scene = Scene {
    seats: List.filled_by(3, _ => Seat { section: "", name: "", eye: grid.place(edit rng) }),
    points: List.filled_by(2, _ => Target { name: "", place: grid.place(edit rng) }),
    fixtures: [Fixture { name: "", panel: grid.panel(edit rng) }],
    curtains: [grid.curtain(edit rng)],
  }

  placed = List.filled_by(20, _ => grid.curtain(edit rng))
  expect dancing.are_harmless([Sights(scene)], placed)
    == placed.map(curtain => sees_as_much(plain_survey(scene), views_with(scene, [curtain])))
}
