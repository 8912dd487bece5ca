import random
import ./geometry { Panel, Place, max_millimeters }
import ./grids { Grid }
import ./headings { in_acts }
import ./scene { Fixture, Seat, Target }

fn scattered_scene(grid: Grid, seat_count: Int, seed: u64, point_count: Int = 4) -> Scene {
  var rng = random.new(seed), scene = Scene {}
  for _ in 0..seat_count {
    scene.seats.push(Seat { section: "", name: "", eye: grid.place(edit rng) })
  }

  for _ in 0..point_count {
    scene.points.push(Target { name: "", place: grid.place(edit rng) })
  }

  for _ in 0..4 {
    scene.lamps.push(Target { name: "", place: grid.place(edit rng) })
    corner = grid.place(edit rng)
    panel = if rng.below(2) == 0 {
      Panel.upright(corner, grid.place(edit rng))
    } else {
      Panel { corner, along: grid.place(edit rng), up: grid.place(edit rng) }
    }

    scene.fixtures.push(Fixture { name: "", panel })
  }

  for _ in 0..rng.below(3) { scene.curtains.push(grid.curtain(edit rng)) }
  scene
}

fn expect_plain(scene: Scene) {
  expected = Survey.of(plain_survey(scene))
  expect assess(Ballet(scene), :keep_curtains).evening.acts == [expected]
  expect fast.verdicts(Sights(scene), scene.curtains) == expected.verdicts()
}

test "the counts before a search, and the survey after it, equal the plain ones" (
  grid: Grid,
  seed: u64,
) {
  var rng = random.new(seed)
  (scene, step) = (scattered_scene(grid, 9, seed), grid.step(edit rng))
  ballet = each(Ballet(scene), in_acts(scene, seed))
  request: Request = :adjust_curtains(step, is_even: false)
  expect assess(ballet, request) == plain_assess(ballet, request)
}

test "the survey equals the plain one, where lines graze edges" (
  grid: Grid,
  seat_count: u8,
  seed: u64,
) {
  scene = scattered_scene(grid, seat_count, seed)
  expect_plain(scene)
}

test "the survey equals the plain one, however full the last block is" {
  scene = scattered_scene(each(Grid.all), each(0, 1, 2, 63, 64, 65, 128, 1000), 7)
  expect_plain(scene)
}

test "the survey equals the plain one, with many blocks of points" {
  scene = scattered_scene(each(Grid.all), 5, 7, point_count: each(63, 64, 65, 1100))
  expect_plain(scene)
}

test "nothing overflows when every place is at a limit" (seed: u64) {
  var rng = random.new(seed), corners = List<Place>()
  ends = [-max_millimeters, max_millimeters]
  for x in ends {
    for y in ends {
      for z in ends { corners.push(Place { x, y, z }) }
    }
  }

  rng.shuffle(edit corners)
  scene = Scene {
    seats: corners.map(eye => Seat { section: "", name: "", eye }),
    points: corners.map(place => Target { name: "", place }),
    fixtures: [
      Fixture { name: "", panel: Panel { corner: corners[0], along: corners[1], up: corners[2] } },
    ],
  }

  expect_plain(scene)
}
