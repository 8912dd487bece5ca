import random
import ./curtains { suggest }
import ./draws { between, somewhere }
import ./geometry { Millimeters, Place }
import ./headings { in_acts }
import ./plain_mirroring
import ./props { at, hung, leg, one_seat }
import ./scene { Fixture, Scene, Seat, Target, Track }

fn target(x: Millimeters, y: Millimeters) -> Target { Target { name: "", place: at(x, y, 1000) } }

const long_track = Track { left: -12_000, right: 12_000 }

// A leg that's 1 m wide, and halfway from the seat to y = 5 m.
fn narrow_leg(left_edge: Int, track: Track = long_track) -> Curtain {
  leg(left_edge, left_edge + 1000, track: track)
}

// The legs hang 6 m from the center.
fn one_pair() -> Scene { one_seat([narrow_leg(-7000), narrow_leg(6000)]) }

// Evens up a setting with these left edges, and returns the new ones.
fn evened(scene: Scene, edges: [Int]) -> List<Int> {
  ballet = Ballet(scene)
  setting = List.filled_by(edges.size, own => narrow_leg(edges[own], scene.curtains[own].track))
  result = even_up(ballet, ballet.acts.map(act => Sights(act)), setting)
  expect result == plain_mirroring.even_up(ballet, setting)
  result.map(curtain => curtain.corner.x)
}

// Only the right leg, at x = 3 m, hides this lamp.
fn pair_with_lamp() -> Scene { Scene { ..one_pair(), lamps: [target(7000, 5000)] } }

test "the way with more clear seats is taken" {
  expect evened(pair_with_lamp(), [-7000, 3000]) == [-4000, 3000]
}

test "on a tie, each leg goes toward its own wing, even from beyond the center" {
  expect evened(one_pair(), [-7000, 3000]) == [-7000, 6000]
  expect evened(one_pair(), [-7000, 9000]) == [-10_000, 9000]
  expect evened(one_pair(), [8000, 2000]) == [-3000, 2000]
}

test "a better way isn't taken if it's off the track, blocked, or takes a point" {
  wall = Panel.upright(at(-3001, -100, 0), at(-3001, 100, 500))
  var scene = pair_with_lamp()
  match each(0..4) {
    0 => scene.curtains[0] = narrow_leg(-7000, Track { left: -12_000, right: -3001 })
    1 => scene.fixtures.push(Fixture { name: "", panel: wall })
    2 => scene.points.push(target(-5000, 0))
    else => scene.points.push(target(-7000, 5000))
  }

  expect evened(scene, [-7000, 3000]) == [-7000, 6000]
}

test "a pair with no safe way stays where the search put it" {
  scene = Scene { ..one_pair(), points: [target(-7000, 5000), target(19_000, 5000)] }
  expect evened(scene, [-10_000, 3000]) == [-10_000, 3000]
}

// The right leg goes back in front of a dancer, since the left one would hide another if it closed.
test "dancing that only the search had gained may be given up" {
  scene = Scene { ..pair_with_lamp(), points: [target(13_000, 5000), target(-7000, 5000)] }
  expect evened(scene, [-7000, 3000]) == [-7000, 6000]
}

test "a pair is judged with the earlier pairs where they've got to" {
  // The first pair opens, since the second hides the lamp too. Then the second has to close.
  var scene = pair_with_lamp()
  scene.curtains += copy scene.curtains
  expect evened(scene, [-7000, 3000, -7000, 3000]) == [-7000, 6000, -4000, 3000]
}

test "a pair is judged with every other curtain, whichever of them hide the lamp" {
  var scene = pair_with_lamp()
  scene.curtains = scene.curtains + scene.curtains + scene.curtains + [narrow_leg(8000)]
  edges = List.filled_by(3, _ => each(3000, 4000, 6000))
  alone = each(3000, 8000)

  // Only the last pair that hides the lamp closes, and only if the curtain with no partner doesn't.
  closing = if alone == 3000 { none } else { edges.find_last_where(edge => edge == 3000) }
  expected = List.filled_by(3, pair => if closing == pair { [-4000, 3000] } else { [-7000, 6000] })
  expect evened(scene, edges.flat_map(edge => [-7000, edge]) + [alone])
    == expected.flat_map(pair => pair) + [alone]
}

// Hangs a curtain by any two opposite corners, on a track of any length.
fn hung_anyhow(edit rng: random.Rng, a: Place, b: Place) -> Curtain {
  (one, other) = if rng.below(2) == 0 { (a, b) } else { (b, a) }
  z = rng.below(2) * 8000
  track = Track { left: min(a.x, b.x) - rng.below(8000), right: max(a.x, b.x) + rng.below(8000) }
  hung(Place { ..one, z }, Place { ..other, z: 8000 - z }, track)
}

// A small theater whose legs are mostly in pairs, in any order. Some have a twin, and some have
// something in their way.
fn paired_theater(seed: u64, seat_count: Int) -> Scene {
  var rng = random.new(seed), scene = Scene {}
  for _ in 0..seat_count {
    scene.seats.push(Seat { section: "", name: "", eye: somewhere(edit rng, 3000, -15_000, -5000) })
  }

  for _ in 0..=rng.below(3) {
    scene.points.push(Target { name: "", place: somewhere(edit rng, 4000, 4000, 9000) })
    scene.lamps.push(Target { name: "", place: somewhere(edit rng, 12_000, 4000, 9000) })
  }

  for _ in 0..=rng.below(3) {
    inner = at(between(edit rng, -1, 14) * 500, rng.below(3000), 0)
    outer = at(inner.x + between(edit rng, 1000, 4000), inner.y + rng.below(2) * 400, 0)
    for side in [-1, 1] {
      (a, b) = (Place { ..inner, x: side * inner.x }, Place { ..outer, x: side * outer.x })
      for _ in 0..[0, 1, 1, 1, 1, 2][rng.below(6)] {
        scene.curtains.push(hung_anyhow(edit rng, a, b))
      }
    }

    x = between(edit rng, -12_000, 12_000)
    post = Panel.upright(at(x, inner.y - 100, 0), at(x, inner.y + 100, 500))
    scene.fixtures.push(Fixture { name: "", panel: post })
  }

  rng.shuffle(edit scene.curtains)
  scene
}

fn expect_plain(scene: Scene, seed: u64) {
  ballet = each(Ballet(scene), in_acts(scene, seed))
  acts = ballet.acts.map(act => Sights(act))
  chosen = suggest(ballet, acts, 700)
  setting = suggest(ballet, acts, 700, is_even: true)
  expect plain_mirroring.is_safe(ballet, setting)
  expect setting == plain_mirroring.even_up(ballet, chosen)
}

test "the evened setting is safe, and is the plain version's" (seed: u64) {
  expect_plain(paired_theater(seed, 6), seed)
}

// The search seldom leaves several pairs with two safe ways each, but any safe setting will do.
test "any safe setting is evened as the plain version does it" (seed: u64) {
  var rng = random.new(~seed)
  scene = paired_theater(seed, 6)
  ballet = each(Ballet(scene), in_acts(scene, seed))
  var start = copy scene.curtains
  for own, curtain in scene.curtains {
    stops = curtain.stops(100)
    start[own] = curtain.at_stop(stops, rng.below(stops.count()))
    if not plain_mirroring.is_safe(ballet, start) { start[own] = curtain }
  }

  expect even_up(ballet, ballet.acts.map(act => Sights(act)), start)
    == plain_mirroring.even_up(ballet, start)
}

test "the evened setting is safe, and is the plain version's, with many blocks of seats" {
  seed = u64(each(0..12))
  expect_plain(paired_theater(seed, 200), seed)
}
