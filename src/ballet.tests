import ./geometry { Panel, Place }
import ./scene { Heading, Seat }

const origin = Place { x: 0, y: 0, z: 0 }

// Has a point, a lamp and a panel for each name.
fn scene_with(things: [(Str, Heading)]) -> Scene {
  targets = things.map(((name, heading)) => Target { name, place: origin, heading })
  panel = Panel.upright(origin, Place { x: 1000, y: 0, z: 1000 })
  Scene {
    seats: [Seat { section: "Stalls", name: "A1", eye: origin }],
    points: targets,
    lamps: targets,
    fixtures: things.map(((name, heading)) => Fixture { name, panel, heading }),
  }
}

test "each act has its own things and those under no heading, in the files' order" {
  whole = scene_with([("a", [1]), ("b", []), ("c", [0, 1])])
  expect Ballet(whole, ["Garden", "Lake", "Storm"]).acts.map(act => act.value) == [
    scene_with([("b", []), ("c", [])]),
    scene_with([("a", []), ("b", []), ("c", [])]),
    scene_with([("b", [])]),
  ]
}

test "a scene with no heading is one act" {
  whole = scene_with([("a", []), ("b", [])])
  expect Ballet(whole).acts.map(act => act.value) == [whole]
}
