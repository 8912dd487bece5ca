import ./props { at }

// It's 2 m wide and 3 m tall, and halfway between the eye and the targets.
const flat = Panel.upright(at(-1000, 0, 0), at(1000, 0, 3000))
const eye = at(0, -5000, 1000)

test "a panel hides what's behind it, and nothing beside it, above it or in front of it" {
  expect flat.crosses(eye, at(0, 5000, 1000))
  expect not flat.crosses(eye, at(3000, 5000, 1000))
  expect not flat.crosses(eye, at(0, 5000, 6000))
  expect not flat.crosses(eye, at(0, -1, 1000))
  expect not flat.crosses(eye, at(0, -6000, 1000))
}

test "a line that grazes the rim is crossed, and one that's a millimeter farther isn't" {
  for (x, z) in [(2000, 1000), (-2000, 1000), (0, 5000), (0, -1000), (2000, 5000)] {
    expect flat.crosses(eye, at(x, 5000, z))
  }

  for (x, z) in [(2001, 1000), (-2001, 1000), (0, 5001), (0, -1001)] {
    expect not flat.crosses(eye, at(x, 5000, z))
  }
}

test "a floor doesn't hide a foot that stands on it, but hides what's under it" {
  floor = Panel { corner: at(-5000, 0, 0), along: at(5000, 0, 0), up: at(-5000, 9000, 0) }
  expect not floor.crosses(eye, at(0, 4000, 0))
  expect floor.crosses(eye, at(0, 4000, -1))
}

expect not flat.crosses(at(-5000, 0, 1000), at(5000, 0, 1000))
expect not flat.crosses(eye, eye)
expect flat.has_area()
expect not Panel.upright(at(0, 0, 0), at(1000, 1000, 0)).has_area()

test "neither the line's direction nor the order of the edges matters" (
  panel: Panel,
  a: Place,
  b: Place,
) {
  expect panel.crosses(a, b) == panel.crosses(b, a)
  expect panel.crosses(a, b) == Panel { ..panel, along: panel.up, up: panel.along }.crosses(a, b)
}
