// Places, flat panels, and the plain test of whether a panel crosses a line of sight. Lengths are
// whole millimeters, so nothing here is rounded.
must not panic

part proofs/geometry

// 500 m each way is about the most for which a product of three distances fits in an Int.
pub const max_millimeters = 500_000

pub type Millimeters = Int where -max_millimeters <= it <= max_millimeters

// x runs across the stage to the audience's right, y runs upstage, and z is height.
pub data Place { x: Millimeters, y: Millimeters, z: Millimeters }

// A parallelogram, given by one corner and the two corners that are next to it.
pub data Panel { corner: Place, along: Place, up: Place }

type Distance = Int where -2 * max_millimeters <= it <= 2 * max_millimeters

// The way from one place to another.
pub data Offset { x: Distance, y: Distance, z: Distance }

pub fn Place.to(self, other: Place) -> Offset {
  Offset { x: other.x - @x, y: other.y - @y, z: other.z - @z }
}

// Returns true if the ways from here to two other places make exactly a right angle.
pub fn Place.is_square_corner(self, one: Place, other: Place) -> Bool {
  (a, b) = (@to(one), @to(other))
  a.x * b.x + a.y * b.y + a.z * b.z == 0
}

// Returns the upright rectangle that has these two opposite corners.
pub fn Panel.upright(corner: Place, opposite: Place) -> Panel {
  // One edge is level and the other is plumb, and together they lead to the opposite corner.
  spec along = between(result.corner, result.along)
  spec up = between(result.corner, result.up)
  claim result.corner == corner and along.z == 0 and up.x == 0 and up.y == 0
  claim between(corner, opposite) == Vector { x: along.x, y: along.y, z: up.z }

  Panel { corner, along: Place { ..opposite, z: corner.z }, up: Place { ..corner, z: opposite.z } }
}

// Returns false if the corners are all on one line.
pub fn Panel.has_area(self) -> Bool {
  a = @corner.to(@along)
  b = @corner.to(@up)
  a.y * b.z != a.z * b.y or a.z * b.x != a.x * b.z or a.x * b.y != a.y * b.x
}

// Returns true if the panel is exactly vertical.
pub fn Panel.is_upright(self) -> Bool {
  // Seen from above, its corners are on one line.
  claim result
    == ((@along.x - @corner.x) * (@up.y - @corner.y)
      == (@along.y - @corner.y) * (@up.x - @corner.x))

  @across(Offset { x: 0, y: 0, z: 1 }) == 0
}

// Returns a number that's positive if this way leads toward one side of the panel's plane, negative
// if toward the other, and 0 if it runs along the plane.
pub inline fn Panel.across(self, way: Offset) -> Int {
  volume(way, @corner.to(@along), @corner.to(@up))
}

// Returns the signed volume of the box that has these three edges.
pub fn volume(a: Offset, b: Offset, c: Offset) -> Int {
  a.x * (b.y * c.z - b.z * c.y) + a.y * (b.z * c.x - b.x * c.z) + a.z * (b.x * c.y - b.y * c.x)
}

// A vector whose parts have no limit, for claims.
spec data Vector { x: Int, y: Int, z: Int }

spec fn between(from: Place, to: Place) -> Vector {
  Vector { x: to.x - from.x, y: to.y - from.y, z: to.z - from.z }
}

spec fn determinant(a: Vector, b: Vector, c: Vector) -> Int {
  a.x * (b.y * c.z - b.z * c.y) + a.y * (b.z * c.x - b.x * c.z) + a.z * (b.x * c.y - b.y * c.x)
}

// Three fractions over `whole`: how far to go from the eye to the target, and how far to go down
// each of the panel's two edges.
spec data Meeting { whole: Int, sight: Int, along: Int, up: Int }

// Says that following the line, and going to the corner and down the edges, end at the same spot.
spec fn coincide(m: Meeting, line: Vector, corner: Vector, along: Vector, up: Vector) -> Bool {
  m.sight * line.x == m.whole * corner.x + m.along * along.x + m.up * up.x
    and m.sight * line.y == m.whole * corner.y + m.along * along.y + m.up * up.y
    and m.sight * line.z == m.whole * corner.z + m.along * along.z + m.up * up.z
}

// Says that one spot is both on the panel, rim included, and strictly between the line's ends.
spec fn meet_at(m: Meeting, panel: Panel, eye: Place, target: Place) -> Bool {
  along = between(panel.corner, panel.along)
  up = between(panel.corner, panel.up)
  0 < m.sight < m.whole
    and 0 <= m.along <= m.whole
    and 0 <= m.up <= m.whole
    and coincide(m, between(eye, target), between(eye, panel.corner), along, up)
}

spec fn is_edge_on(panel: Panel, eye: Place, target: Place) -> Bool {
  along = between(panel.corner, panel.along)
  up = between(panel.corner, panel.up)
  determinant(between(eye, target), along, up) == 0
}

// Returns true if the line from the eye to the target passes through the panel or touches its rim.
// A panel hides nothing if it's seen edge-on, or if an end of the line lies on it, as a foot does
// on the floor.
pub fn Panel.crosses(self, eye: Place, target: Place) -> Bool {
  // It reports no crossing that isn't there, and misses none that is.
  claim if result {
    any m: Meeting { meet_at(m, self, eye, target) }
  }

  claim if not result and not is_edge_on(self, eye, target) {
    every m: Meeting { not meet_at(m, self, eye, target) }
  }

  claim if is_edge_on(self, eye, target) { not result }

  line = eye.to(target)
  to_corner = eye.to(@corner)
  edge_along = @corner.to(@along)
  edge_up = @corner.to(@up)

  // Cramer's rule gives the spot where the line meets the panel's plane, as three fractions.
  var whole = volume(line, edge_along, edge_up)
  var sight = volume(to_corner, edge_along, edge_up)
  var along = volume(line, edge_up, to_corner)
  var up = volume(line, to_corner, edge_along)
  if whole < 0 { (whole, sight, along, up) = (-whole, -sight, -along, -up) }

  proof solution_decides(Meeting { whole, sight, along, up }, self, eye, target)
  0 < sight < whole and 0 <= along <= whole and 0 <= up <= whole
}

// A line is crossed or not whichever end it's seen from, so a lamp can stand in for the eye.
pub proof fn direction_is_ignored(panel: Panel, a: Place, b: Place) {
  claim panel.crosses(a, b) == panel.crosses(b, a)

  unfold Panel.crosses

  // Both ways lead to the same spot on the panel.
  (there, back) = (solution_for(panel, a, b), solution_for(panel, b, a))
  prove back.whole == -there.whole and back.sight == there.sight - there.whole
  prove back.along == -there.along and back.up == -there.up
}
