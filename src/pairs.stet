// Finds the curtains that hang in pairs, each as the other's mirror image in x = 0.
import ./geometry { Place }
import ./scene { Curtain }

// Two curtains, by their numbers in the scene.
pub data Pair { left: Size, right: Size }

// Says that two curtains cover just each other's reflections in x = 0.
pub spec fn are_mirror_images(a: Curtain, b: Curtain) -> Bool {
  min(a.corner.z, a.opposite.z) == min(b.corner.z, b.opposite.z)
    and max(a.corner.z, a.opposite.z) == max(b.corner.z, b.opposite.z)
    and ((face_each_other(a.corner, b.corner) and face_each_other(a.opposite, b.opposite))
      or (face_each_other(a.corner, b.opposite) and face_each_other(a.opposite, b.corner)))
}

spec fn face_each_other(a: Place, b: Place) -> Bool { a.x + b.x == 0 and a.y == b.y }

pub spec fn Pair.is_in(self, curtains: [Curtain]) -> Bool {
  @left != @right
    and curtains.get(@left) is some(left)
    and curtains.get(@right) is some(right)
    and are_left_and_right(left, right)
}

spec fn are_left_and_right(left: Curtain, right: Curtain) -> Bool {
  are_mirror_images(left, right)
    and max(left.corner.x, left.opposite.x) <= 0
    and min(right.corner.x, right.opposite.x) >= 0
}

// Returns the pairs, in the order of their first curtains. Each curtain takes the first partner
// that's still free.
pub fn pairs_in(curtains: [Curtain]) -> List<Pair> {
  claim every pair in result { pair.is_in(curtains) }

  var pairs = List<Pair>(), is_free = List.filled(curtains.size, true)
  for first in 0..curtains.size {
    for second in first + 1..curtains.size {
      if not is_free[first] or not is_free[second] { continue }
      if is_left_of_pair(curtains[first], curtains[second]) {
        pairs.push(Pair { left: first, right: second })
      } else if is_left_of_pair(curtains[second], curtains[first]) {
        pairs.push(Pair { left: second, right: first })
      } else {
        continue
      }

      (is_free[first], is_free[second]) = (false, false)
    }
  }

  pairs
}

fn is_left_of_pair(left: Curtain, right: Curtain) -> Bool {
  claim result == are_left_and_right(left, right)

  left.right_edge() <= 0
    and has_corner(right, mirrored(left.corner))
    and has_corner(right, mirrored(left.opposite))
    and has_corner(left, mirrored(right.corner))
    and has_corner(left, mirrored(right.opposite))
}

fn mirrored(place: Place) -> Place { Place { ..place, x: -place.x } }

// Returns true for any of the four corners, whichever two the files gave.
fn has_corner(curtain: Curtain, place: Place) -> Bool {
  (corner, opposite) = (curtain.corner, curtain.opposite)
  (place.z == corner.z or place.z == opposite.z)
    and ((place.x, place.y) == (corner.x, corner.y)
      or (place.x, place.y) == (opposite.x, opposite.y))
}
