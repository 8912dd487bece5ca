import ./props { at, hung, leg }
import ./scene { Track }

fn pair(left: Size, right: Size) -> Pair { Pair { left, right } }

const angled = hung(at(7, 2, 0), at(10, 3, 8))

test "mirror images are a pair, whichever corners the files give" {
  left = each(
    hung(at(-7, 2, 0), at(-10, 3, 8)),
    hung(at(-7, 2, 8), at(-10, 3, 0)),
    hung(at(-10, 3, 0), at(-7, 2, 8)),
    hung(at(-10, 3, 8), at(-7, 2, 0)),
  )

  expect pairs_in([left, angled]) == [pair(0, 1)]
  expect pairs_in([angled, left]) == [pair(1, 0)]
}

test "mirror images are a pair, whatever their tracks" {
  left = hung(at(-7, 2, 0), at(-10, 3, 8), Track { left: -20, right: each(-7, 30) })
  expect pairs_in([left, angled]) == [pair(0, 1)]
}

test "curtains that differ by a millimeter, or slant the same way, aren't a pair" {
  other = each(
    hung(at(-8, 2, 0), at(-11, 3, 8)),
    hung(at(-7, 2, 0), at(-11, 3, 8)),
    hung(at(-7, 1, 0), at(-10, 3, 8)),
    hung(at(-7, 2, 1), at(-10, 3, 8)),
    hung(at(-7, 2, 0), at(-10, 3, 9)),
    hung(at(-10, 2, 0), at(-7, 3, 8)),
    angled,
  )

  expect pairs_in([other, angled]) == [] and pairs_in([angled, other]) == []
}

test "a pair may touch the center line, but not reach across it" {
  expect pairs_in([leg(0, 5), leg(-5, 0)]) == [pair(1, 0)]
  expect pairs_in([leg(-1, 5), leg(-5, 1)]) == []
  expect pairs_in([leg(-5, 5), leg(-5, 5)]) == []
}

test "a curtain on the center line isn't its own partner, and the first of two is the left" {
  centered = hung(at(0, 2, 0), at(0, 5, 8))
  expect pairs_in([centered]) == []
  expect pairs_in([centered, centered, centered]) == [pair(0, 1)]
}

test "each curtain takes the first partner that's free, in the files' order" {
  (left, right) = (leg(-7, -10), leg(7, 10))
  expect pairs_in([left, left, right, right, right]) == [pair(0, 2), pair(1, 3)]
  expect pairs_in([right, leg(-1, -2), leg(1, 2), left]) == [pair(3, 0), pair(1, 2)]
  expect pairs_in([]) == []
}
