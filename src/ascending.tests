fn expect_kept(numbers: List<Size>) {
  packed = Ascending.of(numbers)
  expect packed.list() == numbers and packed.count == numbers.size
  expect packed.first == (numbers.first() else 0) and packed.last == (numbers.last() else 0)
}

test "the numbers come back in order" (drawn: List<u16>) {
  var numbers = drawn.map(number => Size(number % 3000)).sorted()
  numbers.dedup()
  expect_kept(numbers)
}

test "a gap can be of any size" {
  (first, gap, other_gap) = (each(0, 255), each(1, 254, 255, 256, 510, 9000), each(1, 255, 511))
  expect_kept([first, first + gap, first + gap + other_gap])
}
