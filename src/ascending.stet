// Numbers in rising order, such as the points that a panel hides. A survey has a great many, so
// each takes about a byte: the gap from the one before.
import ./cloud { each_member }

// A gap of this size only moves on, toward a number that's farther than a byte can say.
const skip = 255

// `gaps` leads to all the numbers but the last.
pub type Ascending {
  gaps: List<u8> = [],
  pub readonly count: Size = 0,
  pub readonly first: Size = 0,
  pub readonly last: Size = 0,
}

pub Ascending is Equal

pub fn Ascending.new() -> Ascending { Ascending {} }

pub fn Ascending.is_empty(self) -> Bool { @count == 0 }

// Returns the members of a set that has `count` of them, with a bit for each number.
pub inline fn Ascending.of_set(set: [u64], count: Size) -> Ascending {
  if count == 0 { return Ascending {} }
  first_word = set.find_where(word => word != 0) else panic("the set has members")
  first = 64 * first_word + set[first_word].trailing_zeros()

  // There's room for as many skips as there could be.
  var gaps = List.filled(count + set.size * 64 / skip, u8(skip)), size = 0, last = first, gap = 0
  each_member(set, number => {
    (gap, last) = (number - last, number)
    if gap >= skip { (size, gap) = (size + gap / skip, gap % skip) }
    gaps[size] = u8(gap)
    size += 1
  })

  gaps.truncate(size - 1)
  Ascending { gaps, count, first, last }
}

pub fn Ascending.of(numbers: [Size]) -> Ascending {
  require numbers.is_sorted()

  var set = List.filled((numbers.last() else 0) / 64 + 1, u64(0))
  for number in numbers { set[number / 64] |= u64(1) << (number % 64) }
  Ascending.of_set(set, set.sum(word => word.count_ones()))
}

pub inline fn Ascending.each_but_last(self, visit: fn(Size)) {
  var number = @first
  for gap in @gaps {
    number += gap
    if gap != skip { visit(number) }
  }
}

pub inline fn Ascending.each(self, visit: fn(Size)) {
  @each_but_last(visit)
  if @count > 0 { visit(@last) }
}

pub fn Ascending.list(self) -> List<Size> {
  var numbers = List<Size>()
  @each(number => numbers.push(number))
  numbers
}
