// Numbers in rising order, such as the points that a panel hides. A survey has a great many, so
// each takes about a byte: the gap from the one before.
import ./cloud { each_bit, is_member }

part proofs/ascending

// A gap of this size only moves on, toward a number that's farther than a byte can say.
const skip = 255

// `gaps` leads to all the numbers but the last.
pub type Ascending {
  gaps: List<u8> = [],
  pub readonly count: Size = 0,
  pub readonly first: Size = 0,
  pub readonly last: Size = 0,
}
  claim @count == unpacked(@first, @gaps).size + Int(@count > 0)

pub Ascending is Equal

// What it holds, which is what `each` visits.
pub spec fn Ascending.numbers(self) -> [Int] {
  opaque

  claim result.size == @count

  if @count == 0 { [] } else { unpacked(@first, @gaps) + [@last] }
}

pub fn Ascending.new() -> Ascending { Ascending {} }

pub fn Ascending.is_empty(self) -> Bool { @count == 0 }

// Returns the members of a set that has a bit for each number. It may have up to `room` of them.
pub inline fn Ascending.of_set(set: [u64], room: Size) -> Ascending {
  claim result.numbers() == members_below(set, 64 * set.size)

  first_word = set.find_where(word => word != 0) else return Ascending {}

  first = 64 * first_word + set[first_word].trailing_zeros()

  // There's room for as many skips as there could be.
  var gaps = List.filled(room + set.size * 64 / skip, u8(skip))
  var size = 0, skips = 0, last = first
  spec var done = 0
  for word, mask in set {
    invariant is_packed(gaps, size, skips, first, last, members_below(set, done))
    invariant 0 <= done <= 64 * word
      and every other in done..64 * word { not is_member(set, other) }

    each_bit(mask, bit => {
      invariant 0 <= done <= 64 * word + bit
        and every other in done..64 * word + bit { not is_member(set, other) }
      invariant if size == 0 { done == 0 and last == first } else { last == done - 1 }

      number = 64 * word + bit
      prove is_member(set, first) and is_member(set, number)
      proof no_members_between(set, done, number)
      proof pack(gaps, size, skips, first, last, members_below(set, done), number)
      spec done = number + 1
      var gap = number - last
      if gap >= skip {
        (size, skips, gap) = (size + gap / skip, skips + gap / skip, gap % skip)
      }

      gaps[size] = u8(gap)
      (size, last) = (size + 1, number)
    })
  }

  proof no_members_between(set, done, 64 * set.size)
  gaps.truncate(size - 1)
  Ascending { gaps, count: size - skips, first, last }
}

pub fn Ascending.of(numbers: [Size]) -> Ascending {
  require numbers.is_sorted()
  claim every number in result.numbers() {
    any given in numbers { given == number }
  }

  claim every number in numbers { result.numbers().has(number) }

  var set = List.filled((numbers.last() else 0) / 64 + 1, u64(0))
  for at, number in numbers {
    invariant every other: Int {
      is_member(set, other) == any given in numbers[..at] { given == other }
    }

    set[number / 64] |= u64(1) << (number % 64)
  }

  Ascending.of_set(set, numbers.size)
}

pub inline fn Ascending.each_but_last(self, visit: fn(Size)) {
  var number = @first
  for gap in @gaps {
    number += gap
    if gap != skip { visit(number) }
  }
}

pub inline fn Ascending.each(self, visit: fn(Size)) {
  @each_but_last(visit)
  if @count > 0 { visit(@last) }
}

pub fn Ascending.list(self) -> List<Size> {
  claim result == @numbers()

  var numbers = List<Size>()
  @each(number => numbers.push(number))
  numbers
}
