// Why the gaps lead back to the numbers that they were made from.
part of ascending

spec fn unpacked(first: Int, gaps: [u8]) -> [Int] {
  gap = gaps.last() else return []
  before = unpacked(first, gaps[..gaps.size - 1])
  if gap == skip { before } else { before + [first + gaps.sum()] }
}

pub spec fn members_below(set: [u64], end: Int) -> [Int] {
  claim every number in result { number < end and is_member(set, number) }
  claim every number in 0..end {
    if is_member(set, number) { result.has(number) }
  }

  if end <= 0 { return [] }
  before = members_below(set, end - 1)
  if is_member(set, end - 1) { before + [end - 1] } else { before }
}

proof fn no_members_between(set: [u64], from: Int, to: Int) {
  require from <= to, every number in from..to { not is_member(set, number) }
  claim members_below(set, to) == members_below(set, from)
}

// Says that the first `size` gaps lead to these numbers, and that the rest are skips.
spec fn is_packed(
  gaps: [u8],
  size: Int,
  skips: Int,
  first: Int,
  last: Int,
  numbers: [Int],
) -> Bool {
  0 <= size <= gaps.size
    and unpacked(first, gaps[..size]) == numbers
    and numbers.size == size - skips
    and first + gaps[..size].sum() == last
    and (size == 0 or gaps[size - 1] != skip)
    and (every at in size..gaps.size { gaps[at] == skip })
}

proof fn skips_add_nothing(first: Int, gaps: [u8], from: Int, to: Int) {
  require 0 <= from <= to <= gaps.size, every at in from..to { gaps[at] == skip }
  claim unpacked(first, gaps[..to]) == unpacked(first, gaps[..from])
  claim gaps[..to].sum() == gaps[..from].sum() + skip * (to - from)

  if from < to { skips_add_nothing(first, gaps, from, to - 1) }
}

proof fn pack(gaps: [u8], size: Int, skips: Int, first: Int, last: Int, numbers: [Int], next: Int) {
  spec more = (next - last) / skip

  require is_packed(gaps, size, skips, first, last, numbers), last <= next

  claim if size + more < gaps.size {
    is_packed(
      gaps.with_item_at(size + more, u8((next - last) % skip)),
      size + more + 1,
      skips + more,
      first,
      next,
      numbers + [next],
    )
  }

  if size + more < gaps.size { skips_add_nothing(first, gaps, size, size + more) }
}
