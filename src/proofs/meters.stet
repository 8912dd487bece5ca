// Why the usual spelling of a length means to Meters.read just what it does to `parse`. In each of
// these, the digits begin at `start`, which is after any sign, and `point` counts from there.
part of meters

// The number that the first `count` bytes spell, if the point is left out.
spec fn number_in(text: [u8], start: Int, point: Int, count: Int) -> Int {
  if count <= 0 { return 0 }
  before = number_in(text, start, point, count - 1)
  if count - 1 == point { before } else { before * 10 + (text.get(start + count - 1) else 0) - 48 }
}

proof fn later_point_is_ignored(text: [u8], start: Int, point: Int, count: Int) {
  require point >= count
  claim number_in(text, start, point, count) == number_in(text, start, count, count)
}

spec fn fits(text: [u8], start: Int, point: Int, at: Int) -> Bool {
  if 0 <= start + at < text.size {
    if at == point { text[start + at] == '.' } else { text[start + at].is_digit() }
  } else {
    true
  }
}

// What one byte adds to the length, in millimeters.
spec fn worth(text: [u8], start: Int, point: Int, at: Int) -> Int {
  if at == point or not (0 <= start + at < text.size) { return 0 }
  digit = text[start + at] - 48
  match point - at {
    -3 => digit
    -2 => digit * 10
    -1 => digit * 100
    1 => digit * 1000
    2 => digit * 10_000
    3 => digit * 100_000
    4 => digit * 1_000_000
    5 => digit * 10_000_000
    6 => digit * 100_000_000
    else => digit * 1_000_000_000
  }
}

spec fn total_worth(text: [u8], start: Int, point: Int) -> Int {
  worth(text, start, point, 0)
    + worth(text, start, point, 1)
    + worth(text, start, point, 2)
    + worth(text, start, point, 3)
    + worth(text, start, point, 4)
    + worth(text, start, point, 5)
    + worth(text, start, point, 6)
}

proof fn number_is_worth(text: [u8], start: Int, point: Int) {
  spec size = text.size - start

  require 0 <= start <= 1, 0 < point <= size <= min(7, point + 4)

  claim total_worth(text, start, point)
    == number_in(text, start, point, size) * [1000, 100, 10, 1][max(size - point - 1, 0)]

  unfold number_in(text, start, point, size) 8
}

proof fn usual_spelling_reads(text: Str, start: Int, point: Int) {
  spec size = text.size - start
  spec total = total_worth(text.bytes, start, point)

  require 0 <= start <= 1,
    0 < point <= size <= min(7, point + 4),
    start == 0 or text.bytes[0] == '-'
  require every at in 0..size { fits(text.bytes, start, point, at) }

  claim Meters.read(text) is some(length)
    and length.units == if start == 1 { -total } else { total }

  // There are few enough shapes to go through each one, a byte at a time.
  prove fits(text.bytes, start, point, 0) and fits(text.bytes, start, point, 1)
  prove fits(text.bytes, start, point, 2) and fits(text.bytes, start, point, 3)
  prove fits(text.bytes, start, point, 4) and fits(text.bytes, start, point, 5)
  prove fits(text.bytes, start, point, 6)
  cases start, text.size, point
}
