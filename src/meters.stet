// People read and write lengths in meters, and the program keeps them in millimeters.
import ./geometry { Millimeters }

part proofs/meters

pub type Meters = Decimal(3)

// Returns none unless the text is a number of meters that's in range and needs no rounding.
pub fn parse(text: Str) -> Millimeters? {
  claim same as plain_parse

  // This reads the usual spelling, which is a few digits and perhaps a point.
  digits = text.bytes[Int(text.starts_with("-"))..]
  var units = 0, point = digits.size
  if digits.size > 7 { return plain_parse(text) }
  for at, byte in digits {
    spec start = text.size - digits.size

    invariant point == digits.size or 0 <= point < at
    invariant units == number_in(text.bytes, start, point, at)
    invariant every before in 0..at { fits(text.bytes, start, point, before) }

    if byte.is_digit() {
      units = units * 10 + Int(byte - '0')
    } else if byte == '.' and point == digits.size {
      proof later_point_is_ignored(text.bytes, start, point, at)
      point = at
    } else {
      return plain_parse(text)
    }
  }

  places = max(digits.size - point - 1, 0)
  if point == 0 or places > 3 { return plain_parse(text) }
  proof number_is_worth(text.bytes, text.size - digits.size, point)
  proof usual_spelling_reads(text, text.size - digits.size, point)
  length = units * [1000, 100, 10, 1][places]
  Millimeters.of(if digits.size < text.size { -length } else { length })
}

fn plain_parse(text: Str) -> Millimeters? { Millimeters.of((try Meters.read(text)).units) }

pub fn show(millimeters: Int) -> Text { Meters.units(millimeters).text().without_trailing_zeros() }

expect parse("-1.25") == -1250
expect parse("500") == 500_000
expect ["500.001", "0.0005", "1 m", "", "nan", "1e99"].all(text => parse(text) is none)
expect show(-1250) == "-1.25" and show(10_000) == "10" and show(0) == "0"

test "a length is read as plainly, however it's spelled" (choices: List<u8>) {
  var text = ""
  for choice in choices.first_items(9) {
    text.add(["0", "0", "1", "4", "5", "9", ".", ".", "-", "+", "e"][choice % 11])
  }

  expect parse(text) == plain_parse(text)
}
