fn written(number: Int) -> Text {
  var page = Page()
  page.add_int(number)
  page.contents().utf8_lossy()
}

test "a number is written as usual" (any_number: Int, digits: u32) {
  for number in [any_number, Int(digits) % 100_000_000, -Int(digits) % 100_000] {
    expect written(number) == "{number}"
  }
}

test "a number is written as usual beside each power of ten" {
  number = (10.pow(each(0..10)) + each(-1, 0, 1)) * each(1, -1)
  expect written(number) == "{number}"
}

test "phrases of any size are added whole" (sizes: List<u8>) {
  var phrases = Phrases(), numbers = List<Size>(), expected = "", page = Page()
  for at, size in sizes {
    phrases.push("{at}".repeat(size % 40), ", ")
    if size % 3 == 0 { continue }
    numbers.push(at)
    expected.add("{"{at}".repeat(size % 40)}, ")
  }

  page.add_phrases(phrases, 0, Ascending.of(numbers))
  for number in numbers { page.add_phrase(phrases, number) }
  expect page.contents() == expected.repeat(2).bytes
}

test "a stream has every item in order" (items: List<Text>, less: u8) {
  var pieces = List<List<u8>>()
  piece_size = Int(less) % 20 + 1
  stream(
    items.size,
    _ => 2,
    (at, edit page) => page.add(items[at]),
    piece => pieces.push(piece),
    piece_size,
  )
  expect pieces.flatten() == items.join("").bytes
}
