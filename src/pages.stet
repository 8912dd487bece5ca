// The report and the map run to megabytes, so they're written in pieces, from buffers that are used
// again. One core hands pieces to the system while the others make the next ones.
import io
import parallel
import ./ascending { Ascending }

// A buffer that text is added to. Only its first `size` bytes count, so a short piece can be copied
// with a whole vector, and whatever comes next overwrites the excess.
pub type Page { bytes: List<u8> = [], pub readonly size: Size = 0 }

// How many bytes are copied at once. That many have to follow the start of a padded piece.
const stride = 32

pub fn Page.new() -> Page { Page {} }

pub fn Page.contents(self) -> [u8] { @bytes[..@size] }

pub inline fn Page.make_room(edit self, more: Size) {
  if @size + more + stride > @bytes.size { @grow(more + stride) }
}

fn Page.grow(edit self, more: Size) { @bytes.grow_to(@size + more + 4096, 0) }

pub inline fn Page.add(edit self, text: [u8]) {
  @make_room(text.size)
  @bytes[@size..][..text.size].copy_from(text)
  @size += text.size
}

// Adds a copy of some bytes that are on the page already.
pub inline fn Page.add_again(edit self, from: Size, count: Size) {
  require from + count <= @size

  @make_room(count)
  @bytes.copy_items(from, @size, count)
  @size += count
}

pub fn Page.remove(edit self, from: Size, to: Size) {
  require from <= to <= @size

  @bytes.copy_items(to, from, @size - to)
  @size -= to - from
}

pub fn Page.clear(edit self) { @size = 0 }

// Takes back the last bytes that were added.
pub inline fn Page.drop(edit self, count: Size) { @size -= count }

pub inline fn Page.add_int(edit self, number: Int) {
  if not (-100_000_000 < number < 100_000_000) { return @add_long_int(number) }

  @make_room(9)
  @bytes[@size] = '-'
  at = @size + Int(number < 0)

  // Each step splits every group of digits in two, until each of the eight has a byte.
  whole = u64(number.abs())
  fours = (whole / 10_000) | ((whole % 10_000) << 32)
  hundreds = ((fours * 10_486) >> 20) & 0x7f_0000_007f
  twos = hundreds | ((fours - hundreds * 100) << 16)
  tens = ((twos * 103) >> 10) & 0x000f_000f_000f_000f
  digits = tens | ((twos - tens * 10) << 8)

  zeros = min(digits.trailing_zeros() / 8, 7)
  @bytes.store_le64(at, (digits | 0x3030_3030_3030_3030) >> (8 * zeros))
  @size = at + 8 - zeros
}

fn Page.add_long_int(edit self, number: Int) { @add("{number}") }

// Pieces of text that are added again and again, such as the points' names.
pub type Phrases {
  padded: List<u8> = List.filled(stride, 0),
  starts: List<Size> = [0],
  longest: Size = 0,
}

pub fn Phrases.new() -> Phrases { Phrases {} }

pub fn Phrases.usual_size(self) -> Size { @padded.size / @starts.size }

pub fn Phrases.count(self) -> Size { @starts.size - 1 }

// Adds one phrase, which is made of two parts.
pub fn Phrases.push(edit self, text: [u8], ending: [u8]) {
  @padded.truncate(@padded.size - stride)
  @padded.extend(text)
  @padded.extend(ending)
  @starts.push(@padded.size)
  @longest = max(@longest, text.size + ending.size)
  @padded.extend([u8(0); stride])
}

pub inline fn Page.add_phrase(edit self, phrases: Phrases, number: Size) {
  @add(phrases.padded[phrases.starts[number]..phrases.starts[number + 1]])
}

// Adds these phrases, which are counted from `first`.
pub inline fn Page.add_phrases(edit self, phrases: Phrases, first: Size, numbers: Ascending) {
  @make_room(min(phrases.padded.size, numbers.count * phrases.longest))
  @size += put_phrases(phrases.padded, phrases.starts[first..], numbers, edit @bytes[@size..])
}

// Returns how many bytes it put.
simd fn put_phrases(padded: [u8], starts: [Size], numbers: Ascending, edit bytes: [u8]) -> Size {
  var at = 0
  numbers.each(number => {
    (start, end) = (starts[number], starts[number + 1])
    if end - start <= stride {
      bytes[at..at + stride].copy_from(padded[start..start + stride])
    } else {
      bytes[at..at + (end - start)].copy_from(padded[start..end])
    }

    at += end - start
  })

  at
}

// The cores make this many pieces of about this size, while the last lot is being written.
const pieces_at_once = 6
const usual_piece_size = 64 * 1024

// Passes to `write` all that `render` adds for the items 0 to `count - 1`. `guess_size` only has to
// be roughly right.
pub inline fn stream(
  count: Size,
  guess_size: fn(Size) -> Int,
  render: pure fn(Size, edit Page),
  write: nonblocking fn([u8]) fails io.Error,
  piece_size: Size = usual_piece_size,
) {
  var cuts: List<Size> = [0], size = 0
  for item in 0..count {
    size += guess_size(item)
    if size < piece_size and item < count - 1 { continue }
    cuts.push(item + 1)
    size = 0
  }

  var next = List.filled(pieces_at_once, List<u8>()), ready = copy next
  for first in 0..cuts.size - 1 + pieces_at_once by pieces_at_once {
    _ = parallel.both_complete(
      () => {
        for piece in ready { write(piece) }
      },
      () => next.parallel_each((at, edit piece) => {
        piece.clear()
        if first + at + 1 >= cuts.size { return }
        piece.reserve_exact(piece_size + piece_size / 2)

        // Another core has just read this piece, so small stores to it would each have to wait. The
        // text is made on a page that stays in this core's cache, and copied over in bulk.
        var page = Page()
        for item in cuts[first + at]..cuts[first + at + 1] {
          render(item, edit page)
          if page.size < 8192 { continue }
          piece.extend(page.contents())
          page.clear()
        }

        piece.extend(page.contents())
      }),
    )
    swap(edit next, edit ready)
  }
}
