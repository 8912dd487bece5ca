// The map's note for each restricted view, wrapped at its spaces. The notes name the same points
// over and over, so each name is escaped and measured once.
import ./ballet { Ballet }
import ./layout { Pixel, text_width }
import ./marks { add_badge, escape }
import ./pages { Page }
import ./report { Explanation, Wording }
import ./scene { Scene }

pub const margin = 30
pub const font_size = 13
pub const line_height = 18
const indent = 28
const gap = 8  // below each note

pub fn word_width(word: Str) -> Int { text_width(word, font_size) + 1 }

const space_width = word_width(" ")

// How many pixels and bytes some text takes, with the space after it.
data Measure { width: Int, size: Size }

// Adds the words of a text to `escaped`, each with one space after it, and passes on their
// measures.
inline fn measure_words(text: Str, edit escaped: Text, found: fn(Measure)) {
  for word in text.split(' ') {
    if word.is_empty() { continue }
    start = escaped.size
    escape(word, safe => escaped.add(safe))
    escaped.push(' ')
    found(Measure { width: word_width(word) + space_width, size: escaped.size - start })
  }
}

// Where a phrase's words are, and how wide the last of them is with no comma, at the end of a list.
data Parts { first_word: Size, end_word: Size, final_width: Int }

pub type Typesetter {
  wording: Wording,
  measures: List<Measure>,  // of each phrase
  parts: List<Parts>,
  words: List<Measure>,
}

pub fn Typesetter.new(ballet: Ballet) -> Typesetter {
  var measures = List<Measure>(), parts = List<Parts>(), words = List<Measure>()
  var whole = "", escaped = ""
  wording = Wording(ballet, (edit phrases, text, ending) => {
    whole.clear()
    whole.add("{text}{ending}")
    escaped.clear()
    first_word = words.size
    measure_words(whole, edit escaped, word => words.push(word))
    phrases.push(escaped, "")
    measures.push(Measure {
      width: words[first_word..].sum(word => word.width),
      size: escaped.size,
    })

    final_width = word_width(text.cut_last(' ').1 else text) + space_width
    parts.push(Parts { first_word, end_word: words.size, final_width })
  })

  Typesetter { wording, measures, parts, words }
}

// A note's text is its heading and then its reasons, with a space or a line feed between each row
// and the next. `row_sizes` says where to cut it.
pub type Note { heading: Text, heading_rows: Size, row_sizes: List<u32> }

pub fn Note.height(self) -> Int { @row_sizes.size * line_height + gap }

// The row that's being filled. A row's last word needs no space after it, so `room` has one extra.
type Row { room: Int, width: Int = 0, size: Size = 0 }

// `ending` is what came after the row's last word.
inline fn Row.finish(edit self, edit row_sizes: List<u32>, ending: Str) {
  row_sizes.push(u32(@size - ending.size))
  (@width, @size) = (0, 0)
}

inline fn Row.add(edit self, text: Measure) {
  @width += text.width
  @size += text.size
}

// A word that's wider than a row has one to itself.
inline fn Row.add_word(edit self, edit row_sizes: List<u32>, word: Measure) {
  if @width > 0 and @width + word.width > @room { @finish(edit row_sizes, " ") }
  @add(word)
}

inline fn Typesetter.add_phrase(self, edit row: Row, edit row_sizes: List<u32>, phrase: Size) {
  if row.width + @measures[phrase].width <= row.room { return row.add(@measures[phrase]) }
  parts = @parts[phrase]
  for word in @words[parts.first_word..parts.end_word] { row.add_word(edit row_sizes, word) }
}

pub fn Typesetter.wrap(self, scene: Scene, explanation: Explanation, map_width: Int) -> Note {
  var row = Row { room: map_width - 2 * margin - indent + space_width }
  var heading = "", row_sizes = List<u32>()
  names = report.seat_names(scene, explanation.seats)
  measure_words(names, edit heading, word => row.add_word(edit row_sizes, word))
  _ = heading.pop()
  row.finish(edit row_sizes, " ")
  heading_rows = row_sizes.size

  for reason in explanation.reasons {
    first = @wording.open(reason, phrase => @add_phrase(edit row, edit row_sizes, phrase))
    numbers = reason.names
    numbers.each_but_last(number => @add_phrase(edit row, edit row_sizes, first + number))

    last = @parts[first + numbers.last]
    for word in @words[last.first_word..last.end_word - 1] { row.add_word(edit row_sizes, word) }
    row.add_word(edit row_sizes, Measure { ..@words[last.end_word - 1], width: last.final_width })
    row.finish(edit row_sizes, ", ")
  }

  Note { heading, heading_rows, row_sizes }
}

const heading_start: Text = "<text class='heading' x='{margin + indent}' y='"
const reason_start: Text = "<text class='note' x='{margin + indent}' y='"

pub fn Typesetter.add_note(
  self,
  edit page: Page,
  explanation: Explanation,
  note: Note,
  number: Size,
  top: Int,
) {
  add_badge(edit page, Pixel { x: margin + 10, y: top + 9 }, explanation.verdict, number)

  // The text goes on the page whole, and is taken off again once its rows have been copied.
  start = page.size
  page.add(note.heading)
  @wording.add_reasons(edit page, explanation.reasons, "\n")
  end = page.size

  var from = start
  for row, size in note.row_sizes {
    if row < note.heading_rows { page.add(heading_start) } else { page.add(reason_start) }
    page.add_int(top + row * line_height + font_size)
    page.add("'>")
    page.add_again(from, size)
    page.add("</text>\n")
    from += size + 1
  }

  page.remove(start, end)
}
