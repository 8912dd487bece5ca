// The map's note for each restricted view, wrapped at its spaces. The notes name the same points
// over and over, so each name is escaped and measured once.
import ./layout { Spot, text_width }
import ./marks { add_badge, add_escaped, escape }
import ./pages { Page, Phrases }
import ./report { Wording }
import ./restrictions { Restriction }
import ./scene { Scene }

pub const margin = 30
pub const font_size = 13
pub const line_height = 18
const indent = 28
const gap = 8  // below each note

pub fn word_width(word: Str) -> Int { text_width(word, font_size) + 1 }

const space_width = word_width(" ")

// Where a phrase's words are. Each width here includes the space that follows.
data Measure {
  words_from: Size,
  words_to: Size,
  final_width: Int,  // of its last word, without the comma, for the end of a list
}

// A width that's too much for any row, so that its phrase is added a word at a time.
const never_fits = 1 << 62

pub type Typesetter {
  pub readonly wording: Wording,
  widths: List<Int>,  // of each phrase
  measures: List<Measure>,
  words: Phrases,
  word_widths: List<Int>,
}

pub fn Typesetter.new(scene: Scene) -> Typesetter {
  var widths = List<Int>(), measures = List<Measure>(), words = Phrases(), word_widths = List<Int>()
  wording = Wording(scene, (edit phrases, text, ending) => {
    escape(text, safe => phrases.push(safe, ending))

    words_from = word_widths.size
    var rest = text, has_double_space = false
    while rest.cut(' ') is (word, some(after)) {
      rest = after
      has_double_space |= word.is_empty()
      if word.is_empty() { continue }
      escape(word, safe => words.push(safe, " "))
      word_widths.push(word_width(word) + space_width)
    }

    escape(rest, safe => words.push(safe, ending))
    word_widths.push(word_width("{rest}{ending.trim_end()}") + space_width)

    // A row has single spaces, so a phrase with any more can't be copied whole.
    widths.push(if has_double_space { never_fits } else { word_widths[words_from..].sum() })
    measures.push(Measure {
      words_from,
      words_to: word_widths.size,
      final_width: word_width(rest) + space_width,
    })
  })

  Typesetter { wording, widths, measures, words, word_widths }
}

// Goes along the rows of a note. `y` is the top of the row that it's on, which has `room` in all.
// Unless `is_drawing`, it only moves, and adds nothing to the page.
type Pen { is_drawing: Bool, room: Int, y: Int, used: Int = 0 }

inline fn Pen.start_row(edit self, edit page: Page, is_heading: Bool) {
  @used = 0
  if not @is_drawing { return }
  if is_heading { page.add(heading_start) } else { page.add(note_start) }
  page.add_int(@y + font_size)
  page.add("'>")
}

const heading_start: Text = "<text class='heading' x='{margin + indent}' y='"
const note_start: Text = "<text class='note' x='{margin + indent}' y='"

// `ending` is what came after the row's last word.
inline fn Pen.end_row(edit self, edit page: Page, ending: Str) {
  @y += line_height
  if not @is_drawing { return }
  page.drop(ending.size)
  page.add("</text>\n")
}

// Makes room for a word. One that's wider than a row has one to itself.
inline fn Pen.fit(edit self, edit page: Page, width: Int, is_heading: Bool) {
  if @used > 0 and @used + width > @room {
    @end_row(edit page, " ")
    @start_row(edit page, is_heading)
  }

  @used += width
}

inline fn Typesetter.add_words(self, edit pen: Pen, edit page: Page, from: Size, to: Size) {
  for word in from..to {
    pen.fit(edit page, @word_widths[word], is_heading: false)
    if pen.is_drawing { page.add_phrase(@words, word) }
  }
}

inline fn Typesetter.add_phrase(self, edit pen: Pen, edit page: Page, phrase: Size) {
  if @widths[phrase] <= pen.room - pen.used {
    pen.used += @widths[phrase]
    if pen.is_drawing { page.add_phrase(@wording.phrases, phrase) }
  } else {
    @add_words(edit pen, edit page, @measures[phrase].words_from, @measures[phrase].words_to)
  }
}

inline fn Typesetter.add_rows(
  self,
  edit pen: Pen,
  edit page: Page,
  scene: Scene,
  restriction: Restriction,
) {
  pen.start_row(edit page, is_heading: true)
  for word in report.seat_names(scene, restriction.seats).split(' ') {
    if word.is_empty() { continue }
    pen.fit(edit page, word_width(word) + space_width, is_heading: true)
    if pen.is_drawing {
      add_escaped(edit page, word)
      page.add(" ")
    }
  }

  pen.end_row(edit page, " ")
  @wording.each_reason(restriction, (opening, first, names) => {
    pen.start_row(edit page, is_heading: false)
    @add_phrase(edit pen, edit page, opening)
    for name in names[..names.size - 1] { @add_phrase(edit pen, edit page, first + name) }

    last = @measures[first + names[names.size - 1]]
    @add_words(edit pen, edit page, last.words_from, last.words_to - 1)
    pen.fit(edit page, last.final_width, is_heading: false)
    if pen.is_drawing { page.add_phrase(@words, last.words_to - 1) }
    pen.end_row(edit page, ", ")
  })
}

// A row's last word needs no space after it, but its width includes one.
fn room_on(map_width: Int) -> Int { map_width - 2 * margin - indent + space_width }

// Returns how far down the page a note goes.
pub fn Typesetter.height(self, scene: Scene, restriction: Restriction, map_width: Int) -> Int {
  var pen = Pen { is_drawing: false, room: room_on(map_width), y: 0 }, unused = Page()
  @add_rows(edit pen, edit unused, scene, restriction)
  pen.y + gap
}

pub fn Typesetter.add_note(
  self,
  edit page: Page,
  scene: Scene,
  restriction: Restriction,
  number: Size,
  map_width: Int,
  y: Int,
) {
  add_badge(edit page, Spot { x: margin + 10, y: y + 9 }, restriction.verdict(), number)
  var pen = Pen { is_drawing: true, room: room_on(map_width), y }
  @add_rows(edit pen, edit page, scene, restriction)
}
