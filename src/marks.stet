// The small parts that a map has thousands of, written straight to a page.
import markup
import ./layout { Pixel, seat_radius }
import ./pages { Page }
import ./views { Verdict }

const needs_no_escape =
  ascii_set_where(c => c is ' '..='~' and c is not '<' | '>' | '&' | '"' | '\'')

// Passes on text that's safe to put between two tags. Every name has to go through here.
pub inline fn escape(text: Str, use: fn(Str)) {
  if text.bytes.skip(0, needs_no_escape) == text.size { return use(text) }
  escaped: Html = "{text}"
  use(escaped.xml())
}

pub fn add_escaped(edit page: Page, text: Str) { escape(text, safe => page.add(safe)) }

// Adds a seat's mark, with its note's number unless that's 0.
pub fn add_badge(edit page: Page, at: Pixel, verdict: Verdict, note: Size) {
  font_size = if note < 100 { 10 } else { 7 }
  page.add("<g class=\"")
  page.add(verdict.name)
  page.add("\"><circle cx=\"")
  page.add_int(at.x)
  page.add("\" cy=\"")
  page.add_int(at.y)
  page.add("\" r=\"")
  page.add_int(seat_radius)
  page.add("\"/><text class=\"number\" x=\"")
  page.add_int(at.x)
  page.add("\" y=\"")
  page.add_int(at.y + font_size / 3)
  page.add("\" font-size=\"")
  page.add_int(font_size)
  page.add("\">")
  if note > 0 { page.add_int(note) }
  page.add("</text></g>")
}
