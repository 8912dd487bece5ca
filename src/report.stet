// Puts a survey into words.
import io
import unicode
import ./ascending { Ascending }
import ./meters
import ./pages { Page, Phrases }
import ./restrictions { Counts, Restriction, Survey }
import ./scene { Curtain, Scene }
import ./views { Verdict }

// Names the seats, as in "Stalls A1, A2; Circle A1".
pub fn seat_names(scene: Scene, seats: [Size]) -> Text {
  section = scene.seats[seats[0]].section[..]
  if seats.all(at => scene.seats[at].section == section) { return section_names(scene, seats) }
  seats
    .group_by(at => scene.seats[at].section)
    .map((_, own) => section_names(scene, own))
    .join("; ")
}

fn section_names(scene: Scene, seats: [Size]) -> Text {
  var text = "{scene.seats[seats[0]].section} {scene.seats[seats[0]].name}"
  for at in seats[1..] { text.add(", {scene.seats[at].name}") }
  text
}

// Returns a table of seat counts, with a column for each titled survey.
pub fn counts(columns: [(Str, Counts)]) -> Text {
  var rows: List<List<Text>> = [["Seats"]]
  for (title, _) in columns { rows[0].push(title) }
  for verdict in Verdict.all {
    var row: List<Text> = [verdict.label]
    for (_, seats) in columns { row.push("{seats.of(verdict)}") }
    rows.push(row)
  }

  unicode.format_table(rows, List.filled_by(columns.size + 1, at => if at == 0 {
    :left
  } else {
    :right
  }))
}

// Tells the crew what to do with one curtain. Left and right are the audience's.
pub fn instruction(as_hung: Curtain, suggested: Curtain) -> Text {
  left = meters.show(min(suggested.corner.x, suggested.opposite.x))
  right = meters.show(max(suggested.corner.x, suggested.opposite.x))
  slide = suggested.corner.x - as_hung.corner.x
  if slide == 0 {
    return "{suggested.name}: leave it, from x = {left} to {right}"
  }

  direction = if slide < 0 { "left" } else { "right" }
  "{suggested.name}: slide {meters.show(slide.abs())} m {direction}, to hang from x = {left} to {right}"
}

pub fn moves(as_hung: [Curtain], suggested: [Curtain]) -> Text {
  var text = "\nCurtains, as the audience sees them:\n"
  for at, curtain in suggested { text.add("   {instruction(as_hung[at], curtain)}\n") }
  text
}

// The phrases that reasons are made of: the points, the lamps, and then the openings. Each ends
// with what follows it in a list.
pub type Wording { pub readonly phrases: Phrases, first_lamp: Size, first_opening: Size }

// `push` adds a phrase from its text and its ending.
pub fn Wording.new(scene: Scene, push: fn(edit Phrases, Str, Str)) -> Wording {
  var phrases = Phrases()
  for point in scene.points { push(edit phrases, point.name, ", ") }
  for lamp in scene.lamps { push(edit phrases, lamp.name, ", ") }
  for panel in 0..scene.fixtures.size + scene.curtains.size {
    push(edit phrases, "Hidden by {scene.panel_name(panel)}", ": ")
  }

  push(edit phrases, "Lamps in sight", ": ")
  Wording {
    phrases,
    first_lamp: scene.points.size,
    first_opening: scene.points.size + scene.lamps.size,
  }
}

// There's a reason for each panel that's in the way, and one for the lamps that are in sight. Each
// is the phrase that opens it, and a list of names, whose phrases are counted from the one given.
pub inline fn Wording.each_reason(
  self,
  restriction: Restriction,
  visit: fn(Size, Size, Ascending),
) {
  for loss in restriction.losses { visit(@first_opening + loss.panel, 0, loss.points) }
  if not restriction.lamps_seen.is_empty() {
    visit(@phrases.count() - 1, @first_lamp, restriction.lamps_seen)
  }
}

// Returns about how many bytes a note's reasons take. Note 0 has none.
pub fn Wording.guess_size(self, survey: Survey, note: Int) -> Int {
  restriction = survey.restrictions.get(note - 1) else return 0
  names = restriction.losses.sum(loss => loss.points.count) + restriction.lamps_seen.count
  names * @phrases.usual_size()
}

// Adds each reason, with `lead` before it.
pub fn Wording.add_reasons(self, edit page: Page, restriction: Restriction, lead: Str) {
  @each_reason(restriction, (opening, first, names) => {
    page.add(lead)
    page.add_phrase(@phrases, opening)
    page.add_phrases(@phrases, first, names)
    page.drop(", ".size)
  })
}

// Writes the summary, and then a numbered note for each restricted view.
pub fn write(summary: Str, scene: Scene, survey: Survey, out: nonblocking fn([u8]) fails io.Error) {
  wording = Wording(scene, (edit phrases, text, ending) => phrases.push(text, ending))
  pages.stream(
    survey.restrictions.size + 1,
    guess_size: note => 50 + wording.guess_size(survey, note),
    render: (note, edit page) => {
      restriction = survey.restrictions.get(note - 1) else return page.add(summary)
      page.add("\n")
      page.add_int(note)
      page.add(". ")
      page.add(seat_names(scene, restriction.seats))
      wording.add_reasons(edit page, restriction, "\n   ")
      page.add("\n")
    },
    write: out,
  )
}
