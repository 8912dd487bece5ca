// Puts a survey into words.
import io
import unicode
import ./meters
import ./pages { Page, Phrases }
import ./restrictions { Counts, Restriction, Survey }
import ./scene { Curtain, Scene }
import ./views { Verdict }

// Names the seats, as in "Stalls A1, A2; Circle A1".
pub fn seat_names(scene: Scene, seats: [Size]) -> Text {
  section = scene.seats[seats[0]].section[..]
  if seats.all(at => scene.seats[at].section == section) { return section_names(scene, seats) }
  seats
    .group_by(at => scene.seats[at].section)
    .map((_, own) => section_names(scene, own))
    .join("; ")
}

fn section_names(scene: Scene, seats: [Size]) -> Text {
  var text = "{scene.seats[seats[0]].section} {scene.seats[seats[0]].name}"
  for at in seats[1..] { text.add(", {scene.seats[at].name}") }
  text
}

// Returns a line for each panel that's in the way, and one for the lamps that are in sight.
pub fn reasons(scene: Scene, restriction: Restriction) -> List<Text> {
  var lines = restriction.losses.map(loss => {
    names = loss.points.map(point => scene.points[point].name)
    "Hidden by {scene.panel_name(loss.panel)}: {names.join(", ")}"
  })

  if not restriction.lamps_seen.is_empty() {
    names = restriction.lamps_seen.map(lamp => scene.lamps[lamp].name)
    lines.push("Lamps in sight: {names.join(", ")}")
  }

  lines
}

// Returns a table of seat counts, with a column for each titled survey.
pub fn counts(columns: [(Str, Counts)]) -> Text {
  var rows: List<List<Text>> = [["Seats"]]
  for (title, _) in columns { rows[0].push(title) }
  for verdict in Verdict.all {
    var row: List<Text> = [verdict.label]
    for (_, seats) in columns { row.push("{seats.of(verdict)}") }
    rows.push(row)
  }

  unicode.format_table(rows, List.filled_by(columns.size + 1, at => if at == 0 {
    :left
  } else {
    :right
  }))
}

// Tells the crew what to do with one curtain. Left and right are the audience's.
pub fn instruction(as_hung: Curtain, suggested: Curtain) -> Text {
  left = meters.show(min(suggested.corner.x, suggested.opposite.x))
  right = meters.show(max(suggested.corner.x, suggested.opposite.x))
  slide = suggested.corner.x - as_hung.corner.x
  if slide == 0 {
    return "{suggested.name}: leave it, from x = {left} to {right}"
  }

  direction = if slide < 0 { "left" } else { "right" }
  "{suggested.name}: slide {meters.show(slide.abs())} m {direction}, to hang from x = {left} to {right}"
}

pub fn moves(as_hung: [Curtain], suggested: [Curtain]) -> Text {
  var text = "\nCurtains, as the audience sees them:\n"
  for at, curtain in suggested { text.add("   {instruction(as_hung[at], curtain)}\n") }
  text
}

// The phrases that reasons are made of. Each ends with what follows it in a list.
pub data Wording { openings: Phrases, points: Phrases, lamps: Phrases }

// `push` adds a phrase from its text and its ending.
pub fn Wording.new(scene: Scene, push: fn(edit Phrases, Str, Str)) -> Wording {
  var wording = Wording { openings: Phrases(), points: Phrases(), lamps: Phrases() }
  for panel in 0..scene.fixtures.size + scene.curtains.size {
    push(edit wording.openings, "Hidden by {scene.panel_name(panel)}", ": ")
  }

  push(edit wording.openings, "Lamps in sight", ": ")
  for point in scene.points { push(edit wording.points, point.name, ", ") }
  for lamp in scene.lamps { push(edit wording.lamps, lamp.name, ", ") }
  wording
}

// Adds a line for each panel that's in the way, and one for the lamps that are in sight. Each has
// `lead` before it.
pub fn Wording.add_reasons(self, edit page: Page, restriction: Restriction, lead: Str) {
  for loss in restriction.losses {
    page.add(lead)
    page.add_phrase(@openings, loss.panel)
    page.add_phrases(@points, loss.points)
    page.drop(", ".size)
  }

  if not restriction.lamps_seen.is_empty() {
    page.add(lead)
    page.add_phrase(@openings, @openings.count() - 1)
    page.add_phrases(@lamps, restriction.lamps_seen)
    page.drop(", ".size)
  }
}

// Writes the summary, and then a numbered note for each restricted view.
pub fn write(summary: Str, scene: Scene, survey: Survey, out: nonblocking fn([u8]) fails io.Error) {
  wording = Wording(scene, (edit phrases, text, ending) => phrases.push(text, ending))
  pages.stream(survey.restrictions.size + 1, (note, edit page) => {
    if note == 0 { return page.add(summary) }
    restriction = survey.restrictions[note - 1]
    page.add("\n")
    page.add_int(note)
    page.add(". ")
    page.add(seat_names(scene, restriction.seats))
    wording.add_reasons(edit page, restriction, "\n   ")
    page.add("\n")
  }, out)
}
