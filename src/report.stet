// Puts a survey into words.
import unicode
import ./meters
import ./restrictions { Counts, Restriction, Survey }
import ./scene { Curtain, Scene }
import ./views { Verdict }

// Names the seats, as in "Stalls A1, A2; Circle A1".
pub fn seat_names(scene: Scene, seats: [Size]) -> Text {
  var by_section = Map<Text, List<Str>>()
  for at in seats {
    seat = scene.seats[at]
    by_section.get_or_insert(seat.section, []).push(seat.name)
  }

  by_section.map((section, names) => "{section} {names.join(", ")}").join("; ")
}

// Returns a line for each panel that's in the way, and one for the lamps that are in sight.
pub fn reasons(scene: Scene, restriction: Restriction) -> List<Text> {
  var lines = restriction.losses.map(loss => {
    names = loss.points.map(point => scene.points[point].name)
    "Hidden by {scene.panel_name(loss.panel)}: {names.join(", ")}"
  })

  if not restriction.lamps_seen.is_empty() {
    names = restriction.lamps_seen.map(lamp => scene.lamps[lamp].name)
    lines.push("Lamps in sight: {names.join(", ")}")
  }

  lines
}

// Returns a table of seat counts, with a column for each titled survey.
pub fn counts(columns: [(Str, Counts)]) -> Text {
  var rows: List<List<Text>> = [["Seats"]]
  for (title, _) in columns { rows[0].push(title) }
  for verdict in Verdict.all {
    var row: List<Text> = [verdict.label]
    for (_, seats) in columns { row.push("{seats.of(verdict)}") }
    rows.push(row)
  }

  unicode.format_table(rows, List.filled_by(columns.size + 1, at => if at == 0 {
    :left
  } else {
    :right
  }))
}

// Tells the crew what to do with one curtain. Left and right are the audience's.
pub fn instruction(as_hung: Curtain, suggested: Curtain) -> Text {
  left = meters.show(min(suggested.corner.x, suggested.opposite.x))
  right = meters.show(max(suggested.corner.x, suggested.opposite.x))
  slide = suggested.corner.x - as_hung.corner.x
  if slide == 0 {
    return "{suggested.name}: leave it, from x = {left} to {right}"
  }

  direction = if slide < 0 { "left" } else { "right" }
  "{suggested.name}: slide {meters.show(slide.abs())} m {direction}, to hang from x = {left} to {right}"
}

pub fn moves(as_hung: [Curtain], suggested: [Curtain]) -> Text {
  var text = "\nCurtains, as the audience sees them:\n"
  for at, curtain in suggested { text.add("   {instruction(as_hung[at], curtain)}\n") }
  text
}

pub fn explanations(scene: Scene, survey: Survey) -> Text {
  var text = ""
  for index, restriction in survey.restrictions {
    text.add("\n{index + 1}. {seat_names(scene, restriction.seats)}\n")
    for reason in reasons(scene, restriction) { text.add("   {reason}\n") }
  }

  text
}
