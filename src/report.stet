// Puts a survey into words.
import unicode
import ./meters
import ./scene { Curtain, Scene }
import ./views { Verdict, View }

// The seats that share one restricted view.
pub data Restriction { view: View, seats: List<Size> }

// Groups the restricted seats by their view, in the order of each group's first seat.
pub fn restrictions(survey: [View]) -> List<Restriction> {
  var seats_by_view = Map<View, List<Size>>()
  for seat, view in survey {
    if view.verdict() != :clear { seats_by_view.get_or_insert(view, []).push(seat) }
  }

  seats_by_view.map((view, seats) => Restriction { view, seats })
}

// Names the seats, as in "Stalls A1, A2; Circle A1".
pub fn seat_names(scene: Scene, seats: [Size]) -> Text {
  var by_section = Map<Text, List<Str>>()
  for at in seats {
    seat = scene.seats[at]
    by_section.get_or_insert(seat.section, []).push(seat.name)
  }

  by_section.map((section, names) => "{section} {names.join(", ")}").join("; ")
}

// Returns a line for each panel that's in the way, and one for the lamps that are in sight.
pub fn reasons(scene: Scene, view: View) -> List<Text> {
  var by_panel = Map<Size, List<Str>>()
  for blocked in view.blocked {
    by_panel.get_or_insert(blocked.panel, []).push(scene.points[blocked.point].name)
  }

  var lines =
    by_panel.map((panel, points) => "Hidden by {scene.panel_name(panel)}: {points.join(", ")}")
  if not view.lamps_seen.is_empty() {
    lines.push("Lamps in sight: {view.lamps_seen.map(lamp => scene.lamps[lamp].name).join(", ")}")
  }

  lines
}

// Returns a table of seat counts, with a column for each titled survey.
pub fn counts(columns: [(Str, [View])]) -> Text {
  var rows: List<List<Text>> = [["Seats"]]
  for (title, _) in columns { rows[0].push(title) }
  for verdict in Verdict.all {
    var row: List<Text> = [verdict.label]
    for (_, survey) in columns { row.push("{views.count(survey, verdict)}") }
    rows.push(row)
  }

  unicode.format_table(rows, List.filled_by(columns.size + 1, at => if at == 0 {
    :left
  } else {
    :right
  }))
}

// Tells the crew what to do with one curtain. Left and right are the audience's.
pub fn instruction(as_hung: Curtain, suggested: Curtain) -> Text {
  left = meters.show(min(suggested.corner.x, suggested.opposite.x))
  right = meters.show(max(suggested.corner.x, suggested.opposite.x))
  slide = suggested.corner.x - as_hung.corner.x
  if slide == 0 {
    return "{suggested.name}: leave it, from x = {left} to {right}"
  }

  direction = if slide < 0 { "left" } else { "right" }
  "{suggested.name}: slide {meters.show(slide.abs())} m {direction}, to hang from x = {left} to {right}"
}

pub fn moves(as_hung: [Curtain], suggested: [Curtain]) -> Text {
  var text = "\nCurtains, as the audience sees them:\n"
  for at, curtain in suggested { text.add("   {instruction(as_hung[at], curtain)}\n") }
  text
}

pub fn explanations(scene: Scene, survey: [View]) -> Text {
  var text = ""
  for index, restriction in restrictions(survey) {
    text.add("\n{index + 1}. {seat_names(scene, restriction.seats)}\n")
    for reason in reasons(scene, restriction.view) { text.add("   {reason}\n") }
  }

  text
}
