// The report's notes, put together plainly. The fast way has to give the same bytes.
import ./restrictions { Restriction, Survey }
import ./scene { Scene }

// Names the seats, as in "Stalls A1, A2; Circle A1".
pub fn seat_names(scene: Scene, seats: [Size]) -> Text {
  var by_section = Map<Text, List<Str>>()
  for at in seats {
    seat = scene.seats[at]
    by_section.get_or_insert(seat.section, []).push(seat.name)
  }

  by_section.map((section, names) => "{section} {names.join(", ")}").join("; ")
}

// Returns a line for each panel that's in the way, and one for the lamps that are in sight.
pub fn reasons(scene: Scene, restriction: Restriction) -> List<Text> {
  var lines = restriction.losses.map(loss => {
    names = loss.points.list().map(point => scene.points[point].name)
    "Hidden by {scene.panel_name(loss.panel)}: {names.join(", ")}"
  })

  if not restriction.lamps_seen.is_empty() {
    names = restriction.lamps_seen.list().map(lamp => scene.lamps[lamp].name)
    lines.push("Lamps in sight: {names.join(", ")}")
  }

  lines
}

pub fn explanations(scene: Scene, survey: Survey) -> Text {
  var text = ""
  for index, restriction in survey.restrictions {
    text.add("\n{index + 1}. {seat_names(scene, restriction.seats)}\n")
    for reason in reasons(scene, restriction) { text.add("   {reason}\n") }
  }

  text
}
