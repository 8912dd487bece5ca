// The report's notes, put together plainly. The fast way has to give the same bytes.
import ./ballet { Ballet }
import ./evening { Evening }
import ./restrictions { Restriction }
import ./scene { Scene }

// Names the seats, as in "Stalls A1, A2; Circle A1".
pub fn seat_names(scene: Scene, seats: [Size]) -> Text {
  var by_section = Map<Text, List<Str>>()
  for at in seats {
    seat = scene.seats[at]
    by_section.get_or_insert(seat.section, []).push(seat.name)
  }

  by_section.map((section, names) => "{section} {names.join(", ")}").join("; ")
}

// Returns a line for each panel that's in the way, and one for the lamps that are in sight.
fn act_reasons(scene: Scene, restriction: Restriction) -> List<Text> {
  var lines = restriction.losses.map(loss => {
    names = loss.points.list().map(point => scene.points[point].name)
    "Hidden by {scene.panel_name(loss.panel)}: {names.join(", ")}"
  })

  if not restriction.lamps_seen.is_empty() {
    names = restriction.lamps_seen.list().map(lamp => scene.lamps[lamp].name)
    lines.push("Lamps in sight: {names.join(", ")}")
  }

  lines
}

// Returns the lines that every act has for a seat, and then the rest, after their acts' names.
pub fn reasons(ballet: Ballet, evening: Evening, seat: Size) -> List<Text> {
  by_act = List<List<Text>>.filled_by(ballet.acts.size, act => {
    survey = evening.acts[act]
    restriction = survey.restrictions.get(survey.note_by_seat[seat] - 1) else return []
    act_reasons(ballet.acts[act], restriction)
  })

  shared = by_act[0].filter(line => by_act.all(own => own.has(line)))
  var lines = copy shared
  for act, own in by_act {
    for line in own {
      if not shared.has(line) { lines.push("{ballet.names[act]}: {line}") }
    }
  }

  lines
}

pub fn explanations(ballet: Ballet, evening: Evening) -> Text {
  var text = ""
  for index, seats in evening.seats_by_note {
    text.add("\n{index + 1}. {seat_names(ballet.whole, seats)}\n")
    for reason in reasons(ballet, evening, seats[0]) { text.add("   {reason}\n") }
  }

  text
}
