import ./plain_report
import ./scene { Fixture, Seat, Target }
import ./views { Blocked, View }

type Index = Int where 0 <= it < 2

fn theater(seat_count: Int) -> Scene {
  place = Place { x: 0, y: 4000, z: 0 }
  panel = Panel.upright(place, Place { x: 1000, y: 4000, z: 1000 })
  Scene {
    seats: List.filled_by(seat_count, at => Seat {
      section: "Stalls",
      name: "A{at}",
      eye: Place { x: 600 * at, y: -5000, z: 0 },
    }),
    points: List.filled_by(2, at => Target { name: "point{at}", place }),
    lamps: List.filled_by(2, at => Target { name: "lamp{at}", place }),
    fixtures: List.filled_by(2, at => Fixture { name: "panel{at}", panel }),
  }
}

// Returns what's after the first `start`, as far as the next `end`.
fn between(text: Str, start: Str, end: Str) -> Str {
  (_, some(rest)) = text.cut_text(start) else panic("there's no {start}")
  rest.cut_text(end).0
}

// For each seat: the panel that hides each point, if any does, and whether it sees each lamp.
test "each seat has its color and its reasons, and its number leads to its note" (
  first: ([Index?; 2], [Bool; 2]),
  others: [([Index?; 2], [Bool; 2]); 4],
) {
  var survey = List<View>()
  for (panels, lamps) in [first, others[0], first, others[1], others[2], others[3]] {
    var view = View {}
    for at in 0..2 {
      if panels[at] is some(panel) { view.blocked.push(Blocked { point: at, panel }) }
      if lamps[at] { view.lamps_seen.push(at) }
    }

    survey.push(view)
  }

  scene = theater(survey.size)
  map = draw(scene, [], Survey.of(survey))
  explanations = plain_report.explanations(scene, Survey.of(survey)) + "\n"
  for seat, view in survey {
    mark = between(map, "<title>Stalls A{seat}\n", "</text></g>")
    expect mark.contains("<g class=\"{view.verdict().name}\">")
    number = mark.cut_last('>').1 else panic("a mark has tags")
    expect number.is_empty() == (view == View {})
    if number.is_empty() { continue }

    tooltip = mark.cut_text("</title>").0
    printed = between(explanations, "\n{number}. ", "\n\n")
    drawn = between(
      map.cut_text("</g>\n<g class=").1 else panic("there are notes"),
      ">{number}</text></g>",
      "<g ",
    )
    expect printed.contains("A{seat}") and drawn.contains("A{seat}")
    for text in [tooltip, printed, drawn] {
      expect text.count("point") == view.blocked.size
      for blocked in view.blocked {
        expect between(text, "Hidden by panel{blocked.panel}: ", "\n")
          .contains("point{blocked.point}")
      }

      for lamp in 0..2 {
        expect text.contains("lamp{lamp}") == view.lamps_seen.has(lamp)
      }
    }
  }
}

test "a name can't add markup" {
  var scene = theater(1)
  scene.points[0].name = "<script> & co"
  map = draw(scene, [], Survey.of([View { blocked: [Blocked { point: 0, panel: 0 }] }]))
  expect map.contains("&lt;script&gt; &amp; co") and not map.contains("<script")
}
