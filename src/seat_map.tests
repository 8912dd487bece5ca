import ./plain_report
import ./restrictions { Survey }
import ./scene { Fixture, Seat, Target }
import ./troubled_houses { troubled_house }
import ./views { Blocked, View }

type Index = Int where 0 <= it < 2

fn theater(seat_count: Int) -> Scene {
  place = Place { x: 0, y: 4000, z: 0 }
  panel = Panel.upright(place, Place { x: 1000, y: 4000, z: 1000 })
  Scene {
    seats: List.filled_by(seat_count, at => Seat {
      section: "Stalls",
      name: "A{at}",
      eye: Place { x: 600 * at, y: -5000, z: 0 },
    }),
    points: List.filled_by(2, at => Target { name: "point{at}", place }),
    lamps: List.filled_by(2, at => Target { name: "lamp{at}", place }),
    fixtures: List.filled_by(2, at => Fixture { name: "panel{at}", panel }),
  }
}

fn draw(scene: Scene, survey: Survey) -> Text { draw_evening(Ballet(scene), Evening.of([survey])) }

fn draw_evening(ballet: Ballet, evening: Evening) -> Text {
  var drawn = List<u8>()
  notes = report.explain(ballet, evening)
  Drawing(ballet, ballet.whole.curtains, evening, notes).write(page => drawn.extend(page))
  drawn.into_text() else panic("a map is UTF-8")
}

// Returns what's after the first `start`, as far as the next `end`.
fn text_between(text: Str, start: Str, end: Str) -> Str {
  (_, some(rest)) = text.cut_text(start) else panic("there's no {start}")
  rest.cut_text(end).0
}

// For each seat: the panel that hides each point, if any does, and whether it sees each lamp.
test "each seat has its color and its reasons, and its number leads to its note" (
  first: ([Index?; 2], [Bool; 2]),
  others: [([Index?; 2], [Bool; 2]); 4],
) {
  var survey = List<View>()
  for (panels, lamps) in [first, others[0], first, others[1], others[2], others[3]] {
    var view = View {}
    for at in 0..2 {
      if panels[at] is some(panel) { view.blocked.push(Blocked { point: at, panel }) }
      if lamps[at] { view.lamps_seen.push(at) }
    }

    survey.push(view)
  }

  scene = theater(survey.size)
  map = draw(scene, Survey.of(survey))
  explanations = plain_report.explanations(Ballet(scene), Evening.of([Survey.of(survey)])) + "\n"
  for seat, view in survey {
    mark = text_between(map, "<title>Stalls A{seat}\n", "</text></g>")
    expect mark.contains("<g class=\"{view.verdict().name}\">")
    number = mark.cut_last('>').1 else panic("a mark has tags")
    expect number.is_empty() == (view == View {})
    if number.is_empty() { continue }

    tooltip = mark.cut_text("</title>").0
    printed = text_between(explanations, "\n{number}. ", "\n\n")
    drawn = text_between(
      map.cut_text("</g>\n<g class=").1 else panic("there are notes"),
      ">{number}</text></g>",
      "<g ",
    )
    expect printed.contains("A{seat}") and drawn.contains("A{seat}")
    for text in [tooltip, printed, drawn] {
      expect text.count("point") == view.blocked.size
      for blocked in view.blocked {
        expect text_between(text, "Hidden by panel{blocked.panel}: ", "\n")
          .contains("point{blocked.point}")
      }

      for lamp in 0..2 {
        expect text.contains("lamp{lamp}") == view.lamps_seen.has(lamp)
      }
    }
  }
}

// Returns where the seat with this title is drawn.
fn mark_of(map: Str, title: Str) -> Pixel {
  mark = text_between(map, "<title>{title}\n", "/>")
  x = text_between(mark, "cx=\"", "\"").to_int() else panic("a mark has an x")
  y = text_between(mark, "cy=\"", "\"").to_int() else panic("a mark has a y")
  Pixel { x, y }
}

test "a clear box isn't drawn over the restricted one above it" {
  var scene = theater(0)
  for (name, z) in [("Upper", 6000), ("Lower", 2000)] {
    scene.seats.push(Seat { section: "Boxes", name, eye: Place { x: 6000, y: -4000, z } })
  }

  map = draw(scene, Survey.of([View { blocked: [Blocked { point: 0, panel: 0 }] }, View {}]))
  expect mark_of(map, "Boxes Upper") != mark_of(map, "Boxes Lower")
}

// In tenths of a meter, so that seats often crowd each other.
type Near = Int where -8 <= it <= 8

test "the middle of each seat's mark is clear of every other, wherever the seats are" (
  first: (Index, Near, Near),
  others: List<(Index, Near, Near)>,
) {
  var scene = theater(0)
  for at, (section, x, y) in [first] + others {
    eye = Place { x: 100 * x, y: 100 * y, z: 1000 * (at % 9) }
    scene.seats.push(Seat { section: "S{section}", name: "{at}", eye })
  }

  map = draw(scene, Survey.of(scene.seats.map(_ => View {})))
  radius = text_between(map.cut_text("Clear</title>").1 else panic("there's a seat"), " r=\"", "\"")
      .to_int()
    else panic("a mark has a radius")
  marks = scene.seats.map(seat => mark_of(map, "{seat.section} {seat.name}"))
  for at, mark in marks {
    for other in marks[..at] {
      expect (mark.x - other.x).pow(2) + (mark.y - other.y).pow(2) > radius.pow(2)
    }
  }
}

test "a name can't add markup" {
  var scene = theater(1)
  scene.points[0].name = "<script> & co"
  map = draw(scene, Survey.of([View { blocked: [Blocked { point: 0, panel: 0 }] }]))
  expect map.contains("&lt;script&gt; &amp; co") and not map.contains("<script")
}

test "the map counts each act's clear seats, and names the acts of each thing under a heading" {
  var scene = theater(2)
  scene.points[0].heading = [1, 0]
  scene.lamps[0].heading = [1]
  scene.fixtures[0].heading = [0]
  surveys = [Survey.of([View {}, View {}]), Survey.of([View {}, View { lamps_seen: [0] }])]
  map = draw_evening(Ballet(scene, ["Lake", "<Storm>"]), Evening.of(surveys))
  for text in [
    "point0 (Lake, &lt;Storm&gt;)",
    "lamp0 (&lt;Storm&gt;)",
    "panel0 (Lake)",
    "point1",
    "lamp1",
    "panel1",
    "Stalls A1\n&lt;Storm&gt;: Lamps in sight: lamp0",
  ] {
    expect map.contains("<title>{text}</title>")
  }

  for text in ["Clear: 1", "See a lamp: 1", "Clear in each act", "Lake: 2", "&lt;Storm&gt;: 1"] {
    expect map.contains(">{text}</text>")
  }

  expect not map.contains("<Storm")
}

test "the map is the plain one, byte for byte" (seed: u64) {
  (ballet, evening) = troubled_house(seed, has_acts: each(false, true))
  expect draw_evening(ballet, evening) == plain_draw(ballet, [], evening)
}

// Puts the whole map together as Html, a line at a time. The fast way has to give the same bytes.
fn plain_draw(ballet: Ballet, curtains: [Curtain], evening: Evening) -> Text {
  scene = ballet.whole
  var plan = Plan { shapes: "", frame: pixel_of(scene.seats[0].eye).padded(0) }
  plan.add_stage(ballet, curtains)
  tiers = layout.tiers(scene.seats)
  seat_pixels = layout.seat_pixels(scene.seats, tiers)
  plan.add_tiers(tiers)
  plan.add_seats(ballet, evening, seat_pixels)
  plan.add_labels(scene, curtains, seat_pixels)

  plan_width = plan.frame.right - plan.frame.left
  width = max(min_width, plan_width + 2 * margin)
  plan_x = (width - plan_width) / 2 - plan.frame.left
  plan_y = header_height - plan.frame.top

  var below = Preface { shapes: "", width, y: plan_y + plan.frame.bottom + margin }
  if not ballet.names.is_empty() { below.add_acts(ballet.names, evening.tally.by_act) }
  if curtains != scene.curtains { below.add_curtains(scene.curtains, curtains) }
  below.add_restrictions(ballet, evening)

  height = below.y + margin
  page: Html = """
    <svg xmlns="http://www.w3.org/2000/svg" width="{width}" height="{height}" viewBox="0 0 {width} {height}">
    {style}<rect class="page" width="{width}" height="{height}"/>
    {header(evening.tally.evening)}
    <g transform="translate({plan_x} {plan_y})">
    {plan.shapes}</g>
    {below.shapes}</svg>

    """
  page.xml()
}

fn Plan.add_seats(edit self, ballet: Ballet, evening: Evening, seat_pixels: [Pixel]) {
  for index, seat in ballet.whole.seats {
    at = seat_pixels[index]
    note = evening.note_by_seat[index]
    (verdict, number, reasons) = if note > 0 {
      (evening.verdicts[index], "{note}", plain_report.reasons(ballet, evening, index).join("\n"))
    } else {
      (Verdict.clear, "", "Clear")
    }

    // A longer name would run into its neighbor's.
    caption = if text_width(seat.name, 7) <= 22 { seat.name[..] } else { "" }
    @shapes.add("""
      <g><title>{seat.section} {seat.name}\n{reasons}</title>{badge(at, verdict, number)}<text class="seat" x="{at.x}" y="{at.y + 17}">{caption}</text></g>

      """)
  }
}

// A seat's mark, with its note's number.
fn badge(at: Pixel, verdict: Verdict, number: Str) -> Html {
  size = if number.size <= 2 { 10 } else { 7 }
  """
    <g class="{verdict.name}"><circle cx="{at.x}" cy="{at.y}" r="9"/><text class="number" x="{at.x}" y="{at.y + size / 3}" font-size="{size}">{number}</text></g>
    """
}

fn Preface.add_restrictions(edit self, ballet: Ballet, evening: Evening) {
  for index, seats in evening.seats_by_note {
    @shapes.add(
      badge(Pixel { x: margin + 10, y: @y + 9 }, evening.verdicts[seats[0]], "{index + 1}")
    )
    @add_text(plain_report.seat_names(ballet.whole, seats), "heading", 28)
    for reason in plain_report.reasons(ballet, evening, seats[0]) { @add_text(reason, "note", 28) }
    @y += 8
  }
}
