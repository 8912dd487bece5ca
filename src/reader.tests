import random
import ./geometry { Offset, volume }
import ./grids { Grid }
import ./headings { any_heading }

const smallest = "seat,Stalls,A1,0,-5,1\npoint,feet,0,4,0.05\n"

fn read(text: Str) -> Scene { read_files([text]).whole }

fn read_files(texts: [Str]) -> Ballet {
  var reader = Reader.new()
  for text in texts { reader.add_file(text) }
  reader.finish()
}

test "each kind of row is read, from any of the files" {
  var reader = Reader.new()
  reader.add_file(smallest + "lamp,boom,9,3,2\npanel,tree,1,5,0,2,6,3")
  reader.add_file("panel,ceiling,-9,-9,4,9,-9,4,-9,-20,5\ncurtain,leg,6,2,0,9,2,8,11,4")
  scene = reader.finish().whole

  eye = Place { x: 0, y: -5000, z: 1000 }
  expect scene.seats == [Seat { section: "Stalls", name: "A1", eye }]
  expect scene.points == [Target { name: "feet", place: Place { x: 0, y: 4000, z: 50 } }]
  expect scene.lamps == [Target { name: "boom", place: Place { x: 9000, y: 3000, z: 2000 } }]
  expect [0, 1, 2].map(at => scene.panel_name(at)) == ["tree", "ceiling", "leg"]
  expect scene.panels()[0].along == Place { x: 2000, y: 6000, z: 0 }
  expect scene.panels()[1].up == Place { x: -9000, y: -20_000, z: 5000 }
  expect scene.curtains[0].track == Track { left: 4000, right: 11_000 }
}

test "what a spreadsheet or a person adds is passed over" {
  exported = "\u{feff}\"# Plan, 2027\",,\r\n# the 6\" riser\r\n,,,\r\n\r\n"
    + "Seat, Stalls , A1, 0, -5, 1,,\r\npoint,\"feet\",0,4,0.050,,,\r\n"
  expect read(exported) == read(smallest)
}

test "a bad row is refused, with its line and the reason" {
  for (row, message) in [
    ("chair,A2", "expected act, seat, point, lamp, panel or curtain, but got \"chair\""),
    ("seat,A2,0,0,0", "a seat needs SECTION,NAME,X,Y,Z"),
    ("lamp,boom,0,0,0,0", "a lamp needs NAME,X,Y,Z"),
    ("lamp,boom,0,,0", "expected meters from -500 to 500 with at most 3 decimals, but got \"\""),
    ("lamp,,0,0,0", "a lamp needs a name"),
    ("lamp,\u{1b}[2J,0,0,0", "a cell has a control character"),
    ("lamp,\"boom,0,0,0", "a quote isn't closed"),
    ("seat,,A2,0,0,0", "a seat needs a section"),
    ("seat,Stalls,A1,1,1,1", "another seat in Stalls is named \"A1\""),
    ("panel,floor,0,0,0,5,5,0", "these corners enclose no area"),
    ("panel,floor,0,0,0,5,5,0,5,5,0", "these corners enclose no area"),
    (
      "panel,rake,0,0,0,5,8,1,5,0,0",
      "these corners make a right angle at the third. Put that corner first",
    ),
    ("curtain,leg,6,2,0,9,2,0,4,11", "these corners enclose no area"),
    ("curtain,leg,6,2,0,9,2,8,4,8.999", "both edges of a curtain have to be on its track"),
  ] {
    expect read(smallest + row) fails BadRow { line: 3, message }
  }
}

test "a file whose lines end with CR alone isn't taken for one long comment" {
  var reader = Reader.new()
  expect reader.add_file("# The scenery\rpanel,wall,-9,0,0,9,0,9\r") fails BadRow { line: 1, .. }
}

// Whatever an editor may show as the end of a line.
table Ending          | text: Str  | is_usual: Bool {
  lf                  | "\n"       | true
  cr_lf               | "\r\n"     | true
  cr                  | "\r"       | false
  next_line           | "\u{85}"   | false
  line_separator      | "\u{2028}" | false
  paragraph_separator | "\u{2029}" | false
}

table Filler       | text: Str {
  nothing          | ""
  padding          | ",,,"
  comment          | "# a note"
  indented_comment | " \t# a\tcafé's 6\" riser"
  quoted_comment   | "\"# a note, quoted\",,"
}

test "every row is read or the file is refused, whatever is between the rows" (
  gaps: List<(Ending, Filler, Ending)>,
) {
  var text: Text = smallest.trim_end()
  for at, (before, filler, after) in gaps {
    text.add("{before.text}{filler.text}{after.text}lamp,{at},0,0,0")
  }

  scene = read(text) catch _ {
    expect gaps.any(((before, _, after)) => not (before.is_usual and after.is_usual))
    return
  }

  expect scene.lamps.size == gaps.size
}

expect read(smallest + "panel,nearly square,-2,3,0,-2,3,4,2,3,4.001").fixtures.size == 1
expect read(smallest + "seat,Circle,A1,0,-15,5").seats.size == 2
expect read("seat,Stalls,A1,0,-5,1") fails BadScene { message: "the files have no point" }
expect read("") fails BadScene { message: "the files have no seat" }

test "a damaged file is read or refused, without a panic" (position: u16, byte: u8) {
  var input =
    copy "{smallest}panel,a,1,5,0,2,6,3\ncurtain,b,6,2,0,9,2,8,11,4\nact,c,d\nlamp,e,0,0,0".bytes
  input[Int(position) % input.size] = byte
  _ = read(input.utf8_lossy()) catch _ { return }
}

test "a plain line is split as the CSV reader splits it" (choices: List<u8>) {
  var line = "", cells = List<Str>()
  for choice in choices {
    line.add([",", ",", " ", "a", "b c", "#", "'", "\\", "\"", "\r", "é"][choice % 11])
  }

  if split_plain_line(line, edit cells) { expect cells.map(cell => "{cell}") == cells_of(line) }
}

test "a name is refused only if another of its sort has it" {
  others = smallest + "lamp,feet,0,0,0\npanel,feet,1,5,0,2,6,3\n"
  for (row, message) in [
    ("point,feet,1,1,1", "another point is named \"feet\""),
    ("lamp,feet,1,1,1", "another lamp is named \"feet\""),
    ("curtain,feet,6,2,0,9,2,8,11,4", "another panel or curtain is named \"feet\""),
  ] {
    expect read(others + row) fails BadRow { line: 5, message }
  }
}

test "a heading lasts until the next, or the end of its file, and its acts may be named again" {
  ballet = read_files([
    "{smallest}act,Lake,Storm\npoint,a,0,0,0\nact,Garden\nlamp,b,0,0,0",
    "lamp,c,0,0,0\nAct, Garden ,Lake,,,\npanel,d,1,5,0,2,6,3\nact,,,\npoint,e,0,0,0\nact,lake",
  ])

  expect ballet.names == ["Lake", "Storm", "Garden", "lake"]
  expect ballet.acts.map(act => {
    ((act.points + act.lamps).map(own => own.name) + act.fixtures.map(own => own.name)).join(" ")
  }) == ["feet a e c d", "feet a e c", "feet e b c d", "feet e c"]
}

test "a bad heading, or a seat or a curtain under one, is refused with its line" {
  end_it = "can't be under a heading. End the heading with a row that's just act"
  for (row, message) in [
    ("act,,Storm", "an act needs a name"),
    ("act,Storm, ,Garden", "an act needs a name"),
    ("act,Storm,Lake,Storm", "this heading names \"Storm\" twice"),
    ("act,\u{1b}[2J", "a cell has a control character"),
    ("seat,Stalls,A2,0,0,0", "a seat {end_it}"),
    ("curtain,leg,6,2,0,9,2,8,4,11", "a curtain {end_it}"),
    ("point,feet,0,0,0", "another point is named \"feet\" in the same act"),
  ] {
    expect read("{smallest}act,Lake\n{row}") fails BadRow { line: 4, message }
  }
}

test "the first act with no point is refused" {
  message = "the act \"Storm\" has no point"
  rows = each("act,Lake\npoint,feet,0,4,0\nact,Storm,Garden", "act,Storm\nlamp,boom,0,0,0")
  expect read("seat,Stalls,A1,0,-5,1\n{rows}") fails BadScene { message }
}

fn heading_row(acts: [Size]) -> Text { "act{acts.map(act => ",Act {act}").join("")}\n" }

fn overlap(acts: [Size], others: [Size]) -> Bool {
  acts == [] or others == [] or Set.of(acts).has_any(Set.of(others))
}

table Thing | row: Str                        | namespace: Str {
  point     | "point,NAME,0,0,0"              | "points"
  lamp      | "lamp,NAME,0,0,0"               | "lamps"
  panel     | "panel,NAME,1,5,0,2,6,3"        | "panels"
  curtain   | "curtain,NAME,6,2,0,9,2,8,4,11" | "panels"
}

test "a name is refused just when another of its sort has it in one of its acts" (seed: u64) {
  var rng = random.new(seed), text: Text = smallest, earlier = List<(Str, Int, Heading)>()
  loop {
    (thing, name) = (Thing.all[rng.below(4)], rng.below(2))
    acts = if thing == :curtain { [] } else { any_heading(edit rng, 4) }
    text.add("{heading_row(acts)}{thing.row.replace("NAME", "{name}")}\n")
    if earlier.any(own => own.0 == thing.namespace and own.1 == name and overlap(own.2, acts)) {
      expect read(text) fails BadRow { line: 4 + 2 * earlier.size, .. }
      return
    }

    earlier.push((thing.namespace, name, acts))
  }
}

fn cells(places: [Place]) -> Text {
  places.flat_map(place => [place.x, place.y, place.z].map(meters.show)).join(",")
}

// Returns true if the place is in the panel's plane, and between each pair of opposite edges.
fn is_on(panel: Panel, place: Place) -> Bool {
  (along, up, way) =
    (panel.corner.to(panel.along), panel.corner.to(panel.up), panel.corner.to(place))
  volume(along, up, way) == 0 and [(along, up), (up, along)].all(((edge, other)) => {
    share = dot(way, edge) * dot(other, other) - dot(way, other) * dot(edge, other)
    0 <= share <= dot(edge, edge) * dot(other, other) - dot(edge, other) * dot(edge, other)
  })
}

fn dot(a: Offset, b: Offset) -> i128 { a.x * b.x + a.y * b.y + a.z * b.z }

// Returns true if one seat would have to look through the panel to see what's on another's side.
fn parts_seats(panel: Panel, eyes: [Place]) -> Bool {
  (along, up) = (panel.corner.to(panel.along), panel.corner.to(panel.up))
  sides = eyes.map(eye => volume(along, up, panel.corner.to(eye)).sign())
  sides.has(1) and sides.has(-1)
}

// Returns true if the panel's plane is higher than an eye, at that eye's place on the plan.
fn is_over_a_seat(panel: Panel, eyes: [Place]) -> Bool {
  (a, b) = (panel.corner.to(panel.along), panel.corner.to(panel.up))
  whole = i128(a.x * b.y - a.y * b.x)
  whole != 0 and eyes.any(eye => {
    way = panel.corner.to(eye)
    (along, up) = (i128(way.x * b.y - way.y * b.x), i128(a.x * way.y - a.y * way.x))
    (along * a.z + up * b.z) * whole > way.z * whole * whole
  })
}

test "files are refused just when a point on a panel could be seen through it" (
  grid: Grid,
  seed: u64,
) {
  var rng = random.new(seed), text = ""
  eyes = List.filled_by(1 + rng.below(3), _ => grid.place(edit rng))
  points = List.filled_by(1 + rng.below(30), _ => grid.place(edit rng))
  panels = List.filled_by(rng.below(12), _ => grid.panel(edit rng)).filter(panel => {
    panel.has_area() and square_corner([panel.corner, panel.along, panel.up]) is none | some(0)
  })

  for at, eye in eyes { text.add("seat,Stalls,{at},{cells([eye])}\n") }

  // With no acts, each heading is bare. Otherwise the first point is in them all.
  acts = each(0, 3)
  point_acts = List.filled_by(points.size, at => any_heading(edit rng, min(at, 1) * acts))
  panel_acts = panels.map(_ => any_heading(edit rng, acts))
  for at, point in points {
    text.add("{heading_row(point_acts[at])}point,{at},{cells([point])}\n")
  }

  for at, panel in panels {
    text.add(heading_row(panel_acts[at]))
    text.add("panel,{at},{cells([panel.corner, panel.along, panel.up])}\n")
    text.add("lamp,{at},{cells([panel.corner])}\n")
  }

  for number, point in points {
    at = List<Size>.filled_by(panels.size, own => own).find_where(own => {
      overlap(point_acts[number], panel_acts[own])
        and is_on(panels[own], point)
        and (parts_seats(panels[own], eyes) or is_over_a_seat(panels[own], eyes))
    }) else continue

    seats = if parts_seats(panels[at], eyes) { "seats on both sides" } else { "a seat below it" }
    message = "the point \"{number}\" lies on the panel \"{at}\", which has {seats}. "
      + "Move the point a little off the panel"
    expect read(text) fails BadScene { message }
    return
  }

  expect read(text).points.size == points.size
}

fn length_squared(from: Place, to: Place) -> i128 { dot(from.to(to), from.to(to)) }

// Returns the corner that makes a right angle with the other two, by Pythagoras.
fn square_corner(corners: [Place]) -> Size? {
  List<Size>.filled_by(3, at => at).find_where(at => {
    (own, a, b) = (corners[at], corners[(at + 1) % 3], corners[(at + 2) % 3])
    length_squared(own, a) + length_squared(own, b) == length_squared(a, b)
  })
}

test "three corners of a rectangle are read as that or refused, and any others are read as given" (
  grid: Grid,
  seed: u64,
) {
  var rng = random.new(seed)
  for _ in 0..20 {
    drawn = grid.panel(edit rng)
    if not drawn.has_area() { continue }
    var corners = [drawn.corner, drawn.along, drawn.up]
    rng.shuffle(edit corners)

    var reader = Reader.new()
    row = "panel,flat,{cells(corners)}"
    if square_corner(corners) is some(at) and at > 0 {
      message = "these corners make a right angle at the {["second", "third"][at - 1]}. "
        + "Put that corner first"
      expect reader.add_file(row) fails BadRow { line: 1, message }
    } else {
      reader.add_file(row)
      expect reader.scene.panels()
        == [Panel { corner: corners[0], along: corners[1], up: corners[2] }]
    }
  }
}
