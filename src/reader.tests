import random
import ./geometry { Offset, volume }
import ./grids { Grid }

const smallest = "seat,Stalls,A1,0,-5,1\npoint,feet,0,4,0.05\n"

fn read(text: Str) -> Scene {
  var reader = Reader.new()
  reader.add_file(text)
  reader.finish()
}

test "each kind of row is read, from any of the files" {
  var reader = Reader.new()
  reader.add_file(smallest + "lamp,boom,9,3,2\npanel,tree,1,5,0,2,6,3")
  reader.add_file("panel,ceiling,-9,-9,4,9,-9,4,-9,-20,5\ncurtain,leg,6,2,0,9,2,8,11,4")
  scene = reader.finish()

  eye = Place { x: 0, y: -5000, z: 1000 }
  expect scene.seats == [Seat { section: "Stalls", name: "A1", eye }]
  expect scene.points == [Target { name: "feet", place: Place { x: 0, y: 4000, z: 50 } }]
  expect scene.lamps == [Target { name: "boom", place: Place { x: 9000, y: 3000, z: 2000 } }]
  expect [0, 1, 2].map(at => scene.panel_name(at)) == ["tree", "ceiling", "leg"]
  expect scene.panels()[0].along == Place { x: 2000, y: 6000, z: 0 }
  expect scene.panels()[1].up == Place { x: -9000, y: -20_000, z: 5000 }
  expect scene.curtains[0].track == Track { left: 4000, right: 11_000 }
}

test "what a spreadsheet or a person adds is passed over" {
  exported = "\u{feff}\"# Plan, 2027\",,\r\n# the 6\" riser\r\n,,,\r\n\r\n"
    + "Seat, Stalls , A1, 0, -5, 1,,\r\npoint,\"feet\",0,4,0.050,,,\r\n"
  expect read(exported) == read(smallest)
}

test "a bad row is refused, with its line and the reason" {
  for (row, message) in [
    ("chair,A2", "expected seat, point, lamp, panel or curtain, but got \"chair\""),
    ("seat,A2,0,0,0", "a seat needs SECTION,NAME,X,Y,Z"),
    ("lamp,boom,0,0,0,0", "a lamp needs NAME,X,Y,Z"),
    ("lamp,boom,0,,0", "expected meters from -500 to 500 with at most 3 decimals, but got \"\""),
    ("lamp,,0,0,0", "a lamp needs a name"),
    ("lamp,\u{1b}[2J,0,0,0", "a cell has a control character"),
    ("lamp,\"boom,0,0,0", "a quote isn't closed"),
    ("seat,,A2,0,0,0", "a seat needs a section"),
    ("seat,Stalls,A1,1,1,1", "another seat in Stalls is named \"A1\""),
    ("panel,floor,0,0,0,5,5,0", "these corners enclose no area"),
    ("curtain,leg,6,2,0,9,2,0,4,11", "these corners enclose no area"),
    ("curtain,leg,6,2,0,9,2,8,4,8.999", "both edges of a curtain have to be on its track"),
  ] {
    expect read(smallest + row) fails BadRow { line: 3, message }
  }
}

test "a file whose lines end with CR alone isn't taken for one long comment" {
  var reader = Reader.new()
  expect reader.add_file("# The scenery\rpanel,wall,-9,0,0,9,0,9\r") fails BadRow { line: 1, .. }
}

// Whatever an editor may show as the end of a line.
table Ending          | text: Str  | is_usual: Bool {
  lf                  | "\n"       | true
  cr_lf               | "\r\n"     | true
  cr                  | "\r"       | false
  next_line           | "\u{85}"   | false
  line_separator      | "\u{2028}" | false
  paragraph_separator | "\u{2029}" | false
}

table Filler       | text: Str {
  nothing          | ""
  padding          | ",,,"
  comment          | "# a note"
  indented_comment | " \t# a\tcafé's 6\" riser"
  quoted_comment   | "\"# a note, quoted\",,"
}

test "every row is read or the file is refused, whatever is between the rows" (
  gaps: List<(Ending, Filler, Ending)>,
) {
  var text: Text = smallest.trim_end()
  for at, (before, filler, after) in gaps {
    text.add("{before.text}{filler.text}{after.text}lamp,{at},0,0,0")
  }

  scene = read(text) catch _ {
    expect gaps.any(((before, _, after)) => not (before.is_usual and after.is_usual))
    return
  }

  expect scene.lamps.size == gaps.size
}

expect read(smallest + "seat,Circle,A1,0,-15,5").seats.size == 2
expect read("seat,Stalls,A1,0,-5,1") fails BadScene { message: "the files have no point" }
expect read("") fails BadScene { message: "the files have no seat" }

test "a damaged file is read or refused, without a panic" (position: u16, byte: u8) {
  var input = copy "{smallest}panel,a,1,5,0,2,6,3\ncurtain,b,6,2,0,9,2,8,11,4".bytes
  input[Int(position) % input.size] = byte
  _ = read(input.utf8_lossy()) catch _ { return }
}

test "a plain line is split as the CSV reader splits it" (choices: List<u8>) {
  var line = "", cells = List<Str>()
  for choice in choices {
    line.add([",", ",", " ", "a", "b c", "#", "'", "\\", "\"", "\r", "é"][choice % 11])
  }

  if split_plain_line(line, edit cells) { expect cells.map(cell => "{cell}") == cells_of(line) }
}

test "a name is refused only if another of its sort has it" {
  others = smallest + "lamp,feet,0,0,0\npanel,feet,1,5,0,2,6,3\n"
  for (row, message) in [
    ("point,feet,1,1,1", "another point is named \"feet\""),
    ("lamp,feet,1,1,1", "another lamp is named \"feet\""),
    ("curtain,feet,6,2,0,9,2,8,11,4", "another panel or curtain is named \"feet\""),
  ] {
    expect read(others + row) fails BadRow { line: 5, message }
  }
}

fn cells(places: [Place]) -> Text {
  places.flat_map(place => [place.x, place.y, place.z].map(meters.show)).join(",")
}

// Returns true if the place is in the panel's plane, and between each pair of opposite edges.
fn is_on(panel: Panel, place: Place) -> Bool {
  (along, up, way) =
    (panel.corner.to(panel.along), panel.corner.to(panel.up), panel.corner.to(place))
  volume(along, up, way) == 0 and [(along, up), (up, along)].all(((edge, other)) => {
    share = dot(way, edge) * dot(other, other) - dot(way, other) * dot(edge, other)
    0 <= share <= dot(edge, edge) * dot(other, other) - dot(edge, other) * dot(edge, other)
  })
}

fn dot(a: Offset, b: Offset) -> i128 { a.x * b.x + a.y * b.y + a.z * b.z }

// Returns true if one seat would have to look through the panel to see what's on another's side.
fn parts_seats(panel: Panel, eyes: [Place]) -> Bool {
  (along, up) = (panel.corner.to(panel.along), panel.corner.to(panel.up))
  sides = eyes.map(eye => volume(along, up, panel.corner.to(eye)).sign())
  sides.has(1) and sides.has(-1)
}

test "files are refused just when a point on a panel could be seen through it" (
  grid: Grid,
  seed: u64,
) {
  var rng = random.new(seed), text = ""
  eyes = List.filled_by(1 + rng.below(3), _ => grid.place(edit rng))
  points = List.filled_by(1 + rng.below(30), _ => grid.place(edit rng))
  panels =
    List.filled_by(rng.below(12), _ => grid.panel(edit rng)).filter(panel => panel.has_area())
  for at, eye in eyes { text.add("seat,Stalls,{at},{cells([eye])}\n") }
  for at, point in points { text.add("point,{at},{cells([point])}\n") }
  for at, panel in panels {
    text.add("panel,{at},{cells([panel.corner, panel.along, panel.up])}\n")
    text.add("lamp,{at},{cells([panel.corner])}\n")
  }

  for number, point in points {
    at = panels.find_where(panel => is_on(panel, point) and parts_seats(panel, eyes)) else continue
    message = "the point \"{number}\" lies on the panel \"{at}\", which has seats on both sides. "
      + "Move the point a little off the panel"
    expect read(text) fails BadScene { message }
    return
  }

  expect read(text).points.size == points.size
}
