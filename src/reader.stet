// Reads a ballet from CSV files, in which each row's first cell says what the row describes.
import csv
import ./ballet { Ballet }
import ./fingerprints { Fingerprints, mix, mix_bytes }
import ./geometry { Millimeters, Panel, Place, max_millimeters }
import ./meters
import ./scene { Curtain, Fixture, Heading, Scene, Seat, Target, Track, share_an_act }
import ./sides { acts_have_no_doubt, first_doubt, has_doubt }

// A row that can't be used, or what's wrong with the rows as a whole.
pub data BadRow { line: Int, message: Text }
pub data BadScene { message: Text }

type Mistake { message: Text }

table Kind | cells: Str {
  act      | "any number of names"
  seat     | "SECTION,NAME,X,Y,Z"
  point    | "NAME,X,Y,Z"
  lamp     | "NAME,X,Y,Z"
  panel    | "NAME and X,Y,Z for two or three corners"
  curtain  | "NAME, X,Y,Z for two corners, and the X of each end of its track"
}

// Collects the rows of any number of files.
pub type Reader {
  scene: Scene = Scene {},
  acts: Set<Text> = Set(),  // in the order that they were first named
  heading: Heading = [],
  names: Fingerprints = Fingerprints(),
}

pub fn Reader.new() -> Reader { Reader {} }

pub fn Reader.add_file(edit self, text: Str) {
  @heading.clear()
  var cells = List<Str>()
  lines = text.trim_prefix("\u{feff}").lines()

  // Nearly all of a file is seats or points, and room that's never used takes no memory.
  @scene.seats.reserve(lines.size)
  @scene.points.reserve(lines.size)
  for index, line in lines {
    @add_line(line, edit cells) catch mistake {
      fail BadRow { line: index + 1, message: mistake.message }
    }
  }
}

pub fn Reader.finish(take self) -> Ballet {
  claim if succeeds {
    not has_doubt(result.whole) and every act in result.acts { not has_doubt(act) }
  }

  ballet = Ballet(take @scene, @acts.keys())
  scene = ballet.whole
  if scene.seats.is_empty() { fail BadScene { message: "the files have no seat" } }

  // With nothing to see, every seat would pass.
  for act, name in ballet.names {
    if ballet.acts[act].points.is_empty() {
      fail BadScene { message: "the act \"{name}\" has no point" }
    }
  }

  if scene.points.is_empty() { fail BadScene { message: "the files have no point" } }
  if first_doubt(scene) is some(doubt) {
    (point, panel) = (scene.points[doubt.point].name, scene.fixtures[doubt.fixture].name)
    fail BadScene {
      message: "the point \"{point}\" lies on the panel \"{panel}\", which has "
        + "{doubt.seating.words}. Move the point a little off the panel",
    }
  }

  proof acts_have_no_doubt(ballet)
  ballet
}

fn Reader.add_line(edit self, line: Str, edit cells: List<Str>) {
  from line

  if split_plain_line(line, edit cells) { return @add_row(cells) }
  parsed = cells_of(line)
  @add_row(parsed.map(cell => cell[..]))
}

fn Reader.add_row(edit self, cells: [Str]) {
  first = cells.first() else return
  kind = Kind.from_name(first) else Kind.from_name(first.lower_ascii()) else fail Mistake {
    message: "expected act, seat, point, lamp, panel or curtain, but got \"{first}\"",
  }

  if kind is :seat | :curtain and not @heading.is_empty() {
    fail Mistake {
      message: "a {kind.name} can't be under a heading. End the heading with a row that's just act",
    }
  }

  match (kind, cells.size) {
    (:act, _) => @begin_heading(cells[1..])
    (:seat, 6) => {
      if cells[1].is_empty() { fail Mistake { message: "a seat needs a section" } }
      @add_unique_name(:seat, cells[1], cells[2])
      @scene.seats.push(Seat { section: cells[1], name: cells[2], eye: place(cells[3..]) })
    }
    (:point, 5) => {
      @add_unique_name(:point, "", cells[1])
      @scene.points.push(Target { name: cells[1], place: place(cells[2..]), heading: @heading })
    }
    (:lamp, 5) => {
      @add_unique_name(:lamp, "", cells[1])
      @scene.lamps.push(Target { name: cells[1], place: place(cells[2..]), heading: @heading })
    }
    (:panel, 8) | (:panel, 11) => {
      @add_unique_name(:panel, "", cells[1])
      @scene.fixtures.push(Fixture { name: cells[1], panel: panel(cells[2..]), heading: @heading })
    }
    (:curtain, 10) => {
      @add_unique_name(:panel, "", cells[1])
      @scene.curtains.push(curtain(cells[1], cells[2..]))
    }
    else => fail Mistake { message: "a {kind.name} needs {kind.cells}" }
  }
}

// With no names, this ends the heading.
fn Reader.begin_heading(edit self, names: [Str]) {
  @heading.clear()
  for name in names {
    if name.is_empty() { fail Mistake { message: "an act needs a name" } }
    @acts.add(name)
    act = @acts.position(name) else panic("it was just added")
    if @heading.has(act) {
      fail Mistake { message: "this heading names \"{name}\" twice" }
    }

    @heading.push(act)
  }
}

// A seat's section follows its words.
table Sort | words: Str {
  seat     | "seat in "
  point    | "point"
  lamp     | "lamp"
  panel    | "panel or curtain"
}

// An explanation names things, so each needs a name that no other of its sort has in its acts.
fn Reader.add_unique_name(edit self, sort: Sort, section: Str, name: Str) {
  if name.is_empty() {
    fail Mistake { message: "a {sort.words}{section} needs a name" }
  }

  is_new = @add_fingerprint(mix_bytes(mix_bytes(u64(Int(sort)), section), name))
  if not is_new and is_taken(@scene, sort, section, name, @heading) {
    when = if sort == :seat or @acts.is_empty() { "" } else { " in the same act" }
    fail Mistake { message: "another {sort.words}{section} is named \"{name}\"{when}" }
  }
}

// Returns true if a name is surely new to the heading's acts. Under a heading, it's kept once for
// each act, and once more to show that some act has it. Otherwise it's kept as it is.
inline fn Reader.add_fingerprint(edit self, name: u64) -> Bool {
  in_some_act = mix(name, 0)
  if @heading.is_empty() {
    return @names.add(name) and (@acts.is_empty() or not @names.has(in_some_act))
  }

  var is_new = not @names.has(name)
  for act in @heading { is_new &= @names.add(mix(name, u64(act) + 1)) }
  _ = @names.add(in_some_act)
  is_new
}

fn is_taken(scene: Scene, sort: Sort, section: Str, name: Str, heading: [Size]) -> Bool {
  match sort {
    :seat => scene.seats.any(seat => seat.section == section and seat.name == name)
    :point => scene.points.any(point => point.name == name and share_an_act(point.heading, heading))
    :lamp => scene.lamps.any(lamp => lamp.name == name and share_an_act(lamp.heading, heading))
    :panel => scene.fixtures.any(
      panel => panel.name == name and share_an_act(panel.heading, heading)
    ) or scene.curtains.any(panel => panel.name == name)
  }
}

const plain_bytes = ascii_set_where(c => c is ' '..='~' and c != '"')

// Does what `cells_of` does, for a line that has only ASCII and no quotes or control characters.
// Returns false for any other.
fn split_plain_line(line: Str, edit cells: List<Str>) -> Bool {
  from line

  if line.bytes.skip(0, plain_bytes) < line.size { return false }
  cells.clear()
  if line.trim_start().starts_with("#") { return true }
  for cell in line.split(',') { cells.push(cell.trim()) }
  while cells.last() is some(last) and last.is_empty() { _ = cells.pop() }
  true
}

// Returns no cells for a comment, and leaves out the empty ones that a spreadsheet pads rows with.
fn cells_of(line: Str) -> List<Text> {
  // An editor shows these as line ends, so a comment that had one could swallow the rows after it.
  if line.chars.any(c => c is '\r' | '\u{85}' | '\u{2028}' | '\u{2029}') {
    fail Mistake { message: "a line has to end with LF or CR LF" }
  }

  if line.trim_start().starts_with("#") or line.starts_with("\"#") { return [] }
  rows = csv.rows(line, ',') catch e { fail Mistake { message: "{e.kind.message()}" } }
  var cells: List<Text> = rows.flat_map(row => row.map(cell => copy cell.trim()))
  while cells.last() is some(last) and last.is_empty() { _ = cells.pop() }
  if cells.any(cell => cell.chars.any(c => c.is_unsafe_to_print())) {
    fail Mistake { message: "a cell has a control character" }
  }

  cells
}

fn length(cell: Str) -> Millimeters {
  meters.parse(cell) else {
    limit = meters.show(max_millimeters)
    fail Mistake {
      message: "expected meters from -{limit} to {limit} with at most 3 decimals, but got \"{cell}\"",
    }
  }
}

// Reads the first three cells.
fn place(cells: [Str]) -> Place {
  Place { x: length(cells[0]), y: length(cells[1]), z: length(cells[2]) }
}

fn panel(cells: [Str]) -> Panel {
  corner = place(cells)
  second = place(cells[3..])
  found = if cells.size == 6 {
    Panel.upright(corner, second)
  } else {
    Panel { corner, along: second, up: place(cells[6..]) }
  }

  refuse_without_area(found)

  // These would be a rectangle's corners in the wrong order, which make another shape.
  if found.along.is_square_corner(found.corner, found.up) { fail misplaced_corner("second") }
  if found.up.is_square_corner(found.corner, found.along) { fail misplaced_corner("third") }
  found
}

fn refuse_without_area(shape: Panel) {
  if not shape.has_area() { fail Mistake { message: "these corners enclose no area" } }
}

fn misplaced_corner(which: Str) -> Mistake {
  Mistake { message: "these corners make a right angle at the {which}. Put that corner first" }
}

fn curtain(name: Str, cells: [Str]) -> Curtain {
  (corner, opposite) = (place(cells), place(cells[3..]))
  refuse_without_area(Panel.upright(corner, opposite))
  (end, other_end) = (length(cells[6]), length(cells[7]))
  track = Track { left: min(end, other_end), right: max(end, other_end) }
  Curtain.hang(name, corner, opposite, track)
    else fail Mistake { message: "both edges of a curtain have to be on its track" }
}
