// sightlines FILE...
//
// Reads a theater and a ballet, and suggests where to hang the side curtains, and reports what each
// seat then loses.
import cli
import cores
import file_changes
import io
import system
import ./assessment { Assessment, assess, plain_assess }
import ./ballet { Ballet }
import ./geometry { max_millimeters }
import ./meters { Meters }
import ./reader { BadRow, BadScene, Reader }
import ./report
import ./scene { Step }
import ./seat_map { Drawing }
import ./sides { has_doubt }

// Rule 8 of NOTES.md: neither the report nor the map is made of a scene that has to be refused.
claim before report.write(_, ballet, _, _) { not has_doubt(ballet.whole) }
claim before Drawing.new(ballet, _, _, _) { not has_doubt(ballet.whole) }

// With `--act` those are given just one act, but all of the files have been checked by then.
claim before present(_, _, _) {
  any read_ballet(_) returned given { not has_doubt(given.whole) }
}

// Rule 9: no file is changed but the map's, and that one is looked at first.
claim never uses files except [files.read, save_map]

const svg_tag = "<svg"

type Files = List<cli.File> where it.size > 0
type StepMeters = Meters where 0 < it.units <= max_millimeters, "must be from 0.001 to 500"

// Finds the seats that lose the dancing or see into the wings, and adjusts the side curtains.
data Options {
  files: Files,  // CSV files with rows for acts, seats, points, lamps, panels and curtains
  map: cli.File?,  // draw the seating map in this SVG file
  act: Text?,  // report and draw just this act, with the evening's curtains
  even: Bool,  // make each pair of legs mirror each other, where that's safe
  keep_curtains: Bool,  // leave the curtains where they hang
  step: StepMeters = 0.05,  // the distance between the curtain positions to try
  plain: Bool,  // count the seats one line at a time, to check the fast way
}

Options is cli.Cli {
  files as "FILE", map as "--map FILE", act as "--act NAME", step as "--step METERS"
}

// The ways that a run can fail. Each one holds the message for the user.
type Failure = bad_input(Text) | bad_option(Text) | read_failed(Text) | write_failed(Text)

fn read_ballet(files: [cli.File]) -> Ballet {
  claim if succeeds {
    not has_doubt(result.whole) and every act in result.acts { not has_doubt(act) }
  }

  var rows = Reader.new()
  for file in files {
    text = io.read_text(file.path()) catch e { fail Failure.read_failed("{e}") }
    rows.add_file(text) catch e { fail Failure.bad_input("{file}:{e.line}: {e.message}") }
  }

  rows.finish() catch e { fail Failure.bad_input(e.message) }
}

fn find_act(ballet: Ballet, name: Str) -> Size {
  ballet.names.find(name) else fail Failure.bad_option("the files have no act named \"{name}\"")
}

fn refuse_overwriting(map: cli.File, inputs: [cli.File]) {
  for input in inputs {
    is_input = io.is_same_file(map.path(), input.path()) catch e {
      fail Failure.write_failed("{e}")
    }

    if is_input { fail Failure.bad_option("the map would overwrite {input}") }
  }

  refuse_unless_replaceable(map)
}

// An ordinary file has to be empty or begin as a map does. Opening anything else could disturb it.
fn refuse_unless_replaceable(map: cli.File) {
  found = io.stat(map.path()) catch e { fail Failure.write_failed("{e}") }
  if not (found is some(file) and file.kind == :file and file.size > 0) { return }

  start = io.open(map.path()).read_exact(0, svg_tag.size) catch e {
    fail Failure.read_failed("{e}")
  }

  if start != svg_tag.bytes {
    fail Failure.bad_option("the map would overwrite {map}, which doesn't begin with {svg_tag}")
  }
}

fn summary(ballet: Ballet, found: Assessment) -> Text {
  before = found.before else return report.counts(ballet.names, [("As hung", found.evening.tally)])
  report.counts(ballet.names, [("As hung", before), ("Adjusted", found.evening.tally)])
    + report.moves(ballet.whole.curtains, found.curtains)
}

fn save_map(drawing: Drawing, map: cli.File) {
  claim before file_changes.save_by_writer(_, _, _) { refuse_unless_replaceable(map) returned _ }
  claim before io.save(_, _, _) { refuse_unless_replaceable(map) returned _ }

  // The search may have taken long enough for someone to save a file there.
  refuse_unless_replaceable(map)

  path = map.path()
  file_changes.save_by_writer(
    path,
    (edit file) => drawing.write(page => file.add(page)),
  ) catch io.Error { reason: :invalid, .. } {
    // A device, such as /dev/null, can only be given the whole map at once.
    var whole = List<u8>()
    drawing.write(page => whole.extend(page))
    io.save(path, whole)
  }
}

// Returns true if starting the other cores would take longer than the work that they'd save.
fn is_small(ballet: Ballet) -> Bool {
  lines = ballet.acts.sum(act => act.seats.size * (act.points.size + act.lamps.size))
  lines < 10_000 and ballet.whole.fixtures.size + ballet.whole.curtains.size < 50
}

fn run(options: Options) {
  ballet = read_ballet(options.files)
  only = options.act.map(name => find_act(ballet, name))
  if options.map is some(map) { refuse_overwriting(map, options.files) }

  if is_small(ballet) { cores.at_most(1) }

  step: Step? = if options.keep_curtains { none } else { options.step.units }
  found = if options.plain {
    plain_assess(ballet, step, options.even)
  } else {
    assess(ballet, step, options.even)
  }

  act = only else return present(ballet, found, options.map)
  (alone, own) = found.only(ballet, act)
  present(alone, own, options.map)
}

fn present(ballet: Ballet, found: Assessment, map: cli.File?) {
  proved require found.is_of(ballet)

  notes = report.explain(ballet, found.evening)
  if map is some(file) {
    save_map(Drawing(ballet, found.curtains, found.evening, notes), file) catch io.Error(e) {
      fail Failure.write_failed("{e}")
    }
  }

  // `add` can't be called while another core fills a page, but Stdout.write can.
  top = summary(ballet, found)
  io.with_stdout(_ => report.write(top, ballet, notes, page => Stdout.write(page))) catch e {
    fail Failure.write_failed("the output is incomplete: {e.text()}")
  }
}

fn report_error(exit_code: u8, message: Str) -> u8 {
  io.report(exit_code, "sightlines: {system.unquoted_line(message)}")
}

fn main() -> u8 {
  options = cli.read<Options>("sightlines") catch e { return cli.report(e) }
  run(options) catch failure {
    return match failure {
      :bad_input(message) => report_error(1, message)
      :bad_option(message) | :read_failed(message) => report_error(2, message)
      :write_failed(message) => report_error(3, message)
    }
  }

  0
}
