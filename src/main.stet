// sightlines FILE...
//
// Reads a theater and a ballet, and suggests where to hang the side curtains, and reports what each
// seat then loses.
import cli
import cores
import io
import system
import ./assessment { Assessment, Request, assess, plain_assess }
import ./ballet { Ballet }
import ./failure { Failure }
import ./geometry { max_millimeters }
import ./map_file
import ./meters { Meters }
import ./reader { BadRow, BadScene, Reader }
import ./report
import ./seat_map { Drawing }
import ./sides { has_doubt }

// Rule 8 of NOTES.md: neither the report nor the map is made of a scene that has to be refused.
claim before report.write(_, ballet, _, _) { not has_doubt(ballet.whole) }
claim before Drawing.new(ballet, _, _, _) { not has_doubt(ballet.whole) }

// With `--act` those are given just one act, but all of the files have been checked by then.
claim before present(_, _, _) {
  any read_ballet(_) returned given { not has_doubt(given.whole) }
}

// Rule 9: no file is changed but the map's, and that one is looked at first.
claim never uses files except [files.read, map_file.save]

type Files = List<cli.File> where it.size > 0
type StepMeters = Meters where 0 < it.units <= max_millimeters, "must be from 0.001 to 500"

// Finds the seats that lose the dancing or see into the wings, and adjusts the side curtains.
data Options {
  files: Files,  // CSV files with rows for acts, seats, points, lamps, panels and curtains
  map: cli.File?,  // draw the seating map in this SVG file
  act: Text?,  // report and draw just this act, with the evening's curtains
  even: Bool,  // make each pair of legs mirror each other, where that's safe
  keep_curtains: Bool,  // leave the curtains where they hang
  step: StepMeters = 0.05,  // the distance between the curtain positions to try
  plain: Bool,  // count the seats one line at a time, to check the fast way
}

Options is cli.Cli {
  files as "FILE", map as "--map FILE", act as "--act NAME", step as "--step METERS"
}

fn read_ballet(files: [cli.File]) -> Ballet {
  claim if succeeds {
    not has_doubt(result.whole) and every act in result.acts { not has_doubt(act) }
  }

  var rows = Reader.new()
  for file in files {
    text = io.read_text(file.path()) catch e { fail Failure.read_failed("{e}") }
    rows.add_file(text) catch e { fail Failure.bad_input("{file}:{e.line}: {e.message}") }
  }

  rows.finish() catch e { fail Failure.bad_input(e.message) }
}

fn find_act(ballet: Ballet, name: Str) -> Size {
  ballet.names.find(name) else fail Failure.bad_option("the files have no act named \"{name}\"")
}

// Returns true if starting the other cores would take longer than the work that they'd save.
fn is_small(ballet: Ballet) -> Bool {
  lines = ballet.acts.sum(act => act.seats.size * (act.points.size + act.lamps.size))
  lines < 10_000 and ballet.whole.fixtures.size + ballet.whole.curtains.size < 50
}

fn run(options: Options) {
  ballet = read_ballet(options.files)
  only = options.act.map(name => find_act(ballet, name))
  if options.map is some(map) { map_file.check(map, options.files) }

  if is_small(ballet) { cores.at_most(1) }

  request: Request = if options.keep_curtains {
    :keep_curtains
  } else {
    :adjust_curtains(step: options.step.units, is_even: options.even)
  }

  found = if options.plain { plain_assess(ballet, request) } else { assess(ballet, request) }

  act = only else return present(ballet, found, options.map)
  (alone, own) = found.only(ballet, act)
  present(alone, own, options.map)
}

fn present(ballet: Ballet, found: Assessment, map: cli.File?) {
  proved require found.is_of(ballet)

  notes = report.explain(ballet, found.evening)
  if map is some(file) {
    map_file.save(Drawing(ballet, found.curtains, found.evening, notes), file)
  }

  // `add` can't be called while another core fills a page, but Stdout.write can.
  top = report.summary(ballet, found)
  io.with_stdout(_ => report.write(top, ballet, notes, page => Stdout.write(page))) catch e {
    fail Failure.write_failed("the output is incomplete: {e.text()}")
  }
}

fn report_error(exit_code: u8, message: Str) -> u8 {
  io.report(exit_code, "sightlines: {system.unquoted_line(message)}")
}

fn main() -> u8 {
  options = cli.read<Options>("sightlines") catch e { return cli.report(e) }
  run(options) catch failure {
    return match failure {
      :bad_input(message) => report_error(1, message)
      :bad_option(message) | :read_failed(message) => report_error(2, message)
      :write_failed(message) => report_error(3, message)
    }
  }

  0
}
