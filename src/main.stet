// sightlines FILE...
//
// Reads a theater and a ballet, and reports what each seat loses.
import cli
import io
import system
import ./reader { BadRow, Incomplete, Reader }
import ./report
import ./scene { Scene }
import ./survey as fast
import ./views { View }

type Files = List<cli.File> where it.size > 0

// Finds the seats that lose the dancing or see into the wings.
data Options {
  files: Files,  // CSV files with rows for seats, points, lamps, panels and curtains
  plain: Bool,   // count the seats one line at a time, to check the fast way
}

Options is cli.Cli { files as "FILE" }

// The ways that a run can fail. Each one holds the message for the user.
type Failure = bad_input(Text) | read_failed(Text) | write_failed(Text)

fn read_scene(files: [cli.File]) -> Scene {
  var rows = Reader.new()
  for file in files {
    text = io.read_text(file.path()) catch e { fail Failure.read_failed("{e}") }
    rows.add_file(text) catch e { fail Failure.bad_input("{file}:{e.line}: {e.message}") }
  }

  rows.finish() catch e { fail Failure.bad_input(e.message) }
}

fn take_survey(scene: Scene, options: Options) -> List<View> {
  if options.plain { views.plain_survey(scene) } else { fast.survey(scene) }
}

fn run(options: Options) {
  scene = read_scene(options.files)
  survey = take_survey(scene, options)
  output = report.counts([("As hung", survey)]) + report.explanations(scene, survey)
  io.with_stdout(add => add(output)) catch e {
    fail Failure.write_failed("the output is incomplete: {e.text()}")
  }
}

fn report_error(exit_code: u8, message: Str) -> u8 {
  io.report(exit_code, "sightlines: {system.unquoted_line(message)}")
}

fn main() -> u8 {
  options = cli.read<Options>("sightlines") catch e { return cli.report(e) }
  run(options) catch failure {
    return match failure {
      :bad_input(message) => report_error(1, message)
      :read_failed(message) => report_error(2, message)
      :write_failed(message) => report_error(3, message)
    }
  }

  0
}
