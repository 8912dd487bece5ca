// Saves the map, without destroying anything that isn't an earlier map.
import cli
import file_changes
import io
import ./failure { Failure }
import ./seat_map { Drawing }

const svg_tag = "<svg"

// Fails if the map may not go in this file, so that the user hears of it before a long search.
pub fn check(map: cli.File, inputs: [cli.File]) {
  for input in inputs {
    is_input = io.is_same_file(map.path(), input.path()) catch e {
      fail Failure.write_failed("{e}")
    }

    if is_input { fail Failure.bad_option("the map would overwrite {input}") }
  }

  refuse_unless_replaceable(map)
}

pub fn save(drawing: Drawing, map: cli.File) {
  claim before file_changes.save_by_writer(_, _, _) { refuse_unless_replaceable(map) returned _ }
  claim before io.save(_, _, _) { refuse_unless_replaceable(map) returned _ }

  // The search may have taken long enough for someone to save a file there.
  refuse_unless_replaceable(map)
  write(drawing, map.path()) catch e { fail Failure.write_failed("{e}") }
}

// An ordinary file has to be empty or begin as a map does. Opening anything else could disturb it.
fn refuse_unless_replaceable(map: cli.File) {
  found = io.stat(map.path()) catch e { fail Failure.write_failed("{e}") }
  if not (found is some(file) and file.kind == :file and file.size > 0) { return }

  start = io.open(map.path()).read_exact(0, svg_tag.size) catch e {
    fail Failure.read_failed("{e}")
  }

  if start != svg_tag.bytes {
    fail Failure.bad_option("the map would overwrite {map}, which doesn't begin with {svg_tag}")
  }
}

fn write(drawing: Drawing, path: Path) {
  file_changes.save_by_writer(
    path,
    (edit file) => drawing.write(page => file.add(page)),
  ) catch io.Error { reason: :invalid, .. } {
    // A device, such as /dev/null, can only be given the whole map at once.
    var whole = List<u8>()
    drawing.write(page => whole.extend(page))
    io.save(path, whole)
  }
}
