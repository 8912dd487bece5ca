// `--map`, and which files the map may replace.
import file_details
import server/scenarios { CommandResult, read_file, read_file_bytes, run_command, write_file }
import /src/main { with_files }
import ./halls { dancers, great_lift, middle_seat, small_theater, three_seats }

test "the map is of the adjusted theater, and leaves the report as it is" with scenarios {
  with_files(small_theater, () => {
    expect run_command("theater ballet --map map.svg") == run_command("theater ballet")
    map = read_file("map.svg") else panic("it was saved")
    expect map.contains("Clear: 3") and map.contains("leg: slide 0.5 m left")
  })
}

test "the map never overwrites an input, and one that can't be saved is an error" with scenarios {
  with_files(small_theater, () => {
    expect run_command("theater ballet --map ./ballet")
      == CommandResult { exit_code: 2, stderr: "sightlines: the map would overwrite ballet\n" }
    expect read_file("ballet") == dancers
    expect run_command("theater ballet --map missing/map.svg").exit_code == 3
  })
}

test "the map doesn't overwrite an input that's empty" with scenarios {
  stderr = "sightlines: the map would overwrite spare\n"
  with_files([("hall", "{middle_seat}point,lift,0,5,2.9\n"), ("spare", "")], () => {
    expect run_command("hall spare --map spare") == CommandResult { exit_code: 2, stderr }
    expect read_file("spare") == ""
  })
}

test "scenery that's taken for the map is left as it is, and an old map is replaced"
    with scenarios {
  scenery = "panel,tree,-1,1,0,1,1,6\n"
  files: List<(Str, [u8])> = [
    ("scenery.csv", scenery),
    ("hall.csv", three_seats + great_lift),
    ("old.svg", "<svg xmlns=\"http://www.w3.org/2000/svg\"></svg>\n"),
  ]
  stderr = "sightlines: the map would overwrite scenery.csv, which doesn't begin with <svg\n"
  stdout = """
    Seats                        As hung
    Clear                              2
    Lose some dancing                  1
    See a lamp                         0
    Lose dancing and see a lamp        0

    1. Stalls A2
       Hidden by tree: the great lift

    """
  with_files(files, () => {
    expect run_command("--map scenery.csv hall.csv") == CommandResult { exit_code: 2, stderr }
    expect read_file("scenery.csv") == scenery
    expect run_command("--map old.svg scenery.csv hall.csv") == CommandResult { stdout }
    expect read_file("old.svg") is some(map) and map.contains("Clear: 2")
  })
}

// How a file may begin. Anything may follow.
table Opening     | text: Str {
  nothing         | ""
  svg             | "<svg"
  part_of_svg     | "<sv"
  capitals        | "<SVG"
  blank           | " <svg"
  byte_order_mark | "\u{feff}<svg"
  xml             | "<?xml version=\"1.0\"?><svg"
}

test "the map replaces a file just when that's empty or begins with <svg, even through a link" (
  opening: Opening,
  rest: List<u8>,
) with scenarios {
  held = concat([opening.text, each(rest, [])])
  name = each("file", "link")
  with_files(small_theater, () => {
    write_file("file", held)
    file_details.make_symlink("file", "link")
    ran = run_command("theater ballet --map {name}")
    if held.is_empty() or held.starts_with("<svg") {
      expect ran == run_command("theater ballet --map new.svg")
      expect read_file("file") is some(map) and read_file("new.svg") == map
    } else {
      expect ran.exit_code == 2 and ran.stdout == "" and ran.stderr.contains(name)
      expect read_file_bytes("file") == held
    }
  })
}

test "a map can be drawn over the last one" with scenarios {
  with_files(small_theater, () => {
    for _ in 0..2 {
      expect run_command("theater ballet --map map.svg").exit_code == 0
    }
  })
}

test "a file that can't be read isn't replaced, unless it's empty" with scenarios {
  (held, exit_code) = each(("<svg", 2), ("", 0))
  with_files(small_theater, () => {
    write_file("map.svg", held)
    file_details.chmod("map.svg", 0o200)
    expect run_command("theater ballet --map map.svg").exit_code == exit_code
  })
}
