// Mistakes in the files and in the options, with their messages and exit codes.
import server/scenarios { CommandResult, run_command }
import /src/main { with_files }
import ./halls { dancers, middle_seat, theater }

test "each failure has its message and exit code" with scenarios {
  with_files([("theater", theater), ("ballet", dancers), ("bad", "\nlamp,x")], () => {
    expect run_command("theater bad")
      == CommandResult { exit_code: 1, stderr: "sightlines: bad:2: a lamp needs NAME,X,Y,Z\n" }
    expect run_command("theater")
      == CommandResult { exit_code: 1, stderr: "sightlines: the files have no point\n" }
    expect run_command("x")
      == CommandResult { exit_code: 2, stderr: "sightlines: \"x\": no such file or folder\n" }
    expect run_command("theater ballet --step {each("0", "-1", "0.0001", "501")}").exit_code == 2
    expect run_command("").exit_code == 2
    expect run_command("--help").stdout.contains("usage")
  })
}

test "a seat under a heading, or a curtain off its track, is refused with its line" with scenarios {
  (rows, message) = each(
    (
      "point,lift,0,5,2.9\nact,Lake\n{middle_seat}",
      "a seat can't be under a heading. End the heading with a row that's just act",
    ),
    (
      "{middle_seat}point,lift,0,5,2.9\ncurtain,leg,6,2,0,9,2,8,4,8.999\n",
      "both edges of a curtain have to be on its track",
    ),
  )

  stderr = "sightlines: hall:3: {message}\n"
  with_files([("hall", rows)], () => {
    expect run_command("hall") == CommandResult { exit_code: 1, stderr }
  })
}

test "a later file whose lines end with CR alone is refused by its own name" with scenarios {
  scenery = "# The scenery\rpanel,wall,-9,0,0,9,0,9\r"
  stderr = "sightlines: scenery:1: a line has to end with LF or CR LF\n"
  with_files([("hall", "{middle_seat}point,lift,0,5,2.9\n"), ("scenery", scenery)], () => {
    expect run_command("hall scenery") == CommandResult { exit_code: 1, stderr }
  })
}

test "a flat whose corners are given in order around it is refused" with scenarios {
  rows = "{middle_seat}point,lift,0,5,1\n"
  stderr = "sightlines: hall:3: these corners make a right angle at the second. "
    + "Put that corner first\n"
  in_order = "{rows}panel,flat,-2,3,0,-2,3,4,2,3,4"
  mended = "{rows}panel,flat,-2,3,4,-2,3,0,2,3,4"
  with_files([("hall", in_order), ("mended", mended)], () => {
    expect run_command("hall") == CommandResult { exit_code: 1, stderr }
    expect run_command("mended").stdout.contains("Hidden by flat: lift")
  })
}
