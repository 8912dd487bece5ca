// Mistakes in the files and in the options, with their messages and exit codes.
import server/scenarios { CommandResult, run_command }
import /src/main { with_files }
import ./halls { dancers, middle_seat, theater }

test "each failure has its message and exit code" with scenarios {
  with_files([("theater", theater), ("ballet", dancers), ("bad", "\nlamp,x")], () => {
    expect run_command("theater bad")
      == CommandResult { exit_code: 1, stderr: "sightlines: bad:2: a lamp needs NAME,X,Y,Z\n" }
    expect run_command("theater")
      == CommandResult { exit_code: 1, stderr: "sightlines: the files have no point\n" }
    expect run_command("x")
      == CommandResult { exit_code: 2, stderr: "sightlines: \"x\": no such file or folder\n" }
    expect run_command("theater ballet --step {each("0", "-1", "0.0001", "501")}").exit_code == 2
    expect run_command("").exit_code == 2
    expect run_command("--help").stdout.contains("usage")
  })
}

test "a flat whose corners are given in order around it is refused" with scenarios {
  rows = "{middle_seat}point,lift,0,5,1\n"
  stderr = "sightlines: hall:3: these corners make a right angle at the second. "
    + "Put that corner first\n"
  in_order = "{rows}panel,flat,-2,3,0,-2,3,4,2,3,4"
  mended = "{rows}panel,flat,-2,3,4,-2,3,0,2,3,4"
  with_files([("hall", in_order), ("mended", mended)], () => {
    expect run_command("hall") == CommandResult { exit_code: 1, stderr }
    expect run_command("mended").stdout.contains("Hidden by flat: lift")
  })
}
