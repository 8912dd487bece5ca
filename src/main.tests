// These tests run the real main on a simulated machine.
import server/scenarios { CommandResult, read_file, run_command, start_command }
import ./command/halls { dancers, middle_seat, small_theater, theater }

// Takes a test's steps on a machine that has these files, each with its name and its contents.
pub fn with_files(files: [(Str, [u8])], steps: fn()) {
  scenarios.run(main, autostart: false, files: files, steps)
}

test "the report counts the seats, and explains each restricted one" with scenarios {
  stdout = """
    Seats                        As hung
    Clear                              2
    Lose some dancing                  1
    See a lamp                         1
    Lose dancing and see a lamp        1

    1. Stalls A1
       Hidden by stage lip: pointe shoes

    2. Stalls A2
       Hidden by stage lip: pointe shoes
       Lamps in sight: boom

    3. Stalls B2
       Lamps in sight: boom

    """
  with_files(small_theater, () => {
    expect run_command("theater ballet --keep-curtains") == CommandResult { stdout }
    expect run_command("theater ballet --keep-curtains --plain") == CommandResult { stdout }
  })
}

test "the leg is moved to hide the lamp, and the report is of the adjusted theater" with scenarios {
  stdout = """
    Seats                        As hung  Adjusted
    Clear                              2         3
    Lose some dancing                  1         1
    See a lamp                         1         0
    Lose dancing and see a lamp        1         1

    Curtains, as the audience sees them:
       leg: slide 0.5 m left, to hang from x = 4 to 8

    1. Stalls A1
       Hidden by stage lip: pointe shoes

    2. Stalls A2
       Hidden by stage lip: pointe shoes
       Lamps in sight: boom

    """
  with_files(small_theater, () => {
    expect run_command("theater ballet") == CommandResult { stdout }
    expect run_command("theater ballet --step 0.3").stdout.contains("slide 0.6 m left")
  })
}

test "each failure has its message and exit code" with scenarios {
  with_files([("theater", theater), ("ballet", dancers), ("bad", "\nlamp,x")], () => {
    expect run_command("theater bad")
      == CommandResult { exit_code: 1, stderr: "sightlines: bad:2: a lamp needs NAME,X,Y,Z\n" }
    expect run_command("theater")
      == CommandResult { exit_code: 1, stderr: "sightlines: the files have no point\n" }
    expect run_command("x")
      == CommandResult { exit_code: 2, stderr: "sightlines: \"x\": no such file or folder\n" }
    expect run_command("theater ballet --step {each("0", "-1", "0.0001", "501")}").exit_code == 2
    expect run_command("").exit_code == 2
    expect run_command("--help").stdout.contains("usage")
  })
}

test "a reader that goes away ends the tool with 141" with scenarios {
  with_files(small_theater, () => {
    process = start_command("theater ballet")
    process.close_output()
    expect process.wait_for_exit(1m) == 141
  })
}

const swan_lake: [u8] = embed "../examples/swan-lake.csv"
const opera_house: [u8] = embed "../examples/opera-house.csv"
const town_hall: [u8] = embed "../examples/town-hall.csv"

test "one ballet gets different curtains in each of the example theaters" with scenarios {
  with_files([("ballet", swan_lake), ("opera", opera_house), ("hall", town_hall)], () => {
    opera = run_command("ballet opera").stdout
    expect opera.contains("Clear                              0       354")
    expect opera.contains("left leg 1: slide 2.3 m right")

    // These legs start in front of the dancers, so they have to open.
    hall = run_command("ballet hall").stdout
    expect hall.contains("Lose some dancing                 22         0")
    expect hall.contains("left leg 1: slide 0.55 m left")
  })
}

const swan_lake_in_acts: [u8] = embed "../examples/swan-lake-in-acts.csv"

test "the example in acts gets one setting for the evening" with scenarios {
  with_files([("ballet", swan_lake_in_acts), ("opera", opera_house)], () => {
    evening = run_command("ballet opera --map map.svg").stdout
    expect evening.contains("Clear                              0       349")
    expect evening.contains("Lake                     0       354")

    map = read_file("map.svg") else panic("it was saved")
    expect map.contains(">Clear: 349<") and map.contains(">Lake: 354<")
    expect map.contains("<title>backcloth (Lake, Storm)</title>")
    expect run_command("ballet opera --act Lake").stdout
      .contains("Clear                              0       354")
  })
}

test "a leg in the opera house stops at a gate" with scenarios {
  gate = "panel,gate,-6.5,1.5,0,-6.5,2.5,2"
  with_files([("ballet", swan_lake), ("opera", opera_house), ("gate", gate)], () => {
    opera = run_command("ballet opera gate").stdout
    expect opera.contains("left leg 1: slide 1 m right")
    expect opera.contains("Clear                              0       335")
  })
}

test "a flat whose corners are given in order around it is refused" with scenarios {
  rows = "{middle_seat}point,lift,0,5,1\n"
  stderr = "sightlines: hall:3: these corners make a right angle at the second. "
    + "Put that corner first\n"
  in_order = "{rows}panel,flat,-2,3,0,-2,3,4,2,3,4"
  mended = "{rows}panel,flat,-2,3,4,-2,3,0,2,3,4"
  with_files([("hall", in_order), ("mended", mended)], () => {
    expect run_command("hall") == CommandResult { exit_code: 1, stderr }
    expect run_command("mended").stdout.contains("Hidden by flat: lift")
  })
}
