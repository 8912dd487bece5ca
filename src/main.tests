// These tests run the real main on a simulated machine.
import server/scenarios { CommandResult, read_file, run_command, start_command }

// The front row's eyes are below the stage. The leg is halfway from row B to the lamp, so it hides
// the lamp from B2 once its edge is at x = 4. To hide it from A2, it would have to show it to the
// Circle.
const theater = """
  seat,Stalls,A1,2,-2,-0.1
  seat,Stalls,A2,-2,-2,-0.1
  seat,Stalls,B1,2,-6,1
  seat,Stalls,B2,-2,-6,1
  seat,Circle,A1,4,-6,5
  panel,stage lip,-9,0,-1,9,0,0
  lamp,boom,10,10,2
  curtain,leg,4.5,2,0,8.5,2,8,2,12
  """

const ballet = """
  point,pointe shoes,0,5,0.05
  point,lift,0,5,2.5
  """

fn with_tool(scene: fn()) {
  files: List<(Str, [u8])> = [("theater", theater), ("ballet", ballet), ("bad", "\nlamp,x")]
  scenarios.run(main, autostart: false, files: files, scene)
}

test "the report counts the seats, and explains each restricted one" with scenarios {
  expected = """
    Seats                        As hung
    Clear                              2
    Lose some dancing                  1
    See a lamp                         1
    Lose dancing and see a lamp        1

    1. Stalls A1
       Hidden by stage lip: pointe shoes

    2. Stalls A2
       Hidden by stage lip: pointe shoes
       Lamps in sight: boom

    3. Stalls B2
       Lamps in sight: boom

    """
  with_tool(() => {
    expect run_command("theater ballet --keep-curtains") == CommandResult { stdout: expected }
    expect run_command("theater ballet --keep-curtains --plain")
      == CommandResult { stdout: expected }
  })
}

test "the leg is moved to hide the lamp, and the report is of the adjusted theater" with scenarios {
  expected = """
    Seats                        As hung  Adjusted
    Clear                              2         3
    Lose some dancing                  1         1
    See a lamp                         1         0
    Lose dancing and see a lamp        1         1

    Curtains, as the audience sees them:
       leg: slide 0.5 m left, to hang from x = 4 to 8

    1. Stalls A1
       Hidden by stage lip: pointe shoes

    2. Stalls A2
       Hidden by stage lip: pointe shoes
       Lamps in sight: boom

    """
  with_tool(() => {
    expect run_command("theater ballet") == CommandResult { stdout: expected }
    expect run_command("theater ballet --step 0.3").stdout.contains("slide 0.6 m left")
  })
}

test "the map is of the adjusted theater, and leaves the report as it is" with scenarios {
  with_tool(() => {
    expect run_command("theater ballet --map map.svg") == run_command("theater ballet")
    map = read_file("map.svg") else panic("it was saved")
    expect map.contains("Clear: 3") and map.contains("leg: slide 0.5 m left")
  })
}

test "the map never overwrites an input, and one that can't be saved is an error" with scenarios {
  with_tool(() => {
    expect run_command("theater ballet --map ./ballet")
      == CommandResult { exit_code: 2, stderr: "sightlines: the map would overwrite ballet\n" }
    expect read_file("ballet") == ballet
    expect run_command("theater ballet --map missing/map.svg").exit_code == 3
  })
}

test "each failure has its message and exit code" with scenarios {
  with_tool(() => {
    expect run_command("theater bad")
      == CommandResult { exit_code: 1, stderr: "sightlines: bad:2: a lamp needs NAME,X,Y,Z\n" }
    expect run_command("theater")
      == CommandResult { exit_code: 1, stderr: "sightlines: the files have no point\n" }
    expect run_command("x")
      == CommandResult { exit_code: 2, stderr: "sightlines: \"x\": no such file or folder\n" }
    expect run_command("theater ballet --step {each("0", "-1", "0.0001", "501")}").exit_code == 2
    expect run_command("").exit_code == 2
    expect run_command("--help").stdout.contains("usage")
  })
}

test "a reader that goes away ends the tool with 141" with scenarios {
  with_tool(() => {
    process = start_command("theater ballet")
    process.close_output()
    expect process.wait_for_exit(1m) == 141
  })
}

const swan_lake: [u8] = embed "../examples/swan-lake.csv"
const opera_house: [u8] = embed "../examples/opera-house.csv"
const town_hall: [u8] = embed "../examples/town-hall.csv"

test "one ballet gets different curtains in each of the example theaters" with scenarios {
  files = [("ballet", swan_lake), ("opera", opera_house), ("hall", town_hall)]
  scenarios.run(main, autostart: false, files: files, () => {
    opera = run_command("ballet opera").stdout
    expect opera.contains("Clear                              0       354")
    expect opera.contains("left leg 1: slide 2.3 m right")

    // These legs start in front of the dancers, so they have to open.
    hall = run_command("ballet hall").stdout
    expect hall.contains("Lose some dancing                 22         0")
    expect hall.contains("left leg 1: slide 0.55 m left")
  })
}
