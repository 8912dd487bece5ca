// These tests run the real main on a simulated machine.
import server/scenarios { CommandResult, read_file, run_command, start_command }
import ./command/halls {
  dancers, great_lift, middle_seat, side_wall, small_theater, theater, three_seats,
}

// Takes a test's steps on a machine that has these files, each with its name and its contents.
pub fn with_files(files: [(Str, [u8])], steps: fn()) {
  scenarios.run(main, autostart: false, files: files, steps)
}

test "the report counts the seats, and explains each restricted one" with scenarios {
  stdout = """
    Seats                        As hung
    Clear                              2
    Lose some dancing                  1
    See a lamp                         1
    Lose dancing and see a lamp        1

    1. Stalls A1
       Hidden by stage lip: pointe shoes

    2. Stalls A2
       Hidden by stage lip: pointe shoes
       Lamps in sight: boom

    3. Stalls B2
       Lamps in sight: boom

    """
  with_files(small_theater, () => {
    expect run_command("theater ballet --keep-curtains") == CommandResult { stdout }
    expect run_command("theater ballet --keep-curtains --plain") == CommandResult { stdout }
  })
}

test "the leg is moved to hide the lamp, and the report is of the adjusted theater" with scenarios {
  stdout = """
    Seats                        As hung  Adjusted
    Clear                              2         3
    Lose some dancing                  1         1
    See a lamp                         1         0
    Lose dancing and see a lamp        1         1

    Curtains, as the audience sees them:
       leg: slide 0.5 m left, to hang from x = 4 to 8

    1. Stalls A1
       Hidden by stage lip: pointe shoes

    2. Stalls A2
       Hidden by stage lip: pointe shoes
       Lamps in sight: boom

    """
  with_files(small_theater, () => {
    expect run_command("theater ballet") == CommandResult { stdout }
    expect run_command("theater ballet --step 0.3").stdout.contains("slide 0.6 m left")
  })
}

test "each failure has its message and exit code" with scenarios {
  with_files([("theater", theater), ("ballet", dancers), ("bad", "\nlamp,x")], () => {
    expect run_command("theater bad")
      == CommandResult { exit_code: 1, stderr: "sightlines: bad:2: a lamp needs NAME,X,Y,Z\n" }
    expect run_command("theater")
      == CommandResult { exit_code: 1, stderr: "sightlines: the files have no point\n" }
    expect run_command("x")
      == CommandResult { exit_code: 2, stderr: "sightlines: \"x\": no such file or folder\n" }
    expect run_command("theater ballet --step {each("0", "-1", "0.0001", "501")}").exit_code == 2
    expect run_command("").exit_code == 2
    expect run_command("--help").stdout.contains("usage")
  })
}

test "a reader that goes away ends the tool with 141" with scenarios {
  with_files(small_theater, () => {
    process = start_command("theater ballet")
    process.close_output()
    expect process.wait_for_exit(1m) == 141
  })
}

const swan_lake: [u8] = embed "../examples/swan-lake.csv"
const opera_house: [u8] = embed "../examples/opera-house.csv"
const town_hall: [u8] = embed "../examples/town-hall.csv"

test "one ballet gets different curtains in each of the example theaters" with scenarios {
  with_files([("ballet", swan_lake), ("opera", opera_house), ("hall", town_hall)], () => {
    opera = run_command("ballet opera").stdout
    expect opera.contains("Clear                              0       354")
    expect opera.contains("left leg 1: slide 2.3 m right")

    // These legs start in front of the dancers, so they have to open.
    hall = run_command("ballet hall").stdout
    expect hall.contains("Lose some dancing                 22         0")
    expect hall.contains("left leg 1: slide 0.55 m left")
  })
}

const swan_lake_in_acts: [u8] = embed "../examples/swan-lake-in-acts.csv"

test "the example in acts gets one setting for the evening" with scenarios {
  with_files([("ballet", swan_lake_in_acts), ("opera", opera_house)], () => {
    evening = run_command("ballet opera --map map.svg").stdout
    expect evening.contains("Clear                              0       349")
    expect evening.contains("Lake                     0       354")

    map = read_file("map.svg") else panic("it was saved")
    expect map.contains(">Clear: 349<") and map.contains(">Lake: 354<")
    expect map.contains("<title>backcloth (Lake, Storm)</title>")
    expect run_command("ballet opera --act Lake").stdout
      .contains("Clear                              0       354")
  })
}

test "a leg in the opera house stops at a gate" with scenarios {
  gate = "panel,gate,-6.5,1.5,0,-6.5,2.5,2"
  with_files([("ballet", swan_lake), ("opera", opera_house), ("gate", gate)], () => {
    opera = run_command("ballet opera gate").stdout
    expect opera.contains("left leg 1: slide 1 m right")
    expect opera.contains("Clear                              0       335")
  })
}

const lift_and_entrance: Text = "{great_lift}point,the entrance,8,4,1.4\n"
const two_legs = """
  curtain,left leg,-7,2,0,-10,2,8,-3,-12
  curtain,right leg,7,2,0,10,2,8,3,12
  """

const hall_with_booms: Text =
  "{three_seats}lamp,left boom,-8,5,2\nlamp,right boom,7,5,2\n{two_legs}"

const garden_and_storm = """
  point,the great lift,0,5,2.9
  act,Garden
  point,the toast,3,6,1.5
  act,Storm
  lamp,lightning,-7,5,4
  """

test "a pair is evened the way that leaves more seats clear" with scenarios {
  stdout = """
    Seats                        As hung  Adjusted
    Clear                              0         3
    Lose some dancing                  0         0
    See a lamp                         3         0
    Lose dancing and see a lamp        0         0

    Curtains, as the audience sees them:
       left leg: slide 2.55 m right, to hang from x = -7.45 to -4.45
       right leg: slide 2.55 m left, to hang from x = 4.45 to 7.45

    """
  with_files([("ballet", great_lift), ("hall", hall_with_booms)], () => {
    expect run_command("ballet hall --even {each("", "--plain")}") == CommandResult { stdout }
  })
}

test "a leg opens with its partner, rather than have that one hide the dancing" with scenarios {
  stage = """
    lamp,left boom,-7,5,2
    curtain,left leg,-4,2,0,-8,2,8,-3,-12
    curtain,right leg,4,2,0,8,2,8,3,12
    """
  stdout = """
    Seats                        As hung  Adjusted
    Clear                              0         0
    Lose some dancing                  3         0
    See a lamp                         0         3
    Lose dancing and see a lamp        0         0

    Curtains, as the audience sees them:
       left leg: slide 3.35 m left, to hang from x = -11.35 to -7.35
       right leg: slide 3.35 m right, to hang from x = 7.35 to 11.35

    1. Stalls A1, A2, A3
       Lamps in sight: left boom

    """
  with_files([("ballet", lift_and_entrance), ("hall", three_seats + stage)], () => {
    expect run_command("ballet hall --even {each("", "--plain")}") == CommandResult { stdout }
  })
}

test "a pair that the search leaves even stays there" with scenarios {
  stage = """
    lamp,left boom,-7,4,2
    curtain,left leg,-5,2,0,-7,2,8,-4,-10
    curtain,right leg,5,2,0,7,2,8,4,10
    """
  stdout = """
    Seats                        As hung  Adjusted
    Clear                              1         1
    Lose some dancing                  2         2
    See a lamp                         0         0
    Lose dancing and see a lamp        0         0

    Curtains, as the audience sees them:
       left leg: leave it, from x = -7 to -5
       right leg: leave it, from x = 5 to 7

    1. Stalls A1, A2
       Hidden by right leg: the entrance

    """
  with_files([("ballet", lift_and_entrance), ("hall", three_seats + stage)], () => {
    expect run_command("ballet hall --even {each("", "--plain")}") == CommandResult { stdout }
  })
}

test "an angled pair is evened, and curtains of different heights aren't a pair" with scenarios {
  stage = """
    lamp,right boom,7,5,2
    lamp,left boom,-7,9,2
    curtain,right leg,7,2,0,10,2.5,8,3,12
    curtain,left leg,-10,2.5,0,-7,2,8,-3,-12
    curtain,left tab,-7,7,0,-10,7,8,-3,-12
    curtain,right tab,7,7,0,10,7,7.5,3,12
    """
  stdout = """
    Seats                        As hung  Adjusted
    Clear                              0         3
    Lose some dancing                  0         0
    See a lamp                         3         0
    Lose dancing and see a lamp        0         0

    Curtains, as the audience sees them:
       right leg: slide 2.55 m left, to hang from x = 4.45 to 7.45
       left leg: slide 2.55 m right, to hang from x = -7.45 to -4.45
       left tab: slide 1.3 m right, to hang from x = -8.7 to -5.7
       right tab: leave it, from x = 7 to 10

    """
  with_files([("ballet", great_lift), ("hall", three_seats + stage)], () => {
    expect run_command("ballet hall --even {each("", "--plain")}") == CommandResult { stdout }
  })
}

test "a mirrored place needn't be a whole step away" with scenarios {
  stage = """
    lamp,right boom,7,5,2
    curtain,left leg,-7,2,0,-10,2,8,-3,-12
    curtain,right leg,7,2,0,10,2,8,5.37,12
    """
  stdout = """
    Seats                        As hung  Adjusted
    Clear                              0         2
    Lose some dancing                  0         0
    See a lamp                         3         1
    Lose dancing and see a lamp        0         0

    Curtains, as the audience sees them:
       left leg: slide 1.63 m right, to hang from x = -8.37 to -5.37
       right leg: slide 1.63 m left, to hang from x = 5.37 to 8.37

    1. Stalls A1
       Lamps in sight: right boom

    """
  with_files([("ballet", great_lift), ("hall", three_seats + stage)], () => {
    expect run_command("ballet hall --even --step 0.5 {each("", "--plain")}")
      == CommandResult { stdout }
  })
}

test "a pair is evened for the whole evening" with scenarios {
  stdout = """
    Seats                        As hung  Adjusted
    Clear                              0         3
    Lose some dancing                  0         0
    See a lamp                         3         0
    Lose dancing and see a lamp        0         0

    Clear in each act  As hung  Adjusted
    Garden                   3         3
    Storm                    0         3

    Curtains, as the audience sees them:
       left leg: slide 2.55 m right, to hang from x = -7.45 to -4.45
       right leg: slide 2.55 m left, to hang from x = 4.45 to 7.45

    """
  with_files([("ballet", garden_and_storm), ("hall", three_seats + two_legs)], () => {
    expect run_command("ballet hall --even {each("", "--plain")}") == CommandResult { stdout }
  })
}

test "one act's report has the evening's evened pairs" with scenarios {
  stdout = """
    Seats                        As hung  Adjusted
    Clear                              3         3
    Lose some dancing                  0         0
    See a lamp                         0         0
    Lose dancing and see a lamp        0         0

    Curtains, as the audience sees them:
       left leg: slide 2.55 m right, to hang from x = -7.45 to -4.45
       right leg: slide 2.55 m left, to hang from x = 4.45 to 7.45

    """
  with_files([("ballet", garden_and_storm), ("hall", three_seats + two_legs)], () => {
    expect run_command("ballet hall --even --act Garden {each("", "--plain")}")
      == CommandResult { stdout }
  })
}

test "curtains that are kept aren't evened" with scenarios {
  stdout = """
    Seats                        As hung
    Clear                              0
    Lose some dancing                  0
    See a lamp                         3
    Lose dancing and see a lamp        0

    1. Stalls A1
       Lamps in sight: right boom

    2. Stalls A2, A3
       Lamps in sight: left boom, right boom

    """
  with_files([("ballet", great_lift), ("hall", hall_with_booms)], () => {
    expect run_command("ballet hall --even --keep-curtains {each("", "--plain")}")
      == CommandResult { stdout }
  })
}

test "with no pairs, evening up changes nothing" with scenarios {
  with_files(small_theater, () => {
    expect run_command("theater ballet --even --map even.svg")
      == run_command("theater ballet --map usual.svg")
    expect read_file("even.svg") is some(map) and read_file("usual.svg") == map
  })
}

test "the map has the evened curtains, with their whole slides" with scenarios {
  with_files([("hall", hall_with_booms), ("ballet", great_lift)], () => {
    expect run_command("hall ballet --even --map map.svg").exit_code == 0
    map = read_file("map.svg") else panic("it was drawn")
    expect map.count("left leg: slide 2.55 m right, to hang from x = -7.45 to -4.45") == 2
    expect map.count("right leg: slide 2.55 m left, to hang from x = 4.45 to 7.45") == 2
  })
}

test "a leg isn't evened through one act's wall that it overlaps" with scenarios {
  rows = """
    point,entrance,-7,4,1.4
    curtain,left,-4,2,0,-8,2,8,-4,-12
    curtain,right,4,2,0,8,2,8,4,12
    act,Garden
    act,Lake

    """
  with_files([("open", middle_seat + rows), ("walled", middle_seat + rows + side_wall)], () => {
    expect run_command("open --even").stdout.contains("right: slide 1.85 m right")
    expect run_command("walled --even").stdout.contains("right: leave it")
  })
}

test "a leg isn't evened onto one act's foot at the height of its hem" with scenarios {
  rows = """
    point,the great lift,0,5,2.9
    act,Garden
    point,the toast,3,6,1.5
    act,Lake
    point,the waiting swan,-6,2,0
    """
  stage = "lamp,right boom,7,5,2\npanel,floor,-12,0,0,12,0,0,-12,10,0\n{two_legs}"
  stdout = """
    Seats                        As hung  Adjusted
    Clear                              0         0
    Lose some dancing                  0         0
    See a lamp                         3         3
    Lose dancing and see a lamp        0         0

    Clear in each act  As hung  Adjusted
    Garden                   0         0
    Lake                     0         0

    Curtains, as the audience sees them:
       left leg: leave it, from x = -10 to -7
       right leg: leave it, from x = 7 to 10

    1. Stalls A1, A2, A3
       Lamps in sight: right boom

    """
  with_files([("ballet", rows), ("hall", three_seats + stage)], () => {
    expect run_command("ballet hall --even") == CommandResult { stdout }
  })
}

test "a flat whose corners are given in order around it is refused" with scenarios {
  rows = "{middle_seat}point,lift,0,5,1\n"
  stderr = "sightlines: hall:3: these corners make a right angle at the second. "
    + "Put that corner first\n"
  in_order = "{rows}panel,flat,-2,3,0,-2,3,4,2,3,4"
  mended = "{rows}panel,flat,-2,3,4,-2,3,0,2,3,4"
  with_files([("hall", in_order), ("mended", mended)], () => {
    expect run_command("hall") == CommandResult { exit_code: 1, stderr }
    expect run_command("mended").stdout.contains("Hidden by flat: lift")
  })
}
