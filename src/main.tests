// These tests run the real main on a simulated machine. Those here are of the usual report, and
// command/ has a file for each other topic.
import server/scenarios { CommandResult, run_command, start_command }
import ./command/halls { small_theater }

// Takes a test's steps on a machine that has these files, each with its name and its contents.
pub fn with_files(files: [(Str, [u8])], steps: fn()) {
  scenarios.run(main, autostart: false, files: files, steps)
}

test "the report counts the seats, and explains each restricted one" with scenarios {
  stdout = """
    Seats                        As hung
    Clear                              2
    Lose some dancing                  1
    See a lamp                         1
    Lose dancing and see a lamp        1

    1. Stalls A1
       Hidden by stage lip: pointe shoes

    2. Stalls A2
       Hidden by stage lip: pointe shoes
       Lamps in sight: boom

    3. Stalls B2
       Lamps in sight: boom

    """
  with_files(small_theater, () => {
    expect run_command("theater ballet --keep-curtains") == CommandResult { stdout }
    expect run_command("theater ballet --keep-curtains --plain") == CommandResult { stdout }
  })
}

test "the leg is moved to hide the lamp, and the report is of the adjusted theater" with scenarios {
  stdout = """
    Seats                        As hung  Adjusted
    Clear                              2         3
    Lose some dancing                  1         1
    See a lamp                         1         0
    Lose dancing and see a lamp        1         1

    Curtains, as the audience sees them:
       leg: slide 0.5 m left, to hang from x = 4 to 8

    1. Stalls A1
       Hidden by stage lip: pointe shoes

    2. Stalls A2
       Hidden by stage lip: pointe shoes
       Lamps in sight: boom

    """
  with_files(small_theater, () => {
    expect run_command("theater ballet") == CommandResult { stdout }
    expect run_command("theater ballet --step 0.3").stdout.contains("slide 0.6 m left")
  })
}

test "files that a spreadsheet exported give the usual report" with scenarios {
  rows = "\u{feff}# Town hall,,,,,,,\r\nSeat, Stalls , A1 ,0,-8,1,,\r\n"
    + "seat,Stalls,A2,4.000,-8,1,,\r\n,,,,,,,\r\npoint,\"Odette, en pointe\",0,4,0.050,,,\r\n"
    + "panel,reeds,-0.5,2,0,0.5,2,0.6\r\n"
  stdout = """
    Seats                        As hung
    Clear                              1
    Lose some dancing                  1
    See a lamp                         0
    Lose dancing and see a lamp        0

    1. Stalls A1
       Hidden by reeds: Odette, en pointe

    """
  with_files([("hall", rows)], () => { expect run_command("hall") == CommandResult { stdout } })
}

test "a rim hides a point, and the first fixed panel in the way is named before any curtain"
    with scenarios {
  rows = """
    seat,Stalls,A1,0,-8,1
    point,on the rim,2,8,1
    point,just past it,2.002,8,1
    point,behind all three,-1,8,1
    curtain,tab,-2,-1,0,0,-1,8,-2,0
    panel,far flat,-2,4,0,0,4,3
    panel,near flat,-2,0,0,1,0,3
    """
  stdout = """
    Seats                        As hung
    Clear                              0
    Lose some dancing                  1
    See a lamp                         0
    Lose dancing and see a lamp        0

    1. Stalls A1
       Hidden by near flat: on the rim
       Hidden by far flat: behind all three

    """
  with_files([("hall", rows)], () => {
    expect run_command("hall --keep-curtains") == CommandResult { stdout }
  })
}

test "a reader that goes away ends the tool with 141" with scenarios {
  with_files(small_theater, () => {
    process = start_command("theater ballet")
    process.close_output()
    expect process.wait_for_exit(1m) == 141
  })
}
