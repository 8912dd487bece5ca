// These tests run the real main on a simulated machine. Those here are of the usual report, and
// command/ has a file for each other topic.
import server/scenarios { CommandResult, run_command, start_command }
import ./command/halls { small_theater, theater }

// Takes a test's steps on a machine that has these files, each with its name and its contents.
pub fn with_files(files: [(Str, [u8])], steps: fn()) {
  scenarios.run(main, autostart: false, files: files, steps)
}

test "the report counts the seats, and explains each restricted one" with scenarios {
  stdout = """
    Seats                        As hung
    Clear                              2
    Lose some dancing                  1
    See a lamp                         1
    Lose dancing and see a lamp        1

    1. Stalls A1
       Hidden by stage lip: pointe shoes

    2. Stalls A2
       Hidden by stage lip: pointe shoes
       Lamps in sight: boom

    3. Stalls B2
       Lamps in sight: boom

    """
  with_files(small_theater, () => {
    expect run_command("theater ballet --keep-curtains") == CommandResult { stdout }
    expect run_command("theater ballet --keep-curtains --plain") == CommandResult { stdout }
  })
}

test "the leg is moved to hide the lamp, and the report is of the adjusted theater" with scenarios {
  stdout = """
    Seats                        As hung  Adjusted
    Clear                              2         3
    Lose some dancing                  1         1
    See a lamp                         1         0
    Lose dancing and see a lamp        1         1

    Curtains, as the audience sees them:
       leg: slide 0.5 m left, to hang from x = 4 to 8

    1. Stalls A1
       Hidden by stage lip: pointe shoes

    2. Stalls A2
       Hidden by stage lip: pointe shoes
       Lamps in sight: boom

    """
  with_files(small_theater, () => {
    expect run_command("theater ballet") == CommandResult { stdout }
    expect run_command("theater ballet --step 0.3").stdout.contains("slide 0.6 m left")
  })
}

test "a reader that goes away ends the tool with 141" with scenarios {
  with_files(small_theater, () => {
    process = start_command("theater ballet")
    process.close_output()
    expect process.wait_for_exit(1m) == 141
  })
}
