// A ballet in acts, and `--act`.
import server/scenarios { CommandResult, read_file, run_command }
import /src/main { with_files }
import ./halls { middle_seat, three_seats }

const hall_with_leg: Text = "{three_seats}lamp,boom,7,5,2\ncurtain,leg,7,2,0,9,2,8,3,10\n"
const two_acts = "act,Ballroom\npoint,the throne,0,5,1.5\nact,Lake\npoint,the entrance,6,6,1.4\n"

test "each act is judged with its own things, and the notes say which act" with scenarios {
  rows = """
    point,the great lift,0,5,2.9
    act,Garden
    point,the toast,3,6,1.5
    panel,cloth,-9,7,0,9,7,9
    act,Lake,Storm
    point,Rothbart,0,9,5
    panel,willow,-2,2,0,-0.8,2,6
    panel,cloth,-9,10,0,9,10,9
    act,Storm
    lamp,lightning,-6,6,4
    act
    point,the feet,0,2,0.1
    """
  stdout = """
    Seats                        As hung
    Clear                              0
    Lose some dancing                  0
    See a lamp                         1
    Lose dancing and see a lamp        2

    Clear in each act  As hung
    Garden                   2
    Lake                     1
    Storm                    0

    1. Stalls A1
       Lake: Hidden by willow: the great lift, Rothbart
       Storm: Hidden by willow: the great lift, Rothbart
       Storm: Lamps in sight: lightning

    2. Stalls A2
       Storm: Lamps in sight: lightning

    3. Stalls A3
       Hidden by pillar: the feet
       Storm: Lamps in sight: lightning

    """
  hall = "{three_seats}panel,pillar,2.8,-5.5,0,3.2,-5.5,3"
  with_files([("ballet", rows), ("hall", hall)], () => {
    expect run_command("ballet hall {each("", "--plain")}") == CommandResult { stdout }
  })
}

test "a single act has the table of acts, and its name is before no reason" with scenarios {
  rows = "act,Lake\npoint,entrance,3,6,1\npanel,willow,2,4,0,3,4,2\n"
  stdout = """
    Seats                        As hung
    Clear                              1
    Lose some dancing                  1
    See a lamp                         0
    Lose dancing and see a lamp        0

    Clear in each act  As hung
    Lake                     1

    1. Stalls A1
       Hidden by willow: entrance

    """
  with_files([("ballet", rows), ("hall", "{middle_seat}seat,Stalls,A2,6,-8,1\n")], () => {
    expect run_command("ballet hall") == CommandResult { stdout }
  })
}

test "a leg stays open for a dancer in another act" with scenarios {
  stdout = """
    Seats                        As hung  Adjusted
    Clear                              0         1
    Lose some dancing                  0         0
    See a lamp                         3         2
    Lose dancing and see a lamp        0         0

    Clear in each act  As hung  Adjusted
    Ballroom                 0         1
    Lake                     0         1

    Curtains, as the audience sees them:
       leg: slide 0.7 m left, to hang from x = 6.3 to 8.3

    1. Stalls A1, A2
       Lamps in sight: boom

    """
  with_files([("ballet", two_acts), ("hall", hall_with_leg)], () => {
    expect run_command("ballet hall {each("", "--plain")}") == CommandResult { stdout }
  })
}

test "a leg stops at a gate that's only in one act" with scenarios {
  rows = """
    point,the great lift,0,5,2.9
    act,Lake
    panel,reeds,-4,5,0,-3,5,0.7
    act,Garden
    panel,gate,5.2,1,0,5.2,3,1
    """
  stdout = """
    Seats                        As hung  Adjusted
    Clear                              0         2
    Lose some dancing                  0         0
    See a lamp                         3         1
    Lose dancing and see a lamp        0         0

    Clear in each act  As hung  Adjusted
    Lake                     0         2
    Garden                   0         2

    Curtains, as the audience sees them:
       leg: slide 1.65 m left, to hang from x = 5.35 to 7.35

    1. Stalls A1
       Lamps in sight: boom

    """
  with_files([("ballet", rows), ("hall", hall_with_leg)], () => {
    expect run_command("ballet hall {each("", "--plain")}") == CommandResult { stdout }
  })
}

test "a foot may be where another act's floor is" with scenarios {
  rows = """
    act,Lake
    point,the feet,0,4,0
    act,Ballroom
    panel,dance floor,-10,0,0,10,0,0,-10,10,0
    point,the feet,0,4,0.1
    """
  stdout = """
    Seats                        As hung
    Clear                              0
    Lose some dancing                  0
    See a lamp                         3
    Lose dancing and see a lamp        1

    Clear in each act  As hung
    Lake                     0
    Ballroom                 0

    1. Stalls A1, A2, A3
       Lamps in sight: boom

    2. Pit P1
       Lamps in sight: boom
       Ballroom: Hidden by dance floor: the feet

    """
  hall = "{hall_with_leg}seat,Pit,P1,0,-3,-0.2"
  with_files([("ballet", rows), ("hall", hall)], () => {
    expect run_command("ballet hall --keep-curtains") == CommandResult { stdout }
  })
}

test "two points in one act can't share a name" with scenarios {
  rows = "act,Lake,Storm\npoint,Rothbart,0,9,5\nact,Storm\npoint,Rothbart,1,9,5\n"
  stderr = "sightlines: ballet:4: another point is named \"Rothbart\" in the same act\n"
  with_files([("ballet", rows), ("hall", three_seats)], () => {
    expect run_command("ballet hall") == CommandResult { exit_code: 1, stderr }
  })
}

test "one act's report is in the usual form, with the evening's curtains" with scenarios {
  stdout = """
    Seats                        As hung  Adjusted
    Clear                              0         1
    Lose some dancing                  0         0
    See a lamp                         3         2
    Lose dancing and see a lamp        0         0

    Curtains, as the audience sees them:
       leg: slide 0.7 m left, to hang from x = 6.3 to 8.3

    1. Stalls A1, A2
       Lamps in sight: boom

    """
  with_files([("ballet", two_acts), ("hall", hall_with_leg)], () => {
    expect run_command("ballet hall --act Ballroom {each("", "--plain")}")
      == CommandResult { stdout }
  })
}

test "one act's report and map are those of files that have only its things" with scenarios {
  lake = "point,Rothbart,0,9,5\npanel,willow,-2,2,0,-0.8,2,6\nlamp,moon,-6,6,4\n"
  garden = "point,the toast,3,6,1.5\npanel,cloth,-9,7,0,9,7,9\nlamp,lantern,6,6,4\n"
  both = "act,Lake\n{lake}act,Garden\n{garden}"
  files: List<(Str, [u8])> = [
    ("hall", hall_with_leg),
    ("both", both),
    ("Lake", lake),
    ("Garden", garden),
  ]
  act = each("Lake", "Garden")
  with_files(files, () => {
    alone = run_command("hall {act} --keep-curtains --map alone.svg")
    expect alone.exit_code == 0
    expect run_command("hall both --act {act} --keep-curtains --map act.svg") == alone
    expect read_file("act.svg") == read_file("alone.svg")
  })
}

test "the other acts are still checked for one act's report" with scenarios {
  (more, message) = each(
    ("act,Laek\npanel,willow,-2,2,0,-0.8,2,6", "the act \"Laek\" has no point"),
    (
      "act,Storm\npoint,hand,2,2,1\npanel,mast,2,1,0,2,3,6",
      "the point \"hand\" lies on the panel \"mast\", which has seats on both sides. "
        + "Move the point a little off the panel",
    ),
  )

  expected = CommandResult { exit_code: 1, stderr: "sightlines: {message}\n" }
  rows = "act,Lake\npoint,the great lift,0,5,2.9\n{more}"
  with_files([("ballet", rows), ("hall", three_seats)], () => {
    expect run_command("ballet hall {each("--act Lake", "--act Garden")}") == expected
  })
}

test "an unknown act is a wrong option" with scenarios {
  stderr = "sightlines: the files have no act named \"Garden\"\n"
  rows = each(two_acts, "point,the throne,0,5,1.5")
  with_files([("ballet", rows), ("hall", hall_with_leg)], () => {
    expect run_command("ballet hall --act Garden") == CommandResult { exit_code: 2, stderr }
  })
}
