// A point that lies on a panel, such as a foot on the floor, and when that is refused.
import server/scenarios { CommandResult, read_file, run_command }
import /src/main { with_files }

// The first seat's eyes are below the stage. No seat is behind the backcloth.
const high_stage = """
  seat,Stalls,A1,0,-3,-0.2
  seat,Circle,A1,0,-12,4
  panel,floor,-10,0,0,10,0,0,-10,10,0
  panel,backcloth,-9,10,0,9,10,9
  point,the moon,2,10,6

  """

test "a foot on a floor that a seat is below is refused, with any options" with scenarios {
  rows = "{high_stage}point,pointe work,0,4,0"
  stderr = "sightlines: the point \"pointe work\" lies on the panel \"floor\", which has seats on "
    + "both sides. Move the point a little off the panel\n"
  options = each("", "--keep-curtains", "--plain", "--step 1")
  with_files([("hall", rows)], () => {
    expect run_command("hall --map map.svg {options}") == CommandResult { exit_code: 1, stderr }
    expect read_file("map.svg") is none
  })
}

test "a foot on a floor that every seat is below is refused" with scenarios {
  rows = """
    seat,Stalls,A1,0,-8,-0.3
    panel,backcloth,-9,10,0,9,10,9
    panel,floor,-7,0,0,{each("7,0,0,-7,10,0", "-7,10,0,7,0,0")}
    point,the moon,2,10,6
    point,pointe work,0,4,0
    """
  stderr = "sightlines: the point \"pointe work\" lies on the panel \"floor\", which has a seat "
    + "below it. Move the point a little off the panel\n"
  with_files([("ballet", rows), ("empty", "")], () => {
    expect run_command("ballet empty") == CommandResult { exit_code: 1, stderr }
  })
}

test "a foot just above the floor is hidden from below, and a moon on the backcloth isn't"
    with scenarios {
  stdout = """
    Seats                        As hung
    Clear                              1
    Lose some dancing                  1
    See a lamp                         0
    Lose dancing and see a lamp        0

    1. Stalls A1
       Hidden by floor: pointe work

    """
  with_files([("hall", "{high_stage}point,pointe work,0,4,0.001")], () => {
    expect run_command("hall") == CommandResult { stdout }
  })
}

test "a foot on a floor that no seat is below, and a lamp on any floor, are accepted"
    with scenarios {
  rows = each(
    "seat,Stalls,A1,0,-8,0\nseat,Stalls,A2,0,-8,1\npoint,foot,0,4,0",
    "seat,Stalls,A1,0,-8,-0.3\npoint,lift,0,4,2\nlamp,footlight,0,1,0",
  )
  with_files([("hall", "{rows}\npanel,floor,-7,0,0,7,0,0,-7,10,0")], () => {
    expect run_command("hall").exit_code == 0
  })
}
