// What stops a curtain on its way, and what doesn't.
import server/scenarios { CommandResult, run_command }
import /src/main { with_files }
import ./halls { middle_seat, side_wall }

const small_hall = """
  seat,Stalls,A1,-4,-8,1
  seat,Stalls,A2,0,-8,1
  seat,Stalls,A3,4,-8,1
  point,the great lift,0,5,2.9
  lamp,boom,7,5,2

  """

test "a leg stops at a gate, but not at a floor or at a rake that it hangs in" with scenarios {
  gate = "panel,gate,5.2,1,0,5.2,3,1"
  floors_and_gate = """
    panel,floor,-10,0,0,10,0,0,-10,10,0
    panel,rake,3,1,0,10,1,0,3,3,0.2
    panel,gate,5.35,1,0,5.35,3,1
    """
  stdout = """
    Seats                        As hung  Adjusted
    Clear                              1         2
    Lose some dancing                  0         0
    See a lamp                         2         1
    Lose dancing and see a lamp        0         0

    Curtains, as the audience sees them:
       leg: slide 0.65 m left, to hang from x = 5.35 to 7.35

    1. Stalls A1
       Lamps in sight: boom

    """
  rows = "{small_hall}curtain,leg,6,2,0,8,2,8,3,10\n{each(gate, floors_and_gate)}"
  with_files([("hall", rows)], () => {
    expect run_command("hall {each("", "--plain")}") == CommandResult { stdout }
  })
}

test "a leg doesn't jump a post that's between two of its stops" with scenarios {
  stdout = """
    Seats                        As hung  Adjusted
    Clear                              0         0
    Lose some dancing                  0         0
    See a lamp                         3         3
    Lose dancing and see a lamp        0         0

    Curtains, as the audience sees them:
       leg: leave it, from x = 7 to 9

    1. Stalls A1, A2, A3
       Lamps in sight: boom

    """
  rows = "{small_hall}curtain,leg,7,2,0,9,2,8,3,10\npanel,post,6.5,1.9,0,6.5,2.1,0.5"
  with_files([("hall", rows)], () => {
    expect run_command("hall --step 3") == CommandResult { stdout }
  })
}

test "a leg isn't sent onto a dancer, nor an angled one past a lamp" with scenarios {
  dancer = "curtain,leg,6,2,0,8,2,8,3,10\npoint,Odette's entrance,5.8,2,1.4"
  lamp = """
    curtain,leg,6,2,0,8,3,8,3,10
    lamp,shin lamp,6.35,2.5,0.5
    panel,ground row,3,1.5,0,8,1.5,0.8
    """
  stdout = """
    Seats                        As hung  Adjusted
    Clear                              1         1
    Lose some dancing                  0         0
    See a lamp                         2         2
    Lose dancing and see a lamp        0         0

    Curtains, as the audience sees them:
       leg: leave it, from x = 6 to 8

    1. Stalls A1, A2
       Lamps in sight: boom

    """
  with_files([("hall", "{small_hall}{each(dancer, lamp)}")], () => {
    expect run_command("hall") == CommandResult { stdout }
  })
}

test "a leg isn't sent onto a foot at the height of its hem" with scenarios {
  foot = "point,foot,5,2,{each("0", "0.001")}\n"
  leg = each("curtain,right,7,2,0,10,2,8,3,12", "curtain,right,7,2,8,10,2,0,3,12")
  stdout = """
    Seats                        As hung  Adjusted
    Clear                              0         0
    Lose some dancing                  0         0
    See a lamp                         1         1
    Lose dancing and see a lamp        0         0

    Curtains, as the audience sees them:
       right: leave it, from x = 7 to 10

    1. Stalls A1
       Lamps in sight: boom

    """
  with_files([("hall", "{middle_seat}{foot}lamp,boom,5.5,5,2\n{leg}")], () => {
    expect run_command("hall") == CommandResult { stdout }
  })
}

test "a leg that a wall keeps from clearing the dancing hides the least of it" with scenarios {
  rows = """
    seat,Stalls,A1,0,-8,1
    seat,Stalls,A2,4,-8,1
    seat,Stalls,A3,7,-8,1
    point,the exit,4,6,1
    curtain,leg,2.5,2,0,5.5,2,8,2.5,10
    panel,wall,7.5,0,0,7.5,9,9
    """
  stdout = """
    Seats                        As hung  Adjusted
    Clear                              0         2
    Lose some dancing                  3         1
    See a lamp                         0         0
    Lose dancing and see a lamp        0         0

    Curtains, as the audience sees them:
       leg: slide 1.55 m right, to hang from x = 4.05 to 7.05

    1. Stalls A3
       Hidden by leg: the exit

    """
  with_files([("hall", rows)], () => { expect run_command("hall") == CommandResult { stdout } })
}

const side_wall_by_three_corners = "panel,wall,7.999,10,9,7.999,0,9,7.999,10,0\n"

test "a leg isn't sent through a wall that it overlaps" with scenarios {
  rows = "{middle_seat}point,entrance,7,4,1.4\n{each(side_wall, side_wall_by_three_corners)}"
  stdout = """
    Seats                        As hung  Adjusted
    Clear                              0         0
    Lose some dancing                  1         1
    See a lamp                         0         0
    Lose dancing and see a lamp        0         0

    Curtains, as the audience sees them:
       right: leave it, from x = 4 to 8

    1. Stalls A1
       Hidden by right: entrance

    """
  with_files([("hall", "{rows}curtain,right,4,2,0,8,2,8,4,12")], () => {
    expect run_command("hall {each("", "--plain")}") == CommandResult { stdout }
  })
}

test "a leg may back away from a wall, along a flat and over a rake" with scenarios {
  rows = """
    point,entrance,7,4,1.4
    panel,rake,-10,0,0.002,10,0,0,-10,10,0.3
    panel,low flat,3,2,0,5,2,0.5
    curtain,right,4,2,0,8,2,8,0,12
    """
  stdout = """
    Seats                        As hung  Adjusted
    Clear                              0         1
    Lose some dancing                  1         0
    See a lamp                         0         0
    Lose dancing and see a lamp        0         0

    Curtains, as the audience sees them:
       right: slide 2.2 m left, to hang from x = 1.8 to 5.8

    """
  with_files([("hall", "{middle_seat}{side_wall}{rows}")], () => {
    expect run_command("hall {each("", "--plain")}") == CommandResult { stdout }
  })
}
