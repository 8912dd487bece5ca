// `--even`, which makes each pair of legs mirror each other.
import server/scenarios { CommandResult, read_file, run_command }
import /src/main { with_files }
import ./halls { great_lift, middle_seat, side_wall, small_theater, three_seats }

const lift_and_entrance: Text = "{great_lift}point,the entrance,8,4,1.4\n"

const two_legs = """
  curtain,left leg,-7,2,0,-10,2,8,-3,-12
  curtain,right leg,7,2,0,10,2,8,3,12
  """

const hall_with_booms: Text =
  "{three_seats}lamp,left boom,-8,5,2\nlamp,right boom,7,5,2\n{two_legs}"

const garden_and_storm = """
  point,the great lift,0,5,2.9
  act,Garden
  point,the toast,3,6,1.5
  act,Storm
  lamp,lightning,-7,5,4
  """

test "a pair is evened the way that leaves more seats clear" with scenarios {
  stdout = """
    Seats                        As hung  Adjusted
    Clear                              0         3
    Lose some dancing                  0         0
    See a lamp                         3         0
    Lose dancing and see a lamp        0         0

    Curtains, as the audience sees them:
       left leg: slide 2.55 m right, to hang from x = -7.45 to -4.45
       right leg: slide 2.55 m left, to hang from x = 4.45 to 7.45

    """
  with_files([("ballet", great_lift), ("hall", hall_with_booms)], () => {
    expect run_command("ballet hall --even {each("", "--plain")}") == CommandResult { stdout }
  })
}

test "a leg opens with its partner, rather than have that one hide the dancing" with scenarios {
  stage = """
    lamp,left boom,-7,5,2
    curtain,left leg,-4,2,0,-8,2,8,-3,-12
    curtain,right leg,4,2,0,8,2,8,3,12
    """
  stdout = """
    Seats                        As hung  Adjusted
    Clear                              0         0
    Lose some dancing                  3         0
    See a lamp                         0         3
    Lose dancing and see a lamp        0         0

    Curtains, as the audience sees them:
       left leg: slide 3.35 m left, to hang from x = -11.35 to -7.35
       right leg: slide 3.35 m right, to hang from x = 7.35 to 11.35

    1. Stalls A1, A2, A3
       Lamps in sight: left boom

    """
  with_files([("ballet", lift_and_entrance), ("hall", three_seats + stage)], () => {
    expect run_command("ballet hall --even {each("", "--plain")}") == CommandResult { stdout }
  })
}

test "a pair stays uneven, with no remark, if neither leg's track reaches" with scenarios {
  rows = """
    point,lift,0,5,2.9
    lamp,boom,3.9,5,2
    lamp,far boom,-11.7,5,2
    curtain,left,-6,2,0,-7,2,8,-6,-12
    curtain,right,6,2,0,7,2,8,2,7
    """
  stdout = """
    Seats                        As hung  Adjusted
    Clear                              0         1
    Lose some dancing                  0         0
    See a lamp                         1         0
    Lose dancing and see a lamp        0         0

    Curtains, as the audience sees them:
       left: slide 2 m left, to hang from x = -9 to -8
       right: slide 3 m left, to hang from x = 3 to 4

    """
  with_files([("hall", middle_seat + rows)], () => {
    expect run_command("hall --even") == CommandResult { stdout }
  })
}

test "a pair that the search leaves even stays there" with scenarios {
  stage = """
    lamp,left boom,-7,4,2
    curtain,left leg,-5,2,0,-7,2,8,-4,-10
    curtain,right leg,5,2,0,7,2,8,4,10
    """
  stdout = """
    Seats                        As hung  Adjusted
    Clear                              1         1
    Lose some dancing                  2         2
    See a lamp                         0         0
    Lose dancing and see a lamp        0         0

    Curtains, as the audience sees them:
       left leg: leave it, from x = -7 to -5
       right leg: leave it, from x = 5 to 7

    1. Stalls A1, A2
       Hidden by right leg: the entrance

    """
  with_files([("ballet", lift_and_entrance), ("hall", three_seats + stage)], () => {
    expect run_command("ballet hall --even {each("", "--plain")}") == CommandResult { stdout }
  })
}

test "an angled pair is evened, and curtains of different heights aren't a pair" with scenarios {
  stage = """
    lamp,right boom,7,5,2
    lamp,left boom,-7,9,2
    curtain,right leg,7,2,0,10,2.5,8,3,12
    curtain,left leg,-10,2.5,0,-7,2,8,-3,-12
    curtain,left tab,-7,7,0,-10,7,8,-3,-12
    curtain,right tab,7,7,0,10,7,7.5,3,12
    """
  stdout = """
    Seats                        As hung  Adjusted
    Clear                              0         3
    Lose some dancing                  0         0
    See a lamp                         3         0
    Lose dancing and see a lamp        0         0

    Curtains, as the audience sees them:
       right leg: slide 2.55 m left, to hang from x = 4.45 to 7.45
       left leg: slide 2.55 m right, to hang from x = -7.45 to -4.45
       left tab: slide 1.3 m right, to hang from x = -8.7 to -5.7
       right tab: leave it, from x = 7 to 10

    """
  with_files([("ballet", great_lift), ("hall", three_seats + stage)], () => {
    expect run_command("ballet hall --even {each("", "--plain")}") == CommandResult { stdout }
  })
}

test "a mirrored place needn't be a whole step away" with scenarios {
  stage = """
    lamp,right boom,7,5,2
    curtain,left leg,-7,2,0,-10,2,8,-3,-12
    curtain,right leg,7,2,0,10,2,8,5.37,12
    """
  stdout = """
    Seats                        As hung  Adjusted
    Clear                              0         2
    Lose some dancing                  0         0
    See a lamp                         3         1
    Lose dancing and see a lamp        0         0

    Curtains, as the audience sees them:
       left leg: slide 1.63 m right, to hang from x = -8.37 to -5.37
       right leg: slide 1.63 m left, to hang from x = 5.37 to 8.37

    1. Stalls A1
       Lamps in sight: right boom

    """
  with_files([("ballet", great_lift), ("hall", three_seats + stage)], () => {
    expect run_command("ballet hall --even --step 0.5 {each("", "--plain")}")
      == CommandResult { stdout }
  })
}

test "a pair is evened for the whole evening" with scenarios {
  stdout = """
    Seats                        As hung  Adjusted
    Clear                              0         3
    Lose some dancing                  0         0
    See a lamp                         3         0
    Lose dancing and see a lamp        0         0

    Clear in each act  As hung  Adjusted
    Garden                   3         3
    Storm                    0         3

    Curtains, as the audience sees them:
       left leg: slide 2.55 m right, to hang from x = -7.45 to -4.45
       right leg: slide 2.55 m left, to hang from x = 4.45 to 7.45

    """
  with_files([("ballet", garden_and_storm), ("hall", three_seats + two_legs)], () => {
    expect run_command("ballet hall --even {each("", "--plain")}") == CommandResult { stdout }
  })
}

test "one act's report has the evening's evened pairs" with scenarios {
  stdout = """
    Seats                        As hung  Adjusted
    Clear                              3         3
    Lose some dancing                  0         0
    See a lamp                         0         0
    Lose dancing and see a lamp        0         0

    Curtains, as the audience sees them:
       left leg: slide 2.55 m right, to hang from x = -7.45 to -4.45
       right leg: slide 2.55 m left, to hang from x = 4.45 to 7.45

    """
  with_files([("ballet", garden_and_storm), ("hall", three_seats + two_legs)], () => {
    expect run_command("ballet hall --even --act Garden {each("", "--plain")}")
      == CommandResult { stdout }
  })
}

test "a leg isn't evened through one act's wall that it overlaps" with scenarios {
  rows = """
    point,entrance,-7,4,1.4
    curtain,left,-4,2,0,-8,2,8,-4,-12
    curtain,right,4,2,0,8,2,8,4,12
    act,Garden
    act,Lake

    """
  with_files([("open", middle_seat + rows), ("walled", middle_seat + rows + side_wall)], () => {
    expect run_command("open --even").stdout.contains("right: slide 1.85 m right")
    expect run_command("walled --even").stdout.contains("right: leave it")
  })
}

test "a leg isn't evened onto one act's foot at the height of its hem" with scenarios {
  rows = """
    point,the great lift,0,5,2.9
    act,Garden
    point,the toast,3,6,1.5
    act,Lake
    point,the waiting swan,-6,2,0
    """
  stage = "lamp,right boom,7,5,2\npanel,floor,-12,0,0,12,0,0,-12,10,0\n{two_legs}"
  stdout = """
    Seats                        As hung  Adjusted
    Clear                              0         0
    Lose some dancing                  0         0
    See a lamp                         3         3
    Lose dancing and see a lamp        0         0

    Clear in each act  As hung  Adjusted
    Garden                   0         0
    Lake                     0         0

    Curtains, as the audience sees them:
       left leg: leave it, from x = -10 to -7
       right leg: leave it, from x = 7 to 10

    1. Stalls A1, A2, A3
       Lamps in sight: right boom

    """
  with_files([("ballet", rows), ("hall", three_seats + stage)], () => {
    expect run_command("ballet hall --even") == CommandResult { stdout }
  })
}

test "curtains that are kept aren't evened" with scenarios {
  stdout = """
    Seats                        As hung
    Clear                              0
    Lose some dancing                  0
    See a lamp                         3
    Lose dancing and see a lamp        0

    1. Stalls A1
       Lamps in sight: right boom

    2. Stalls A2, A3
       Lamps in sight: left boom, right boom

    """
  with_files([("ballet", great_lift), ("hall", hall_with_booms)], () => {
    expect run_command("ballet hall --even --keep-curtains {each("", "--plain")}")
      == CommandResult { stdout }
  })
}

test "with no pairs, evening up changes nothing" with scenarios {
  with_files(small_theater, () => {
    expect run_command("theater ballet --even --map even.svg")
      == run_command("theater ballet --map usual.svg")
    expect read_file("even.svg") is some(map) and read_file("usual.svg") == map
  })
}

test "the map has the evened curtains, with their whole slides" with scenarios {
  with_files([("hall", hall_with_booms), ("ballet", great_lift)], () => {
    expect run_command("hall ballet --even --map map.svg").exit_code == 0
    map = read_file("map.svg") else panic("it was drawn")
    expect map.count("left leg: slide 2.55 m right, to hang from x = -7.45 to -4.45") == 2
    expect map.count("right leg: slide 2.55 m left, to hang from x = 4.45 to 7.45") == 2
  })
}
