// The files in examples/.
import server/scenarios { read_file, run_command }
import /src/main { with_files }

const readme: Str = embed "../../README.md"
const small_ballet: Str = embed "../../examples/small-ballet.csv"
const small_hall: Str = embed "../../examples/small-hall.csv"

test "README.md shows its first example's whole files, and their whole report" with scenarios {
  with_files([("ballet", small_ballet), ("hall", small_hall)], () => {
    report = run_command("ballet hall --map map.svg").stdout
    for shown in [small_ballet, small_hall, report] {
      expect readme.contains("```text\n{shown}```")
    }
  })
}

const swan_lake: [u8] = embed "../../examples/swan-lake.csv"
const swan_lake_in_acts: [u8] = embed "../../examples/swan-lake-in-acts.csv"
const opera_house: [u8] = embed "../../examples/opera-house.csv"
const town_hall: [u8] = embed "../../examples/town-hall.csv"

test "one ballet gets different curtains in each of the example theaters" with scenarios {
  with_files([("ballet", swan_lake), ("opera", opera_house), ("hall", town_hall)], () => {
    opera = run_command("ballet opera").stdout
    expect opera.contains("Clear                              0       354")
    expect opera.contains("left leg 1: slide 2.3 m right")

    // These legs start in front of the dancers, so they have to open.
    hall = run_command("ballet hall").stdout
    expect hall.contains("Lose some dancing                 22         0")
    expect hall.contains("left leg 1: slide 0.55 m left")
  })
}

test "the example in acts gets one setting for the evening" with scenarios {
  with_files([("ballet", swan_lake_in_acts), ("opera", opera_house)], () => {
    evening = run_command("ballet opera --map map.svg").stdout
    expect evening.contains("Clear                              0       349")
    expect evening.contains("Lake                     0       354")

    map = read_file("map.svg") else panic("it was saved")
    expect map.contains(">Clear: 349<") and map.contains(">Lake: 354<")
    expect map.contains("<title>backcloth (Lake, Storm)</title>")
    expect run_command("ballet opera --act Lake").stdout
      .contains("Clear                              0       354")
  })
}

test "a leg in the opera house stops at a gate" with scenarios {
  gate = "panel,gate,-6.5,1.5,0,-6.5,2.5,2"
  with_files([("ballet", swan_lake), ("opera", opera_house), ("gate", gate)], () => {
    opera = run_command("ballet opera gate").stdout
    expect opera.contains("left leg 1: slide 1 m right")
    expect opera.contains("Clear                              0       335")
  })
}
