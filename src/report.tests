import ./geometry { Panel, Place }
import ./plain_report
import ./restrictions { Survey }
import ./scene { Fixture, Seat, Target }
import ./troubled_houses { troubled_house }
import ./views { Blocked, View }

fn printed(ballet: Ballet, evening: Evening) -> Text {
  var bytes = List<u8>()
  write("top\n", ballet, explain(ballet, evening), piece => bytes.extend(piece))
  bytes.utf8_lossy()
}

test "the report is the plain one, byte for byte" (seed: u64) {
  (ballet, evening) = troubled_house(seed, has_acts: each(false, true))
  expect printed(ballet, evening) == "top\n" + plain_report.explanations(ballet, evening)
}

test "lines with the same words are told once and first, even if they're about different things" {
  place = Place { x: 0, y: 0, z: 0 }
  panel = Panel { corner: place, along: place, up: place }
  whole = Scene {
    seats: [Seat { section: "Stalls", name: "A1", eye: place }],
    points: [
      Target { name: "lift", place },
      Target { name: "hand", place, heading: [0] },
      Target { name: "foot", place, heading: [0] },
      Target { name: "hand, foot", place, heading: [1] },
    ],
    fixtures: [
      Fixture { name: "cloth", panel, heading: [0] },
      Fixture { name: "cloth", panel, heading: [1] },
      Fixture { name: "tree", panel, heading: [0] },
      Fixture { name: "rock", panel, heading: [1] },
    ],
  }

  blocked = [
    Blocked { point: 0, panel: 1 },
    Blocked { point: 1, panel: 0 },
    Blocked { point: 2, panel: 0 },
  ]
  evening = Evening.of([3, 2].map(points => Survey.of([View { blocked: blocked[..points] }])))
  expect printed(Ballet(whole, ["Garden", "Lake"]), evening) == """
    top

    1. Stalls A1
       Hidden by cloth: hand, foot
       Garden: Hidden by tree: lift
       Lake: Hidden by rock: lift

    """
}

test "a second table has the clear seats of each act that has a name" {
  hung = Tally.of([[:sees_lamp, :clear], [:loses_dancing, :clear]])
  adjusted = Tally.of([[:clear, :clear], [:loses_dancing, :clear]])
  expect counts(["Lake", "The palace ballroom"], [("As hung", hung), ("Adjusted", adjusted)]) == """
    Seats                        As hung  Adjusted
    Clear                              1         1
    Lose some dancing                  0         1
    See a lamp                         0         0
    Lose dancing and see a lamp        1         0

    Clear in each act    As hung  Adjusted
    Lake                       1         2
    The palace ballroom        1         1

    """
}
