import random
import ./geometry { Panel, Place, max_millimeters }
import ./props { hung }
import ./scene { Curtain, Step, Track }

// Places are drawn from a grid of 7 by 7 by 7, so that many lines graze a rim, end on a panel or
// run along one. With a wide spacing, F32 can't tell those from lines that miss by a millimeter.
pub table Grid   | spacing: Int | center: Int            | nudge: Int {
  tiny           | 1            | 0                      | 0
  tiny_and_far   | 1            | max_millimeters - 3    | 0
  close_and_far  | 333          | max_millimeters - 1000 | 1
  meter_and_far  | 1000         | 3000 - max_millimeters | 0
  theater        | 3331         | 777                    | 0
  nudged_theater | 3331         | 777                    | 1
  largest        | 166_661      | 0                      | 0
  nudged_largest | 166_665      | 0                      | 1
  irregular      | 125_000      | 0                      | 125_000
}

pub fn Grid.coordinate(self, edit rng: random.Rng) -> Int {
  @center + (rng.below(7) - 3) * @spacing + rng.below(2 * @nudge + 1) - @nudge
}

pub fn Grid.place(self, edit rng: random.Rng) -> Place {
  Place { x: @coordinate(edit rng), y: @coordinate(edit rng), z: @coordinate(edit rng) }
}

// Returns a step that goes evenly into the grid's spacing or nearly does, so that stops graze too.
pub fn Grid.step(self, edit rng: random.Rng) -> Step {
  max(1, @spacing / (1 + rng.below(3)) + rng.below(3) / 2)
}

pub fn Grid.curtain(self, edit rng: random.Rng) -> Curtain {
  corner = @place(edit rng)
  var opposite = @place(edit rng)
  if rng.below(2) == 0 { opposite.y = corner.y }
  track = Track {
    left: min(min(corner.x, opposite.x), @coordinate(edit rng)),
    right: max(max(corner.x, opposite.x), @coordinate(edit rng)),
  }

  hung(corner, opposite, track)
}

// Returns an upright panel, or one at any slope.
pub fn Grid.panel(self, edit rng: random.Rng) -> Panel {
  (corner, second) = (@place(edit rng), @place(edit rng))
  if rng.below(2) == 0 { return Panel.upright(corner, second) }
  Panel { corner, along: second, up: @place(edit rng) }
}
