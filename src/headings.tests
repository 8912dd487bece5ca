// Deals a scene's things out to acts, at random.
import random
import ./ballet { Ballet }
import ./scene { Heading, Scene }

// Returns no heading, or one with any of this many acts.
pub fn any_heading(edit rng: random.Rng, acts: Size) -> Heading {
  List<Size>.filled_by(acts, act => act).filter(_ => rng.below(2) == 0)
}

// Returns a ballet in two to four acts.
pub fn in_acts(take scene: Scene, seed: u64) -> Ballet {
  var rng = random.new(seed ^ 3)
  acts = 2 + rng.below(3)
  for edit point in scene.points { point.heading = any_heading(edit rng, acts) }
  for edit lamp in scene.lamps { lamp.heading = any_heading(edit rng, acts) }
  for edit fixture in scene.fixtures { fixture.heading = any_heading(edit rng, acts) }
  Ballet(scene, List.filled_by(acts, act => "Act {act + 1}"))
}
