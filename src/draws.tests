// Draws numbers and places at random, for tests.
import random
import ./geometry { Place }

// Both ends are included.
pub fn between(edit rng: random.Rng, low: Int, high: Int) -> Int { low + rng.below(high - low + 1) }

// Returns a place that's from `near` to `far` upstage, and up to 4 m high.
pub fn somewhere(edit rng: random.Rng, half_width: Int, near: Int, far: Int) -> Place {
  Place {
    x: between(edit rng, -half_width, half_width),
    y: between(edit rng, near, far),
    z: between(edit rng, 0, 4000),
  }
}
