// What may stop a curtain on its way, in the terms that the claims use. None of this runs.
// obstacles.stet works it out, and is proved to agree.
import ./ballet { Ballet, act_is_part_of_whole }
import ./geometry { Offset, Panel, Place, volume }
import ./scene { Curtain, Scene, Target }

// Rule 7 of NOTES.md: on its way this far to the right, it runs into nothing that it hung clear of,
// and goes no farther through an upright panel that it hung in.
pub spec fn is_way_clear(scene: Scene, curtain: Curtain, slide: Int) -> Bool {
  opaque

  (every fixture in scene.fixtures { gets_past(curtain, fixture.panel, slide) })
    and (every point in scene.points { spares(curtain, point, slide) })
    and (every lamp in scene.lamps { spares(curtain, lamp, slide) })
}

pub spec fn gets_past_all(curtain: Curtain, obstacles: [Panel], slide: Int) -> Bool {
  every obstacle in obstacles { gets_past(curtain, obstacle, slide) }
}

pub spec fn gets_past(curtain: Curtain, obstacle: Panel, slide: Int) -> Bool {
  if bumps(curtain, obstacle, 0) {
    not (obstacle.is_upright() and gets_nearer(curtain, obstacle, slide))
  } else {
    not bumps(curtain, obstacle, slide)
  }
}

pub spec fn spares(curtain: Curtain, target: Target, slide: Int) -> Bool {
  not sweeps(curtain, target.place, slide) or sweeps(curtain, target.place, 0)
}

pub spec fn bumps(curtain: Curtain, obstacle: Panel, slide: Int) -> Bool {
  opaque

  curtain.panel().has_area() and any bump: Bump { is_bump(bump, curtain.panel(), obstacle, slide) }
}

// Five fractions over `whole`: how far the curtain has slid to the right, how far to go down each
// of its two edges, and how far to go down each of the obstacle's.
pub spec data Bump { whole: Int, slid: Int, across: Int, high: Int, along: Int, up: Int }

// Says that at one instant of this slide, one spot is both strictly inside the curtain's rim, and
// on the obstacle or its rim.
pub spec fn is_bump(bump: Bump, cloth: Panel, obstacle: Panel, slide: Int) -> Bool {
  opaque

  (start, other) = (cloth.corner, obstacle.corner)
  min(slide, 0) * bump.whole <= bump.slid <= max(slide, 0) * bump.whole
    and 0 < bump.across < bump.whole
    and 0 < bump.high < bump.whole
    and 0 <= bump.along <= bump.whole
    and 0 <= bump.up <= bump.whole
    and bump.on_cloth(start.x, cloth.along.x, cloth.up.x) + bump.slid
      == bump.on_obstacle(other.x, obstacle.along.x, obstacle.up.x)
    and bump.on_cloth(start.y, cloth.along.y, cloth.up.y)
      == bump.on_obstacle(other.y, obstacle.along.y, obstacle.up.y)
    and bump.on_cloth(start.z, cloth.along.z, cloth.up.z)
      == bump.on_obstacle(other.z, obstacle.along.z, obstacle.up.z)
}

spec fn Bump.on_cloth(self, corner: Int, along: Int, up: Int) -> Int {
  @whole * corner + @across * (along - corner) + @high * (up - corner)
}

spec fn Bump.on_obstacle(self, corner: Int, along: Int, up: Int) -> Int {
  @whole * corner + @along * (along - corner) + @up * (up - corner)
}

// Says that at some instant of this slide, the curtain's middle is nearer to the panel's plane than
// it was as it hung.
pub spec fn gets_nearer(curtain: Curtain, panel: Panel, slide: Int) -> Bool {
  opaque

  any instant: Instant {
    0 < instant.part <= instant.whole
      and gap_at(instant, curtain, panel, slide) < gap_at(instant, curtain, panel, 0)
  }
}

// An instant at which the curtain has gone `part` over `whole` of its way.
pub spec data Instant { part: Int, whole: Int }

// Returns how far the curtain's middle is from the panel's plane at this instant of a slide. The
// unit depends only on the panel and `instant.whole`.
pub spec fn gap_at(instant: Instant, curtain: Curtain, panel: Panel, slide: Int) -> Int {
  (along, up) = (panel.corner.to(panel.along), panel.corner.to(panel.up))
  corners = volume(panel.corner.to(curtain.corner), along, up)
    + volume(panel.corner.to(curtain.opposite), along, up)
  per_millimeter = 2 * volume(Offset { x: 1, y: 0, z: 0 }, along, up)
  (instant.whole * corners + instant.part * slide * per_millimeter).abs()
}

// Says that the curtain runs into a point or a lamp at this place, which may be right at its hem.
pub spec fn sweeps(curtain: Curtain, place: Place, slide: Int) -> Bool {
  opaque

  (one, other) = (curtain.corner.z, curtain.opposite.z)
  curtain.panel().has_area()
    and min(one, other) <= place.z < max(one, other)
    and any pass: Pass { is_pass(pass, curtain, place, slide) }
}

// Two fractions over `whole`: how far the curtain has slid to the right, and how far to go along
// it.
pub spec data Pass { whole: Int, slid: Int, across: Int }

// Says that at one instant of this slide, the place is strictly between the curtain's two sides, as
// seen from above.
pub spec fn is_pass(pass: Pass, curtain: Curtain, place: Place, slide: Int) -> Bool {
  (edge, way) = (curtain.corner.to(curtain.opposite), curtain.corner.to(place))
  min(slide, 0) * pass.whole <= pass.slid <= max(slide, 0) * pass.whole
    and 0 < pass.across < pass.whole
    and pass.whole * way.x == pass.across * edge.x + pass.slid
    and pass.whole * way.y == pass.across * edge.y
}

// A way that's clear of all of a ballet's things is clear in each act.
pub proof fn way_is_clear_in_each_act(ballet: Ballet, curtain: Curtain, slide: Int) {
  require is_way_clear(ballet.whole, curtain, slide)
  claim every act in ballet.acts { is_way_clear(act, curtain, slide) }

  prove every at, act in ballet.acts { is_way_clear(act, curtain, slide) } by {
    act_is_part_of_whole(ballet, at)
  }
}
