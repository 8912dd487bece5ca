// What may stop a curtain on its way, in the terms that the claims use. None of this runs.
// obstacles.stet works it out, and is proved to agree.
import ./ballet { Ballet, act_is_part_of_whole }
import ./geometry { Offset, Panel, Place, volume }
import ./scene { Curtain, Scene, Target }

// Rule 7 of NOTES.md: on its way this far to the right, it runs into nothing that it hung clear of,
// and goes no farther through an upright panel that it hung in.
pub spec fn is_way_clear(scene: Scene, curtain: Curtain, slide: Int) -> Bool {
  opaque

  (every fixture in scene.fixtures { gets_past(curtain, fixture.panel, slide) })
    and (every point in scene.points { gets_past_target(curtain, point, slide) })
    and (every lamp in scene.lamps { gets_past_target(curtain, lamp, slide) })
}

pub spec fn gets_past_all(curtain: Curtain, obstacles: [Panel], slide: Int) -> Bool {
  every obstacle in obstacles { gets_past(curtain, obstacle, slide) }
}

// Says that the curtain doesn't run into the obstacle on its way. The exception is one that it
// already runs into as it hangs, such as a raked floor, which would otherwise hold it still. That
// only stops it if it's upright, like a wall, and the curtain heads farther through it.
pub spec fn gets_past(curtain: Curtain, obstacle: Panel, slide: Int) -> Bool {
  if runs_into(curtain, obstacle, 0) {
    not (obstacle.is_upright() and heads_for(curtain, obstacle, slide))
  } else {
    not runs_into(curtain, obstacle, slide)
  }
}

// Says the same of a point or a lamp. One that the curtain already runs into never stops it.
pub spec fn gets_past_target(curtain: Curtain, target: Target, slide: Int) -> Bool {
  not runs_into_target(curtain, target.place, slide) or runs_into_target(curtain, target.place, 0)
}

// Says that the two make contact at some instant of this slide. A slide of 0 asks about where the
// curtain hangs.
pub spec fn runs_into(curtain: Curtain, obstacle: Panel, slide: Int) -> Bool {
  opaque

  curtain.panel().has_area()
    and any contact: Contact { is_contact(contact, curtain.panel(), obstacle, slide) }
}

// Five fractions over `whole`: how far the curtain has slid to the right, how far to go down each
// of its two edges, and how far to go down each of the obstacle's.
pub spec data Contact { whole: Int, slid: Int, across: Int, high: Int, along: Int, up: Int }

// Says that at one instant of this slide, one spot is both strictly inside the curtain's rim, and
// on the obstacle or its rim.
pub spec fn is_contact(contact: Contact, cloth: Panel, obstacle: Panel, slide: Int) -> Bool {
  opaque

  (start, other) = (cloth.corner, obstacle.corner)
  min(slide, 0) * contact.whole <= contact.slid <= max(slide, 0) * contact.whole
    and 0 < contact.across < contact.whole
    and 0 < contact.high < contact.whole
    and 0 <= contact.along <= contact.whole
    and 0 <= contact.up <= contact.whole
    and contact.on_cloth(start.x, cloth.along.x, cloth.up.x) + contact.slid
      == contact.on_obstacle(other.x, obstacle.along.x, obstacle.up.x)
    and contact.on_cloth(start.y, cloth.along.y, cloth.up.y)
      == contact.on_obstacle(other.y, obstacle.along.y, obstacle.up.y)
    and contact.on_cloth(start.z, cloth.along.z, cloth.up.z)
      == contact.on_obstacle(other.z, obstacle.along.z, obstacle.up.z)
}

spec fn Contact.on_cloth(self, corner: Int, along: Int, up: Int) -> Int {
  @whole * corner + @across * (along - corner) + @high * (up - corner)
}

spec fn Contact.on_obstacle(self, corner: Int, along: Int, up: Int) -> Int {
  @whole * corner + @along * (along - corner) + @up * (up - corner)
}

// Says that at some instant of this slide, the curtain's middle is nearer to the panel's plane than
// it was as it hung.
pub spec fn heads_for(curtain: Curtain, panel: Panel, slide: Int) -> Bool {
  opaque

  any instant: Instant {
    0 < instant.part <= instant.whole
      and gap_at(instant, curtain, panel, slide) < gap_at(instant, curtain, panel, 0)
  }
}

// An instant at which the curtain has gone `part` over `whole` of its way.
pub spec data Instant { part: Int, whole: Int }

// Returns how far the curtain's middle is from the panel's plane at this instant of a slide. The
// unit depends only on the panel and `instant.whole`.
pub spec fn gap_at(instant: Instant, curtain: Curtain, panel: Panel, slide: Int) -> Int {
  (along, up) = (panel.corner.to(panel.along), panel.corner.to(panel.up))
  corners = volume(panel.corner.to(curtain.corner), along, up)
    + volume(panel.corner.to(curtain.opposite), along, up)
  per_millimeter = 2 * volume(Offset { x: 1, y: 0, z: 0 }, along, up)
  (instant.whole * corners + instant.part * slide * per_millimeter).abs()
}

// Says that the curtain runs into a point or a lamp at this place, which may be right at its hem.
pub spec fn runs_into_target(curtain: Curtain, place: Place, slide: Int) -> Bool {
  opaque

  (one, other) = (curtain.corner.z, curtain.opposite.z)
  curtain.panel().has_area()
    and min(one, other) <= place.z < max(one, other)
    and any contact: TargetContact { is_target_contact(contact, curtain, place, slide) }
}

// Two fractions over `whole`: how far the curtain has slid to the right, and how far to go along
// it.
pub spec data TargetContact { whole: Int, slid: Int, across: Int }

// Says that at one instant of this slide, the place is strictly between the curtain's two sides, as
// seen from above.
pub spec fn is_target_contact(
  contact: TargetContact,
  curtain: Curtain,
  place: Place,
  slide: Int,
) -> Bool {
  (edge, way) = (curtain.corner.to(curtain.opposite), curtain.corner.to(place))
  min(slide, 0) * contact.whole <= contact.slid <= max(slide, 0) * contact.whole
    and 0 < contact.across < contact.whole
    and contact.whole * way.x == contact.across * edge.x + contact.slid
    and contact.whole * way.y == contact.across * edge.y
}

// A way that's clear of all of a ballet's things is clear in each act.
pub proof fn way_is_clear_in_each_act(ballet: Ballet, curtain: Curtain, slide: Int) {
  require is_way_clear(ballet.whole, curtain, slide)
  claim every act in ballet.acts { is_way_clear(act, curtain, slide) }

  prove every at, act in ballet.acts { is_way_clear(act, curtain, slide) } by {
    act_is_part_of_whole(ballet, at)
  }
}
