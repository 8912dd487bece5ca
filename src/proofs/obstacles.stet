// Why three bands are just the space that a curtain sweeps, and why halving finds its last stop.
part of obstacles

// Says that these are the bands that `runs_into` makes.
spec fn are_bands_of(
  curtain: Curtain,
  obstacle: Panel,
  slide: Int,
  depth: Band,
  height: Band,
  width: Band,
) -> Bool {
  edge = curtain.corner.to(curtain.opposite)
  start = curtain.corner.to(obstacle.corner)
  (along, up) = (obstacle.corner.to(obstacle.along), obstacle.corner.to(obstacle.up))
  height == band_to(edge.z, start.z, along.z, up.z, is_open: true)
    and depth == band_to(edge.y, start.y, along.y, up.y, is_open: edge.y != 0)
    and if edge.y == 0 {
      edge.x != 0
        and width == Band { ..width, start: start.x, along: along.x, up: up.x, is_open: true }
        and width.low == min(edge.x, 0) + min(slide, 0)
        and width.high == max(edge.x, 0) + max(slide, 0)
    } else {
      width.start == beside(edge, start)
        and width.along == beside(edge, along)
        and width.up == beside(edge, up)
        and width.low == min(edge.y * slide, 0)
        and width.high == max(edge.y * slide, 0)
        and not width.is_open
    }
}

proof fn area_takes_width_and_height(curtain: Curtain) {
  spec edge = curtain.corner.to(curtain.opposite)
  claim curtain.panel().has_area() == ((edge.x != 0 or edge.y != 0) and edge.z != 0)

  unfold Panel.has_area
}

proof fn bands_are_the_way(
  curtain: Curtain,
  obstacle: Panel,
  slide: Int,
  depth: Band,
  height: Band,
  width: Band,
) {
  require are_bands_of(curtain, obstacle, slide, depth, height, width)
  claim rule.runs_into(curtain, obstacle, slide)
    == any spot: Spot { are_all_at(spot, depth, height, width) }

  prove every contact: Contact {
    if is_contact(contact, curtain.panel(), obstacle, slide)
        and curtain.corner.z != curtain.opposite.z {
      are_all_at(
        Spot { along: contact.along, up: contact.up, whole: contact.whole },
        depth,
        height,
        width,
      )
    }
  } by {
    contact_is_in_bands(contact, curtain, obstacle, slide, depth, height, width)
  }

  prove every spot: Spot {
    if are_all_at(spot, depth, height, width) { rule.runs_into(curtain, obstacle, slide) }
  } by {
    if curtain.corner.y == curtain.opposite.y {
      straight_contact(spot, curtain, obstacle, slide, depth, height, width)
    } else {
      angled_contact(spot, curtain, obstacle, slide, depth, height, width)
    }
  }
}

// Returns the way from the curtain's corner to a spot of the obstacle, times `spot.whole`.
spec fn way_to(spot: Spot, from: Int, corner: Int, along: Int, up: Int) -> Int {
  spot.whole * (corner - from) + spot.along * (along - corner) + spot.up * (up - corner)
}

spec data Way { x: Int, y: Int, z: Int }

spec fn way(spot: Spot, curtain: Curtain, obstacle: Panel) -> Way {
  Way {
    x: way_to(spot, curtain.corner.x, obstacle.corner.x, obstacle.along.x, obstacle.up.x),
    y: way_to(spot, curtain.corner.y, obstacle.corner.y, obstacle.along.y, obstacle.up.y),
    z: way_to(spot, curtain.corner.z, obstacle.corner.z, obstacle.along.z, obstacle.up.z),
  }
}

proof fn contact_is_in_bands(
  contact: Contact,
  curtain: Curtain,
  obstacle: Panel,
  slide: Int,
  depth: Band,
  height: Band,
  width: Band,
) {
  spec spot = Spot { along: contact.along, up: contact.up, whole: contact.whole }

  require are_bands_of(curtain, obstacle, slide, depth, height, width)
  require is_contact(contact, curtain.panel(), obstacle, slide),
    curtain.corner.z != curtain.opposite.z

  claim are_all_at(spot, depth, height, width)

  (edge, to) = (curtain.corner.to(curtain.opposite), way(spot, curtain, obstacle))
  prove to.x == contact.across * edge.x + contact.slid
  prove to.y == contact.across * edge.y and to.z == contact.high * edge.z
  share_is_inside(height, spot, contact.high, edge.z)
  if edge.y != 0 { share_is_inside(depth, spot, contact.across, edge.y) }
  if edge.y == 0 { share_is_between(contact.across, contact.whole, edge.x) }
  if edge.y != 0 { slid_is_inside(width, spot, contact.slid, slide, edge.y) }
}

spec fn measure(band: Band, spot: Spot) -> Int {
  band.start * spot.whole + band.along * spot.along + band.up * spot.up
}

proof fn share_is_between(share: Int, whole: Int, end: Int) {
  require 0 < share < whole, end != 0
  claim min(end, 0) * whole < share * end < max(end, 0) * whole
}

proof fn share_is_inside(band: Band, spot: Spot, share: Int, end: Int) {
  require band.low == min(end, 0), band.high == max(end, 0), end != 0
  require 0 < share < spot.whole, measure(band, spot) == share * end
  claim band.has(spot)
}

proof fn slid_is_inside(band: Band, spot: Spot, slid: Int, slide: Int, scale: Int) {
  require band.low == min(scale * slide, 0), band.high == max(scale * slide, 0), not band.is_open
  require spot.whole > 0, min(slide, 0) * spot.whole <= slid <= max(slide, 0) * spot.whole
  require measure(band, spot) == scale * slid
  claim band.has(spot)
}

proof fn straight_contact(
  spot: Spot,
  curtain: Curtain,
  obstacle: Panel,
  slide: Int,
  depth: Band,
  height: Band,
  width: Band,
) {
  require are_bands_of(curtain, obstacle, slide, depth, height, width)
  require are_all_at(spot, depth, height, width), curtain.corner.y == curtain.opposite.y
  claim rule.runs_into(curtain, obstacle, slide)

  (edge, to) = (curtain.corner.to(curtain.opposite), way(spot, curtain, obstacle))
  prove to.y == 0 and min(edge.z, 0) * spot.whole < to.z < max(edge.z, 0) * spot.whole

  // The instant when the curtain's middle is nearest to the spot, in halves.
  whole = 2 * spot.whole
  slid = max(min(slide, 0) * whole, min(max(slide, 0) * whole, 2 * to.x - edge.x * spot.whole))
  prove min(edge.x, 0) * whole < 2 * to.x - slid < max(edge.x, 0) * whole
  doubled = Spot { along: 2 * spot.along, up: 2 * spot.up, whole }
  contact_from(
    doubled,
    curtain,
    obstacle,
    slide,
    edge.x.abs(),
    slid * edge.x.abs(),
    (2 * to.x - slid) * edge.x.sign(),
  )
}

proof fn angled_contact(
  spot: Spot,
  curtain: Curtain,
  obstacle: Panel,
  slide: Int,
  depth: Band,
  height: Band,
  width: Band,
) {
  require are_bands_of(curtain, obstacle, slide, depth, height, width)
  require are_all_at(spot, depth, height, width), curtain.corner.y != curtain.opposite.y
  claim rule.runs_into(curtain, obstacle, slide)

  (edge, to) = (curtain.corner.to(curtain.opposite), way(spot, curtain, obstacle))
  prove min(edge.z, 0) * spot.whole < to.z < max(edge.z, 0) * spot.whole
  prove min(edge.y, 0) * spot.whole < to.y < max(edge.y, 0) * spot.whole
  aside = edge.y * to.x - edge.x * to.y
  prove measure(width, spot) == aside
  if edge.y > 0 {
    contact_from(spot, curtain, obstacle, slide, edge.y, aside, to.y)
  } else {
    contact_from(spot, curtain, obstacle, slide, -edge.y, -aside, -to.y)
  }
}

// `slid` and `across` are fractions over `scale * spot.whole`.
proof fn contact_from(
  spot: Spot,
  curtain: Curtain,
  obstacle: Panel,
  slide: Int,
  scale: Int,
  slid: Int,
  across: Int,
) {
  spec edge = curtain.corner.to(curtain.opposite)
  spec to = way(spot, curtain, obstacle)

  require spot.is_on_panel(), scale > 0, edge.x != 0 or edge.y != 0
  require min(slide, 0) * scale * spot.whole <= slid <= max(slide, 0) * scale * spot.whole
  require 0 < across < scale * spot.whole
  require scale * to.x == across * edge.x + slid, scale * to.y == across * edge.y
  require min(edge.z, 0) * spot.whole < to.z < max(edge.z, 0) * spot.whole

  claim rule.runs_into(curtain, obstacle, slide)

  (tall, high) = if edge.z > 0 { (Int(edge.z), to.z) } else { (-edge.z, -to.z) }
  contact = Contact {
    whole: tall * scale * spot.whole,
    slid: tall * slid,
    across: tall * across,
    high: scale * high,
    along: tall * scale * spot.along,
    up: tall * scale * spot.up,
  }

  prove is_contact(contact, curtain.panel(), obstacle, slide)
  area_takes_width_and_height(curtain)
}

spec fn is_post(post: Panel) -> Bool {
  post.along == post.corner
    and post.up == Place { ..post.corner, z: min(post.corner.z + 1, max_millimeters) }
}

proof fn post_stands_in(curtain: Curtain, post: Panel, slide: Int) {
  require is_post(post)
  claim rule.runs_into(curtain, post, slide) == rule.runs_into_target(curtain, post.corner, slide)

  prove every contact: Contact {
    if curtain.panel().has_area() and is_contact(contact, curtain.panel(), post, slide) {
      rule.runs_into_target(curtain, post.corner, slide)
    }
  } by {
    post_contact_is_target_contact(contact, curtain, post, slide)
  }

  (one, other) = (curtain.corner.z, curtain.opposite.z)
  prove every target_contact: TargetContact {
    if curtain.panel().has_area()
        and min(one, other) <= post.corner.z < max(one, other)
        and is_target_contact(target_contact, curtain, post.corner, slide) {
      rule.runs_into(curtain, post, slide)
    }
  } by {
    halfway_up = Spot { along: 0, up: 1, whole: 2 }
    contact_from(
      halfway_up,
      curtain,
      post,
      slide,
      target_contact.whole,
      2 * target_contact.slid,
      2 * target_contact.across,
    )
  }
}

proof fn post_contact_is_target_contact(
  contact: Contact,
  curtain: Curtain,
  post: Panel,
  slide: Int,
) {
  require is_post(post),
    curtain.panel().has_area(),
    is_contact(contact, curtain.panel(), post, slide)
  claim rule.runs_into_target(curtain, post.corner, slide)

  area_takes_width_and_height(curtain)
  (edge, to) = (curtain.corner.to(curtain.opposite), curtain.corner.to(post.corner))
  share_is_between(contact.high, contact.whole, edge.z)
  prove to.z * contact.whole <= contact.high * edge.z <= (to.z + 1) * contact.whole
  prove min(edge.z, 0) <= to.z < max(edge.z, 0)
  target_contact = TargetContact {
    whole: contact.whole,
    slid: contact.slid,
    across: contact.across,
  }

  prove is_target_contact(target_contact, curtain, post.corner, slide)
}

proof fn longer_way_runs_into_too(curtain: Curtain, obstacle: Panel, near: Int, far: Int) {
  require 0 <= near <= far or far <= near <= 0
  claim if rule.runs_into(curtain, obstacle, near) { rule.runs_into(curtain, obstacle, far) }

  prove every contact: Contact {
    if is_contact(contact, curtain.panel(), obstacle, near) {
      is_contact(contact, curtain.panel(), obstacle, far)
    }
  }
}

proof fn direction_decides(curtain: Curtain, panel: Panel, slide: Int) {
  spec middle =
    panel.across(panel.corner.to(curtain.corner)) + panel.across(panel.corner.to(curtain.opposite))
  spec rightward = panel.across(Offset { x: 1, y: 0, z: 0 })
  claim rule.heads_for(curtain, panel, slide)
    == (middle.sign() * rightward.sign() * slide.sign() < 0)

  change = 2 * slide * rightward
  prove every instant: Instant {
    gap_at(instant, curtain, panel, slide) == (instant.whole * middle + instant.part * change).abs()
      and gap_at(instant, curtain, panel, 0) == (instant.whole * middle).abs()
  }

  prove every instant: Instant {
    if 0 < instant.part <= instant.whole and middle.sign() * rightward.sign() * slide.sign() >= 0 {
      gap_at(instant, curtain, panel, slide) >= gap_at(instant, curtain, panel, 0)
    }
  } by {
    like_signs_add_up(instant, middle, change)
  }

  // This is too soon for its middle to have passed the plane.
  soon = Instant { part: 1, whole: change.abs() + 1 }
  prove if middle.sign() * rightward.sign() * slide.sign() < 0 {
    gap_at(soon, curtain, panel, slide) < gap_at(soon, curtain, panel, 0)
  }
}

proof fn like_signs_add_up(instant: Instant, start: Int, change: Int) {
  require 0 < instant.part <= instant.whole, start.sign() * change.sign() >= 0
  claim (instant.whole * start + instant.part * change).abs() >= (instant.whole * start).abs()
}

proof fn shorter_way_gets_past_too(curtain: Curtain, obstacle: Panel, near: Int, far: Int) {
  require 0 <= near <= far or far <= near <= 0
  claim if rule.gets_past(curtain, obstacle, far) { rule.gets_past(curtain, obstacle, near) }

  longer_way_runs_into_too(curtain, obstacle, near, far)
  direction_decides(curtain, obstacle, near)
  direction_decides(curtain, obstacle, far)
}

// Says that the curtain gets this far to one side, and not to the next stop if there is one.
spec fn is_room_before(
  found: Int,
  curtain: Curtain,
  obstacle: Panel,
  side: Int,
  room: Int,
  step: Step,
) -> Bool {
  rule.gets_past(curtain, obstacle, side * found)
    and (found == room
      or (0 <= found < room
        and found % step == 0
        and not rule.gets_past(curtain, obstacle, side * min(found + step, room))))
}

proof fn one_side(
  found: Int,
  curtain: Curtain,
  obstacle: Panel,
  side: Int,
  room: Int,
  step: Step,
  distance: Int,
) {
  require side == -1 or side == 1, is_room_before(found, curtain, obstacle, side, room, step)
  require 0 <= distance <= room, distance % step == 0 or distance == room
  claim (distance <= found) == rule.gets_past(curtain, obstacle, side * distance)

  if distance <= found {
    shorter_way_gets_past_too(curtain, obstacle, side * distance, side * found)
  } else {
    // The way to any farther stop passes the next one.
    shorter_way_gets_past_too(curtain, obstacle, side * min(found + step, room), side * distance)
  }
}

proof fn both_sides(curtain: Curtain, obstacle: Panel, before: Stops, after: Stops, slide: Int) {
  require after.step == before.step
  require is_room_before(after.room_left, curtain, obstacle, -1, before.room_left, before.step)
  require is_room_before(after.room_right, curtain, obstacle, 1, before.room_right, before.step)
  claim after.has(slide) == (before.has(slide) and rule.gets_past(curtain, obstacle, slide))

  if before.has(slide) and slide < 0 {
    one_side(after.room_left, curtain, obstacle, -1, before.room_left, before.step, -slide)
  } else if before.has(slide) {
    // The right is the mirror image of the left.
    one_side(after.room_right, curtain, obstacle, 1, before.room_right, before.step, slide)
  }
}
