// Why sets of slots say of the scene's own seats, points and lamps what the plain survey does.
part of survey

proof fn sight_goes_both_ways(panels: [Panel], a: Place, b: Place) {
  claim is_visible(panels, a, b) == is_visible(panels, b, a)
}

proof fn lit_seat_sees_lamp(
  sights: Sights,
  curtains: [Panel],
  seats_by_lamp: [List<u64>],
  lamp: Int,
  slot: Int,
) {
  spec stage = sights.stage(curtains)

  require are_lit(seats_by_lamp, sights.scene.lamps, stage.panels, sights.house)
  require 0 <= lamp < seats_by_lamp.size, 0 <= slot < sights.house.places.size

  claim is_member(seats_by_lamp[lamp], slot) == stage.shows_lamp(sights.house.places[slot], lamp)

  (place, block, lane) = (sights.scene.lamps[lamp].place, slot / block_size, slot % block_size)
  sight_goes_both_ways(stage.panels, place, sights.house.places[slot])
}

proof fn all_slots_are_all_points(sights: Sights, curtains: [Panel], eye: Place) {
  spec stage = sights.stage(curtains)
  claim sees_all(stage.panels, eye, sights.points)
    == every point in 0..stage.points.size { stage.shows_point(eye, point) }

  points = sights.points
  if sees_all(stage.panels, eye, points) {
    prove every point in 0..stage.points.size { stage.shows_point(eye, point) } by {
      point_has_slot(sights, point)
      slot = Int(points.slot_by_index[point])
      prove has_bit(points.full[slot / block_size], slot % block_size)
    }
  } else if every point in 0..stage.points.size { stage.shows_point(eye, point) } {
    prove every block in 0..points.blocks.size {
      every lane in 0..block_size {
        not has_bit(points.full[block], lane)
          or is_visible(stage.panels, eye, points.at(block, lane))
      }
    } by {
      if block * block_size + lane < points.places.size { slot_has_point(sights, block, lane) }
    }
  }
}

spec fn is_union_at(union: u64, sets: [List<u64>], block: Int) -> Bool {
  every lane in 0..block_size {
    has_bit(union, lane) == any set in sets { has_bit(set.get(block) else 0, lane) }
  }
}

spec fn is_union(union: [u64], sets: [List<u64>]) -> Bool {
  every block in 0..union.size { is_union_at(union[block], sets, block) }
}

proof fn sets_give_verdict(
  sights: Sights,
  curtains: [Panel],
  seats_by_lamp: [List<u64>],
  see_a_lamp: [u64],
  see_all_dancing: [u64],
  slot: Int,
) {
  spec stage = sights.stage(curtains)

  require 0 <= slot < sights.house.places.size,
    are_lit(seats_by_lamp, sights.scene.lamps, stage.panels, sights.house)
  require see_a_lamp.size == sights.house.blocks.size, is_union(see_a_lamp, seats_by_lamp)
  require see_all_dancing.size == sights.house.blocks.size
  require every block, mask in see_all_dancing { sights.is_seeing_all(mask, block, curtains) }

  claim verdict_for(not is_member(see_all_dancing, slot), is_member(see_a_lamp, slot))
    == stage.verdict(sights.house.places[slot])

  (eye, block, lane) = (sights.house.places[slot], slot / block_size, slot % block_size)
  all_slots_are_all_points(sights, curtains, eye)
  prove is_member(see_all_dancing, slot) == sees_all(stage.panels, eye, sights.points)
  prove every lamp, seats in seats_by_lamp {
    has_bit(seats.get(block) else 0, lane) == stage.shows_lamp(eye, lamp)
  } by {
    lit_seat_sees_lamp(sights, curtains, seats_by_lamp, lamp, slot)
  }

  prove is_union_at(see_a_lamp[block], seats_by_lamp, block)
}

// Says that these are the lamps, among the first `count`, whose sets have this seat.
spec fn are_lamps_of(
  lamps: [Size],
  seats_by_lamp: [List<u64>],
  count: Int,
  block: Int,
  lane: Int,
) -> Bool {
  (every lamp in lamps { lamp < count and has_seat(seats_by_lamp, lamp, block, lane) })
    and (every lamp in 0..count {
      if has_seat(seats_by_lamp, lamp, block, lane) {
        any seen in lamps { seen == lamp }
      }
    })
}

spec fn has_seat(seats_by_lamp: [List<u64>], lamp: Int, block: Int, lane: Int) -> Bool {
  seats_by_lamp.get(lamp) is some(seats) and has_bit(seats.get(block) else 0, lane)
}

spec fn are_lamps_seen(lamps: [Size], eye: Place, stage: Stage) -> Bool {
  (every lamp in lamps { stage.shows_lamp(eye, lamp) })
    and (every lamp in 0..stage.lamps.size {
      if stage.shows_lamp(eye, lamp) {
        any seen in lamps { seen == lamp }
      }
    })
}

spec fn Outlook.is_from(self, slot: Int, sights: Sights, curtains: [Panel]) -> Bool {
  opaque

  sights.house.places.get(slot) is some(eye)
    and tell_all(
      sights.covers_by_seat[slot],
      @curtain_covers,
      fixtures_of(sights.scene),
      curtains,
      eye,
      sights.points,
    )
    and are_lamps_seen(@lamps_seen, eye, sights.stage(curtains))
}

proof fn outlook_is_true(
  outlook: Outlook,
  block: Int,
  lane: Int,
  sights: Sights,
  curtains: [Panel],
  seats_by_lamp: [List<u64>],
) {
  spec slot = block * block_size + lane
  spec is_lit =
    are_lit(seats_by_lamp, sights.scene.lamps, fixtures_of(sights.scene) + curtains, sights.house)

  require 0 <= lane < block_size, 0 <= slot < sights.house.places.size
  require tell_all(
    sights.covers_by_seat[slot],
    outlook.curtain_covers,
    fixtures_of(sights.scene),
    curtains,
    sights.house.places[slot],
    sights.points,
  )
  require are_lamps_of(outlook.lamps_seen, seats_by_lamp, seats_by_lamp.size, block, lane)

  claim if is_lit { outlook.is_from(slot, sights, curtains) }

  if is_lit {
    prove every lamp in 0..seats_by_lamp.size {
      has_seat(seats_by_lamp, lamp, block, lane)
        == sights.stage(curtains).shows_lamp(sights.house.places[slot], lamp)
    } by {
      lit_seat_sees_lamp(sights, curtains, seats_by_lamp, lamp, slot)
    }
  }
}

// Says that a seat has the same covers and outlook as the first seat with this note.
spec fn is_like_note(
  seat: Int,
  note: Int,
  seats_by_note: [List<Size>],
  slots: [u32],
  covers: [List<Cover>],
  outlooks: [Outlook],
) -> Bool {
  seats_by_note.get(note - 1) is some(seats)
    and seats.size > 0
    and are_alike(seat, seats[0], slots, covers, outlooks)
}

spec fn are_alike(
  seat: Int,
  first: Int,
  slots: [u32],
  covers: [List<Cover>],
  outlooks: [Outlook],
) -> Bool {
  opaque

  slots.get(seat) is some(slot)
    and slots.get(first) is some(other)
    and covers.get(slot) == covers.get(other)
    and outlooks.get(slot) == outlooks.get(other)
}

spec fn has_nothing(seat: Int, slots: [u32], covers: [List<Cover>], outlooks: [Outlook]) -> Bool {
  opaque

  slots.get(seat) is some(slot)
    and covers.get(slot) is some(own)
    and outlooks.get(slot) is some(outlook)
    and own.size == 0
    and outlook.curtain_covers.size == 0
    and outlook.lamps_seen.size == 0
}

spec fn is_grouping(
  note_by_seat: [Size],
  seats_by_note: [List<Size>],
  slots: [u32],
  covers: [List<Cover>],
  outlooks: [Outlook],
) -> Bool {
  (every seat, note in note_by_seat {
    if has_nothing(seat, slots, covers, outlooks) {
      note == 0
    } else {
      is_like_note(seat, note, seats_by_note, slots, covers, outlooks)
    }
  })
    and (every at, seats in seats_by_note {
      seats.size > 0 and have_note(seats, at + 1, note_by_seat)
    })
}

// The scene's number for the point in a slot, or -1 if there's none.
spec fn point_at(cloud: Cloud, block: Int, lane: Int) -> Int {
  if cloud.index_by_slot.get(block * block_size + lane) is some(index) { Int(index) } else { -1 }
}

spec fn has_point_below(cover: Cover, end: Int, cloud: Cloud, point: Int) -> Bool {
  any lane in 0..end {
    has_bit(cover.places, lane) and point_at(cloud, cover.block, lane) == point
  }
}

spec fn has_point(cover: Cover, cloud: Cloud, point: Int) -> Bool {
  opaque

  has_point_below(cover, block_size, cloud, point)
}

spec fn are_points_in(points: Ascending, covers: [Cover], cloud: Cloud) -> Bool {
  every point: Int {
    points.numbers().has(point) == any cover in covers { has_point(cover, cloud, point) }
  }
}

spec fn comes_from(loss: Loss, covers: [Cover], first_panel: Int, cloud: Cloud) -> Bool {
  opaque

  loss.points.count > 0 and every point in loss.points.numbers() {
    any cover in covers {
      loss.panel == first_panel + cover.panel and has_point(cover, cloud, point)
    }
  }
}

spec fn is_in_loss(cover: Cover, loss: Loss, cloud: Cloud) -> Bool {
  opaque

  every point: Int {
    if has_point(cover, cloud, point) { loss.points.numbers().has(point) }
  }
}

spec fn is_listed(cover: Cover, losses: [Loss], cloud: Cloud) -> Bool {
  any loss in losses { is_in_loss(cover, loss, cloud) }
}

proof fn run_is_a_loss(
  loss: Loss,
  covers: [Cover],
  from: Int,
  to: Int,
  first_panel: Int,
  cloud: Cloud,
) {
  require 0 <= from < to <= covers.size, are_points_in(loss.points, covers[from..to], cloud)
  require every at in from..to { loss.panel == first_panel + covers[at].panel }
  claim comes_from(loss, covers, first_panel, cloud)
  claim every at in from..to { is_in_loss(covers[at], loss, cloud) }

  unfold comes_from(loss, covers, first_panel, cloud)
  lane = masks.first_set_bit(covers[from].places)
  point = point_at(cloud, covers[from].block, lane)
  prove has_bit(covers[from].places, lane)
  prove has_point(covers[from..to][0], cloud, point)
  prove loss.points.numbers().has(point)
  prove every at in from..to { is_in_loss(covers[at], loss, cloud) } by {
    unfold is_in_loss(covers[at], loss, cloud)
    prove covers[from..to][at - from] == covers[at]
  }
}

spec fn are_losses_of(
  losses: [Loss],
  fixed: [Cover],
  hung: [Cover],
  first_curtain: Int,
  cloud: Cloud,
) -> Bool {
  (every loss in losses {
    comes_from(loss, fixed, 0, cloud) or comes_from(loss, hung, first_curtain, cloud)
  })
    and (every cover in fixed { is_listed(cover, losses, cloud) })
    and (every cover in hung { is_listed(cover, losses, cloud) })
}

spec fn are_same_lamps(packed: Ascending, lamps: [Size]) -> Bool {
  (every lamp in packed.numbers() {
    any seen in lamps { seen == lamp }
  }) and (every lamp in lamps { packed.numbers().has(lamp) })
}

spec fn is_made_of(
  restriction: Restriction,
  sights: Sights,
  covers: [Cover],
  outlook: Outlook,
) -> Bool {
  opaque

  are_losses_of(
    restriction.losses, covers, outlook.curtain_covers, sights.scene.fixtures.size, sights.points,
  ) and are_same_lamps(restriction.lamps_seen, outlook.lamps_seen)
}

proof fn covered_point_is_listed(
  covers: [Cover],
  losses: [Loss],
  cloud: Cloud,
  block: Int,
  lane: Int,
) {
  spec point = point_at(cloud, block, lane)

  require every cover in covers { is_listed(cover, losses, cloud) }

  claim if is_covered(covers, block, lane) {
    any loss in losses { loss.points.numbers().has(point) }
  }
}

proof fn losses_are_true(
  sights: Sights,
  curtains: [Panel],
  losses: [Loss],
  fixed: [Cover],
  hung: [Cover],
  eye: Place,
) {
  spec stage = sights.stage(curtains)
  spec first = sights.scene.fixtures.size

  require tell_all(fixed, hung, fixtures_of(sights.scene), curtains, eye, sights.points)
  require are_losses_of(losses, fixed, hung, first, sights.points)

  claim explain_points(losses, eye, stage)

  unfold tell_all(fixed, hung, fixtures_of(sights.scene), curtains, eye, sights.points)

  prove every point in 0..stage.points.size {
    stage.shows_point(eye, point) or any loss in losses { loss.points.numbers().has(point) }
  } by {
    slot = Int(sights.points.slot_by_index[point])
    (block, lane) = (slot / block_size, slot % block_size)
    covered_point_is_listed(fixed, losses, sights.points, block, lane)
    covered_point_is_listed(hung, losses, sights.points, block, lane)
  }
}

proof fn restriction_is_true(
  sights: Sights,
  curtains: [Panel],
  restriction: Restriction,
  outlook: Outlook,
  slot: Int,
) {
  spec stage = sights.stage(curtains)

  require 0 <= slot < sights.house.places.size, outlook.is_from(slot, sights, curtains)
  require is_made_of(restriction, sights, sights.covers_by_seat[slot], outlook)

  spec eye = sights.house.places[slot]
  claim explain_points(restriction.losses, eye, stage),
    explain_lamps(restriction.lamps_seen, eye, stage)
  claim (stage.verdict(eye) == :clear)
    == (sights.covers_by_seat[slot].size + outlook.curtain_covers.size + outlook.lamps_seen.size
      == 0)

  covers = sights.covers_by_seat[slot]
  losses_are_true(sights, curtains, restriction.losses, covers, outlook.curtain_covers, eye)
  verdict_follows(restriction, eye, stage)

  if restriction.losses.size > 0 {
    loss = restriction.losses[0]
    unfold comes_from(loss, covers, 0, sights.points)
  }
}

proof fn note_is_true(
  sights: Sights,
  curtains: [Panel],
  outlooks: [Outlook],
  seats_by_note: [List<Size>],
  restrictions: [Restriction],
  seat: Int,
  note: Int,
) {
  spec slots = sights.house.slot_by_index
  spec covers = sights.covers_by_seat

  require 0 <= seat < sights.scene.seats.size,
    are_made_of(restrictions, seats_by_note, sights, outlooks)
  require outlooks.size == sights.house.places.size,
    every slot, outlook in outlooks { outlook.is_from(slot, sights, curtains) }
  require if has_nothing(seat, slots, covers, outlooks) {
    note == 0
  } else {
    is_like_note(seat, note, seats_by_note, slots, covers, outlooks)
  }

  claim is_right_note(restrictions, note, sights.scene.seats[seat].eye, sights.stage(curtains))

  slot = Int(slots[seat])
  if note == 0 {
    nothing = Restriction { losses: [], lamps_seen: Ascending.new() }
    restriction_is_true(sights, curtains, nothing, outlooks[slot], slot)
  } else {
    restriction_is_true(sights, curtains, restrictions[note - 1], outlooks[slot], slot)
  }
}

spec fn is_made_for(
  restriction: Restriction,
  seats: [Size],
  sights: Sights,
  outlooks: [Outlook],
) -> Bool {
  restriction.seats == seats
    and seats.size > 0
    and sights.house.slot_by_index.get(seats[0]) is some(slot)
    and slot < outlooks.size
    and slot < sights.covers_by_seat.size
    and is_made_of(restriction, sights, sights.covers_by_seat[slot], outlooks[slot])
}

spec fn are_made_of(
  restrictions: [Restriction],
  seats_by_note: [List<Size>],
  sights: Sights,
  outlooks: [Outlook],
) -> Bool {
  restrictions.size == seats_by_note.size and every at, restriction in restrictions {
    is_made_for(restriction, seats_by_note[at], sights, outlooks)
  }
}

proof fn groups_are_true(
  sights: Sights,
  curtains: [Panel],
  outlooks: [Outlook],
  note_by_seat: [Size],
  seats_by_note: [List<Size>],
  restrictions: [Restriction],
) {
  spec slots = sights.house.slot_by_index
  spec stage = sights.stage(curtains)

  require outlooks.size == sights.house.places.size,
    every slot, outlook in outlooks { outlook.is_from(slot, sights, curtains) }
  require note_by_seat.size == slots.size,
    is_grouping(note_by_seat, seats_by_note, slots, sights.covers_by_seat, outlooks)
  require are_made_of(restrictions, seats_by_note, sights, outlooks)

  claim note_by_seat.size == sights.scene.seats.size
  claim every at, seat in sights.scene.seats {
    is_right_note(restrictions, note_by_seat[at], seat.eye, stage)
  }

  claim every at, restriction in restrictions { have_note(restriction.seats, at + 1, note_by_seat) }

  prove every at, seat in sights.scene.seats {
    is_right_note(restrictions, note_by_seat[at], seat.eye, stage)
  } by {
    note_is_true(sights, curtains, outlooks, seats_by_note, restrictions, at, note_by_seat[at])
  }
}
