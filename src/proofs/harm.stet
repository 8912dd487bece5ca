// Why comparing sets of slots shows whether any of the scene's seats loses one of its points.
part of harm

spec fn is_part_of(mask: u64, other: u64) -> Bool {
  every lane in 0..block_size {
    if has_bit(mask, lane) { has_bit(other, lane) }
  }
}

spec fn is_subset(set: [u64], other: [u64]) -> Bool {
  set.size <= other.size and every block in 0..set.size { is_part_of(set[block], other[block]) }
}

spec fn keeps_points(eye: Place, before: Stage, after: Stage) -> Bool {
  every point in 0..before.points.size {
    if before.shows_point(eye, point) { after.shows_point(eye, point) }
  }
}

spec fn is_losing(sights: Sights, slot: Int, before: [Panel], after: [Panel]) -> Bool {
  opaque

  sights.house.places.get(slot) is some(eye)
    and not keeps_points(eye, sights.stage(before), sights.stage(after))
}

spec fn is_losing_block(sights: Sights, block: Int, before: [Panel], after: [Panel]) -> Bool {
  any slot in block * block_size..min((block + 1) * block_size, sights.house.places.size) {
    is_losing(sights, slot, before, after)
  }
}

proof fn no_covers_lose_nothing(
  sights: Sights,
  seat: Int,
  covers: [Cover],
  before: [Panel],
  after: [Panel],
) {
  spec fixtures = fixtures_of(sights.scene)

  require 0 <= seat < sights.house.places.size, covers.size == 0
  require tell_all(
    sights.covers_by_seat[seat],
    covers,
    fixtures,
    after,
    sights.house.places[seat],
    sights.points,
  )

  claim not is_losing(sights, seat, before, after)

  (eye, fixed) = (sights.house.places[seat], sights.covers_by_seat[seat])
  unfold tell_all(fixed, covers, fixtures, after, eye, sights.points)
  unfold are_all_covers(fixed, fixtures, eye, sights.points)
  prove every point in 0..sights.scene.points.size {
    if sights.stage(before).shows_point(eye, point) { sights.stage(after).shows_point(eye, point) }
  } by {
    slot = Int(sights.points.slot_by_index[point])
    panels_join(fixtures, before, eye, sights.scene.points[point].place)
    prove not is_covered(fixed, slot / block_size, slot % block_size)
  }
}

proof fn sets_show_a_loss(
  sights: Sights,
  seat: Int,
  was: [u64],
  now: [u64],
  before: [Panel],
  after: [Panel],
) {
  spec points = sights.points

  require 0 <= seat < sights.house.places.size
  require are_in_sight(
    was,
    points.full,
    sights.stage(before).panels,
    sights.house.places[seat],
    points,
  )
  require are_in_sight(
    now,
    points.full,
    sights.stage(after).panels,
    sights.house.places[seat],
    points,
  )

  claim is_losing(sights, seat, before, after) == not is_subset(was, now)

  eye = sights.house.places[seat]
  if is_subset(was, now) {
    prove every point in 0..sights.scene.points.size {
      if sights.stage(before).shows_point(eye, point) {
        sights.stage(after).shows_point(eye, point)
      }
    } by {
      point_has_slot(sights, point)
      slot = Int(points.slot_by_index[point])
      prove has_bit(was[slot / block_size], slot % block_size)
    }
  } else if keeps_points(eye, sights.stage(before), sights.stage(after)) {
    prove every block in 0..was.size {
      every lane in 0..block_size {
        if has_bit(was[block], lane) { has_bit(now[block], lane) }
      }
    } by {
      slot_has_point(sights, block, lane)
    }
  }
}

proof fn all_blocks_are_all_seats(sights: Sights, losers: [Bool], before: [Panel], after: [Panel]) {
  spec is_kept = keeps_dancing(sights.scene.seats, sights.stage(before), sights.stage(after))

  require losers.size == sights.house.blocks.size
  require every block, has_loser in losers {
    has_loser == is_losing_block(sights, block, before, after)
  }

  claim losers.has(true) == not is_kept

  if is_kept {
    prove every slot in 0..sights.house.places.size { not is_losing(sights, slot, before, after) }
  } else if not losers.has(true) {
    prove every at, seat in sights.scene.seats {
      keeps_points(seat.eye, sights.stage(before), sights.stage(after))
    } by {
      seat_has_slot(sights, at)
      slot = Int(sights.house.slot_by_index[at])
      unfold is_losing(sights, slot, before, after)
      prove not losers[slot / block_size]
    }
  }
}
