// Why a cast of the fixtures and then one of the curtains is as good as one of all the panels.
part of sights

pub proof fn panels_join(fixtures: [Panel], curtains: [Panel], eye: Place, place: Place) {
  claim is_visible(fixtures + curtains, eye, place)
    == (is_visible(fixtures, eye, place) and is_visible(curtains, eye, place))
}

spec fn is_uncovered(open: [u64], full: [u64], covers: [Cover]) -> Bool {
  open.size == full.size and every block in 0..open.size {
    every lane in 0..block_size {
      has_bit(open[block], lane)
        == (has_bit(full[block], lane) and not is_covered(covers, block, lane))
    }
  }
}

proof fn uncovered_is_in_sight(
  open: [u64],
  covers: [Cover],
  panels: [Panel],
  eye: Place,
  points: Cloud,
) {
  require is_uncovered(open, points.full, covers), are_all_covers(covers, panels, eye, points)
  claim are_in_sight(open, points.full, panels, eye, points), points.has_set(open)
}

proof fn blame_carries_on(fixtures: [Panel], curtains: [Panel], at: Int, eye: Place, place: Place) {
  claim if is_first_in_the_way(fixtures, at, eye, place) {
    is_first_in_the_way(fixtures + curtains, at, eye, place)
  }

  claim if is_visible(fixtures, eye, place) and is_first_in_the_way(curtains, at, eye, place) {
    is_first_in_the_way(fixtures + curtains, fixtures.size + at, eye, place)
  }
}

proof fn covers_carry_on(
  fixed: [Cover],
  hung: [Cover],
  start: [u64],
  fixtures: [Panel],
  curtains: [Panel],
  eye: Place,
  points: Cloud,
) {
  require are_all_covers(fixed, fixtures, eye, points),
    are_in_sight(start, points.full, fixtures, eye, points)
  require cover_the_rest(hung, start, curtains, eye, points)
  claim tell_all(fixed, hung, fixtures, curtains, eye, points)

  prove every cover in fixed {
    every lane in 0..block_size {
      if has_bit(cover.places, lane) {
        is_first_in_the_way(fixtures + curtains, cover.panel, eye, points.at(cover.block, lane))
      }
    }
  }

  prove blame_rightly(fixed, 0, fixtures + curtains, eye, points)
  prove every cover in hung {
    blame_rightly([cover], fixtures.size, fixtures + curtains, eye, points)
  } by {
    prove cover.is_true(start, curtains, eye, points)
    prove every lane in 0..block_size {
      if has_bit(cover.places, lane) {
        is_first_in_the_way(
          fixtures + curtains,
          fixtures.size + cover.panel,
          eye,
          points.at(cover.block, lane),
        )
      }
    } by {
      blame_carries_on(fixtures, curtains, cover.panel, eye, points.at(cover.block, lane))
    }
  }

  prove blame_rightly(hung, fixtures.size, fixtures + curtains, eye, points)
  prove every place: Place {
    is_visible(fixtures + curtains, eye, place)
      == (is_visible(fixtures, eye, place) and is_visible(curtains, eye, place))
  } by {
    panels_join(fixtures, curtains, eye, place)
  }
}

proof fn no_covers(
  covers: [Cover],
  fixtures: [Panel],
  curtains: [Panel],
  eye: Place,
  points: Cloud,
) {
  require are_all_covers(covers, fixtures, eye, points)
  claim sees_all(fixtures + curtains, eye, points)
    == (covers.size == 0 and are_in_sight(points.full, points.full, curtains, eye, points))

  unfold are_all_covers(covers, fixtures, eye, points)
  unfold sees_all(fixtures + curtains, eye, points)

  // A cover is never empty, so its first lane is a point that a fixture hides.
  if covers.size > 0 {
    (cover, lane) = (covers[0], masks.first_set_bit(covers[0].places))
    prove cover.is_true(points.full, fixtures, eye, points) and has_bit(cover.places, lane)
    prove has_bit(points.full[cover.block], lane)
      and not is_visible(fixtures, eye, points.at(cover.block, lane))
  }
}

pub proof fn seat_has_slot(sights: Sights, seat: Int) {
  require 0 <= seat < sights.scene.seats.size
  claim sights.house.slot_by_index.size == sights.scene.seats.size
  claim sights.house.slot_by_index[seat] < sights.house.places.size
  claim sights.house.places[sights.house.slot_by_index[seat]] == sights.scene.seats[seat].eye
}

pub proof fn point_has_slot(sights: Sights, point: Int) {
  require 0 <= point < sights.scene.points.size
  claim sights.points.slot_by_index.size == sights.scene.points.size

  spec slot = Int(sights.points.slot_by_index[point])
  claim slot < sights.points.places.size and sights.points.index_by_slot[slot] == point
  claim sights.points.at(slot / block_size, slot % block_size) == sights.scene.points[point].place
}

pub proof fn slot_has_point(sights: Sights, block: Int, lane: Int) {
  spec slot = block * block_size + lane

  require 0 <= slot < sights.points.places.size

  claim slot < sights.points.index_by_slot.size
    and sights.points.index_by_slot[slot] < sights.scene.points.size
  claim sights.scene.points[sights.points.index_by_slot[slot]].place
    == sights.points.at(block, lane)
}
