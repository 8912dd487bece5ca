// Why sets of slots say of the scene's own seats, points and lamps what the plain survey does.
part of survey

proof fn seat_has_slot(sights: Sights, seat: Int) {
  require 0 <= seat < sights.scene.seats.size
  claim sights.house.slot_by_index.size == sights.scene.seats.size
  claim sights.house.slot_by_index[seat] < sights.house.places.size
  claim sights.house.places[sights.house.slot_by_index[seat]] == sights.scene.seats[seat].eye
}

proof fn point_has_slot(sights: Sights, point: Int) {
  require 0 <= point < sights.scene.points.size
  claim sights.points.slot_by_index.size == sights.scene.points.size

  spec slot = Int(sights.points.slot_by_index[point])
  claim slot < sights.points.places.size and sights.points.index_by_slot[slot] == point
  claim sights.points.at(slot / block_size, slot % block_size) == sights.scene.points[point].place
}

proof fn slot_has_point(sights: Sights, block: Int, lane: Int) {
  spec slot = block * block_size + lane

  require 0 <= slot < sights.points.places.size

  claim slot < sights.points.index_by_slot.size
    and sights.points.index_by_slot[slot] < sights.scene.points.size
  claim sights.scene.points[sights.points.index_by_slot[slot]].place
    == sights.points.at(block, lane)
}

proof fn sight_goes_both_ways(panels: [Panel], a: Place, b: Place) {
  claim is_visible(panels, a, b) == is_visible(panels, b, a)

  prove every panel in panels { is_in_the_way(panel, a, b) == is_in_the_way(panel, b, a) } by {
    unfold is_in_the_way(panel, a, b)
    unfold is_in_the_way(panel, b, a)
    direction_is_ignored(panel, a, b)
  }
}

proof fn lit_seat_sees_lamp(
  sights: Sights,
  curtains: [Panel],
  seats_by_lamp: [List<u64>],
  lamp: Int,
  slot: Int,
) {
  spec stage = sights.stage(curtains)

  require are_lit(seats_by_lamp, sights.scene.lamps, stage.panels, sights.house)
  require 0 <= lamp < seats_by_lamp.size, 0 <= slot < sights.house.places.size

  claim is_member(seats_by_lamp[lamp], slot) == stage.shows_lamp(sights.house.places[slot], lamp)

  (place, block, lane) = (sights.scene.lamps[lamp].place, slot / block_size, slot % block_size)
  unfold see_lamp(seats_by_lamp[lamp], place, stage.panels, sights.house)
  sight_goes_both_ways(stage.panels, place, sights.house.places[slot])
  prove sights.house.at(block, lane) == sights.house.places[slot]
    and has_bit(sights.house.full[block], lane)
}

proof fn all_slots_are_all_points(sights: Sights, curtains: [Panel], eye: Place) {
  spec stage = sights.stage(curtains)
  claim sees_all(stage.panels, eye, sights.points)
    == every point in 0..stage.points.size { stage.shows_point(eye, point) }

  points = sights.points
  unfold sees_all(stage.panels, eye, points)
  if sees_all(stage.panels, eye, points) {
    prove every point in 0..stage.points.size { stage.shows_point(eye, point) } by {
      point_has_slot(sights, point)
      slot = Int(points.slot_by_index[point])
      prove has_bit(points.full[slot / block_size], slot % block_size)
    }
  } else if every point in 0..stage.points.size { stage.shows_point(eye, point) } {
    prove every block in 0..points.blocks.size {
      every lane in 0..block_size {
        not has_bit(points.full[block], lane)
          or is_visible(stage.panels, eye, points.at(block, lane))
      }
    } by {
      if block * block_size + lane < points.places.size {
        slot_has_point(sights, block, lane)
        prove stage.shows_point(eye, points.index_by_slot[block * block_size + lane])
      }
    }
  }
}

spec fn is_union_at(union: u64, sets: [List<u64>], block: Int) -> Bool {
  every lane in 0..block_size {
    has_bit(union, lane) == any set in sets { has_bit(set.get(block) else 0, lane) }
  }
}

spec fn is_union(union: [u64], sets: [List<u64>]) -> Bool {
  every block in 0..union.size { is_union_at(union[block], sets, block) }
}

proof fn sets_give_verdict(
  sights: Sights,
  curtains: [Panel],
  seats_by_lamp: [List<u64>],
  see_a_lamp: [u64],
  see_all_dancing: [u64],
  slot: Int,
) {
  spec stage = sights.stage(curtains)

  require 0 <= slot < sights.house.places.size,
    are_lit(seats_by_lamp, sights.scene.lamps, stage.panels, sights.house)
  require see_a_lamp.size == sights.house.blocks.size, is_union(see_a_lamp, seats_by_lamp)
  require see_all_dancing.size == sights.house.blocks.size
  require every block, mask in see_all_dancing { sights.is_seeing_all(mask, block, curtains) }

  claim verdict_for(not is_member(see_all_dancing, slot), is_member(see_a_lamp, slot))
    == stage.verdict(sights.house.places[slot])

  (eye, block, lane) = (sights.house.places[slot], slot / block_size, slot % block_size)
  unfold stage.verdict(eye)
  all_slots_are_all_points(sights, curtains, eye)
  prove sights.is_seeing_all(see_all_dancing[block], block, curtains)
    and sights.house.at(block, lane) == eye
  prove is_member(see_all_dancing, slot) == sees_all(stage.panels, eye, sights.points)
  prove every lamp, seats in seats_by_lamp {
    has_bit(seats.get(block) else 0, lane) == stage.shows_lamp(eye, lamp)
  } by {
    lit_seat_sees_lamp(sights, curtains, seats_by_lamp, lamp, slot)
  }

  prove is_union_at(see_a_lamp[block], seats_by_lamp, block)
  prove is_member(see_a_lamp, slot)
    == any lamp in 0..stage.lamps.size { stage.shows_lamp(eye, lamp) }
}
