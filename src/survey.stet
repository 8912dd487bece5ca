// What each seat can see past the curtains, worked out on vectors and on all cores.
import masks
import parallel
import ./ascending { Ascending }
import ./cloud { Cloud, block_size, each_bit, has_slot, is_member }
import ./fingerprints { mix }
import ./geometry { Panel, Place, direction_is_ignored }
import ./restrictions {
  Loss, Restriction, Survey, are_verdicts_of, explain_lamps, explain_points, have_note,
  is_right_note, verdict_follows, verdict_for,
}
import ./scene { Curtain }
import ./shadows { Cover, Scenery, is_covered }
import ./sights {
  Gaze, Sights, are_lit, blame_rightly, fixtures_of, point_has_slot, seat_has_slot, see_lamp,
  sees_all, slot_has_point, tell_all,
}
import ./views { Stage, Verdict, is_first_in_the_way, is_in_the_way, is_visible }

part proofs/survey

// Returns the verdict on each seat, without working out what it loses.
pub fn verdicts(sights: Sights, curtains: [Curtain]) -> List<Verdict> {
  spec stage = Stage.of(sights.scene, curtains)
  claim are_verdicts_of(result, sights.scene.seats, stage)

  scenery = Scenery.of(curtains)
  seats_by_lamp = sights.lamps_past(scenery)
  see_a_lamp = in_any(seats_by_lamp, sights.house.blocks.size)
  see_all_dancing = sights.see_all_dancing(scenery)
  var found = List<Verdict>()
  for seat, slot in sights.house.slot_by_index {
    invariant are_verdicts_of(found, sights.scene.seats[..seat], stage)

    proof sets_give_verdict(
      sights, scenery.panels, seats_by_lamp, see_a_lamp, see_all_dancing, slot,
    )
    found.push(verdict_for(not has_slot(see_all_dancing, slot), has_slot(see_a_lamp, slot)))
  }

  found
}

// Returns the union of some sets, which each have this many blocks.
fn in_any(sets: [List<u64>], blocks: Size) -> List<u64> {
  claim result.size == blocks and is_union(result, sets)

  List.filled_by(blocks, block => in_any_at(sets, block))
}

inline fn in_any_at(sets: [List<u64>], block: Size) -> u64 {
  claim is_union_at(result, sets, block)

  var union: u64 = 0
  for set in sets { union |= set[block] }

  union
}

// What one seat sees, besides what the fixtures hide. `fingerprint` covers those too.
data Outlook { curtain_covers: List<Cover> = [], lamps_seen: List<Size> = [], fingerprint: u64 = 0 }

pub fn survey(sights: Sights, curtains: [Curtain]) -> Survey {
  claim result.is_of(sights.scene.seats, Stage.of(sights.scene, curtains))

  scenery = Scenery.of(curtains)
  outlooks = outlooks_past(sights, scenery)
  slots = sights.house.slot_by_index[..]
  (note_by_seat, seats_by_note) = group_seats(slots, sights.covers_by_seat, outlooks)
  restrictions = parallel.map(seats_by_note, seats => {
    slot = slots[seats[0]]
    restriction_for(sights, sights.covers_by_seat[slot], outlooks[slot], seats)
  })

  proof groups_are_true(sights, scenery.panels, outlooks, note_by_seat, seats_by_note, restrictions)
  Survey { restrictions, note_by_seat }
}

// Returns each seat's note, and the seats that have each note.
fn group_seats(
  slots: [u32],
  covers: [List<Cover>],
  outlooks: [Outlook],
) -> (List<Size>, List<List<Size>>) {
  claim result.0.size == slots.size and is_grouping(result.0, result.1, slots, covers, outlooks)

  var note_by_seat = List<Size>()
  var seats_by_note = List<List<Size>>()
  var note_by_key = Map<u64, Size>()
  note_by_seat.reserve_exact(slots.size)
  for seat, slot in slots {
    outlook = outlooks[slot]
    if covers[slot].is_empty()
        and outlook.curtain_covers.is_empty()
        and outlook.lamps_seen.is_empty() {
      note_by_seat.push(0)
      continue
    }

    note = find_note(edit note_by_key, seats_by_note, seat, slots, covers, outlooks)
    if note > seats_by_note.size {
      seats_by_note.push([seat])
    } else {
      seats_by_note[note - 1].push(seat)
    }

    note_by_seat.push(note)
  }

  (note_by_seat, seats_by_note)
}

// Returns the note of the seats that see what this one does, or the next note if there are none.
inline fn find_note(
  edit note_by_key: Map<u64, Size>,
  seats_by_note: [List<Size>],
  seat: Size,
  slots: [u32],
  covers: [List<Cover>],
  outlooks: [Outlook],
) -> Size {
  claim result == seats_by_note.size + 1
    or is_like_note(seat, result, seats_by_note, slots, covers, outlooks)

  // If another view has the same fingerprint, this one takes the next key that's free.
  slot = slots[seat]
  var key = outlooks[slot].fingerprint
  loop {
    note = note_by_key.get_or_insert(key, seats_by_note.size + 1)
    if note == seats_by_note.size + 1 { return note }

    other = slots[seats_by_note[note - 1][0]]
    if covers[other] == covers[slot] and outlooks[other] == outlooks[slot] { return note }
    key +%= 1
  }
}

fn restriction_for(
  sights: Sights,
  covers: [Cover],
  outlook: Outlook,
  seats: [Size],
) -> Restriction {
  claim is_made_of(result, sights, covers, outlook) and result.seats == seats

  var losses = losses_in(covers, sights.points, 0)
  losses.append(losses_in(outlook.curtain_covers, sights.points, sights.scene.fixtures.size))
  losses.sort_by(loss => loss.points.first)
  Restriction { losses, lamps_seen: Ascending.of(outlook.lamps_seen), seats }
}

// Returns an outlook for each slot of the house.
fn outlooks_past(sights: Sights, curtains: Scenery) -> List<Outlook> {
  claim result.size == sights.house.places.size
  claim every slot, outlook in result { outlook.is_from(slot, sights, curtains.panels) }

  seats_by_lamp = sights.lamps_past(curtains)
  var outlooks = List.filled(sights.house.size(), Outlook {})
  outlooks.parallel_chunks(block_size, (first, edit block) => {
    look_from(edit block, first, sights, curtains, seats_by_lamp)
  })

  outlooks
}

fn look_from(
  edit block: [Outlook],
  first: Size,
  sights: Sights,
  curtains: Scenery,
  seats_by_lamp: [List<u64>],
) {
  require first % block_size == 0,
    block.size <= block_size,
    first + block.size <= sights.house.size()
  claim if are_lit(
    seats_by_lamp,
    sights.scene.lamps,
    fixtures_of(sights.scene) + curtains.panels,
    sights.house,
  ) {
    every lane, outlook in block { outlook.is_from(first + lane, sights, curtains.panels) }
  }

  lamps_by_lane = lamps_in_sight(seats_by_lamp, first / block_size)
  var gaze = Gaze(sights)
  for lane in 0..block.size {
    gaze.look(sights, first + lane, curtains)
    lamps_seen = lamps_by_lane[lane]
    fingerprint = fingerprint_of(sights.covers_by_seat[first + lane], gaze.covers, lamps_seen)
    block[lane] = Outlook { curtain_covers: gaze.covers, lamps_seen, fingerprint }
    proof outlook_is_true(
      block[lane],
      first / block_size,
      lane,
      sights,
      curtains.panels,
      seats_by_lamp,
    )
  }
}

// Returns the lamps that each seat of one block sees.
fn lamps_in_sight(seats_by_lamp: [List<u64>], block: Size) -> List<List<Size>> {
  claim result.size == block_size
  claim every lane, lamps in result {
    are_lamps_of(lamps, seats_by_lamp, seats_by_lamp.size, block, lane)
  }

  var lamps_by_lane = List.filled(block_size, List<Size>())
  for lamp, seats in seats_by_lamp {
    each_bit(seats[block], next => {
      invariant every lane, lamps in lamps_by_lane {
        are_lamps_of(lamps, seats_by_lamp, lamp + Int(lane < next), block, lane)
      }

      lamps_by_lane[next].push(lamp)
    })
  }

  lamps_by_lane
}

fn fingerprint_of(covers: [Cover], curtain_covers: [Cover], lamps: [Size]) -> u64 {
  var mixed = mix_covers(mix_covers(0, covers), curtain_covers)
  for lamp in lamps { mixed = mix(mixed, u64(lamp)) }
  mixed
}

fn mix_covers(fingerprint: u64, covers: [Cover]) -> u64 {
  var mixed = fingerprint
  for cover in covers {
    mixed = mix(mix(mixed, (u64(cover.panel) << 32) | cover.block), cover.places)
  }

  mixed
}

// Returns a loss for each panel in `covers`, whose numbers start from `first_panel` in the scene.
fn losses_in(covers: [Cover], cloud: Cloud, first_panel: Size) -> List<Loss> {
  claim every loss in result { comes_from(loss, covers, first_panel, cloud) }
  claim every cover in covers { is_listed(cover, result, cloud) }

  if covers.is_empty() { return [] }
  var losses = List<Loss>(), hidden = List.filled(cloud.blocks.size, u64(0)), from = 0
  while from < covers.size {
    panel = covers[from].panel
    var to = from + 1
    while to < covers.size and covers[to].panel == panel { to += 1 }

    loss = Loss {
      panel: first_panel + panel,
      points: points_in(covers[from..to], cloud, edit hidden),
    }

    proof run_is_a_loss(loss, covers, from, to, first_panel, cloud)
    losses.push(loss)
    from = to
  }

  losses
}

// A set of bits, which is only scratch space, puts the points back in the scene's order.
inline fn points_in(covers: [Cover], cloud: Cloud, edit hidden: [u64]) -> Ascending {
  claim are_points_in(result, covers, cloud)

  hidden.fill(0)
  var count = 0
  for at, cover in covers {
    invariant every point: Int {
      is_member(hidden, point) == any done in covers[..at] { has_point(done, cloud, point) }
    }

    add_points(edit hidden, cover, cloud)
    count += cover.places.count_ones()
  }

  Ascending.of_set(hidden, count)
}

inline fn add_points(edit hidden: [u64], cover: Cover, cloud: Cloud) {
  claim every point: Int {
    is_member(hidden, point) == (is_member(old hidden, point) or has_point(cover, cloud, point))
  }

  spec before = hidden
  indexes = cloud.index_by_slot[Int(cover.block) * block_size..]
  each_bit(cover.places, lane => {
    invariant every point: Int {
      is_member(hidden, point)
        == (is_member(before, point) or has_point_below(cover, lane, cloud, point))
    }

    point = Int(indexes[lane])
    prove point == point_at(cloud, cover.block, lane)
    hidden[point / 64] |= u64(1) << (point % 64)
  })
}
