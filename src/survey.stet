// What each seat can see past the curtains, worked out on vectors and on all cores.
import parallel
import ./ascending { Ascending }
import ./cloud { Cloud, block_size, each_bit, has_slot, is_member }
import ./fingerprints { mix }
import ./restrictions { Counts, Loss, Restriction, Survey, verdict_for }
import ./scene { Curtain }
import ./shadows { Cover, Scenery }
import ./sights { Gaze, Sights, are_lit, fixtures_of, see_lamp, sees_all }
import ./views { Stage, is_in_the_way, is_visible }
import ./geometry { Panel, Place, direction_is_ignored }

part proofs/survey

// Counts the seats, without working out what each one loses.
pub fn counts(sights: Sights, curtains: [Curtain]) -> Counts {
  spec stage = Stage.of(sights.scene, curtains)
  claim result.are_of(sights.scene.seats, stage)

  scenery = Scenery.of(curtains)
  seats_by_lamp = sights.lamps_past(scenery)
  see_a_lamp = in_any(seats_by_lamp, sights.house.blocks.size)
  see_all_dancing = sights.see_all_dancing(scenery)
  prove stage == sights.stage(scenery.panels)
  var found = Counts {}
  for seat, slot in sights.house.slot_by_index {
    invariant found.are_of(sights.scene.seats[..seat], stage)

    proof seat_has_slot(sights, seat)
    proof sets_give_verdict(
      sights, scenery.panels, seats_by_lamp, see_a_lamp, see_all_dancing, slot,
    )
    verdict = verdict_for(not has_slot(see_all_dancing, slot), has_slot(see_a_lamp, slot))
    prove verdict == stage.verdict(sights.scene.seats[seat].eye)
    found.add(verdict, 1)
  }

  found
}

// Returns the union of some sets, which each have this many blocks.
fn in_any(sets: [List<u64>], blocks: Size) -> List<u64> {
  claim result.size == blocks and is_union(result, sets)

  List.filled_by(blocks, block => in_any_at(sets, block))
}

inline fn in_any_at(sets: [List<u64>], block: Size) -> u64 {
  claim is_union_at(result, sets, block)

  var union: u64 = 0
  for at, set in sets {
    invariant is_union_at(union, sets[..at], block)

    union |= set[block]
  }

  union
}

// What one seat sees, besides what the fixtures hide. `fingerprint` covers those too.
data Outlook { curtain_covers: List<Cover> = [], lamps_seen: List<Size> = [], fingerprint: u64 = 0 }

pub fn survey(sights: Sights, curtains: [Curtain]) -> Survey {
  outlooks = outlooks_past(sights, Scenery.of(curtains))
  var slot_by_seat = List<Size>.filled(outlooks.size, 0)
  for slot, seat in sights.house.index_by_slot { slot_by_seat[seat] = slot }

  var note_by_seat = List<Size>.filled(outlooks.size, 0), seats_by_note = List<List<Size>>()
  var note_by_key = Map<u64, Size>()
  for seat, slot in slot_by_seat {
    (covers, outlook) = (sights.covers_by_seat[slot][..], outlooks[slot])
    if covers.is_empty() and outlook == Outlook {} { continue }

    // If another view has the same fingerprint, this one takes the next key that's free.
    var key = outlook.fingerprint
    loop {
      note = note_by_key.get_or_insert(key, seats_by_note.size + 1)
      note_by_seat[seat] = note
      if note > seats_by_note.size {
        seats_by_note.push([seat])
        break
      }

      other = slot_by_seat[seats_by_note[note - 1][0]]
      if sights.covers_by_seat[other] == covers and outlooks[other] == outlook {
        seats_by_note[note - 1].push(seat)
        break
      }

      key +%= 1
    }
  }

  restrictions = parallel.map(seats_by_note, seats => {
    slot = slot_by_seat[seats[0]]
    var losses = List<Loss>()
    add_losses(edit losses, sights.covers_by_seat[slot], sights.points, 0)
    add_losses(
      edit losses,
      outlooks[slot].curtain_covers,
      sights.points,
      sights.scene.fixtures.size,
    )
    losses.sort_by(loss => loss.points.first)
    Restriction { losses, lamps_seen: Ascending.of(outlooks[slot].lamps_seen), seats }
  })

  Survey { restrictions, note_by_seat }
}

// Returns an outlook for each slot of the house.
fn outlooks_past(sights: Sights, curtains: Scenery) -> List<Outlook> {
  seats_by_lamp = sights.lamps_past(curtains)
  var outlooks = List.filled(sights.house.size(), Outlook {})
  outlooks.parallel_chunks(block_size, (first, edit block) => {
    for lamp, seats in seats_by_lamp {
      each_bit(seats[first / block_size], lane => block[lane].lamps_seen.push(lamp))
    }

    var gaze = Gaze(sights)
    for lane, edit outlook in block {
      gaze.look(sights, first + lane, curtains)
      outlook.curtain_covers = gaze.covers
      outlook.fingerprint =
        mix_covers(mix_covers(0, sights.covers_by_seat[first + lane]), gaze.covers)
      for lamp in outlook.lamps_seen { outlook.fingerprint = mix(outlook.fingerprint, u64(lamp)) }
    }
  })

  outlooks
}

fn mix_covers(fingerprint: u64, covers: [Cover]) -> u64 {
  var mixed = fingerprint
  for cover in covers {
    mixed = mix(mix(mixed, (u64(cover.panel) << 32) | cover.block), cover.places)
  }

  mixed
}

// Adds a loss for each panel in `covers`, whose numbers start from `first_panel` in the scene.
fn add_losses(edit losses: List<Loss>, covers: [Cover], cloud: Cloud, first_panel: Size) {
  if covers.is_empty() { return }

  // A set of bits puts the points back in the scene's order.
  var hidden = List.filled(cloud.blocks.size, u64(0)), count = 0
  for at, cover in covers {
    indexes = cloud.index_by_slot[Int(cover.block) * block_size..]
    each_bit(cover.places, lane => {
      point = Int(indexes[lane])
      hidden[point / 64] |= u64(1) << (point % 64)
    })

    count += cover.places.count_ones()
    if at + 1 < covers.size and covers[at + 1].panel == cover.panel { continue }

    losses.push(Loss { panel: first_panel + cover.panel, points: Ascending.of_set(hidden, count) })
    hidden.fill(0)
    count = 0
  }
}
