// What each seat can see past the curtains, worked out on vectors and on all cores.
import parallel
import ./ascending { Ascending }
import ./cloud { Cloud, block_size, each_bit }
import ./fingerprints { mix }
import ./restrictions { Counts, Loss, Restriction, Survey, verdict_for }
import ./scene { Curtain }
import ./shadows { Cover, Scenery }
import ./sights { Gaze, Sights }

// Counts the seats, without working out what each one loses.
pub fn counts(sights: Sights, curtains: [Curtain]) -> Counts {
  scenery = Scenery.of(curtains)
  var see_a_lamp = List.filled(sights.house.blocks.size, u64(0))
  for seats in sights.lamps_past(scenery) {
    for block, mask in seats { see_a_lamp[block] |= mask }
  }

  see_all_dancing = sights.see_all_dancing(scenery)
  var found = Counts {}
  for block, everyone in sights.house.full {
    for loses_dancing in [false, true] {
      seats = if loses_dancing {
        everyone & ~see_all_dancing[block]
      } else {
        see_all_dancing[block]
      }

      found.add(verdict_for(loses_dancing, false), (seats & ~see_a_lamp[block]).count_ones())
      found.add(verdict_for(loses_dancing, true), (seats & see_a_lamp[block]).count_ones())
    }
  }

  found
}

// What one seat sees, besides what the fixtures hide. `fingerprint` covers those too.
data Outlook { curtain_covers: List<Cover> = [], lamps_seen: List<Size> = [], fingerprint: u64 = 0 }

pub fn survey(sights: Sights, curtains: [Curtain]) -> Survey {
  outlooks = outlooks_past(sights, Scenery.of(curtains))
  var slot_by_seat = List<Size>.filled(outlooks.size, 0)
  for slot, seat in sights.house.index_by_slot { slot_by_seat[seat] = slot }

  var note_by_seat = List<Size>.filled(outlooks.size, 0), seats_by_note = List<List<Size>>()
  var note_by_key = Map<u64, Size>()
  for seat, slot in slot_by_seat {
    (covers, outlook) = (sights.covers_by_seat[slot][..], outlooks[slot])
    if covers.is_empty() and outlook == Outlook {} { continue }

    // If another view has the same fingerprint, this one takes the next key that's free.
    var key = outlook.fingerprint
    loop {
      note = note_by_key.get_or_insert(key, seats_by_note.size + 1)
      note_by_seat[seat] = note
      if note > seats_by_note.size {
        seats_by_note.push([seat])
        break
      }

      other = slot_by_seat[seats_by_note[note - 1][0]]
      if sights.covers_by_seat[other] == covers and outlooks[other] == outlook {
        seats_by_note[note - 1].push(seat)
        break
      }

      key +%= 1
    }
  }

  restrictions = parallel.map(seats_by_note, seats => {
    slot = slot_by_seat[seats[0]]
    var losses = List<Loss>()
    add_losses(edit losses, sights.covers_by_seat[slot], sights.points, 0)
    add_losses(
      edit losses,
      outlooks[slot].curtain_covers,
      sights.points,
      sights.scene.fixtures.size,
    )
    losses.sort_by(loss => loss.points.first)
    Restriction { losses, lamps_seen: Ascending.of(outlooks[slot].lamps_seen), seats }
  })

  Survey { restrictions, note_by_seat }
}

// Returns an outlook for each slot of the house.
fn outlooks_past(sights: Sights, curtains: Scenery) -> List<Outlook> {
  seats_by_lamp = sights.lamps_past(curtains)
  var outlooks = List.filled(sights.house.size(), Outlook {})
  outlooks.parallel_chunks(block_size, (first, edit block) => {
    for lamp, seats in seats_by_lamp {
      each_bit(seats[first / block_size], lane => block[lane].lamps_seen.push(lamp))
    }

    var gaze = Gaze(sights)
    for lane, edit outlook in block {
      gaze.look(sights, first + lane, curtains)
      outlook.curtain_covers = gaze.covers
      outlook.fingerprint =
        mix_covers(mix_covers(0, sights.covers_by_seat[first + lane]), gaze.covers)
      for lamp in outlook.lamps_seen { outlook.fingerprint = mix(outlook.fingerprint, u64(lamp)) }
    }
  })

  outlooks
}

fn mix_covers(fingerprint: u64, covers: [Cover]) -> u64 {
  var mixed = fingerprint
  for cover in covers {
    mixed = mix(mix(mixed, (u64(cover.panel) << 32) | cover.block), cover.places)
  }

  mixed
}

// Adds a loss for each panel in `covers`, whose numbers start from `first_panel` in the scene.
fn add_losses(edit losses: List<Loss>, covers: [Cover], cloud: Cloud, first_panel: Size) {
  if covers.is_empty() { return }

  // A set of bits puts the points back in the scene's order.
  var hidden = List.filled(cloud.blocks.size, u64(0)), count = 0
  for at, cover in covers {
    indexes = cloud.index_by_slot[Int(cover.block) * block_size..]
    each_bit(cover.places, lane => {
      point = Int(indexes[lane])
      hidden[point / 64] |= u64(1) << (point % 64)
    })

    count += cover.places.count_ones()
    if at + 1 < covers.size and covers[at + 1].panel == cover.panel { continue }

    losses.push(Loss { panel: first_panel + cover.panel, points: Ascending.of_set(hidden, count) })
    hidden.fill(0)
    count = 0
  }
}
