// Checks that moving the curtains takes no point of the dancing from any seat.
import parallel
import ./cloud { Cloud, block_size }
import ./geometry { Panel, Place }
import ./scene { Curtain }
import ./shadows { Cover, Scenery, are_in_sight, is_covered }
import ./sights {
  Gaze, Sights, are_all_covers, fixtures_of, panels_join, point_has_slot, seat_has_slot,
  slot_has_point, tell_all,
}
import ./views { Stage, is_visible, keeps_dancing }

part proofs/harm

// Returns true if a seat sees a point as the scene's curtains hang, and wouldn't with these.
pub fn takes_dancing(sights: Sights, moved: [Curtain]) -> Bool {
  spec scene = sights.scene
  claim result
    == not keeps_dancing(scene.seats, Stage.of(scene, scene.curtains), Stage.of(scene, moved))

  (before, after) = (Scenery.of(sights.scene.curtains), Scenery.of(moved))
  losers =
    parallel.filled_by(sights.house.blocks.size, block => has_loser(sights, block, before, after))
  proof all_blocks_are_all_seats(sights, losers, before.panels, after.panels)
  losers.has(true)
}

fn has_loser(sights: Sights, block: Size, before: Scenery, after: Scenery) -> Bool {
  claim result == is_losing_block(sights, block, before.panels, after.panels)

  var was = Gaze(sights), now = Gaze(sights)
  for seat in block * block_size..min((block + 1) * block_size, sights.house.size()) {
    // Most often the curtains hide nothing from a seat, and then it doesn't matter where they were.
    now.look(sights, seat, after)
    if now.covers.is_empty() {
      proof no_covers_lose_nothing(sights, seat, now.covers, before.panels, after.panels)
      continue
    }

    was.look(sights, seat, before)
    proof sets_show_a_loss(sights, seat, was.open, now.open, before.panels, after.panels)
    if has_more(was.open, now.open) { return true }
  }

  false
}

fn has_more(set: [u64], other: [u64]) -> Bool {
  require set.size == other.size
  claim result == not is_subset(set, other)

  for block, mask in set {
    more = mask & ~other[block]
    if more != 0 { return true }
  }

  false
}
