// What each seat could see if there were no curtains. The fixtures never move, so this is worked
// out once, and then serves the search and the surveys before and after it.
import parallel
import ./cloud { Cloud, block_size, each_bit }
import ./scene { Scene }
import ./shadows { Cover, Scenery }

pub type Sights {
  pub readonly scene: read Scene,
  pub readonly house: Cloud,  // the seats' eyes. A seat is known here by its slot.
  pub readonly points: Cloud,
  pub readonly covers_by_seat: List<List<Cover>>,  // the points that the fixtures hide
  pub readonly seats_by_lamp: List<List<u64>>,     // the seats that no fixture hides a lamp from
}

pub fn Sights.new(scene: Scene) -> Sights {
  (house, (points, fixtures)) = parallel.both_complete(
    () => Cloud(scene.seats.map(seat => seat.eye)),
    () => (
      Cloud(scene.points.map(point => point.place)),
      Scenery(scene.fixtures.map(fixture => fixture.panel)),
    ),
  )

  var covers_by_seat = List.filled(house.size(), List<Cover>())
  covers_by_seat.parallel_chunks(32, (first, edit chunk) => {
    everything = points.everything()
    var open = copy everything, covers = List<Cover>()
    for at in 0..chunk.size {
      fixtures.cast(house.place(first + at), points, edit open, edit covers)
      if covers.is_empty() { continue }
      chunk[at] = copy covers
      open.copy_from(everything)
    }
  })

  seats_by_lamp = parallel.map(scene.lamps, lamp => {
    var seats = house.everything(), covers = List<Cover>()
    fixtures.cast(lamp.place, house, edit seats, edit covers)
    seats
  })

  Sights { scene, house, points, covers_by_seat, seats_by_lamp }
}

// Looks from one seat after another, without new lists for each.
pub type Gaze {
  pub readonly open: List<u64>,           // the points in sight
  pub readonly covers: List<Cover> = [],  // the points that only the curtains hide
  everything: List<u64>,
}

pub fn Gaze.new(sights: Sights) -> Gaze {
  Gaze { open: sights.points.everything(), everything: sights.points.everything() }
}

pub fn Gaze.look(edit self, sights: Sights, seat: Size, curtains: Scenery) {
  @open.copy_from(@everything)
  for cover in sights.covers_by_seat[seat] { @open[cover.block] &= ~cover.places }
  curtains.cast(sights.house.place(seat), sights.points, edit @open, edit @covers)
}

// Returns the set of the seats that see every point past these curtains.
pub fn Sights.see_all_dancing(self, curtains: Scenery) -> List<u64> {
  every_point = @points.everything()
  var seats = @house.everything()
  seats.parallel_each((block, edit mask) => {
    each_bit(mask, lane => {
      seat = block * block_size + lane
      if @covers_by_seat[seat].is_empty()
          and not curtains.hides_any(@house.place(seat), @points, every_point) {
        return
      }

      mask &= ~(u64(1) << lane)
    })
  })

  seats
}
