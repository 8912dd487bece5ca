// What each seat could see if there were no curtains. The fixtures never move, so this is worked
// out once, and then serves the search and the surveys before and after it.
import masks
import parallel
import ./cloud { Cloud, block_size, each_bit, is_member }
import ./geometry { Panel, Place }
import ./scene { Scene, Target }
import ./shadows { Cover, Scenery, are_in_sight, cover_the_rest, is_covered }
import ./views { Stage, is_first_in_the_way, is_in_the_way, is_visible }

part proofs/sights

pub type Sights {
  pub readonly scene: read Scene,
  pub readonly house: Cloud,  // the seats' eyes. A seat is known here by its slot.
  pub readonly points: Cloud,
  pub readonly covers_by_seat: List<List<Cover>>,  // the points that the fixtures hide
  pub readonly seats_by_lamp: List<List<u64>>,     // the seats that no fixture hides a lamp from
}
  claim @house.is_of(@scene.seats.map(seat => seat.eye))
  claim @points.is_of(@scene.points.map(point => point.place))
  claim @covers_by_seat.size == @house.places.size and every seat, covers in @covers_by_seat {
    are_all_covers(covers, fixtures_of(@scene), @house.places[seat], @points)
  }
  claim are_lit(@seats_by_lamp, @scene.lamps, fixtures_of(@scene), @house)

pub spec fn fixtures_of(scene: Scene) -> [Panel] { scene.fixtures.map(fixture => fixture.panel) }

pub spec fn Sights.stage(self, curtains: [Panel]) -> Stage {
  Stage { points: @scene.points, lamps: @scene.lamps, panels: fixtures_of(@scene) + curtains }
}

pub spec fn are_all_covers(covers: [Cover], panels: [Panel], eye: Place, points: Cloud) -> Bool {
  opaque

  cover_the_rest(covers, points.full, panels, eye, points)
}

// Says that these are just the seats that see a lamp.
pub spec fn see_lamp(seats: [u64], lamp: Place, panels: [Panel], house: Cloud) -> Bool {
  opaque

  are_in_sight(seats, house.full, panels, lamp, house)
}

pub spec fn are_lit(
  seats_by_lamp: [List<u64>],
  lamps: [Target],
  panels: [Panel],
  house: Cloud,
) -> Bool {
  seats_by_lamp.size == lamps.size
    and every lamp, seats in seats_by_lamp { see_lamp(seats, lamps[lamp].place, panels, house) }
}

pub fn Sights.new(scene: Scene) -> Sights {
  claim result.scene == scene

  (house, (points, fixtures)) = parallel.both_complete(
    () => Cloud(scene.seats.map(seat => seat.eye)),
    () => (
      Cloud(scene.points.map(point => point.place)),
      Scenery(scene.fixtures.map(fixture => fixture.panel)),
    ),
  )

  covers_by_seat = covers_for_each(house.places, fixtures, points)
  seats_by_lamp = parallel.map(scene.lamps, lamp => seats_lit(lamp.place, fixtures, house))
  Sights { scene, house, points, covers_by_seat, seats_by_lamp }
}

fn covers_for_each(eyes: [Place], fixtures: Scenery, points: Cloud) -> List<List<Cover>> {
  claim result.size == eyes.size
  claim every seat, covers in result { are_all_covers(covers, fixtures.panels, eyes[seat], points) }

  var covers_by_seat = List.filled(eyes.size, List<Cover>())
  covers_by_seat.parallel_chunks(32, (first, edit chunk) => {
    find_covers(edit chunk, eyes, first, fixtures, points)
  })

  covers_by_seat
}

fn find_covers(
  edit chunk: [List<Cover>],
  eyes: [Place],
  first: Size,
  fixtures: Scenery,
  points: Cloud,
) {
  require first + chunk.size <= eyes.size
  claim every at, covers in chunk {
    are_all_covers(covers, fixtures.panels, eyes[first + at], points)
  }

  var open = copy points.full, covers = List<Cover>()
  for at in 0..chunk.size {
    open.copy_from(points.full)
    fixtures.cast(eyes[first + at], points, edit open, edit covers)
    chunk[at] = copy covers
  }
}

fn seats_lit(lamp: Place, fixtures: Scenery, house: Cloud) -> List<u64> {
  claim see_lamp(result, lamp, fixtures.panels, house)

  var seats = copy house.full, covers = List<Cover>()
  fixtures.cast(lamp, house, edit seats, edit covers)
  seats
}

// Returns, for each lamp, the seats that see it past these curtains.
pub fn Sights.lamps_past(self, curtains: Scenery) -> List<List<u64>> {
  claim are_lit(result, @scene.lamps, fixtures_of(@scene) + curtains.panels, @house)

  parallel.filled_by(@seats_by_lamp.size, lamp => @lamp_past(lamp, curtains))
}

fn Sights.lamp_past(self, lamp: Size, curtains: Scenery) -> List<u64> {
  require lamp < @scene.lamps.size
  spec place = @scene.lamps[lamp].place
  claim see_lamp(result, place, fixtures_of(@scene) + curtains.panels, @house)

  var seats = copy @seats_by_lamp[lamp], covers = List<Cover>()
  curtains.cast(@scene.lamps[lamp].place, @house, edit seats, edit covers)
  seats
}

// Looks from one seat after another, without new lists for each.
pub type Gaze {
  pub readonly open: List<u64>,           // the points in sight
  pub readonly covers: List<Cover> = [],  // the points that only the curtains hide
}

pub fn Gaze.new(sights: Sights) -> Gaze { Gaze { open: sights.points.full } }

// Says that the covers, whose panels are numbered from `first`, each blame the right one.
pub spec fn blame_rightly(
  covers: [Cover],
  first: Int,
  panels: [Panel],
  eye: Place,
  points: Cloud,
) -> Bool {
  every cover in covers {
    cover.places != 0
      and points.has_all(cover.block, cover.places)
      and every lane in 0..block_size {
        if has_bit(cover.places, lane) {
          is_first_in_the_way(panels, first + cover.panel, eye, points.at(cover.block, lane))
        }
      }
  }
}

// Says that the covers of the fixtures and of the curtains are true, and leave out no hidden point.
pub spec fn tell_all(
  fixed: [Cover],
  hung: [Cover],
  fixtures: [Panel],
  curtains: [Panel],
  eye: Place,
  points: Cloud,
) -> Bool {
  opaque

  blame_rightly(fixed, 0, fixtures + curtains, eye, points)
    and blame_rightly(hung, fixtures.size, fixtures + curtains, eye, points)
    and every block in 0..points.blocks.size {
      every lane in 0..block_size {
        if block * block_size + lane < points.places.size {
          is_covered(fixed, block, lane)
            or is_covered(hung, block, lane)
            or is_visible(fixtures + curtains, eye, points.at(block, lane))
        }
      }
    }
}

pub fn Gaze.look(edit self, sights: Sights, seat: Size, curtains: Scenery) {
  require seat < sights.house.places.size
  spec eye = sights.house.places[seat]
  spec fixtures = fixtures_of(sights.scene)
  claim are_in_sight(@open, sights.points.full, fixtures + curtains.panels, eye, sights.points)
  claim tell_all(
    sights.covers_by_seat[seat],
    @covers,
    fixtures,
    curtains.panels,
    eye,
    sights.points,
  )

  uncovered(edit @open, sights.points, sights.covers_by_seat[seat])
  spec past_fixtures = @open
  proof uncovered_is_in_sight(@open, sights.covers_by_seat[seat], fixtures, eye, sights.points)
  curtains.cast(sights.house.place(seat), sights.points, edit @open, edit @covers)
  proof covers_carry_on(
    sights.covers_by_seat[seat],
    @covers,
    past_fixtures,
    fixtures,
    curtains.panels,
    eye,
    sights.points,
  )
}

// Sets `open` to the points that aren't in any of these covers.
inline fn uncovered(edit open: [u64], points: Cloud, covers: [Cover]) {
  claim is_uncovered(open, points.full, covers)

  open.copy_from(points.full)
  for cover in covers { open[cover.block] &= ~cover.places }
}

pub spec fn sees_all(panels: [Panel], eye: Place, points: Cloud) -> Bool {
  opaque

  are_in_sight(points.full, points.full, panels, eye, points)
}

// Returns the set of the seats that see every point past these curtains.
pub fn Sights.see_all_dancing(self, curtains: Scenery) -> List<u64> {
  claim result.size == @house.blocks.size
  claim every block, mask in result { @is_seeing_all(mask, block, curtains.panels) }

  parallel.filled_by(@house.blocks.size, block => @see_all_in(block, curtains))
}

// Returns the set of the seats that see every point of every act past these curtains.
pub fn see_all_evening(acts: [Sights], curtains: Scenery) -> List<u64> {
  var seats = copy acts[0].house.full
  for sights in acts {
    for block, in_act in sights.see_all_dancing(curtains) { seats[block] &= in_act }
  }

  seats
}

pub spec fn Sights.is_seeing_all(self, mask: u64, block: Int, curtains: [Panel]) -> Bool {
  every lane in 0..block_size {
    has_bit(mask, lane)
      == (block * block_size + lane < @house.places.size
        and sees_all(fixtures_of(@scene) + curtains, @house.at(block, lane), @points))
  }
}

fn Sights.see_all_in(self, block: Size, curtains: Scenery) -> u64 {
  claim @is_seeing_all(result, block, curtains.panels)

  var seats: u64 = 0
  for lane in 0..block_size {
    invariant every other in 0..block_size {
      has_bit(seats, other)
        == (other < lane
          and block * block_size + other < @house.places.size
          and sees_all(fixtures_of(@scene) + curtains.panels, @house.at(block, other), @points))
    }

    seat = block * block_size + lane
    if seat < @house.size() and @sees_all_from(seat, curtains) { seats |= u64(1) << lane }
  }

  seats
}

inline fn Sights.sees_all_from(self, seat: Size, curtains: Scenery) -> Bool {
  require seat < @house.places.size
  claim result == sees_all(fixtures_of(@scene) + curtains.panels, @house.places[seat], @points)

  proof no_covers(
    @covers_by_seat[seat],
    fixtures_of(@scene),
    curtains.panels,
    @house.places[seat],
    @points,
  )
  @covers_by_seat[seat].is_empty()
    and not curtains.hides_any(@house.place(seat), @points, @points.full)
}
