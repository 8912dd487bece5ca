// What each seat can see, worked out on vectors and on all cores.
import parallel
import ./cloud { Cloud, block_size, each_bit, each_member }
import ./geometry { Place }
import ./scene { Scene, Target }
import ./shadows { Cover, Scenery }
import ./views { Blocked, View, plain_survey }

pub fn house_of(scene: Scene) -> Cloud { Cloud(scene.seats.size, at => scene.seats[at].eye) }

// Returns the set of the seats that see a target.
pub fn seen_from(house: Cloud, scenery: Scenery, target: Place) -> List<u64> {
  var seats = house.everything(), covers = List<Cover>()
  scenery.cast(target, house, edit seats, edit covers)
  seats
}

// Returns the view from each seat.
pub fn survey(scene: Scene) -> List<View> {
  tested claim same as plain_survey

  scenery = Scenery(scene.panels())
  points = Cloud(scene.points.size, at => scene.points[at].place)
  var views = parallel.map(scene.seats, seat => {
    var open = points.everything(), covers = List<Cover>(), view = View {}
    scenery.cast(seat.eye, points, edit open, edit covers)
    for cover in covers {
      each_bit(cover.places, lane => view.blocked.push(Blocked {
        point: points.index_by_slot[Int(cover.block) * block_size + lane],
        panel: cover.panel,
      }))
    }

    view.blocked.sort_by_int(blocked => blocked.point)
    view
  })

  house = house_of(scene)
  for lamp, seats in parallel.map(scene.lamps, lamp => seen_from(house, scenery, lamp.place)) {
    each_member(seats, slot => views[house.index_by_slot[slot]].lamps_seen.push(lamp))
  }

  views
}
