// What each seat can see, worked out on vectors and on all cores.
import parallel
import ./geometry { Panel, Place }
import ./scene { Scene }
import ./shadows { House, each_seat }
import ./views { Blocked, View, plain_survey }

// The seats from which this panel is the first to hide a target.
pub data Cover { panel: Size, seats: List<u64> }

// Every seat is either in one of a target's covers, or among those that see it.
pub data Visibility { covers: List<Cover>, seen_from: List<u64> }

pub fn house_of(scene: Scene) -> House { House(scene.seats.map(seat => seat.eye)) }

pub fn visibility(house: House, panels: [Panel], target: Place) -> Visibility {
  var covers = List<Cover>(), seen_from = house.everyone()
  for at, panel in panels {
    seats = house.hidden(panel, target, seen_from) else continue
    for block, mask in seats { seen_from[block] &= ~mask }
    covers.push(Cover { panel: at, seats })
  }

  Visibility { covers, seen_from }
}

// Returns the view from each seat.
pub fn survey(scene: Scene) -> List<View> {
  tested claim same as plain_survey

  house = house_of(scene)
  panels = scene.panels()
  var views = List.filled(scene.seats.size, View {})
  for point, found in parallel.map(scene.points, point => visibility(house, panels, point.place)) {
    for cover in found.covers {
      each_seat(cover.seats, seat => views[seat].blocked.push(Blocked {
        point,
        panel: cover.panel,
      }))
    }
  }

  for lamp, found in parallel.map(scene.lamps, lamp => visibility(house, panels, lamp.place)) {
    each_seat(found.seen_from, seat => views[seat].lamps_seen.push(lamp))
  }

  views
}
