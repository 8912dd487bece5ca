import ./plain_search

fn nearest_first(curtain: Curtain, step: Step) -> List<Curtain> {
  stops = curtain.stops(step)
  numbers = List<Size>.filled_by(stops.count(), stop => stop).sorted_by(stop => stops.rank(stop))
  numbers.map(stop => curtain.at_stop(stops, stop))
}

test "a curtain stops at each step, and at both ends of its track" {
  corner = Place { x: 5000, y: 0, z: 0 }
  opposite = Place { x: 3000, y: 400, z: 8000 }
  leg = Curtain.hang("leg", corner, opposite, Track { left: 2750, right: 5200 })
    else panic("it fits")
  expect nearest_first(leg, 100).map(stop => stop.corner.x) == [5000, 4900, 5100, 4800, 5200, 4750]
  expect nearest_first(leg, 9000).map(stop => stop.corner.x) == [5000, 5200, 4750]

  full =
    Curtain.hang("leg", corner, opposite, Track { left: 3000, right: 5000 }) else panic("it fits")
  expect nearest_first(full, 1) == [full]
}

test "the numbered stops are the plain search's" (left: u8, right: u8, gap: u8, slide: i8) {
  track = Track { left: -Int(left), right: 10 + Int(right) }
  leg = Curtain.hang("", Place { x: 0, y: 0, z: 0 }, Place { x: 10, y: 0, z: 10 }, track)
    else panic("it fits")
  step = Int(gap) + 1
  listed = plain_search.stops(leg, step)
  expect nearest_first(leg, step) == listed
  expect leg.stops(step).count_below(slide) == listed.count(stop => stop.corner.x < slide)
}
