test "a curtain stops at each step, and at both ends of its track" {
  corner = Place { x: 5000, y: 0, z: 0 }
  opposite = Place { x: 3000, y: 400, z: 8000 }
  leg = Curtain.hang("leg", corner, opposite, Track { left: 2750, right: 5200 })
    else panic("it fits")
  expect leg.stops(100).map(stop => stop.corner.x) == [5000, 4900, 5100, 4800, 5200, 4750]
  expect leg.stops(9000).map(stop => stop.corner.x) == [5000, 5200, 4750]

  full =
    Curtain.hang("leg", corner, opposite, Track { left: 3000, right: 5000 }) else panic("it fits")
  expect full.stops(1) == [full]
}
