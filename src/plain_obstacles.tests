// Whether a curtain runs into something, worked out another way: it does unless a plane parts them.
import ./geometry { Offset, Panel, volume }
import ./scene { Curtain, Scene }

// Returns true if the way from `hung` to `moved` has nothing in it that the curtain hangs clear of.
pub fn can_slide(scene: Scene, hung: Curtain, moved: Curtain) -> Bool {
  places = (scene.points + scene.lamps).map(target => target.place)
  things = scene.fixtures.map(fixture => fixture.panel)
    + places.map(place => Panel { corner: place, along: place, up: place })
  things.all(thing => not runs_into(hung, moved, thing) or runs_into(hung, hung, thing))
}

// Asks about every instant of the curtain's way from `hung` to `moved`.
pub fn runs_into(hung: Curtain, moved: Curtain, thing: Panel) -> Bool {
  cloth = hung.panel()
  if not cloth.has_area() { return false }

  // They meet if some share of each of these adds up to the gap. A spot that's strictly inside the
  // curtain's rim takes more than none of its two edges, and less than all.
  gap = cloth.corner.to(thing.corner)
  edges = [cloth.corner.to(cloth.along), cloth.corner.to(cloth.up)]
  ways = edges[..]
    + [hung.corner.to(moved.corner), thing.along.to(thing.corner), thing.up.to(thing.corner)]

  // If any plane parts them, one does that lies along two of those ways or of the axes.
  directions = ways + axes
  for at, a in directions {
    for b in directions[..at] {
      var least: i128 = 0, most: i128 = 0
      for way in ways {
        if volume(a, b, way) < 0 { least += volume(a, b, way) } else { most += volume(a, b, way) }
      }

      needed = i128(volume(a, b, gap))
      if needed < least or needed > most { return false }
      needs_rim = (needed == least or needed == most) and edges.any(edge => volume(a, b, edge) != 0)
      if needs_rim { return false }
    }
  }

  true
}

const axes = [Offset { x: 1, y: 0, z: 0 }, Offset { x: 0, y: 1, z: 0 }, Offset { x: 0, y: 0, z: 1 }]
