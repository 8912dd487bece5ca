// Whether a curtain runs into something, worked out another way: it does unless a plane parts them.
import ./geometry { Offset, Panel, Place, volume }
import ./scene { Curtain, Scene }

// Returns true if the way from `hung` to `moved` has nothing in it that the curtain hangs clear of,
// and doesn't set off toward an upright panel that it hangs in.
pub fn can_slide(scene: Scene, hung: Curtain, moved: Curtain) -> Bool {
  slide = moved.corner.x - hung.corner.x
  for fixture in scene.fixtures {
    is_stopped = if runs_into(hung, hung, fixture.panel) {
      is_vertical(fixture.panel) and sets_off_toward(hung, slide, fixture.panel)
    } else {
      runs_into(hung, moved, fixture.panel)
    }

    if is_stopped { return false }
  }

  (scene.points + scene.lamps).all(
    target => not runs_over(hung, moved, target.place) or runs_over(hung, hung, target.place)
  )
}

// A point or a lamp is run into alike at any height from the hem up to, but not including, the top.
fn runs_over(hung: Curtain, moved: Curtain, place: Place) -> Bool {
  (hem, top) = (min(hung.corner.z, hung.opposite.z), max(hung.corner.z, hung.opposite.z))
  if place.z < hem or place.z >= top { return false }

  strip = Curtain.hang(
    "",
    Place { ..hung.corner, z: -1 },
    Place { ..hung.opposite, z: 1 },
    hung.track,
  ) else panic("it's on its track")
  spot = Place { ..place, z: 0 }
  runs_into(strip, strip.slid(moved.corner.x - hung.corner.x), Panel {
    corner: spot,
    along: spot,
    up: spot,
  })
}

// A panel is vertical if it's seen edge-on from above.
fn is_vertical(panel: Panel) -> Bool {
  corners = [panel.corner, panel.along, panel.up].map(corner => Place { ..corner, z: 0 })
  not Panel { corner: corners[0], along: corners[1], up: corners[2] }.has_area()
}

// Tries so small a part of a millimeter that the curtain's middle can't get past the panel's plane.
pub fn sets_off_toward(hung: Curtain, slide: Int, panel: Panel) -> Bool {
  (along, up) = (panel.corner.to(panel.along), panel.corner.to(panel.up))
  ends = [hung.corner, hung.opposite].map(end => i128(volume(along, up, panel.corner.to(end))))
  before = (ends[0] + ends[1]) * (1 << 50)
  after = before + volume(along, up, axes[0]) * slide.sign()
  after.abs() < before.abs()
}

// Asks about every instant of the curtain's way from `hung` to `moved`.
pub fn runs_into(hung: Curtain, moved: Curtain, thing: Panel) -> Bool {
  cloth = hung.panel()
  if not cloth.has_area() { return false }

  // They meet if some share of each of these adds up to the gap. A spot that's strictly inside the
  // curtain's rim takes more than none of its two edges, and less than all.
  gap = cloth.corner.to(thing.corner)
  edges = [cloth.corner.to(cloth.along), cloth.corner.to(cloth.up)]
  ways = edges[..]
    + [hung.corner.to(moved.corner), thing.along.to(thing.corner), thing.up.to(thing.corner)]

  // If any plane parts them, one does that lies along two of those ways or of the axes.
  directions = ways + axes
  for at, a in directions {
    for b in directions[..at] {
      var least: i128 = 0, most: i128 = 0
      for way in ways {
        if volume(a, b, way) < 0 { least += volume(a, b, way) } else { most += volume(a, b, way) }
      }

      needed = i128(volume(a, b, gap))
      if needed < least or needed > most { return false }
      needs_rim = (needed == least or needed == most) and edges.any(edge => volume(a, b, edge) != 0)
      if needs_rim { return false }
    }
  }

  true
}

const axes = [Offset { x: 1, y: 0, z: 0 }, Offset { x: 0, y: 1, z: 0 }, Offset { x: 0, y: 0, z: 1 }]
