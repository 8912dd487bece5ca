// Upright boxes, in whole millimeters.
import ./geometry { Millimeters, Place }

pub data Extent { low: Place, high: Place }
  where low.x <= high.x and low.y <= high.y and low.z <= high.z

pub spec fn Extent.has(self, place: Place) -> Bool {
  @low.x <= place.x <= @high.x and @low.y <= place.y <= @high.y and @low.z <= place.z <= @high.z
}

pub spec fn Extent.is_within(self, outer: Extent) -> Bool { outer.has(@low) and outer.has(@high) }

pub fn Extent.at(place: Place) -> Extent { Extent { low: place, high: place } }

pub inline fn Extent.joined(self, other: Extent) -> Extent {
  claim @is_within(result) and other.is_within(result)

  Extent {
    low: Place {
      x: min(@low.x, other.low.x),
      y: min(@low.y, other.low.y),
      z: min(@low.z, other.low.z),
    },
    high: Place {
      x: max(@high.x, other.high.x),
      y: max(@high.y, other.high.y),
      z: max(@high.z, other.high.z),
    },
  }
}

pub fn Extent.around(places: [Place]) -> Extent {
  require not places.is_empty()
  claim every place in places { result.has(place) }

  var extent = Extent.at(places[0])
  for place in places { extent = extent.joined(Extent.at(place)) }

  extent
}

// The center is rounded toward the origin, so that going `half` each way from it covers the extent
// and gets no farther from the origin than the extent does.
pub fn Extent.center(self) -> Place {
  Place { x: (@low.x + @high.x) / 2, y: (@low.y + @high.y) / 2, z: (@low.z + @high.z) / 2 }
}

pub fn Extent.half(self) -> Place {
  Place { x: half_of(@low.x, @high.x), y: half_of(@low.y, @high.y), z: half_of(@low.z, @high.z) }
}

// Returns how far it gets from the origin on each axis.
pub fn Extent.reach(self) -> Place {
  Place { x: max(-@low.x, @high.x), y: max(-@low.y, @high.y), z: max(-@low.z, @high.z) }
}

fn half_of(low: Millimeters, high: Millimeters) -> Millimeters { (high - low + 1) / 2 }
