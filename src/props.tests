// The places, curtains and scenes that tests set up by hand.
import ./geometry { Millimeters, Place, max_millimeters }
import ./scene { Curtain, Scene, Seat, Target, Track }

pub fn at(x: Millimeters, y: Millimeters, z: Millimeters) -> Place { Place { x, y, z } }

const longest_track = Track { left: -max_millimeters, right: max_millimeters }

pub fn hung(corner: Place, opposite: Place, track: Track = longest_track) -> Curtain {
  Curtain.hang("", corner, opposite, track) else panic("it's on its track")
}

// A curtain that runs straight across the stage between two values of x, and is 8 m high.
pub fn leg(from: Int, to: Int, y: Int = 0, track: Track = longest_track) -> Curtain {
  hung(at(from, y, 0), at(to, y, 8000), track)
}

// One seat looks straight upstage at a dancer's foot. A curtain at y = 0 is halfway between them.
pub fn one_seat(curtains: List<Curtain>) -> Scene {
  Scene {
    seats: [Seat { section: "", name: "", eye: at(0, -5000, 1000) }],
    points: [Target { name: "", place: at(0, 5000, 0) }],
    curtains,
  }
}
