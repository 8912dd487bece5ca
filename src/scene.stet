// What the production office supplies: a theater's seats and lamps, and a ballet's scenery.
import ./geometry { Millimeters, Panel, Place, max_millimeters }

pub data Seat { section: Text, name: Text, eye: Place }

// The numbers of the acts in the heading that a thing is under. With none, it's in every act.
pub type Heading = List<Size>

pub spec fn belongs_to(heading: [Size], act: Int) -> Bool {
  heading.size == 0 or any own in heading { own == act }
}

pub fn is_in_act(heading: [Size], act: Int) -> Bool {
  claim result == belongs_to(heading, act)

  heading.is_empty() or heading.any(own => own == act)
}

pub fn share_an_act(heading: [Size], other: [Size]) -> Bool {
  claim result == any act: Int { belongs_to(heading, act) and belongs_to(other, act) }

  heading.is_empty() or heading.any(act => is_in_act(other, act))
}

// Something to look at: a point of the dancing, or a backstage lamp.
pub data Target { name: Text, place: Place, heading: Heading = [] }

// A panel that can't move, such as a wall, a pillar or a piece of scenery.
pub data Fixture { name: Text, panel: Panel, heading: Heading = [] }

// The x of each end of a track, which runs straight across the stage.
pub data Track { left: Millimeters, right: Millimeters }

fn Track.has(self, x: Int) -> Bool { @left <= x <= @right }

// An upright panel, given by two opposite corners, that slides along a track.
pub type Curtain {
  pub readonly name: Text,
  pub readonly corner: Place,
  pub readonly opposite: Place,
  pub readonly track: Track,
}
  // Both edges of every curtain are on its track.
  claim @track.left <= @corner.x <= @track.right and @track.left <= @opposite.x <= @track.right

pub Curtain is Equal

// Returns none if an edge would be off the track.
pub fn Curtain.hang(name: Str, corner: Place, opposite: Place, track: Track) -> Curtain? {
  if not (track.has(corner.x) and track.has(opposite.x)) { return none }
  Curtain { name, corner, opposite, track }
}

pub fn Curtain.panel(self) -> Panel { Panel.upright(@corner, @opposite) }

pub fn Curtain.left_edge(self) -> Millimeters { min(@corner.x, @opposite.x) }

pub fn Curtain.right_edge(self) -> Millimeters { max(@corner.x, @opposite.x) }

// Returns how far it has slid to the right, from where the same curtain hung.
pub fn Curtain.slide_from(self, as_hung: Curtain) -> Int { @corner.x - as_hung.corner.x }

// Says that only the curtain's place along its track has changed.
pub spec fn is_slid(curtain: Curtain, original: Curtain) -> Bool {
  curtain.name == original.name
    and curtain.track == original.track
    and curtain.corner == Place { ..original.corner, x: curtain.corner.x }
    and curtain.opposite == Place { ..original.opposite, x: curtain.opposite.x }
    and curtain.opposite.x - curtain.corner.x == original.opposite.x - original.corner.x
}

pub type Step = Millimeters where it > 0

// The positions to try a curtain at, numbered from left to right: where it hangs, each whole number
// of steps from there, and both ends of the room that it has.
pub data Stops { room_left: Room, room_right: Room, step: Step }

pub type Room = Int where 0 <= it <= 2 * max_millimeters

// Returns the stops on the whole track, whatever is in the way.
pub fn Curtain.stops(self, step: Step) -> Stops {
  Stops { room_left: @left_edge() - @track.left, room_right: @track.right - @right_edge(), step }
}

pub fn Stops.are_on_track(self, curtain: Curtain) -> Bool {
  whole = curtain.stops(@step)
  @room_left <= whole.room_left and @room_right <= whole.room_right
}

// Returns the stop where the curtain hangs now.
pub fn Stops.home(self) -> Size { @room_left.ceil_div(@step) }

pub fn Stops.count(self) -> Size { @home() + 1 + @room_right.ceil_div(@step) }

// Says that sliding this far to the right leads to one of the stops.
pub spec fn Stops.has(self, slide: Int) -> Bool {
  -@room_left <= slide <= @room_right
    and (slide.abs() % @step == 0 or slide == -@room_left or slide == @room_right)
}

// Returns how far to the right the curtain has to slide to reach a stop.
pub fn Stops.slide(self, stop: Size) -> Int {
  claim @has(result)

  ((stop - @home()) * @step).clamp(-@room_left, @room_right)
}

// Returns how many stops take less of a slide than this.
pub fn Stops.count_below(self, slide: Int) -> Size {
  if slide <= -@room_left { return 0 }
  if slide > @room_right { @count() } else { @home() + slide.ceil_div(@step) }
}

// Lower is better: the nearer of two stops, and the left one if they're as near.
pub fn Stops.rank(self, stop: Size) -> (Int, Size) { (@slide(stop).abs(), stop) }

// The first stop to try, which is the one that ranks best, is where the curtain hangs.
pub proof fn home_comes_first(curtain: Curtain, stops: Stops, other: Size) {
  require stops.are_on_track(curtain)
  claim stops.home() < stops.count() and curtain.at_stop(stops, stops.home()) == curtain
  claim if other < stops.count() and other != stops.home() {
    stops.rank(stops.home()) < stops.rank(other)
  }
}

pub fn Curtain.at_stop(self, stops: Stops, stop: Size) -> Curtain {
  require stops.are_on_track(self)
  claim is_slid(result, self) and result.corner.x == @corner.x + stops.slide(stop)

  @slid(stops.slide(stop))
}

pub fn Curtain.slid(self, by: Int) -> Curtain {
  proved require @track.left <= @left_edge() + by and @right_edge() + by <= @track.right

  Curtain {
    ..self,
    corner: Place { ..@corner, x: @corner.x + by },
    opposite: Place { ..@opposite, x: @opposite.x + by },
  }
}

pub data Scene {
  seats: List<Seat> = [],
  points: List<Target> = [],  // A seat should see all of these.
  lamps: List<Target> = [],   // It should see none of these.
  fixtures: List<Fixture> = [],
  curtains: List<Curtain> = [],
}

// Returns every panel. The fixtures come first, so that a curtain is only blamed for a view that
// moving it might mend.
pub fn Scene.panels(self) -> List<Panel> {
  claim result.size == @fixtures.size + @curtains.size
  claim every at, fixture in @fixtures { result[at] == fixture.panel }
  claim every at, curtain in @curtains { result[@fixtures.size + at] == curtain.panel() }

  @fixtures.map(fixture => fixture.panel) + @curtains.map(curtain => curtain.panel())
}

// Returns the name of the panel at this position in `panels()`.
pub fn Scene.panel_name(self, panel: Size) -> Str {
  claim every at, fixture in @fixtures {
    if panel == at { result == fixture.name and @panels()[panel] == fixture.panel }
  }

  claim every at, curtain in @curtains {
    if panel == @fixtures.size + at {
      result == curtain.name and @panels()[panel] == curtain.panel()
    }
  }

  if panel < @fixtures.size {
    @fixtures[panel].name
  } else {
    @curtains[panel - @fixtures.size].name
  }
}
