// A ballet in one theater: all that the files give, and the scene that each act has of it.
import ./scene { Fixture, Scene, Target, belongs_to, is_in_act }

part proofs/ballet

// Files with no heading have one act, and no names.
pub type Ballet {
  pub readonly whole: Frozen<Scene>,
  pub readonly names: List<Text>,
  pub readonly acts: List<Frozen<Scene>>,
}
  claim @acts.size == max(@names.size, 1)
  claim every at, act in @acts { is_act_of(act, @whole, at) }

// Says that an act has the theater's seats and curtains, and its own things in their order.
pub spec fn is_act_of(act: Scene, whole: Scene, at: Int) -> Bool {
  act.seats == whole.seats
    and act.curtains == whole.curtains
    and act.points == targets_in(whole.points, at)
    and act.lamps == targets_in(whole.lamps, at)
    and act.fixtures
      == whole.fixtures
        .filter(fixture => belongs_to(fixture.heading, at))
        .map(fixture => Fixture { ..fixture, heading: [] })
}

spec fn targets_in(targets: [Target], at: Int) -> [Target] {
  targets
    .filter(target => belongs_to(target.heading, at))
    .map(target => Target { ..target, heading: [] })
}

fn unheaded(target: Target) -> Target { Target { name: target.name, place: target.place } }

pub fn Ballet.new(take whole: Scene, take names: List<Text> = []) -> Ballet {
  claim result.whole == whole and result.names == names

  // With nothing under a heading, an act is the whole scene, which needn't be copied.
  all = Frozen.of(whole)
  acts = if has_headings(all) {
    List.filled_by(max(names.size, 1), at => Frozen.of(act_of(all, at)))
  } else {
    List.filled(max(names.size, 1), all)
  }

  Ballet { whole: all, names, acts }
}

fn has_headings(scene: Scene) -> Bool {
  claim every at: Int { result or is_act_of(scene, scene, at) }

  scene.points.any(point => not point.heading.is_empty())
    or scene.lamps.any(lamp => not lamp.heading.is_empty())
    or scene.fixtures.any(fixture => not fixture.heading.is_empty())
}

fn act_of(whole: Scene, at: Size) -> Scene {
  claim is_act_of(result, whole, at)

  Scene {
    seats: whole.seats,
    points: whole.points.filter(point => is_in_act(point.heading, at)).map(unheaded),
    lamps: whole.lamps.filter(lamp => is_in_act(lamp.heading, at)).map(unheaded),
    fixtures: whole.fixtures
      .filter(fixture => is_in_act(fixture.heading, at))
      .map(fixture => Fixture { name: fixture.name, panel: fixture.panel }),
    curtains: whole.curtains,
  }
}

// Returns one act as a ballet of its own, with no headings.
pub fn Ballet.only(self, act: Size) -> Ballet {
  require act < @acts.size
  claim result.whole == @acts[act] and result.acts == [@acts[act]] and result.names.is_empty()

  Ballet(@acts[act])
}
