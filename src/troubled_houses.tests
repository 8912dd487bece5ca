// Makes up scenes and surveys that are awkward to put into words.
import random
import ./ballet { Ballet }
import ./evening { Evening }
import ./geometry { Panel, Place }
import ./headings { in_acts }
import ./restrictions { Survey }
import ./scene { Fixture, Heading, Scene, Seat, Target, is_in_act }
import ./views { Blocked, View }

const name_parts: List<Text> = [
  "a",
  "feet",
  " ",
  " ",
  "  ",
  ",",
  "<&>",
  "'\"",
  "é",
  "白鳥",
  "\u{301}",
  "\u{a0}",
  "\u{fffe}",
  "❤\u{fe0f}",
]

// As the reader requires, a name isn't empty, and has no space at either end.
fn any_name(edit rng: random.Rng) -> Text {
  var name = ""
  for _ in 0..rng.below(7) { name.add(name_parts[rng.below(name_parts.size)]) }
  if rng.below(15) == 0 { name.add("w".repeat(rng.below(130))) }
  if name.trim().is_empty() { "x" } else { name.trim() }
}

fn any_place(edit rng: random.Rng, reach: Int) -> Place {
  Place { x: rng.below(2 * reach) - reach, y: rng.below(2 * reach) - reach, z: rng.below(4000) }
}

pub fn troubled_house(seed: u64, has_acts: Bool) -> (Ballet, Evening) {
  var rng = random.new(seed), scene = Scene {}
  reach = [500, 3000, 20_000][rng.below(3)]
  sections = List.filled_by(3, _ => any_name(edit rng))
  for _ in 0..=rng.below(12) {
    section = sections[rng.below(3)]
    scene.seats.push(Seat { section, name: any_name(edit rng), eye: any_place(edit rng, reach) })
  }

  for _ in 0..=rng.below(40) {
    scene.points.push(Target { name: any_name(edit rng), place: any_place(edit rng, reach) })
  }

  for _ in 0..rng.below(12) {
    scene.lamps.push(Target { name: any_name(edit rng), place: any_place(edit rng, reach) })
  }

  for _ in 0..=rng.below(3) {
    panel = Panel.upright(any_place(edit rng, reach), any_place(edit rng, reach))
    scene.fixtures.push(Fixture { name: any_name(edit rng), panel })
  }

  var ballet = Ballet(scene)
  if has_acts {
    dealt = in_acts(scene, seed)
    ballet = Ballet(dealt.whole, dealt.names.map(_ => any_name(edit rng)))
  }

  // A seat often has the same trouble from one act to the next.
  views = List.filled_by(5, _ => any_view(edit rng, scene))
  usual = scene.seats.map(_ => rng.below(5))
  surveys = List.filled_by(ballet.acts.size, act => Survey.of(usual.map(own => {
    view_in_act(views[if rng.below(5) == 0 { rng.below(5) } else { own }], ballet.whole, act)
  })))

  (ballet, Evening.of(surveys))
}

// Returns the part of a view that's about one act's things, by their numbers in that act.
fn view_in_act(view: View, whole: Scene, act: Size) -> View {
  (points, lamps) = (whole.points.map(own => own.heading), whole.lamps.map(own => own.heading))
  panels = whole.fixtures.map(own => own.heading)
  View {
    blocked: view.blocked.filter_map(lost => Blocked {
      point: try number_in_act(points, lost.point, act),
      panel: try number_in_act(panels, lost.panel, act),
    }),
    lamps_seen: view.lamps_seen.filter_map(lamp => number_in_act(lamps, lamp, act)),
  }
}

fn number_in_act(headings: [Heading], at: Size, act: Size) -> Size? {
  if not is_in_act(headings[at], act) { return none }
  headings[..at].count(heading => is_in_act(heading, act))
}

fn any_view(edit rng: random.Rng, scene: Scene) -> View {
  var view = View {}
  (loses_dancing, sees_lamps) = (rng.below(3) > 0, rng.below(2) > 0)
  for point in 0..scene.points.size {
    if loses_dancing and rng.below(3) > 0 {
      view.blocked.push(Blocked { point, panel: rng.below(scene.fixtures.size) })
    }
  }

  for lamp in 0..scene.lamps.size {
    if sees_lamps and rng.below(3) > 0 { view.lamps_seen.push(lamp) }
  }

  view
}
