import random
import ./cloud { Cloud }
import ./grids { Grid }

test "a beam passes over no panel that crosses one of its lines" (grid: Grid, seed: u64) {
  var rng = random.new(seed), racks = Racks(40), met = List<Size>()
  panels = List.filled_by(40, _ => grid.curtain(edit rng).panel())
  for at, panel in panels { racks.put(at, panel, 0, 0) }

  (light, target) = (grid.place(edit rng), grid.place(edit rng))
  racks.each_in_beam(light, Cloud([target]).bounds, at => met.push(at))
  for at, panel in panels { expect met.has(at) or not panel.crosses(light, target) }
}
