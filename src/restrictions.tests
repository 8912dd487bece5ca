import ./views { Blocked }

type Index = Int where 0 <= it < 2

// For each seat: the panel that hides each point, if any does, and whether it sees a lamp.
test "grouping keeps every seat's view, and the counts" (seats: List<([Index?; 3], Bool)>) {
  views = seats.map(((panels, sees_lamp)) => {
    var view = View { lamps_seen: if sees_lamp { [0] } else { [] } }
    for point, hider in panels {
      if hider is some(panel) { view.blocked.push(Blocked { point, panel }) }
    }

    view
  })

  survey = Survey.of(views)
  for verdict in Verdict.all {
    expect Counts.among(survey.verdicts()).of(verdict)
      == views.count(view => view.verdict() == verdict)
  }

  for seat, note in survey.note_by_seat {
    expect (note == 0) == (views[seat] == View {})
    if note == 0 { continue }
    restriction = survey.restrictions[note - 1]
    blocked = restriction.losses.flat_map(loss => loss.points.list()
      .map(point => Blocked { point, panel: loss.panel }))

    expect blocked.sorted_by(one => one.point) == views[seat].blocked
    expect restriction.verdict() == views[seat].verdict() and restriction.seats.has(seat)
  }
}
