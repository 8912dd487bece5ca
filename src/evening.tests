import ./views { Blocked, View }

type Index = Int where 0 <= it < 2
type ActCount = Int where 1 <= it <= 3

// For each seat and act: the panel that hides the point, if any does, and whether a lamp is seen.
test "a seat has what's wrong in any act, and shares a note only with the same views in all" (
  seats: List<[(Index?, Bool); 3]>,
  act_count: ActCount,
) {
  views = seats.map(own => own[..act_count].map(((hider, sees_lamp)) => View {
    blocked: if hider is some(panel) { [Blocked { point: 0, panel }] } else { [] },
    lamps_seen: if sees_lamp { [0] } else { [] },
  }))

  evening = Evening.of(List.filled_by(act_count, act => Survey.of(views.map(own => own[act]))))
  all_evening = views.map(own => View {
    blocked: own.flat_map(view => view.blocked),
    lamps_seen: own.flat_map(view => view.lamps_seen),
  })

  expect evening.verdicts == all_evening.map(view => view.verdict())
  for verdict in Verdict.all {
    expect evening.tally.evening.of(verdict) == evening.verdicts.count(own => own == verdict)
    for act, counts in evening.tally.by_act {
      expect counts.of(verdict) == views.count(own => own[act].verdict() == verdict)
    }
  }

  restricted = List<Size>.filled_by(seats.size, at => at).filter(at => all_evening[at] != View {})
  groups = restricted.group_by(at => views[at]).values()
  expect evening.seats_by_note == groups
  for seat, note in evening.note_by_seat {
    expect note == (groups.find_where(group => group.has(seat)) else -1) + 1
  }
}
