// A survey in the form that the report and the map tell it: each restricted view once, with the
// seats that share it.
import ./ascending { Ascending }
import ./views { Verdict, View }

// The points that one panel is the first to hide, in the scene's order.
pub data Loss { panel: Size, points: Ascending }

// The losses are in the order of their first points.
pub data Restriction { losses: List<Loss>, lamps_seen: Ascending, seats: List<Size> = [] }

pub table verdict_for(loses_dancing: Bool, sees_lamp: Bool) -> Verdict {
  false | false => :clear
  true  | false => :loses_dancing
  false | true  => :sees_lamp
  true  | true  => :both
}

pub fn Restriction.verdict(self) -> Verdict {
  verdict_for(not @losses.is_empty(), not @lamps_seen.is_empty())
}

// The restrictions are in the order of their first seats. A seat's note is the number of its
// restriction, counting from 1, or 0 if it's clear.
pub data Survey { restrictions: List<Restriction>, note_by_seat: List<Size> }

// Groups the views plainly.
pub fn Survey.of(views: [View]) -> Survey {
  var seats_by_view = Map<View, List<Size>>()
  for seat, view in views {
    if view.verdict() != :clear { seats_by_view.get_or_insert(view, []).push(seat) }
  }

  var survey = Survey { restrictions: [], note_by_seat: List.filled(views.size, 0) }
  for view, seats in seats_by_view {
    var points_by_panel = Map<Size, List<Size>>()
    for blocked in view.blocked {
      points_by_panel.get_or_insert(blocked.panel, []).push(blocked.point)
    }

    survey.restrictions.push(Restriction {
      losses: points_by_panel.map((panel, points) => Loss { panel, points: Ascending.of(points) }),
      lamps_seen: Ascending.of(view.lamps_seen),
      seats,
    })

    for seat in seats { survey.note_by_seat[seat] = survey.restrictions.size }
  }

  survey
}

// How many seats have each verdict.
pub data Counts { by_verdict: [Int; 4] = [0; 4] }

pub fn Counts.add(edit self, verdict: Verdict, seats: Int) { @by_verdict[Int(verdict)] += seats }

pub fn Counts.of(self, verdict: Verdict) -> Int { @by_verdict[Int(verdict)] }

pub fn Survey.counts(self) -> Counts {
  var counts = Counts {}
  counts.add(:clear, @note_by_seat.count(note => note == 0))
  for restriction in @restrictions { counts.add(restriction.verdict(), restriction.seats.size) }
  counts
}
