// A survey in the form that the report and the map tell it: each restricted view once, with the
// seats that share it.
import ./ascending { Ascending }
import ./geometry { Place }
import ./scene { Seat }
import ./views { Stage, Verdict, View }

part proofs/restrictions

// The points that one panel is the first to hide, in the scene's order.
pub data Loss { panel: Size, points: Ascending }

// The losses are in the order of their first points.
pub data Restriction { losses: List<Loss>, lamps_seen: Ascending, seats: List<Size> = [] }

pub table verdict_for(loses_dancing: Bool, sees_lamp: Bool) -> Verdict {
  false | false => :clear
  true  | false => :loses_dancing
  false | true  => :sees_lamp
  true  | true  => :both
}

pub fn Restriction.verdict(self) -> Verdict {
  verdict_for(not @losses.is_empty(), not @lamps_seen.is_empty())
}

// Says that each loss is real and blames the first panel in the way, and that none is left out.
pub spec fn explain_points(losses: [Loss], eye: Place, stage: Stage) -> Bool {
  (every loss in losses {
    loss.points.count > 0
      and every point in loss.points.numbers() { stage.blames(eye, point, loss.panel) }
  })
    and (every point in 0..stage.points.size {
      stage.shows_point(eye, point) or any loss in losses { loss.points.numbers().has(point) }
    })
}

// Says that these are all the lamps in sight, and no others.
pub spec fn explain_lamps(lamps: Ascending, eye: Place, stage: Stage) -> Bool {
  (every lamp in lamps.numbers() { stage.shows_lamp(eye, lamp) })
    and (every lamp in 0..stage.lamps.size {
      if stage.shows_lamp(eye, lamp) { lamps.numbers().has(lamp) }
    })
}

// The restrictions are in the order of their first seats. A seat's note is the number of its
// restriction, counting from 1, or 0 if it's clear.
pub data Survey { restrictions: List<Restriction>, note_by_seat: List<Size> }

// Looks up a note in a list that has an item for each, from note 1. A clear seat's note has none.
pub inline fn for_note<T>(items: [T], note: Size) -> read T? {
  if note == 0 { none } else { items.get(note - 1) }
}

// Says that a note tells the whole truth about what's seen from this eye.
pub spec fn is_right_note(
  restrictions: [Restriction],
  note: Int,
  eye: Place,
  stage: Stage,
) -> Bool {
  if stage.verdict(eye) == :clear { return note == 0 }
  1 <= note <= restrictions.size
    and explain_points(restrictions[note - 1].losses, eye, stage)
    and explain_lamps(restrictions[note - 1].lamps_seen, eye, stage)
}

// Says that these are just the seats that have this note.
pub spec fn have_note(seats: [Size], note: Int, note_by_seat: [Size]) -> Bool {
  (every seat in seats { seat < note_by_seat.size and note_by_seat[seat] == note })
    and (every seat, own in note_by_seat {
      if own == note { seats.has(seat) }
    })
}

// What both versions promise of a survey: rules 1, 2 and 6 of NOTES.md.
pub spec fn Survey.is_of(self, seats: [Seat], stage: Stage) -> Bool {
  @note_by_seat.size == seats.size
    and (every at, seat in seats {
      is_right_note(@restrictions, @note_by_seat[at], seat.eye, stage)
    })
    and (every at, restriction in @restrictions {
      have_note(restriction.seats, at + 1, @note_by_seat)
    })
}

// Groups the views plainly.
pub fn Survey.of(views: [View]) -> Survey {
  claim result.is_grouping_of(views)

  var restrictions = List<Restriction>()
  var note_by_seat = List<Size>()
  var note_by_view = Map<View, Size>()
  for seat, view in views {
    invariant Survey { restrictions, note_by_seat }.is_grouping_of(views[..seat])
    invariant every known, note in note_by_view {
      1 <= note <= restrictions.size
        and tells(restrictions[note - 1].losses, restrictions[note - 1].lamps_seen, known)
    }

    if view.verdict() == :clear {
      note_by_seat.push(0)
      continue
    }

    note = note_by_view.get_or_insert(view, restrictions.size + 1)
    if note > restrictions.size { restrictions.push(Restriction.of(view)) }
    restrictions[note - 1].seats.push(seat)
    note_by_seat.push(note)
  }

  Survey { restrictions, note_by_seat }
}

fn Restriction.of(view: View) -> Restriction {
  claim tells(result.losses, result.lamps_seen, view) and result.seats.is_empty()

  var losses = List<Loss>()
  for lost in view.blocked {
    if not losses.any(loss => loss.panel == lost.panel) { losses.push(Loss.of(view, lost.panel)) }
  }

  Restriction { losses, lamps_seen: Ascending.of(view.lamps_seen) }
}

fn Loss.of(view: View, panel: Size) -> Loss {
  proved require any lost in view.blocked { lost.panel == panel }
  claim result.panel == panel and is_loss_in(result, view)

  points = view.blocked.filter(lost => lost.panel == panel).map(lost => lost.point)
  Loss { panel, points: Ascending.of(points) }
}

// How many seats have each verdict.
pub data Counts { by_verdict: [Int; 4] = [0; 4] }

pub fn Counts.add(edit self, verdict: Verdict, seats: Int) { @by_verdict[Int(verdict)] += seats }

pub fn Counts.of(self, verdict: Verdict) -> Int { @by_verdict[Int(verdict)] }

pub spec fn Counts.are_among(self, verdicts: [Verdict]) -> Bool {
  every verdict: Verdict { @of(verdict) == verdicts.count(own => own == verdict) }
}

pub fn Counts.among(verdicts: [Verdict]) -> Counts {
  claim result.are_among(verdicts)

  var counts = Counts {}
  for verdict in verdicts { counts.add(verdict, 1) }

  counts
}

// What both versions promise of their counts, which leaves them no room to differ.
pub spec fn Counts.are_of(self, seats: [Seat], stage: Stage) -> Bool {
  every verdict: Verdict {
    @of(verdict) == seats.count(seat => stage.verdict(seat.eye) == verdict)
  }
}

// Returns the verdict on the seats that have this note.
pub fn Survey.verdict(self, note: Size) -> Verdict {
  if for_note(@restrictions, note) is some(restriction) { restriction.verdict() } else { :clear }
}

// Returns the verdict on each seat.
pub fn Survey.verdicts(self) -> List<Verdict> { @note_by_seat.map(note => @verdict(note)) }

pub spec fn are_verdicts_of(verdicts: [Verdict], seats: [Seat], stage: Stage) -> Bool {
  verdicts.size == seats.size
    and every at, seat in seats { verdicts[at] == stage.verdict(seat.eye) }
}

// A true survey gives each seat its true verdict.
pub proof fn verdicts_are_true(survey: Survey, seats: [Seat], stage: Stage) {
  require survey.is_of(seats, stage)
  claim are_verdicts_of(survey.verdicts(), seats, stage)

  prove every at, seat in seats {
    survey.verdict(survey.note_by_seat[at]) == stage.verdict(seat.eye)
  } by {
    verdict_is_true(survey, survey.note_by_seat[at], seat.eye, stage)
  }
}
