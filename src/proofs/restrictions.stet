// Why grouping true views gives a true survey, and why its verdicts are then true.
part of restrictions

spec fn is_loss_in(loss: Loss, view: View) -> Bool {
  loss.points.count > 0
    and (every point in loss.points.numbers() {
      any lost in view.blocked { lost.point == point and lost.panel == loss.panel }
    })
    and (every lost in view.blocked {
      if lost.panel == loss.panel { loss.points.numbers().has(lost.point) }
    })
}

// Says that these losses and lamps are the view's, in another form.
spec fn tells(losses: [Loss], lamps: Ascending, view: View) -> Bool {
  opaque

  (every loss in losses { is_loss_in(loss, view) })
    and (every lost in view.blocked {
      any loss in losses { loss.panel == lost.panel }
    })
    and (every lamp in lamps.numbers() {
      any seen in view.lamps_seen { seen == lamp }
    })
    and (every lamp in view.lamps_seen { lamps.numbers().has(lamp) })
}

spec fn is_note_for(restrictions: [Restriction], note: Int, view: View) -> Bool {
  if view.verdict() == :clear { return note == 0 }
  1 <= note <= restrictions.size
    and tells(restrictions[note - 1].losses, restrictions[note - 1].lamps_seen, view)
}

pub spec fn Survey.is_grouping_of(self, views: [View]) -> Bool {
  @note_by_seat.size == views.size
    and (every at, view in views { is_note_for(@restrictions, @note_by_seat[at], view) })
    and (every at, restriction in @restrictions {
      have_note(restriction.seats, at + 1, @note_by_seat)
    })
}

proof fn true_view_is_explained(
  losses: [Loss],
  lamps: Ascending,
  view: View,
  eye: Place,
  stage: Stage,
) {
  require tells(losses, lamps, view), view.is_from(eye, stage)
  claim explain_points(losses, eye, stage), explain_lamps(lamps, eye, stage)
}

proof fn note_is_right(
  restrictions: [Restriction],
  note: Int,
  view: View,
  eye: Place,
  stage: Stage,
) {
  require is_note_for(restrictions, note, view), view.is_from(eye, stage)
  claim is_right_note(restrictions, note, eye, stage)

  if note > 0 {
    true_view_is_explained(
      restrictions[note - 1].losses,
      restrictions[note - 1].lamps_seen,
      view,
      eye,
      stage,
    )
  }
}

pub proof fn grouping_is_true(survey: Survey, views: [View], seats: [Seat], stage: Stage) {
  require survey.is_grouping_of(views), views.size == seats.size
  require every at, seat in seats { views[at].is_from(seat.eye, stage) }
  claim survey.is_of(seats, stage)

  prove every at, seat in seats {
    is_right_note(survey.restrictions, survey.note_by_seat[at], seat.eye, stage)
  } by {
    note_is_right(survey.restrictions, survey.note_by_seat[at], views[at], seat.eye, stage)
  }
}

pub proof fn verdict_follows(restriction: Restriction, eye: Place, stage: Stage) {
  require explain_points(restriction.losses, eye, stage),
    explain_lamps(restriction.lamps_seen, eye, stage)
  claim restriction.verdict() == stage.verdict(eye)
}

proof fn verdict_is_true(survey: Survey, note: Size, eye: Place, stage: Stage) {
  require is_right_note(survey.restrictions, note, eye, stage)
  claim survey.verdict(note) == stage.verdict(eye)

  if note > 0 { verdict_follows(survey.restrictions[note - 1], eye, stage) }
}

pub proof fn true_counts_are_equal(a: Counts, b: Counts, seats: [Seat], stage: Stage) {
  require a.are_of(seats, stage), b.are_of(seats, stage)
  claim a == b
}
