// Why putting true surveys of the acts together gives a true survey of the evening.
part of evening

spec fn is_hiding(verdicts: [Verdict], seat: Int) -> Bool {
  verdicts.get(seat) is some(verdict) and (verdict == :loses_dancing or verdict == :both)
}

spec fn is_showing(verdicts: [Verdict], seat: Int) -> Bool {
  verdicts.get(seat) is some(verdict) and (verdict == :sees_lamp or verdict == :both)
}

spec fn joined(by_act: [List<Verdict>], seat: Int) -> Verdict {
  verdict_for(
    any verdicts in by_act { is_hiding(verdicts, seat) },
    any verdicts in by_act { is_showing(verdicts, seat) },
  )
}

spec fn are_joined(verdicts: [Verdict], by_act: [List<Verdict>]) -> Bool {
  by_act.size > 0
    and verdicts.size == by_act[0].size
    and every seat, verdict in verdicts { verdict == joined(by_act, seat) }
}

pub spec fn Tally.is_made_of(self, by_act: [List<Verdict>]) -> Bool {
  by_act.size > 0
    and @evening.are_among(range_list(0, by_act[0].size).map(seat => joined(by_act, seat)))
    and @by_act.size == by_act.size
    and every at, verdicts in by_act { @by_act[at].are_among(verdicts) }
}

pub spec fn are_true_in_each(by_act: [List<Verdict>], ballet: Ballet, curtains: [Curtain]) -> Bool {
  by_act.size == ballet.acts.size and every at, act in ballet.acts {
    are_verdicts_of(by_act[at], act.seats, Stage.of(act, curtains))
  }
}

proof fn joined_is_true(by_act: [List<Verdict>], ballet: Ballet, curtains: [Curtain], seat: Int) {
  require are_true_in_each(by_act, ballet, curtains), 0 <= seat < ballet.whole.seats.size
  claim joined(by_act, seat) == evening_verdict(ballet.acts, curtains, ballet.whole.seats[seat].eye)

  eye = ballet.whole.seats[seat].eye
  prove every at, act in ballet.acts {
    is_hiding(by_act[at], seat)
        == (any point in 0..act.points.size { not Stage.of(act, curtains).shows_point(eye, point) })
      and is_showing(by_act[at], seat)
        == (any lamp in 0..act.lamps.size { Stage.of(act, curtains).shows_lamp(eye, lamp) })
  } by {
    prove by_act[at][seat] == Stage.of(act, curtains).verdict(eye)
  }
}

proof fn counts_are_true(counts: Counts, verdicts: [Verdict], seats: [Seat], stage: Stage) {
  require counts.are_among(verdicts), are_verdicts_of(verdicts, seats, stage)
  claim counts.are_of(seats, stage)
}

pub proof fn tally_is_true(
  tally: Tally,
  by_act: [List<Verdict>],
  ballet: Ballet,
  curtains: [Curtain],
) {
  require tally.is_made_of(by_act), are_true_in_each(by_act, ballet, curtains)
  claim tally.is_of(ballet, curtains)

  seats = ballet.whole.seats
  verdicts = range_list(0, by_act[0].size).map(seat => joined(by_act, seat))
  prove every at, seat in seats {
    verdicts[at] == evening_verdict(ballet.acts, curtains, seat.eye)
  } by {
    joined_is_true(by_act, ballet, curtains, at)
  }

  prove every at, act in ballet.acts {
    tally.by_act[at].are_of(act.seats, Stage.of(act, curtains))
  } by {
    counts_are_true(tally.by_act[at], by_act[at], act.seats, Stage.of(act, curtains))
  }
}

pub proof fn true_tallies_are_equal(a: Tally, b: Tally, ballet: Ballet, curtains: [Curtain]) {
  require a.is_of(ballet, curtains), b.is_of(ballet, curtains)
  claim a == b
}

// Says that seats share a note only if they do in each survey, and have none just if none has one.
spec fn are_notes_for(notes: [Size], surveys: [Survey]) -> Bool {
  (every survey in surveys { is_as_fine(notes, survey.note_by_seat) })
    and every seat, note in notes {
      (note == 0) == every survey in surveys { survey.note_by_seat.get(seat) == 0 }
    }
}

pub spec fn Evening.is_joined(self) -> Bool {
  by_act = @acts.map(survey => survey.verdicts())
  are_joined(@verdicts, by_act)
    and @tally.is_made_of(by_act)
    and are_notes_for(@note_by_seat, @acts)
    and are_seats_of(@seats_by_note, @note_by_seat)
}

pub proof fn evening_is_true(evening: Evening, ballet: Ballet, curtains: [Curtain]) {
  require evening.is_joined(), are_surveys_of(evening.acts, ballet, curtains)
  claim evening.is_of(ballet, curtains)

  by_act = evening.acts.map(survey => survey.verdicts())
  prove every at, act in ballet.acts {
    are_verdicts_of(by_act[at], act.seats, Stage.of(act, curtains))
  } by {
    verdicts_are_true(evening.acts[at], act.seats, Stage.of(act, curtains))
  }

  tally_is_true(evening.tally, by_act, ballet, curtains)
  prove ballet.acts[0].seats == ballet.whole.seats
  prove is_as_fine(evening.note_by_seat, evening.acts[0].note_by_seat)
  prove every seat in 0..ballet.whole.seats.size {
    evening.verdicts[seat] == evening_verdict(ballet.acts, curtains, ballet.whole.seats[seat].eye)
      and (evening.note_by_seat[seat] == 0) == (evening.verdicts[seat] == :clear)
  } by {
    joined_is_true(by_act, ballet, curtains, seat)
    prove every at, act in ballet.acts {
      (evening.acts[at].note_by_seat.get(seat) == 0) == (by_act[at].get(seat) == :clear)
    }
  }
}

pub proof fn one_act_is_the_evening(ballet: Ballet, curtains: [Curtain]) {
  require ballet.acts.size == 1
  claim every seat in ballet.whole.seats {
    evening_verdict(ballet.acts, curtains, seat.eye)
      == Stage.of(ballet.acts[0], curtains).verdict(seat.eye)
  }
}
