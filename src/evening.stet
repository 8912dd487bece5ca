// The acts' surveys, put together. A ticket is for the whole evening, so a seat has whatever is
// wrong with its view in any act.
import ./ballet { Ballet }
import ./geometry { Place }
import ./restrictions { Counts, Survey, are_verdicts_of, have_note, verdict_for, verdicts_are_true }
import ./scene { Curtain, Scene, Seat }
import ./views { Stage, Verdict }

part proofs/evening

// Rule 1 of NOTES.md: a seat is clear if no act hides a point from it or shows it a lamp.
pub spec fn evening_verdict(acts: [Scene], curtains: [Curtain], eye: Place) -> Verdict {
  opaque

  loses_dancing = any act in acts {
    any point in 0..act.points.size { not Stage.of(act, curtains).shows_point(eye, point) }
  }

  sees_lamp = any act in acts {
    any lamp in 0..act.lamps.size { Stage.of(act, curtains).shows_lamp(eye, lamp) }
  }

  if loses_dancing {
    if sees_lamp { :both } else { :loses_dancing }
  } else {
    if sees_lamp { :sees_lamp } else { :clear }
  }
}

// Returns each seat's verdict for the evening, from its verdict in each act.
fn evening_verdicts(by_act: [List<Verdict>]) -> List<Verdict> {
  claim are_joined(result, by_act)

  List.filled_by(
    by_act[0].size,
    seat => verdict_for(
      by_act.any(verdicts => verdicts[seat] is :loses_dancing | :both),
      by_act.any(verdicts => verdicts[seat] is :sees_lamp | :both),
    ),
  )
}

// The counts for the evening, and for each act.
pub data Tally { evening: Counts, by_act: List<Counts> }

// Says that each count is the true number of such seats, with the curtains here.
pub spec fn Tally.is_of(self, ballet: Ballet, curtains: [Curtain]) -> Bool {
  (every verdict: Verdict {
    @evening.of(verdict) == ballet.whole.seats.count(
      seat => evening_verdict(ballet.acts, curtains, seat.eye) == verdict
    )
  })
    and @by_act.size == ballet.acts.size
    and every at, act in ballet.acts { @by_act[at].are_of(act.seats, Stage.of(act, curtains)) }
}

pub fn Tally.of(by_act: [List<Verdict>]) -> Tally {
  claim result.is_made_of(by_act)

  Tally {
    evening: Counts.among(evening_verdicts(by_act)),
    by_act: by_act.map(verdicts => Counts.among(verdicts)),
  }
}

// A seat's note is 0 if it's clear all evening. The others are numbered from 1, in the order of
// their first seats, and seats share one if they share a note in every act.
pub data Evening {
  acts: List<Survey>,
  verdicts: List<Verdict>,
  tally: Tally,
  note_by_seat: List<Size>,
  seats_by_note: List<List<Size>>,
}

// What both versions promise of an evening: rules 1, 2, 5 and 6 of NOTES.md.
pub spec fn Evening.is_of(self, ballet: Ballet, curtains: [Curtain]) -> Bool {
  are_surveys_of(@acts, ballet, curtains)
    and @tally.is_of(ballet, curtains)
    and @verdicts.size == ballet.whole.seats.size
    and @note_by_seat.size == ballet.whole.seats.size
    and (every at, seat in ballet.whole.seats {
      @verdicts[at] == evening_verdict(ballet.acts, curtains, seat.eye)
        and (@note_by_seat[at] == 0) == (@verdicts[at] == :clear)
    })
    and are_seats_of(@seats_by_note, @note_by_seat)
    and every survey in @acts { is_as_fine(@note_by_seat, survey.note_by_seat) }
}

pub spec fn are_surveys_of(surveys: [Survey], ballet: Ballet, curtains: [Curtain]) -> Bool {
  surveys.size == ballet.acts.size
    and every at, act in ballet.acts { surveys[at].is_of(act.seats, Stage.of(act, curtains)) }
}

// Says that each note lists just the seats that have it.
pub spec fn are_seats_of(seats_by_note: [List<Size>], note_by_seat: [Size]) -> Bool {
  (every note in note_by_seat { note <= seats_by_note.size })
    and every at, seats in seats_by_note { have_note(seats, at + 1, note_by_seat) }
}

// Says that any two seats that share one of `notes` share one of `others` too.
pub spec fn is_as_fine(notes: [Size], others: [Size]) -> Bool {
  notes.size == others.size and every a in 0..notes.size {
    every b in 0..notes.size {
      if notes[a] == notes[b] { others[a] == others[b] }
    }
  }
}

pub fn Evening.of(take acts: List<Survey>) -> Evening {
  claim result.acts == acts and result.is_joined()

  by_act = acts.map(survey => survey.verdicts())
  var note_by_seat = copy acts[0].note_by_seat
  for act in 1..acts.size {
    invariant are_notes_for(note_by_seat, acts[..act])

    note_by_seat = notes_for_both(note_by_seat, acts[act].note_by_seat)
  }

  Evening {
    acts,
    verdicts: evening_verdicts(by_act),
    tally: Tally.of(by_act),
    seats_by_note: seats_with_each(note_by_seat),
    note_by_seat,
  }
}

// Gives a note to each pair of notes that a seat has, and 0 to a pair of zeros.
fn notes_for_both(first: [Size], second: [Size]) -> List<Size> {
  require first.size == second.size
  claim is_as_fine(result, first) and is_as_fine(result, second)
  claim every seat, note in result { (note == 0) == (first[seat] == 0 and second[seat] == 0) }

  var note_by_pair = Map<(Size, Size), Size>(), notes = List<Size>()
  note_by_pair[(0, 0)] = 0
  for seat, note in first {
    invariant note_by_pair.get((0, 0)) == 0 and notes.size == seat
    invariant every pair, own in note_by_pair {
      own < note_by_pair.size and every other, its in note_by_pair {
        if own == its { pair == other }
      }
    }

    invariant every done, own in notes { note_by_pair.get((first[done], second[done])) == own }

    notes.push(note_by_pair.get_or_insert((note, second[seat]), note_by_pair.size))
  }

  notes
}

fn seats_with_each(note_by_seat: [Size]) -> List<List<Size>> {
  claim are_seats_of(result, note_by_seat)

  var seats_by_note = List.filled(note_by_seat.max() else 0, List<Size>())
  for seat, note in note_by_seat {
    if note > 0 { seats_by_note[note - 1].push(seat) }
  }

  seats_by_note
}
