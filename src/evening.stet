// The acts' surveys, put together. A ticket is for the whole evening, so a seat has whatever is
// wrong with its view in any act.
import ./ballet { Ballet }
import ./geometry { Place }
import ./restrictions { Counts, Survey, have_note, verdict_for }
import ./scene { Curtain, Scene }
import ./views { Stage, Verdict }

// Rule 1 of NOTES.md is the last line of this.
pub spec fn evening_verdict(acts: [Scene], curtains: [Curtain], eye: Place) -> Verdict {
  opaque

  loses_dancing = any act in acts {
    any point in 0..act.points.size { not Stage.of(act, curtains).shows_point(eye, point) }
  }

  sees_lamp = any act in acts {
    any lamp in 0..act.lamps.size { Stage.of(act, curtains).shows_lamp(eye, lamp) }
  }

  if loses_dancing {
    if sees_lamp { :both } else { :loses_dancing }
  } else {
    if sees_lamp { :sees_lamp } else { :clear }
  }
}

// Returns each seat's verdict for the evening, from its verdict in each act.
fn evening_verdicts(by_act: [List<Verdict>]) -> List<Verdict> {
  List.filled_by(
    by_act[0].size,
    seat => verdict_for(
      by_act.any(verdicts => verdicts[seat] is :loses_dancing | :both),
      by_act.any(verdicts => verdicts[seat] is :sees_lamp | :both),
    ),
  )
}

// The counts for the evening, and for each act.
pub data Tally { evening: Counts, by_act: List<Counts> }

pub fn Tally.of(by_act: [List<Verdict>]) -> Tally {
  Tally {
    evening: Counts.among(evening_verdicts(by_act)),
    by_act: by_act.map(verdicts => Counts.among(verdicts)),
  }
}

// A seat's note is 0 if it's clear all evening. The others are numbered from 1, in the order of
// their first seats, and seats share one if they share a note in every act.
pub data Evening {
  acts: List<Survey>,
  verdicts: List<Verdict>,
  tally: Tally,
  note_by_seat: List<Size>,
  seats_by_note: List<List<Size>>,
}

pub fn Evening.of(take acts: List<Survey>) -> Evening {
  by_act = acts.map(survey => survey.verdicts())
  var note_by_seat = copy acts[0].note_by_seat
  for survey in acts[1..] {
    note_by_seat = notes_for_both(note_by_seat, survey.note_by_seat)
  }

  Evening {
    acts,
    verdicts: evening_verdicts(by_act),
    tally: Tally.of(by_act),
    seats_by_note: seats_with_each(note_by_seat),
    note_by_seat,
  }
}

// Gives a note to each pair of notes that a seat has, and 0 to a pair of zeros.
fn notes_for_both(first: [Size], second: [Size]) -> List<Size> {
  var note_by_pair = Map<(Size, Size), Size>(), notes = List<Size>()
  note_by_pair[(0, 0)] = 0
  for seat, note in first {
    notes.push(note_by_pair.get_or_insert((note, second[seat]), note_by_pair.size))
  }

  notes
}

fn seats_with_each(note_by_seat: [Size]) -> List<List<Size>> {
  var seats_by_note = List.filled(note_by_seat.max() else 0, List<Size>())
  for seat, note in note_by_seat {
    if note > 0 { seats_by_note[note - 1].push(seat) }
  }

  seats_by_note
}
