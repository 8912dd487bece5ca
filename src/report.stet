// Puts a survey into words.
import io
import parallel
import unicode
import ./ascending { Ascending }
import ./assessment { Assessment }
import ./ballet { Ballet }
import ./evening { Evening, Tally }
import ./meters
import ./pages { Page, Phrases }
import ./restrictions { for_note }
import ./scene { Curtain, Scene }
import ./views { Verdict }

// Names the seats, as in "Stalls A1, A2; Circle A1".
pub fn seat_names(scene: Scene, seats: [Size]) -> Text {
  section = scene.seats[seats[0]].section[..]
  if seats.all(at => scene.seats[at].section == section) { return section_names(scene, seats) }
  seats
    .group_by(at => scene.seats[at].section)
    .map((_, own) => section_names(scene, own))
    .join("; ")
}

fn section_names(scene: Scene, seats: [Size]) -> Text {
  var text = "{scene.seats[seats[0]].section} {scene.seats[seats[0]].name}"
  for at in seats[1..] { text.add(", {scene.seats[at].name}") }
  text
}

// Returns the top of the report: the counts, and the curtains' moves if there was a search.
pub fn summary(ballet: Ballet, found: Assessment) -> Text {
  before = found.before else return counts(ballet.names, [("As hung", found.evening.tally)])
  counts(ballet.names, [("As hung", before), ("Adjusted", found.evening.tally)])
    + moves(ballet.whole.curtains, found.curtains)
}

pub const acts_title = "Clear in each act"

// Returns a table of the evening's seat counts, with a column for each titled tally. If the acts
// have names, a table of their clear seats follows it.
fn counts(act_names: [Text], columns: [(Str, Tally)]) -> Text {
  labels: List<Text> = Verdict.all.map(verdict => copy verdict.label)
  seats = tabulate("Seats", labels, columns, (tally, row) => tally.evening.of(Verdict.all[row]))
  if act_names.is_empty() { return seats }
  acts = tabulate(acts_title, act_names, columns, (tally, row) => tally.by_act[row].of(:clear))
  "{seats}\n{acts}"
}

fn tabulate(
  heading: Str,
  labels: [Text],
  columns: [(Str, Tally)],
  count: fn(Tally, Size) -> Int,
) -> Text {
  var rows: List<List<Text>> = [[heading]]
  for (title, _) in columns { rows[0].push(title) }
  for at, label in labels {
    var row: List<Text> = [label]
    for (_, tally) in columns { row.push("{count(tally, at)}") }
    rows.push(row)
  }

  unicode.format_table(rows, List.filled_by(columns.size + 1, at => if at == 0 {
    :left
  } else {
    :right
  }))
}

// Tells the crew what to do with one curtain. Left and right are the audience's.
pub fn instruction(as_hung: Curtain, suggested: Curtain) -> Text {
  left = meters.show(suggested.left_edge())
  right = meters.show(suggested.right_edge())
  slide = suggested.slide_from(as_hung)
  if slide == 0 {
    return "{suggested.name}: leave it, from x = {left} to {right}"
  }

  direction = if slide < 0 { "left" } else { "right" }
  "{suggested.name}: slide {meters.show(slide.abs())} m {direction}, to hang from x = {left} to {right}"
}

fn moves(as_hung: [Curtain], suggested: [Curtain]) -> Text {
  var text = "\nCurtains, as the audience sees them:\n"
  for at, curtain in suggested { text.add("   {instruction(as_hung[at], curtain)}\n") }
  text
}

// One line of a note: the points that a panel hides in an act, or with no panel, the lamps that are
// in sight. A line that's the same in every act is told once, without the act's name.
pub data Reason { act: Size, panel: Size?, names: read Ascending, is_in_every_act: Bool = true }

// What one note says.
pub data Explanation { seats: [Size], verdict: Verdict, reasons: List<Reason> }

// Returns the evening's notes, in order, for both the report and the map.
pub fn explain(ballet: Ballet, evening: Evening) -> List<Explanation> {
  from evening

  var notes = parallel.map(evening.seats_by_note, seats => {
    Explanation {
      seats,
      verdict: evening.verdicts[seats[0]],
      reasons: reasons_for(evening, seats[0]),
    }
  })

  if ballet.acts.size > 1 {
    wording = plain_text(ballet)
    notes.parallel_each((_, edit note) => put_shared_first(edit note.reasons, wording))
  }

  notes
}

// Act by act, there's a reason for each panel that's in the way, and one for the lamps in sight.
fn reasons_for(evening: Evening, seat: Size) -> List<Reason> {
  var reasons = List<Reason>()
  for act, survey in evening.acts {
    restriction = for_note(survey.restrictions, survey.note_by_seat[seat]) else continue
    for loss in restriction.losses {
      reasons.push(Reason { act, panel: loss.panel, names: loss.points })
    }

    if not restriction.lamps_seen.is_empty() {
      reasons.push(Reason { act, panel: none, names: restriction.lamps_seen })
    }
  }

  reasons
}

// Keeps only the first act's copy of a line that every act has, and puts those before the rest.
// Different things may have one name in different acts, so it's the words that are compared.
fn put_shared_first(edit reasons: List<Reason>, wording: Wording) {
  var page = Page(), ends: List<Size> = [0]
  for reason in reasons {
    wording.add_reason(edit page, reason)
    ends.push(page.size)
  }

  // For each line, how many of the first acts all have it.
  lines = List.filled_by(reasons.size, at => page.contents()[ends[at]..ends[at + 1]])
  var acts_by_line = Map<[u8], Size>()
  for at, line in lines {
    edit acts = acts_by_line.get_or_insert(line, 0)
    if acts == reasons[at].act { acts += 1 }
  }

  for at, line in lines {
    reasons[at].is_in_every_act = acts_by_line.get(line) == wording.starts.size
  }

  reasons.retain(reason => reason.act == 0 or not reason.is_in_every_act)
  reasons.sort_by(reason => not reason.is_in_every_act)
}

// The phrases that reasons are made of: the acts' names, and then each act's points, lamps and
// openings. Each ends with what follows it in a list.
pub type Wording { pub readonly phrases: Phrases, starts: List<Starts> }

// Where each sort of phrase starts, for one act.
data Starts { points: Size, lamps: Size, hidden_by: Size, in_sight: Size }

// `push` adds a phrase from its text and its ending.
pub fn Wording.new(ballet: Ballet, push: fn(edit Phrases, Str, Str)) -> Wording {
  var phrases = Phrases(), starts = List<Starts>()
  for name in ballet.names { push(edit phrases, name, ": ") }
  for act in ballet.acts {
    points = phrases.count()
    for point in act.points { push(edit phrases, point.name, ", ") }
    lamps = phrases.count()
    for lamp in act.lamps { push(edit phrases, lamp.name, ", ") }
    hidden_by = phrases.count()
    for panel in 0..act.fixtures.size + act.curtains.size {
      push(edit phrases, "Hidden by {act.panel_name(panel)}", ": ")
    }

    starts.push(Starts { points, lamps, hidden_by, in_sight: phrases.count() })
    push(edit phrases, "Lamps in sight", ": ")
  }

  Wording { phrases, starts }
}

fn plain_text(ballet: Ballet) -> Wording {
  Wording(ballet, (edit phrases, text, ending) => phrases.push(text, ending))
}

// Passes on the phrases that open a reason, and returns the one that its names are counted from.
pub inline fn Wording.open(self, reason: Reason, visit: fn(Size)) -> Size {
  if not reason.is_in_every_act { visit(reason.act) }
  starts = @starts[reason.act]
  visit(if reason.panel is some(panel) { starts.hidden_by + panel } else { starts.in_sight })
  if reason.panel is none { starts.lamps } else { starts.points }
}

// Returns about how many bytes a note's reasons take. Note 0 has none.
pub fn Wording.guess_size(self, notes: [Explanation], note: Size) -> Int {
  explanation = for_note(notes, note) else return 0
  explanation.reasons.sum(reason => reason.names.count) * @phrases.usual_size()
}

inline fn Wording.add_reason(self, edit page: Page, reason: Reason) {
  first = @open(reason, phrase => page.add_phrase(@phrases, phrase))
  page.add_phrases(@phrases, first, reason.names)
  page.drop(", ".size)
}

// Adds each reason, with `lead` before it.
pub fn Wording.add_reasons(self, edit page: Page, reasons: [Reason], lead: Str) {
  for reason in reasons {
    page.add(lead)
    @add_reason(edit page, reason)
  }
}

// Writes `top`, and then a numbered note for each restricted view.
pub fn write(
  top: Str,
  ballet: Ballet,
  notes: [Explanation],
  out: nonblocking fn([u8]) fails io.Error,
) {
  wording = plain_text(ballet)
  pages.stream(
    notes.size + 1,
    guess_size: note => 50 + wording.guess_size(notes, note),
    render: (note, edit page) => {
      // The notes are numbered from 1, which leaves item 0 for the top.
      explanation = for_note(notes, note) else return page.add(top)
      page.add("\n")
      page.add_int(note)
      page.add(". ")
      page.add(seat_names(ballet.whole, explanation.seats))
      wording.add_reasons(edit page, explanation.reasons, "\n   ")
      page.add("\n")
    },
    write: out,
  )
}
