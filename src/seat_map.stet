// Draws the seating map as an SVG: a key, a plan of the stage and the seats, and a numbered note
// for each restricted view. The numbers are the report's.
import io
import markup
import parallel
import unicode/wrapping
import ./ballet { Ballet }
import ./evening { Evening }
import ./geometry { Panel, Place }
import ./layout { Frame, Pixel, label_font_size, place_label, pixel_of, text_width }
import ./map_notes { Note, Typesetter, line_height, margin }
import ./marks { add_badge, add_escaped, escape }
import ./pages { Page }
import ./report { Explanation, Wording }
import ./restrictions { Counts, for_note }
import ./scene { Curtain, Scene }
import ./views { Verdict }

const min_width = 940
const header_height = 130
const head_height = 2000  // in millimeters

const style: Html = embed "seat_map_style.svg"

// A map that's been laid out. The marks for the seats and the notes are nearly all of it, and those
// are only made as it's written. They go between `stage`, `middle` and the end.
pub type Drawing {
  scene: read Scene,
  note_by_seat: [Size],
  explanations: [Explanation],
  tooltips: Wording,
  typesetter: Typesetter,
  top: Text,
  stage: Text,
  seat_pixels: List<Pixel>,
  middle: Text,
  notes: List<Note>,
  note_tops: List<Int>,
}

// `curtains` are where `evening` has them, and the ballet has them as they hung.
pub fn Drawing.new(
  ballet: Ballet,
  curtains: [Curtain],
  evening: Evening,
  explanations: [Explanation],
) -> Drawing {
  scene = ballet.whole
  tiers = layout.tiers(scene.seats)
  seat_pixels = layout.seat_pixels(scene.seats, tiers)
  var plan = Plan { shapes: "", frame: pixel_of(scene.seats[0].eye).padded(0) }
  var labels = copy plan
  ((_, typesetter), (stage, tooltips)) = parallel.both_complete(
    () => parallel.both_complete(
      () => labels.add_labels(scene, curtains, seat_pixels),
      () => Typesetter(ballet),
    ),
    () => parallel.both_complete(
      () => {
        plan.add_stage(ballet, curtains)
        plan.add_tiers(tiers)
        plan.shapes.xml()
      },
      () => tooltips_for(ballet),
    ),
  )

  frame = plan.frame.joined(labels.frame)
  plan_width = frame.right - frame.left
  width = max(min_width, plan_width + 2 * margin)
  plan_x = (width - plan_width) / 2 - frame.left
  plan_y = header_height - frame.top

  var preface = Preface { shapes: "", width, y: plan_y + frame.bottom + margin }
  if not ballet.names.is_empty() { preface.add_acts(ballet.names, evening.tally.by_act) }
  if curtains != scene.curtains { preface.add_curtains(scene.curtains, curtains) }
  notes = parallel.map(explanations, view => typesetter.wrap(scene, view, width))
  var y = preface.y
  note_tops = notes.map(note => replace(edit y, y + note.height()))

  height = y + margin
  top: Html = """
    <svg xmlns="http://www.w3.org/2000/svg" width="{width}" height="{height}" viewBox="0 0 {width} {height}">
    {style}<rect class="page" width="{width}" height="{height}"/>
    {header(evening.tally.evening)}
    <g transform="translate({plan_x} {plan_y})">

    """
  middle = "{labels.shapes.xml()}</g>\n{preface.shapes.xml()}"
  Drawing {
    scene,
    note_by_seat: evening.note_by_seat,
    explanations,
    tooltips,
    typesetter,
    top: top.xml(),
    stage,
    seat_pixels,
    middle,
    notes,
    note_tops,
  }
}

fn tooltips_for(ballet: Ballet) -> Wording {
  Wording(ballet, (edit phrases, text, ending) => escape(text, safe => phrases.push(safe, ending)))
}

type Part = top | seat(Size) | middle | note(Size) | end

fn Drawing.part_count(self) -> Size { @seat_pixels.size + @note_tops.size + 3 }

inline fn Drawing.part(self, at: Size) -> Part {
  if at == 0 { return :top }
  if at <= @seat_pixels.size { return :seat(at - 1) }
  if at == @seat_pixels.size + 1 { return :middle }
  if at == @part_count() - 1 { :end } else { :note(at - @seat_pixels.size - 1) }
}

pub fn Drawing.write(self, out: nonblocking fn([u8]) fails io.Error) {
  pages.stream(
    @part_count(),
    guess_size: at => match @part(at) {
      :top => @top.size + @stage.size
      :seat(seat) => 250 + @tooltips.guess_size(@explanations, @note_by_seat[seat])
      :middle => @middle.size
      :note(note) => 250 + @tooltips.guess_size(@explanations, note) * 3 / 2
      :end => 0
    },
    render: (at, edit page) => match @part(at) {
      :top => {
        page.add(@top)
        page.add(@stage)
      }
      :seat(seat) => @add_seat(edit page, seat)
      :middle => page.add(@middle)
      :note(note) => @add_note(edit page, note)
      :end => page.add("</svg>\n")
    },
    write: out,
  )
}

fn Drawing.add_note(self, edit page: Page, note: Size) {
  explanation = @explanations[note - 1]
  @typesetter.add_note(edit page, explanation, @notes[note - 1], note, @note_tops[note - 1])
}

fn Drawing.add_seat(self, edit page: Page, index: Size) {
  (seat, at, note) = (@scene.seats[index], @seat_pixels[index], @note_by_seat[index])
  page.add("<g><title>")
  add_escaped(edit page, seat.section)
  page.add(" ")
  add_escaped(edit page, seat.name)
  if for_note(@explanations, note) is some(explanation) {
    @tooltips.add_reasons(edit page, explanation.reasons, "\n")
    page.add("</title>")
    add_badge(edit page, at, explanation.verdict, note)
  } else {
    page.add("\nClear</title>")
    add_badge(edit page, at, :clear, 0)
  }

  page.add("<text class=\"seat\" x=\"")
  page.add_int(at.x)
  page.add("\" y=\"")
  page.add_int(at.y + 17)
  page.add("\">")

  // A longer name would run into its neighbor's.
  if text_width(seat.name, 7) <= 22 { add_escaped(edit page, seat.name) }
  page.add("</text></g>\n")
}

fn header(counts: Counts) -> Html {
  var keys = List<Html>(), x = margin + 10
  for verdict in Verdict.all {
    label = "{verdict.label}: {counts.of(verdict)}"
    keys.push("""
      <g class="{verdict.name}"><circle cx="{x}" cy="68" r="9"/><text class="number" x="{x}" y="71" font-size="10"></text></g><text class="note" x="{x + 16}" y="73">{label}</text>
      """)
    x += text_width(label, map_notes.font_size) + 44
  }

  """
    <text class="title" x="{margin}" y="40">Sightlines</text>{keys}
    <g transform="translate({margin} 98)">
    <circle class="point" cx="10" r="5"/><text x="26" y="4">Dancing</text>
    <circle class="lamp" cx="110" r="6"/><text x="124" y="4">Lamp</text>
    <path class="fixture" d="M190 0h24"/><text x="222" y="4">Wall or scenery</text>
    <path class="outline" d="M330 0h24"/><text x="362" y="4">Above or below</text>
    <path class="curtain" d="M470 0h24"/><text x="502" y="4">Curtain</text>
    <path class="former" d="M565 0h24"/><text x="599" y="4">Where it hung</text>
    <path class="track" d="M695 0h24"/><text x="727" y="4">Track</text>
    <path class="ruler" d="M780 -4v4h{2 * layout.pixels_per_meter}v-4"/><text x="866" y="4">2 m</text>
    </g>
    """
}

// The theater from above. `frame` is around all that's been drawn.
type Plan { shapes: Html, frame: Frame }

// Returns what's shown when a thing is pointed at, as in "willow (Lake, Storm)".
fn title_of(name: Str, heading: [Size], act_names: [Text]) -> Text {
  if heading.is_empty() { return name }
  "{name} ({heading.sorted().map(act => act_names[act]).join(", ")})"
}

fn Plan.add_stage(edit self, ballet: Ballet, curtains: [Curtain]) {
  scene = ballet.whole
  for fixture in scene.fixtures {
    @add_panel(
      fixture.panel,
      if is_standing(fixture.panel) { "fixture" } else { "outline" },
      title_of(fixture.name, fixture.heading, ballet.names),
    )
  }

  for at, curtain in curtains {
    as_hung = scene.curtains[at]
    left = pixel_of(Place { ..curtain.corner, x: curtain.track.left })
    right = pixel_of(Place { ..curtain.corner, x: curtain.track.right })
    @frame = @frame.joined(left.padded(4)).joined(right.padded(4))
    @shapes.add("<path class='track' d='M{left.x} {left.y}H{right.x}'/>\n")
    if curtain != as_hung { @add_panel(as_hung.panel(), "former", curtain.name) }
    @add_panel(curtain.panel(), "curtain", report.instruction(as_hung, curtain))
  }

  for (kind, radius, targets) in [("point", 5, scene.points[..]), ("lamp", 6, scene.lamps[..])] {
    for target in targets {
      (at, title) = (pixel_of(target.place), title_of(target.name, target.heading, ballet.names))
      @shapes.add(
        "<circle class='{kind}' cx='{at.x}' cy='{at.y}' r='{radius}'><title>{title}</title></circle>\n"
      )
    }
  }
}

// Returns true for an upright panel that a dancer could walk into. If the stage's lip or a border
// were drawn as heavily, the opening would look like a wall.
fn is_standing(panel: Panel) -> Bool {
  along = panel.corner.to(panel.along)
  up = panel.corner.to(panel.up)
  lowest = panel.corner.z + min(along.z, 0) + min(up.z, 0)
  highest = panel.corner.z + max(along.z, 0) + max(up.z, 0)
  panel.is_upright() and lowest < head_height and highest > 0
}

fn Plan.add_panel(edit self, panel: Panel, kind: Str, title: Str) {
  (a, b, d) = (pixel_of(panel.corner), pixel_of(panel.along), pixel_of(panel.up))
  c = Pixel { x: b.x + d.x - a.x, y: b.y + d.y - a.y }
  for corner in [a, b, c, d] { @frame = @frame.joined(corner.padded(4)) }

  @shapes.add("""
    <path class="{kind}" d="M{a.x} {a.y}L{b.x} {b.y} {c.x} {c.y} {d.x} {d.y}Z"><title>{title}</title></path>

    """)
}

// The middle of a panel's first edge.
fn label_pixel(panel: Panel) -> Pixel {
  (a, b) = (pixel_of(panel.corner), pixel_of(panel.along))
  Pixel { x: (a.x + b.x) / 2, y: (a.y + b.y) / 2 }
}

type Label { name: Str, at: Pixel, width: Int }

fn Label.new(name: Str, at: Pixel) -> Label {
  Label { name, at, width: text_width(name, label_font_size) }
}

// On a crowded stage some labels are left out, and pointing at the thing still shows its name.
fn Plan.add_labels(edit self, scene: Scene, curtains: [Curtain], seat_pixels: [Pixel]) {
  var labels = List<Label>()
  for point in scene.points { labels.push(Label(point.name, pixel_of(point.place))) }
  for lamp in scene.lamps { labels.push(Label(lamp.name, pixel_of(lamp.place))) }
  for curtain in curtains {
    labels.push(Label(curtain.name, label_pixel(curtain.panel())))
  }

  for fixture in scene.fixtures { labels.push(Label(fixture.name, label_pixel(fixture.panel))) }

  var area = (labels.first() else return).at.padded(0)
  for label in labels { area = area.joined(layout.label_room(label.width, label.at)) }
  var taken = layout.Taken(area)
  for at in seat_pixels { taken.add(Frame { ..at.padded(10), bottom: at.y + 18 }) }
  for label in labels { taken.add(label.at.padded(7)) }

  for label in labels {
    @frame = @frame.joined(label.at.padded(7))
    frame = place_label(label.width, label.at, edit taken) else continue
    @frame = @frame.joined(frame)
    @shapes.add("""
      <text class="label" x="{(frame.left + frame.right) / 2}" y="{frame.top + label_font_size}">{label.name}</text>

      """)
  }
}

fn Plan.add_tiers(edit self, tiers: [layout.Tier]) {
  for tier in tiers {
    frame = tier.frame
    @frame = @frame.joined(frame)
    @shapes.add("""
      <rect class="section" x="{frame.left}" y="{frame.top}" width="{frame.right - frame.left}" height="{frame.bottom - frame.top}" rx="8"/><text class="heading" x="{frame.left + 10}" y="{frame.top + 18}">{tier.section}</text>

      """)
  }
}

// The lists of the acts and the curtains, which go between the plan and the notes. `y` is the top
// of the next line.
type Preface { shapes: Html, width: Int, y: Int }

fn Preface.add_text(edit self, text: Str, kind: Str, indent: Int) {
  room = F64(@width - 2 * margin - indent)
  for row in wrapping.at_spaces(text, room, word => F64(map_notes.word_width(word))) {
    @shapes.add(
      "<text class='{kind}' x='{margin + indent}' y='{@y + map_notes.font_size}'>{row}</text>\n"
    )
    @y += line_height
  }
}

fn Preface.add_acts(edit self, names: [Text], counts: [Counts]) {
  @add_text(report.acts_title, "heading", 0)
  for act, name in names { @add_text("{name}: {counts[act].of(:clear)}", "note", 0) }
  @y += line_height
}

fn Preface.add_curtains(edit self, as_hung: [Curtain], suggested: [Curtain]) {
  @add_text("Curtains, as the audience sees them", "heading", 0)
  for at, curtain in suggested {
    @add_text(report.instruction(as_hung[at], curtain), "note", 0)
  }

  @y += line_height
}
