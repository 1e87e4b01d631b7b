// The chart, drawn with floats and with markup that's escaped. The program's has to be the same.
import markup
import ./machine { string_count }
import ./pitch
import ./plan { Plan }
import ./report
import ./samples
import ./score { Loudness, Micros, Note }
import ./track { Stroke, Track }

const row_seconds = 6
const row_time = row_seconds * 1_000_000

// These are in pixels.
const second_width = 200
const margin = 50
const page_width = 2 * margin + row_seconds * second_width
const legend_height = 60
const heading_height = 44  // for a row's times, bar numbers and unplayable notes
const lane_height = 72
const finger_height = 42
const wheel_height = 10
const row_height = heading_height + string_count * lane_height + 16
const letter_width = 6

const style: Html = """
  <style>
    text \{ font: 10px sans-serif; fill: #333 }
    polyline \{ fill: none; stroke-linejoin: round }
    .lane \{ fill: #f5f2ea }
    .grid \{ stroke: #ddd8ca }
    .finger \{ stroke: #777 }
    .bow \{ stroke: #1f5fa8; stroke-width: 4 }
    .wheel \{ fill: #a9c9a0 }
    .moved \{ fill: #f0b040; fill-opacity: 0.6 }
    .left-out \{ fill: #e04040; fill-opacity: 0.6 }
  </style>
  """

// One line of the chart. `reach` is the finger's place at the top of a lane.
data Row { start: Int, top: Int, reach: Int }

fn Row.end(self) -> Int { @start + row_time }

fn Row.clip(self, time: Int) -> Int { time.clamp(@start, @end()) }

fn Row.x(self, time: Int) -> Text {
  (F64(margin) + F64((@clip(time) - @start) * second_width) / 1e6).to_fixed(1)
}

data Outcome { written: Note, placement: plan.Placement?, is_as_written: Bool }

fn outcome_at(made: Plan, index: Size) -> Outcome? {
  outcome = try made.outcomes.get(index)
  Outcome {
    written: made.written(index),
    placement: outcome.placement,
    is_as_written: outcome.is_as_written(),
  }
}

// Passes on the file a row at a time.
pub fn write<E>(made: Plan, end: Micros, add: fn([u8]) fails E) {
  row_count = max(end.ceil_div(row_time), 1)
  reach = furthest_place(made)
  add(opening(legend_height + row_count * row_height, reach).xml())

  // `troubles` has the notes in this row that aren't played as written.
  var begun = 0, troubles = List<Outcome>(), labeled_bar = 0
  for number in 0..row_count {
    row = Row { start: number * row_time, top: legend_height + number * row_height, reach }
    var parts = background(made, row)
    troubles.retain(outcome => outcome.written.end > row.start)
    while outcome_at(made, begun) is some(next) and next.written.start < row.end() {
      if next.written.bar > labeled_bar {
        labeled_bar = next.written.bar
        parts.push(
          "<text x='{row.x(next.written.start)}' y='{row.top + 24}'>bar {labeled_bar}</text>\n"
        )
      }

      if not next.is_as_written { troubles.push(next) }
      begun += 1
    }

    draw_troubles(troubles, row, edit parts)
    for s, played in made.tracks { draw_lane(played, row, lane_top(row, s), edit parts) }
    add(Html.join(parts).xml())
  }

  add("</svg>\n")
}

// In whole centimeters, and at least one.
fn furthest_place(made: Plan) -> Int {
  var furthest = 1
  for played in made.tracks {
    for stroke in samples.strokes_of(played) {
      furthest = max(furthest, max(stroke.slide.from, stroke.slide.to))
    }
  }

  furthest.round_up(10_000)
}

fn opening(height: Int, reach: Int) -> Html {
  """
    <svg xmlns='http://www.w3.org/2000/svg' width='{page_width}' height='{height}'>
    <title>Movement chart</title>
    {style}
    <rect width='100%' height='100%' fill='white'/>
    <polyline class='finger' points='50,32 70,22'/>
    <text x='76' y='31'>finger, from the nut up to {reach / 1000} mm</text>
    <polyline class='bow' points='290,27 310,27'/><text x='316' y='31'>bow on the string</text>
    <polygon class='wheel' points='450,32 450,28 470,22 470,32'/><text x='476' y='31'>wheel speed</text>
    <rect class='moved' x='590' y='22' width='20' height='10'/>
    <text x='616' y='31'>moved to another octave</text>
    <rect class='left-out' x='790' y='22' width='20' height='10'/><text x='816' y='31'>left out</text>

    """
}

// The first string is at the bottom.
fn lane_top(row: Row, s: Size) -> Int {
  row.top + heading_height + (string_count - 1 - s) * lane_height
}

fn background(made: Plan, row: Row) -> List<Html> {
  var parts = List<Html>()
  for s, played in made.tracks {
    top = lane_top(row, s)
    parts.push("""
      <rect class='lane' x='{margin}' y='{top}' width='{page_width - 2 * margin}' height='{lane_height - 3}'/>
      <text x='20' y='{top + lane_height / 2}'>{pitch.name(played.string.open)}</text>

      """)
  }

  for time in row.start..row.end() by 1_000_000 {
    x = row.x(time)
    parts.push("""
      <line class='grid' x1='{x}' x2='{x}' y1='{row.top}' y2='{lane_top(row, 0) + lane_height - 3}'/>
      <text x='{x}' dx='3' y='{row.top + 10}'>{report.clock_time(time).trim_suffix(".000")}</text>

      """)
  }

  parts
}

// Marks the notes that aren't played as written. Of those that overlap, only the first is named.
fn draw_troubles(outcomes: [Outcome], row: Row, edit parts: List<Html>) {
  (top, bottom) = (row.top + 29, row.top + 41)
  var named_until = 0
  for outcome in outcomes {
    note = outcome.written
    kind = if outcome.placement is none { "left-out" } else { "moved" }
    (left, right) = (row.x(note.start), row.x(note.end))
    parts.push("""
      <polygon class='{kind}' points='{left},{top} {right},{top} {right},{bottom} {left},{bottom}'><title>{note.name()}, bar {note.bar}</title></polygon>

      """)
    if note.start >= named_until {
      parts.push(label(note.name(), row, note.start, note.end, bottom - 2))
      named_until = note.end
    }
  }
}

// A name is left off where it would run into the next one.
fn label(name: Str, row: Row, from: Int, to: Int, y: Int) -> Html {
  room = (row.clip(to) - row.clip(from)) * second_width / 1_000_000
  if room < name.size * letter_width { return "" }
  "<text x='{row.x(from)}' y='{y}'>{name}</text>\n"
}

fn draw_lane(played: Track, row: Row, top: Int, edit parts: List<Html>) {
  strokes = samples.strokes_of(played)
  wheel_floor = top + lane_height - 3
  finger_floor = wheel_floor - wheel_height - 4
  var finger = "", wheel = "", bows = List<Html>()
  first = max(strokes.partition_point(stroke => stroke.approach.starts <= row.start) - 1, 0)
  for at in first..strokes.size {
    stroke = strokes[at]

    // A stroke accounts for the time from its own approach to the next one's.
    from = if at == 0 { row.start } else { row.clip(stroke.approach.starts) }
    to = if strokes.get(at + 1) is some(next) { row.clip(next.approach.starts) } else { row.end() }
    if from == row.end() { break }

    finger.add(finger_points(stroke, row, from, to, finger_floor))
    for time in [from, stroke.spin.ends.clamp(from, to), to] {
      y = height(wheel_floor, wheel_height, stroke.pose_at(time).rim_speed, Loudness.ff.rim_speed)
      wheel.add("{row.x(time)},{y} ")
    }

    if stroke.note.start < row.end() and stroke.lifts > row.start {
      bows.push(bow(stroke, row, finger_floor))
    }
  }

  if strokes.is_empty() { return }
  parts.push("""
    <polygon class='wheel' points='{row.x(row.start)},{wheel_floor} {wheel}{row.x(row.end())},{wheel_floor}'/>
    <polyline class='finger' points='{finger.trim_end()}'/>
    {bows}
    """)
}

fn bow(stroke: Stroke, row: Row, floor: Int) -> Html {
  note = stroke.note
  points = finger_points(stroke, row, row.clip(note.start), row.clip(stroke.lifts), floor)
  highest = max(stroke.slide.from, stroke.slide.to)
  times = "{report.clock_time(note.start)} to {report.clock_time(stroke.lifts)}"
  """
    <polyline class='bow' points='{points.trim_end()}'><title>{note.name()} {note.loudness.name}, bar {note.bar}, {times}</title></polyline>
    {label(note.name(), row, note.start, note.end, floor - 4 - finger_height * highest / row.reach)}
    """
}

// The finger's path is straight between the moments when it starts or stops.
fn finger_points(stroke: Stroke, row: Row, from: Int, to: Int, floor: Int) -> Text {
  var times: List<Int> = [from]
  if stroke.approach.from != stroke.approach.to { times.push(stroke.approach.ends) }
  if stroke.note.is_slide() { times.extend([stroke.slide.starts, stroke.slide.ends]) }
  times.retain(time => from <= time < to)
  times.push(to)
  times.dedup()

  var points = ""
  for time in times {
    points.add(
      "{row.x(time)},{height(floor, finger_height, stroke.pose_at(time).finger, row.reach)} "
    )
  }

  points
}

// Returns the y of a value on a scale that rises by `pixels` from `floor` to the value `full`.
fn height(floor: Int, pixels: Int, value: Int, full: Int) -> Text {
  (F64(floor) - F64(pixels * value) / F64(full)).to_fixed(1)
}
