// Draws the movement chart as SVG, in rows like printed music, with a lane for each string.
//
// The markup is plain text, which is much quicker. Nothing in it needs escaping, since it has only
// numbers and the names of notes.
import parallel
import ./machine { string_count }
import ./pitch
import ./plan { Plan }
import ./report
import ./score { Loudness, Note }
import ./track { Stroke, Track }

const row_seconds = 6
const row_time = row_seconds * 1_000_000

// These are in pixels.
const second_width = 200
const margin = 50
const page_width = 2 * margin + row_seconds * second_width
const legend_height = 60
const heading_height = 44  // for a row's times, bar numbers and unplayable notes
const lane_height = 72
const finger_height = 42
const wheel_height = 10
const row_height = heading_height + string_count * lane_height + 16
const letter_width = 6

const style: Str = """
  <style>
    text \{ font: 10px sans-serif; fill: #333 }
    polyline \{ fill: none; stroke-linejoin: round }
    .lane \{ fill: #f5f2ea }
    .grid \{ stroke: #ddd8ca }
    .finger \{ stroke: #777 }
    .bow \{ stroke: #1f5fa8; stroke-width: 4 }
    .wheel \{ fill: #a9c9a0 }
    .moved \{ fill: #f0b040; fill-opacity: 0.6 }
    .left-out \{ fill: #e04040; fill-opacity: 0.6 }
  </style>
  """

// One line of the chart. `reach` is the finger's place at the top of a lane.
data Row { start: Int, top: Int, reach: Int }

fn Row.end(self) -> Int { @start + row_time }

fn Row.clip(self, time: Int) -> Int { time.clamp(@start, @end()) }

// A core draws a page of this many rows at a time, and this many are kept before they're passed on.
const page_rows = 4
const pages_at_once = 16

// Passes on the file a page at a time.
pub fn write<E>(made: Plan, add: fn([u8]) fails E) {
  chart = Chart.new(made)
  add(chart.opening())
  starts = chart.pages()
  for batch in starts.chunks(pages_at_once) {
    for page in parallel.map(batch, start => chart.page(start)) { add(page) }
  }

  add("</svg>\n")
}

type Chart { made: read Plan, row_count: Int, reach: Int }

fn Chart.new(made: Plan) -> Chart {
  Chart { made, row_count: max(made.end.ceil_div(row_time), 1), reach: furthest_place(made) }
}

// How far the chart has got. `troubles` has the last row's notes that aren't played as written.
data Cursor { number: Int = 0, begun: Size = 0, labeled_bar: Int = 0, troubles: List<Size> = [] }

// Moves past a row. `label` is given each note that begins a bar.
fn Chart.pass_row(self, edit cursor: Cursor, label: fn(Note)) {
  notes = @made.moved[..]
  row = @row(cursor.number)
  cursor.number += 1
  cursor.troubles.retain(index => notes[index].end > row.start)
  while notes.get(cursor.begun) is some(next) and next.start < row.end() {
    if next.bar > cursor.labeled_bar {
      cursor.labeled_bar = next.bar
      label(next)
    }

    if not @made.outcomes[cursor.begun].is_as_written() { cursor.troubles.push(cursor.begun) }
    cursor.begun += 1
  }
}

fn Chart.row(self, number: Int) -> Row {
  Row { start: number * row_time, top: legend_height + number * row_height, reach: @reach }
}

// Returns where each page starts.
fn Chart.pages(self) -> List<Cursor> {
  var starts = List<Cursor>(), cursor = Cursor {}
  for number in 0..@row_count {
    if number % page_rows == 0 { starts.push(cursor) }
    @pass_row(edit cursor, _ => {})
  }

  starts
}

fn Chart.page(self, start: Cursor) -> Text {
  var cursor = copy start, out = ""
  for number in start.number..min(start.number + page_rows, @row_count) {
    row = @row(number)
    draw_background(@made, row, edit out)
    @pass_row(edit cursor, note => {
      out.add("<text x='")
      add_x(row, note.start, edit out)
      out.add("' y='{row.top + 24}'>bar {note.bar}</text>\n")
    })

    draw_troubles(@made, cursor.troubles, row, edit out)
    for s, played in @made.tracks { draw_lane(played, row, lane_top(row, s), edit out) }
  }

  out
}

// In whole centimeters, and at least one.
fn furthest_place(made: Plan) -> Int {
  var furthest = 1
  for played in made.tracks {
    for at in 0..played.size() {
      note = played.note(at)
      furthest = max(furthest, played.string.place_of(max(note.from, note.to)))
    }
  }

  furthest.round_up(10_000)
}

fn Chart.opening(self) -> Text {
  height = legend_height + @row_count * row_height
  """
    <svg xmlns='http://www.w3.org/2000/svg' width='{page_width}' height='{height}'>
    <title>Movement chart</title>
    {style}
    <rect width='100%' height='100%' fill='white'/>
    <polyline class='finger' points='50,32 70,22'/>
    <text x='76' y='31'>finger, from the nut up to {@reach / 1000} mm</text>
    <polyline class='bow' points='290,27 310,27'/><text x='316' y='31'>bow on the string</text>
    <polygon class='wheel' points='450,32 450,28 470,22 470,32'/><text x='476' y='31'>wheel speed</text>
    <rect class='moved' x='590' y='22' width='20' height='10'/>
    <text x='616' y='31'>moved to another octave</text>
    <rect class='left-out' x='790' y='22' width='20' height='10'/><text x='816' y='31'>left out</text>

    """
}

// The first string is at the bottom.
fn lane_top(row: Row, s: Size) -> Int {
  row.top + heading_height + (string_count - 1 - s) * lane_height
}

fn draw_background(made: Plan, row: Row, edit out: Text) {
  for s, played in made.tracks {
    top = lane_top(row, s)
    out.add("""
      <rect class='lane' x='{margin}' y='{top}' width='{page_width - 2 * margin}' height='{lane_height - 3}'/>
      <text x='20' y='{top + lane_height / 2}'>{pitch.name(played.string.open)}</text>

      """)
  }

  for second in 0..row_seconds {
    x = margin + second * second_width
    seconds = row.start / 1_000_000 + second
    out.add("""
      <line class='grid' x1='{x}.0' x2='{x}.0' y1='{row.top}' y2='{lane_top(row, 0) + lane_height - 3}'/>
      <text x='{x}.0' dx='3' y='{row.top + 10}'>{seconds / 60}:{(seconds % 60).zero_pad(2)}</text>

      """)
  }
}

// Marks the notes that aren't played as written. Of those that overlap, only the first is named.
fn draw_troubles(made: Plan, indexes: [Size], row: Row, edit out: Text) {
  (top, bottom) = (row.top + 29, row.top + 41)
  var named_until = 0
  for index in indexes {
    note = made.written(index)
    kind = if made.outcomes[index].placement is none { "left-out" } else { "moved" }
    var left = "", right = ""
    add_x(row, note.start, edit left)
    add_x(row, note.end, edit right)
    out.add("""
      <polygon class='{kind}' points='{left},{top} {right},{top} {right},{bottom} {left},{bottom}'><title>{note.name()}, bar {note.bar}</title></polygon>

      """)
    if note.start >= named_until {
      draw_name(note, row, bottom - 2, edit out)
      named_until = note.end
    }
  }
}

// A name is left off where it would run into the next one.
fn draw_name(note: Note, row: Row, y: Int, edit out: Text) {
  name = note.name()
  room = (row.clip(note.end) - row.clip(note.start)) * second_width / 1_000_000
  if room < name.size * letter_width { return }
  out.add("<text x='")
  add_x(row, note.start, edit out)
  out.add("' y='{y}'>{name}</text>\n")
}

// A stroke, with the part of a row from its own approach to the next one's.
data Span { stroke: Stroke, from: Int, to: Int }

fn spans_in(played: Track, row: Row) -> List<Span> {
  var spans = List<Span>()
  first = max(played.begun_by(row.start) - 1, 0)
  for at in first..played.size() {
    stroke = played.stroke(at)
    from = if at == 0 { row.start } else { row.clip(stroke.approach.starts) }
    to = if at + 1 < played.size() { row.clip(played.prepares(at + 1)) } else { row.end() }
    if from == row.end() { break }
    spans.push(Span { stroke, from, to })
  }

  spans
}

fn draw_lane(played: Track, row: Row, top: Int, edit out: Text) {
  if played.size() == 0 { return }
  spans = spans_in(played, row)
  wheel = Scale { floor: top + lane_height - 3, pixels: wheel_height, full: Loudness.ff.rim_speed }
  finger = Scale { floor: wheel.floor - wheel_height - 4, pixels: finger_height, full: row.reach }

  out.add("<polygon class='wheel' points='{margin}.0,{wheel.floor} ")
  for span in spans {
    Span { stroke, from, to } = span
    for time in [from, stroke.spin.ends.clamp(from, to), to] {
      add_point(row, time, wheel, stroke.spin.at(time), edit out)
    }
  }

  out.add("{page_width - margin}.0,{wheel.floor}'/>\n<polyline class='finger' points='")
  for span in spans { add_finger_path(span, row, finger, edit out) }
  _ = out.pop()
  out.add("'/>\n")
  for span in spans {
    if span.stroke.note.start < row.end() and span.stroke.lifts > row.start {
      draw_bow(span.stroke, row, finger, edit out)
    }
  }
}

fn draw_bow(stroke: Stroke, row: Row, finger: Scale, edit out: Text) {
  note = stroke.note
  out.add("<polyline class='bow' points='")
  add_finger_path(
    Span { stroke, from: row.clip(note.start), to: row.clip(stroke.lifts) },
    row,
    finger,
    edit out,
  )
  _ = out.pop()
  out.add("'><title>{note.name()} {note.loudness.name}, bar {note.bar}, ")
  report.add_clock_time(note.start, edit out)
  out.add(" to ")
  report.add_clock_time(stroke.lifts, edit out)
  out.add("</title></polyline>\n")
  highest = max(stroke.slide.from, stroke.slide.to)
  draw_name(note, row, finger.floor - 4 - finger_height * highest / row.reach, edit out)
}

// The finger's path is straight between the moments when it starts or stops.
fn add_finger_path(span: Span, row: Row, finger: Scale, edit out: Text) {
  Span { stroke, from, to } = span
  is_slide = stroke.note.is_slide()
  var last = to
  for (time, is_corner) in [
    (from, true),
    (stroke.approach.ends, stroke.approach.from != stroke.approach.to),
    (stroke.slide.starts, is_slide),
    (stroke.slide.ends, is_slide),
  ] {
    if is_corner and from <= time < to and time != last {
      add_point(row, time, finger, stroke.finger_at(time), edit out)
      last = time
    }
  }

  add_point(row, to, finger, stroke.finger_at(to), edit out)
}

// Rises by `pixels` from the y of `floor` to the value `full`.
data Scale { floor: Int, pixels: Int, full: Int }

// Ends with a space.
fn add_point(row: Row, time: Int, scale: Scale, value: Int, edit out: Text) {
  add_x(row, time, edit out)
  out.push(',')
  add_y(scale, value, edit out)
  out.push(' ')
}

// Coordinates have one decimal, and are worked out in integers, which is much quicker than floats.
// But every byte has to be as src/plain_chart.tests draws it, in floats. The two only differ where
// a coordinate is just halfway between two tenths: a float is then a hair to one side or the other,
// and rounds that way. So there this and `add_y` use the same floats.
fn add_x(row: Row, time: Int, edit out: Text) {
  millionths = (row.clip(time) - row.start) * second_width
  if millionths % 100_000 == 50_000 {
    out.add((F64(margin) + F64(millionths) / 1e6).to_fixed(1))
  } else {
    add_tenths(10 * margin + (millionths + 50_000) / 100_000, edit out)
  }
}

// Further down the page than this, a float's own rounding might show.
const exact_height = 1 << 24

fn add_y(scale: Scale, value: Int, edit out: Text) {
  Scale { floor, pixels, full } = scale
  doubled = 20 * pixels * value + full
  if doubled % (2 * full) == 0 or floor > exact_height {
    out.add((F64(floor) - F64(pixels * value) / F64(full)).to_fixed(1))
  } else {
    add_tenths(10 * floor - doubled / (2 * full), edit out)
  }
}

fn add_tenths(tenths: Size, edit out: Text) {
  out.add_int(tenths / 10)
  out.push('.')
  out.push('0' + u8(tenths % 10))
}
