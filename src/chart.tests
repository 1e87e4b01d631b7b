import random
import ./plain_chart
import ./samples

fn svg_of(made: Plan) -> Text {
  var bytes = List<u8>()
  write(made, piece => bytes.extend(piece))
  bytes.into_text() else panic("it's UTF-8")
}

fn drawn(text: Str) -> Text { svg_of(samples.plan_for(text)) }

// The points of each shape of a class, apart from the one in the legend.
fn shapes(svg: Str, class: Str) -> List<Text> {
  (_, rows) = svg.cut_text("class='lane'")
  pieces = (rows else "").split_text("class='{class}' points='").list()
  pieces[1..].map(piece => "{piece.cut('\'').0}")
}

test "the finger moves between bows, and under the bow in a slide" {
  // The G string's nut is at y = 375, and C4 is 82 of the lane's 90 mm above it.
  svg = drawn("G3 C4 C4~G3")
  expect shapes(svg, "bow")
    == ["50.0,375.0 131.5,375.0", "150.0,336.6 250.0,336.6", "250.0,336.6 275.0,375.0 350.0,375.0"]
  expect shapes(svg, "finger")[0].starts_with("50.0,375.0 131.5,375.0 131.5,375.0 148.0,336.6 ")
}

test "the wheel speeds up before a louder note" {
  expect shapes(drawn("pp G3 ff G3"), "wheel")[0].contains("123.0,387.3 148.0,379.0")
}

test "a note that crosses into the next row is drawn in both" {
  svg = drawn("r/1 r r/2 G3+A3/1")
  expect shapes(svg, "bow") == ["1050.0,375.0 1250.0,375.0", "50.0,723.0 250.0,723.0"]
  expect shapes(svg, "left-out").size == 2
}

test "an empty tune has one empty row" {
  svg = drawn("")
  expect svg.count("class='lane'") == 4 and svg.ends_with("</svg>\n")
}

test "every note is drawn in each row that it touches, and nothing leaves the page" (seed: u32) {
  var rng = random.new(seed)
  violin = samples.crowded_machine(edit rng)
  tune = samples.crowded_score(edit rng, 16)
  made = tune.plan(violin, 20)
  svg = svg_of(made)
  strokes = made.tracks.flat_map(played => samples.strokes_of(played))
  troubles = report.passages(made).flat_map(passage => passage.indexes)
  expect shapes(svg, "bow").size
    == strokes.sum(stroke => rows_touched(stroke.note.start, stroke.lifts))
  expect shapes(svg, "moved").size + shapes(svg, "left-out").size
    == troubles.sum(index => rows_touched(tune.notes[index].start, tune.notes[index].end))
  for path in shapes(svg, "finger") {
    xs = path.words().map(point => point.cut(',').0.to_float() else panic("it's a number"))
    expect xs.first() == 50.0 and xs.last() == 1250.0
    for at in 1..xs.size { expect xs[at - 1] <= xs[at] }
  }
}

fn rows_touched(start: Int, end: Int) -> Int { (end - 1) / 6_000_000 - start / 6_000_000 + 1 }

test "the chart is the plain version's, in every byte" (seed: u32) {
  var rng = random.new(seed)
  violin = samples.crowded_machine(edit rng)

  // At 960 many times lie halfway between two tenths of a pixel, and at 20 there are several pages.
  tune = samples.crowded_score(edit rng, 30, samples.pick(edit rng, [20, 97, 120, 960]))
  made = tune.plan(violin, 20)
  var expected = List<u8>()
  plain_chart.write(made, tune.end, piece => expected.extend(piece))
  expect svg_of(made).bytes == expected
}

test "a height is rounded as floats round it, however far down the page" {
  floor = each(389, exact_height, 1 << 50)
  for value in 0..=600 {
    var found = ""
    add_y(Scale { floor, pixels: 10, full: 600 }, value, edit found)
    expect found == (F64(floor) - F64(10 * value) / 600.0).to_fixed(1)
  }
}
