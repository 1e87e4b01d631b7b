import random
import ./samples

fn text(made: Plan) -> Text {
  var bytes = List<u8>()
  write(made, piece => bytes.extend(piece))
  bytes.into_text() else panic("it's UTF-8")
}

fn report_on(tune: Str, width: Int = 1000) -> Text { text(samples.plan_for(tune, width: width)) }

test "the report lists each kind of trouble, grouped into passages" {
  expect report_on("G3/8 C#4 r/4 | F3 | A4/1 |\nF7/4 G3~G6 | C3 voice r/1 r r/4 G3/2") == """
    Not playable as written: 8 notes, 2 in another octave, 3 left out
      string 1 (G3): 2 notes, 0 cut short
      string 2 (D4): 1 note, 0 cut short
      string 3 (A4): 1 note, 0 cut short
      string 4 (E5): 1 note, 0 cut short

    Bars 1 to 2, 0:00.250 to 0:01.500
      0:00.250, bar 1, line 1: C#4 is left out
        string 1 (G3): from G3 to C#4, the finger takes 97 ms but has 90 (needs finger 1068)
      0:01.000, bar 2, line 1: F3 is out of range, and is moved up 1 octave to F4

    Bars 4 to 5, 0:03.500 to 0:05.000
      0:03.500, bar 4, line 2: F7 is out of range, and is moved down 1 octave to F6
      0:04.000, bar 4, line 2: G3~G6 is left out
        no string reaches it in any octave
      0:04.500, bar 5, line 2: C3 is out of range, and is moved up 1 octave to C4, which is left out
        string 1 (G3): it's busy with G3

    """
}

test "a gap isn't cut short, but a microsecond more is" {
  (drop_time, cut) = each((50_000, 0), (50_001, 1))
  var violin = samples.standard()
  violin.strings[0].drop_time = drop_time
  made = samples.plan_for("G3 G3 G3~A3", violin, gap: 50)
  expect text(made).contains("string 1 (G3): 3 notes, {cut} cut short")
}

test "a narrowed search that may have missed a way doesn't call the tune unplayable" {
  tune = samples.undecided_at_1
  expect report_on(tune).starts_with("Playable as written: 5 notes,")
  expect report_on(tune, width: 1).starts_with("""
    Undecided: 5 notes, 0 in another octave, 1 left out
    The search was narrowed. A larger --width might leave out fewer, but not fewer than 0.
    """)
}

test "the report has a line for each note that the strings don't sound as written" (seed: u32) {
  var rng = random.new(seed)
  violin = samples.crowded_machine(edit rng)
  tune = samples.crowded_score(edit rng, 20)
  made = tune.plan(violin)
  var expected = List<Text>()
  for index, note in tune.notes {
    strokes = made.tracks.flat_map(
      played => samples.strokes_of(played).filter(stroke => stroke.index == index)
    )
    head = "  {clock_time(note.start)}, bar 1, line 1: {note.name()} is "
    if strokes.first() is some(stroke) {
      if stroke.note != note { expected.push("{head}... to {stroke.note.name()}") }
    } else {
      expected.push("{head}...left out")
    }
  }

  printed = text(made)
  lines = printed.lines().filter(line => line.contains(", line "))
  expect lines.size == expected.size
  for at, line in lines {
    (head, some(tail)) = expected[at].cut_text("...") else panic("it has dots")
    expect line.starts_with(head) and line.ends_with(tail)
  }

  expect printed.starts_with("Playable") == expected.is_empty()
}

expect clock_time(0) == "0:00.000" and clock_time(3_725_250_999) == "62:05.250"

test "a passage that's longer than a batch has one heading" {
  lines = report_on("F3/8 ".repeat(notes_at_once + 9) + "r/1 F3").lines().map(line => "{line}")
  expect lines.filter(line => line.starts_with("Bar"))
    == ["Bar 1, 0:00.000 to 4:18.250", "Bar 1, 4:20.250 to 4:22.250"]
  expect lines.count(line => line.contains("is moved up")) == notes_at_once + 10
}
