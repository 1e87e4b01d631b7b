// The verdict on a tune, and the list of its unplayable passages.
import parallel
import ./obstacles
import ./octave { Octaves }
import ./pitch
import ./plan { Plan, Verdict }
import ./score { Micros, Note }

// A passage ends where this long goes by with nothing wrong.
const passage_ends_after = 1_000_000

// Notes that are close together, and aren't played as written.
pub data Passage { indexes: List<Size>, end: Micros }

pub fn passages(made: Plan) -> List<Passage> {
  // A note is listed if it's left out or in another octave, and only then.
  claim every index, outcome in made.outcomes {
    result.any(passage => passage.indexes.has(index))
      == (outcome.placement is none or outcome.octaves != 0)
  }

  var found = List<Passage>()
  for index, outcome in made.outcomes {
    if outcome.is_as_written() { continue }
    note = made.moved[index]
    if edit found.last() is some(last) and note.start < last.end + passage_ends_after {
      last.indexes.push(index)
      last.end = max(last.end, note.end)
    } else {
      found.push(Passage { indexes: [index], end: note.end })
    }
  }

  found
}

// Each listed note, with its passage's number if it's the first of that.
fn entries(found: [Passage]) -> List<(Size, Size?)> {
  claim every index: Size {
    result.any(entry => entry.0 == index) == found.any(passage => passage.indexes.has(index))
  }

  var listed = List<(Size, Size?)>()
  for number, passage in found {
    for at, index in passage.indexes {
      listed.push((index, if at == 0 { number } else { none }))
    }
  }

  listed
}

// A core describes this many notes at a time, and this many are kept before they're passed on.
const notes_for_a_core = 64
const notes_at_once = 1024

// Passes on the report a piece at a time.
pub fn write<E>(made: Plan, add: fn([u8]) fails E) {
  add(verdict_line(made))
  add(summary(made))

  found = passages(made)
  for batch in entries(found).chunks(notes_at_once) {
    pieces = parallel.map(batch.chunks(notes_for_a_core).list(), notes => {
      var out = ""
      for (index, begins) in notes {
        if begins is some(number) { add_heading(made, found[number], edit out) }
        describe(made, index, edit out)
      }

      out
    })

    for piece in pieces { add(piece) }
  }
}

fn add_heading(made: Plan, passage: Passage, edit out: Text) {
  bars = passage.indexes.map(index => made.moved[index].bar)
  (first, last) = (bars.min() else panic("it has a note"), bars.max() else panic("it has a note"))
  start = made.moved[passage.indexes[0]].start
  out.add(if first == last { "\nBar {first}" } else { "\nBars {first} to {last}" })
  out.add(", {clock_time(start)} to {clock_time(passage.end)}\n")
}

// The report's first line.
pub spec fn spelled_verdict(made: Plan) -> [u8] {
  words = match made.verdict() {
    :playable => "Playable as written"
    :unplayable => "Not playable as written"
    :undecided => "Undecided"
  }

  total = made.outcomes.size
  moved = made.outcomes.count(outcome => outcome.placement is not none and outcome.octaves != 0)
  left_out = made.outcomes.count(outcome => outcome.placement is none)
  words.bytes
    + ": "
    + decimal_with_commas(total)
    + (if total == 1 { " note, " } else { " notes, " })
    + signed_decimal(moved)
    + " in another octave, "
    + signed_decimal(left_out)
    + " left out\n"
}

table words_for(verdict: Verdict) -> Str {
  :playable   => "Playable as written"
  :unplayable => "Not playable as written"
  :undecided  => "Undecided"
}

fn verdict_line(made: Plan) -> Text {
  claim result.bytes == spelled_verdict(made)

  total = made.outcomes.size.with_noun("note", "notes")
  moved = made.outcomes.count(outcome => outcome.placement is not none and outcome.octaves != 0)
  left_out = made.outcomes.count(outcome => outcome.placement is none)
  "{words_for(made.verdict())}: {total}, {moved} in another octave, {left_out} left out\n"
}

// What follows the verdict, before the passages.
fn summary(made: Plan) -> Text {
  var out = ""
  left_out = made.outcomes.count(outcome => outcome.placement is none)
  if made.least_left_out < left_out {
    out.add("The search was narrowed. A larger --width might leave out fewer, ")
    out.add("but not fewer than {made.least_left_out}.\n")
  }

  for s, played in made.tracks {
    var cut = 0
    for at in 0..played.size() { cut += Int(played.lifts(at) < played.note(at).gap_start()) }
    count = played.size().with_noun("note", "notes")
    out.add("  {string_name(made, s)}: {count}, {cut} cut short\n")
  }

  out
}

// What became of a note that isn't played as written.
fn fate(made: Plan, index: Size) -> Text {
  spec said = made.outcomes[index]
  claim if said.octaves > 0 {
    result.starts_with("out of range, and is moved up {said.octaves} octave")
  }

  claim if said.octaves < 0 {
    result.starts_with("out of range, and is moved down {-said.octaves} octave")
  }

  claim if said.placement is none { result.ends_with("left out") }

  // It doesn't say that a note is moved if it isn't, or that it's left out if it's played.
  claim if said.octaves == 0 { result == "left out" }
  claim if said.octaves != 0 and said.placement is not none {
    result.ends_with(made.moved[index].name())
  }

  outcome = made.outcomes[index]
  if outcome.octaves == 0 { return "left out" }
  rest = if outcome.placement is none { ", which is left out" } else { "" }
  "{move_words(outcome.octaves, made.moved[index])}{rest}"
}

pub fn move_words(octaves: Octaves, moved: Note) -> Text {
  direction = if octaves > 0 { "up" } else { "down" }
  distance = Int(octaves).abs().with_noun("octave", "octaves")
  "out of range, and is moved {direction} {distance} to {moved.name()}"
}

pub fn position(note: Note) -> Text { "{clock_time(note.start)}, bar {note.bar}, line {note.line}" }

pub fn begin_entry(written: Note, edit out: Text) {
  out.add("  {position(written)}: {written.name()} is ")
}

fn describe(made: Plan, index: Size, edit out: Text) {
  begin_entry(made.written(index), edit out)
  out.add("{fate(made, index)}\n")
  if made.outcomes[index].placement is not none { return }
  var is_in_range = false
  for s, played in made.tracks {
    reasons = obstacles.on_track(played, index) else continue
    is_in_range = true
    for reason in reasons { out.add("    {string_name(made, s)}: {reason}\n") }
  }

  if not is_in_range { out.add("    no string reaches it in any octave\n") }
}

pub fn string_name(made: Plan, s: Size) -> Text {
  "string {s + 1} ({pitch.name(made.tracks[s].string.open)})"
}

// Minutes, seconds and milliseconds, as in 1:05.250.
pub fn add_clock_time(time: Micros, edit out: Text) {
  ms = time / 1000
  out.add("{ms / 60_000}:{(ms / 1000 % 60).zero_pad(2)}.{(ms % 1000).zero_pad(3)}")
}

pub fn clock_time(time: Micros) -> Text {
  var out = ""
  add_clock_time(time, edit out)
  out
}
