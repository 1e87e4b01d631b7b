// Each note as its name and its times in milliseconds.
fn summary(text: Str) -> Text {
  parse(text).notes.map(note => "{note.name()} {note.start / 1000}-{note.end / 1000}").join(", ")
}

pub fn first_notes(sheet: Sheet, count: Size) -> Sheet {
  Sheet { ..sheet, written: copy sheet.written.first_items(count) }
}

test "a length lasts until the next one, and a quarter note is the first" {
  expect summary("C4 D4/8 E4 r F4/2") == "C4 0-500, D4 500-750, E4 750-1000, F4 1250-2250"
}

test "dotted, tied and triplet lengths are timed as written" {
  expect summary("C4/4. D4/4.. E4/2+8") == "C4 0-750, D4 750-1625, E4 1625-2875"
  expect summary("C4/12 D4 E4 F4/4") == "C4 0-166, D4 166-333, E4 333-500, F4 500-1000"
}

test "chords and slides are read as their notes" {
  expect summary("G3+D4~E4/2 A4") == "G3 0-1000, D4~E4 0-1000, A4 1000-2000"
}

test "voices start together, and a tempo in any of them is for all" {
  expect summary("C4/1 D4\nvoice E4/2 tempo 60 F4")
    == "C4 0-3000, E4 0-1000, F4 1000-3000, D4 3000-7000"
}

test "marks last to the end of their voice" {
  notes = parse("ff hold 100 C4 D4\nvoice r r E4").notes
  expect notes.map(note => note.loudness) == [:ff, :ff, :mf]
  expect notes.map(note => note.release - note.start) == [500_000, 500_000, 300_000]
}

test "bar lines with nothing between them count as one" {
  notes = parse("| C4 | D4 |\n| E4 F4 | r | G4").notes
  expect notes.map(note => (note.bar, note.line)) == [(1, 1), (2, 1), (3, 2), (3, 2), (5, 2)]
}

test "a comment ends with its line, even if that's by a carriage return alone" {
  expect summary("# A tune\rC4 D4\r") == "C4 0-500, D4 500-1000"
}

test "a mark's number may be on the next line" { expect summary("tempo\n60 C4") == "C4 0-1000" }

test "a score may be empty, or end with a rest" {
  expect parse("") == Score { notes: [], end: 0 }
  expect parse("C4 r/1 voice D4").end == 2_500_000
}

test "the shortest and the longest notes are timed" {
  expect parse("tempo 1000 C4/128").end == 1875
  expect parse("tempo 1 C4/1..").end == 420_000_000
}

test "a voice that's too long to be timed is refused" {
  longest = "tempo 1 A4/1{"+1".repeat(9999)}{" A4".repeat(9999)}"
  expect parse(longest).end == 100_000_000 * 240_000_000
  expect parse("{longest} r/128") fails Mistake { line: 1, .. }
  expect parse("tempo 1 r/1{"+1".repeat(45_000)}\n{"r ".repeat(45_000)}") fails Mistake {
    line: 2,
    message: "a voice can't be longer than 100,000,000 whole notes",
  }
}

test "a mistake names its line" {
  expect parse("C4\nH4") fails Mistake {
    line: 2,
    message: "'H4' isn't a pitch, such as C4, F#5 or Bb3",
  }

  expect parse("tempo 60 voice tempo 61") fails Mistake {
    line: 1,
    message: "a different tempo is already set for this beat",
  }

  length = each("", "0", "11", "256", "4...", "4+", "-4", "4/4", "99999999999999999999")
  expect parse("C4/{length}") fails Mistake { line: 1, .. }
}

test "what isn't notation is refused" {
  text =
    each("tempo", "tempo 0", "tempo 1001", "hold 49", "C4+", "C4~", "~C4", "C4~D4~E4", "r+C4", "/4")
  expect parse(text) fails Mistake { line: 1, .. }
}

const fragments: List<Text> = [
  "C4", "B#9", "r", "/", "1", "128", "7", ".", "+", "~", " ", " ", "\n", " | ", " voice ",
  " tempo 1 ", " tempo 1000 ", " hold 50 ", "é",
]

test "any text is either refused or read in order" (picks: List<u8>) {
  text = picks.map(pick => fragments[Int(pick) % fragments.size]).join("")
  score = parse(text) catch Mistake(_) { return }
  expect score.notes.map(note => note.start).is_sorted()
  expect score.notes.all(note => note.end <= score.end)
}

// Each with the number of lines that it ends.
const gaps: List<(Text, Int)> = [
  (" ", 0),
  ("\t ", 0),
  (" \n", 1),
  (" \r\n", 1),
  ("\r ", 1),
  ("\n\r\r\n", 3),
  (" # C4 r\n", 1),
  (" #\r\n", 1),
  ("\r# voice\r ", 2),
]

test "spaces, line breaks and comments change nothing but the notes' line numbers" (
  picks: [u8; 15],
) {
  plain = "tempo 90 A4/8 hold 80 B4 | ff C5~D5/2 tempo 60 E5 voice r/1+1 G3"
  var text = "", line = 1, note_lines = List<Int>()
  for at, word in plain.words().list() {
    (gap, breaks) = gaps[Int(picks[at]) % gaps.size]
    text.add(gap + word)
    line += breaks
    if word[0] is 'A'..='G' { note_lines.push(line) }
  }

  var expected = parse(plain)
  for at, edit note in expected.notes { note.line = note_lines[at] }
  expect parse(text) == expected
}

test "a pace takes every tempo at that percentage, including the first" (picks: List<u8>) {
  (pace, first, second) = each((50, 60, 35), (10, 12, 7), (400, 480, 280), (130, 156, 91))
  tune = picks.map(pick => "C4/{[1, 4, 7, 12, 128][pick % 5]}").join(" ")
  expect parse("{tune} r tempo 70 hold 77 {tune}", pace)
    == parse("tempo {first} {tune} r tempo {second} hold 77 {tune}")
}

test "a pace isn't rounded to a whole tempo, or kept within a tempo's range" {
  expect parse("tempo 7 C4", 33).end == 25_974_025
  expect parse("tempo 1 C4", 10).end == 600_000_000
  expect parse("tempo 1000 C4/128", 400).end == 468
}

test "a gap is the same at any tempo and pace, and changes nothing else" {
  (text, pace) = ("G3+D4/2 r A3~B3 tempo 30 C4/4 voice E5/1", each(10, 100, 400))
  var expected = parse(text, pace)
  for edit note in expected.notes { note.gap = 50_000 }
  expect parse(text, pace, gap: 50) == expected
}

test "a gap takes no more of a note than its hold leaves" {
  notes = parse("C4/16 C4/4 hold 100 C4/1 hold 50 C4/1 C4/1+1", gap: 1000).notes
  expect notes.map(note => note.gap) == [50_000, 200_000, 0, 1_000_000, 1_000_000]
  expect parse("C4", gap: each(200, 201)).notes[0].gap_start() == 300_000
  expect parse("C4", gap: 199).notes[0].gap_start() == 301_000
}

fn timed_ticks(ticks: Ticks, tempos: Map<Ticks, Tempo>, pace: Pace) -> Note {
  written = Written {
    tick: 0,
    end_tick: ticks,
    bar: 1,
    line: 1,
    from: 60,
    to: 60,
    loudness: :mf,
    hold: 60,
  }

  timed(written, tempo_map(tempos, pace), 0)
}

test "the longest note can be timed at the slowest pace" {
  note = timed_ticks(max_wholes * ticks_per_whole, Map.of_pairs([(0, 1)]), 10)
  expect note.end == 100_000_000 * 2_400_000_000 and note.release == note.end / 10 * 6
}

test "the shortest note takes time, even if other voices put a tempo mark on each of its ticks" {
  ticks = ticks_per_whole / 128
  var tempos = Map<Ticks, Tempo>()
  for tick in 0..=ticks { tempos[tick] = 1000 }
  expect timed_ticks(ticks, tempos, each(100, 149, 400)).end == ticks
}
