import random
import ./samples
import ./score

// Names each note's string in the usual tuning.
fn strings_for(text: Str, violin: Machine = samples.standard(), gap: score.Gap = 0) -> Text? {
  (try assign(violin, score.parse(text, gap: gap).notes)).map(s => "GDAE"[s..s + 1]).join("")
}

test "a tune that can't be played has no plan" {
  expect strings_for(each("F3", "E5 G3+A3")) is none
}

test "with time to spare, each note takes the lowest position" {
  expect strings_for("") == ""
  expect strings_for("G3 r C4 r D4 r G4 r A4 r E5 r E7") == "GGDDAEE"
}

test "sounding time comes before a low position" { expect strings_for("A5 B5") == "AE" }

test "but a gap isn't sounding time" { expect strings_for("A5 B5", gap: 50) == "EE" }

test "unless the bow stays down through it" { expect strings_for("A4 A4~G4", gap: 50) == "DD" }

test "a string is kept for a later note that has no other" {
  expect strings_for(samples.needs_width) == "DGE"
}

test "the notes that a slow wheel leaves free still take the best strings, all through a tune" {
  bars = "f E5/4 r G5 r mf A4 r B4 r p G3 r "
  expect strings_for(bars.repeat(100), samples.standard_but("spin 4000", "spin 1"))
    == "EEAAG".repeat(100)
}

test "a tune has a plan just when it can be played, and the strings accept it" (seed: u32) {
  var rng = random.new(seed)
  violin = samples.any_machine(edit rng)
  notes = samples.score_in_range(edit rng, violin, 1 + rng.below(30)).notes
  found = assign(violin, notes)
  expect (found is not none) == samples.is_played(violin, notes)
  strings = found else return
  expect strings.size == notes.size
  var tracks = violin.strings.map(string => track.Track.new(string, Frozen.of(notes)))
  for index, s in strings {
    expect tracks[s].accepts(index)
    tracks[s].add(index)
  }
}
