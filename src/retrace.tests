import random
import ./samples
import ./score
import ./search_model { model_best, model_least, playable_tune }

// Names each note's string in the usual tuning.
fn strings_for(text: Str, violin: Machine = samples.standard(), gap: score.Gap = 0) -> Text? {
  (try assign(violin, score.parse(text, gap: gap).notes)).map(s => "GDAE"[s..s + 1]).join("")
}

test "a tune that can't be played has no plan" {
  expect strings_for(each("F3", "E5 G3+A3")) is none
}

test "with time to spare, each note takes the lowest position" {
  expect strings_for("") == ""
  expect strings_for("G3 r C4 r D4 r G4 r A4 r E5 r E7") == "GGDDAEE"
}

test "sounding time comes before a low position" { expect strings_for("A5 B5") == "AE" }

test "a gap doesn't count as sounding time, so a low position wins" {
  expect strings_for("A5 B5", gap: 50) == "EE"
}

test "a gap counts as sounding time if the bow stays down through it" {
  expect strings_for("A4 A4~G4", gap: 50) == "DD"
}

test "a string is kept for a later note that has no other" {
  expect strings_for(samples.needs_width) == "DGE"
}

test "the notes that a slow wheel leaves free still take the best strings, all through a tune" {
  bars = "f E5/4 r G5 r mf A4 r B4 r p G3 r "
  expect strings_for(bars.repeat(100), samples.standard_but("spin 4000", "spin 1"))
    == "EEAAG".repeat(100)
}

test "a tune has a plan just when it can be played, and the strings accept it" (seed: u32) {
  var rng = random.new(seed)
  violin = samples.any_machine(edit rng)
  notes = samples.score_in_range(edit rng, violin, 1 + rng.below(30)).notes
  found = assign(violin, notes)
  expect (found is not none) == samples.is_played(violin, notes)
  strings = found else return
  expect strings.size == notes.size
  var tracks = violin.strings.map(string => track.Track.new(string, Frozen.of(notes)))
  for index, s in strings {
    expect tracks[s].accepts(index)
    tracks[s].add(index)
  }
}

fn retraced(violin: Machine, notes: [Note]) -> List<StringIndex?>? {
  (try assign(violin, notes)).map(s => StringIndex.of(s))
}

test "a retraced plan plays a long tune that's only just playable" (seed: u32) {
  var rng = random.new(seed)
  violin = samples.any_machine(edit rng)
  notes = playable_tune(edit rng, violin, 30)
  strings = retraced(violin, notes) else panic("it's playable")
  expect model_best(violin, notes, [none; 4], strings[..])?.0 == 0
}

test "a retraced plan of three notes is the very best" (seed: u32) {
  var rng = random.new(seed)
  violin = samples.any_machine(edit rng)
  notes = samples.score_in_range(edit rng, violin, 3).notes
  strings = retraced(violin, notes) else return
  expect model_best(violin, notes, [none; 4], strings[..])
    == model_best(violin, notes, [none; 4], none)
}

test "a retraced plan of a longer tune on slow wheels is nearly always the very best" {
  var rng = random.new(1), playable = 0, best = 0
  while playable < 100 {
    violin = samples.standard_but("spin 4000", "spin {samples.pick(edit rng, [1, 15, 200])}")
    notes = score.parse(samples.phrases(edit rng, 14)).notes
    strings = retraced(violin, notes) else continue
    playable += 1
    best += Int(model_best(violin, notes, [none; 4], strings[..]) == model_least(violin, notes))
  }

  expect best >= 98
}
