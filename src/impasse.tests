import random
import ./samples
import ./score

fn is_confirmed_from(text: Str, suspect: Size, width: Width = 2000) -> Bool {
  is_confirmed(samples.standard(), score.parse(text).notes, suspect, width)
}

test "a tune that can be played is never confirmed" {
  expect not is_confirmed_from(each("", "G3", "G3+D4+B4+G5", "E5/1 voice r E7"), 0)
}

test "an impasse is found, however far it is from the suspect, and at any width" {
  trouble = each("G3+A3", "F3", "G3/8 C#4", "E5+F5+F#5+G5+G#5")
  tune = "{"E5/16 ".repeat(100)} r/4 {trouble} r/4 {"E5/16 ".repeat(100)}"
  expect is_confirmed_from(tune, each(0, 100, 200), each(1, 2000))
}

test "one that's hidden by a long note from much earlier is found too" {
  tune = "hold 100 G3/1+1+1+1 voice {"E6/16 ".repeat(60)} A3"
  expect is_confirmed_from(tune, 61)
}

test "a tune is confirmed just when a full search has to leave a note out" (seed: u32) {
  var rng = random.new(seed)
  violin = samples.retuned_machine(edit rng)
  notes = samples.score_for(edit rng, violin, 1 + rng.below(30)).notes
  expect is_confirmed(violin, notes, rng.below(notes.size), 1 + rng.below(50))
    == search.assign(violin, notes, 1_000_000).strings.has(none)
}
