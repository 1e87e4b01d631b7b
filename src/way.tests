import random
import ./samples
import ./score
import ./search

fn find_in(text: Str, width: Width = 2000, violin: Machine = samples.standard()) -> Finding {
  find(violin, score.parse(text).notes, width)
}

test "a way is found through a tune that can be played" {
  expect find_in(each("", "G3", "G3+D4+B4+G5", "E5/1 voice r E7")) == :played
}

test "the note that's named is the first that can't be got through" {
  expect find_in("F3 G3+A3") == :stuck(0)
  expect find_in("E5 G3+A3 G3+A3") == :stuck(2)
  expect find_in("E5+F5+F#5+G5+G#5") == :stuck(4)
  expect find_in("hold 100 G3/1+1+1+1 voice {"E6/16 ".repeat(60)} A3") == :stuck(61)
}

test "an earlier note isn't as ready as one that a slide could still carry on from" {
  string = samples.standard_but("drop 10", "drop 800").strings[0]
  [first, second, slide] = score.parse("D4 D4 D4~C4").notes else panic("there are three")
  expect blocks(string, first, slide) and not blocks(string, second, slide)
  expect not is_as_ready(string, first, second, slide.start)
  expect is_as_ready(string, first, second, slide.start + 1)
}

test "a tune is undecided if the way through it doesn't fit in the width" {
  expect find_in(samples.needs_width, 1) == :undecided
  expect find_in(samples.needs_width) == :played
}

test "a narrowed search still names a note that the few before it stop" {
  expect find_in("E5/16 F5 F#5 G5 ".repeat(20) + "r/4 G3+A3", 1) == :stuck(81)
}

test "repeated notes on slow carriages need few states" {
  tune = "D5/16 E5 F5 F#5 G5 E5 D5 G5 F5".words().map(note => "{note} ".repeat(24)).join("")
  expect find_in(tune, 50, samples.standard_but("finger 1000", "finger 4")) == :played
}

test "at any width, what's found is what the search for the best plan finds" (seed: u32) {
  var rng = random.new(seed)
  violin = samples.any_machine(edit rng)
  notes = samples.score_in_range(edit rng, violin, 1 + rng.below(30)).notes
  found = find(violin, notes, 1_000_000)
  expect found != :undecided
  played = if found is :stuck(index) { index } else { notes.size }
  expect samples.is_played(violin, notes[..played])
  expect played == notes.size or not samples.is_played(violin, notes[..played + 1])
  narrow = find(violin, notes, 1 + rng.below(4))
  expect narrow == found or narrow == :undecided
}

test "a gap changes nothing that's found, or how many notes have to be left out" (seed: u32) {
  var rng = random.new(seed)
  violin = samples.any_machine(edit rng)
  text = samples.score_text_in_range(edit rng, violin, 1 + rng.below(30))
  (plain, parted) = (score.parse(text).notes, score.parse(text, gap: 1 + rng.below(1000)).notes)
  for width in [1, 3, 2000] {
    expect find(violin, parted, width) == find(violin, plain, width)
  }

  expect search.assign(violin, parted, 1_000_000).least_left_out
    == search.assign(violin, plain, 1_000_000).least_left_out
}

fn is_unplayable_from(text: Str, suspect: Size, width: Width = 2000) -> Bool {
  is_unplayable(samples.standard(), score.parse(text).notes, suspect, width)
}

test "a tune that can be played is never shown to be unplayable" {
  expect not is_unplayable_from(each("", "G3", "G3+D4+B4+G5", "E5/1 voice r E7"), 0)
}

test "an impasse is found, however far it is from the suspect, and at any width" {
  trouble = each("G3+A3", "F3", "G3/8 C#4", "E5+F5+F#5+G5+G#5")
  tune = "{"E5/16 ".repeat(100)} r/4 {trouble} r/4 {"E5/16 ".repeat(100)}"
  expect is_unplayable_from(tune, each(0, 100, 200), each(1, 2000))
}

test "an impasse is found even if it comes of a long note from much earlier" {
  tune = "hold 100 G3/1+1+1+1 voice {"E6/16 ".repeat(60)} A3"
  expect is_unplayable_from(tune, 61)
}

test "a tune is shown to be unplayable just when a full search has to leave a note out" (
  seed: u32,
) {
  var rng = random.new(seed)
  violin = samples.any_machine(edit rng)
  notes = samples.score_in_range(edit rng, violin, 1 + rng.below(30)).notes
  expect is_unplayable(violin, notes, rng.below(notes.size), 1 + rng.below(50))
    == search.assign(violin, notes, 1_000_000).strings.has(none)
}
