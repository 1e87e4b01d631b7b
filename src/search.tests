import random
import ./samples
import ./score
import ./search_model { model_best, model_least, playable_tune }

const any_width = 1_000_000
const one_leg = Sizes { leg: 1000, lead_in: 0 }

// Names each note's string in the usual tuning, with - for a note that's left out.
fn strings_for(text: Str, violin: Machine = samples.standard(), gap: score.Gap = 0) -> Text {
  strings = assign(violin, score.parse(text, gap: gap).notes, any_width).strings
  strings.map(string => if string is some(s) { "GDAE"[s..s + 1] } else { "-" }).join("")
}

test "with time to spare, each note takes the lowest position" {
  expect strings_for("") == ""
  expect strings_for("G3 r C4 r D4 r G4 r A4 r E5 r E7") == "GGDDAEE"
}

test "a chord takes a string for each note, and a fifth note is left out" {
  expect strings_for("G3+D4+B4+G5") == "GDAE"
  expect strings_for("E5+F5+F#5+G5+G#5").count("-") == 1
}

test "the search looks ahead, and keeps a string for the note that has no other" {
  expect strings_for("E5/1 voice r E7") == "AE"
}

test "one long note is left out sooner than two short ones, and one short sooner than one long" {
  expect strings_for("G3/1 voice r A3 B3") == "-GG"
  expect strings_for("G3/1 voice r A3") == "G-"
}

test "a trill that's too quick for one finger is shared by two strings" {
  expect strings_for("A4/32 B4 A4 B4 A4", samples.standard_but("finger 1000", "finger 100"))
    == "ADADA"
}

test "repeated notes stay on one string if the bow can drop in the gap" {
  expect strings_for("A4 A4 A4", gap: each(0, 9)) == "ADA"
  expect strings_for("A4 A4 A4", gap: 10) == "AAA"
}

test "a note that's left out doesn't lose its gap" {
  expect strings_for("G3/4 voice hold 100 A3/4", gap: 1) == "-G"
  expect strings_for("hold 100 G3/4 voice A3/4", gap: 1) == "G-"
}

test "no assignment is better than the one that's found" (seed: u32) {
  var rng = random.new(seed)
  violin = samples.crowded_machine(edit rng)
  notes = samples.crowded_score(edit rng, 7).notes
  best = model_best(violin, notes, [none; 4], none) else panic("all can be left out")
  found = assign(violin, notes, any_width)
  expect model_best(violin, notes, [none; 4], found.strings[..]) == best
  expect found.least_left_out == best.0
}

test "the best plan is found on any tuning and length, and the two models agree" (seed: u32) {
  var rng = random.new(seed)
  violin = samples.any_machine(edit rng)
  notes = samples.score_in_range(edit rng, violin, 7).notes
  best = model_best(violin, notes, [none; 4], none)
  expect model_least(violin, notes) == best
  expect model_best(violin, notes, [none; 4], assign(violin, notes, any_width).strings[..]) == best
}

test "both searches find a longer tune's best plan, and a narrow one doesn't overstate" (
  seed: u32,
) {
  var rng = random.new(seed)
  violin = samples.any_machine(edit rng)
  notes = samples.score_in_range(edit rng, violin, 20 + rng.below(60)).notes
  sizes = Sizes { leg: 1 + rng.below(40), lead_in: rng.below(20) }
  best = model_least(violin, notes)
  quick = assign_quickly(violin, notes, any_width, sizes) else panic("it fits")
  for found in [quick, plain_search.assign(violin, notes, any_width)] {
    expect model_best(violin, notes, [none; 4], found.strings[..]) == best
    expect found.least_left_out == best.0
  }

  narrow = assign_quickly(violin, notes, 1 + rng.below(8), sizes) else panic("it fits")
  expect narrow.least_left_out <= best.0
}

test "the best plan is found when times are as large as a note can hold" (seed: u32) {
  var rng = random.new(seed)
  violin = samples.any_machine(edit rng)
  latest = 1 << samples.pick(edit rng, [30, 33, 45, 60])
  var notes = samples.score_in_range(edit rng, violin, 20).notes
  for edit note in notes {
    (start, end) = (rng.below(latest / 2), latest - rng.below(latest / 2))
    note = Note { ..note, start, release: end, end, gap: 0 }
  }

  notes.sort_by(note => note.start)
  expect model_best(violin, notes, [none; 4], assign(violin, notes, any_width).strings[..])
    == model_least(violin, notes)
}

test "a long tune that's made to be only just playable is played, and never called unplayable" (
  seed: u32,
) {
  var rng = random.new(seed)
  violin = samples.any_machine(edit rng)

  // One in eight is long enough for more than one leg of the real size.
  notes = playable_tune(edit rng, violin, if rng.below(8) == 0 { 300 } else { 30 })
  expect assign(violin, notes, 1 + rng.below(8)).least_left_out == 0
  found = assign(violin, notes, 2000)
  expect found.least_left_out == 0 and not found.strings.has(none)
}

test "a narrow search is still playable, and doesn't overstate what has to be left out" (
  seed: u32,
) {
  var rng = random.new(seed)
  violin = samples.crowded_machine(edit rng)
  notes = samples.crowded_score(edit rng, 40).notes
  exact = assign(violin, notes, any_width)
  narrow = assign(violin, notes, 1 + rng.below(4))
  expect model_best(violin, notes, [none; 4], exact.strings[..])?.0 == exact.least_left_out
  cost = model_best(violin, notes, [none; 4], narrow.strings[..]) else panic("it's unplayable")
  expect narrow.least_left_out <= exact.least_left_out <= cost.0
}

test "the packed states give the plain search's very assignment, at any width and in any legs" (
  seed: u32,
) {
  var rng = random.new(seed)
  violin = samples.crowded_machine(edit rng)
  notes = samples.crowded_score(edit rng, 1 + rng.below(150)).notes
  width = samples.pick(edit rng, [1, 2, 7, 30, 200])
  sizes = Sizes { leg: 1 + rng.below(100), lead_in: rng.below(40) }
  expect assign_quickly(violin, notes, width, sizes) == plain_search.assign(violin, notes, width)
}

test "the packed states match the plain search on slow carriages, with many notes in the way" {
  violin = samples.standard_but("finger 1000", "finger {each(1, 20)}")
  var rng = random.new(1)
  notes = score.parse(samples.wander(edit rng, 300, "/16")).notes
  expect assign_quickly(violin, notes, 40, one_leg) == plain_search.assign(violin, notes, 40)
}

test "the plain search takes over from a note of hours, or costs that are hours apart" {
  hour = "/1" + "+1".repeat(14)
  notes = score.parse(
    each("tempo 1 A4{hour}+1+1+1+1 A4/4", "tempo 1 G3{hour} voice r/4 G3{hour} voice r/2 G3{hour}")
  ).notes
  expect assign_quickly(samples.standard(), notes, 20, one_leg) is none
  expect assign(samples.standard(), notes, 20) == plain_search.assign(samples.standard(), notes, 20)
}

test "the plain search copes with leaving out notes that would last for 300,000 years" {
  notes = score.parse("tempo 1 {"G3+".repeat(40_000)}G3/1{"+1".repeat(1_000_000)}").notes
  expect assign(samples.standard(), notes, 1).strings.count(string => string is none) == 40_000
}

test "the plain search takes over if more notes are in a string's way than there are slots" {
  notes = score.parse("G3+".repeat(300) + "G3").notes
  expect assign_quickly(samples.standard(), notes, 1000, one_leg) is none
  expect assign_quickly(samples.standard(), notes, 20, one_leg)
    == plain_search.assign(samples.standard(), notes, 20)
}

test "a leg of an ordinary tune begins with the true states, but only after a lead-in" {
  var rng = random.new(1)
  notes = score.parse(samples.wander(edit rng, 200, "/16")).notes
  problem = Problem.new(samples.standard_but("finger 1000", "finger 300"), notes, 2000)
  ends =
    [0, 50, 149].map(first => search_leg(problem, Frontier.new(), first, 150) else panic("it fits"))
  expect ends[0].end.has_same_future(ends[1].end) and not ends[0].end.has_same_future(ends[2].end)
}
