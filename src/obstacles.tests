import random
import ./samples
import ./score

// Plays all but one of the notes on the standard G string, after a change to its settings.
fn without(text: Str, index: Size, was: Str = "G3", now: Str = "G3") -> List<Text>? {
  notes = Frozen.of(score.parse(text).notes)
  var played = Track.new(samples.standard_but(was, now).strings[0], notes)
  for at in 0..notes.size {
    if at != index { played.add(at) }
  }

  on_track(played, index)
}

expect without("A5", 0) is none
expect without("G3/1 voice r A3", 1) == ["it's busy with G3"]
expect without("G3/1 voice r A3", 0) == ["it's busy with A3"]
expect without("hold 100 G3 G3", 1) == ["from G3 to G3, the bow's drop takes 10 ms but has 0"]

expect without("hold 98 G3 G4", 1)
  == ["from G3 to G4, the bow's drop, with the movements before it, takes 174 ms but has 10"]

test "both neighbors, and both mechanisms, can be in the way" {
  expect without("G3/8 ff G4 G3", 1, "spin 4000", "spin 1000") == [
    "from G3 to G4, the finger takes 164 ms but has 90 (needs finger 1823)",
    "from G3 to G4, the wheel takes 280 ms but has 90 (needs spin 3112)",
    "from G4 to G3, the finger takes 164 ms but has 90 (needs finger 1823)",
  ]
}

test "the setting that's asked for is the least that will do" {
  (text, index, was, name, least) = each(
    ("G3/8 G4", 1, "finger 1000", "finger", 1823),
    ("G3/8 ff G3", 1, "spin 4000", "spin", 3112),
    ("G3~G4/8", 0, "finger 1000", "finger", 1312),
    ("f G3", 0, "wheel 600", "wheel", 440),
  )
  some([reason]) = without(text, index, was, "{name} {least - 1}") else panic("there's one reason")
  expect reason.ends_with("(needs {name} {least})")
  expect without(text, index, was, "{name} {least}") == []
}

test "every string has a reason not to play a note that's left out" (seed: u32) {
  var rng = random.new(seed)
  violin = samples.crowded_machine(edit rng)
  made = samples.crowded_score(edit rng, 40).plan(violin, 1 + rng.below(50))
  for index, outcome in made.outcomes {
    if outcome.placement is not none { continue }
    for played in made.tracks { expect on_track(played, index) != [] }
  }
}
