import random
import ./samples

// For tests of the sound, whose notes are timed more finely than a score can write. They take the
// strings of the best plan.
pub fn of_timed_notes(violin: Machine, notes: [Note]) -> Plan {
  timed = Score { notes, end: notes.map(note => note.end).max() else 0 }
  Plan.new(violin, timed, notes.map(_ => i8(0)), search.assign(violin, notes, 1_000_000))
}

test "a note that the finger is too slow for is left out, and not moved" {
  plan = samples.plan_for("G3/2 C4/4", samples.standard_but("finger 1000", "finger 10"))
  expect plan.outcomes.map(outcome => outcome.octaves) == [0, 0]
  expect plan.outcomes.map(outcome => outcome.is_as_written()) == [true, false]
}

test "a width that's too small for the best plan is enough if it's enough for a fit" {
  plan = samples.plan_for("E5/1 voice r E7", width: 1)
  expect plan.outcomes.map(outcome => outcome.placement?.string) == [2, 3]
}

test "the tracks accept whatever the search proposes" (seed: u32) {
  var rng = random.new(seed)
  violin = samples.crowded_machine(edit rng)
  plan = samples.crowded_score(edit rng, 40).plan(violin, 1 + rng.below(50))
  played = plan.outcomes.count(outcome => outcome.placement is not none)
  expect plan.tracks.sum(track => track.size()) == played
}

test "a note is said to have to be left out just when a search at that width shows it" (seed: u32) {
  var rng = random.new(seed)
  violin = samples.standard_but("spin 4000", "spin {samples.pick(edit rng, [1, 20, 200])}")
  text = samples.phrases(edit rng, 10 + rng.below(30))
  width = samples.pick(edit rng, [1, 2, 8, 50, 600])
  plan = samples.plan_for(text, violin, width)
  best = search.assign(violin, plan.moved, width)
  if way.find(violin, plan.moved, width) is :stuck(_) {
    expect plan.verdict() == :unplayable and plan.least_left_out == max(best.least_left_out, 1)
    expect plan.outcomes.map(outcome => outcome.placement?.string) == best.strings
  } else {
    expect plan.least_left_out == best.least_left_out
  }
}
