import random
import ./machine { Mechanism }
import ./retrace
import ./samples
import ./score { Loudness }

const any_width = 1_000_000
const one_leg = Sizes { leg: 1000, lead_in: 0 }

// Names each note's string in the usual tuning, with - for a note that's left out.
fn strings_for(text: Str, violin: Machine = samples.standard(), gap: score.Gap = 0) -> Text {
  strings = assign(violin, score.parse(text, gap: gap).notes, any_width).strings
  strings.map(string => if string is some(s) { "GDAE"[s..s + 1] } else { "-" }).join("")
}

test "with time to spare, each note takes the lowest position" {
  expect strings_for("") == ""
  expect strings_for("G3 r C4 r D4 r G4 r A4 r E5 r E7") == "GGDDAEE"
}

test "a chord takes a string for each note, and a fifth note is left out" {
  expect strings_for("G3+D4+B4+G5") == "GDAE"
  expect strings_for("E5+F5+F#5+G5+G#5").count("-") == 1
}

test "it looks ahead, and keeps a string for the note that has no other" {
  expect strings_for("E5/1 voice r E7") == "AE"
}

test "one long note is left out sooner than two short ones, and one short sooner than one long" {
  expect strings_for("G3/1 voice r A3 B3") == "-GG"
  expect strings_for("G3/1 voice r A3") == "G-"
}

test "a trill that's too quick for one finger is shared by two strings" {
  expect strings_for("A4/32 B4 A4 B4 A4", samples.standard_but("finger 1000", "finger 100"))
    == "ADADA"
}

test "repeated notes stay on one string if the bow can drop in the gap" {
  expect strings_for("A4 A4 A4", gap: each(0, 9)) == "ADA"
  expect strings_for("A4 A4 A4", gap: 10) == "AAA"
}

test "a note that's left out doesn't lose its gap" {
  expect strings_for("G3/4 voice hold 100 A3/4", gap: 1) == "-G"
  expect strings_for("hold 100 G3/4 voice A3/4", gap: 1) == "G-"
}

// A model of the mechanisms, from README.md. Of the program, it calls only `place_of`, which is
// proved to be in tune.
fn model_travel(string: Mechanism, from: Int, to: Int) -> Int {
  ((string.place_of(from) - string.place_of(to)).abs() * 1000).ceil_div(string.finger_speed)
}

fn model_rim_speed(note: Note) -> Int { [100, 160, 240, 320, 440, 600][Int(note.loudness)] }

fn model_sounding_time(note: Note) -> Int { note.end - note.start - note.gap }

// Returns the time that `before` loses beyond its gap, or none if the string can't play `note`
// after it. A bow that stays down gains the gap.
fn model_loss(string: Mechanism, before: Note?, note: Note) -> Int? {
  if min(note.from, note.to) < string.open or max(note.from, note.to) > string.highest {
    return none
  }

  if model_rim_speed(note) > string.wheel_speed { return none }
  if 2 * model_travel(string, note.from, note.to) > note.end - note.start { return none }
  last = before else return 0
  change = (model_rim_speed(note) - model_rim_speed(last)).abs()
  if note.from != note.to and last.end == note.start and last.to == note.from and change == 0 {
    return -Int(last.gap)
  }

  spin = (change * 1_000_000).ceil_div(string.wheel_acceleration)
  leaves = note.start - string.drop_time - max(spin, model_travel(string, last.to, note.from))
  if leaves < last.release { none } else { max(last.end - leaves - last.gap, 0) }
}

type ModelCost = (Int, i128, Int)

// Returns the least cost of every assignment, or of `only` that one, which is none if it can't be
// played.
fn model_best(
  violin: Machine,
  notes: [Note],
  last: [Note?; 4],
  only: [StringIndex?]?,
) -> ModelCost? {
  note = notes.first() else return (0, 0, 0)
  var costs = List<ModelCost>()
  for choice in 0..5 {
    if only is some(wanted) and Int(wanted[0] else 4) != choice { continue }
    var next = last, cost: ModelCost = (1, model_sounding_time(note), 0)
    if choice < 4 {
      string = violin.strings[choice]
      loss = model_loss(string, last[choice], note) else continue
      cost = (0, loss, note.to - string.open)
      next[choice] = note
    }

    rest = model_best(violin, notes[1..], next, only.map(wanted => wanted[1..])) else continue
    costs.push((cost.0 + rest.0, cost.1 + rest.1, cost.2 + rest.2))
  }

  costs.min()
}

test "no assignment is better than the one that's found" (seed: u32) {
  var rng = random.new(seed)
  violin = samples.crowded_machine(edit rng)
  notes = samples.crowded_score(edit rng, 7).notes
  best = model_best(violin, notes, [none; 4], none) else panic("all can be left out")
  found = assign(violin, notes, any_width)
  expect model_best(violin, notes, [none; 4], found.strings[..]) == best
  expect found.least_left_out == best.0
}

// For each note, and then for a string that hasn't played, what it would lose to each note.
fn model_losses(string: Mechanism, notes: [Note]) -> List<List<Int?>> {
  List.filled_by(notes.size + 1, at => {
    last: Note? = if at < notes.size { notes[at] } else { none }
    if last is some(note) and model_loss(string, none, note) is none { return [] }
    notes.map(note => model_loss(string, last, note))
  })
}

// The same answer as `model_best`, for longer tunes. It has no horizon and gives up on nothing. Two
// last notes are only merged if both would lose the same to every one of the notes to come.
fn model_least(violin: Machine, notes: [Note]) -> ModelCost {
  losses = violin.strings.map(string => model_losses(string, notes))
  unplayed = notes.size
  var costs = Map<[Int; 4], ModelCost>()
  costs[[unplayed; 4]] = (0, 0, 0)
  for index, note in notes {
    stand_ins = losses.map(rows => first_alike(rows, index + 1))
    var next = Map<[Int; 4], ModelCost>()
    for lasts, (left_out, silence, stops) in costs {
      for choice in 0..5 {
        var key = copy lasts, cost = (left_out + 1, silence + model_sounding_time(note), stops)
        if choice < 4 {
          loss = losses[choice][lasts[choice]][index] else continue
          cost = (left_out, silence + loss, stops + note.to - violin.strings[choice].open)
          key[choice] = index
        }

        for s in 0..4 { key[s] = stand_ins[s][key[s]] }
        edit least = next.get_or_insert(key, cost)
        if cost < least { least = cost }
      }
    }

    costs = next
  }

  costs.values().min() else panic("all can be left out")
}

// For each row, the first that's the same as it from a column on.
fn first_alike(rows: [List<Int?>], column: Size) -> List<Int> {
  var firsts = Map<List<Int?>, Int>(), found = List<Int>()
  for at, row in rows {
    found.push(if row.is_empty() { at } else { firsts.get_or_insert(copy row[column..], at) })
  }

  found
}

test "nor is any on other tunings and lengths, where the two models agree" (seed: u32) {
  var rng = random.new(seed)
  violin = samples.any_machine(edit rng)
  notes = samples.score_in_range(edit rng, violin, 7).notes
  best = model_best(violin, notes, [none; 4], none)
  expect model_least(violin, notes) == best
  expect model_best(violin, notes, [none; 4], assign(violin, notes, any_width).strings[..]) == best
}

test "nor on longer tunes, for either search, and a narrow one doesn't overstate" (seed: u32) {
  var rng = random.new(seed)
  violin = samples.any_machine(edit rng)
  notes = samples.score_in_range(edit rng, violin, 20 + rng.below(60)).notes
  sizes = Sizes { leg: 1 + rng.below(40), lead_in: rng.below(20) }
  best = model_least(violin, notes)
  quick = assign_quickly(violin, notes, any_width, sizes) else panic("it fits")
  for found in [quick, plain_search.assign(violin, notes, any_width)] {
    expect model_best(violin, notes, [none; 4], found.strings[..]) == best
    expect found.least_left_out == best.0
  }

  narrow = assign_quickly(violin, notes, 1 + rng.below(8), sizes) else panic("it fits")
  expect narrow.least_left_out <= best.0
}

test "nor on tunes whose times are as large as a note can hold" (seed: u32) {
  var rng = random.new(seed)
  violin = samples.any_machine(edit rng)
  latest = 1 << samples.pick(edit rng, [30, 33, 45, 60])
  var notes = samples.score_in_range(edit rng, violin, 20).notes
  for edit note in notes {
    (start, end) = (rng.below(latest / 2), latest - rng.below(latest / 2))
    note = Note { ..note, start, release: end, end, gap: 0 }
  }

  notes.sort_by(note => note.start)
  expect model_best(violin, notes, [none; 4], assign(violin, notes, any_width).strings[..])
    == model_least(violin, notes)
}

// Gives each string its own notes, most of them with not a microsecond to spare.
fn playable_tune(edit rng: random.Rng, violin: Machine, notes_per_string: Size) -> List<Note> {
  var notes = List<Note>()
  for string in violin.strings {
    var last: Note? = none
    for _ in 0..notes_per_string {
      wanted = playable_note(edit rng, string, last)
      spare = samples.pick(edit rng, [0, 0, 0, rng.below(900_000)])
      note = starting_at(wanted, start_after(string, last, wanted, spare))
      expect model_loss(string, last, note) is not none
      notes.push(note)
      last = note
    }
  }

  notes.sorted_by(note => note.start)
}

// It starts at 0. A slide's finger has only just the time that it needs.
fn playable_note(edit rng: random.Rng, string: Mechanism, last: Note?) -> Note {
  to = samples.pitch_on(edit rng, string)
  from = if rng.below(4) == 0 { last?.to else string.open } else { to }
  var loudness = samples.pick(edit rng, [Loudness.pp, :mp, :mp, :mp, :mf, :ff])
  if loudness.rim_speed > string.wheel_speed { loudness = :p }
  end = if from == to { 50_000 + rng.below(700_000) } else { 2 * model_travel(string, from, to) }
  release = (end * samples.pick(edit rng, [50, 60, 100])).ceil_div(100)
  Note { from, to, loudness, start: 0, release, end, bar: 1, line: 1 }
}

fn starting_at(note: Note, start: Int) -> Note {
  Note { ..note, start, release: start + note.release, end: start + note.end }
}

// A slide that can carry straight on does so, since any later start would need a new bow.
fn start_after(string: Mechanism, before: Note?, note: Note, spare: Int) -> Int {
  last = before else return spare
  change = (model_rim_speed(note) - model_rim_speed(last)).abs()
  if note.from != note.to and last.to == note.from and change == 0 { return last.end }
  spin = (change * 1_000_000).ceil_div(string.wheel_acceleration)
  last.release + string.drop_time + max(spin, model_travel(string, last.to, note.from)) + spare
}

test "a long tune that's made to be only just playable is played, and never called unplayable" (
  seed: u32,
) {
  var rng = random.new(seed)
  violin = samples.any_machine(edit rng)

  // One in eight is long enough for more than one leg of the real size.
  notes = playable_tune(edit rng, violin, if rng.below(8) == 0 { 300 } else { 30 })
  expect assign(violin, notes, 1 + rng.below(8)).least_left_out == 0
  found = assign(violin, notes, 2000)
  expect found.least_left_out == 0 and not found.strings.has(none)
}

fn retraced(violin: Machine, notes: [Note]) -> List<StringIndex?>? {
  (try retrace.assign(violin, notes)).map(s => StringIndex.of(s))
}

test "a retraced plan plays a long tune that's only just playable" (seed: u32) {
  var rng = random.new(seed)
  violin = samples.any_machine(edit rng)
  notes = playable_tune(edit rng, violin, 30)
  strings = retraced(violin, notes) else panic("it's playable")
  expect model_best(violin, notes, [none; 4], strings[..])?.0 == 0
}

test "and is the very best for three notes" (seed: u32) {
  var rng = random.new(seed)
  violin = samples.any_machine(edit rng)
  notes = samples.score_in_range(edit rng, violin, 3).notes
  strings = retraced(violin, notes) else return
  expect model_best(violin, notes, [none; 4], strings[..])
    == model_best(violin, notes, [none; 4], none)
}

test "and nearly always for longer tunes on slow parts" {
  var rng = random.new(1), playable = 0, best = 0
  while playable < 100 {
    violin = samples.standard_but("spin 4000", "spin {samples.pick(edit rng, [1, 15, 200])}")
    notes = score.parse(samples.phrases(edit rng, 14)).notes
    strings = retraced(violin, notes) else continue
    playable += 1
    best += Int(model_best(violin, notes, [none; 4], strings[..]) == model_least(violin, notes))
  }

  expect best >= 98
}

test "a narrow search is still playable, and doesn't overstate what has to be left out" (
  seed: u32,
) {
  var rng = random.new(seed)
  violin = samples.crowded_machine(edit rng)
  notes = samples.crowded_score(edit rng, 40).notes
  exact = assign(violin, notes, any_width)
  narrow = assign(violin, notes, 1 + rng.below(4))
  expect model_best(violin, notes, [none; 4], exact.strings[..])?.0 == exact.least_left_out
  cost = model_best(violin, notes, [none; 4], narrow.strings[..]) else panic("it's unplayable")
  expect narrow.least_left_out <= exact.least_left_out <= cost.0
}

test "the packed states give the plain search's very assignment, at any width and in any legs" (
  seed: u32,
) {
  var rng = random.new(seed)
  violin = samples.crowded_machine(edit rng)
  notes = samples.crowded_score(edit rng, 1 + rng.below(150)).notes
  width = samples.pick(edit rng, [1, 2, 7, 30, 200])
  sizes = Sizes { leg: 1 + rng.below(100), lead_in: rng.below(40) }
  expect assign_quickly(violin, notes, width, sizes) == plain_search.assign(violin, notes, width)
}

test "so do they on the slowest carriages, which keep many notes in the way" {
  violin = samples.standard_but("finger 1000", "finger {each(1, 20)}")
  var rng = random.new(1)
  notes = score.parse(samples.wander(edit rng, 300, "/16")).notes
  expect assign_quickly(violin, notes, 40, one_leg) == plain_search.assign(violin, notes, 40)
}

test "the plain search takes over from a note of hours, or costs that are hours apart" {
  hour = "/1" + "+1".repeat(14)
  notes = score.parse(
    each("tempo 1 A4{hour}+1+1+1+1 A4/4", "tempo 1 G3{hour} voice r/4 G3{hour} voice r/2 G3{hour}")
  ).notes
  expect assign_quickly(samples.standard(), notes, 20, one_leg) is none
  expect assign(samples.standard(), notes, 20) == plain_search.assign(samples.standard(), notes, 20)
}

test "even if the notes that are left out would last for 300,000 years" {
  notes = score.parse("tempo 1 {"G3+".repeat(40_000)}G3/1{"+1".repeat(1_000_000)}").notes
  expect assign(samples.standard(), notes, 1).strings.count(string => string is none) == 40_000
}

test "and from more notes in one string's way than there are slots" {
  notes = score.parse("G3+".repeat(300) + "G3").notes
  expect assign_quickly(samples.standard(), notes, 1000, one_leg) is none
  expect assign_quickly(samples.standard(), notes, 20, one_leg)
    == plain_search.assign(samples.standard(), notes, 20)
}

test "a leg of an ordinary tune begins with the true states, but only after a lead-in" {
  var rng = random.new(1)
  notes = score.parse(samples.wander(edit rng, 200, "/16")).notes
  problem = Problem.new(samples.standard_but("finger 1000", "finger 300"), notes, 2000)
  ends =
    [0, 50, 149].map(first => search_leg(problem, Frontier.new(), first, 150) else panic("it fits"))
  expect ends[0].end.has_same_future(ends[1].end) and not ends[0].end.has_same_future(ends[2].end)
}
