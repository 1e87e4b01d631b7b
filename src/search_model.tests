// A slow model of the mechanisms and of the best plan, from README.md, to judge the searches by. Of
// the program, it calls only `place_of`, which is proved to be in tune.
import random
import ./machine { Machine, Mechanism }
import ./samples
import ./score { Loudness, Note }
import ./search { StringIndex }

fn model_travel(string: Mechanism, from: Int, to: Int) -> Int {
  ((string.place_of(from) - string.place_of(to)).abs() * 1000).ceil_div(string.finger_speed)
}

fn model_rim_speed(note: Note) -> Int { [100, 160, 240, 320, 440, 600][Int(note.loudness)] }

fn model_sounding_time(note: Note) -> Int { note.end - note.start - note.gap }

// Returns the time that `before` loses beyond its gap, or none if the string can't play `note`
// after it. A bow that stays down gains the gap.
fn model_loss(string: Mechanism, before: Note?, note: Note) -> Int? {
  if min(note.from, note.to) < string.open or max(note.from, note.to) > string.highest {
    return none
  }

  if model_rim_speed(note) > string.wheel_speed { return none }
  if 2 * model_travel(string, note.from, note.to) > note.end - note.start { return none }
  last = before else return 0
  change = (model_rim_speed(note) - model_rim_speed(last)).abs()
  if note.from != note.to and last.end == note.start and last.to == note.from and change == 0 {
    return -Int(last.gap)
  }

  spin = (change * 1_000_000).ceil_div(string.wheel_acceleration)
  leaves = note.start - string.drop_time - max(spin, model_travel(string, last.to, note.from))
  if leaves < last.release { none } else { max(last.end - leaves - last.gap, 0) }
}

pub type ModelCost = (Int, i128, Int)

// Returns the least cost of every assignment, or of `only` that one, which is none if it can't be
// played.
pub fn model_best(
  violin: Machine,
  notes: [Note],
  last: [Note?; 4],
  only: [StringIndex?]?,
) -> ModelCost? {
  note = notes.first() else return (0, 0, 0)
  var costs = List<ModelCost>()
  for choice in 0..5 {
    if only is some(wanted) and Int(wanted[0] else 4) != choice { continue }
    var next = last, cost: ModelCost = (1, model_sounding_time(note), 0)
    if choice < 4 {
      string = violin.strings[choice]
      loss = model_loss(string, last[choice], note) else continue
      cost = (0, loss, note.to - string.open)
      next[choice] = note
    }

    rest = model_best(violin, notes[1..], next, only.map(wanted => wanted[1..])) else continue
    costs.push((cost.0 + rest.0, cost.1 + rest.1, cost.2 + rest.2))
  }

  costs.min()
}

// For each note, and then for a string that hasn't played, what it would lose to each note.
fn model_losses(string: Mechanism, notes: [Note]) -> List<List<Int?>> {
  List.filled_by(notes.size + 1, at => {
    last: Note? = if at < notes.size { notes[at] } else { none }
    if last is some(note) and model_loss(string, none, note) is none { return [] }
    notes.map(note => model_loss(string, last, note))
  })
}

// The same answer as `model_best`, for longer tunes. It has no horizon and gives up on nothing. Two
// last notes are only merged if both would lose the same to every one of the notes to come.
pub fn model_least(violin: Machine, notes: [Note]) -> ModelCost {
  losses = violin.strings.map(string => model_losses(string, notes))
  unplayed = notes.size
  var costs = Map<[Int; 4], ModelCost>()
  costs[[unplayed; 4]] = (0, 0, 0)
  for index, note in notes {
    stand_ins = losses.map(rows => first_alike(rows, index + 1))
    var next = Map<[Int; 4], ModelCost>()
    for lasts, (left_out, silence, stops) in costs {
      for choice in 0..5 {
        var key = copy lasts, cost = (left_out + 1, silence + model_sounding_time(note), stops)
        if choice < 4 {
          loss = losses[choice][lasts[choice]][index] else continue
          cost = (left_out, silence + loss, stops + note.to - violin.strings[choice].open)
          key[choice] = index
        }

        for s in 0..4 { key[s] = stand_ins[s][key[s]] }
        edit least = next.get_or_insert(key, cost)
        if cost < least { least = cost }
      }
    }

    costs = next
  }

  costs.values().min() else panic("all can be left out")
}

// For each row, the first that's the same as it from a column on.
fn first_alike(rows: [List<Int?>], column: Size) -> List<Int> {
  var firsts = Map<List<Int?>, Int>(), found = List<Int>()
  for at, row in rows {
    found.push(if row.is_empty() { at } else { firsts.get_or_insert(copy row[column..], at) })
  }

  found
}

// Gives each string its own notes, most of them with not a microsecond to spare.
pub fn playable_tune(edit rng: random.Rng, violin: Machine, notes_per_string: Size) -> List<Note> {
  var notes = List<Note>()
  for string in violin.strings {
    var last: Note? = none
    for _ in 0..notes_per_string {
      wanted = playable_note(edit rng, string, last)
      spare = samples.pick(edit rng, [0, 0, 0, rng.below(900_000)])
      note = starting_at(wanted, start_after(string, last, wanted, spare))
      expect model_loss(string, last, note) is not none
      notes.push(note)
      last = note
    }
  }

  notes.sorted_by(note => note.start)
}

// It starts at 0. A slide's finger has only just the time that it needs.
fn playable_note(edit rng: random.Rng, string: Mechanism, last: Note?) -> Note {
  to = samples.pitch_on(edit rng, string)
  from = if rng.below(4) == 0 { last?.to else string.open } else { to }
  var loudness = samples.pick(edit rng, [Loudness.pp, :mp, :mp, :mp, :mf, :ff])
  if loudness.rim_speed > string.wheel_speed { loudness = :p }
  end = if from == to { 50_000 + rng.below(700_000) } else { 2 * model_travel(string, from, to) }
  release = (end * samples.pick(edit rng, [50, 60, 100])).ceil_div(100)
  Note { from, to, loudness, start: 0, release, end, bar: 1, line: 1 }
}

fn starting_at(note: Note, start: Int) -> Note {
  Note { ..note, start, release: start + note.release, end: start + note.end }
}

// A slide that can carry straight on does so, since any later start would need a new bow.
fn start_after(string: Mechanism, before: Note?, note: Note, spare: Int) -> Int {
  last = before else return spare
  change = (model_rim_speed(note) - model_rim_speed(last)).abs()
  if note.from != note.to and last.to == note.from and change == 0 { return last.end }
  spin = (change * 1_000_000).ceil_div(string.wheel_acceleration)
  last.release + string.drop_time + max(spin, model_travel(string, last.to, note.from)) + spare
}
