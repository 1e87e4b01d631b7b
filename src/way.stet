// Finds how far into a tune the violin can get without leaving out a note. This is the one search
// that's proved, so a fit's figures rest on it, and so does calling a tune unplayable.
//
// A fit asks this many times, and at the limit of what the machine can do. The search for the best
// plan would soon be narrowed there, but here nothing has a cost. So a string's last note only
// matters while it blocks a later one, and a state is dropped if another is at least as ready.
part way_proofs

import ./machine { Machine, Mechanism, Place, string_count }
import ./playable { is_last_on, is_playable }
import ./score { Note }
import ./search { StringIndex, Width }
import ./track { can_follow, can_play }

// `stuck` has the first note that no choice of strings gets through.
pub type Finding = played | stuck(Size) | undecided

pub fn find(violin: Machine, notes: [Note], width: Width) -> Finding {
  require every index in 1..notes.size { notes[index - 1].start <= notes[index].start }

  claim if result is :played { is_playable(violin, notes) }
  claim if result is :stuck(index) { is_stuck_at(violin, notes, index) }

  found = find_in_run(violin, notes, 0, notes.size, width)
  if found is :stuck(index) {
    proof the_ways_end_at(violin, notes, index)
  }

  found
}

// The first run has this many notes on each side of the suspect.
const first_radius = 4

// Whether the tune can't be played. That's quick to show if the trouble is near the note at
// `suspect`, since this tries longer and longer runs around it, and only then the whole tune.
pub fn is_unplayable(violin: Machine, notes: [Note], suspect: Size, width: Width) -> Bool {
  require every index in 1..notes.size { notes[index - 1].start <= notes[index].start }

  claim if result { not is_playable(violin, notes) }

  var radius = first_radius
  while radius < notes.size {
    (first, end) = (max(suspect - radius, 0), min(suspect + radius, notes.size))
    if find_in_run(violin, notes, first, end, width) is :stuck(index) {
      proof no_way_gets_past(violin, notes, index)
      return true
    }

    radius *= 2
  }

  find(violin, notes, Int.max_value()) is :stuck(_)
}

// A few states are usually enough, so each attempt may keep this many times as many as the last.
const widening = 8

// Takes the notes from `first` to `end` as if they were the whole tune.
fn find_in_run(violin: Machine, notes: [Note], first: Size, end: Size, width: Width) -> Finding {
  require first <= end <= notes.size

  claim if is_in_order(notes) and first == 0 and result is :played {
    gets_through(violin, notes, end)
  }

  claim if is_in_order(notes) and result is :stuck(index) {
    index < end
      and not gets_through(violin, notes, index + 1)
      and (first > 0 or gets_through(violin, notes, index))
  }

  var tried: Width = min(widening, width)
  loop {
    Sweep { reached, is_narrowed } = sweep(violin, notes, first, end, tried, _ => {})
    if reached == end { return :played }
    if not is_narrowed or is_stuck_by(violin, notes, reached, tried) { return :stuck(reached) }
    if tried == width { return :undecided }
    tried = if tried > width / widening { width } else { tried * widening }
  }
}

// Looks at longer and longer runs that end with the note at `last`, for one that can't be played.
pub fn is_stuck_by(violin: Machine, notes: [Note], last: Size, width: Width) -> Bool {
  require last < notes.size

  claim if result and is_in_order(notes) { not gets_through(violin, notes, last + 1) }

  var length: Size = 1
  loop {
    first = max(last - length, 0)
    Sweep { reached, is_narrowed } = sweep(violin, notes, first, last + 1, width, _ => {})
    if is_narrowed { return false }
    if reached <= last { return true }
    if first == 0 { return false }
    length *= 2
  }
}

// A note for each string, by its position in the score.
pub type StringNotes = [u32?; string_count]

// The strings' last notes in each state that a sweep had before each note.
pub type Waypoints {
  violin: Machine,
  notes: [Note],
  lasts: List<StringNotes>,
  starts: List<Size>,  // of each note's states in `lasts`, and then their end
}

// Widens the search for as long as it takes, so it's for a tune that's known to have a way.
pub fn waypoints(violin: Machine, notes: [Note]) -> Waypoints? {
  claim if result is none and is_in_order(notes) { not is_playable(violin, notes) }

  var tried: Width = widening
  loop {
    var lasts = List<StringNotes>(), starts: List<Size> = [0]
    Sweep { reached, is_narrowed } = sweep(violin, notes, 0, notes.size, tried, states => {
      for state in states { lasts.push(last_notes(state)) }
      starts.push(lasts.size)
    })

    if reached == notes.size { return Waypoints { violin, notes, lasts, starts } }
    if not is_narrowed { return none }
    tried *= widening
  }
}

fn last_notes(state: State) -> StringNotes {
  var last: StringNotes = [none; string_count]
  for s, held in state { last[s] = held.map(note => u32(note.index)) }
  last
}

// Whether the sweep found a way through the notes before `index` that leaves each string ready for
// its next note.
pub fn Waypoints.leads_into(self, index: Size, next: StringNotes) -> Bool {
  @lasts[@starts[index]..@starts[index + 1]].any(last => {
    for s, string in @violin.strings {
      if (last[s], next[s]) is (some(before), some(note))
          and blocks(string, @notes[before], @notes[note]) {
        return false
      }
    }

    true
  })
}

// A string's last note, which blocks none from `clear_from` on.
data Held { index: Size, clear_from: Size }

// A string that blocks nothing has none.
type State = [Held?; string_count]

// `reached` is the first note that no state could play, or else the end.
data Sweep { reached: Size, is_narrowed: Bool }

// Takes the notes from `first` to `end` as if they were the whole tune, and shows `visit` the
// states before each.
fn sweep(
  violin: Machine,
  notes: [Note],
  first: Size,
  end: Size,
  width: Width,
  visit: fn([State]),
) -> Sweep {
  require first <= end <= notes.size

  claim first <= result.reached <= end
  claim if is_in_order(notes) and first == 0 { gets_through(violin, notes, result.reached) }
  claim if is_in_order(notes) and not result.is_narrowed {
    every count in result.reached + 1..end + 1 { not gets_through(violin, notes, count) }
  }

  run = Run { end, extents: violin.strings.map(string => extent_of(string, notes, first, end)) }

  var states: List<State> = [[none; string_count]], is_narrowed = false
  proof the_first_state(violin, notes, first, end, states)
  for index in first..end {
    invariant if is_in_order(notes) { are_sound(violin, notes, index, end, states) }
    invariant if is_in_order(notes) and first == 0 {
      are_reached(violin, notes, index, end, states)
    }

    invariant if is_in_order(notes) and not is_narrowed {
      has_every_way(violin, notes, index, states)
    }

    visit(states)
    offers = successors(violin, notes, index, states, run)
    prove if is_in_order(notes) and first == 0 {
      are_reached(violin, notes, index + 1, end, offers)
    } by {
      offers_are_reached(violin, notes, index, end, states, offers)
    }

    prove if is_in_order(notes) and not is_narrowed {
      has_every_way(violin, notes, index + 1, offers)
    } by {
      offers_have_every_way(violin, notes, index, end, states, offers)
    }

    if offers.is_empty() { return Sweep { reached: index, is_narrowed } }
    states = readiest(violin, notes, index, offers, width)
    if states.size > width {
      states.truncate(width)
      is_narrowed = true
    }
  }

  Sweep { reached: end, is_narrowed }
}

data Run { end: Size, extents: List<Extent> } where extents.size == string_count

// Where a string's finger and wheel could have to be, at the start of any of a run's notes.
data Extent { nearest: Place, furthest: Place, softest: u16, loudest: u16 }

fn extent_of(string: Mechanism, notes: [Note], first: Size, end: Size) -> Extent {
  require end <= notes.size

  claim holds_all(string, result, notes, first, end)

  var extent = Extent {
    nearest: string.place_of(string.highest),
    furthest: 0,
    softest: u16.max_value(),
    loudest: 0,
  }

  for index in first..end {
    note = notes[index]
    if track.inability(string, note) is not none { continue }
    place = string.place_of(note.from)
    extent = Extent {
      nearest: min(extent.nearest, place),
      furthest: max(extent.furthest, place),
      softest: min(extent.softest, note.loudness.rim_speed),
      loudest: max(extent.loudest, note.loudness.rim_speed),
    }
  }

  extent
}

// The time by which a string could be ready for anything in the extent, after playing a note.
fn Extent.horizon(self, string: Mechanism, note: Note) -> Int {
  require string.reaches(note.to)

  claim every next: Note {
    if can_play(string, next) and holds(string, self, next) and next.start >= result {
      can_follow(string, note, next)
    }
  } by {
    time_for_any_move(string, self, note, next)
  }

  (place, rim_speed) = (string.place_of(note.to), note.loudness.rim_speed)
  travel = max(string.travel_time(place, @nearest), string.travel_time(place, @furthest))
  spin = max(string.spin_time(rim_speed, @softest), string.spin_time(rim_speed, @loudest))
  note.release + max(travel, spin) + string.drop_time
}

// What the states can become by playing the note at `index`.
fn successors(
  violin: Machine,
  notes: [Note],
  index: Size,
  states: [State],
  run: Run,
) -> List<State> {
  require index < run.end <= notes.size

  spec is_fit = is_in_order(notes)
    and (every s in 0..string_count {
      holds_all(violin.strings[s], run.extents[s], notes, index, run.end)
    })
    and are_sound(violin, notes, index, run.end, states)
  claim if is_fit { are_sound(violin, notes, index + 1, run.end, result) }
  claim if is_fit {
    every offer in result { is_offer(violin, notes, index, run.end, states, offer) }
  }

  claim if is_fit {
    every state in states {
      every s in 0..string_count { leads_into(violin, notes, index, run.end, state, s, result) }
    }
  }

  var offers = List<State>()
  for s, string in violin.strings {
    if track.inability(string, notes[index]) is not none { continue }
    played = Held { index, clear_from: first_clear(string, notes, index, run.end, run.extents[s]) }
    for at, state in states {
      invariant if is_fit { are_sound(violin, notes, index + 1, run.end, offers) }
      invariant if is_fit {
        every offer in offers { is_offer(violin, notes, index, run.end, states, offer) }
      }

      invariant if is_fit {
        every other in states {
          every done in 0..s {
            leads_into(violin, notes, index, run.end, other, done, offers)
          }
        }
      }

      invariant if is_fit {
        every done in 0..at {
          leads_into(violin, notes, index, run.end, states[done], s, offers)
        }
      }

      if state[s] is some(held) and blocks(string, notes[held.index], notes[index]) { continue }
      offers.push(after(state, s, played))
    }
  }

  offers
}

fn blocks(string: Mechanism, before: Note, note: Note) -> Bool {
  claim if can_play(string, before) {
    result == (can_play(string, note) and not can_follow(string, before, note))
  }

  track.inability(string, note) is none and track.net_time_lost(string, before, note) is none
}

fn after(state: State, s: Size, played: Held) -> State {
  var next = state
  next[s] = played
  for other in 0..string_count {
    if next[other] is some(held) and held.clear_from <= played.index + 1 { next[other] = none }
  }

  next
}

// The first later note from which the one at `index` blocks none.
fn first_clear(string: Mechanism, notes: [Note], index: Size, end: Size, extent: Extent) -> Size {
  require index < end <= notes.size

  spec is_fit = is_in_order(notes)
    and holds_all(string, extent, notes, index, end)
    and can_play(string, notes[index])
  claim if is_fit { is_clear(string, notes, index, result, end) }

  note = notes[index]
  horizon = extent.horizon(string, note)
  var reach: Size = 2
  while index + reach < end and notes[index + reach - 1].start < horizon { reach *= 2 }
  near = notes[index..min(index + reach, end)].partition_point(later => later.start < horizon)
  for later in reverse index + 1..index + near {
    if blocks(string, note, notes[later]) { return later + 1 }
  }

  index + 1
}

// Drops each offer that another covers, and stops once there are more than `width`.
fn readiest(
  violin: Machine,
  notes: [Note],
  index: Size,
  offers: [State],
  width: Width,
) -> List<State> {
  claim every state in result { offers.has(state) }
  claim if offers.size > 0 { result.size > 0 }
  claim if result.size <= width and is_in_order(notes) {
    every offer in offers {
      any state in result { is_no_stricter(violin, notes, index, state, offer) }
    }
  }

  var kept = List<State>()
  sorted = offers.sorted_by(state => burden(state))
  for at, offer in sorted {
    invariant if is_in_order(notes) {
      every done in 0..at {
        any state in kept { is_no_stricter(violin, notes, index, state, sorted[done]) }
      }
    }

    if kept.any(state => covers(violin, notes, index, state, offer)) { continue }
    kept.push(offer)
    if kept.size > width { break }
  }

  kept
}

// Puts a state before those that it covers, and the likeliest to get through first.
fn burden(state: State) -> (Int, Int) {
  (state.sum(held => held?.clear_from else 0), state.sum(held => held?.index else 0))
}

// Whether `state` can go on from the note at `index` in every way that `other` can.
fn covers(violin: Machine, notes: [Note], index: Size, state: State, other: State) -> Bool {
  claim if result and is_in_order(notes) { is_no_stricter(violin, notes, index, state, other) }

  for s, string in violin.strings {
    mine = state[s] else continue
    theirs = other[s] else return false
    if mine.index != theirs.index
        and not is_as_ready(string, notes[mine.index], notes[theirs.index], notes[index].start) {
      return false
    }
  }

  true
}

// Whether any note from `now` on that could follow `other` could follow `note`. That's so if the
// finger and the wheel could be as `other` leaves them by its release.
fn is_as_ready(string: Mechanism, note: Note, other: Note, now: Int) -> Bool {
  require string.reaches(note.to), string.reaches(other.to)

  claim every next: Note {
    if result and next.start >= now and can_play(string, next) and can_follow(string, other, next) {
      can_follow(string, note, next)
    }
  } by {
    two_moves_make_one(string, note, other, next)
  }

  if note.release > other.release { return false }
  travel = string.travel_time(string.place_of(note.to), string.place_of(other.to))
  arrives = note.release + max(travel, track.spin_time(string, note, other))

  // A slide could carry straight on from `other`, with no time for the bow to drop.
  arrives <= other.release and (other.end < now or arrives + string.drop_time <= other.end)
}
