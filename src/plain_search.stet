// The search in its plain form, which has no limits. It takes over from the quick one on a tune
// that's beyond that one's, and the tests compare the two.
import ./machine { Machine, Mechanism, string_count }
import ./score { Loudness, Note }
import ./search { Assignment, StringIndex, Width }
import ./track

// The fields are in order of importance.
data Cost {
  left_out: Int = 0,
  silence: i128 = 0,  // microseconds of written notes that aren't sounded, less all their gaps
  stops: Int = 0,     // semitones above the open strings, since a long string sounds best
}

Cost is Ordered

// Each string's last note, or `free`.
type LastNotes = [u32; string_count]

const free = u32.max_value()

// What was done with a note, and where the choice for the note before it is in the history.
data Choice { string: StringIndex?, previous: u32 }

data State { last: LastNotes, cost: Cost, choice: Choice }

// What's known of a note on one string. No note from `clear_from` on is affected by it.
data Prospect { is_able: Bool, clear_from: u32 }

type Problem { machine: Machine, notes: [Note], prospects: List<[Prospect; string_count]> }

// The notes have to be in the order of their starts.
pub fn assign(machine: Machine, notes: [Note], width: Width) -> Assignment {
  problem = Problem.new(machine, notes)
  start = State {
    last: [free; string_count],
    cost: Cost {},
    choice: Choice { string: none, previous: 0 },
  }

  var states: List<State> = [start], history = History {}, least_left_out = notes.size
  for index in 0..notes.size {
    first_choice = history.record(edit states)
    states = problem.successors(states, first_choice, index)
    problem.drop_hopeless(edit states, index)
    if states.size > width {
      states.sort_by(state => state.cost)
      least_left_out = min(least_left_out, states[width].cost.left_out)
      states.truncate(width)
    }
  }

  best = cheapest(states)
  Assignment {
    strings: history.trace(best.choice, notes.size),
    least_left_out: min(least_left_out, best.cost.left_out),
  }
}

fn cheapest(states: [State]) -> State {
  states.min_by(state => state.cost) else panic("leaving out a note is always possible")
}

fn Problem.new(machine: Machine, notes: [Note]) -> Problem {
  var prospects =
    List.filled(notes.size, [Prospect { is_able: false, clear_from: 0 }; string_count])
  for s, string in machine.strings {
    longest = longest_preparation(string)
    for index in reverse 0..notes.size {
      note = notes[index]
      if track.inability(string, note) is not none { continue }
      var clear_from = notes.partition_point(later => later.start < note.end + longest)
      while clear_from > index + 1 {
        later = clear_from - 1
        if prospects[later][s].is_able and track.net_time_lost(string, note, notes[later]) != 0 {
          break
        }

        clear_from = later
      }

      prospects[index][s] = Prospect { is_able: true, clear_from: u32(clear_from) }
    }
  }

  Problem { machine, notes, prospects }
}

fn longest_preparation(string: Mechanism) -> Int {
  travel = string.travel_time(0, string.place_of(string.highest))
  max(travel, string.spin_time(Loudness.pp.rim_speed, Loudness.ff.rim_speed)) + string.drop_time
}

// Returns the states after the note at `index`. The choices of `states` are in the history, in
// order, from `first_choice` on.
fn Problem.successors(self, states: [State], first_choice: Size, index: Size) -> List<State> {
  note = @notes[index]
  var next = Layer {}
  for at, state in states {
    previous = u32(first_choice + at)
    Cost { left_out, silence, stops } = state.cost
    for s, string in @machine.strings {
      if not @prospects[index][s].is_able { continue }
      loss = @net_time_lost(s, state.last[s], index) else continue
      var last = state.last
      last[s] = u32(index)
      next.offer(State {
        last: @still_in_the_way(last, index + 1),
        cost: Cost { left_out, silence: silence + loss, stops: stops + note.to - string.open },
        choice: Choice { string: u8(s), previous },
      })
    }

    next.offer(State {
      last: @still_in_the_way(state.last, index + 1),
      cost: Cost {
        left_out: left_out + 1,
        silence: silence + note.gap_start() - note.start,
        stops,
      },
      choice: Choice { string: none, previous },
    })
  }

  next.states
}

fn Problem.net_time_lost(self, s: Size, last: u32, index: Size) -> Int? {
  if last == free {
    0
  } else {
    track.net_time_lost(@machine.strings[s], @notes[last], @notes[index])
  }
}

fn Problem.still_in_the_way(self, take last: LastNotes, next_index: Size) -> LastNotes {
  for s in 0..string_count {
    if last[s] != free and @prospects[last[s]][s].clear_from <= next_index { last[s] = free }
  }

  last
}

// The cheapest state can follow any other state's future, by leaving out at most the notes that its
// own last notes block. So a state that's further behind than that can never catch up.
fn Problem.drop_hopeless(self, edit states: List<State>, index: Size) {
  best = cheapest(states)
  var worst = 0, clear_from = 0
  for state in states { worst = max(worst, state.cost.left_out) }
  for s, last in best.last {
    if last != free { clear_from = max(clear_from, @prospects[last][s].clear_from) }
  }

  var hopeful = best.cost.left_out
  for later in index + 1..clear_from {
    if hopeful >= worst { return }
    if @is_blocked(best.last, later) { hopeful += 1 }
  }

  states.retain(state => state.cost.left_out <= hopeful)
}

fn Problem.is_blocked(self, last: LastNotes, index: Size) -> Bool {
  for s in 0..string_count {
    if @prospects[index][s].is_able and @net_time_lost(s, last[s], index) is none { return true }
  }

  false
}

// The cheapest way that's been found to each state.
type Layer { states: List<State> = [], positions: Map<LastNotes, Size> = Map() }

fn Layer.offer(edit self, state: State) {
  at = @positions.get_or_insert(state.last, @states.size)
  if at == @states.size {
    @states.push(state)
  } else if state.cost < @states[at].cost {
    @states[at] = state
  }
}

// A tree of choices, in which each comes after its parent. The root, at 0, is its own parent.
type History { choices: List<Choice> = [], tidy_at: Size = 64 }

// Appends the states' choices, and returns the position of the first.
fn History.record(edit self, edit states: [State]) -> Size {
  if @choices.size >= @tidy_at { @forget_dead_ends(edit states) }
  first = @choices.size
  for state in states { @choices.push(state.choice) }
  first
}

// Without this, memory would grow with the number of notes times the width.
fn History.forget_dead_ends(edit self, edit states: [State]) {
  var is_live = List.filled(@choices.size, false)
  for state in states { is_live[state.choice.previous] = true }
  for at in reverse 0..@choices.size {
    if is_live[at] { is_live[@choices[at].previous] = true }
  }

  var moved_to = List.filled(@choices.size, u32(0)), kept = 0
  for at in 0..@choices.size {
    if not is_live[at] { continue }
    moved_to[at] = u32(kept)
    @choices[kept] = Choice { ..@choices[at], previous: moved_to[@choices[at].previous] }
    kept += 1
  }

  @choices.truncate(kept)
  for edit state in states { state.choice.previous = moved_to[state.choice.previous] }
  @tidy_at = 4 * kept
}

fn History.trace(self, last: Choice, note_count: Size) -> List<StringIndex?> {
  var strings = List<StringIndex?>(), choice = last
  for _ in 0..note_count {
    strings.push(choice.string)
    choice = @choices[choice.previous]
  }

  strings.reverse()
  strings
}
