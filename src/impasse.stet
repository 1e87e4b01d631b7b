// Confirms that a tune can't be played, before the builder is told so.
//
// The search isn't proved, so this looks for a run of notes that no choice of strings gets through.
// It only has to show that there's no way, so it's free to forget a string's last note whenever it
// likes: that can let more through, but never less.
import ./frontier { Problem }
import ./machine { Machine, string_count }
import ./playable { is_last_on, is_playable, plays_all }
import ./score { Note }
import ./search { StringIndex, Width }
import ./track { can_follow, can_play }

// The first run has this many notes on each side of the suspect.
const first_radius = 4

// Looks at longer and longer runs around the note at `suspect`, and at the whole tune in the end.
// The notes have to be in the order of their starts.
pub fn is_confirmed(violin: Machine, notes: [Note], suspect: Size, width: Width) -> Bool {
  claim if result { not is_playable(violin, notes) }

  var radius = first_radius
  while radius < notes.size {
    (first, end) = (max(suspect - radius, 0), min(suspect + radius, notes.size))
    if is_impassable(violin, notes, first, end, width) { return true }
    radius *= 2
  }

  is_impassable(violin, notes, 0, notes.size, Int.max_value())
}

// Each string's last note, or none if it's been forgotten.
type LastNotes = [Size?; string_count]

// Whether all that a state remembers is true of a choice of strings, just before the note at
// `index`.
spec fn is_true_of(last: LastNotes, strings: [StringIndex], index: Int) -> Bool {
  every s in 0..string_count {
    if last[s] is some(earlier) { is_last_on(strings, s, earlier, index) }
  }
}

// Every way to play the tune passes through one of the states, just before the note at `index`.
spec fn has_every_way(violin: Machine, notes: [Note], index: Int, states: [LastNotes]) -> Bool {
  every strings: List<StringIndex> {
    if plays_all(violin, notes, strings) {
      any last in states { is_true_of(last, strings, index) }
    }
  }
}

// Gives up, and returns false, if there are more than `width` states.
fn is_impassable(violin: Machine, notes: [Note], first: Size, end: Size, width: Width) -> Bool {
  require first <= end <= notes.size

  claim if result { not is_playable(violin, notes) }

  run = Run { first, problem: Problem.new(violin, notes[first..end], width) }
  var states: List<LastNotes> = [[none; string_count]]
  for index in first..end {
    // So once there are no states, there's no way.
    invariant has_every_way(violin, notes, index, states)

    states = successors(violin, notes, index, states, run)
    if states.is_empty() { return true }
    if states.size > width { return false }
  }

  false
}

// The search's own view of the notes from `first` on, which only says what's worth remembering.
data Run { first: Size, problem: Problem }

fn successors(
  violin: Machine,
  notes: [Note],
  index: Size,
  states: [LastNotes],
  run: Run,
) -> List<LastNotes> {
  require index < notes.size

  proved require has_every_way(violin, notes, index, states)
  claim has_every_way(violin, notes, index + 1, result)

  var found = Set<LastNotes>()
  for at, last in states {
    invariant every done in 0..at {
      every s in 0..string_count { leads_into(violin, notes, states[done], s, index, found) }
    }

    for s in 0..string_count {
      invariant every done in 0..at {
        every other in 0..string_count {
          leads_into(violin, notes, states[done], other, index, found)
        }
      }

      invariant every other in 0..s { leads_into(violin, notes, last, other, index, found) }

      if may_play(violin, notes, last, s, index) { found.add(run.after(last, s, index)) }
    }
  }

  next_states = found.keys()
  prove every strings: List<StringIndex> {
    every last in states {
      if plays_all(violin, notes, strings) and is_true_of(last, strings, index) {
        any next in next_states { is_true_of(next, strings, index + 1) }
      }
    }
  } by {
    a_way_carries_on(violin, notes, strings, last, index, found)
  }

  next_states
}

// If a state can play the note on a string, what it then becomes has been found.
spec fn leads_into(
  violin: Machine,
  notes: [Note],
  last: LastNotes,
  s: Int,
  index: Int,
  found: Set<LastNotes>,
) -> Bool {
  if is_open_to(violin, notes, last, s, index) {
    any next in found { is_after(next, last, s, index) }
  } else {
    true
  }
}

proof fn a_way_carries_on(
  violin: Machine,
  notes: [Note],
  strings: [StringIndex],
  last: LastNotes,
  index: Size,
  found: Set<LastNotes>,
) {
  require index < notes.size, plays_all(violin, notes, strings), is_true_of(last, strings, index)
  require every s in 0..string_count { leads_into(violin, notes, last, s, index, found) }

  claim any next in found { is_true_of(next, strings, index + 1) }

  prove is_open_to(violin, notes, last, strings[index], index)
}

spec fn is_open_to(violin: Machine, notes: [Note], last: LastNotes, s: Int, index: Int) -> Bool {
  if not (0 <= s < string_count and 0 <= index < notes.size) { return false }
  string = violin.strings[s]
  can_play(string, notes[index])
    and if last[s] is some(earlier) {
      earlier < index
        and can_play(string, notes[earlier])
        and can_follow(string, notes[earlier], notes[index])
    } else {
      true
    }
}

fn may_play(violin: Machine, notes: [Note], last: LastNotes, s: Size, index: Size) -> Bool {
  claim if is_open_to(violin, notes, last, s, index) { result }

  string = violin.strings[s]
  if track.inability(string, notes[index]) is not none { return false }
  earlier = last[s] else return true
  track.time_cut(string, notes[earlier], notes[index]) is not none
}

// `next` is `last` with the note played on a string, and perhaps with some notes forgotten.
spec fn is_after(next: LastNotes, last: LastNotes, s: Int, index: Int) -> Bool {
  every other in 0..string_count {
    if next[other] is some(earlier) {
      if other == s { earlier == index } else { last[other] == earlier }
    }
  }
}

fn Run.after(self, last: LastNotes, s: Size, index: Size) -> LastNotes {
  claim is_after(result, last, s, index)

  var next = last
  next[s] = index
  for other in 0..string_count {
    if next[other] is some(earlier)
        and not @problem.is_in_the_way(earlier - @first, other, index + 1 - @first) {
      next[other] = none
    }
  }

  next
}
