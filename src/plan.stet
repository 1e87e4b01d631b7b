// Turns a score into each string's strokes, and keeps a record of what became of every note.
import ./choice
import ./machine { Machine, string_count }
import ./octave { Octaves, is_in_reach, is_moved, is_nearest_octave }
import ./playable { is_playable }
import ./score { Gap, Micros, Note, Pace, Score, Sheet }
import ./search { Assignment, StringIndex, Width }
import ./track { Track }
import ./way

pub data Placement { string: StringIndex, stroke: u32 }

// What became of a note.
pub data Outcome {
  octaves: Octaves,       // how far it's moved up, or would have been
  placement: Placement?,  // none if it's left out
}

pub fn Outcome.is_as_written(self) -> Bool { @placement is not none and @octaves == 0 }

pub type Plan {
  pub readonly moved: Frozen<List<Note>>,  // the score's notes, each in its outcome's octave
  pub readonly end: Micros,                // of the last note or rest
  pub readonly tracks: [Track; string_count],
  pub readonly outcomes: List<Outcome>,  // one for each note of the score, in its order
  pub readonly least_left_out: Int,      // by any plan
}
  claim every s in 0..string_count { @tracks[s].notes == @moved }
  // Each note that's said to be played has a stroke.
  claim every index, outcome in @outcomes {
    if outcome.placement is some(place) {
      place.stroke < @tracks[place.string].indexes.size
        and @tracks[place.string].indexes[place.stroke] == index
    }
  }
  // There are no other strokes.
  claim every s in 0..string_count {
    every at, index in @tracks[s].indexes {
      index < @outcomes.size
        and @outcomes[index].placement is some(place)
        and place.string == s
        and place.stroke == at
    }
  }

// A narrowed search may leave a tune undecided.
pub type Verdict = playable | unplayable | undecided

pub fn Plan.verdict(self) -> Verdict {
  claim (result is :playable)
    == every outcome in @outcomes { outcome.placement is not none and outcome.octaves == 0 }
  claim (result is :undecided)
    == (@least_left_out <= 0
      and (every outcome in @outcomes { outcome.octaves == 0 })
      and any outcome in @outcomes { outcome.placement is none })

  if @outcomes.all(outcome => outcome.is_as_written()) { return :playable }
  is_any_moved = @outcomes.any(outcome => outcome.octaves != 0)
  if @least_left_out > 0 or is_any_moved { :unplayable } else { :undecided }
}

// The note as the score has it.
pub fn Plan.written(self, index: Size) -> Note {
  claim is_moved(@moved[index], result, @outcomes[index].octaves)

  octave.moved_by(@moved[index], -@outcomes[index].octaves)
}

pub fn make(
  violin: Machine,
  sheet: Sheet,
  width: Width,
  pace: Pace = score.normal_pace,
  gap: Gap = 0,
) -> Plan {
  spec notes = sheet.at(pace, gap).notes
  claim result.end == sheet.at(pace, gap).end
  claim result.outcomes.size == notes.size and result.moved.size == notes.size
  claim every s in 0..string_count { result.tracks[s].string == violin.strings[s] }

  // The strings are given each note at its own time, and in the octave that's said.
  claim every index, note in notes {
    is_moved(result.moved[index], note, result.outcomes[index].octaves)
  }

  // The report and the chart are given the score's own note.
  claim every index, note in notes { result.written(index) == note }

  // A note that some string reaches stays in its octave, and any other goes to the nearest.
  claim every index, note in notes {
    if is_in_reach(violin, note, 0) { result.outcomes[index].octaves == 0 }
  }

  claim every index, note in notes {
    is_nearest_octave(violin, note, result.outcomes[index].octaves)
  }

  // A tune is only called playable if each of its notes, just as it's written, is on a string.
  claim if result.verdict() is :playable {
    every index, note in notes {
      result.outcomes[index].placement is some(place)
        and result.tracks[place.string].note(place.stroke) == note
    }
  }

  // A tune that the violin can play is never called unplayable.
  claim if result.verdict() is :unplayable { not is_playable(violin, notes) }

  // If a fit's search finds a way through the notes at this width, the plan leaves none out.
  claim if way.find(violin, result.moved, width) returns :played {
    every outcome in result.outcomes { outcome.placement is not none }
  }

  // If it finds that there's no way, the tune isn't undecided, and a note has to be left out.
  claim if way.find(violin, result.moved, width) returns :stuck(_) {
    result.verdict() is not :undecided
      and (result.least_left_out >= 1
        or every outcome in result.outcomes { outcome.placement is not none })
  }

  var timed = sheet.at(pace, gap)
  shifts = octave.move_into_reach(violin, edit timed.notes)
  assignment = choice.choose_strings(violin, timed.notes, width, sheet, pace)
  prove if shifts.all(octaves => octaves == 0) { timed.notes == notes }
  prove every index in 0..shifts.size {
    if shifts[index] != 0 { not is_playable(violin, notes) }
  }

  Plan.new(violin, timed, shifts, assignment)
}

// The notes have already been moved by `shifts`.
fn Plan.new(violin: Machine, take timed: Score, shifts: [Octaves], assignment: Assignment) -> Plan {
  Score { notes, end } = take timed
  moved = Frozen.of(notes)
  [a, b, c, d] = violin.strings
  var plan = Plan {
    moved,
    end,
    tracks: [Track.new(a, moved), Track.new(b, moved), Track.new(c, moved), Track.new(d, moved)],
    outcomes: [],
    least_left_out: assignment.least_left_out,
  }

  plan.outcomes.reserve(shifts.size)
  for index, octaves in shifts {
    invariant plan.outcomes.size == index

    plan.add(octaves, assignment.strings[index])
  }

  plan
}

// The search isn't trusted: a track panics if it's given a note that it can't play.
fn Plan.add(edit self, octaves: Octaves, string: StringIndex?) {
  var placement: Placement? = none
  if string is some(s) {
    placement = Placement { string: s, stroke: u32(@tracks[s].size()) }
    @tracks[s].add(@outcomes.size)
  }

  @outcomes.push(Outcome { octaves, placement })
}
