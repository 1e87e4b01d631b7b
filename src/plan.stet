// Turns a score into each string's strokes, and keeps a record of what became of every note.
import ./machine { Machine, string_count }
import ./score { Note }
import ./search { StringIndex, Width }
import ./track { Stroke, Track }

// No pitch is further than this from a string's range.
const max_octaves = 8

type Octaves = Int where -max_octaves <= it <= max_octaves

pub data Placement { string: StringIndex, stroke: Size }

pub data Outcome {
  written: Note,
  octaves: Octaves,       // how far it's moved up, or would have been
  placement: Placement?,  // none if it's left out
}

pub fn Outcome.is_as_written(self) -> Bool { @placement is not none and @octaves == 0 }

pub fn Outcome.moved(self) -> Note { moved_by(@written, @octaves) }

pub type Plan {
  pub readonly tracks: [Track; string_count],
  pub readonly outcomes: List<Outcome>,  // one for each note of the score, in its order
  pub readonly least_left_out: Int,      // by any plan
}
  // Each note that's said to be played has a stroke, at its own time and in the octave that's said.
  claim every index, outcome in @outcomes {
    if outcome.placement is some(place) {
      place.stroke < @tracks[place.string].strokes.size
        and @tracks[place.string].strokes[place.stroke].index == index
        and plays(@tracks[place.string].strokes[place.stroke].note, outcome)
    }
  }
  // There are no other strokes.
  claim every s in 0..string_count {
    every at, stroke in @tracks[s].strokes {
      stroke.index < @outcomes.size
        and @outcomes[stroke.index].placement is some(place)
        and place.string == s
        and place.stroke == at
    }
  }

spec fn plays(note: Note, outcome: Outcome) -> Bool {
  written = outcome.written
  note.from == written.from + 12 * outcome.octaves
    and note.to == written.to + 12 * outcome.octaves
    and note.start == written.start
    and note.release == written.release
    and note.end == written.end
    and note.loudness == written.loudness
}

spec fn is_moved_only_if_needed(violin: Machine, outcome: Outcome) -> Bool {
  low = min(outcome.written.from, outcome.written.to)
  high = max(outcome.written.from, outcome.written.to)
  outcome.octaves == 0
    or every string in violin.strings { low < string.open or high > string.highest }
}

// The notes have to be in the order of their starts.
pub fn make(violin: Machine, notes: [Note], width: Width) -> Plan {
  claim result.outcomes.size == notes.size
  claim every index, note in notes { result.outcomes[index].written == note }
  claim every s in 0..string_count { result.tracks[s].string == violin.strings[s] }

  // A note that some string reaches stays in its octave.
  claim every outcome in result.outcomes { is_moved_only_if_needed(violin, outcome) }

  shifts = notes.map(note => octaves_to_reach(violin, note))
  wanted = List.filled_by(notes.size, index => moved_by(notes[index], shifts[index]))
  assignment = search.assign(violin, wanted, width)
  [a, b, c, d] = violin.strings
  var plan = Plan {
    tracks: [Track.new(a), Track.new(b), Track.new(c), Track.new(d)],
    outcomes: [],
    least_left_out: assignment.least_left_out,
  }

  for index, note in notes {
    invariant plan.outcomes.size == index
    invariant every done in 0..index { plan.outcomes[done].written == notes[done] }

    plan.add(note, shifts[index], assignment.strings[index])
  }

  plan
}

// The search isn't trusted: a track panics if it's given a note that it can't play.
fn Plan.add(edit self, written: Note, octaves: Octaves, string: StringIndex?) {
  var placement: Placement? = none
  if string is some(s) {
    placement = Placement { string: s, stroke: @tracks[s].strokes.size }
    @tracks[s].add(@outcomes.size, moved_by(written, octaves))
  }

  @outcomes.push(Outcome { written, octaves, placement })
}

fn moved_by(note: Note, octaves: Octaves) -> Note {
  Note { ..note, from: note.from + 12 * octaves, to: note.to + 12 * octaves }
}

fn is_reached(violin: Machine, note: Note, octaves: Int) -> Bool {
  violin.strings.any(string => {
    string.reaches(note.from + 12 * octaves) and string.reaches(note.to + 12 * octaves)
  })
}

// Returns the smallest move that brings a note into a string's range, or 0 if none does.
fn octaves_to_reach(violin: Machine, note: Note) -> Octaves {
  claim if is_reached(violin, note, 0) { result == 0 }
  claim result == 0 or is_reached(violin, note, result)

  for distance in 0..=max_octaves {
    if is_reached(violin, note, distance) { return distance }
    if is_reached(violin, note, -distance) { return -distance }
  }

  0
}
