// Moves a note that no string reaches to the nearest octave that one does.
import ./machine { Machine }
import ./score { Note }

// No pitch is further than this from a string's range.
const max_octaves = 8

pub type Octaves = i8 where -max_octaves <= it <= max_octaves

pub spec fn is_moved(note: Note, written: Note, octaves: Int) -> Bool {
  note.from == written.from + 12 * octaves
    and note.to == written.to + 12 * octaves
    and note.start == written.start
    and note.release == written.release
    and note.end == written.end
    and note.gap == written.gap
    and note.loudness == written.loudness
    and note.bar == written.bar
    and note.line == written.line
}

// Whether one string has both of a note's pitches, some octaves from where they're written.
pub spec fn is_in_reach(violin: Machine, written: Note, octaves: Int) -> Bool {
  low = min(written.from, written.to) + 12 * octaves
  high = max(written.from, written.to) + 12 * octaves
  any string in violin.strings { string.open <= low and high <= string.highest }
}

// No octave that's in reach is nearer, or as near and higher. If none is in reach, the note stays.
pub spec fn is_nearest_octave(violin: Machine, written: Note, octaves: Int) -> Bool {
  (octaves == 0 or is_in_reach(violin, written, octaves)) and every other: Int {
    if is_in_reach(violin, written, other) {
      is_in_reach(violin, written, octaves)
        and (octaves.abs() < other.abs() or (octaves.abs() == other.abs() and octaves >= other))
    }
  }
}

// Returns how far each note was moved.
pub fn move_into_reach(violin: Machine, edit notes: [Note]) -> List<Octaves> {
  claim result.size == notes.size
  claim every index, note in old notes {
    is_moved(notes[index], note, result[index]) and is_nearest_octave(violin, note, result[index])
  }

  shifts = notes.map(note => octaves_to_reach(violin, note))
  for index, octaves in shifts {
    if octaves != 0 { notes[index] = moved_by(notes[index], octaves) }
  }

  shifts
}

pub fn moved_by(note: Note, octaves: Int) -> Note {
  Note { ..note, from: note.from + 12 * octaves, to: note.to + 12 * octaves }
}

fn is_reached(violin: Machine, note: Note, octaves: Int) -> Bool {
  claim result == is_in_reach(violin, note, octaves)

  violin.strings.any(string => {
    string.reaches(note.from + 12 * octaves) and string.reaches(note.to + 12 * octaves)
  })
}

// Returns the smallest move that brings a note into a string's range, or 0 if none does.
fn octaves_to_reach(violin: Machine, note: Note) -> Octaves {
  claim is_nearest_octave(violin, note, result)

  for distance in 0..=max_octaves {
    if is_reached(violin, note, distance) { return i8(distance) }
    if is_reached(violin, note, -distance) { return i8(-distance) }
  }

  0
}
