// Works out how long each note stays in the way of later ones, so that a search can then forget it.
import ./machine { Machine, Mechanism, string_count }
import ./score { Loudness, Note }
import ./track

// For each string, the first later note from which none is affected by a note on it. That's
// `unable` if the string can't play the note.
pub type ClearFrom = [u32; string_count]

pub const unable = 0

// The notes have to be in the order of their starts.
pub fn of_notes(machine: Machine, notes: [Note]) -> List<ClearFrom> {
  var longest = [0; string_count]
  for s, string in machine.strings { longest[s] = longest_preparation(string) }
  var clear_from = List.filled(notes.size, [u32(unable); string_count])
  clear_from.parallel_chunks(2048, (first, edit part) => {
    for at, edit clear in part {
      for s, string in machine.strings {
        clear[s] = u32(first_clear_note(string, longest[s], notes, first + at))
      }
    }
  })

  clear_from
}

fn longest_preparation(string: Mechanism) -> Int {
  travel = string.travel_time(0, string.place_of(string.highest))
  max(travel, string.spin_time(Loudness.pp.rim_speed, Loudness.ff.rim_speed)) + string.drop_time
}

fn first_clear_note(string: Mechanism, longest: Int, notes: [Note], index: Size) -> Size {
  note = notes[index]
  if track.inability(string, note) is not none { return unable }
  var reach = 8
  while index + reach < notes.size and notes[index + reach].start < note.end + longest {
    reach *= 2
  }

  near = notes[index..].first_items(reach)
  for later in reverse 1..near.partition_point(each => each.start < note.end + longest) {
    if track.inability(string, near[later]) is none
        and track.net_time_lost(string, note, near[later]) != 0 {
      return index + later + 1
    }
  }

  index + 1
}
