// Chooses a string for every note of a tune that a fit's search has got through.
//
// The search for the best plan can fill its width with cheap plans that all fail later. This one
// goes from the last note to the first, and only keeps a plan for the rest of the tune if the fit's
// search found a way into it. So it never meets a dead end, however few it keeps.
import ./clearance { ClearFrom }
import ./machine { Machine, string_count }
import ./playable { is_playable }
import ./score { Note }
import ./search { StringIndex }
import ./track
import ./way { StringNotes }

const plans_kept = 32

// The string for a note, and which of the plans for the later notes it goes on with.
data Choice { string: StringIndex, rest: u8 }

// A plan for the notes from some point on.
data Ending {
  next: StringNotes,  // each string's first note, or none if it can't affect an earlier one
  silence: i128,      // microseconds of written notes that aren't sounded, less all their gaps
  stops: Int,         // semitones above the open strings
  choice: Choice,
}

// It may take very long to give up on a tune, so ask `way.find` first.
pub fn assign(violin: Machine, notes: [Note]) -> List<StringIndex>? {
  claim if result is none and way.is_in_order(notes) { not is_playable(violin, notes) }

  waypoints = try way.waypoints(violin, notes)
  clear_from = all_clear_from(violin, notes)
  unmade = Choice { string: 0, rest: 0 }
  var endings: List<Ending> = [
    Ending { next: [none; string_count], silence: 0, stops: 0, choice: unmade },
  ]
  var choices = List.filled(notes.size, [unmade; plans_kept])
  for index in reverse 0..notes.size {
    var offers = longer_endings(violin, notes, index, endings, clear_from[index])
    offers.sort_by(offer => (offer.silence, offer.stops))
    endings.clear()
    for offer in offers {
      if endings.any(cheaper => cheaper.next == offer.next) { continue }
      if not waypoints.leads_into(index, offer.next) { continue }
      choices[index][endings.size] = offer.choice
      endings.push(offer)
      if endings.size == plans_kept { break }
    }

    if endings.is_empty() {
      panic("the way into each ending has a string for the note before")
    }
  }

  var strings = List<StringIndex>(), cheapest: u8 = 0
  for kept in choices {
    strings.push(kept[cheapest].string)
    cheapest = kept[cheapest].rest
  }

  strings
}

// For each note and string, the first note from which none is affected by those before this one.
fn all_clear_from(violin: Machine, notes: [Note]) -> List<ClearFrom> {
  var found = List<ClearFrom>(), furthest = [u32(0); string_count]
  for clear_from in clearance.of_notes(violin, notes) {
    found.push(furthest)
    for s in 0..string_count { furthest[s] = max(furthest[s], clear_from[s]) }
  }

  found
}

// What the endings can become by starting with the note at `index`.
fn longer_endings(
  violin: Machine,
  notes: [Note],
  index: Size,
  endings: [Ending],
  clear_from: ClearFrom,
) -> List<Ending> {
  note = notes[index]
  var offers = List<Ending>()
  for s, string in violin.strings {
    if track.inability(string, note) is not none { continue }
    for at, ending in endings {
      var next = ending.next, silence = ending.silence
      if next[s] is some(later) {
        silence += track.net_time_lost(string, note, notes[later]) else continue
      }

      next[s] = u32(index)
      for other in 0..string_count {
        if next[other] is some(later) and later >= clear_from[other] { next[other] = none }
      }

      offers.push(Ending {
        next,
        silence,
        stops: ending.stops + note.to - string.open,
        choice: Choice { string: u8(s), rest: u8(at) },
      })
    }
  }

  offers
}
