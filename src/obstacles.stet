// Works out why a note was left out, and what the builder could change.
import ./machine { Mechanism }
import ./score { Note }
import ./track { Track }

// Returns a sentence for each thing that keeps the note at `index` off a string, given what the
// string does play. Returns none if the note is outside its range.
pub fn on_track(played: Track, index: Size) -> List<Text>? {
  note = played.notes[index]
  string = played.string
  match track.inability(string, note) {
    some(:out_of_range) => none
    some(:too_loud) => [too_loud(note)]
    some(:slide_too_long) => [slide_too_long(string, note)]
    none => {
      at = played.indexes.partition_point(other => other < index)
      var found = List<Text>()
      if at > 0 {
        before = played.note(at - 1)
        found.append(between(string, before, note, other: before))
      }

      if at < played.size() {
        after = played.note(at)
        found.append(between(string, note, after, other: after))
      }

      found
    }
  }
}

fn too_loud(note: Note) -> Text {
  "the wheel is too slow for {note.loudness.name} (needs wheel {note.loudness.rim_speed})"
}

fn slide_too_long(string: Mechanism, note: Note) -> Text {
  allowed = track.slide_allowance(note)
  times = shortfall(track.slide_time(string, note), allowed)
  "the slide {times} (needs finger {finger_speed_for(string, note.from, note.to, allowed)})"
}

// `other` is whichever of the two notes is played.
fn between(string: Mechanism, first: Note, second: Note, other: Note) -> List<Text> {
  if track.net_time_lost(string, first, second) is not none { return [] }
  time_between = second.start - first.release
  if time_between < 0 { return ["it's busy with {other.name()}"] }

  step = "from {first.name()} to {second.name()}"
  travel = track.approach_time(string, first, second)
  spin = track.spin_time(string, first, second)
  allowed = time_between - string.drop_time
  if allowed <= 0 {
    moving = if max(travel, spin) > 0 { ", with the movements before it," } else { "" }
    needed = track.preparation_time(string, first, second)
    return ["{step}, the bow's drop{moving} {shortfall(needed, time_between)}"]
  }

  var found = List<Text>()
  if travel > allowed {
    speed = finger_speed_for(string, first.to, second.from, allowed)
    found.push("{step}, the finger {shortfall(travel, allowed)} (needs finger {speed})")
  }

  if spin > allowed {
    change = (Int(second.loudness.rim_speed) - first.loudness.rim_speed).abs()
    rate = (change * 1_000_000).ceil_div(allowed)
    found.push("{step}, the wheel {shortfall(spin, allowed)} (needs spin {rate})")
  }

  found
}

fn finger_speed_for(string: Mechanism, from: Int, to: Int, micros: Int) -> Int {
  ((string.place_of(to) - string.place_of(from)).abs() * 1000).ceil_div(micros)
}

// The two are rounded apart, so that they never look equal.
fn shortfall(needed: Int, allowed: Int) -> Text {
  "takes {needed.ceil_div(1000)} ms but has {allowed / 1000}"
}
