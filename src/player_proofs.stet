// What the claims in `Player.play_stretch` mean, and the lemmas that they need.
part of player

// Whether a contact, and the periods at a block's start and end, are those of the stroke that's
// under way. `sounds_only_the_written_note` says what that means for a listener.
spec fn is_as_planned(played: Track, block: Int, contact: Contact, first: Int, last: Int) -> Bool {
  opaque

  time = block * block_time
  any at in 0..played.size() {
    has_begun(played, at + 1, time)
      and is_stroke_at(played.string, played.stroke(at), time, contact, first, last)
  }
}

spec fn is_stroke_at(
  string: Mechanism,
  stroke: Stroke,
  time: Int,
  contact: Contact,
  first: Int,
  last: Int,
) -> Bool {
  if not (Int.min_value() <= time <= Int.max_value() - block_time) { return false }
  pose = stroke.pose_at(time)
  first == waveguide.exact_period(string, pose.finger)
    and last == waveguide.exact_period(string, stroke.pose_at(time + block_time).finger)
    and match contact {
      :bowed(rim_speed) => pose.is_bowing and rim_speed == pose.rim_speed
      :damped => time < stroke.note.start
      :free => time >= stroke.lifts
    }
}

spec fn is_bowed(played: Track, time: Int) -> Bool {
  opaque

  any at in 0..played.size() { played.note(at).start <= time < played.lifts(at) }
}

// The second and fourth rules, for what a waveguide is given. In each block that starts while a
// note has to sound, the string is bowed at its loudness, and is stopped at its pitch unless it's
// partway through a written slide. It's never bowed outside a note.
pub proof fn sounds_only_the_written_note(
  played: Track,
  at: Size,
  block: Int,
  contact: Contact,
  first: Int,
  last: Int,
) {
  require at < played.size(), is_as_planned(played, block, contact, first, last)

  spec time = block * block_time
  spec note = played.note(at)
  claim (contact is :bowed(_)) == is_bowed(played, time)
  claim if note.start <= time < note.release { is_bowed(played, time) }
  claim if note.start <= time < played.lifts(at) {
    contact is :bowed(rim_speed) and rim_speed == note.loudness.rim_speed
  }

  claim if note.start <= time < played.lifts(at)
      and (note.from == note.to or 2 * time >= note.start + note.end) {
    first == last and last == waveguide.exact_period(played.string, played.string.place_of(note.to))
  }

  prove every latest in 0..played.size() {
    every other in 0..played.size() {
      if has_begun(played, latest + 1, time)
          and played.note(other).start <= time < played.lifts(other) {
        other == latest
      }
    }
  } by {
    track.only_the_latest_stroke_bows(played, latest + 1, other, time)
  }
}

// While a cue lasts, its stroke is all that has to be looked at.
proof fn cue_says_what_is_planned(
  played: Track,
  cue: Cue,
  block: Int,
  contact: Contact,
  first: Int,
  last: Int,
) {
  require is_cue_of(played, cue), cue.from <= block < cue.until
  require cue.stroke is some(stroke)
    and is_stroke_at(played.string, stroke, block * block_time, contact, first, last)

  claim is_as_planned(played, block, contact, first, last)
}

proof fn cue_says_what_is_bowed(played: Track, cue: Cue, block: Int) {
  require is_cue_of(played, cue), cue.from <= block < cue.until

  spec time = block * block_time
  claim is_bowed(played, time)
    == (cue.stroke is some(stroke) and stroke.note.start <= time < stroke.lifts)

  prove every at in 0..played.size() {
    if played.note(at).start <= time < played.lifts(at) { at == cue.begun - 1 }
  } by {
    track.only_the_latest_stroke_bows(played, cue.begun, at, time)
  }
}
