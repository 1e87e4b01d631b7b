// Drives one waveguide from one string's movements.
part player_proofs

import ./cue { Cue, is_cue_of }
import ./machine { Mechanism }
import ./recordings { Recording, Recordings, mark_blocks }
import ./track { Stroke, Track, has_begun }
import ./waveguide {
  Contact, Motion, Period, Row, Waveguide, Waves, block_at, block_rows, block_size, block_time,
  resting_motion, row_samples,
}

// What a string has to play.
pub type Part {
  pub readonly track: read Track,
  recordings: Recordings,
  ring_time: Size,
  at_rest: Waves,
}
  claim @recordings.string == @track.string

pub fn Part.new(played: Track) -> Part {
  Part {
    track: played,
    recordings: Recordings.of(played),
    ring_time: waveguide.ring_time(played.string),
    at_rest: Waveguide.at_rest().waves(waveguide.period_of(played.string, 0)),
  }
}

pub type Player {
  part: read Part,
  guide: Waveguide,
  cue: Cue,
  // Before this block, the sound comes from a recording, and the guide already has its last waves.
  replays_until: Int = 0,
}
  claim is_cue_of(@part.track, @cue)

pub fn Player.new(part: Part) -> Player {
  Player { part, guide: Waveguide.new(), cue: Cue.at(part.track, 0) }
}

// All that a string's sound from some block on depends on, apart from its part.
pub data PlayerState { waves: Waves, replays_until: Int }

pub fn Player.state(self, now: Int) -> PlayerState {
  PlayerState {
    waves: @guide.waves(waveguide.period_of(@part.track.string, 0)),
    replays_until: max(@replays_until, now),
  }
}

pub fn Player.resume(part: Part, state: PlayerState) -> Player {
  var player = Player.new(part)
  player.guide.restore(state.waves)
  player.replays_until = state.replays_until
  player
}

// What's played on the way to a guess is thrown away, this much at a time.
const unheard_blocks = 64
const unheard_rows = unheard_blocks * block_rows

// Returns a player that has very likely got to the block `now` as if it had played from the start.
// It begins where the bow last landed, but with no more than `most_blocks` to play.
pub fn Player.guess(part: Part, now: Int, most_blocks: Int) -> Player {
  played = part.track
  var first = played.indexes.partition_point(index => played.notes[index].start <= now * block_time)
  var blocks = 0
  while first > 0 {
    earlier = played.stroke(first - 1)
    blocks += part.sounds_until(first - 1, now) - block_at(earlier.note.start)
    if blocks > most_blocks { break }
    first -= 1
    if earlier.is_new_bow() { break }
  }

  var player = Player.new(part)
  if first > 0 { player.guide = Waveguide.at_rest() }
  var unheard: [Row; unheard_rows] = [[0; row_samples]; unheard_rows]
  for at in first..played.size() {
    // The first stroke's approach is skipped, since damping leaves a string at rest as it is.
    from = if at == first { played.note(at).start } else { played.prepares(at) }
    if from > now * block_time { break }
    end = part.sounds_until(at, now)
    for block in block_at(from)..end by unheard_blocks {
      player.play(block, edit unheard[..min(end - block, unheard_blocks) * block_rows])
    }
  }

  player
}

// The block, no later than `now`, by which a stroke has died away or the next has begun.
fn Part.sounds_until(self, at: Size, now: Int) -> Int {
  var end = @track.lifts(at) + @ring_time
  if at + 1 < @track.size() { end = min(end, @track.prepares(at + 1)) }
  min(block_at(end), now)
}

// Fills `out` with the string's motion, from the block numbered `first` on.
pub fn Player.play(edit self, first: Int, edit out: [Row]) {
  claim never allocates

  // Each stretch is told which block it starts at.
  claim before Player.play_stretch(_, now, rest) {
    (now - first) * block_rows + rest.size == (old out).size
  }

  var done = 0
  while done < out.size / block_rows {
    done += @play_stretch(first + done, edit out[done * block_rows..])
  }
}

// A moving finger's periods are worked out this many blocks at a time.
const glide_blocks = 24

// Plays until the mechanisms do something else, or `out` is full. Returns the number of blocks.
fn Player.play_stretch(edit self, now: Int, edit out: [Row]) -> Int {
  // In each block, the waveguide is given just what the mechanisms do then.
  claim before Waveguide.hold(_, period, contact, rows) {
    every block in now..now + rows.size / block_rows {
      is_as_planned(old @part.track, block, contact, period, period)
    }
  }

  claim before Waveguide.glide(_, periods, contact, _) {
    every k in 0..periods.size - 1 {
      is_as_planned(old @part.track, now + k, contact, periods[k], periods[k + 1])
    }
  }

  // So was the one that made a recording which is played in its place.
  claim before replay(recording, _, blocks, _) {
    every block in now..now + blocks {
      is_as_planned(
        old @part.track,
        block,
        :bowed(recording.rim_speed),
        recording.period,
        recording.period,
      )
    }
  }

  // A string is only still while its bow is off it.
  claim before fill(_, blocks, _) {
    every block in now..now + blocks { not is_bowed(old @part.track, block * block_time) }
  }

  // It counts just the blocks that it has played.
  claim Waveguide.hold called or Waveguide.glide called or replay called or fill called
  claim every Waveguide.hold(_, _, _, rows) returned _ { rows.size == result * block_rows }
  claim every Waveguide.glide(_, _, _, rows) returned _ { rows.size == result * block_rows }
  claim every replay(_, _, blocks, _) returned _ { blocks == result }
  claim every fill(_, blocks, _) returned _ { blocks == result }

  part = @part
  if not (@cue.from <= now < @cue.until) { @cue = Cue.at(part.track, now) }
  string = part.track.string
  time = now * block_time
  var end = min(now + out.size / block_rows, @cue.until)

  prove every block in now..end {
    is_bowed(part.track, block * block_time)
      == (@cue.stroke is some(stroke) and stroke.note.start <= block * block_time < stroke.lifts)
  } by {
    cue_says_what_is_bowed(part.track, @cue, block)
  }

  // A string that hasn't been bowed yet, or has died away, costs nothing.
  stroke = @cue.stroke else return fill(0, end - now, edit out)
  if time >= stroke.lifts + part.ring_time { return fill(0, end - now, edit out) }

  (contact, until) = if time < stroke.note.start {
    (Contact.damped, stroke.note.start)
  } else if time < stroke.lifts {
    (Contact.bowed(stroke.spin.to), stroke.lifts)
  } else {
    (Contact.free, stroke.lifts + part.ring_time)
  }

  end = min(end, block_at(until))
  if contact is :damped and @guide.has(part.at_rest) {
    return fill(resting_motion, end - now, edit out)
  }

  // The felt stops the string dead as the bow lands. What's left of the last note could make it
  // slip twice in each period, and sound an octave up for as long as it's bowed.
  began = block_at(stroke.note.start)
  if now == began and stroke.is_new_bow() { @guide = Waveguide.at_rest() }

  arrives = if stroke.note.is_slide() { stroke.slide.ends } else { stroke.approach.ends }
  if time < arrives {
    count = min(min(end, block_at(arrives)) - now, glide_blocks)
    var periods: [Period; glide_blocks + 1] = [16 << 16; glide_blocks + 1]
    for k in 0..count + 1 {
      invariant every j in 0..k {
        periods[j] == waveguide.exact_period(string, stroke.finger_at(time + j * block_time))
      }

      periods[k] = waveguide.period_of(string, stroke.finger_at(time + k * block_time))
    }

    prove every k in 0..count {
      is_as_planned(part.track, now + k, contact, periods[k], periods[k + 1])
    } by {
      cue_says_what_is_planned(part.track, @cue, now + k, contact, periods[k], periods[k + 1])
    }

    @guide.glide(periods[..count + 1], contact, edit out[..count * block_rows])
    return count
  }

  period = waveguide.period_of(string, stroke.slide.to)
  prove every block in now..end { is_as_planned(part.track, block, contact, period, period) } by {
    cue_says_what_is_planned(part.track, @cue, block, contact, period, period)
  }

  if contact is :bowed(_) {
    (recording, last_mark) = part.recordings.for_stroke(stroke)
    if now == began and last_mark > 0 {
      @guide.restore(recording.marks[last_mark])
      @replays_until = began + last_mark * mark_blocks
    }

    if now < @replays_until {
      return replay(recording, now - began, min(end, @replays_until) - now, edit out)
    }
  }

  @guide.hold(period, contact, edit out[..(end - now) * block_rows])
  end - now
}

// Returns the number of blocks.
fn fill(motion: Motion, blocks: Int, edit out: [Row]) -> Int {
  out[..blocks * block_rows].fill([motion; row_samples])
  blocks
}

// Plays a recording from its block numbered `from`, and returns the number of blocks.
fn replay(recording: Recording, from: Int, blocks: Int, edit out: [Row]) -> Int {
  out[..blocks * block_rows].copy_from(recording.motion[from * block_rows..][..blocks * block_rows])
  blocks
}
