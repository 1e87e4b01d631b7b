// Drives one waveguide from one string's movements.
import ./recordings { Recordings, mark_blocks }
import ./track { Stroke, Track }
import ./waveguide {
  Contact, Period, Row, Waveguide, Waves, block_at, block_rows, block_time, resting_motion,
  row_samples,
}

// What a string has to play.
pub type Part { track: read Track, recordings: Recordings, ring_time: Int, at_rest: Waves }

pub fn Part.new(played: Track) -> Part {
  Part {
    track: played,
    recordings: Recordings.of(played),
    ring_time: waveguide.ring_time(played.string),
    at_rest: Waveguide.at_rest().waves(waveguide.period_of(played.string, 0)),
  }
}

pub type Player {
  guide: Waveguide,
  begun: Size = 0,  // how many of the track's strokes have begun their approach
  // Before this block, the sound comes from a recording, and the guide already has its last waves.
  replays_until: Int = 0,
}

pub fn Player.new() -> Player { Player { guide: Waveguide.new() } }

// Fills `out` with the string's motion, from the block numbered `first` on.
pub fn Player.play(edit self, part: Part, first: Int, edit out: [Row]) {
  claim never allocates

  var done = 0
  while done < out.size / block_rows {
    done += @play_stretch(part, first + done, edit out[done * block_rows..])
  }
}

// A moving finger's periods are worked out this many blocks at a time.
const glide_blocks = 24

// Plays until the mechanisms do something else, or `out` is full. Returns the number of blocks.
fn Player.play_stretch(edit self, part: Part, now: Int, edit out: [Row]) -> Int {
  Track { string, strokes } = part.track
  time = now * block_time
  while strokes.get(@begun) is some(next) and next.approach.starts <= time { @begun += 1 }
  var end = now + out.size / block_rows
  if strokes.get(@begun) is some(next) { end = min(end, block_at(next.approach.starts)) }

  // A string that hasn't been bowed yet, or has died away, costs nothing.
  if @begun == 0 or time >= strokes[@begun - 1].lifts + part.ring_time {
    out[..(end - now) * block_rows].fill([0; row_samples])
    return end - now
  }

  stroke = strokes[@begun - 1]
  (contact, until) = if time < stroke.note.start {
    (Contact.damped, stroke.note.start)
  } else if time < stroke.lifts {
    (Contact.bowed(stroke.spin.to), stroke.lifts)
  } else {
    (Contact.free, stroke.lifts + part.ring_time)
  }

  end = min(end, block_at(until))
  if contact is :damped and @guide.has(part.at_rest) {
    out[..(end - now) * block_rows].fill([resting_motion; row_samples])
    return end - now
  }

  arrives = if stroke.note.is_slide() { stroke.slide.ends } else { stroke.approach.ends }
  if time < arrives {
    count = min(min(end, block_at(arrives)) - now, glide_blocks)
    var periods: [Period; glide_blocks + 1] = [16 << 16; glide_blocks + 1]
    for k in 0..=count {
      periods[k] = waveguide.period_of(string, stroke.finger_at(time + k * block_time))
    }

    @guide.glide(periods[..count + 1], contact, edit out[..count * block_rows])
    return count
  }

  if contact is :bowed(_) {
    (recording, last_mark) = part.recordings.for_stroke(stroke)
    began = block_at(stroke.note.start)
    mark = (now - began) / mark_blocks
    is_at_mark = now == began + mark * mark_blocks
    if now >= @replays_until and mark < last_mark {
      if is_at_mark and @guide.has(recording.marks[mark]) {
        @guide.restore(recording.marks[last_mark])
        @replays_until = began + last_mark * mark_blocks
      } else {
        end = min(end, began + (mark + 1) * mark_blocks)
      }
    }

    if now < @replays_until {
      end = min(end, @replays_until)
      out[..(end - now) * block_rows].copy_from(
        recording.motion[(now - began) * block_rows..(end - began) * block_rows]
      )
      return end - now
    }
  }

  @guide.hold(
    waveguide.period_of(string, stroke.slide.to),
    contact,
    edit out[..(end - now) * block_rows],
  )
  end - now
}
