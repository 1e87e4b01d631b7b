// Plays a plan. The waveguides are given only what the mechanisms do, and never a note's pitch.
import ./body { Body }
import ./machine { string_count }
import ./plan { Plan }
import ./score { Micros }
import ./track { Track }
import ./waveguide { Contact, Period, Row, Waveguide, audio_rate, block_rows, block_size }

// In microseconds. Any bow's drop takes longer, so the finger is in place a whole block early.
const block_time = block_size * 1_000_000 / audio_rate

// The volume is the same for every tune, and leaves room for four strings at ff.
const volume_shift = 11

// The number of samples in a tune, with the time that its strings take to die away.
pub fn sample_count(made: Plan, end: Micros) -> Int {
  var tail = 0
  for played in made.tracks { tail = max(tail, waveguide.ring_time(played.string)) }
  (end + tail).ceil_div(block_time) * block_size
}

// Passes on `count` samples, which has to be a whole number of blocks, one block at a time.
pub fn render<E>(made: Plan, count: Int, emit: fn([i16; block_size]) fails E) {
  require count % block_size == 0

  var players = made.tracks.map(played => Player.new(played)), resonator = Body.new()
  var motions = List.filled(string_count, List<Row>.filled(batch_blocks * block_rows, [0; 8]))
  for first in 0..count / block_size by batch_blocks {
    for s in 0..string_count { players[s].play(made.tracks[s], first, edit motions[s]) }
    for number in 0..min(batch_blocks, count / block_size - first) {
      var block = [0; block_size], samples = [i16(0); block_size]
      for rows in motions {
        for at in 0..block_size { block[at] += rows[number * block_rows + at / 8][at % 8] }
      }

      resonator.radiate(edit block)
      for at, sample in block { samples[at] = to_16_bits(sample) }
      emit(samples)
    }
  }
}

const batch_blocks = 64

// Rounds, and clips as an amplifier would.
fn to_16_bits(sample: Int) -> i16 {
  i16(((sample + (1 << (volume_shift - 1))) >> volume_shift).clamp(-32_767, 32_767))
}

type Player {
  guide: Waveguide,
  ring_time: Int,
  begun: Size = 0,  // how many of the track's strokes have begun their approach
}

fn Player.new(played: Track) -> Player {
  Player { guide: Waveguide.new(), ring_time: waveguide.ring_time(played.string) }
}

// The number of the first block that starts at or after a time.
fn block_at(time: Int) -> Int { time.ceil_div(block_time) }

// Fills `out` with the string's motion, from the block numbered `first` on.
fn Player.play(edit self, played: Track, first: Int, edit out: [Row]) {
  claim never allocates

  var done = 0
  while done < out.size / block_rows {
    done += @play_stretch(played, first + done, edit out[done * block_rows..])
  }
}

// Plays until the mechanisms do something else, or `out` is full. Returns the number of blocks.
fn Player.play_stretch(edit self, played: Track, now: Int, edit out: [Row]) -> Int {
  time = now * block_time
  while played.strokes.get(@begun) is some(next) and next.approach.starts <= time { @begun += 1 }
  var end = now + out.size / block_rows
  if played.strokes.get(@begun) is some(next) { end = min(end, block_at(next.approach.starts)) }

  // A string that hasn't been bowed yet, or has died away, costs nothing.
  if @begun == 0 or time >= played.strokes[@begun - 1].lifts + @ring_time {
    out[..(end - now) * block_rows].fill([0; 8])
    return end - now
  }

  stroke = played.strokes[@begun - 1]
  (contact, until) = if time < stroke.note.start {
    (Contact.damped, stroke.note.start)
  } else if time < stroke.lifts {
    (Contact.bowed(stroke.spin.to), stroke.lifts)
  } else {
    (Contact.free, stroke.lifts + @ring_time)
  }

  end = min(end, block_at(until))
  arrives = if stroke.note.is_slide() { stroke.slide.ends } else { stroke.approach.ends }
  if time >= arrives {
    period = waveguide.period_of(played.string, stroke.slide.to)
    @guide.hold(period, contact, edit out[..(end - now) * block_rows])
    return end - now
  }

  count = min(min(end, block_at(arrives)) - now, batch_blocks)
  var periods: [Period; batch_blocks + 1] = [16 << 16; batch_blocks + 1]
  for k in 0..=count {
    periods[k] = waveguide.period_of(played.string, stroke.finger_at(time + k * block_time))
  }

  @guide.glide(periods[..count + 1], contact, edit out[..count * block_rows])
  count
}
