// Plays a plan. The waveguides are given only what the mechanisms do, and never a note's pitch.
import ./body { Body, MixedRow, row_bytes }
import ./machine { string_count }
import ./plan { Plan }
import ./score { Micros }
import ./track { Track }
import ./waveguide {
  Contact, Period, Row, Waveguide, audio_rate, block_rows, block_size, row_samples,
}

// In microseconds. Any bow's drop takes longer, so the finger is in place a whole block early.
const block_time = block_size * 1_000_000 / audio_rate

// The number of samples in a tune, with the time that its strings take to die away.
pub fn sample_count(made: Plan, end: Micros) -> Int {
  var tail = 0
  for played in made.tracks { tail = max(tail, waveguide.ring_time(played.string)) }
  (end + tail).ceil_div(block_time) * block_size
}

// The strings take turns at a batch, which stays in the nearest cache, and the body takes a piece.
const batch_blocks = 64
const piece_blocks = 8 * 11 * 96

// Passes on `count` samples, which has to be a whole number of blocks, as 16-bit numbers with the
// low byte first.
pub fn render<E>(made: Plan, count: Int, emit: fn([u8]) fails E) {
  require count % block_size == 0

  var players = made.tracks.map(played => Player.new(played)), resonator = Body {}
  var mix =
    List<MixedRow>.filled(min(piece_blocks, count / block_size) * block_rows, [0; row_samples])
  var out = List.filled(mix.size * row_bytes, u8(0))
  for first in 0..count / block_size by piece_blocks {
    rows = min(piece_blocks, count / block_size - first) * block_rows
    play_together(edit players, made, first, edit mix[..rows])
    resonator.radiate(mix[..rows], edit out[..rows * row_bytes])
    emit(out[..rows * row_bytes])
  }
}

const batch_rows = batch_blocks * block_rows

// Fills `mix` with the strings' motion, from the block numbered `first` on.
fn play_together(edit players: [Player], made: Plan, first: Int, edit mix: [MixedRow]) {
  claim never allocates

  var motions: [[Row; batch_rows]; string_count] = [[[0; row_samples]; batch_rows]; string_count]
  for batch in 0..mix.size.ceil_div(batch_rows) {
    edit part = mix.chunk_up_to(batch, batch_rows)
    for s in 0..string_count {
      players[s].play(made.tracks[s], first + batch * batch_blocks, edit motions[s][..part.size])
    }

    add_up(motions, edit part)
  }
}

simd fn add_up(motions: [[Row; batch_rows]; string_count], edit mix: [MixedRow]) {
  require mix.size <= batch_rows

  for at, edit row in mix {
    var sum: MixedRow = [0; row_samples]
    for k in 0..row_samples {
      sum[k] = motions[0][at][k] + motions[1][at][k] + motions[2][at][k] + motions[3][at][k]
    }

    row = sum
  }
}

type Player {
  guide: Waveguide,
  ring_time: Int,
  begun: Size = 0,  // how many of the track's strokes have begun their approach
}

fn Player.new(played: Track) -> Player {
  Player { guide: Waveguide.new(), ring_time: waveguide.ring_time(played.string) }
}

// The number of the first block that starts at or after a time.
fn block_at(time: Int) -> Int { time.ceil_div(block_time) }

// Fills `out` with the string's motion, from the block numbered `first` on.
fn Player.play(edit self, played: Track, first: Int, edit out: [Row]) {
  claim never allocates

  var done = 0
  while done < out.size / block_rows {
    done += @play_stretch(played, first + done, edit out[done * block_rows..])
  }
}

// Plays until the mechanisms do something else, or `out` is full. Returns the number of blocks.
fn Player.play_stretch(edit self, played: Track, now: Int, edit out: [Row]) -> Int {
  time = now * block_time
  while played.strokes.get(@begun) is some(next) and next.approach.starts <= time { @begun += 1 }
  var end = now + out.size / block_rows
  if played.strokes.get(@begun) is some(next) { end = min(end, block_at(next.approach.starts)) }

  // A string that hasn't been bowed yet, or has died away, costs nothing.
  if @begun == 0 or time >= played.strokes[@begun - 1].lifts + @ring_time {
    out[..(end - now) * block_rows].fill([0; row_samples])
    return end - now
  }

  stroke = played.strokes[@begun - 1]
  (contact, until) = if time < stroke.note.start {
    (Contact.damped, stroke.note.start)
  } else if time < stroke.lifts {
    (Contact.bowed(stroke.spin.to), stroke.lifts)
  } else {
    (Contact.free, stroke.lifts + @ring_time)
  }

  end = min(end, block_at(until))
  arrives = if stroke.note.is_slide() { stroke.slide.ends } else { stroke.approach.ends }
  if time >= arrives {
    period = waveguide.period_of(played.string, stroke.slide.to)
    @guide.hold(period, contact, edit out[..(end - now) * block_rows])
    return end - now
  }

  count = min(min(end, block_at(arrives)) - now, batch_blocks)
  var periods: [Period; batch_blocks + 1] = [16 << 16; batch_blocks + 1]
  for k in 0..=count {
    periods[k] = waveguide.period_of(played.string, stroke.finger_at(time + k * block_time))
  }

  @guide.glide(periods[..count + 1], contact, edit out[..count * block_rows])
  count
}
