// Plays a plan. The waveguides are given only what the mechanisms do, and never a note's pitch.
import ./body { Body }
import ./machine { string_count }
import ./plan { Plan }
import ./score { Micros }
import ./track { Track }
import ./waveguide { Block, Contact, Waveguide, audio_rate, block_size }

// In microseconds. Any bow's drop takes longer, so the finger is in place a whole block early.
const block_time = block_size * 1_000_000 / audio_rate

// The volume is the same for every tune, and leaves room for four strings at ff.
const volume_shift = 11

// The number of samples in a tune, with the time that its strings take to die away.
pub fn sample_count(made: Plan, end: Micros) -> Int {
  var tail = 0
  for played in made.tracks { tail = max(tail, waveguide.ring_time(played.string)) }
  (end + tail).ceil_div(block_time) * block_size
}

// Passes on `count` samples, which has to be a whole number of blocks, one block at a time.
pub fn render<E>(made: Plan, count: Int, emit: fn([i16; block_size]) fails E) {
  require count % block_size == 0

  var players = made.tracks.map(played => Player.new(played)), resonator = Body.new()
  for number in 0..count / block_size {
    var block = [0; block_size]
    for s in 0..string_count {
      players[s].play(made.tracks[s], number * block_time, edit block)
    }

    resonator.radiate(edit block)
    var samples = [i16(0); block_size]
    for at, sample in block { samples[at] = to_16_bits(sample) }
    emit(samples)
  }
}

// Rounds, and clips as an amplifier would.
fn to_16_bits(sample: Int) -> i16 {
  i16(((sample + (1 << (volume_shift - 1))) >> volume_shift).clamp(-32_767, 32_767))
}

type Player {
  guide: Waveguide,
  ring_time: Int,
  begun: Size = 0,  // how many of the track's strokes have begun their approach
}

fn Player.new(played: Track) -> Player {
  Player { guide: Waveguide.new(), ring_time: waveguide.ring_time(played.string) }
}

fn Player.play(edit self, played: Track, time: Int, edit mix: Block) {
  claim never allocates

  while played.strokes.get(@begun) is some(next) and next.approach.starts <= time { @begun += 1 }

  // A string that hasn't been bowed yet, or has died away, costs nothing.
  stroke = played.strokes.get(@begun - 1) else return
  if time >= stroke.lifts + @ring_time { return }

  pose = stroke.pose_at(time)
  contact: Contact = if pose.is_bowing {
    :bowed(pose.rim_speed)
  } else if time < stroke.note.start {
    :damped
  } else {
    :free
  }

  first = waveguide.period_of(played.string, pose.finger)
  last = waveguide.period_of(played.string, stroke.pose_at(time + block_time).finger)
  @guide.play(first, last, contact, edit mix)
}
