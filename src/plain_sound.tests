// The sound, a step and a sample at a time. The program's has to be the same in every bit.
import ./body { filters, resonance_count }
import ./machine { string_count }
import ./plan { Plan }
import ./samples
import ./track { Stroke, Track }
import ./unison { cycle, sines }
import ./waveguide { Contact, Period, block_size }

const block_time = 500
const buffer_size = 2048
const velocity_unit = 1024
const bow_sixteenths = 3
const volume_shift = 11

const grip_count = 2048

const grips: List<Int> =
  List.filled_by(grip_count, slip => { min((640.pow(4) << 15) / (480 + 2 * slip).pow(4), 1 << 15) })

pub type Block = [Int; block_size]

pub type Waveguide {
  to_finger: [i32; buffer_size] = [0; buffer_size],
  to_bridge: [i32; buffer_size] = [0; buffer_size],
  head: u16 = 0,  // where the next step is written. It wraps.
  // What reached the bridge in the last two steps.
  recent: i32 = 0,
  older: i32 = 0,
}

pub fn Waveguide.new() -> Waveguide { Waveguide {} }

// Where damping leaves a string in the end.
fn Waveguide.at_rest() -> Waveguide {
  Waveguide { to_finger: [1; buffer_size], to_bridge: [-1; buffer_size], recent: -1, older: -1 }
}

// Adds a block of the string's motion at the bridge to `mix`, while its period goes from `first` to
// `last`.
pub fn Waveguide.play(edit self, first: Period, last: Period, contact: Contact, edit mix: Block) {
  match contact {
    :bowed(rim_speed) => {
      // The bow presses harder as it goes faster, so the friction curve scales with the rim's
      // speed.
      rim = rim_speed * velocity_unit
      per_rim = (128 << 24) / rim
      @run(first, last, 15, edit mix, velocity => {
        slip = rim - velocity
        (slip * grips[min((slip.abs() * per_rim) >> 24, grip_count - 1)]) >> 15
      })
    }
    :free => @run(first, last, 15, edit mix, _ => 0)
    :damped => @run(first, last, 8, edit mix, _ => 0)
  }
}

// The bridge reflects `kept` sixteenths of each wave. `push` is given the string's velocity under
// the bow, and returns what the bow adds to it.
inline fn Waveguide.run(
  edit self,
  first: Period,
  last: Period,
  kept: u8,
  edit mix: Block,
  push: fn(Int) -> Int,
) {
  // The bridge's filter takes up one step of the period. It's symmetric, so it delays all harmonics
  // alike, which a recursive filter wouldn't, and the high notes would go out of tune.
  var delay = first - (1 << 16), head = @head, recent = @recent, older = @older
  glide = (last - first) / (2 * block_size)
  for edit sample in mix {
    for _ in 0..2 {
      bridge_delay = (delay * bow_sixteenths) >> 4
      arriving = tap(@to_bridge, head, bridge_delay)
      smoothed = Int(arriving) + 2 * Int(recent) + older
      (older, recent) = (recent, arriving)
      from_bridge = -((smoothed * kept) >> 6)
      from_finger = -Int(tap(@to_finger, head, delay - bridge_delay))
      added = push(from_bridge + from_finger)
      @to_finger[head % buffer_size] = i32(from_bridge + added)
      @to_bridge[head % buffer_size] = i32(from_finger + added)
      head +%= 1
      delay += glide
      sample += smoothed
    }
  }

  (@head, @recent, @older) = (head, recent, older)
}

// Returns what was written `delay` 65,536ths of a step ago, between the two nearest steps.
inline fn tap(buffer: [i32; buffer_size], head: u16, delay: Int) -> i32 {
  at = head -% u16.wrap(delay >> 16)
  newer = Int(buffer[at % buffer_size])
  older = Int(buffer[(at -% 1) % buffer_size])
  i32(newer + (((older - newer) * (delay & 0xffff)) >> 16))
}

pub type Body {
  low: [Int; resonance_count] = [0; resonance_count],
  band: [Int; resonance_count] = [0; resonance_count],
}

pub fn Body.new() -> Body { Body {} }

// Replaces the strings' motion at the bridge with the sound that it makes.
pub fn Body.radiate(edit self, edit block: Block) {
  var low = @low, band = @band
  for edit sample in block {
    var sound = 0
    for k in 0..resonance_count {
      filter = filters[k]
      low[k] += (band[k] * filter.frequency) >> 16
      high = sample - low[k] - ((band[k] * filter.damping) >> 16)
      band[k] += (high * filter.frequency) >> 16
      sound += band[k] * filter.gain
    }

    sample = sound >> 16
  }

  (@low, @band) = (low, band)
}

// Passes on `count` samples, which has to be a whole number of blocks, one block at a time.
pub fn render<E>(made: Plan, count: Int, emit: fn([i16; block_size]) fails E) {
  require count % block_size == 0

  var players = made.tracks.map(played => Player.new(played)), resonator = Body.new()
  var channels = [Channel {}, Channel {}, Channel {}, Channel {}]
  for number in 0..count / block_size {
    var block = [0; block_size]
    for s in 0..string_count {
      var motion = [0; block_size]
      players[s].play(made.tracks[s], number * block_time, edit motion)
      channels[s].stroke = players[s].strokes.get(players[s].begun - 1)
      channels[s].mix(motion, number * block_time, players[s].ring_time, edit block)
    }

    keep_unisons_in_step(edit channels, number)
    resonator.radiate(edit block)
    var samples = [i16(0); block_size]
    for at, sample in block { samples[at] = to_16_bits(sample) }
    emit(samples)
  }
}

// Rounds, and clips as an amplifier would.
pub fn to_16_bits(sample: Int) -> i16 {
  i16(((sample + (1 << (volume_shift - 1))) >> volume_shift).clamp(-32_767, 32_767))
}

type Player {
  guide: Waveguide,
  strokes: List<Stroke>,
  ring_time: Int,
  begun: Size = 0,  // how many of the track's strokes have begun their approach
}

fn Player.new(played: Track) -> Player {
  Player {
    guide: Waveguide.new(),
    strokes: samples.strokes_of(played),
    ring_time: waveguide.ring_time(played.string),
  }
}

fn Player.play(edit self, played: Track, time: Int, edit mix: Block) {
  while @strokes.get(@begun) is some(next) and next.approach.starts <= time { @begun += 1 }

  // A string that hasn't been bowed yet, or has died away, costs nothing.
  stroke = @strokes.get(@begun - 1) else return
  if time >= stroke.lifts + @ring_time { return }

  // A bow that has just dropped finds the string at rest.
  if stroke.approach.starts < stroke.note.start <= time < stroke.note.start + block_time {
    @guide = Waveguide.at_rest()
  }

  pose = stroke.pose_at(time)
  contact: Contact = if pose.is_bowing {
    :bowed(pose.rim_speed)
  } else if time < stroke.note.start {
    :damped
  } else {
    :free
  }

  first = waveguide.period_of(played.string, pose.finger)
  last = waveguide.period_of(played.string, stroke.pose_at(time + block_time).finger)
  @guide.play(first, last, contact, edit mix)
}

// A string as the mix has it.
type Channel {
  stroke: Stroke? = none,
  sign: Int = 1,
  eighths: Int = 8,       // its gain
  heard: List<Int> = [],  // all of its motion since it joined a unison
}

fn Channel.mix(edit self, motion: Block, time: Int, ring_time: Int, edit block: Block) {
  stroke = @stroke else return
  has_landed = stroke.approach.starts < stroke.note.start <= time < stroke.note.start + block_time
  if has_landed or time >= stroke.lifts + ring_time { (@sign, @eighths) = (1, 8) }
  for at, sample in motion {
    if at % 8 == 0 { @eighths = (@eighths + @sign).clamp(-8, 8) }
    block[at] += sample * @eighths / 8
  }

  @heard.extend(motion)
}

// In 65,536ths of a sample.
fn samples_per_period(pitch: Int) -> Int { waveguide.period_at(pitch) / 2 }

fn block_after(time: Int, periods: Int, pitch: Int) -> Int {
  time.ceil_div(block_time) + (periods * samples_per_period(pitch)).ceil_div(block_size << 16)
}

fn settles(stroke: Stroke) -> Int { block_after(stroke.slide.ends, 4, stroke.note.to) }

// Whether a string has settled on a pitch, and hasn't been without its bow for some periods.
fn Channel.sounds(self, pitch: Int, number: Int, periods: Int) -> Bool {
  @stroke is some(stroke)
    and stroke.note.to == pitch
    and settles(stroke) <= number < block_after(stroke.lifts, periods, pitch)
}

// Returns the strength and the phase of the whole periods at the start of some motion.
fn fundamental(motion: [Int], pitch: Int) -> (Int, Int) {
  period = samples_per_period(pitch)
  var across = 0, up = 0
  for at, sample in motion[..((motion.size << 16) / period * period) >> 16] {
    phase = (at * ((cycle << 32) / period)) >> 16
    across += sample * sines[(phase + cycle / 4) % cycle]
    up += sample * sines[phase % cycle]
  }

  along = List.filled_by(cycle, at => across * sines[(at + cycle / 4) % cycle] + up * sines[at])
  phase = along.find_max_by(strength => strength) else panic("there are phases")
  (along[phase], phase)
}

fn keep_unisons_in_step(edit channels: [Channel; string_count], number: Int) {
  var pitches = Set<Int>()
  for s in 0..string_count {
    pitch = channels[s].stroke?.note.to else continue
    bowed = channels.count(channel => channel.sounds(pitch, number, 0))
    if bowed >= 2 and channels[s].sounds(pitch, number, 80) {
      pitches.add(pitch)
    } else {
      channels[s].heard.clear()
    }
  }

  for pitch in pitches {
    window = max(block_after(0, 1, pitch), 6)
    if (number + 1) % window != 0 { continue }
    var found = List<(Int, Int, Int)>(), last_settles = 0
    for s, channel in channels {
      stroke = channel.stroke else continue
      if stroke.note.to != pitch or channel.heard.size < window * block_size { continue }
      (strength, phase) = fundamental(channel.heard.last_items(window * block_size), pitch)
      found.push((strength, s, phase + (1 - channel.sign) * cycle / 4))
      last_settles = max(last_settles, settles(stroke))
    }

    (_, _, reference) = found.max() else continue
    var offsets: unison.Offsets = [0; string_count]
    for (_, s, phase) in found { offsets[s] = (phase - reference + 64).floor_mod(cycle) - 64 }
    degrees = if number < last_settles + 300 { 120 } else { 135 }
    if offsets.all(one => offsets.all(other => 360 * (one - other) <= degrees * cycle)) { continue }
    for s, offset in unison.closest(offsets) {
      if offset != offsets[s] { channels[s].sign = -channels[s].sign }
    }
  }
}
