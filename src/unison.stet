// Keeps strings that hold one pitch from canceling it.
//
// Two strings that are half a period apart leave only their even harmonics, an octave up. By
// itself, a string sounds the same upside down, as if its wheel spun the other way. So this
// measures the phases of the strings in a unison, and turns over any that are too far out of step.
// It goes on measuring, since no two strings are so exactly in tune that they stay in step.
import math { tau }
import ./cue { Cue }
import ./machine { string_count }
import ./pitch { Pitch }
import ./player { Part }
import ./track { Track }
import ./waveguide { Row, block_at, block_rows, block_size, row_samples }

// Phases are in these parts of a period.
pub const cycle = 128

// Floats are only used here, while the program is built.
pub const sines: List<i32> = List.filled_by(cycle, phase => {
  i32((1024.0 * (tau * F64(phase) / F64(cycle)).sin()).round().to_int() else panic("it's small"))
})

// Strings whose phases are all within this spread, 135 degrees, sound at least 0.7 as strong as the
// strongest of them. That's so however loud each is, and so also while one dies away.
const widest_spread = 3 * cycle / 8

// A unison has less room for its first 0.15 s, so that a slow drift seldom turns a string mid-note.
const opening_spread = cycle / 3
const opening_blocks = 300

// A new note's phase means little for its first few periods, and a string that has rung on for many
// is too faint to matter.
const settling_periods = 4
const ringing_periods = 80

// A string's gain goes a step toward its other sign in each row, so that it doesn't click.
const full_gain = 8

// Phases are measured in windows, which are long enough for a string to finish turning over.
const least_window_blocks = 2 * full_gain / block_rows + 1

// In 65,536ths of a sample, where a waveguide's periods are in steps, which are half as long.
fn samples_per_period(pitch: Pitch) -> Int { waveguide.period_at(pitch) / 2 }

fn blocks_in(periods: Int, pitch: Pitch) -> Int {
  (periods * samples_per_period(pitch)).ceil_div(block_size << 16)
}

// The last note that a string has begun to prepare. The times are in blocks.
data Tone {
  pitch: Pitch = machine.lowest_pitch,
  lands: Int? = none,  // if it has a new bow
  settles: Int = 0,
  lifts: Int = 0,
  fades: Int = 0,
  dies: Int = 0,
  until: Int = 0,  // when the next is prepared
}

fn Tone.at(played: Track, now: Int) -> Tone {
  cue = Cue.at(played, now)
  stroke = cue.stroke else return Tone { until: cue.until }
  pitch = stroke.note.to
  Tone {
    pitch,
    lands: if stroke.is_new_bow() { block_at(stroke.note.start) } else { none },
    settles: block_at(stroke.slide.ends) + blocks_in(settling_periods, pitch),
    lifts: block_at(stroke.lifts),
    fades: block_at(stroke.lifts) + blocks_in(ringing_periods, pitch),
    dies: block_at(stroke.lifts + waveguide.ring_time(played.string)),
    until: cue.until,
  }
}

// A string's fundamental, in the blocks of a window that it has been heard for.
data Measure { blocks: Int = 0, across: Int = 0, up: Int = 0 }

fn Measure.add(edit self, pitch: Pitch, window: Int, motion: [Row]) {
  // Only whole periods count, or the harmonics would leak in.
  period = samples_per_period(pitch)
  count = (((window * block_size) << 16) / period * period) >> 16
  (first, step) = (@blocks * block_size, (cycle << 32) / period)
  for at in 0..min(block_size, count - first) {
    sample = Int(motion[at / row_samples][at % row_samples])
    phase = ((first + at) * step) >> 16
    @across += sample * sines[(phase + cycle / 4) & (cycle - 1)]
    @up += sample * sines[phase & (cycle - 1)]
  }

  @blocks += 1
}

// Returns the strength and the phase.
fn Measure.polar(self) -> (Int, Int) {
  var strength = 0, found = 0
  for phase in 0..cycle {
    along = @across * sines[(phase + cycle / 4) % cycle] + @up * sines[phase]
    if along > strength { (strength, found) = (along, phase) }
  }

  (strength, found)
}

// One string's way into the mix.
data Channel { is_turned: Bool = false, gain: Int = full_gain, measure: Measure = Measure {} }

// Which way up each string is mixed, and all that it will depend on.
pub data Blend {
  tones: [Tone; string_count] = [Tone {}; string_count],
  channels: [Channel; string_count] = [Channel {}; string_count],
}

// Turns over the strings' motion where that's needed, in the blocks from `first` until `end`.
pub fn Blend.apply<rows>(
  edit self,
  parts: [Part],
  first: Int,
  end: Int,
  edit motions: [[Row; rows]; string_count],
) {
  var now = first
  while now < end {
    var until = end
    for s, edit tone in @tones {
      if now >= tone.until { tone = Tone.at(parts[s].track, now) }
      until = min(until, tone.until)
    }

    while now < until and not @is_idle(now) {
      for s in 0..string_count {
        @follow(s, now, edit motions[s].chunk(now - first, block_rows))
      }

      for s in 0..string_count { @keep_in_step(s, now) }
      now += 1
    }

    now = until
  }
}

// Whether there's nothing to do until a string prepares another note.
fn Blend.is_idle(self, now: Int) -> Bool {
  for s, tone in @tones {
    if @channels[s] != Channel {} { return false }
    for other in @tones[..s] {
      if other.pitch == tone.pitch and now < min(other.lifts, tone.lifts) { return false }
    }
  }

  true
}

// Whether a string sounds a pitch that two or more are bowing.
fn Blend.is_in_unison(self, s: Size, now: Int) -> Bool {
  Tone { pitch, settles, fades, .. } = @tones[s]
  settles <= now < fades
    and @tones.count(tone => tone.pitch == pitch and tone.settles <= now < tone.lifts) >= 2
}

fn window_for(pitch: Pitch) -> Int { max(blocks_in(1, pitch), least_window_blocks) }

// Measures a block of one string's motion, and then gives it the string's gain.
fn Blend.follow(edit self, s: Size, now: Int, edit motion: [Row]) {
  (tone, is_heard) = (@tones[s], @is_in_unison(s, now))
  edit channel = @channels[s]
  if now == tone.lands or now >= tone.dies { channel = Channel {} }
  window = window_for(tone.pitch)
  if is_heard and channel.measure.blocks == now % window {
    channel.measure.add(tone.pitch, window, motion)
  } else {
    channel.measure = Measure {}
  }

  if channel.gain == full_gain and not channel.is_turned { return }
  for edit row in motion {
    channel.gain += ((if channel.is_turned { -full_gain } else { full_gain }) - channel.gain).sign()
    for edit sample in row { sample = i32(sample * channel.gain / full_gain) }
  }
}

// If a string has been measured for a whole window, this acts on it and the rest of its unison.
fn Blend.keep_in_step(edit self, first: Size, now: Int) {
  pitch = @tones[first].pitch
  if @channels[first].measure.blocks < window_for(pitch) { return }
  for s, is_to_turn in strings_to_turn(@take_readings(pitch), now) {
    if is_to_turn { @channels[s].is_turned = not @channels[s].is_turned }
  }
}

// A string's fundamental as it's mixed, and the block at which its note settled.
data Reading { strength: Int, phase: Int, settles: Int }

// A string that isn't in the unison has none.
type Readings = [Reading?; string_count]

// Reads each string on a pitch that has been measured for a whole window, and starts its next.
fn Blend.take_readings(edit self, pitch: Pitch) -> Readings {
  window = window_for(pitch)
  var readings: Readings = [none; string_count]
  for s, edit channel in @channels {
    if @tones[s].pitch != pitch or channel.measure.blocks < window { continue }
    (strength, own_phase) = replace(edit channel.measure, Measure {}).polar()
    phase = own_phase + if channel.is_turned { cycle / 2 } else { 0 }
    readings[s] = Reading { strength, phase, settles: @tones[s].settles }
  }

  readings
}

// None is turned while the unison is within the spread that it's allowed.
fn strings_to_turn(readings: Readings, now: Int) -> [Bool; string_count] {
  var turns = [false; string_count]
  offsets = offsets_from_strongest(readings)
  if spread(offsets) <= allowed_spread(readings, now) { return turns }
  for s, offset in closest(offsets) { turns[s] = offset != offsets[s] }
  turns
}

fn allowed_spread(readings: Readings, now: Int) -> Int {
  is_opening =
    readings.any(found => found is some(reading) and now < reading.settles + opening_blocks)
  if is_opening { opening_spread } else { widest_spread }
}

// The strongest is never turned, so the pitch doesn't dip while the others are.
fn offsets_from_strongest(readings: Readings) -> Offsets {
  var strongest = 0, reference = 0
  for found in readings {
    reading = found else continue
    if reading.strength >= strongest { (strongest, reference) = (reading.strength, reading.phase) }
  }

  var offsets: Offsets = [0; string_count]
  for s, found in readings {
    if found is some(reading) { offsets[s] = wrapped(reading.phase - reference) }
  }

  offsets
}

// How far a string's phase is from the strongest's, or 0 if it isn't in the unison.
pub type Offset = Int where -cycle / 2 <= it < cycle / 2
pub type Offsets = [Offset; string_count]

fn wrapped(phase: Int) -> Offset { (phase + cycle / 2).floor_mod(cycle) - cycle / 2 }

fn spread(offsets: Offsets) -> Int {
  [a, b, c, d] = offsets
  max(max(a, b), max(c, d)) - min(min(a, b), min(c, d))
}

// Returns the offsets after turning over whichever strings leave the least spread.
pub fn closest(offsets: Offsets) -> Offsets {
  // Whatever the phases, that brings each string close enough to every other.
  claim every one in result {
    every other in result { one - other <= widest_spread }
  }

  // Each is as it was, or half a cycle from that, and the strongest is as it was.
  claim every s in 0..string_count {
    result[s] == offsets[s] or (offsets[s] != 0 and (result[s] - offsets[s]).abs() == cycle / 2)
  }

  [a, b, c, d] = offsets
  choices = [offsets, after(a, offsets), after(b, offsets), after(c, offsets), after(d, offsets)]
  prove spread(choices[1]) <= widest_spread
    or spread(choices[2]) <= widest_spread
    or spread(choices[3]) <= widest_spread
    or spread(choices[4]) <= widest_spread
  choices.min_by(choice => spread(choice)) else panic("there are five")
}

// Turns the strings into the half cycle that has the strongest in it, and starts at `edge` or at
// its opposite.
fn after(edge: Offset, offsets: Offsets) -> Offsets {
  start = if edge > 0 { edge - cycle / 2 } else if edge == -cycle / 2 { 0 } else { edge }
  [a, b, c, d] = offsets
  [turned_after(start, a), turned_after(start, b), turned_after(start, c), turned_after(start, d)]
}

fn turned_after(start: Offset, offset: Offset) -> Offset {
  if offset < start { return offset + cycle / 2 }
  if offset - start >= cycle / 2 { offset - cycle / 2 } else { offset }
}
