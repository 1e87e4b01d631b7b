// Reads a score, whose notation README.md describes, into notes with times.
must only panic explicitly

import ./pitch { Pitch }
import ./words { Line, Mistake }

// A time from the start of the tune, or a length of time, in microseconds.
pub type Micros = Int where 0 <= it <= 1 << 60

// A louder note needs a faster bow. The speeds are those of the wheel's rim, in mm/s.
pub table Loudness | rim_speed: u16 {
  pp               | 100
  p                | 160
  mp               | 240
  mf               | 320
  f                | 440
  ff               | 600
}

pub data Note {
  from: Pitch,
  to: Pitch,  // This differs from `from` only if a slide is written.
  loudness: Loudness,
  start: Micros,
  release: Micros,  // the earliest that the bow may lift
  end: Micros,
  gap: u32 = 0,  // the microseconds at its end that are meant to be silent
  bar: Int,
  line: Int,
} where start < release <= end - gap and end - start <= 2 * (release - start)

// When the bow is meant to lift, unless it stays down into a slide.
pub fn Note.gap_start(self) -> Micros { @end - @gap }

pub fn Note.is_slide(self) -> Bool { @from != @to }

pub fn Note.name(self) -> Text {
  if @is_slide() { "{pitch.name(@from)}~{pitch.name(@to)}" } else { pitch.name(@to) }
}

pub data Score {
  notes: List<Note>,  // in the order of their starts
  end: Micros,        // when the last note or rest ends
}

// Lengths are counted in ticks, so that triplets in one voice never drift from another's beats.
const ticks_per_whole = 512 * 9 * 5 * 7

// At a tempo of 1, a whole note takes 240 seconds, so a tick takes this fraction of microseconds.
const tick_numerator = 31_250
const tick_denominator = 21

expect ticks_per_whole * tick_numerator == 240_000_000 * tick_denominator

// At the slowest tempo and pace, the times of a voice that's much longer wouldn't fit in an Int.
const max_wholes = 100_000_000

type Ticks = Int where 0 <= it <= max_wholes * ticks_per_whole
type Tempo = Int where 1 <= it <= 1000  // quarter notes a minute
type Hold = Int where 50 <= it <= 100   // percent of a note's length

const default_tempo = 120

pub const slowest_pace = 10
pub const fastest_pace = 400
pub const normal_pace = 100

// Every tempo is taken at this percentage.
pub type Pace = Int where slowest_pace <= it <= fastest_pace

// The silence that's asked for at the end of each note, in milliseconds.
pub type Gap = Int where 0 <= it <= 1000

// Where a voice has got to, and the marks that are in force there.
data Voice {
  tick: Ticks = 0,
  bar: Int = 1,
  bar_start: Ticks = 0,
  length: Ticks = ticks_per_whole / 4,
  loudness: Loudness = :mf,
  hold: Hold = 60,
}

// A note whose times aren't known yet, since a later voice may still change the tempo.
data Written {
  tick: Ticks,
  end_tick: Ticks,
  bar: Int,
  line: Int,
  from: Pitch,
  to: Pitch,
  loudness: Loudness,
  hold: Hold,
}

type Reader {
  voice: Voice = Voice {},
  written: List<Written> = [],
  tempos: Map<Ticks, Tempo> = Map(),
  last_tick: Ticks = 0,
}

// A score that has been read, and can be timed at any pace.
pub type Sheet { written: List<Written>, tempos: Map<Ticks, Tempo>, last_tick: Ticks }

pub fn parse(text: Str, pace: Pace = normal_pace, gap: Gap = 0) -> Score {
  read_sheet(text).at(pace, gap)
}

pub fn read_sheet(text: Str) -> Sheet {
  var reader = Reader {}, lines = words.lines(text)
  for at in 0..lines.size {
    while lines[at].next() is some(word) { reader.read_word(word, edit lines[at..]) }
  }

  // A later tick never has an earlier time, so this is also the order of the notes' times.
  reader.written.sort_by_int(written => written.tick)
  Reader { written, tempos, last_tick, .. } = take reader
  Sheet { written, tempos, last_tick }
}

pub fn Sheet.at(self, pace: Pace, gap: Gap = 0) -> Score {
  // Each note gets the whole gap, or else all that its hold leaves.
  claim every note in result.notes { note.gap == min(1000 * gap, note.end - note.release) }

  clock = tempo_map(@tempos, pace)
  Score {
    notes: @written.map(written => timed(written, clock, gap)),
    end: time_at(@last_tick, clock),
  }
}

// `lines` begins with the word's own.
fn Reader.read_word(edit self, word: Str, edit lines: [Line]) {
  require lines.size > 0

  if Loudness.from_name(word) is some(loudness) {
    @voice.loudness = loudness
    return
  }

  match word {
    "voice" => @voice = Voice {}
    "hold" => @voice.hold = words.number_for(edit lines, word, 50, 100)
    "tempo" => {
      tempo = words.number_for(edit lines, word, 1, 1000)
      if @tempos.get_or_insert(@voice.tick, tempo) != tempo {
        fail lines[0].mistake("a different tempo is already set for this beat")
      }
    }
    "|" => if @voice.tick > @voice.bar_start {
      @voice.bar += 1
      @voice.bar_start = @voice.tick
    }
    else => @read_chord(word, lines[0])
  }
}

// Reads a rest, a note or a chord, with its length if it has one.
fn Reader.read_chord(edit self, word: Str, line: Line) {
  (sounds, written_length) = word.cut('/')
  if written_length is some(length) {
    @voice.length = parse_length(length)
      else fail line.mistake("'/{length}' isn't a length, such as /4, /8. or /2+8")
  }

  end_tick = Ticks.of(@voice.tick + @voice.length)
    else fail line.mistake("a voice can't be longer than {max_wholes.with_commas()} whole notes")

  if sounds != "r" {
    for sound in sounds.split('+') {
      (first, slid_to) = sound.cut('~')
      from = line.pitch(first)
      to = line.pitch(slid_to else first)
      Voice { tick, bar, loudness, hold, .. } = @voice
      @written.push(Written { tick, end_tick, bar, line: line.number, from, to, loudness, hold })
    }
  }

  @voice.tick = end_tick
  @last_tick = max(@last_tick, @voice.tick)
}

// Returns the ticks in fractions of a whole note that may be dotted and tied, such as "2+8.".
fn parse_length(text: Str) -> Ticks? {
  var total: Ticks = 0
  for tied in text.split('+') {
    digits = tied.trim_suffix(".").trim_suffix(".")
    divisor = try digits.parse_digits(10)
    if not (1 <= divisor <= 128) or (ticks_per_whole / 4) % divisor != 0 { return none }
    plain = ticks_per_whole / divisor
    total = try Ticks.of(total + 2 * plain - (plain >> (tied.size - digits.size)))
  }

  total
}

// A tempo times a pace, which is in hundredths of a quarter note a minute.
type PacedTempo = Int where slowest_pace <= it <= 1000 * fastest_pace

// The part of the tune from one tempo mark to the next.
data Stretch { tick: Ticks, time: Micros, tempo: PacedTempo } where time <= tick * longest_tick

// In microseconds, rounded up.
const longest_tick = (100 * tick_numerator).ceil_div(slowest_pace * tick_denominator)

fn tempo_map(tempos: Map<Ticks, Tempo>, pace: Pace) -> List<Stretch> {
  var last = Stretch { tick: 0, time: 0, tempo: default_tempo * pace }
  var stretches: List<Stretch> = [last]
  for tick in tempos.keys().sorted() {
    // A tick can be less than a microsecond. If a stretch could take no time, so could a note.
    time = max(time_at(tick, stretches), if tick > last.tick { last.time + 1 } else { 0 })
    last = Stretch { tick, time, tempo: tempos[tick] * pace }
    stretches.push(last)
  }

  stretches
}

fn time_at(tick: Ticks, stretches: [Stretch]) -> Micros {
  claim result <= tick * longest_tick

  stretch = stretches.get(stretches.partition_point(each => each.tick <= tick) - 1)
    else panic("the first stretch begins with the tune")
  stretch.time + duration(tick - stretch.tick, stretch.tempo)
}

fn duration(ticks: Ticks, tempo: PacedTempo) -> Micros {
  // It's the exact time, rounded down once.
  claim result == ticks * 60_000_000 * 4 * 100 / (ticks_per_whole * tempo)
  claim result <= ticks * longest_tick

  // A hundred times the numerator may not fit in an Int, and an i128 is slower.
  (numerator, denominator) = (ticks * tick_numerator, tick_denominator * tempo)
  numerator / denominator * 100 + numerator % denominator * 100 / denominator
}

pub proof fn a_gap_changes_nothing_else(sheet: Sheet, pace: Pace, gap: Gap) {
  claim if sheet.at(pace) returns plain and sheet.at(pace, gap) returns parted {
    parted.end == plain.end
      and parted.notes.size == plain.notes.size
      and every index, note in parted.notes { plain.notes[index] == Note { ..note, gap: 0 } }
  }
}

fn timed(written: Written, stretches: [Stretch], wanted: Gap) -> Note {
  // The bow may lift once the note has had its hold, and no sooner.
  claim (result.release - result.start - 1) * 100
    < (result.end - result.start) * written.hold
    <= (result.release - result.start) * 100

  // It gets the whole gap, or else all that its hold leaves.
  claim result.gap <= 1000 * wanted
  claim result.gap == 1000 * wanted or result.end - result.gap == result.release

  Written { tick, end_tick, bar, line, from, to, loudness, hold } = written
  start = time_at(tick, stretches)
  end = time_at(end_tick, stretches)
  if end <= start { panic("a note spans a stretch, or hundreds of ticks of one") }

  // The whole length times the hold may not fit in an Int.
  length = end - start
  release = start + length / 100 * hold + (length % 100 * hold).ceil_div(100)
  gap = u32(min(1000 * wanted, end - release))
  Note { from, to, loudness, start, release, end, gap, bar, line }
}
