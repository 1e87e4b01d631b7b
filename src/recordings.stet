// Keeps the sound of the notes that a string plays often, so that it's only worked out once.
//
// A note that isn't a slide always begins with its string at rest, as a recording does. So playing
// one in its place changes no sample.
import parallel
import ./machine { Mechanism }
import ./score { Loudness }
import ./track { Stroke, Track }
import ./waveguide {
  Period, RimSpeed, Row, Waveguide, Waves, block_at, block_rows, block_size, row_samples,
}

// A recording can be left only at a mark, and these are this many blocks apart.
pub const mark_blocks = 32

// These choose what's worth its memory. Short strings are the slowest to work out.
const longest_period = 176 << 16
const least_uses = 8
const most_marks = 64
const most_marks_on_a_string = 4096

// A string that's bowed from rest, with its finger still.
pub type Recording {
  pub readonly period: Period,
  pub readonly rim_speed: RimSpeed,
  pub readonly motion: List<Row> = [],
  pub readonly marks: List<Waves> = [],
}

// One string's recordings, for each pitch and loudness. Most are empty.
pub type Recordings { pub readonly string: Mechanism, margin: Int, all: List<Recording> }
  claim every number, recording in @all {
    is_numbered(@string, number, recording.period, recording.rim_speed)
  }

spec fn is_numbered(string: Mechanism, number: Int, period: Int, rim_speed: Int) -> Bool {
  pitch = string.open + number / Loudness.all.size
  pitch <= string.highest
    and period == waveguide.exact_period(string, string.place_of(pitch))
    and rim_speed == Loudness.all[number % Loudness.all.size].rim_speed
}

pub fn Recordings.of(played: Track) -> Recordings {
  claim result.string == played.string

  string = played.string

  // After a recording, the string has to make all the waves that a move to the nut could bring
  // back.
  margin = (waveguide.period_of(string, 0) >> 16) / (2 * block_size) + 2
  var made = Recordings { string, margin, all: [] }

  // For each sound, how many notes are long enough to reach each mark, and no further.
  var uses =
    List.filled((string.highest - string.open + 1) * Loudness.all.size, [u32(0); most_marks + 1])
  for at in 0..played.size() {
    stroke = played.stroke(at)
    if not stroke.note.is_slide() { uses[made.number_of(stroke)][made.last_mark(stroke)] += 1 }
  }

  var wanted = List<(Period, Loudness, Int)>(), room = most_marks_on_a_string
  for number, counts in uses {
    invariant wanted.size == number
    invariant every earlier, sound in wanted {
      is_numbered(string, earlier, sound.0, sound.1.rim_speed)
    }

    period = waveguide.period_of(string, string.place_of(string.open + number / Loudness.all.size))
    last = if period <= longest_period { min(last_busy_mark(counts), room) } else { 0 }
    room -= last
    wanted.push((period, Loudness.all[number % Loudness.all.size], last))
  }

  made.all = parallel.map(wanted, ((period, loudness, last)) => record(period, loudness, last))
  made
}

fn last_busy_mark(counts: [u32; most_marks + 1]) -> Int {
  var total = 0
  for mark in reverse 0..=most_marks {
    total += counts[mark]
    if total >= least_uses { return mark }
  }

  0
}

fn record(period: Period, loudness: Loudness, last_mark: Int) -> Recording {
  claim result.period == period and result.rim_speed == loudness.rim_speed
  claim before Waveguide.hold(_, held, contact, _) {
    held == period and contact is :bowed(rim_speed) and rim_speed == loudness.rim_speed
  }

  if last_mark == 0 { return Recording { period, rim_speed: loudness.rim_speed } }
  var guide = Waveguide.at_rest(), marks: List<Waves> = [guide.waves(period)]
  var motion = List<Row>.filled(last_mark * mark_blocks * block_rows, [0; row_samples])
  for mark in 0..last_mark {
    guide.hold(
      period,
      :bowed(loudness.rim_speed),
      edit motion.chunk(mark, mark_blocks * block_rows),
    )
    marks.push(guide.waves(period))
  }

  Recording { period, rim_speed: loudness.rim_speed, motion, marks }
}

fn Recordings.number_of(self, stroke: Stroke) -> Int {
  (stroke.note.to - @string.open) * Loudness.all.size + Int(stroke.note.loudness)
}

fn Recordings.last_mark(self, stroke: Stroke) -> Int {
  usable = block_at(stroke.lifts) - block_at(stroke.note.start) - @margin
  (usable / mark_blocks).clamp(0, most_marks)
}

// Returns a stroke's recording, and the last of its marks that the stroke may use.
pub fn Recordings.for_stroke(self, stroke: Stroke) -> (read Recording, Int) {
  claim if @string.reaches(stroke.note.to) {
    result.0.period == waveguide.exact_period(@string, @string.place_of(stroke.note.to))
      and result.0.rim_speed == stroke.note.loudness.rim_speed
  }

  recording = @all[@number_of(stroke)]
  if stroke.note.is_slide() { return (recording, 0) }
  (recording, min(@last_mark(stroke), recording.marks.size - 1))
}
