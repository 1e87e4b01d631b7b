// Machines and tunes that several modules' tests share. The random ones come in two pairs:
// - `crowded_machine` and `crowded_score`, for notes that compete for strings, and are often moved
//   or left out.
// - `any_machine` and `score_in_range`, for any tuning and length, and tunes that can often be
//   played.
import random
import ./machine { Machine, Mechanism }
import ./pitch
import ./plan { Plan }
import ./score { Gap, Micros, Note, Sheet }
import ./search { Width }
import ./track { Stroke, Track }

pub const standard_text: Str = embed "../examples/standard.machine"

pub fn standard() -> Machine { machine.parse(standard_text) }

// The standard violin's file, with the same change to each line.
pub fn standard_text_but(was: Str, now: Str) -> Text { standard_text.replace(was, now) }

pub fn standard_but(was: Str, now: Str) -> Machine { machine.parse(standard_text_but(was, now)) }

pub fn plan_for(text: Str, violin: Machine = standard(), width: Width = 100, gap: Gap = 0) -> Plan {
  plan.make(violin, score.read_sheet(text), width, gap: gap)
}

pub fn pick<T: Copy>(edit rng: random.Rng, items: [T]) -> T { items[rng.below(items.size)] }

// The strings' ranges overlap a lot, and the speeds are near what `crowded_score` needs.
pub fn crowded_machine(edit rng: random.Rng) -> Machine {
  [a, b, c, d] = [55, 57, 60, 62].map(open => Mechanism {
    open,
    highest: open + pick(edit rng, [0, 7, 12, 24, 24]),
    length: 328,
    finger_speed: pick(edit rng, [40, 150, 400, 2000]),
    wheel_speed: pick(edit rng, [320, 600, 600]),
    wheel_acceleration: pick(edit rng, [300, 4000]),
    drop_time: pick(edit rng, [1000, 50_000, 100_000]),
  }) else panic("there are four")

  Machine { strings: [a, b, c, d] }
}

// A score, and its times with a gap.
pub data Sample { sheet: Sheet, gap: Gap, notes: List<Note>, end: Micros }

pub fn Sample.plan(self, violin: Machine, width: Width = 100) -> Plan {
  plan.make(violin, @sheet, width, gap: @gap)
}

// Half of the gaps are 0, and some are more than a note's hold leaves.
fn with_random_gap(edit rng: random.Rng, text: Str) -> Sample {
  gap = pick(edit rng, [0, 0, 0, 0, 1, 50, rng.below(200), rng.below(1001)])
  timed = score.parse(text, gap: gap)
  Sample { sheet: score.read_sheet(text), gap, notes: timed.notes, end: timed.end }
}

// Has rests, slides, several voices, and now and then a note that's out of range.
pub fn crowded_score(edit rng: random.Rng, note_count: Size, tempo: Int = 120) -> Sample {
  var text = "tempo {tempo} ", last = 60
  for _ in 0..note_count {
    text.add(pick(edit rng, [
      "", "", "", "", "", "", "r/8", "p", "ff", "mf", "hold 100", "hold 50",
    ]))
    if rng.below(note_count) == 0 { text.add(" voice") }
    if rng.below(5) == 0 { text.add(" {pitch.name(last)}~") } else { text.add(" ") }
    last = if rng.below(12) == 0 { pick(edit rng, [40, 53, 90]) } else { 55 + rng.below(16) }
    text.add("{pitch.name(last)}/{pick(edit rng, [1, 4, 8, 8, 16, 16])} ")
  }

  with_random_gap(edit rng, text)
}

// The strings are of any length and in any order, and their ranges may overlap or not meet.
pub fn any_machine(edit rng: random.Rng) -> Machine {
  lowest = machine.lowest_pitch + rng.below(50)
  spread = pick(edit rng, [1, 6, 12, 23])
  var strings = standard().strings
  for edit string in strings {
    open = lowest + rng.below(spread)
    length = pick(edit rng, [50, 2000, 50 + rng.below(1951), 50 + rng.below(1951)])
    string = Mechanism {
      open,
      highest: min(open + pick(edit rng, [0, 5, 12, 19, 24, 72]), machine.highest_pitch),
      length,
      finger_speed: length * pick(edit rng, [2, 5, 10, 30, 500]) / 10 + rng.below(9),
      wheel_speed: pick(edit rng, [319, 320, 600, 600, 5000]),
      wheel_acceleration: pick(edit rng, [300, 1000, 4000, 1_000_000]) - rng.below(9),
      drop_time: 1000 * pick(edit rng, [1, 10, 50, 100, 1 + rng.below(300)]),
    }
  }

  Machine { strings }
}

pub fn pitch_on(edit rng: random.Rng, string: Mechanism) -> Int {
  string.open + rng.below(string.highest - string.open + 1)
}

pub fn score_in_range(edit rng: random.Rng, violin: Machine, note_count: Size) -> Sample {
  text = score_text_in_range(edit rng, violin, note_count)
  with_random_gap(edit rng, text)
}

// Up to three voices that go on together, on pitches that the violin has.
pub fn score_text_in_range(edit rng: random.Rng, violin: Machine, note_count: Size) -> Text {
  var voices = List<Text>.filled(1 + rng.below(3), ""), last = List.filled(voices.size, 60)
  for number in 0..note_count {
    voice = number % voices.size
    edit text = voices[voice]
    text.add(pick(edit rng, [
      "", "", "", "", "", "", "", "r/8", "r/2", "pp", "mf", "mf", "ff", "hold 100", "hold 50",
    ]))
    text.add(if rng.below(6) == 0 { " {pitch.name(last[voice])}~" } else { " " })
    last[voice] = pitch_on(edit rng, pick(edit rng, violin.strings))
    text.add("{pitch.name(last[voice])}/{pick(edit rng, [1, 2, 4, 4, 4, 8, 8, 12, 16])} ")
  }

  "tempo {40 + rng.below(160)} {voices.join(" voice ")}"
}

// The text of a voice that moves by steps and small leaps, in notes of one length.
pub fn wander(edit rng: random.Rng, note_count: Size, length: Str) -> Text {
  var text = "", last = 74
  for _ in 0..note_count {
    last = (last + rng.below(11) - 5).clamp(55, 93)
    text.add("{pitch.name(last)}{length} ")
  }

  text
}

pub fn strokes_of(played: Track) -> List<Stroke> {
  List.filled_by(played.size(), at => played.stroke(at))
}

// On the standard violin, the D4 has to take the string on which it blocks the most.
pub const needs_width: Str = "hold 100 D4/1 voice r/4 G3/8 A5"

// At a width of 1, the E5 defeats the search for the best plan, and the D4 defeats every fit.
pub const undecided_at_1: Str = "hold 100 E5/1 r D4 voice r/4 E7 r/2 r/1 r/4 G3/8 A5"

// Asks the search for the best plan, which has nothing in common with a fit's but a string's rules.
pub fn is_played(violin: Machine, notes: [Note]) -> Bool {
  not search.assign(violin, notes, 1_000_000).strings.has(none)
}

pub const round: Str = embed "../examples/round.score"

pub const ode: Str = "F#4/4 F#4 G4 A4 | A4 G4 F#4 E4 |\nD4 D4 E4 F#4 | F#4/4. E4/8 E4/2 |\n"

pub const leaps: Str = "tempo 132\nG3/16 C4 A3 C4 B3 G3 C#4 A3 | D4/2\n"

// The slide starts a tick after the G3 ends. Only at some high paces is that the same microsecond,
// so that the two are joined.
pub const joined_by_rounding: Str =
  "tempo 1000 hold 100 G3/128+126+120 voice r/96+128.. G3~G#3/1+1+1+1"

// With slow wheels, the cheapest plans for the opening of each of these set every wheel going at
// `f`, and leave none for the softer bars.
pub const twinkle: Str = """
  f A4/4 A4 E5 E5 | F#5 F#5 E5/2 | D5/4 D5 C#5 C#5 | B4 B4 A4/2 |
  mf E5/4 E5 D5 D5 | C#5 C#5 B4/2 | p E5/4 E5 D5 D5 | C#5 C#5 B4/2 |
  f A4/4 A4 E5 E5 | F#5 F#5 E5/2 | D5/4 D5 C#5 C#5 | B4 B4 A4/2 |

  """

pub const study: Str = """
  f E5/8 F#5 G5 F#5 E5 G5 F#5 E5 | G5 F#5 E5 F#5 G5 E5 F#5 G5 |
  E5 G5 F#5 E5 F#5 G5 E5 F#5 | G5/4 F#5 E5/2 |
  mf A4/4 B4 C5 D5 | C5 B4 A4/2 |
  mp D4/4 E4 F#4 G4 | F#4 E4 D4/2 |
  p G3/4 A3 B3 C4 | B3 A3 G3/2 |

  """

// One voice that keeps to a loudness and a few pitches for a while, so that slow parts can play it.
pub fn phrases(edit rng: random.Rng, note_count: Size) -> Text {
  var text = "", lowest = 0, spread = 1
  for number in 0..note_count {
    if number == 0 or rng.below(6) == 0 {
      text.add(pick(edit rng, ["p ", "mp ", "mf ", "f "]))
      (lowest, spread) = (53 + rng.below(26), pick(edit rng, [1, 3, 5]))
    }

    text.add("{pitch.name(lowest + rng.below(spread))}/{pick(edit rng, [2, 4, 4, 8])} ")
  }

  text
}
