// Machines and tunes that several modules' tests share.
import random
import ./machine { Machine, Mechanism }
import ./pitch
import ./score { Score }
import ./track { Stroke, Track }

pub const standard_text: Str = embed "../examples/standard.machine"

pub fn standard() -> Machine { machine.parse(standard_text) }

// The standard violin, with the same change to each line of its file.
pub fn standard_but(was: Str, now: Str) -> Machine {
  machine.parse(standard_text.replace(was, now))
}

pub fn pick<T: Copy>(edit rng: random.Rng, items: [T]) -> T { items[rng.below(items.size)] }

// The strings' ranges overlap a lot, and the speeds are near what `random_score` needs.
pub fn random_machine(edit rng: random.Rng) -> Machine {
  [a, b, c, d] = [55, 57, 60, 62].map(open => Mechanism {
    open,
    highest: open + pick(edit rng, [0, 7, 12, 24, 24]),
    length: 328,
    finger_speed: pick(edit rng, [40, 150, 400, 2000]),
    wheel_speed: pick(edit rng, [320, 600, 600]),
    wheel_acceleration: pick(edit rng, [300, 4000]),
    drop_time: pick(edit rng, [1000, 50_000, 100_000]),
  }) else panic("there are four")

  Machine { strings: [a, b, c, d] }
}

// Has rests, slides, several voices, and now and then a note that's out of range.
pub fn random_score(edit rng: random.Rng, note_count: Size, tempo: Int = 120) -> Score {
  var text = "tempo {tempo} ", last = 60
  for _ in 0..note_count {
    text.add(pick(edit rng, [
      "", "", "", "", "", "", "r/8", "p", "ff", "mf", "hold 100", "hold 50",
    ]))
    if rng.below(note_count) == 0 { text.add(" voice") }
    if rng.below(5) == 0 { text.add(" {pitch.name(last)}~") } else { text.add(" ") }
    last = if rng.below(12) == 0 { pick(edit rng, [40, 53, 90]) } else { 55 + rng.below(16) }
    text.add("{pitch.name(last)}/{pick(edit rng, [1, 4, 8, 8, 16, 16])} ")
  }

  score.parse(text)
}

// The text of a voice that moves by steps and small leaps, in notes of one length.
pub fn wander(edit rng: random.Rng, note_count: Size, length: Str) -> Text {
  var text = "", last = 74
  for _ in 0..note_count {
    last = (last + rng.below(11) - 5).clamp(55, 93)
    text.add("{pitch.name(last)}{length} ")
  }

  text
}

pub fn strokes_of(played: Track) -> List<Stroke> {
  List.filled_by(played.size(), at => played.stroke(at))
}
