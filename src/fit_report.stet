// The lines that a fit prints, and whether it went well.
import system
import ./figure { Answer, Tune }
import ./fit { Turn }
import ./octave
import ./report
import ./score { Note }

// Whether every tune got every figure, with no note moved.
pub fn is_success(tunes: [Tune], turns: [Turn]) -> Bool {
  turns.all(turn => turn.fitted() == tunes.size) and not tunes.any(tune => tune.is_moved())
}

// `names` has each tune's, as it was typed.
pub fn write<E>(names: [Text], tunes: [Tune], turns: [Turn], add: fn([u8]) fails E) {
  for number, turn in turns {
    setting = turn.dial.setting
    for at, tune in tunes {
      answer = turn.answers[at] else continue
      written =
        tune.sheet.at(if setting is :pace { score.normal_pace } else { turn.dial.base.pace }).notes
      add(system.raw_name_bytes(names[at]))
      add(": {words_for(answer, setting.name, written)}\n")
      if number == 0 { add(moves(tune, written)) }
    }

    if tunes.size > 1 { add(total(turn)) }
  }
}

fn words_for(answer: Answer, setting: Str, written: [Note]) -> Text {
  match answer {
    :figure(value, none) => "{setting} {value}"
    :figure(value, some(index)) => "{setting} {value}, set by {mention(written[index])}"
    :stopped(index) => "no {setting} will do, stopped by {mention(written[index])}"
    :undecided => "undecided at this --width"
  }
}

fn mention(note: Note) -> Text { "{note.name()} at {report.position(note)}" }

fn moves(tune: Tune, written: [Note]) -> Text {
  var moved = copy written, out = ""
  shifts = octave.move_into_reach(tune.ranges, edit moved)
  for index, octaves in shifts {
    if octaves == 0 { continue }
    report.begin_entry(written[index], edit out)
    out.add("{report.move_words(octaves, moved[index])}\n")
  }

  out
}

fn total(turn: Turn) -> Text {
  count = "{turn.fitted()} of {turn.answers.size} tunes"
  if turn.fitted() == 0 { return "{count}\n" }
  value = turn.figure else return "{count}: no {turn.dial.setting.name} serves them all\n"
  "{count}: {turn.dial.setting.name} {value}\n"
}
