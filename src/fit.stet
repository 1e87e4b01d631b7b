// Fits a machine to several tunes, one setting after another.
import parallel
import ./figure { Answer, Dial, Setting, Trial, Tune }
import ./playable { is_playable }
import ./search { StringIndex, Width }

// With no `string`, all four take each setting.
pub data Request { settings: List<Setting>, string: StringIndex?, width: Width }

pub data Turn {
  dial: Dial,
  answers: List<Answer?>,  // for each tune, or none if it has dropped out
  figure: Int?,            // for all the tunes that have one
}

pub fn Turn.figure_of(self, tune: Size) -> Int? {
  if @answers[tune] is some(:figure(value, _)) { value } else { none }
}

// How many of the tunes have a figure.
pub fn Turn.fitted(self) -> Size { @answers.count(answer => answer is some(:figure(_, _))) }

pub fn in_turns(given: Trial, tunes: [Tune], request: Request) -> List<Turn> {
  // A violin that's built to a turn's figure plays each tune that got one.
  claim every turn in result {
    every at, tune in tunes {
      if turn.dial.setting is not :pace and turn.answers[at] is some(:figure(_, _)) {
        turn.figure is some(value)
          and is_playable(turn.dial.at(value).violin, tune.notes_at(turn.dial.base.pace))
      }
    }
  }

  // That's the violin that the next turn starts from, so the last has every figure.
  claim every at in 1..result.size {
    result[at - 1].figure is some(value) and result[at].dial.base == result[at - 1].dial.at(value)
  }

  Request { settings, string, width } = request
  var base = given, turns = List<Turn>()
  for setting in settings {
    base = Dial { base, setting, string }.at(setting.most_generous)
  }

  for setting in settings {
    is_left = List.filled_by(tunes.size, at => turns.all(turn => turn.figure_of(at) is not none))
    turn = take_turn(Dial { base, setting, string }, tunes, is_left, width)
    turns.push(turn)
    base = turn.dial.at(turn.figure else break)
  }

  turns
}

fn take_turn(dial: Dial, tunes: [Tune], is_left: [Bool], width: Width) -> Turn {
  claim result.dial == dial and result.answers.size == tunes.size
  claim every at, tune in tunes {
    if dial.setting is not :pace and result.answers[at] is some(:figure(_, _)) {
      result.figure is some(value)
        and is_playable(dial.at(value).violin, tune.notes_at(dial.base.pace))
    }
  }

  answers: List<Answer?> = parallel.filled_by(tunes.size, at => {
    if is_left[at] { figure.find(tunes[at], dial, width) } else { none }
  })

  var turn = Turn { dial, answers, figure: hardest(dial.setting, answers) }
  prove every at, tune in tunes {
    if dial.setting is not :pace and turn.answers[at] is some(:figure(_, _)) {
      turn.figure is some(value)
        and is_playable(dial.at(value).violin, tune.notes_at(dial.base.pace))
    }
  } by {
    figure.a_more_generous_value_plays_as_much(
      dial,
      tune.notes_at(dial.base.pace),
      turn.figure else 0,
      turn.figure_of(at) else 0,
    )
  }

  if dial.setting is :pace { turn.figure = pace_for_all(turn, tunes, width) }
  turn
}

fn hardest(setting: Setting, answers: [Answer?]) -> Int? {
  claim if result is some(value) {
    any answer in answers { answer is some(:figure(own, _)) and own == value }
  }

  claim every answer in answers {
    if answer is some(:figure(own, _)) {
      result is some(value) and if setting is :drop | :pace { value <= own } else { value >= own }
    }
  }

  var found: Int? = none
  for answer in answers {
    some(:figure(value, _)) = answer else continue
    if found is some(other) and other * setting.step <= value * setting.step { continue }
    found = value
  }

  found
}

// Rounding can stop a tune at a pace below its own figure, so the lowest figure has to be tried.
fn pace_for_all(turn: Turn, tunes: [Tune], width: Width) -> Int? {
  for pace in reverse Setting.pace.most_generous..=try turn.figure {
    if not is_any_stuck(turn, tunes, pace, width) { return pace }
  }

  none
}

fn is_any_stuck(turn: Turn, tunes: [Tune], value: Int, width: Width) -> Bool {
  for at, tune in tunes {
    if turn.figure_of(at) is not none and tune.find_way(turn.dial.at(value), width) is :stuck(_) {
      return true
    }
  }

  false
}
