// Fits a machine to several tunes, one setting after another.
import parallel
import ./figure { Answer, Dial, Setting, Trial, Tune }
import ./search { StringIndex, Width }

// With no `string`, all four take each setting.
pub data Request { settings: List<Setting>, string: StringIndex?, width: Width }

pub data Turn {
  dial: Dial,
  answers: List<Answer?>,  // for each tune, or none if it has dropped out
  figure: Int?,            // for all the tunes that have one
}

pub fn Turn.figure_of(self, tune: Size) -> Int? {
  if @answers[tune] is some(:figure(value, _)) { value } else { none }
}

// How many of the tunes have a figure.
pub fn Turn.fitted(self) -> Size { @answers.count(answer => answer is some(:figure(_, _))) }

pub fn in_turns(given: Trial, tunes: [Tune], request: Request) -> List<Turn> {
  Request { settings, string, width } = request
  var base = given, turns = List<Turn>()
  for setting in settings {
    base = Dial { base, setting, string }.at(setting.most_generous)
  }

  for setting in settings {
    dial = Dial { base, setting, string }
    answers: List<Answer?> = parallel.filled_by(tunes.size, at => {
      if turns.last() is some(last) and last.figure_of(at) is none { return none }
      figure.find(tunes[at], dial, width)
    })

    var turn = Turn { dial, answers, figure: hardest(setting, answers) }
    if setting is :pace { turn.figure = pace_for_all(turn, tunes, width) }
    turns.push(turn)
    base = dial.at(turn.figure else break)
  }

  turns
}

fn hardest(setting: Setting, answers: [Answer?]) -> Int? {
  var found: Int? = none
  for answer in answers {
    some(:figure(value, _)) = answer else continue
    if found is some(other) and other * setting.step <= value * setting.step { continue }
    found = value
  }

  found
}

// Rounding can stop a tune at a pace below its own figure, so the lowest figure has to be tried.
fn pace_for_all(turn: Turn, tunes: [Tune], width: Width) -> Int? {
  for pace in reverse Setting.pace.most_generous..=try turn.figure {
    if not is_any_stuck(turn, tunes, pace, width) { return pace }
  }

  none
}

fn is_any_stuck(turn: Turn, tunes: [Tune], value: Int, width: Width) -> Bool {
  for at, tune in tunes {
    if turn.figure_of(at) is not none and tune.find_way(turn.dial.at(value), width) is :stuck(_) {
      return true
    }
  }

  false
}
