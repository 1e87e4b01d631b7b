// Finds a tune's figure: how far one setting can go before a note has to be left out.
import ./machine { Machine, Mechanism, max_drop, max_rate }
import ./plan
import ./score { Note, Pace, Sheet, fastest_pace, slowest_pace }
import ./search { StringIndex, Width }
import ./way { Finding }

// A step goes from the most generous value toward the least.
pub table Setting | most_generous: Int | least_generous: Int | step: Int {
  finger          | max_rate           | 1                   | -1
  wheel           | max_rate           | 1                   | -1
  spin            | max_rate           | 1                   | -1
  drop            | 1                  | max_drop            | 1
  pace            | slowest_pace       | fastest_pace        | 1
}

// A violin, and the pace at which it's asked to play.
pub data Trial { violin: Machine, pace: Pace }

// One setting, which is turned while the rest of `base` stays. With no `string`, all four take it.
pub data Dial { base: Trial, setting: Setting, string: StringIndex? }

pub fn Dial.at(self, value: Int) -> Trial {
  var trial = @base
  if @setting is :pace { trial.pace = value }
  for s, edit string in trial.violin.strings {
    if @string is some(only) and only != s { continue }
    match @setting {
      :finger => string.finger_speed = value
      :wheel => string.wheel_speed = value
      :spin => string.wheel_acceleration = value
      :drop => string.drop_time = 1000 * value
      :pace => {}
    }
  }

  trial
}

// No setting changes a string's range, so `ranges` settles the notes' octaves for every trial.
pub data Tune { sheet: Sheet, ranges: Machine }

pub fn Tune.notes_at(self, pace: Pace) -> List<Note> {
  var notes = @sheet.at(pace).notes
  _ = plan.move_into_reach(@ranges, edit notes)
  notes
}

pub fn Tune.is_moved(self) -> Bool {
  @notes_at(score.normal_pace) != @sheet.at(score.normal_pace).notes
}

pub fn Tune.find_way(self, trial: Trial, width: Width) -> Finding {
  way.find(trial.violin, @notes_at(trial.pace), width)
}

// A note is given by its position in the score.
pub type Answer =
  | figure(value: Int, set_by: Size?)  // No note sets it if the range ends there.
  | stopped(by: Size)
  | undecided

pub fn find(tune: Tune, dial: Dial, width: Width) -> Answer {
  value = if dial.setting is :pace {
    highest_pace(tune, dial, width)
  } else {
    bisect(tune, dial, width)
  }

  judge(tune, dial, value, width)
}

// Says whether a value is the figure, by trying it and the next.
fn judge(tune: Tune, dial: Dial, value: Int, width: Width) -> Answer {
  match tune.find_way(dial.at(value), width) {
    :played => {}
    :stuck(index) if value == dial.setting.most_generous => return :stopped(index)
    else => return :undecided
  }

  if value == dial.setting.least_generous { return :figure(value, none) }
  :stuck(index) = tune.find_way(dial.at(value + dial.setting.step), width) else return :undecided
  :figure(value, index)
}

// Returns the last value at which the tune is seen to be played, or else the most generous. A trial
// that's undecided far beyond the figure does no harm.
fn bisect(tune: Tune, dial: Dial, width: Width) -> Int {
  var good = dial.setting.most_generous, bad = dial.setting.least_generous + dial.setting.step
  while (bad - good).abs() > 1 {
    middle = (good + bad) / 2
    if tune.find_way(dial.at(middle), width) is :played { good = middle } else { bad = middle }
  }

  good
}

// The same, for pace. Times are rounded, so a tune may be stuck at one pace and played at a higher
// one, and each has to be tried. Most are stopped by the same note as the last.
fn highest_pace(tune: Tune, dial: Dial, width: Width) -> Int {
  violin = dial.base.violin
  var suspect: Size? = none
  for pace in reverse slowest_pace..=fastest_pace {
    notes = tune.notes_at(pace)
    if suspect is some(index) and way.is_stuck_by(violin, notes, index, width) { continue }
    match way.find(violin, notes, width) {
      :played => return pace
      :stuck(index) => suspect = index
      :undecided => {}
    }
  }

  slowest_pace
}
