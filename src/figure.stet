// Finds a tune's figure: how far one setting can go before a note has to be left out.
part figure_proofs

import parallel
import ./machine { Machine, Mechanism, max_drop, max_rate, string_count }
import ./octave
import ./playable { is_playable }
import ./score { Note, Pace, Sheet, fastest_pace, slowest_pace }
import ./search { StringIndex, Width }
import ./track { can_follow, can_play }
import ./way { Finding, is_stuck_at }

// A step goes from the most generous value toward the least.
pub table Setting | most_generous: Int | least_generous: Int | step: Int {
  finger          | max_rate           | 1                   | -1
  wheel           | max_rate           | 1                   | -1
  spin            | max_rate           | 1                   | -1
  drop            | 1                  | max_drop            | 1
  pace            | slowest_pace       | fastest_pace        | 1
}

pub fn Setting.has(self, value: Int) -> Bool {
  match self {
    :finger | :wheel | :spin => 1 <= value <= 1_000_000
    :drop => 1 <= value <= 10_000
    :pace => 10 <= value <= 400
  }
}

// A violin, and the pace at which it's asked to play.
pub data Trial { violin: Machine, pace: Pace }

// One setting, which is turned while the rest of `base` stays. With no `string`, all four take it.
pub data Dial { base: Trial, setting: Setting, string: StringIndex? }

pub fn Dial.at(self, value: Int) -> Trial {
  require @setting.has(value)

  claim never panics
  claim result.pace == if @setting is :pace { value } else { @base.pace }
  claim every s in 0..string_count { is_set(self, value, s, result.violin.strings[s]) }

  var trial = @base
  if @setting is :pace { trial.pace = value }
  for s, edit string in trial.violin.strings {
    if @string is some(only) and only != s { continue }
    match @setting {
      :finger => string.finger_speed = value
      :wheel => string.wheel_speed = value
      :spin => string.wheel_acceleration = value
      :drop => string.drop_time = 1000 * value
      :pace => {}
    }
  }

  trial
}

// Whether `base` has a value, or a more generous one, on each string that takes it.
fn Dial.meets(self, value: Int) -> Bool {
  for s, string in @base.violin.strings {
    if @string is some(only) and only != s { continue }
    is_met = match @setting {
      :finger => string.finger_speed >= value
      :wheel => string.wheel_speed >= value
      :spin => string.wheel_acceleration >= value
      :drop => string.drop_time <= 1000 * value
      :pace => @base.pace <= value
    }

    if not is_met { return false }
  }

  true
}

// No setting changes a string's range, so `ranges` settles the notes' octaves for every trial.
pub data Tune { sheet: Sheet, ranges: Machine }

pub fn Tune.notes_at(self, pace: Pace) -> List<Note> {
  var notes = @sheet.at(pace).notes
  _ = octave.move_into_reach(@ranges, edit notes)
  notes
}

pub fn Tune.is_moved(self) -> Bool {
  @notes_at(score.normal_pace) != @sheet.at(score.normal_pace).notes
}

pub fn Tune.find_way(self, trial: Trial, width: Width) -> Finding {
  claim if result is :played { is_playable(trial.violin, @notes_at(trial.pace)) }
  claim if result is :stuck(index) { is_stuck_at(trial.violin, @notes_at(trial.pace), index) }

  way.find(trial.violin, @notes_at(trial.pace), width)
}

// A note is given by its position in the score.
pub type Answer =
  | figure(value: Int, set_by: Size?)  // No note sets it if the range ends there.
  | stopped(by: Size)
  | undecided

pub fn find(tune: Tune, dial: Dial, width: Width) -> Answer {
  spec step = if dial.setting is :drop | :pace { 1 } else { -1 }

  // At the figure, every note can be played.
  claim if result is :figure(value, _) {
    dial.setting.has(value)
      and is_playable(dial.at(value).violin, tune.notes_at(dial.at(value).pace))
  }

  // One step beyond, either the range has ended, or the named note is the first that can't be.
  claim if result is :figure(value, set_by) {
    (set_by is none) == not dial.setting.has(value + step)
  }

  claim if result is :figure(value, some(index)) {
    is_stuck_at(dial.at(value + step).violin, tune.notes_at(dial.at(value + step).pace), index)
  }

  spec easiest = match dial.setting {
    :drop => 1
    :pace => 10
    else => 1_000_000
  }

  claim if result is :stopped(index) {
    is_stuck_at(dial.at(easiest).violin, tune.notes_at(dial.at(easiest).pace), index)
  }

  value = if dial.setting is :pace {
    highest_pace(tune, dial, width)
  } else {
    bisect(dial.setting, tried => tune.find_way(dial.at(tried), width) is :played)
  }

  judge(tune, dial, value, width)
}

// Says whether a value is the figure, by trying it and the next.
fn judge(tune: Tune, dial: Dial, value: Int, width: Width) -> Answer {
  match tune.find_way(dial.at(value), width) {
    :played => {}
    :stuck(index) if value == dial.setting.most_generous => return :stopped(index)
    else => return :undecided
  }

  if value == dial.setting.least_generous { return :figure(value, none) }
  :stuck(index) = tune.find_way(dial.at(value + dial.setting.step), width) else return :undecided
  :figure(value, index)
}

// Returns the last value at which the tune is seen to be played, or else the most generous. A trial
// that's undecided far beyond the figure does no harm.
fn bisect(setting: Setting, is_played: fn(Int) -> Bool) -> Int {
  claim setting.has(result)

  var good = setting.most_generous, bad = setting.least_generous + setting.step
  while (bad - good).abs() > 1 {
    invariant setting.has(good) and setting.has(bad - setting.step)

    middle = (good + bad) / 2
    if is_played(middle) { good = middle } else { bad = middle }
  }

  good
}

// The same, for pace. Times are rounded, so a tune may be stuck at one pace and played at a higher
// one, and each has to be tried. Most are stopped by the same note as the last.
fn highest_pace(tune: Tune, dial: Dial, width: Width) -> Int {
  violin = dial.base.violin
  var suspect: Size? = none
  for pace in reverse slowest_pace..=fastest_pace {
    notes = tune.notes_at(pace)
    if suspect is some(index) and way.is_stuck_by(violin, notes, index, width) { continue }
    match way.find(violin, notes, width) {
      :played => return pace
      :stuck(index) => suspect = index
      :undecided => {}
    }
  }

  slowest_pace
}

// Fits each setting in turn, on all the strings and on each, to see whether `base` meets any of the
// tune's figures. A narrow search may get through on a slower violin, which forces its choices, and
// still be undecided on this one.
pub fn meets_any_fit(tune: Tune, base: Trial, width: Width) -> Bool {
  var dials = List<Dial>()
  for setting in Setting.all {
    dials.push(Dial { base, setting, string: none })
    if setting is :pace { continue }
    for s in 0..string_count { dials.push(Dial { base, setting, string: u8(s) }) }
  }

  dials.any(dial => is_figure_met(tune, dial, width))
}

fn is_figure_met(tune: Tune, dial: Dial, width: Width) -> Bool {
  played = parallel.find_where(harder_values(dial), value => {
    tune.find_way(dial.at(value), width) is :played
  })

  played is not none and find(tune, dial, width) is :figure(value, _) and dial.meets(value)
}

// The values that a fit could try and `base` meets. One has to be played if `base` meets the
// figure, and they're much quicker to rule out than the whole fit is to run.
fn harder_values(dial: Dial) -> List<Int> {
  var values = List<Int>()
  if dial.setting is :pace {
    for pace in dial.base.pace..=fastest_pace { values.push(pace) }
  } else {
    _ = bisect(dial.setting, value => {
      if dial.meets(value) { values.push(value) }
      not dial.meets(value)
    })
  }

  values
}
