import random
import ./machine { Machine }
import ./pitch
import ./plan
import ./samples
import ./score
import ./way

fn turns_for(
  texts: [Text],
  take settings: List<Setting>,
  string: StringIndex? = none,
  violin: Machine = samples.standard(),
) -> List<Turn> {
  tunes = texts.map(text => Tune { sheet: score.read_sheet(text), ranges: violin })
  in_turns(Trial { violin, pace: 100 }, tunes, Request { settings, string, width: 2000 })
}

fn figures_for(texts: [Text], take settings: List<Setting>) -> List<Int?> {
  turns_for(texts, settings).map(turn => turn.figure)
}

test "the figure for all the tunes is the hardest to meet" {
  expect figures_for(["p A3", "ff A3", "A3"], [:wheel]) == [600]
  expect figures_for(["G3/2 G3", "G3/8 G3", "G3/4 G3", "G3+A3"], [:drop]) == [100]
}

test "a later setting is at its most generous, and an earlier one at its figure" {
  // There are 200 ms to move 35.8 mm and to drop.
  expect figures_for(["G3 A3"], [:finger]) == [189]
  expect figures_for(["G3 A3"], [:finger, :drop]) == [180, 1]
  expect figures_for(["G3 A3"], [:drop, :finger]) == [199, 35_785]
  expect turns_for(["G3 A3", "G3/8 A3"], [:finger, :drop])[1].figure_of(0) == 101
}

test "a tune with no figure drops out, and the fit ends when none is left" {
  turns = turns_for(["G3+A3", "G3"], [:finger, :wheel])
  expect turns[0].answers == [:stopped(1), :figure(1, none)]
  expect turns[1].answers == [none, :figure(320, 0)]
  expect figures_for(["G3+A3"], [:finger, :wheel]) == [none]
}

test "the pace for all the tunes is never one that stops one of them" {
  rounded: Text = samples.joined_by_rounding
  turn = turns_for([rounded, "G3/32 G3"], [:pace])[0]
  expect turn.figure_of(1) == 250 and turn.figure_of(0) is some(own) and own > 250
  expect turn.figure is some(pace)
    and pace <= 250
    and samples.is_played(samples.standard(), score.parse(rounded, pace).notes)
  expect turns_for([rounded, samples.leaps], [:pace])[0].figure is none
}

test "a violin that's built to the figures plays each tune that got them all" (seed: u32) {
  var rng = random.new(seed)
  var violin = samples.any_machine(edit rng), texts = List<Text>()
  for _ in 0..1 + rng.below(4) { texts.push(samples.score_text_in_range(edit rng, violin, 8)) }
  var settings: List<Setting> = [:finger, :wheel, :spin, :drop]
  rng.shuffle(edit settings)
  settings.truncate(1 + rng.below(4))
  only = StringIndex.of(u8(rng.below(12)))
  turns = turns_for(texts, settings, only, violin)
  if turns[0].figure is none { return }
  expect turns.map(turn => turn.dial.setting) == settings
  for turn in turns {
    value = turn.figure else panic("a later setting was at its most generous")
    for s, edit string in violin.strings {
      if Int(only else u8(s)) != s { continue }
      if turn.dial.setting is :finger { string.finger_speed = value }
      if turn.dial.setting is :wheel { string.wheel_speed = value }
      if turn.dial.setting is :spin { string.wheel_acceleration = value }
      if turn.dial.setting is :drop { string.drop_time = 1000 * value }
    }
  }

  for at, text in texts {
    if turns.any(turn => turn.figure_of(at) is none) { continue }
    made = samples.plan_for(text, violin, 1_000_000)
    expect made.outcomes.all(outcome => outcome.placement is not none)
  }
}

fn leaves_none_out(tune: Tune, trial: Trial, width: Width, gap: score.Gap = 0) -> Bool {
  made = plan.make(trial.violin, tune.sheet, width, trial.pace, gap)
  made.outcomes.all(outcome => outcome.placement is not none)
}

// A tune for any tuning, or one that slow parts can play on the standard violin.
fn random_tune(edit rng: random.Rng) -> Tune {
  if rng.below(3) > 0 {
    text = samples.phrases(edit rng, 10 + rng.below(20))
    return Tune { sheet: score.read_sheet(text), ranges: samples.standard() }
  }

  violin = samples.any_machine(edit rng)
  text = samples.score_text_in_range(edit rng, violin, 1 + rng.below(20))
  Tune { sheet: score.read_sheet(text), ranges: violin }
}

test "at a tune's figures, an ordinary run of the fit's own width leaves no note out" (seed: u32) {
  var rng = random.new(seed)
  lists: List<List<Setting>> = [[:finger], [:wheel], [:spin], [:drop], [:pace], [:finger, :spin]]
  for settings in lists {
    tune = random_tune(edit rng)
    given = Trial { violin: tune.ranges, pace: 10 + rng.below(200) }
    width = samples.pick(edit rng, [1, 2, 3, 8, 50])
    request = Request { settings, string: StringIndex.of(u8(rng.below(12))), width }
    last = in_turns(given, [tune], request).last() else panic("there's a first turn")
    value = last.figure else continue
    for gap in [0, 1 + rng.below(1000)] {
      expect leaves_none_out(tune, last.dial.at(value), width, gap)
    }
  }
}

// Draws tunes until the width is too small for both searches on the standard violin.
fn undecided_tune(edit rng: random.Rng, width: Width) -> Tune {
  violin = samples.standard()
  loop {
    var text = ""
    for _ in 0..4 + rng.below(20) {
      text.add(samples.pick(edit rng, ["", "", "", "", "", "", "p ", "f ", "voice ", "hold 100 "]))
      text.add("{pitch.name(55 + rng.below(30))}/{samples.pick(edit rng, [2, 4, 4, 8, 16])} ")
    }

    notes = score.parse(text).notes
    if way.find(violin, notes, width) is :undecided
        and search.assign(violin, notes, width).strings.has(none)
        and way.find(violin, notes, 2000) is :played {
      return Tune { sheet: score.read_sheet(text), ranges: violin }
    }
  }
}

// Whether some fit gives the tune a figure that the standard violin meets, at the normal pace.
fn is_promised(tune: Tune, width: Width) -> Bool {
  for setting in Setting.all {
    for string in 0..5 {
      if setting is :pace and string < 4 { continue }
      request = Request { settings: [setting], string: StringIndex.of(u8(string)), width }
      turns = in_turns(Trial { violin: samples.standard(), pace: 100 }, [tune], request)
      value = turns[0].figure else continue
      is_met = match setting {
        :finger => value <= 1000
        :wheel => value <= 600
        :spin => value <= 4000
        :drop => value >= 10
        :pace => value >= 100
      }

      if is_met { return true }
    }
  }

  false
}

test "a tune that's undecided at a width is played just when a fit says that it can be" (
  seed: u32,
) {
  var rng = random.new(seed)

  // Only about one in six is promised.
  for _ in 0..8 {
    width = samples.pick(edit rng, [1, 1, 1, 2])
    tune = undecided_tune(edit rng, width)
    trial = Trial { violin: samples.standard(), pace: 100 }
    is_played = leaves_none_out(tune, trial, width)
    expect is_played == is_promised(tune, width)
    if is_played {
      expect leaves_none_out(tune, trial, width, gap: 1 + rng.below(1000))
    }
  }
}
