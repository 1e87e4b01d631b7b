import random
import ./pitch
import ./plan
import ./samples
import ./score

fn answer_for(
  text: Str,
  setting: Setting,
  string: StringIndex? = none,
  violin: Machine = samples.standard(),
  width: Width = 2000,
) -> Answer {
  dial = Dial { base: Trial { violin, pace: 100 }, setting, string }
  find(Tune { sheet: score.read_sheet(text), ranges: violin }, dial, width)
}

test "each setting has its figure, and the note that sets it" {
  expect answer_for(samples.leaps, :finger) == :figure(2710, 6)
  expect answer_for(samples.leaps, :pace) == :figure(42, 6)
  expect answer_for("p A3 f B3", :wheel) == :figure(440, 1)
  expect answer_for("p A3 f B3", :spin) == :figure(1474, 1)
  expect answer_for("G3 G3", :drop) == :figure(200, 1)
}

test "no note sets a figure at the end of its range" {
  setting = each(Setting.all)
  expect answer_for("", setting) == :figure(setting.least_generous, none)
}

test "a figure may be the most generous value" {
  expect answer_for("tempo 1000 hold 50 G3/120 G3", :drop) == :figure(1, 1)
  expect answer_for(
    "tempo 1000 G3/120 G3",
    :pace,
    violin: samples.standard_but("drop 10", "drop 8"),
  ) == :figure(10, 1)
}

test "a tune that no value helps is stopped" {
  expect answer_for("E5 G3+A3", each(Setting.all)) == :stopped(2)
}

test "one string can be fitted by itself" {
  expect answer_for("G3", :wheel, 0) == :figure(320, 0)
  expect answer_for("G3", :wheel, 1) == :figure(1, none)
  expect answer_for(samples.leaps, :finger, 1) == :stopped(1)
}

test "the figure is for the notes as they're moved" {
  expect answer_for("G3/8 C3", :finger) == answer_for("G3/8 C4", :finger)
  expect answer_for("G3 G3~G6", :finger) == :stopped(1)
}

test "a tune is undecided only if the width is too small" {
  expect answer_for(samples.needs_width, :wheel, width: 1) == :undecided
  expect answer_for(samples.needs_width, :wheel) == :figure(320, 0)
}

test "the highest pace is found even if lower ones stop the tune" {
  expect not samples.is_played(samples.standard(), score.parse(samples.joined_by_rounding).notes)
  expect answer_for(samples.joined_by_rounding, :pace) is :figure(pace, _) and pace > 390
}

// The machine's file and the score are read again for each trial, as a builder's would be.
fn gets_through(dial: Dial, text: Str, value: Int, count: Size) -> Bool {
  var file = ""
  for s, string in dial.base.violin.strings {
    var words = Map<Text, Int>.of_pairs([
      ("length", string.length),
      ("finger", string.finger_speed),
      ("wheel", string.wheel_speed),
      ("spin", string.wheel_acceleration),
      ("drop", string.drop_time / 1000),
    ])

    if words.has(dial.setting.name) and Int(dial.string else u8(s)) == s {
      words[dial.setting.name] = value
    }

    file.add("string {pitch.name(string.open)} to {pitch.name(string.highest)} ")
    file.add(words.map((word, number) => "{word} {number}").join(" ") + "\n")
  }

  pace = if dial.setting is :pace { value } else { dial.base.pace }
  sheet = score.first_notes(score.read_sheet(text), count)
  made = plan.make(machine.parse(file), sheet, 1_000_000, pace)
  made.outcomes.all(outcome => outcome.placement is not none)
}

fn is_stopped_at(dial: Dial, text: Str, value: Int, index: Size) -> Bool {
  gets_through(dial, text, value, index) and not gets_through(dial, text, value, index + 1)
}

test "the plan has every note at the figure, and one step beyond it stops at the named one" (
  seed: u32,
) {
  var rng = random.new(seed)
  violin = samples.any_machine(edit rng)
  count = 1 + rng.below(14)
  text = samples.score_text_in_range(edit rng, violin, count)
  tune = Tune { sheet: score.read_sheet(text), ranges: violin }
  base = Trial { violin, pace: 10 + rng.below(200) }
  string = StringIndex.of(u8(rng.below(12)))
  for (setting, easiest, hardest) in [
    (Setting.finger, 1_000_000, 1),
    (Setting.wheel, 1_000_000, 1),
    (Setting.spin, 1_000_000, 1),
    (Setting.drop, 1, 10_000),
    (Setting.pace, 10, 400),
  ] {
    dial = Dial { base, setting, string }
    answer = find(tune, dial, 2000)
    match answer {
      :figure(value, set_by) => {
        expect gets_through(dial, text, value, count) and (set_by is none) == (value == hardest)
        if set_by is some(index) {
          expect is_stopped_at(dial, text, value + (hardest - easiest).sign(), index)
        }
      }
      :stopped(index) => expect is_stopped_at(dial, text, easiest, index)
      :undecided => panic("the default width settles it")
    }

    narrow = find(tune, dial, 1 + rng.below(3))
    expect narrow == answer or narrow == :undecided
  }
}
