import random
import ./listening { cents_off, periods, strength }
import ./machine { Machine, Mechanism }
import ./pitch
import ./plain_sound
import ./samples
import ./score { Loudness, Note }
import ./track { Stroke }

fn listen_to(made: Plan, count: Int, sizes: Sizes = Sizes {}) -> List<Int> {
  var heard = List<Int>()
  render(made, count.round_up(block_size), bytes => {
    for at in 0..bytes.size by 2 { heard.push(i16.wrap(bytes.load_le16(at))) }
  }, sizes)

  heard
}

fn listen(text: Str, violin: Machine = samples.standard()) -> List<Int> {
  made = samples.plan_for(text, violin)
  listen_to(made, sample_count(made))
}

fn peak(heard: [Int]) -> Int { heard.map(sample => sample.abs()).max() else 0 }

// Converts milliseconds to samples.
fn ms(count: Int) -> Int { 48 * count }

test "every note of the standard violin is in tune, and none is faint" {
  for wanted in 55..=100 {
    heard = listen("{pitch.name(wanted)}/8")
    expect cents_off(heard, ms(150), wanted) < 3.0
    expect strength(heard, ms(150), wanted) > 500.0
  }
}

test "there's no sound before a note is due, and none once it has died away" {
  heard = listen("r A4 r/1")
  expect peak(heard[..ms(500)]) == 0 and peak(heard[ms(500)..ms(505)]) > 100
  expect peak(heard[ms(1500)..]) == 0
}

test "a tune ends in silence, and an empty one is all silence" {
  expect peak(listen("ff G3").last_items(ms(10))) == 0
  expect peak(listen("")) == 0
}

test "each note of a chord is heard" {
  heard = listen("A3+E4+C#5+G5")
  for wanted in [57, 64, 73, 79] {
    expect listening.partial(heard, ms(200), ms(250), listening.hertz(wanted)).0 > 500.0
  }
}

test "two voices on one pitch sound that pitch" {
  // The times are when the second voice reaches the pitch, and when the unison ends.
  (tune, wanted, from, until) = each(
    ("D4/1+2. voice r/2. D4/1", 62, 1500, 3500),
    ("A4/4 D4/1+2. voice F#4/2 E4 D4/1", 62, 2000, 4000),
    ("tempo 103 A4/1+1+1 voice r/4 G4~A4/1+1", 69, 1748, 5242),
  )
  heard = listen(tune)
  alone = strength(listen("{pitch.name(wanted)}/2"), ms(500), wanted)
  for at in ms(from + 200)..ms(until) - periods(16, wanted) by ms(50) {
    expect strength(heard, at, wanted) >= 0.5 * alone
    expect cents_off(heard, at, wanted) < 3.0
  }
}

// Each string gets one note on the pitch, or a slide to it, at its own time and loudness.
fn unison_notes(edit rng: random.Rng, violin: Machine, wanted: Int) -> List<Note> {
  latest = samples.pick(edit rng, [10_000, 400_000])
  notes = violin.strings.first_items(2 + rng.below(3)).map(string => {
    start = rng.below(latest)
    end = start + 150_000 + rng.below(1_000_000)
    from = if rng.below(4) == 0 { max(wanted - 2, string.open) } else { wanted }
    loudness = samples.pick(edit rng, [Loudness.mf, samples.pick(edit rng, Loudness.all)])
    Note { from, to: wanted, loudness, start, release: end, end, bar: 1, line: 1 }
  })

  notes.sorted_by(note => note.start)
}

// Short strings that are stopped high up are a cent or two apart, so they drift in and out of step.
fn violin_with(edit rng: random.Rng, wanted: Int) -> Machine {
  var strings = samples.standard_but("finger 1000", "finger 100000").strings
  for edit string in strings {
    open = max(wanted - rng.below(samples.pick(edit rng, [25, 73])), machine.lowest_pitch)
    length = samples.pick(edit rng, [328, 50 + rng.below(20), 50 + rng.below(1951)])
    string = Mechanism { ..string, open, highest: wanted, length }
  }

  Machine { strings }
}

// Checks a tune of one pitch, wherever two or more strings have held it for 0.2 s.
fn expect_true_unison(violin: Machine, notes: [Note]) {
  wanted = notes[0].to
  made = plan.of_timed_notes(violin, notes)
  count = ms((notes.map(note => note.end).max() else 0) / 1000)
  heard = listen_to(made, count)
  var voices = List<(Stroke, List<Int>)>(), tunings = List<F64>()
  for played in made.tracks {
    for stroke in samples.strokes_of(played) {
      alone = plan.of_timed_notes(with_only(played.string), [stroke.note])
      voices.push((stroke, listen_to(alone, count)))
    }
  }

  // A window this short shows even a brief dip.
  size = periods(4, wanted)
  for at in 0..count - size by size / 2 {
    (from, until) = (at * 1000 / ms(1), (at + size) * 1000 / ms(1))
    held = voices.filter_map(((stroke, alone)) => {
      if stroke.note.start > until or stroke.lifts < until { return none }
      (stroke.slide.ends, listening.partial(alone, at, size, listening.hertz(wanted)).0)
    })

    if held.size < 2 or held.any(((reached, _)) => from < reached + 200_000) { continue }
    together = listening.partial(heard, at, size, listening.hertz(wanted)).0
    for (_, alone) in held { expect together >= 0.5 * alone }
    if at + periods(16, wanted) < count { tunings.push(cents_off(heard, at, wanted)) }
  }

  // A string that comes or goes shifts the sum's phase, which a tuner takes for a brief bend.
  if tunings.size >= 100 {
    expect 2 * tunings.count(cents => cents < 3.0) > tunings.size
  }

  expect peak(heard) < 32_767
}

test "strings that hold one pitch sound it, whenever and however loudly each came in" (seed: u32) {
  set_time_limit(120s)
  var rng = random.new(seed)
  wanted = machine.lowest_pitch + rng.below(73)
  violin = violin_with(edit rng, wanted)
  expect_true_unison(violin, unison_notes(edit rng, violin, wanted))
}

test "so do strings that start together, and drift apart" {
  // At C8, the first two are nearly 2 cents apart, and go out of step four times a second.
  violin = machine.parse(
    [53, 56, 52, 55]
      .map(length => "string C2 to C8 length {length} finger 1 wheel 600 spin 1 drop 1\n")
      .join("")
  )
  expect_true_unison(violin, score.parse("C8+C8{each("", "+C8", "+C8+C8")}/1").notes)
}

test "a unison that's in step is the sum of its strings" {
  (both, alone) = (listen("F#4+F#4/2"), listen("F#4/2"))
  expect 1.99 < strength(both, ms(500), 66) / strength(alone, ms(500), 66) < 2.01
}

test "a faster wheel is louder in proportion" {
  ratio = strength(listen("ff A4"), ms(200), 69) / strength(listen("pp A4"), ms(200), 69)
  expect 5.9 < ratio < 6.1
}

test "a repeated note is heard twice" {
  heard = listen("G3 G3")

  // The dip lags the bow by a trip along the string and back, which takes 5 ms.
  expect 2 * peak(heard[ms(505)..ms(510)]) < peak(heard[ms(400)..ms(490)])
}

test "a repeated note stays in its octave" {
  heard = listen("tempo 80 F#4 F#4/2", with_only(samples.standard().strings[1]))
  expect strength(heard, ms(2000), 66) > 0.9 * strength(heard, ms(500), 66)
}

test "a slide passes through the pitches between, with no break in the sound" {
  // The finger covers 164 mm in the 2 s from 0:08, and is at C4, 82 mm, halfway through.
  heard = listen("tempo 30 G3/1 G3~G4")
  expect cents_off(heard, ms(7900), 55) < 3.0
  expect cents_off(heard, ms(9000) - periods(6, 60), 60) < 10.0
  expect cents_off(heard, ms(10_000), 67) < 3.0
  for at in 7900..10_100 by 10 { expect peak(heard[ms(at)..ms(at + 10)]) > 1000 }
}

test "the loudest chords don't clip" {
  violin = samples.standard_but("to G5", "to E7")
  unison = Machine { strings: [violin.strings[0]; 4] }
  for wanted in 55..=100 {
    name = pitch.name(wanted)
    made = samples.plan_for("ff {name}+{name}+{name}+{name}/8 {name}", unison)
    expect peak(listen_to(made, ms(300))) < 32_767
  }
}

test "nor do unisons whose strings come in one by one" {
  var rng = random.new(1)
  for wanted in 55..=100 {
    violin = violin_with(edit rng, wanted)
    notes = [0, 1, 2, 3].map(number => {
      start = 30_000 * number + rng.below(30_000)
      Note {
        from: wanted,
        to: wanted,
        loudness: :ff,
        start,
        release: 400_000,
        end: 400_000,
        bar: 1,
        line: 1,
      }
    })

    expect peak(listen_to(plan.of_timed_notes(violin, notes), ms(400))) < 32_767
  }
}

test "nor do chords straight after another" {
  unison = Machine { strings: [samples.standard().strings[0]; 4] }
  chords = ["A4", "A4~Eb4", "Eb4", "A4"].map(sound => "{sound}+{sound}+{sound}+{sound}/2")
  expect peak(listen("ff {chords.join(" ")}", unison)) < 32_767
}

test "whatever came before on a string, each long enough note is in tune" (seed: u32) {
  var rng = random.new(seed)
  violin = samples.crowded_machine(edit rng)
  only = with_only(violin.strings[0])
  tune = samples.crowded_score(edit rng, 5)
  sheet = score.first_notes(tune.sheet, tune.notes.count(note => note.start < 1_000_000))
  made = plan.make(only, sheet, 100, gap: tune.gap)
  heard = listen_to(made, ms(1500))
  for stroke in samples.strokes_of(made.tracks[0]) {
    wanted = stroke.note.to
    at = min(ms(stroke.lifts / 1000), heard.size) - periods(16, wanted)
    if at < ms(stroke.slide.ends / 1000) + periods(25, wanted) { continue }
    expect cents_off(heard, at, wanted) < 5.0
    expect strength(heard, at, wanted) > 1.5 * F64(stroke.note.loudness.rim_speed)
  }
}

// A tuner can't tell a note from its octave, but the strength of its fundamental can.
test "whatever came before on a string, a note settles into the tone that it has alone" (
  seed: u32,
) {
  set_time_limit(120s)
  var rng = random.new(seed)
  string = Mechanism {
    ..samples.any_machine(edit rng).strings[0],
    finger_speed: samples.pick(edit rng, [3000, 20_000, 1_000_000]),
    wheel_speed: 600,
    wheel_acceleration: 1_000_000,
    drop_time: 1000 * (1 + rng.below(10)),
  }

  made = samples.plan_for(close_notes(edit rng, string, 12), with_only(string))
  heard = listen_to(made, sample_count(made))
  for stroke in samples.strokes_of(made.tracks[0]) {
    Note { to, loudness, .. } = stroke.note
    at = ms(stroke.lifts / 1000) - periods(16, to)
    if at < ms(stroke.slide.ends / 1000) + periods(30, to) { continue }
    alone = listen("{loudness.name} {pitch.name(to)}/2", with_only(string))
    expect cents_off(heard, at, to) < 3.0
    expect 0.9 < strength(heard, at, to) / strength(alone, periods(40, to), to) < 1.1
  }
}

// Notes and slides that often repeat a pitch, so that they need little time to prepare. Each lasts
// for some 80 periods of its lower pitch.
fn close_notes(edit rng: random.Rng, string: Mechanism, count: Size) -> Text {
  var text = "", last = samples.pitch_on(edit rng, string)
  for _ in 0..count {
    next = if rng.below(2) == 0 { last } else { samples.pitch_on(edit rng, string) }
    from = if rng.below(4) == 0 { last } else { next }
    tempo = 15 * 48_000 / periods(70 + rng.below(20), min(from, next))
    loudness = samples.pick(edit rng, Loudness.all).name
    text.add("tempo {min(tempo, 1000)} {loudness} {pitch.name(from)}~{pitch.name(next)}/16 ")
    last = next
  }

  text
}

// The carriage speed from which README.md says that joined slides may spoil the tone.
fn rough_speed(string: Mechanism) -> Int {
  (F64(string.length) * listening.hertz(string.open) / 20.0).to_int() else panic("it's small")
}

// Whether the last note's first two harmonics end up about as strong as they are alone.
fn ends_in_usual_tone(string: Mechanism, notes: [Note]) -> Bool {
  made = plan.of_timed_notes(with_only(string), notes)
  expect made.verdict() == :playable
  Note { to, end, .. } = notes[notes.size - 1]
  (heard, size) = (listen_to(made, ms(end / 1000)), periods(16, to))
  alone = listen("{pitch.name(to)}/2", with_only(string))
  [1.0, 2.0].all(harmonic => {
    frequency = harmonic * listening.hertz(to)
    (found, _) = listening.partial(heard, heard.size - size, size, frequency)
    (usual, _) = listening.partial(alone, periods(40, to), size, frequency)
    0.8 < found / usual < 1.25
  })
}

test "README.md warns of the slides that spoil a short string's tone" {
  line = "string G3 to G5 length 50 finger 5000 wheel 600 spin 1000000 drop 10\n"
  string = machine.parse(line.repeat(4)).strings[0]
  tune = score.parse("tempo 960 r/80 C4/1 C4~C#5/24 C#5~A4/128 A4~D4/48 D4~Eb4/1+1+1+1")
  expect ends_in_usual_tone(string, tune.notes) or string.finger_speed >= rough_speed(string)
}

// A note, some slides that take the carriage's whole speed, and a slow one of a semitone.
fn joined_slides(edit rng: random.Rng, string: Mechanism) -> List<Note> {
  var notes = List<Note>(), from = samples.pitch_on(edit rng, string), start = 0
  count = 2 + rng.below(8)
  for number in 0..=count {
    var to = from
    while number > 0 and to == from { to = samples.pitch_on(edit rng, string) }
    if number == count {
      to = if from == string.open { from + 1 } else { from - 1 }
    }

    travel = string.travel_time(string.place_of(from), string.place_of(to))
    held = if number == 0 { 30 } else if number == count { 160 } else { 0 }
    end = start + (2 + rng.below(3)) * travel + periods(held, to) * 1000 / ms(1)
    notes.push(Note { from, to, loudness: :mf, start, release: end, end, bar: 1, line: 1 })
    (from, start) = (to, end)
  }

  notes
}

test "below README.md's limit, slides leave any string its usual tone" (seed: u32) {
  set_time_limit(120s)
  var rng = random.new(seed)
  open = machine.lowest_pitch + rng.below(50)
  length = samples.pick(edit rng, [50, 328, 50 + rng.below(1951)])
  var string = Mechanism { ..samples.standard().strings[0], open, highest: open + 19, length }
  string.finger_speed = rough_speed(string) - 1
  expect ends_in_usual_tone(string, joined_slides(edit rng, string))
}

// The other strings' wheels are too slow for any note.
fn with_only(string: Mechanism) -> Machine {
  silent = Mechanism { ..samples.standard().strings[0], wheel_speed: 1 }
  Machine { strings: [string, silent, silent, silent] }
}

fn listen_plainly(made: Plan, count: Int) -> List<Int> {
  var heard = List<Int>()
  plain_sound.render(made, count.round_up(block_size), block => {
    for sample in block { heard.push(sample) }
  })

  heard
}

test "the sound is the plain version's, in every bit" (seed: u32) {
  var rng = random.new(seed)
  violin = samples.crowded_machine(edit rng)
  made = samples.crowded_score(edit rng, 8).plan(violin)
  expect listen_to(made, ms(1200)) == listen_plainly(made, ms(1200))
}

test "so is that of the widest strings, and the quickest and slowest fingers" {
  violin = machine.parse(
    "string C2 to C8 length 2000 finger {each(1_000_000, 30_000, 1)} wheel 600 spin 9999 drop 1\n".repeat(
      4
    )
  )
  tune = "ff C2/16 C8 C8~C2 C2~C8 pp G6+C2 G6~A6 r/4 C2 voice r/32 B7/8 C3 C7~B6"
  made = samples.plan_for(tune, violin)
  expect listen_to(made, ms(2000)) == listen_plainly(made, ms(2000))
}

test "so is that of notes that come from recordings" {
  // A quick finger goes back to the nut before a recording's last waves have gone.
  violin = samples.standard_but("finger 1000", "finger {each(1000, 1_000_000)}")
  tune = "tempo 200 " + "B6/16 C7 B6/8 E5/16 p A5+F6 mf ".repeat(9)
  made = samples.plan_for(tune, violin)
  expect listen_to(made, ms(4200)) == listen_plainly(made, ms(4200))
}

test "so is that of unisons, in chunks of any size" (seed: u32) {
  var rng = random.new(seed)
  wanted = machine.lowest_pitch + rng.below(73)
  violin = violin_with(edit rng, wanted)
  notes = unison_notes(edit rng, violin, wanted) + unison_notes(edit rng, violin, wanted)
  made = plan.of_timed_notes(violin, notes.sorted_by(note => note.start))
  piece = 1 + rng.below(300)
  sizes = Sizes { piece, chunk: piece + rng.below(900) }
  expect listen_to(made, ms(1500), sizes) == listen_plainly(made, ms(1500))
}

test "chunks of any size join up, whether their guesses are right or wrong" (seed: u32) {
  var rng = random.new(seed)
  violin = samples.crowded_machine(edit rng)
  made = samples.crowded_score(edit rng, 12).plan(violin)
  piece = 1 + rng.below(300)
  sizes = Sizes { piece, chunk: piece + rng.below(900) }
  expect listen_to(made, ms(1500), sizes) == listen_plainly(made, ms(1500))
}

test "the guesses in an ordinary tune are right, and a pipe gets the same sound" {
  made = samples.plan_for("r/16 " + "A5 E6 C6 F6 B5 G6 ".repeat(6))
  sizes = Sizes { piece: 700, chunk: 2100 }
  performance = Performance.new(made, ms(4200), sizes)
  drafts = performance.chunk_starts().map(first => performance.draft(first))
  for at in 1..drafts.size { expect drafts[at - 1].states.last() == drafts[at].states[0] }

  var found = List<u8>(), expected = List<u8>()
  render_in_turns(made, ms(4200), bytes => found.extend(bytes), sizes)
  for sample in listen_plainly(made, ms(4200)) { expected.put_le16(u16.wrap(sample)) }
  expect found == expected
}
