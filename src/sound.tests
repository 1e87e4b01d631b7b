import random
import ./listening { cents_off, periods, strength }
import ./machine { Machine, Mechanism }
import ./pitch
import ./playback { listen, listen_plainly, listen_to, ms, peak, with_only }
import ./samples
import ./score { Loudness, Note }

test "every note of the standard violin is in tune, and none is faint" {
  for wanted in 55..=100 {
    heard = listen("{pitch.name(wanted)}/8")
    expect cents_off(heard, ms(150), wanted) < 3.0
    expect strength(heard, ms(150), wanted) > 500.0
  }
}

test "there's no sound before a note is due, and none once it has died away" {
  heard = listen("r A4 r/1")
  expect peak(heard[..ms(500)]) == 0 and peak(heard[ms(500)..ms(505)]) > 100
  expect peak(heard[ms(1500)..]) == 0
}

test "a tune ends in silence, and an empty one is all silence" {
  expect peak(listen("ff G3").last_items(ms(10))) == 0
  expect peak(listen("")) == 0
}

test "each note of a chord is heard" {
  heard = listen("A3+E4+C#5+G5")
  for wanted in [57, 64, 73, 79] {
    expect listening.partial(heard, ms(200), ms(250), listening.hertz(wanted)).0 > 500.0
  }
}

test "a faster wheel is louder in proportion" {
  ratio = strength(listen("ff A4"), ms(200), 69) / strength(listen("pp A4"), ms(200), 69)
  expect 5.9 < ratio < 6.1
}

test "a repeated note is heard twice" {
  heard = listen("G3 G3")

  // The dip lags the bow by a trip along the string and back, which takes 5 ms.
  expect 2 * peak(heard[ms(505)..ms(510)]) < peak(heard[ms(400)..ms(490)])
}

test "a repeated note stays in its octave" {
  heard = listen("tempo 80 F#4 F#4/2", with_only(samples.standard().strings[1]))
  expect strength(heard, ms(2000), 66) > 0.9 * strength(heard, ms(500), 66)
}

test "a slide passes through the pitches between, with no break in the sound" {
  // The finger covers 164 mm in the 2 s from 0:08, and is at C4, 82 mm, halfway through.
  heard = listen("tempo 30 G3/1 G3~G4")
  expect cents_off(heard, ms(7900), 55) < 3.0
  expect cents_off(heard, ms(9000) - periods(6, 60), 60) < 10.0
  expect cents_off(heard, ms(10_000), 67) < 3.0
  for at in 7900..10_100 by 10 { expect peak(heard[ms(at)..ms(at + 10)]) > 1000 }
}

test "the loudest chords don't clip" {
  violin = samples.standard_but("to G5", "to E7")
  unison = Machine { strings: [violin.strings[0]; 4] }
  for wanted in 55..=100 {
    name = pitch.name(wanted)
    made = samples.plan_for("ff {name}+{name}+{name}+{name}/8 {name}", unison)
    expect peak(listen_to(made, ms(300))) < 32_767
  }
}

test "the loudest chords don't clip when they come straight after one another" {
  unison = Machine { strings: [samples.standard().strings[0]; 4] }
  chords = ["A4", "A4~Eb4", "Eb4", "A4"].map(sound => "{sound}+{sound}+{sound}+{sound}/2")
  expect peak(listen("ff {chords.join(" ")}", unison)) < 32_767
}

test "whatever came before on a string, each long enough note is in tune" (seed: u32) {
  var rng = random.new(seed)
  violin = samples.crowded_machine(edit rng)
  only = with_only(violin.strings[0])
  tune = samples.crowded_score(edit rng, 5)
  sheet = score.first_notes(tune.sheet, tune.notes.count(note => note.start < 1_000_000))
  made = plan.make(only, sheet, 100, gap: tune.gap)
  heard = listen_to(made, ms(1500))
  for stroke in samples.strokes_of(made.tracks[0]) {
    wanted = stroke.note.to
    at = min(ms(stroke.lifts / 1000), heard.size) - periods(16, wanted)
    if at < ms(stroke.slide.ends / 1000) + periods(25, wanted) { continue }
    expect cents_off(heard, at, wanted) < 5.0
    expect strength(heard, at, wanted) > 1.5 * F64(stroke.note.loudness.rim_speed)
  }
}

// A tuner can't tell a note from its octave, but the strength of its fundamental can.
test "whatever came before on a string, a note settles into the tone that it has alone" (
  seed: u32,
) {
  set_time_limit(120s)
  var rng = random.new(seed)
  string = Mechanism {
    ..samples.any_machine(edit rng).strings[0],
    finger_speed: samples.pick(edit rng, [3000, 20_000, 1_000_000]),
    wheel_speed: 600,
    wheel_acceleration: 1_000_000,
    drop_time: 1000 * (1 + rng.below(10)),
  }

  made = samples.plan_for(close_notes(edit rng, string, 12), with_only(string))
  heard = listen_to(made, sample_count(made))
  for stroke in samples.strokes_of(made.tracks[0]) {
    Note { to, loudness, .. } = stroke.note
    at = ms(stroke.lifts / 1000) - periods(16, to)
    if at < ms(stroke.slide.ends / 1000) + periods(30, to) { continue }
    alone = listen("{loudness.name} {pitch.name(to)}/2", with_only(string))
    expect cents_off(heard, at, to) < 3.0
    expect 0.9 < strength(heard, at, to) / strength(alone, periods(40, to), to) < 1.1
  }
}

// Notes and slides that often repeat a pitch, so that they need little time to prepare. Each lasts
// for some 80 periods of its lower pitch.
fn close_notes(edit rng: random.Rng, string: Mechanism, count: Size) -> Text {
  var text = "", last = samples.pitch_on(edit rng, string)
  for _ in 0..count {
    next = if rng.below(2) == 0 { last } else { samples.pitch_on(edit rng, string) }
    from = if rng.below(4) == 0 { last } else { next }
    tempo = 15 * 48_000 / periods(70 + rng.below(20), min(from, next))
    loudness = samples.pick(edit rng, Loudness.all).name
    text.add("tempo {min(tempo, 1000)} {loudness} {pitch.name(from)}~{pitch.name(next)}/16 ")
    last = next
  }

  text
}

// The carriage speed from which README.md says that joined slides may spoil the tone.
fn rough_speed(string: Mechanism) -> Int {
  (F64(string.length) * listening.hertz(string.open) / 20.0).to_int() else panic("it's small")
}

// Whether the last note's first two harmonics end up about as strong as they are alone.
fn ends_in_usual_tone(string: Mechanism, notes: [Note]) -> Bool {
  made = plan.of_timed_notes(with_only(string), notes)
  expect made.verdict() == :playable
  Note { to, end, .. } = notes[notes.size - 1]
  (heard, size) = (listen_to(made, ms(end / 1000)), periods(16, to))
  alone = listen("{pitch.name(to)}/2", with_only(string))
  [1.0, 2.0].all(harmonic => {
    frequency = harmonic * listening.hertz(to)
    (found, _) = listening.partial(heard, heard.size - size, size, frequency)
    (usual, _) = listening.partial(alone, periods(40, to), size, frequency)
    0.8 < found / usual < 1.25
  })
}

test "README.md warns of the slides that spoil a short string's tone" {
  line = "string G3 to G5 length 50 finger 5000 wheel 600 spin 1000000 drop 10\n"
  string = machine.parse(line.repeat(4)).strings[0]
  tune = score.parse("tempo 960 r/80 C4/1 C4~C#5/24 C#5~A4/128 A4~D4/48 D4~Eb4/1+1+1+1")
  expect ends_in_usual_tone(string, tune.notes) or string.finger_speed >= rough_speed(string)
}

// A note, some slides that take the carriage's whole speed, and a slow one of a semitone.
fn joined_slides(edit rng: random.Rng, string: Mechanism) -> List<Note> {
  var notes = List<Note>(), from = samples.pitch_on(edit rng, string), start = 0
  count = 2 + rng.below(8)
  for number in 0..=count {
    var to = from
    while number > 0 and to == from { to = samples.pitch_on(edit rng, string) }
    if number == count {
      to = if from == string.open { from + 1 } else { from - 1 }
    }

    travel = string.travel_time(string.place_of(from), string.place_of(to))
    held = if number == 0 { 30 } else if number == count { 160 } else { 0 }
    end = start + (2 + rng.below(3)) * travel + periods(held, to) * 1000 / ms(1)
    notes.push(Note { from, to, loudness: :mf, start, release: end, end, bar: 1, line: 1 })
    (from, start) = (to, end)
  }

  notes
}

test "below README.md's limit, slides leave any string its usual tone" (seed: u32) {
  set_time_limit(120s)
  var rng = random.new(seed)
  open = machine.lowest_pitch + rng.below(50)
  length = samples.pick(edit rng, [50, 328, 50 + rng.below(1951)])
  var string = Mechanism { ..samples.standard().strings[0], open, highest: open + 19, length }
  string.finger_speed = rough_speed(string) - 1
  expect ends_in_usual_tone(string, joined_slides(edit rng, string))
}

test "the sound is the plain version's, in every bit" (seed: u32) {
  var rng = random.new(seed)
  violin = samples.crowded_machine(edit rng)
  made = samples.crowded_score(edit rng, 8).plan(violin)
  expect listen_to(made, ms(1200)) == listen_plainly(made, ms(1200))
}

test "the sound is the plain version's on the widest strings, with quick or slow fingers" {
  violin = machine.parse(
    "string C2 to C8 length 2000 finger {each(1_000_000, 30_000, 1)} wheel 600 spin 9999 drop 1\n".repeat(
      4
    )
  )
  tune = "ff C2/16 C8 C8~C2 C2~C8 pp G6+C2 G6~A6 r/4 C2 voice r/32 B7/8 C3 C7~B6"
  made = samples.plan_for(tune, violin)
  expect listen_to(made, ms(2000)) == listen_plainly(made, ms(2000))
}

test "the sound is the plain version's where notes come from recordings" {
  // A quick finger goes back to the nut before a recording's last waves have gone.
  violin = samples.standard_but("finger 1000", "finger {each(1000, 1_000_000)}")
  tune = "tempo 200 " + "B6/16 C7 B6/8 E5/16 p A5+F6 mf ".repeat(9)
  made = samples.plan_for(tune, violin)
  expect listen_to(made, ms(4200)) == listen_plainly(made, ms(4200))
}

test "chunks of any size join up, whether their guesses are right or wrong" (seed: u32) {
  var rng = random.new(seed)
  violin = samples.crowded_machine(edit rng)
  made = samples.crowded_score(edit rng, 12).plan(violin)
  piece = 1 + rng.below(300)
  sizes = Sizes { piece, chunk: piece + rng.below(900) }
  expect listen_to(made, ms(1500), sizes) == listen_plainly(made, ms(1500))
}

test "the guesses in an ordinary tune are right, and a pipe gets the same sound" {
  made = samples.plan_for("r/16 " + "A5 E6 C6 F6 B5 G6 ".repeat(6))
  sizes = Sizes { piece: 700, chunk: 2100 }
  performance = Performance.new(made, ms(4200), sizes)
  drafts = performance.chunk_starts().map(first => performance.draft(first))
  for at in 1..drafts.size { expect drafts[at - 1].states.last() == drafts[at].states[0] }

  var found = List<u8>(), expected = List<u8>()
  render_in_turns(made, ms(4200), bytes => found.extend(bytes), sizes)
  for sample in listen_plainly(made, ms(4200)) { expected.put_le16(u16.wrap(sample)) }
  expect found == expected
}
