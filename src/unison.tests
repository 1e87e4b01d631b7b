import random
import ./listening { cents_off, periods, strength }
import ./machine { Machine, Mechanism }
import ./pitch
import ./plan
import ./playback { listen, listen_plainly, listen_to, ms, peak, with_only }
import ./samples
import ./score { Loudness, Note }
import ./sound { Sizes }
import ./track { Stroke }

test "two voices on one pitch sound that pitch" {
  // The times are when the second voice reaches the pitch, and when the unison ends.
  (tune, wanted, from, until) = each(
    ("D4/1+2. voice r/2. D4/1", 62, 1500, 3500),
    ("A4/4 D4/1+2. voice F#4/2 E4 D4/1", 62, 2000, 4000),
    ("tempo 103 A4/1+1+1 voice r/4 G4~A4/1+1", 69, 1748, 5242),
  )
  heard = listen(tune)
  alone = strength(listen("{pitch.name(wanted)}/2"), ms(500), wanted)
  for at in ms(from + 200)..ms(until) - periods(16, wanted) by ms(50) {
    expect strength(heard, at, wanted) >= 0.5 * alone
    expect cents_off(heard, at, wanted) < 3.0
  }
}

test "a unison that's in step is the sum of its strings" {
  (both, alone) = (listen("F#4+F#4/2"), listen("F#4/2"))
  expect 1.99 < strength(both, ms(500), 66) / strength(alone, ms(500), 66) < 2.01
}

// Each string gets one note on the pitch, or a slide to it, at its own time and loudness.
fn unison_notes(edit rng: random.Rng, violin: Machine, wanted: Int) -> List<Note> {
  latest = samples.pick(edit rng, [10_000, 400_000])
  notes = violin.strings.first_items(2 + rng.below(3)).map(string => {
    start = rng.below(latest)
    end = start + 150_000 + rng.below(1_000_000)
    from = if rng.below(4) == 0 { max(wanted - 2, string.open) } else { wanted }
    loudness = samples.pick(edit rng, [Loudness.mf, samples.pick(edit rng, Loudness.all)])
    Note { from, to: wanted, loudness, start, release: end, end, bar: 1, line: 1 }
  })

  notes.sorted_by(note => note.start)
}

// Short strings that are stopped high up are a cent or two apart, so they drift in and out of step.
fn violin_with(edit rng: random.Rng, wanted: Int) -> Machine {
  var strings = samples.standard_but("finger 1000", "finger 100000").strings
  for edit string in strings {
    open = max(wanted - rng.below(samples.pick(edit rng, [25, 73])), machine.lowest_pitch)
    length = samples.pick(edit rng, [328, 50 + rng.below(20), 50 + rng.below(1951)])
    string = Mechanism { ..string, open, highest: wanted, length }
  }

  Machine { strings }
}

// Checks a tune of one pitch, wherever two or more strings have held it for 0.2 s.
fn expect_true_unison(violin: Machine, notes: [Note]) {
  wanted = notes[0].to
  made = plan.of_timed_notes(violin, notes)
  count = ms((notes.map(note => note.end).max() else 0) / 1000)
  heard = listen_to(made, count)
  var strokes = List<(Stroke, List<Int>)>(), tunings = List<F64>()
  for played in made.tracks {
    for stroke in samples.strokes_of(played) {
      alone = plan.of_timed_notes(with_only(played.string), [stroke.note])
      strokes.push((stroke, listen_to(alone, count)))
    }
  }

  // A window this short shows even a brief dip.
  size = periods(4, wanted)
  for at in 0..count - size by size / 2 {
    (from, until) = (at * 1000 / ms(1), (at + size) * 1000 / ms(1))
    held = strokes.filter_map(((stroke, alone)) => {
      if stroke.note.start > until or stroke.lifts < until { return none }
      (stroke.slide.ends, listening.partial(alone, at, size, listening.hertz(wanted)).0)
    })

    if held.size < 2 or held.any(((reached, _)) => from < reached + 200_000) { continue }
    together = listening.partial(heard, at, size, listening.hertz(wanted)).0
    for (_, alone) in held { expect together >= 0.5 * alone }
    if at + periods(16, wanted) < count { tunings.push(cents_off(heard, at, wanted)) }
  }

  // A string that comes or goes shifts the sum's phase, which a tuner takes for a brief bend.
  if tunings.size >= 100 {
    expect 2 * tunings.count(cents => cents < 3.0) > tunings.size
  }

  expect peak(heard) < 32_767
}

test "strings that hold one pitch sound it, whenever and however loudly each came in" (seed: u32) {
  set_time_limit(120s)
  var rng = random.new(seed)
  wanted = machine.lowest_pitch + rng.below(73)
  violin = violin_with(edit rng, wanted)
  expect_true_unison(violin, unison_notes(edit rng, violin, wanted))
}

test "strings that start a unison together keep its pitch as they drift apart" {
  // At C8, the first two are nearly 2 cents apart, and go out of step four times a second.
  violin = machine.parse(
    [53, 56, 52, 55]
      .map(length => "string C2 to C8 length {length} finger 1 wheel 600 spin 1 drop 1\n")
      .join("")
  )
  expect_true_unison(violin, score.parse("C8+C8{each("", "+C8", "+C8+C8")}/1").notes)
}

test "the loudest unisons don't clip when their strings come in one by one" {
  var rng = random.new(1)
  for wanted in 55..=100 {
    violin = violin_with(edit rng, wanted)
    notes = [0, 1, 2, 3].map(number => {
      start = 30_000 * number + rng.below(30_000)
      Note {
        from: wanted,
        to: wanted,
        loudness: :ff,
        start,
        release: 400_000,
        end: 400_000,
        bar: 1,
        line: 1,
      }
    })

    expect peak(listen_to(plan.of_timed_notes(violin, notes), ms(400))) < 32_767
  }
}

test "a unison's sound is the plain version's, in chunks of any size" (seed: u32) {
  var rng = random.new(seed)
  wanted = machine.lowest_pitch + rng.below(73)
  violin = violin_with(edit rng, wanted)
  notes = unison_notes(edit rng, violin, wanted) + unison_notes(edit rng, violin, wanted)
  made = plan.of_timed_notes(violin, notes.sorted_by(note => note.start))
  piece = 1 + rng.below(300)
  sizes = Sizes { piece, chunk: piece + rng.below(900) }
  expect listen_to(made, ms(1500), sizes) == listen_plainly(made, ms(1500))
}
