import random
import ./listening { cents_off, hertz, partial, periods, strength }
import ./plain_sound
import ./samples

fn widest_string() -> Mechanism {
  Mechanism { ..samples.standard().strings[0], open: lowest_pitch, highest: highest_pitch }
}

fn Waveguide.listen(edit self, period: Period, contact: Contact, count: Int) -> List<Int> {
  var rows = List<Row>.filled(count.ceil_div(block_size) * block_rows, [0; row_samples])
  @hold(period, contact, edit rows)
  samples_in(rows)
}

fn samples_in(rows: [Row]) -> List<Int> {
  List.filled_by(rows.size * row_samples, at => Int(rows[at / row_samples][at % row_samples]))
}

// Plays one block.
fn Waveguide.play(edit self, first: Period, last: Period, contact: Contact) -> List<Int> {
  if first == last { return @listen(first, contact, block_size) }
  var rows = List<Row>.filled(block_rows, [0; row_samples])
  @glide([first, last], contact, edit rows)
  samples_in(rows)
}

test "every pitch soon settles into a sawtooth that's in tune" {
  string = widest_string()
  rim_speed = each(100, 600)
  for pitch in lowest_pitch..=highest_pitch {
    var guide = Waveguide.new()
    period = period_of(string, string.place_of(pitch))
    heard = guide.listen(period, :bowed(rim_speed), periods(50, pitch))
    settled = periods(30, pitch)
    expect cents_off(heard, settled, pitch) < 3.0

    // A string that slipped twice in each period would sound an octave up.
    fundamental = strength(heard, settled, pitch)
    (second, _) = partial(heard, settled, periods(16, pitch), 2.0 * hertz(pitch))
    expect 0.3 * fundamental < second < 0.6 * fundamental
    expect strength(heard, periods(20, pitch), pitch) > 0.9 * fundamental
  }
}

test "the shortest strings are in tune, though a micrometer is up to two cents" {
  string = Mechanism { ..widest_string(), length: each(50..70) }
  for pitch in highest_pitch - 12..=highest_pitch {
    var guide = Waveguide.new()
    period = period_of(string, string.place_of(pitch))
    heard = guide.listen(period, :bowed(320), periods(50, pitch))
    expect cents_off(heard, periods(30, pitch), pitch) < 3.0
  }
}

test "a string rings on when it's free, and not when it's damped" {
  var guide = Waveguide.new()
  period = period_of(widest_string(), widest_string().place_of(69))
  bowed = strength(guide.listen(period, :bowed(320), 6000), 4000, 69)
  var damped = copy guide
  expect strength(guide.listen(period, :free, 2000), 0, 69) > 0.5 * bowed
  expect strength(damped.listen(period, :damped, 2000), 0, 69) < 0.05 * bowed
}

// The same string in floats, with lists that grow in place of circular buffers.
type PlainString { to_finger: List<F64> = [], to_bridge: List<F64> = [], arrived: List<F64> = [] }

fn ago(history: [F64], steps: F64) -> F64 {
  whole = steps.floor().to_int() else panic("it's small")
  newer = history.get(history.size - whole) else 0.0
  older = history.get(history.size - whole - 1) else 0.0
  newer + (older - newer) * (steps - F64(whole))
}

fn PlainString.step(edit self, period: F64, rim: F64) -> F64 {
  @arrived.push(ago(@to_bridge, (period - 1.0) * 3.0 / 16.0))
  bridge = (ago(@arrived, 1.0) + 2.0 * ago(@arrived, 2.0) + ago(@arrived, 3.0)) / 4.0
  from_bridge = -bridge * 15.0 / 16.0
  from_finger = -ago(@to_finger, (period - 1.0) * 13.0 / 16.0)
  slip = rim - from_bridge - from_finger
  added = slip * min((0.75 + 0.4 * slip.abs() / rim).powi(-4), 1.0)
  @to_finger.push(from_bridge + added)
  @to_bridge.push(from_finger + added)
  bridge
}

test "the first harmonics are as strong as those of a plain version in floats" {
  pitch = each(36, 55, 69, 88, 100)
  string = widest_string()
  var guide = Waveguide.new(), plain = PlainString {}, expected = List<Int>()
  heard = guide.listen(period_of(string, string.place_of(pitch)), :bowed(320), periods(50, pitch))
  period = 96_000.0 / hertz(pitch)
  for _ in heard {
    pair = plain.step(period, 320.0) + plain.step(period, 320.0)
    expected.push((pair * 4.0 * 1024.0).to_int() else panic("it's small"))
  }

  for harmonic in 1..=4 {
    frequency = F64(harmonic) * hertz(pitch)
    (found, _) = partial(heard, periods(30, pitch), periods(16, pitch), frequency)
    (wanted, _) = partial(expected, periods(30, pitch), periods(16, pitch), frequency)
    expect (found / wanted - 1.0).abs() < 0.02
  }
}

test "no handling makes the waves grow without limit" (moves: List<(Period, Contact, u8)>) {
  var guide = Waveguide.new(), period = 100 << 16
  for (next, contact, blocks) in moves {
    for _ in 0..blocks % 32 {
      _ = guide.play(period, next, contact)
      period = next
    }

    expect guide.to_bridge.all(wave => wave.abs() < 8_000_000)
  }
}

test "friction never adds more than a push may be" {
  for rim_speed in 1..=1000 {
    bow = Bow.new(rim_speed)
    for place, share in grips {
      beyond_place = ((place + 1) << 32) / bow.per_rim + 1
      slip = if place == grip_count - 1 { 64 * max_push } else { beyond_place }
      expect (slip * share) >> 30 < max_push
    }
  }
}

test "rows give the same samples as a step at a time" (seed: u32) {
  var rng = random.new(seed), guide = Waveguide.new(), plain = plain_sound.Waveguide.new()
  for _ in 0..8 {
    contact =
      samples.pick(edit rng, [Contact.free, :damped, :bowed(1 + rng.below(1000)), :bowed(600)])

    // Most changes of method are at short periods.
    periods = [0, 1].map(_ => (16 << 16) + rng.below(samples.pick(edit rng, [30, 200, 2032]) << 16))
    count = 1 + rng.below(20)
    change = (periods[1] - periods[0]) / count * samples.pick(edit rng, [0, 1, 300]) / 300
    for block in 0..count {
      (first, last) = (periods[0] + block * change, periods[0] + (block + 1) * change)
      var expected = [0; block_size]
      plain.play(first, last, contact, edit expected)
      expect guide.play(first, last, contact) == expected.list()
    }
  }
}
