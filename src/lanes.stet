// The body's filters in vectors, for eight parts of the sound at once.
part of body

const lead_in_rows = lead_in_spans * span_rows

// Lanes give up beyond this, which is six times as loud as 16 bits can hold.
const max_level = 400_000_000

type Level = i32 where -max_level <= it <= max_level

// Two filters in each lane, one in the even places and one in the odd.
data Pair { low: [Level; 16], band: [Level; 16] }

data Lanes { pairs: [Pair; resonance_count / 2] }

fn Lanes.body(self, lane: Size) -> Body {
  var body = Body {}
  for k in 0..resonance_count {
    body.low[k] = @pairs[k / 2].low[2 * lane + k % 2]
    body.band[k] = @pairs[k / 2].band[2 * lane + k % 2]
  }

  body
}

fn Lanes.at_rest() -> Lanes { Lanes { pairs: [Pair { low: [0; 16], band: [0; 16] }; 2] } }

// Fills `noted` with the lanes' states before each span and after the last. Returns false if the
// sound is too loud.
fn radiate_in_lanes(start: Body, mix: [MixedRow], edit noted: [Lanes], edit out: [u8]) -> Bool {
  spans = noted.size - 1
  var lanes = Lanes.at_rest()

  // Nothing comes before the first lane, so it leads in on its own rows, and is then given its
  // state.
  stride = spans * span_rows
  var firsts: [Size; lane_count] = [0; lane_count]
  for lane in 1..lane_count { firsts[lane] = lane * stride - lead_in_rows }
  if not lanes.lead_in(mix, firsts) { return false }
  for k in 0..resonance_count {
    lanes.pairs[k / 2].low[k % 2] = level_of(start.low[k]) else return false
    lanes.pairs[k / 2].band[k % 2] = level_of(start.band[k]) else return false
  }

  noted[0] = lanes
  for span in 0..spans {
    for lane in 0..lane_count { firsts[lane] = lane * stride + span * span_rows }
    if not lanes.sound(mix, firsts, edit out) { return false }
    noted[span + 1] = lanes
  }

  true
}

fn level_of(number: Int) -> Level? { Level.of(try i32.of(number)) }

// `firsts` has each lane's first row. These return false if the sound is too loud.
simd fn Lanes.lead_in(edit self, mix: [MixedRow], firsts: [Size; lane_count]) -> Bool {
  simd512.enable()
  @run(mix, firsts, lead_in_rows, (_, _) => {})
}

simd fn Lanes.sound(
  edit self,
  mix: [MixedRow],
  firsts: [Size; lane_count],
  edit out: [u8],
) -> Bool {
  simd512.enable()
  @run(mix, firsts, span_rows, (row, sounds) => {
    samples = by_lane(sounds)
    for lane in 0..lane_count {
      edit bytes = out.chunk(firsts[lane] + row, row_bytes)
      for t in 0..row_samples {
        bytes.store_le16(2 * t, u16.wrap(samples[lane / 4][lane % 4 * row_samples + t]))
      }
    }
  })
}

// A row of each lane's sound, by time, with the samples in the top 32 bits.
type Sounds = [[Int; lane_count]; row_samples]

const gain_scale = 1 << (16 - volume_shift)

inline fn Lanes.run(
  edit self,
  mix: [MixedRow],
  firsts: [Size; lane_count],
  count: Size,
  emit: fn(Size, Sounds),
) -> Bool {
  var low_pair = @pairs[0], high_pair = @pairs[1]
  for row in 0..count {
    quarters = load_quarters(mix, firsts, row)
    var sounds: Sounds = [[0; lane_count]; row_samples]
    for t in 0..row_samples {
      // Each lane's sample comes twice, for the two filters of a pair.
      var samples: [Mixed; 16] = [0; 16]
      for k in 0..16 {
        at = k / 2 % 4 * 4 + t % 4
        samples[k] = if k < 8 { quarters[t / 4 * 2][at] } else { quarters[t / 4 * 2 + 1][at] }
      }

      if not low_pair.step(filters[0], filters[1], samples) { return false }
      if not high_pair.step(filters[2], filters[3], samples) { return false }
      for k in 0..lane_count {
        sounds[t][k] = (1 << 31)
          + Int(low_pair.band[2 * k]) * (filters[0].gain * gain_scale)
          + Int(low_pair.band[2 * k + 1]) * (filters[1].gain * gain_scale)
          + Int(high_pair.band[2 * k]) * (filters[2].gain * gain_scale)
          + Int(high_pair.band[2 * k + 1]) * (filters[3].gain * gain_scale)
      }
    }

    emit(row, sounds)
  }

  @pairs = [low_pair, high_pair]
  true
}

// Returns a row of every lane, in quarters that have four samples from each of four lanes. The two
// with the earlier samples come first.
inline fn load_quarters(
  mix: [MixedRow],
  firsts: [Size; lane_count],
  row: Size,
) -> [[Mixed; 16]; 4] {
  var two_rows: [[Mixed; 16]; 4] = [[0; 16]; 4], quarters: [[Mixed; 16]; 4] = [[0; 16]; 4]
  for n in 0..4 {
    even = mix[firsts[2 * n] + row]
    odd = mix[firsts[2 * n + 1] + row]
    var first: MixedRow = [0; row_samples], second: MixedRow = [0; row_samples]
    for k in 0..8 { first[k] = even[k] }
    for k in 0..8 { second[k] = odd[k] }
    for k in 0..16 {
      two_rows[n][k] = if k < 8 { first[k] } else { second[k - 8] }
    }
  }

  for n in 0..4 {
    for k in 0..16 {
      at = k / 4 % 2 * 8 + n / 2 * 4 + k % 4
      quarters[n][k] = if k < 8 { two_rows[n % 2 * 2][at] } else { two_rows[n % 2 * 2 + 1][at] }
    }
  }

  quarters
}

// Returns the rows of the first four lanes, and of the last four. Each stage doubles the number of
// a lane's samples that are side by side.
inline fn by_lane(sounds: Sounds) -> [[i16; 32]; 2] {
  var twos: [[Clipped; 16]; 4] = [[0; 16]; 4], fours = [[i16(0); 32]; 2], eights = [[i16(0); 32]; 2]
  for n in 0..4 {
    var both = [i32(0); 16]
    for k in 0..16 {
      both[k] = if k % 2 == 0 {
        i32(sounds[2 * n][k / 2] >> 32)
      } else {
        i32(sounds[2 * n + 1][k / 2] >> 32)
      }
    }

    for k in 0..16 { twos[n][k] = clipped(both[k]) }
  }

  for n in 0..2 {
    for k in 0..32 {
      at = k / 4 * 2 + k % 2
      fours[n][k] = i16(if k % 4 < 2 { twos[2 * n][at] } else { twos[2 * n + 1][at] })
    }
  }

  for n in 0..2 {
    for k in 0..32 {
      at = 16 * n + k / 8 * 4 + k % 4
      eights[n][k] = if k % 8 < 4 { fours[0][at] } else { fours[1][at] }
    }
  }

  eights
}

// As in `Body.step`. Returns false if a level would pass its limit.
inline fn Pair.step(edit self, even: Filter, odd: Filter, samples: [Mixed; 16]) -> Bool {
  // A factor has to be within a half of zero, so a larger damping has a whole band taken apart.
  whole = if even.damping >= 1 << 15 { i32(1) } else { 0 }
  rise = scaled_levels(@band, even.frequency, odd.frequency)
  drag = scaled_levels(@band, even.damping - (whole << 16), odd.damping - (whole << 16))
  var low = [i32(0); 16], high = [i32(0); 16], band = [i32(0); 16]
  for k in 0..16 { low[k] = @low[k] + rise[k] }
  for k in 0..16 {
    high[k] = (samples[k] - @low[k] - whole * @band[k]) - rise[k] - drag[k]
  }

  push = scaled(high, even.frequency, odd.frequency)
  for k in 0..16 { band[k] = @band[k] + push[k] }

  var is_too_loud = false
  for k in 0..16 {
    invariant is_too_loud or every j in 0..k {
      -max_level <= low[j] <= max_level and -max_level <= band[j] <= max_level
    }

    is_too_loud |= max(low[k].abs(), band[k].abs()) > max_level
  }

  if is_too_loud { return false }
  for k in 0..16 { @low[k] = low[k] }
  for k in 0..16 { @band[k] = band[k] }
  true
}

type Product = Int where -(1 << 62) <= it <= 1 << 62
type Half = i32 where -(1 << 30) <= it <= 1 << 30

// Multiplies the even and the odd places by two factors, in 65,536ths.
inline fn scaled(numbers: [i32; 16], even: i32, odd: i32) -> [Half; 16] {
  var evens: [Product; 8] = [0; 8], odds: [Product; 8] = [0; 8], both: [Half; 16] = [0; 16]
  for k in 0..8 { evens[k] = Int(numbers[2 * k]) * (even << 16) }
  for k in 0..8 { odds[k] = Int(numbers[2 * k + 1]) * (odd << 16) }
  for k in 0..16 {
    both[k] = if k % 2 == 0 { i32(evens[k / 2] >> 32) } else { i32(odds[k / 2] >> 32) }
  }

  both
}

type LevelProduct = Int where -(max_level << 31) <= it <= max_level << 31
type HalfLevel = i32 where -max_level / 2 <= it <= max_level / 2

// The same, with the narrower ranges that show that `high` fits in 32 bits.
inline fn scaled_levels(levels: [Level; 16], even: i32, odd: i32) -> [HalfLevel; 16] {
  var evens: [LevelProduct; 8] = [0; 8], odds: [LevelProduct; 8] = [0; 8]
  var both: [HalfLevel; 16] = [0; 16]
  for k in 0..8 { evens[k] = Int(levels[2 * k]) * (even << 16) }
  for k in 0..8 { odds[k] = Int(levels[2 * k + 1]) * (odd << 16) }
  for k in 0..16 {
    both[k] = if k % 2 == 0 { i32(evens[k / 2] >> 32) } else { i32(odds[k / 2] >> 32) }
  }

  both
}
