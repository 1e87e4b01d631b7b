// The violin's body: a few broad resonances that color the strings' sound, in integers.
//
// Each sample depends on the last, but the filters soon forget how they began, down to the last
// bit. So eight parts of the sound are filtered side by side, each after a lead-in from rest. Where
// a part didn't begin just as the one before it ended, it's done again, a sample at a time.
part lanes

import math { pi }
import cpu/simd512
import ./machine { string_count }
import ./waveguide { audio_rate, max_motion, row_samples }

// Each is a band-pass filter. Neighbors have opposite signs, so that they add between their peaks,
// where they'd otherwise cancel and leave some notes faint.
table Resonance | hertz: Int | quality: F64 | gain: F64 {
  air           | 250        | 2.5          | 0.7
  wood          | 500        | 2.5          | -0.8
  plates        | 1100       | 2.0          | 0.7
  bridge        | 2600       | 1.5          | -1.1
}

pub const resonance_count = 4

// The coefficients of a state-variable filter, in 65,536ths.
pub data Filter { frequency: i32, damping: i32, gain: i32 }

pub const filters = [filter_for(:air), filter_for(:wood), filter_for(:plates), filter_for(:bridge)]

// Floats are only used here, while the program is built.
fn filter_for(resonance: Resonance) -> Filter {
  Filter {
    frequency: fixed(2.0 * (pi * F64(resonance.hertz) / F64(audio_rate)).sin()),
    damping: fixed(1.0 / resonance.quality),
    gain: fixed(resonance.gain / resonance.quality),
  }
}

fn fixed(number: F64) -> i32 {
  i32((number * 65536.0).round().to_int() else panic("it's small"))
}

// All the strings' motion at the bridge.
pub type Mixed = i32 where -string_count * max_motion <= it <= string_count * max_motion
pub type MixedRow = [Mixed; row_samples]

// A row of sound, as 16-bit samples with the low byte first.
pub const row_bytes = 2 * row_samples

// The volume is the same for every tune, and leaves room for four strings at ff.
const volume_shift = 11

pub data Body {
  low: [Int; resonance_count] = [0; resonance_count],
  band: [Int; resonance_count] = [0; resonance_count],
}

const lane_count = 8

// The lanes' states are noted after each span, so that a part that's done again can stop early.
const span_rows = 33
const lead_in_spans = 13

// The least that's worth doing in lanes.
pub const lanes_rows = lane_count * lead_in_spans * span_rows

// The most spans whose states are noted at once. It's a whole piece of the sound.
const max_spans = 96
const max_rows = lane_count * max_spans * span_rows

// Fills `out` with the sound that the strings' motion makes.
pub fn Body.radiate(edit self, mix: [MixedRow], edit out: [u8]) {
  require out.size == mix.size * row_bytes
  claim never allocates

  for number in 0..mix.size.ceil_div(max_rows) {
    @radiate_part(
      mix.chunk_up_to(number, max_rows),
      edit out.chunk_up_to(number, max_rows * row_bytes),
    )
  }
}

fn Body.radiate_part(edit self, mix: [MixedRow], edit out: [u8]) {
  require mix.size <= max_rows, out.size == mix.size * row_bytes

  spans = mix.size / (lane_count * span_rows)
  var noted = [Lanes.at_rest(); max_spans + 1], done = 0
  if mix.size >= lanes_rows and radiate_in_lanes(self, mix, edit noted[..spans + 1], edit out) {
    for lane in 0..lane_count {
      for span in 0..spans {
        if self == noted[span].body(lane) {
          self = noted[spans].body(lane)
          break
        }

        number = lane * spans + span
        @radiate_singly(mix.chunk(number, span_rows), edit out.chunk(number, span_rows * row_bytes))
      }
    }

    done = lane_count * spans * span_rows
  }

  @radiate_singly(mix[done..], edit out[done * row_bytes..])
}

fn Body.radiate_singly(edit self, mix: [MixedRow], edit out: [u8]) {
  claim never allocates

  if @is_at_rest() and mix.all(row => row == [0; row_samples]) {
    out.fill(0)
    return
  }

  var body = self
  for at, row in mix {
    for k, sample in row {
      out.store_le16(at * row_bytes + 2 * k, u16.wrap(body.step(sample)))
    }
  }

  self = body
}

// Whether silence leaves it as it is. Rounding may have stopped it just short of zero.
fn Body.is_at_rest(self) -> Bool {
  var next = copy self
  next.step(0) == 0 and next == self
}

inline fn Body.step(edit self, sample: Int) -> i16 {
  var sound = 0
  for k in 0..resonance_count {
    filter = filters[k]
    @low[k] += (@band[k] * filter.frequency) >> 16
    high = sample - @low[k] - ((@band[k] * filter.damping) >> 16)
    @band[k] += (high * filter.frequency) >> 16
    sound += @band[k] * filter.gain
  }

  i16(clipped(i32((sound + (1 << (volume_shift + 15))) >> (volume_shift + 16))))
}

type Clipped = i32 where -32_767 <= it <= 32_767

// As an amplifier would.
inline fn clipped(sample: i32) -> Clipped { max(min(sample, 32_767), -32_767) }
