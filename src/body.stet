// The violin's body: a few broad resonances that color the strings' sound, in integers.
import math { pi }
import ./waveguide { audio_rate }

// Each is a band-pass filter. Neighbors have opposite signs, so that they add between their peaks,
// where they'd otherwise cancel and leave some notes faint.
table Resonance | hertz: Int | quality: F64 | gain: F64 {
  air           | 250        | 2.5          | 0.7
  wood          | 500        | 2.5          | -0.8
  plates        | 1100       | 2.0          | 0.7
  bridge        | 2600       | 1.5          | -1.1
}

pub const resonance_count = 4

// The coefficients of a state-variable filter, in 65,536ths.
pub data Filter { frequency: i32, damping: i32, gain: i32 }

pub const filters = [filter_for(:air), filter_for(:wood), filter_for(:plates), filter_for(:bridge)]

// Floats are only used here, while the program is built.
fn filter_for(resonance: Resonance) -> Filter {
  Filter {
    frequency: fixed(2.0 * (pi * F64(resonance.hertz) / F64(audio_rate)).sin()),
    damping: fixed(1.0 / resonance.quality),
    gain: fixed(resonance.gain / resonance.quality),
  }
}

fn fixed(number: F64) -> i32 {
  i32((number * 65536.0).round().to_int() else panic("it's small"))
}

pub type Body {
  low: [Int; resonance_count] = [0; resonance_count],
  band: [Int; resonance_count] = [0; resonance_count],
}

pub fn Body.new() -> Body { Body {} }

// Replaces the strings' motion at the bridge with the sound that it makes.
pub fn Body.radiate(edit self, edit block: [Int]) {
  claim never allocates

  var low = @low, band = @band
  for edit sample in block {
    var sound = 0
    for k in 0..resonance_count {
      filter = filters[k]
      low[k] += (band[k] * filter.frequency) >> 16
      high = sample - low[k] - ((band[k] * filter.damping) >> 16)
      band[k] += (high * filter.frequency) >> 16
      sound += band[k] * filter.gain
    }

    sample = sound >> 16
  }

  (@low, @band) = (low, band)
}
