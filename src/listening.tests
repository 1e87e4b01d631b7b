// Measures sound as a tuner would, knowing nothing of how it was made. Samples are at 48 kHz.
import math { tau }

pub fn hertz(pitch: Int) -> F64 { 440.0 * F64(2.0).pow(F64(pitch - 69) / 12.0) }

// The number of samples in some periods of a pitch.
pub fn periods(count: Int, pitch: Int) -> Int {
  (F64(count) * 48_000.0 / hertz(pitch)).to_int() else panic("it's small")
}

// Returns the amplitude and the phase of one frequency, in `size` samples from `start`.
pub fn partial(samples: [Int], start: Int, size: Int, frequency: F64) -> (F64, F64) {
  var real = 0.0, imaginary = 0.0
  for i in 0..size {
    weighted = F64(samples[start + i]) * (0.5 - 0.5 * (tau * F64(i) / F64(size)).cos())
    angle = tau * frequency * F64(start + i) / 48_000.0
    real += weighted * angle.cos()
    imaginary -= weighted * angle.sin()
  }

  (4.0 * (real * real + imaginary * imaginary).sqrt() / F64(size), imaginary.atan2(real))
}

// The amplitude of a pitch's fundamental, in the 16 periods from `start`.
pub fn strength(samples: [Int], start: Int, pitch: Int) -> F64 {
  partial(samples, start, periods(16, pitch), hertz(pitch)).0
}

// How many cents the sound is from a pitch that's within a semitone, in the 16 periods from
// `start`.
pub fn cents_off(samples: [Int], start: Int, pitch: Int) -> F64 {
  size = periods(8, pitch)
  (_, early) = partial(samples, start, size, hertz(pitch))
  (_, late) = partial(samples, start + size, size, hertz(pitch))
  turns = (late - early) / tau
  (1200.0 * (1.0 + (turns - turns.round()) / 8.0).log2()).abs()
}
