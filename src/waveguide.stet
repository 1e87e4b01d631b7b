// A bowed string as a digital waveguide, in integers.
//
// The bow divides the string in two. Each part is a circular buffer that holds the velocity wave on
// its way from the bow to that end and back, upside down. Where the returning waves meet, the
// rosin's friction adds to both.
import ./machine { Mechanism, Place, highest_pitch, lowest_pitch }

// The strings run at twice the audio's rate, which keeps the highest notes in tune.
pub const audio_rate = 48_000
const step_rate = 2 * audio_rate

// The mechanisms are looked at once for each block of audio samples.
pub const block_size = 24
pub type Block = [Int; block_size]

// Holds one period of the lowest string, which is 1,468 steps.
const buffer_size = 2048

// The time for a wave to go around the whole string, in 65,536ths of a step.
pub type Period = Int where 16 << 16 <= it < buffer_size << 16

// Velocities are in these parts of a mm/s.
const velocity_unit = 1024

// The bow's distance from the bridge, in sixteenths of the vibrating length. With this and the
// friction curve below, every pitch settles into a clean tone in about twenty periods.
const bow_sixteenths = 3

// Floats are only used here, while the program is built.
const open_periods: List<Int> = List.filled_by(highest_pitch - lowest_pitch + 1, above => {
  hertz = 440.0 * F64(2.0).pow(F64(lowest_pitch + above - 69) / 12.0)
  (F64(step_rate << 16) / hertz).round().to_int() else panic("a period is small")
})

// The share of the slip that friction takes up, out of 2^15, for each slip in 128ths of the rim's
// speed. The curve is (0.75 + 0.4 slip)^-4, and the string sticks to the wheel where that's
// above 1.
const grip_count = 2048

const grips: [u16; grip_count] = friction_curve()

fn friction_curve() -> [u16; grip_count] {
  var curve = [u16(0); grip_count]
  for slip in 0..grip_count {
    curve[slip] = u16(min((640.pow(4) << 15) / (480 + 2 * slip).pow(4), 1 << 15))
  }

  curve
}

// A finger shortens the string, and the period with it.
pub fn period_of(string: Mechanism, finger: Place) -> Period {
  length = string.length * 1000
  open_periods[string.open - lowest_pitch] * (length - finger) / length
}

// After this many microseconds without the bow, the string is too quiet for 16 bits.
pub fn ring_time(string: Mechanism) -> Int {
  200 * period_of(string, 0) * 1_000_000 / (step_rate << 16)
}

pub type RimSpeed = Int where 1 <= it <= 1000

pub type Contact =
  | bowed(RimSpeed)
  | free
  | damped  // by a felt, while the next note is prepared

pub type Waveguide {
  to_finger: [i32; buffer_size] = [0; buffer_size],
  to_bridge: [i32; buffer_size] = [0; buffer_size],
  head: u16 = 0,  // where the next step is written. It wraps.
  // What reached the bridge in the last two steps.
  recent: i32 = 0,
  older: i32 = 0,
}

pub fn Waveguide.new() -> Waveguide { Waveguide {} }

// Adds a block of the string's motion at the bridge to `mix`, while its period goes from `first` to
// `last`.
pub fn Waveguide.play(edit self, first: Period, last: Period, contact: Contact, edit mix: Block) {
  claim never allocates

  match contact {
    :bowed(rim_speed) => {
      // The bow presses harder as it goes faster, so the friction curve scales with the rim's
      // speed.
      rim = rim_speed * velocity_unit
      per_rim = (128 << 24) / rim
      @run(first, last, 15, edit mix, velocity => {
        slip = rim - velocity
        (slip * grips[min((slip.abs() * per_rim) >> 24, grip_count - 1)]) >> 15
      })
    }
    :free => @run(first, last, 15, edit mix, _ => 0)
    :damped => @run(first, last, 8, edit mix, _ => 0)
  }
}

// The bridge reflects `kept` sixteenths of each wave. `push` is given the string's velocity under
// the bow, and returns what the bow adds to it.
inline fn Waveguide.run(
  edit self,
  first: Period,
  last: Period,
  kept: u8,
  edit mix: Block,
  push: fn(Int) -> Int,
) {
  // The bridge's filter takes up one step of the period. It's symmetric, so it delays all harmonics
  // alike, which a recursive filter wouldn't, and the high notes would go out of tune.
  var delay = first - (1 << 16), head = @head, recent = @recent, older = @older
  glide = (last - first) / (2 * block_size)
  for edit sample in mix {
    for _ in 0..2 {
      bridge_delay = (delay * bow_sixteenths) >> 4
      arriving = tap(@to_bridge, head, bridge_delay)
      smoothed = Int(arriving) + 2 * Int(recent) + older
      (older, recent) = (recent, arriving)
      from_bridge = -((smoothed * kept) >> 6)
      from_finger = -Int(tap(@to_finger, head, delay - bridge_delay))
      added = push(from_bridge + from_finger)
      @to_finger[head % buffer_size] = i32(from_bridge + added)
      @to_bridge[head % buffer_size] = i32(from_finger + added)
      head +%= 1
      delay += glide
      sample += smoothed
    }
  }

  (@head, @recent, @older) = (head, recent, older)
}

// Returns what was written `delay` 65,536ths of a step ago, between the two nearest steps.
inline fn tap(buffer: [i32; buffer_size], head: u16, delay: Int) -> i32 {
  at = head -% u16.wrap(delay >> 16)
  newer = Int(buffer[at % buffer_size])
  older = Int(buffer[(at -% 1) % buffer_size])
  i32(newer + (((older - newer) * (delay & 0xffff)) >> 16))
}
