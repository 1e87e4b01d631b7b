// A bowed string as a digital waveguide, in integers.
//
// The bow divides the string in two. Each part is a circular buffer that holds the velocity wave on
// its way from the bow to that end and back, upside down. Where the returning waves meet, the
// rosin's friction adds to both.
//
// A wave takes many steps to come back, so a row of 16 steps is worked out at once, in vectors.
import cpu/simd
import cpu/simd512
import ./machine { Mechanism, Place, highest_pitch, lowest_pitch }

// The strings run at twice the audio's rate, which keeps the highest notes in tune.
pub const audio_rate = 48_000
const step_rate = 2 * audio_rate

// The mechanisms are looked at once for each block of audio samples.
pub const block_size = 24

// In microseconds. Any bow's drop takes longer, so the finger is in place a whole block early.
pub const block_time = block_size * 1_000_000 / audio_rate

// The number of the first block that starts at or after a time.
pub fn block_at(time: Int) -> Int { time.ceil_div(block_time) }

const row_steps = 16
pub const row_samples = row_steps / 2
pub const block_rows = block_size / row_samples

// The time for a wave to go around the whole string, in 65,536ths of a step. The lowest string
// takes 1,468 steps.
pub type Period = Int where 16 << 16 <= it < 2048 << 16

// Velocities are in these parts of a mm/s.
const velocity_unit = 1024

// The bow is three sixteenths of the vibrating length from the bridge. With this and the
// friction curve below, every pitch settles into a clean tone in about twenty periods.
inline fn bridge_share(delay: Delay) -> Delay { (3 * delay) >> 4 }

inline fn finger_share(delay: Delay) -> Delay { delay - bridge_share(delay) }

// Floats are only used here, while the program is built.
const open_periods: List<Int> = List.filled_by(highest_pitch - lowest_pitch + 1, above => {
  hertz = 440.0 * F64(2.0).pow(F64(lowest_pitch + above - 69) / 12.0)
  (F64(step_rate << 16) / hertz).round().to_int() else panic("a period is small")
})

// The share of the slip that friction takes up, out of 2^30, for each slip in 128ths of the rim's
// speed. The curve is (0.75 + 0.4 slip)^-4, and the string sticks to the wheel where that's
// above 1.
const grip_count = 2048

const grips: [NonNegative; grip_count] = friction_curve()

fn friction_curve() -> [NonNegative; grip_count] {
  var curve: [NonNegative; grip_count] = [0; grip_count]
  for slip in 0..grip_count {
    curve[slip] = i32(min((640.pow(4) << 15) / (480 + 2 * slip).pow(4), 1 << 15) << 15)
  }

  curve
}

// The period of a pitch that's exactly in tune.
pub fn period_at(pitch: Int) -> Period { open_periods[pitch - lowest_pitch] }

// A finger shortens the string, and the period with it.
pub fn period_of(string: Mechanism, finger: Place) -> Period {
  claim result == exact_period(string, finger)

  length = string.length * 1000
  open_periods[string.open - lowest_pitch] * (length - finger) / length
}

// The same for claims, which need a period for a finger that's anywhere.
pub spec fn exact_period(string: Mechanism, finger: Int) -> Int {
  left = string.length * 1000 - finger
  open_periods[string.open - lowest_pitch] * left / (string.length * 1000)
}

// After this many microseconds without the bow, the string is too quiet for 16 bits.
pub fn ring_time(string: Mechanism) -> Int {
  200 * period_of(string, 0) * 1_000_000 / (step_rate << 16)
}

pub type RimSpeed = Int where 1 <= it <= 1000

pub type Contact =
  | bowed(RimSpeed)
  | free
  | damped  // by a felt, while the next note is prepared

// Friction adds at most this much to a wave, and the bridge takes a sixteenth off it. So the waves
// can't outgrow the limits below, and all that's made from them fits in 32 bits.
const max_push = 700_000

type Push = i32 where -max_push <= it <= max_push
type Reflection = i32 where -30 * max_push <= it <= 30 * max_push
type FingerWave = i32 where -31 * max_push <= it <= 31 * max_push
type BridgeWave = i32 where -32 * max_push <= it <= 32 * max_push
type Slip = i32 where -64 * max_push <= it <= 64 * max_push
type Smoothed = i32 where -128 * max_push <= it <= 128 * max_push

// An audio sample of one string's motion at the bridge.
pub const max_motion = 256 * max_push
pub type Motion = i32 where -max_motion <= it <= max_motion
pub type Row = [Motion; row_samples]

type NonNegative = i32 where it >= 0

// A time in 65,536ths of a step.
type Delay = i32 where 0 <= it < 2048 << 16

// Each circular buffer is followed by a copy of its first row, so that any row can be read whole.
const finger_steps = 2048
const bridge_steps = 512

type Head = Int where 0 <= it <= finger_steps - row_steps

pub type Waveguide {
  to_finger: [FingerWave; finger_steps + row_steps] = [0; finger_steps + row_steps],
  to_bridge: [BridgeWave; bridge_steps + row_steps] = [0; bridge_steps + row_steps],
  arrived: [BridgeWave; row_steps] = [0; row_steps],  // what reached the bridge in the last row
  head: Head = 0,                                     // where the next row is written
}

pub fn Waveguide.new() -> Waveguide { Waveguide {} }

// Rounding down leaves a damped string just short of zero, and it then stays there.
pub const resting_motion = -8

pub fn Waveguide.at_rest() -> Waveguide {
  Waveguide {
    to_finger: [1; finger_steps + row_steps],
    to_bridge: [-1; bridge_steps + row_steps],
    arrived: [-1; row_steps],
  }
}

// The waves that are still on their way, newest first. They're all that a string's sound depends
// on, as long as its period is no longer than the one that they were taken for.
pub data Waves {
  to_finger: List<FingerWave>,
  to_bridge: List<BridgeWave>,
  arrived: [BridgeWave; 2],
}

pub fn Waveguide.waves(self, period: Period) -> Waves {
  // An extra step allows for rounding, since a shorter string's share isn't always shorter.
  delay = delay_of(period)
  Waves {
    to_finger: List.filled_by(Int(finger_share(delay) >> 16) + 2, age => @sent_to_finger(age)),
    to_bridge: List.filled_by(Int(bridge_share(delay) >> 16) + 2, age => @sent_to_bridge(age)),
    arrived: [@arrived[row_steps - 1], @arrived[row_steps - 2]],
  }
}

pub fn Waveguide.has(self, waves: Waves) -> Bool {
  if waves.arrived != [@arrived[row_steps - 1], @arrived[row_steps - 2]] { return false }
  for age, wave in waves.to_finger {
    if @sent_to_finger(age) != wave { return false }
  }

  for age, wave in waves.to_bridge {
    if @sent_to_bridge(age) != wave { return false }
  }

  true
}

// Any older waves are lost.
pub fn Waveguide.restore(edit self, waves: Waves) {
  @to_finger.fill(0)
  @to_bridge.fill(0)

  // Starting from the last row leaves the first row, and its copy, alone.
  @head = finger_steps - row_steps
  for age, wave in waves.to_finger { @to_finger[@head - 1 - age] = wave }
  for age, wave in waves.to_bridge { @to_bridge[bridge_steps - row_steps - 1 - age] = wave }
  (@arrived[row_steps - 1], @arrived[row_steps - 2]) = (waves.arrived[0], waves.arrived[1])
}

fn Waveguide.sent_to_finger(self, age: Size) -> FingerWave {
  @to_finger[(@head - 1 - age) & (finger_steps - 1)]
}

fn Waveguide.sent_to_bridge(self, age: Size) -> BridgeWave {
  @to_bridge[(@head - 1 - age) & (bridge_steps - 1)]
}

// Fills `out` with the string's motion while its finger is still.
pub simd fn Waveguide.hold(edit self, period: Period, contact: Contact, edit out: [Row]) {
  claim never allocates

  simd512.enable()
  simd.enable_gathers()
  delay = delay_of(period)
  bridge_delay = bridge_share(delay)
  finger_delay = finger_share(delay)
  passes = passes_for(delay)
  if bridge_delay < (2 * row_steps) << 16 {
    places = places_in_two_rows(bridge_delay)
    @run(
      contact,
      passes,
      edit out,
      (buffer, head, _) => read_finger_side(buffer, head, finger_delay),
      (buffer, head, _) => read_recent(buffer, head, bridge_delay, places),
    )
  } else {
    @run(
      contact,
      1,
      edit out,
      (buffer, head, _) => read_finger_side(buffer, head, finger_delay),
      (buffer, head, _) => read_bridge_side(buffer, head, bridge_delay),
    )
  }
}

// Fills `out` with the string's motion while its finger moves. `periods` has the period at the
// start of each block, and at the end of the last.
pub simd fn Waveguide.glide(edit self, periods: [Period], contact: Contact, edit out: [Row]) {
  require out.size == (periods.size - 1) * block_rows
  claim never allocates

  simd512.enable()
  simd.enable_gathers()
  for block in 0..periods.size - 1 {
    (first, last) = (delay_of(periods[block]), delay_of(periods[block + 1]))
    change = (last - first) / (2 * block_size)
    starts: [Delay; block_rows] = [
      first,
      first + row_steps * change,
      first + 2 * row_steps * change,
    ]
    @run(
      contact,
      passes_for(min(first, last)),
      edit out.chunk(block, block_rows),
      (buffer, head, row) => read_gliding_finger_side(buffer, head, starts[row], change),
      (buffer, head, row) => read_gliding_bridge_side(buffer, head, starts[row], change),
    )
  }
}

// `first` is the whole string's delay at the row's first step, and each step adds `change`. The
// waves are usually side by side, and are only gathered where the delay passes a whole step.
inline fn read_gliding_finger_side(
  buffer: FingerBuffer,
  head: Head,
  first: Delay,
  change: i32,
) -> [FingerWave; row_steps] {
  var delays = delays_in_row(first, change)
  for k in 0..row_steps { delays[k] = finger_share(delays[k]) }
  var newer: [FingerWave; row_steps] = [0; row_steps], older = copy newer, waves = copy newer
  steps = finger_share(first) >> 16
  var is_uneven = false
  for k in 0..row_steps { is_uneven |= delays[k] >> 16 != steps }
  if is_uneven {
    for k in 0..row_steps {
      at = Int((i32(head) + i32(k) - (delays[k] >> 16) - 1) & (finger_steps - 1))
      (newer[k], older[k]) = (buffer[at + 1], buffer[at])
    }
  } else {
    at = (head - Int(steps) - 1) & (finger_steps - 1)
    for k in 0..row_steps { newer[k] = buffer[at + k + 1] }
    for k in 0..row_steps { older[k] = buffer[at + k] }
  }

  for k in 0..row_steps {
    waves[k] = between_finger_waves(newer[k], older[k], delays[k])
  }

  waves
}

inline fn read_gliding_bridge_side(
  buffer: BridgeBuffer,
  head: Head,
  first: Delay,
  change: i32,
) -> [BridgeWave; row_steps] {
  var delays = delays_in_row(first, change)
  for k in 0..row_steps { delays[k] = bridge_share(delays[k]) }
  var newer: [BridgeWave; row_steps] = [0; row_steps], older = copy newer, waves = copy newer
  steps = bridge_share(first) >> 16
  var is_uneven = false
  for k in 0..row_steps { is_uneven |= delays[k] >> 16 != steps }
  if is_uneven {
    for k in 0..row_steps {
      at = Int((i32(head) + i32(k) - (delays[k] >> 16) - 1) & (bridge_steps - 1))
      (newer[k], older[k]) = (buffer[at + 1], buffer[at])
    }
  } else {
    at = (head - Int(steps) - 1) & (bridge_steps - 1)
    for k in 0..row_steps { newer[k] = buffer[at + k + 1] }
    for k in 0..row_steps { older[k] = buffer[at + k] }
  }

  for k in 0..row_steps {
    waves[k] = between_bridge_waves(newer[k], older[k], delays[k])
  }

  waves
}

inline fn delays_in_row(first: Delay, change: i32) -> [Delay; row_steps] {
  var delays: [Delay; row_steps] = [0; row_steps]
  for k in 0..row_steps { delays[k] = first + i32(k) * change }
  delays
}

// The bridge's filter takes up one step of the period. It's symmetric, so it delays all harmonics
// alike, which a recursive filter wouldn't, and the high notes would go out of tune.
inline fn delay_of(period: Period) -> Delay { i32(period - (1 << 16)) }

// On a short string, a wave comes back from the bridge within its own row. Such a row is worked out
// several times over, and each pass gets more of its steps right.
inline fn passes_for(delay: Delay) -> Int {
  steps = bridge_share(delay) >> 16
  if steps >= 16 { 1 } else if steps >= 8 { 2 } else if steps >= 4 { 4 } else { 8 }
}

type FingerBuffer = [FingerWave; finger_steps + row_steps]
type BridgeBuffer = [BridgeWave; bridge_steps + row_steps]

// The two functions return the waves that come back to the bow during a row, which they're given
// the number of. Each contact gets a loop of its own.
inline fn Waveguide.run(
  edit self,
  contact: Contact,
  passes: Int,
  edit out: [Row],
  read_finger: fn(FingerBuffer, Head, Size) -> [FingerWave; row_steps],
  read_bridge: fn(BridgeBuffer, Head, Size) -> [BridgeWave; row_steps],
) {
  match contact {
    :bowed(rim_speed) =>
      @run_rows(false, Bow.new(rim_speed), passes, edit out, read_finger, read_bridge)
    :free => @run_rows(false, none, passes, edit out, read_finger, read_bridge)
    :damped => @run_rows(true, none, passes, edit out, read_finger, read_bridge)
  }
}

inline fn Waveguide.run_rows(
  edit self,
  is_damped: Bool,
  bow: Bow?,
  passes: Int,
  edit out: [Row],
  read_finger: fn(FingerBuffer, Head, Size) -> [FingerWave; row_steps],
  read_bridge: fn(BridgeBuffer, Head, Size) -> [BridgeWave; row_steps],
) {
  var head: Head = @head, before = @arrived
  for row in 0..out.size {
    var arrived: [BridgeWave; row_steps] = [0; row_steps]
    var smoothed: [Smoothed; row_steps] = [0; row_steps]
    for _ in 0..passes {
      at_finger = read_finger(@to_finger, head, row)
      arrived = read_bridge(@to_bridge, head, row)
      smoothed = smooth(before, arrived)
      var at_bridge: [Reflection; row_steps] = [0; row_steps]
      for k in 0..row_steps { at_bridge[k] = reflected(smoothed[k], is_damped) }
      var pushes: [Push; row_steps] = [0; row_steps]
      if bow is some(wheel) { pushes = wheel.pushes(at_finger, at_bridge) }
      var to_finger: [FingerWave; row_steps] = [0; row_steps]
      var to_bridge: [BridgeWave; row_steps] = [0; row_steps]
      for k in 0..row_steps { to_finger[k] = pushes[k] - at_bridge[k] }
      for k in 0..row_steps { to_bridge[k] = pushes[k] - at_finger[k] }
      bridge_head = head & (bridge_steps - row_steps)
      for k in 0..row_steps { @to_bridge[bridge_head + k] = to_bridge[k] }
      for k in 0..row_steps { @to_finger[head + k] = to_finger[k] }
      if bridge_head == 0 {
        for k in 0..row_steps { @to_bridge[bridge_steps + k] = to_bridge[k] }
        if head == 0 {
          for k in 0..row_steps { @to_finger[finger_steps + k] = to_finger[k] }
        }
      }
    }

    var samples: Row = [0; row_samples]
    for k in 0..row_samples { samples[k] = smoothed[2 * k] + smoothed[2 * k + 1] }
    out[row] = samples
    before = arrived
    head = (head + row_steps) & (finger_steps - row_steps)
  }

  (@head, @arrived) = (head, before)
}

inline fn read_finger_side(
  buffer: FingerBuffer,
  head: Head,
  delay: Delay,
) -> [FingerWave; row_steps] {
  at = (head - Int(delay >> 16) - 1) & (finger_steps - 1)
  var newer: [FingerWave; row_steps] = [0; row_steps], older = copy newer, waves = copy newer
  for k in 0..row_steps { newer[k] = buffer[at + k + 1] }
  for k in 0..row_steps { older[k] = buffer[at + k] }
  for k in 0..row_steps { waves[k] = between_finger_waves(newer[k], older[k], delay) }
  waves
}

inline fn read_bridge_side(
  buffer: BridgeBuffer,
  head: Head,
  delay: Delay,
) -> [BridgeWave; row_steps] {
  at = (head - Int(delay >> 16) - 1) & (bridge_steps - 1)
  var newer: [BridgeWave; row_steps] = [0; row_steps], older = copy newer, waves = copy newer
  for k in 0..row_steps { newer[k] = buffer[at + k + 1] }
  for k in 0..row_steps { older[k] = buffer[at + k] }
  for k in 0..row_steps { waves[k] = between_bridge_waves(newer[k], older[k], delay) }
  waves
}

type PlaceInTwoRows = u32 where it < 2 * row_steps - 1

inline fn places_in_two_rows(delay: Delay) -> [PlaceInTwoRows; row_steps] {
  first = u32((-(delay >> 16) - 1) & (row_steps - 1))
  var places: [PlaceInTwoRows; row_steps] = [0; row_steps]
  for k in 0..row_steps { places[k] = first + u32(k) }
  places
}

// A read that straddles rows which were only just written would have to wait until they reach the
// cache. So this reads the two rows as they were written, and picks from them.
inline fn read_recent(
  buffer: BridgeBuffer,
  head: Head,
  delay: Delay,
  places: [PlaceInTwoRows; row_steps],
) -> [BridgeWave; row_steps] {
  at = head - Int(delay >> 16) - 1
  (first, second) = (at & (bridge_steps - row_steps), (at + row_steps) & (bridge_steps - row_steps))
  var both: [BridgeWave; 2 * row_steps] = [0; 2 * row_steps]
  for k in 0..row_steps { both[k] = buffer[first + k] }
  for k in 0..row_steps { both[row_steps + k] = buffer[second + k] }
  var newer: [BridgeWave; row_steps] = [0; row_steps], older = copy newer, waves = copy newer
  for k in 0..row_steps { newer[k] = both[Int(places[k] + 1)] }
  for k in 0..row_steps { older[k] = both[Int(places[k])] }
  for k in 0..row_steps { waves[k] = between_bridge_waves(newer[k], older[k], delay) }
  waves
}

// The bridge reflects 15 sixteenths of a wave, or 8 under the felt. Smoothing has multiplied it
// by 4.
inline fn reflected(smoothed: Smoothed, is_damped: Bool) -> Reflection {
  if is_damped { smoothed >> 3 } else { ((smoothed << 4) - smoothed) >> 6 }
}

// The top half of a product, which vectors are quick at.
inline fn high_product(a: i32, b: i32) -> i32 { i32((Int(a) * Int(b)) >> 32) }

inline fn between_finger_waves(newer: FingerWave, older: FingerWave, delay: Delay) -> FingerWave {
  newer + high_product(2 * (older - newer), (delay & 0xffff) << 15)
}

inline fn between_bridge_waves(newer: BridgeWave, older: BridgeWave, delay: Delay) -> BridgeWave {
  newer + high_product(2 * (older - newer), (delay & 0xffff) << 15)
}

// The bridge's filter, which adds each step to the two before it with weights of 1, 2 and 1.
inline fn smooth(
  before: [BridgeWave; row_steps],
  arrived: [BridgeWave; row_steps],
) -> [Smoothed; row_steps] {
  var recent = copy arrived, older = copy arrived, smoothed: [Smoothed; row_steps] = [0; row_steps]
  for k in 0..row_steps {
    recent[k] = if k < 1 { before[k + 15] } else { arrived[k - 1] }
  }

  for k in 0..row_steps {
    older[k] = if k < 2 { before[k + 14] } else { arrived[k - 2] }
  }

  for k in 0..row_steps {
    smoothed[k] = (arrived[k] + older[k]) + (recent[k] + recent[k])
  }

  smoothed
}

// The bow presses harder as it goes faster, so the friction curve scales with the rim's speed.
data Bow {
  rim: i32 where 0 < it <= 1000 * velocity_unit,
  per_rim: NonNegative,  // 128 / rim, out of 2^32
  sticks_within: i32 where 0 < it <= max_push,
}

inline fn Bow.new(rim_speed: RimSpeed) -> Bow {
  rim = i32(rim_speed * velocity_unit)
  Bow { rim, per_rim: i32(((128 << 24) / Int(rim)) << 8), sticks_within: rim / 8 * 5 }
}

// Returns what friction adds to the waves, which come back upside down from the string's ends.
inline fn Bow.pushes(
  self,
  at_finger: [FingerWave; row_steps],
  at_bridge: [Reflection; row_steps],
) -> [Push; row_steps] {
  Bow { rim, per_rim, sticks_within } = self
  var slips: [Slip; row_steps] = [0; row_steps], pushes: [Push; row_steps] = [0; row_steps]
  for k in 0..row_steps { slips[k] = rim + at_finger[k] + at_bridge[k] }

  // For most of each period the string sticks to the wheel, and friction takes up the whole slip.
  var is_slipping = false
  for k in 0..row_steps {
    pushes[k] = max(min(slips[k], sticks_within), -sticks_within)
  }

  for k in 0..row_steps { is_slipping |= pushes[k] != slips[k] }
  if not is_slipping { return pushes }

  var sizes: [NonNegative; row_steps] = [0; row_steps], places = copy sizes, shares = copy sizes
  var added = [i32(0); row_steps]
  for k in 0..row_steps { sizes[k] = i32(slips[k].abs()) }
  for k in 0..row_steps { places[k] = high_product(sizes[k], per_rim) }
  for k in 0..row_steps { shares[k] = grips[Int(min(places[k], grip_count - 1))] }
  for k in 0..row_steps { added[k] = high_product(4 * slips[k], shares[k]) }

  // This is the guard on a Push, written out so that it stays in vectors.
  var is_too_hard = false
  for k in 0..row_steps { pushes[k] = max(min(added[k], max_push), -max_push) }
  for k in 0..row_steps { is_too_hard |= pushes[k] != added[k] }
  if is_too_hard { panic("the friction curve peaks below max_push") }
  pushes
}
