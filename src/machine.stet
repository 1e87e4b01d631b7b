// The proposed violin: its four strings, and how long their mechanisms take to move.
import ./pitch { Pitch }
import ./words { Line, Mistake }

pub const string_count = 4

// These are the pitches that a waveguide can sound: C2, a cello's lowest, to C8.
pub const lowest_pitch = 36
pub const highest_pitch = 108

const max_length = 2000
pub const max_rate = 1_000_000
pub const max_drop = 10_000  // ms

type Rate = Int where 1 <= it <= max_rate
type Millimeters = Int where 50 <= it <= max_length
type DropTime = Int where 1000 <= it <= 1000 * max_drop

// A finger's distance from the nut, in micrometers. It's 0 for an open string.
pub type Place = Int where 0 <= it <= max_length * 1000

// One string, with its finger carriage and its bow wheel.
pub data Mechanism {
  open: Pitch,
  highest: Pitch,
  length: Millimeters,
  finger_speed: Rate,        // mm/s
  wheel_speed: Rate,         // mm/s, at the rim
  wheel_acceleration: Rate,  // mm/s each second, both up and down
  drop_time: DropTime,       // microseconds
} where lowest_pitch <= open <= highest <= highest_pitch

pub data Machine { strings: [Mechanism; string_count] }

// How much of a string the finger shuts off to raise it by each number of semitones, out of 2^32.
const stopped_shares: List<u32> = List.filled_by(highest_pitch - lowest_pitch + 1, semitones => {
  share = 1.0 - F64(2.0).pow(-F64(semitones) / 12.0)
  u32((share * F64(1 << 32)).round().to_int() else panic("a share is below 1"))
})

pub fn Mechanism.reaches(self, wanted: Int) -> Bool { @open <= wanted <= @highest }

// Equal temperament: the billionths of a string that are left to sound at each semitone of an
// octave, rounded down. Only claims use these, to judge `stopped_shares`.
const tempered = [
  1_000_000_000, 943_874_312, 890_898_718, 840_896_415, 793_700_525, 749_153_538, 707_106_781,
  667_419_927, 629_960_524, 594_603_557, 561_231_024, 529_731_547,
]

pub proof fn twelve_semitones_halve_a_string(semitones: Int) {
  require 0 <= semitones < 12

  claim tempered[semitones].power(12) << semitones <= 1_000_000_000.power(12)
  claim (tempered[semitones] + 1).power(12) << semitones > 1_000_000_000.power(12)
}

// The micrometers of a string that sound a pitch, in billionths.
pub spec fn sounding_length(string: Mechanism, wanted: Int) -> Int {
  semitones = wanted - string.open
  string.length * 1000 * tempered[semitones % 12] / (1 << (semitones / 12))
}

pub fn Mechanism.place_of(self, wanted: Pitch) -> Place {
  require @reaches(wanted)

  // It's within 1.01 micrometers of the true place, and is the nut only for the open string.
  claim ((@length * 1000 - result) * 1_000_000_000 - sounding_length(self, wanted)).abs()
      <= 1_010_000_000 by {
    cases wanted - @open
  }

  claim (result == 0) == (wanted == @open)
  claim result < @length * 1000

  (@length * 1000 * Int(stopped_shares[wanted - @open])) >> 32
}

pub proof fn a_higher_pitch_is_further_along(string: Mechanism, low: Pitch, high: Pitch) {
  require string.open <= low < high <= string.highest

  claim string.place_of(low) < string.place_of(high)
}

// Returns microseconds.
pub fn Mechanism.travel_time(self, from: Place, to: Place) -> Int {
  // It's the shortest time in which the carriage needn't exceed its speed.
  claim (result - 1) * @finger_speed < (to - from).abs() * 1000 <= result * @finger_speed

  ((to - from).abs() * 1000).ceil_div(@finger_speed)
}

// Returns microseconds.
pub fn Mechanism.spin_time(self, from: u16, to: u16) -> Int {
  claim (result - 1) * @wheel_acceleration < (Int(to) - from).abs() * 1_000_000
  claim (Int(to) - from).abs() * 1_000_000 <= result * @wheel_acceleration

  if from == to { return 0 }
  ((Int(to) - from).abs() * 1_000_000).ceil_div(@wheel_acceleration)
}

pub fn parse(text: Str) -> Machine {
  var strings = List<Mechanism>(), lines = words.lines(text)
  for edit line in lines {
    first = line.next() else continue
    if first != "string" {
      fail line.mistake("expected a line such as '{example_line}'")
    }

    strings.push(read_mechanism(edit line))
  }

  [a, b, c, d] = strings
    else fail Mistake { line: none, message: "a violin has 4 strings, not {strings.size}" }
  Machine { strings: [a, b, c, d] }
}

const example_line = "string G3 to G5 length 328 finger 1000 wheel 600 spin 4000 drop 10"

fn read_mechanism(edit line: Line) -> Mechanism {
  open = read_pitch(edit line)
  line.skip_word("to")
  highest = read_pitch(edit line)
  if not (lowest_pitch <= open <= highest <= highest_pitch) {
    fail line.mistake("a string's range has to go upward, within C2 to C8")
  }

  length = read_setting(edit line, "length", 50, max_length)
  finger_speed = read_setting(edit line, "finger", 1, max_rate)
  wheel_speed = read_setting(edit line, "wheel", 1, max_rate)
  wheel_acceleration = read_setting(edit line, "spin", 1, max_rate)
  drop_time = 1000 * read_setting(edit line, "drop", 1, max_drop)
  if line.next() is some(extra) { fail line.mistake("'{extra}' is past the last setting") }
  Mechanism { open, highest, length, finger_speed, wheel_speed, wheel_acceleration, drop_time }
}

fn read_pitch(edit line: Line) -> Pitch {
  word = line.next() else fail line.mistake("expected a range, such as G3 to G5")
  line.pitch(word)
}

fn read_setting(edit line: Line, name: Str, low: Int, high: Int) -> Int {
  line.skip_word(name)
  line.number_for(name, low, high)
}
