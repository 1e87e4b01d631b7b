// Pitches, numbered in semitones as in MIDI, where middle C (C4) is 60.

pub type Pitch = Int where 12 <= it <= 131  // C0 to B9

const names: List<Text> = ["C", "C#", "D", "Eb", "E", "F", "F#", "G", "Ab", "A", "Bb", "B"]

table semitones_above_c(letter: u8) -> Int? {
  'C'  => 0
  'D'  => 2
  'E'  => 4
  'F'  => 5
  'G'  => 7
  'A'  => 9
  'B'  => 11
  else => none
}

// Reads a name such as C4, F#5 or Bb3.
pub fn parse(text: Str) -> Pitch? {
  (letter, accidental, digit) = match text.bytes {
    [first, last] => (first, 0, last)
    [first, '#', last] => (first, 1, last)
    [first, 'b', last] => (first, -1, last)
    else => return none
  }

  octave = Int(try digit.to_digit(10))
  semitone = try semitones_above_c(letter)
  Pitch.of(12 * (octave + 1) + semitone + accidental)
}

pub fn name(pitch: Pitch) -> Text { "{names[pitch % 12]}{pitch / 12 - 1}" }

expect parse("C4") == 60 and parse("A4") == 69 and parse("G3") == 55
expect parse("F#5") == 78 and parse("Gb5") == 78 and parse("B#3") == 60
expect parse(each("", "C", "H4", "c4", "C44", "C##4", "Cb0", "B#9")) is none

test "a pitch's name reads back as that pitch" {
  for pitch in 12..=131 { expect parse(name(pitch)) == pitch }
}
