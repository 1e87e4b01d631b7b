// What a score and a machine file have in common: both are lines of words, with comments.
import ./pitch { Pitch }

pub data Mistake {
  line: Int?,  // none if the whole file is at fault
  message: Text,
}

// The words of one line that haven't been read yet.
pub type Line { pub readonly number: Int, text: Str, at: Size = 0 }

// A line ends with LF, CR LF or CR.
pub fn lines(text: Str) -> List<Line> {
  var found = List<Str>()
  for line in text.trim_prefix("\u{feff}").lines() {
    for piece in line.split('\r') { found.push(piece) }
  }

  List.filled_by(found.size, index => Line { number: index + 1, text: found[index] })
}

const space = ascii_set(" \t\u{c}")

// A word that begins with # starts a comment. A # inside a word is a sharp.
pub fn Line.next(edit self) -> Text? {
  var start = @at
  while start < @text.size and space.has(@text[start]) { start += 1 }
  if start == @text.size or @text[start] == '#' { return none }
  var end = start
  while end < @text.size and not space.has(@text[end]) { end += 1 }
  @at = end
  @text[start..end]
}

pub fn Line.mistake(self, message: Str) -> Mistake { Mistake { line: @number, message } }

pub fn Line.skip_word(edit self, wanted: Str) {
  if @next() != wanted { fail @mistake("expected '{wanted}' next") }
}

// Reads the value that follows the word `setting`.
pub fn Line.number_for(edit self, setting: Str, low: Int, high: Int) -> Int {
  claim if succeeds { low <= result <= high }

  if @next() is some(word) and word.to_int() is some(number) and low <= number <= high {
    return number
  }

  fail @mistake("{setting} needs a whole number from {low} to {high.with_commas()}")
}

// The same, for a value that may be on a later line. `setting` is on the first.
pub fn number_for(edit lines: [Line], setting: Str, low: Int, high: Int) -> Int {
  require lines.size > 0

  claim if succeeds { low <= result <= high }

  at = lines.find_where(line => line.has_next()) else 0
  lines[at].number_for(setting, low, high)
}

fn Line.has_next(self) -> Bool {
  var rest = copy self
  rest.next() is not none
}

pub fn Line.pitch(self, word: Str) -> Pitch {
  pitch.parse(word) else fail @mistake("'{word}' isn't a pitch, such as C4, F#5 or Bb3")
}

test "a comment ends a line, but a sharp doesn't" {
  var found = List<Text>(), all = lines("\u{feff}F#4  G4 # A4\r\n\n#B4\n\tC5\u{c}D5\u{b}é\r E5")
  for edit line in all {
    while line.next() is some(word) { found.push("{line.number} {word}") }
  }

  expect found == ["1 F#4", "1 G4", "4 C5", "4 D5\u{b}é", "5 E5"]
  expect all.map(line => line.number) == [1, 2, 3, 4, 5]
}
