// What a score and a machine file have in common: both are lines of words, with comments.
import ./pitch { Pitch }

pub data Mistake {
  line: Int?,  // none if the whole file is at fault
  message: Text,
}

// The words of one line that haven't been read yet.
pub type Line { pub readonly number: Int, words: List<Str>, at: Size = 0 }

// A word that begins with # starts a comment. A # inside a word is a sharp.
pub fn lines(text: Str) -> List<Line> {
  var found = List<Line>()
  for index, line in text.trim_prefix("\u{feff}").lines() {
    var words = line.words().list()
    if words.find_where(word => word.starts_with("#")) is some(comment) { words.truncate(comment) }
    found.push(Line { number: index + 1, words })
  }

  found
}

pub fn Line.next(edit self) -> Text? {
  word = try @words.get(@at)
  @at += 1
  word
}

pub fn Line.mistake(self, message: Str) -> Mistake { Mistake { line: @number, message } }

pub fn Line.skip_word(edit self, wanted: Str) {
  if @next() != wanted { fail @mistake("expected '{wanted}' next") }
}

// Reads the value that follows the word `setting`.
pub fn Line.number_for(edit self, setting: Str, low: Int, high: Int) -> Int {
  claim if succeeds { low <= result <= high }

  if @next() is some(word) and word.to_int() is some(number) and low <= number <= high {
    return number
  }

  fail @mistake("{setting} needs a whole number from {low} to {high.with_commas()}")
}

pub fn Line.pitch(self, word: Str) -> Pitch {
  pitch.parse(word) else fail @mistake("'{word}' isn't a pitch, such as C4, F#5 or Bb3")
}

test "a comment ends a line, but a sharp doesn't" {
  found = lines("\u{feff}F#4  G4 # A4\r\n\n#B4\n\tC5")
  expect found.map(line => line.words.join(",")) == ["F#4,G4", "", "", "C5"]
  expect found.map(line => line.number) == [1, 2, 3, 4]
}
