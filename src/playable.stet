// What it means that a violin can play a tune. The claims about the verdict and about a fit's
// figures all rest on this, and none of it runs.
import ./machine { Machine }
import ./score { Note }
import ./search { StringIndex }
import ./track { can_follow, can_play }

// Whether some choice of a string for each note plays them all, taking them in their order.
pub spec fn is_playable(violin: Machine, notes: [Note]) -> Bool {
  any strings: List<StringIndex> { plays_all(violin, notes, strings) }
}

pub spec fn plays_all(violin: Machine, notes: [Note], strings: [StringIndex]) -> Bool {
  strings.size == notes.size and every index, note in notes {
    can_play(violin.strings[strings[index]], note) and every earlier in 0..index {
      if is_last_on(strings, strings[index], earlier, index) {
        can_follow(violin.strings[strings[index]], notes[earlier], note)
      }
    }
  }
}

// Whether the note at `earlier` is the last that a string plays before the one at `index`.
pub spec fn is_last_on(strings: [StringIndex], s: Int, earlier: Int, index: Int) -> Bool {
  0 <= earlier < index <= strings.size
    and strings[earlier] == s
    and every between in earlier + 1..index { strings[between] != s }
}

// So `is_playable` isn't so strict that nothing meets it.
pub proof fn a_tune_that_one_string_can_play_is_playable(
  violin: Machine,
  notes: [Note],
  s: StringIndex,
) {
  require every note in notes { can_play(violin.strings[s], note) }
  require every index in 1..notes.size {
    can_follow(violin.strings[s], notes[index - 1], notes[index])
  }

  claim is_playable(violin, notes)

  prove plays_all(violin, notes, notes.map(_ => s))
}
