// Chooses each note's string. The search for the best plan nearly always settles that, but a small
// width can crowd out every plan that plays all the notes, and a fit may have said that there is
// one. So these are asked in turn, until one settles it:
//
// 1. The search for the best plan. It isn't proved, so if it says that notes have to be left out,
//    the fit's search has to confirm that.
// 2. The fit's search, at the same width. It needs far fewer states, so it often gets through the
//    tune, or finds a note that nothing gets through.
// 3. Every fit of one setting, in case one gives a figure that this violin meets. The builder may
//    have built to that figure, and is owed every note. It's last, since it's by far the slowest.
//
// The second and third only show that there's a way, so the plan is then made by `retrace`, and may
// not be the very best.
import ./figure { Trial, Tune }
import ./machine { Machine }
import ./playable { is_playable }
import ./retrace
import ./score { Note, Pace, Sheet }
import ./search { Assignment, Width }
import ./way

// `notes` are the sheet's at `pace`, moved into range. A fit needs the sheet, to try other paces.
pub fn choose_strings(
  violin: Machine,
  notes: [Note],
  width: Width,
  sheet: Sheet,
  pace: Pace,
) -> Assignment {
  require every index in 1..notes.size { notes[index - 1].start <= notes[index].start }

  claim if result.least_left_out > 0 { not is_playable(violin, notes) }
  claim if way.find(violin, notes, width) returns :played { not result.strings.has(none) }
  claim if way.find(violin, notes, width) returns :stuck(_) {
    result.least_left_out >= 1 or not result.strings.has(none)
  }

  best = confirmed_best(violin, notes, width)
  if best.least_left_out > 0 or not best.strings.has(none) { return best }
  match way.find(violin, notes, width) {
    :played => retraced(violin, notes) else best
    :stuck(_) => Assignment { ..best, least_left_out: 1 }
    :undecided if meets_a_figure(violin, notes, width, sheet, pace) =>
      retraced(violin, notes) else best
    :undecided => best
  }
}

fn confirmed_best(violin: Machine, notes: [Note], width: Width) -> Assignment {
  require every index in 1..notes.size { notes[index - 1].start <= notes[index].start }

  claim if result.least_left_out > 0 { not is_playable(violin, notes) }

  best = search.assign(violin, notes, width)
  if best.least_left_out > 0 {
    suspect = best.strings.find(none) else panic("a note is left out")
    if not way.is_unplayable(violin, notes, suspect, width) {
      panic("the search missed a way to play the tune")
    }
  }

  best
}

// Most tunes that a narrow search leaves undecided can't be played. This width nearly always shows
// that, in much less time than the fits take. It only saves time, so the tune stays undecided.
const settling_width = 512

fn meets_a_figure(violin: Machine, notes: [Note], width: Width, sheet: Sheet, pace: Pace) -> Bool {
  if width < settling_width and way.find(violin, notes, settling_width) is :stuck(_) {
    return false
  }

  figure.meets_any_fit(Tune { sheet, ranges: violin }, Trial { violin, pace }, width)
}

// Plays every note. It's none only if the tune can't be played, which may be so despite a figure,
// since rounding can stop a tune at a slower pace.
fn retraced(violin: Machine, notes: [Note]) -> Assignment? {
  strings = try retrace.assign(violin, notes)
  Assignment { strings: strings.map(s => s), least_left_out: 0 }
}
