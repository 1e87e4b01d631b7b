// Assigns notes to strings by dynamic programming.
//
// The notes are taken in order. All that the future needs to know of the past is each string's last
// note, so only the cheapest way to each such state is kept. A string's last note is forgotten once
// it can't get in the way of any later one, which keeps the states few.
import ./frontier { Frontier, Problem, Scratch }
import ./history { History }
import ./machine { Machine, string_count }
import ./plain_search
import ./score { Note }

pub type StringIndex = u8 where it < string_count

// The most states to keep after a note.
pub type Width = Int where it >= 1

pub data Assignment {
  strings: List<StringIndex?>,  // for each note, or none if it's left out
  // No assignment leaves out fewer notes. This one leaves out more only if the width was too small.
  least_left_out: Int,
}

// The notes have to be in the order of their starts.
pub fn assign(machine: Machine, notes: [Note], width: Width) -> Assignment {
  assign_quickly(machine, notes, width) else plain_search.assign(machine, notes, width)
}

// Returns none if the states don't fit in their packed form.
fn assign_quickly(machine: Machine, notes: [Note], width: Width) -> Assignment? {
  problem = Problem.new(machine, notes, width)
  var frontier = Frontier.new()
  var history = History.new(edit frontier.trails)
  var scratch = Scratch.new()
  var least_left_out = notes.size
  for index in 0..notes.size {
    history.make_room(edit frontier.trails)
    least_left_out = min(least_left_out, try frontier.advance(problem, index, edit scratch))
  }

  history.finish(edit frontier.trails)
  var strings = List<StringIndex?>.filled(notes.size, none)
  _ = history.trace(frontier.cheapest(), edit strings)
  Assignment { strings, least_left_out: min(least_left_out, frontier.left_out) }
}
