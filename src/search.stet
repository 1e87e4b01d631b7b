// Assigns notes to strings by dynamic programming.
//
// The notes are taken in order. All that the future needs to know of the past is each string's last
// note, so only the cheapest way to each such state is kept. A string's last note is forgotten once
// it can't get in the way of any later one, which keeps the states few.
//
// The states soon forget how the tune began, too. So the cores search different legs of it, each
// from a little before its start. A leg that didn't begin with the very states that the last one
// ended with is searched again from those.
import parallel
import ./frontier { Frontier, Problem, Scratch }
import ./history { History }
import ./machine { Machine, string_count }
import ./plain_search
import ./score { Note }

pub type StringIndex = u8 where it < string_count

// The most states to keep after a note.
pub type Width = Int where it >= 1

pub data Assignment {
  strings: List<StringIndex?>,  // for each note, or none if it's left out
  // No assignment leaves out fewer notes. This one leaves out more only if the width was too small.
  least_left_out: Int,
}

// The notes have to be in the order of their starts.
pub fn assign(machine: Machine, notes: [Note], width: Width) -> Assignment {
  sizes = Sizes { leg: max(notes.size.ceil_div(16), 1024), lead_in: 192 }
  assign_quickly(machine, notes, width, sizes) else plain_search.assign(machine, notes, width)
}

// In notes.
data Sizes { leg: Size, lead_in: Size } where leg > 0

// Returns none if the states don't fit in their packed form.
fn assign_quickly(machine: Machine, notes: [Note], width: Width, sizes: Sizes) -> Assignment? {
  problem = Problem.new(machine, notes, width)
  guessed = parallel.filled_by(notes.size.ceil_div(sizes.leg), number => {
    first = number * sizes.leg
    lead_in = try search_leg(problem, Frontier.new(), max(first - sizes.lead_in, 0), first)
    search_leg(problem, lead_in.end, first, min(first + sizes.leg, notes.size))
  })

  var histories = List<History>()
  var frontier = Frontier.new()
  var left_out = 0
  var least_left_out = notes.size
  for guess in take guessed {
    first = histories.size * sizes.leg
    leg = if take guess is some(right) and right.start.has_same_future(frontier) {
      right
    } else {
      try search_leg(problem, frontier, first, min(first + sizes.leg, notes.size))
    }

    if leg.least_dropped is some(dropped) {
      least_left_out = min(least_left_out, left_out + dropped)
    }

    left_out += leg.end.left_out - leg.start.left_out
    frontier = leg.end
    histories.push(leg.history)
  }

  var strings = List<StringIndex?>.filled(notes.size, none), position = frontier.cheapest()
  for number, history in reverse histories {
    position = history.trace(position, edit strings.chunk_up_to(number, sizes.leg))
  }

  Assignment { strings, least_left_out: min(least_left_out, left_out) }
}

data Leg {
  start: Frontier,
  end: Frontier,
  history: History,
  // The fewest notes left out by a state that was dropped for want of width, beyond those that the
  // cheapest state had at the start.
  least_dropped: Int?,
}

fn search_leg(problem: Problem, take start: Frontier, first: Size, end: Size) -> Leg? {
  var frontier = copy start, history = History.new(edit frontier.tags), scratch = Scratch.new()
  var least_dropped = Int.max_value()
  for index in first..end {
    history.make_room(edit frontier.tags)
    least_dropped = min(least_dropped, try frontier.advance(problem, index, edit scratch))
  }

  history.finish(edit frontier.tags)
  Leg {
    start,
    end: frontier,
    history,
    least_dropped: if least_dropped < Int.max_value() {
      least_dropped - start.left_out
    } else {
      none
    },
  }
}
