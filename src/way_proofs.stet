// Why the states can be trusted in both directions: some choice of strings leads to each of them,
// and unless they've been narrowed, each choice that gets further can go on from one of them.
part of way

// The notes before `index` can be played, but no choice of strings gets through that one too, or
// through the tune.
pub spec fn is_stuck_at(violin: Machine, notes: [Note], index: Int) -> Bool {
  0 <= index < notes.size
    and is_playable(violin, notes[..index])
    and not is_playable(violin, notes[..index + 1])
    and not is_playable(violin, notes)
}

pub spec fn is_in_order(notes: [Note]) -> Bool {
  every later in 0..notes.size {
    every index in 0..later { notes[index].start <= notes[later].start }
  }
}

// A way is a choice of strings that plays the start of the tune.
spec fn is_way(violin: Machine, notes: [Note], strings: [StringIndex]) -> Bool {
  strings.size <= notes.size and every index in 0..strings.size {
    can_play(violin.strings[strings[index]], notes[index]) and every earlier in 0..index {
      if is_last_on(strings, strings[index], earlier, index) {
        can_follow(violin.strings[strings[index]], notes[earlier], notes[index])
      }
    }
  }
}

pub spec fn gets_through(violin: Machine, notes: [Note], count: Int) -> Bool {
  any strings: List<StringIndex> { strings.size == count and is_way(violin, notes, strings) }
}

proof fn the_start_of_a_way_is_one(
  violin: Machine,
  notes: [Note],
  strings: [StringIndex],
  count: Size,
) {
  require is_way(violin, notes, strings), count <= strings.size

  claim gets_through(violin, notes, count)

  prove is_way(violin, notes, strings[..count])
}

proof fn no_way_gets_past(violin: Machine, notes: [Note], index: Size) {
  require index < notes.size, not gets_through(violin, notes, index + 1)

  claim not is_playable(violin, notes)

  prove every strings: List<StringIndex> {
    if strings.size == notes.size and is_way(violin, notes, strings) { false }
  } by {
    the_start_of_a_way_is_one(violin, notes, strings, index + 1)
  }
}

proof fn the_ways_end_at(violin: Machine, notes: [Note], index: Size) {
  require index < notes.size,
    gets_through(violin, notes, index),
    not gets_through(violin, notes, index + 1)

  claim is_stuck_at(violin, notes, index)

  no_way_gets_past(violin, notes, index)
}

spec fn holds(string: Mechanism, extent: Extent, note: Note) -> Bool {
  string.reaches(note.from)
    and extent.nearest <= string.place_of(note.from) <= extent.furthest
    and extent.softest <= note.loudness.rim_speed <= extent.loudest
}

spec fn holds_all(string: Mechanism, extent: Extent, notes: [Note], first: Int, end: Int) -> Bool {
  every index, note in notes {
    if first <= index < end and can_play(string, note) { holds(string, extent, note) }
  }
}

proof fn time_for_any_move(string: Mechanism, extent: Extent, note: Note, next: Note) {
  require string.reaches(note.to)

  spec place = string.place_of(note.to)
  spec rim_speed = note.loudness.rim_speed
  spec travel =
    max(string.travel_time(place, extent.nearest), string.travel_time(place, extent.furthest))
  spec spin =
    max(string.spin_time(rim_speed, extent.softest), string.spin_time(rim_speed, extent.loudest))
  spec micros = next.start - note.release - string.drop_time
  claim if holds(string, extent, next) and micros >= max(travel, spin) {
    can_follow(string, note, next)
  }

  rates_add_up(string.travel_time(place, extent.nearest), 0, micros, string.finger_speed)
  rates_add_up(string.travel_time(place, extent.furthest), 0, micros, string.finger_speed)
  rates_add_up(string.spin_time(rim_speed, extent.softest), 0, micros, string.wheel_acceleration)
  rates_add_up(string.spin_time(rim_speed, extent.loudest), 0, micros, string.wheel_acceleration)
}

// The note at `index` blocks none of those from `from` to `end`.
spec fn is_clear(string: Mechanism, notes: [Note], index: Int, from: Int, end: Int) -> Bool {
  0 <= index < notes.size and every later, note in notes {
    if from <= later < end and can_play(string, note) { can_follow(string, notes[index], note) }
  }
}

// What a state says of its notes is true, just before the note at `index`.
spec fn is_sound(violin: Machine, notes: [Note], index: Int, end: Int, state: State) -> Bool {
  every s in 0..string_count {
    if state[s] is some(held) {
      held.index < index
        and is_clear(violin.strings[s], notes, held.index, held.clear_from, end)
        and can_play(violin.strings[s], notes[held.index])
    }
  }
}

spec fn are_sound(violin: Machine, notes: [Note], index: Int, end: Int, states: [State]) -> Bool {
  every state in states { is_sound(violin, notes, index, end, state) }
}

spec fn allows(violin: Machine, notes: [Note], state: State, s: Int, index: Int) -> Bool {
  0 <= s < string_count
    and 0 <= index < notes.size
    and can_play(violin.strings[s], notes[index])
    and if state[s] is some(held) {
      held.index < notes.size and can_follow(violin.strings[s], notes[held.index], notes[index])
    } else {
      true
    }
}

// `next` is `state` with the note played on a string, less some notes that block nothing.
spec fn is_step(
  violin: Machine,
  notes: [Note],
  index: Int,
  end: Int,
  state: State,
  s: Int,
  next: State,
) -> Bool {
  allows(violin, notes, state, s, index) and every other in 0..string_count {
    if next[other] is some(held) {
      if other == s { held.index == index } else { state[other] == held }
    } else if other == s {
      is_clear(violin.strings[other], notes, index, index + 1, end)
    } else if state[other] is some(held) {
      is_clear(violin.strings[other], notes, held.index, index + 1, end)
    } else {
      true
    }
  }
}

spec fn is_offer(
  violin: Machine,
  notes: [Note],
  index: Int,
  end: Int,
  states: [State],
  offer: State,
) -> Bool {
  any state in states {
    any s in 0..string_count { is_step(violin, notes, index, end, state, s, offer) }
  }
}

spec fn leads_into(
  violin: Machine,
  notes: [Note],
  index: Int,
  end: Int,
  state: State,
  s: Int,
  offers: [State],
) -> Bool {
  not allows(violin, notes, state, s, index)
    or any offer in offers { is_step(violin, notes, index, end, state, s, offer) }
}

// A way leads to a state if that holds each of its last notes that blocks anything.
spec fn leads_to(
  violin: Machine,
  notes: [Note],
  end: Int,
  strings: [StringIndex],
  state: State,
) -> Bool {
  is_way(violin, notes, strings) and every earlier, s in strings {
    if is_last_on(strings, s, earlier, strings.size) {
      (state[s] is some(held) and held.index == earlier)
        or is_clear(violin.strings[s], notes, earlier, strings.size, end)
    }
  }
}

spec fn is_reached(violin: Machine, notes: [Note], index: Int, end: Int, state: State) -> Bool {
  any strings: List<StringIndex> {
    strings.size == index and leads_to(violin, notes, end, strings, state)
  }
}

spec fn are_reached(violin: Machine, notes: [Note], index: Int, end: Int, states: [State]) -> Bool {
  every state in states { is_reached(violin, notes, index, end, state) }
}

// A way can go on from a state if that allows each string's next note.
spec fn goes_on_from(
  violin: Machine,
  notes: [Note],
  index: Int,
  strings: [StringIndex],
  state: State,
) -> Bool {
  every later, s in strings {
    if index <= later and (every between in 0..later { between < index or strings[between] != s }) {
      allows(violin, notes, state, s, later)
    }
  }
}

spec fn has_every_way(violin: Machine, notes: [Note], index: Int, states: [State]) -> Bool {
  every strings: List<StringIndex> {
    if strings.size >= index and is_way(violin, notes, strings) {
      any state in states { goes_on_from(violin, notes, index, strings, state) }
    }
  }
}

proof fn the_first_state(violin: Machine, notes: [Note], first: Size, end: Size, states: [State]) {
  require states.size == 1, every s in 0..string_count { states[0][s] is none }

  claim are_reached(violin, notes, 0, end, states)
  claim has_every_way(violin, notes, first, states)

  prove leads_to(violin, notes, end, List<StringIndex>(), states[0])
}

proof fn a_way_grows(
  violin: Machine,
  notes: [Note],
  end: Size,
  strings: [StringIndex],
  state: State,
  s: StringIndex,
  next: State,
) {
  require strings.size < end, leads_to(violin, notes, end, strings, state)
  require is_step(violin, notes, strings.size, end, state, s, next)

  claim is_reached(violin, notes, strings.size + 1, end, next)

  prove is_way(violin, notes, strings + [s])
}

proof fn a_step_is_reached(
  violin: Machine,
  notes: [Note],
  index: Size,
  end: Size,
  state: State,
  s: StringIndex,
  next: State,
) {
  require index < end
  claim if is_reached(violin, notes, index, end, state)
      and is_step(violin, notes, index, end, state, s, next) {
    is_reached(violin, notes, index + 1, end, next)
  }

  prove every strings: List<StringIndex> {
    if strings.size == index
        and leads_to(violin, notes, end, strings, state)
        and is_step(violin, notes, index, end, state, s, next) {
      is_reached(violin, notes, index + 1, end, next)
    }
  } by {
    a_way_grows(violin, notes, end, strings, state, s, next)
  }
}

proof fn offers_are_reached(
  violin: Machine,
  notes: [Note],
  index: Size,
  end: Size,
  states: [State],
  offers: [State],
) {
  require index < end, are_reached(violin, notes, index, end, states)
  require every offer in offers { is_offer(violin, notes, index, end, states, offer) }

  claim are_reached(violin, notes, index + 1, end, offers)

  prove every offer in offers {
    every state in states {
      every s in 0..string_count {
        if is_step(violin, notes, index, end, state, s, offer) {
          is_reached(violin, notes, index + 1, end, offer)
        }
      }
    }
  } by {
    a_step_is_reached(violin, notes, index, end, state, u8(s), offer)
  }
}

proof fn a_way_goes_on(
  violin: Machine,
  notes: [Note],
  index: Size,
  end: Size,
  strings: [StringIndex],
  state: State,
  offers: [State],
) {
  require index < strings.size,
    is_way(violin, notes, strings),
    goes_on_from(violin, notes, index, strings, state)
  require every s in 0..string_count { leads_into(violin, notes, index, end, state, s, offers) }

  claim any offer in offers { goes_on_from(violin, notes, index + 1, strings, offer) }

  prove every offer in offers {
    if is_step(violin, notes, index, end, state, strings[index], offer) {
      goes_on_from(violin, notes, index + 1, strings, offer)
    }
  }
}

proof fn offers_have_every_way(
  violin: Machine,
  notes: [Note],
  index: Size,
  end: Size,
  states: [State],
  offers: [State],
) {
  require has_every_way(violin, notes, index, states)
  require every state in states {
    every s in 0..string_count { leads_into(violin, notes, index, end, state, s, offers) }
  }

  claim has_every_way(violin, notes, index + 1, offers)

  prove every strings: List<StringIndex> {
    every state in states {
      if index < strings.size
          and is_way(violin, notes, strings)
          and goes_on_from(violin, notes, index, strings, state) {
        any offer in offers { goes_on_from(violin, notes, index + 1, strings, offer) }
      }
    }
  } by {
    a_way_goes_on(violin, notes, index, end, strings, state, offers)
  }
}

// `state` allows each note from `index` on that `other` does.
spec fn is_no_stricter(
  violin: Machine,
  notes: [Note],
  index: Int,
  state: State,
  other: State,
) -> Bool {
  every s in 0..string_count {
    every later in index..notes.size {
      if allows(violin, notes, other, s, later) { allows(violin, notes, state, s, later) }
    }
  }
}

// Going straight from `note` to `next` takes no longer than going by way of `other`.
proof fn two_moves_make_one(string: Mechanism, note: Note, other: Note, next: Note) {
  require string.reaches(note.to), string.reaches(other.to), can_play(string, next)

  spec travel = string.travel_time(string.place_of(note.to), string.place_of(other.to))
  spec spin = string.spin_time(note.loudness.rim_speed, other.loudness.rim_speed)
  spec arrives = note.release + max(travel, spin)
  claim if can_follow(string, other, next)
      and arrives <= other.release
      and (other.end != next.start or arrives + string.drop_time <= other.end) {
    can_follow(string, note, next)
  }

  spec micros = next.start - note.release - string.drop_time
  spec rest = next.start - other.release - string.drop_time
  rates_add_up(travel, max(rest, 0), micros, string.finger_speed)
  rates_add_up(spin, max(rest, 0), micros, string.wheel_acceleration)
}

proof fn rates_add_up(first: Int, second: Int, whole: Int, rate: Size) {
  claim if first + second <= whole { first * rate + second * rate <= whole * rate }
}
