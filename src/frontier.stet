// The search's states after some note, packed into numbers, and the step to the next note.
//
// Their order matters, since it settles ties. It's the order in which they're first reached, going
// through the states before, and through the strings for each.
import cpu/simd512
import sorted/numbers
import ./clearance { ClearFrom, unable }
import ./history { choice_count, leave_out }
import ./machine { Machine, string_count }
import ./score { Note }
import ./search { Width }
import ./track

pub type Problem { machine: Machine, notes: [Note], width: Width, clear_from: List<ClearFrom> }

pub fn Problem.new(machine: Machine, notes: [Note], width: Width) -> Problem {
  Problem { machine, notes, width, clear_from: clearance.of_notes(machine, notes) }
}

// A cost has three fields, in order of importance: the notes left out, the microseconds of written
// notes that aren't sounded, less all their gaps, and the semitones above the open strings. Each
// is counted from the cheapest state's, plus a bias. Its top bit is clear, unless it has strayed
// too far.
type Cost = Int

const stops_bits = 13
const silence_bits = 34
const left_out_bits = 16
const silence_shift = stops_bits
const left_out_shift = stops_bits + silence_bits

const bias = (1 << (silence_shift - 2)) + (1 << (left_out_shift - 2))
const strayed = 2 * bias + (1 << (left_out_shift + left_out_bits - 2))

// A longer note could carry a field past its top bit in one step.
const longest_note = 1 << (silence_bits - 2)

// A key has a byte for each string: the slot that holds its last note, or 0 if that's out of the
// way.
const slot_count = 256

data Slot { number: u8, note: u32, clear_from: u32 }

type Slots { in_use: List<Slot> = [], spare: List<u8>, sweep_at: Size = 32 }

// A state's tag has its key in the low half, and its trail in the high half.
pub type Frontier {
  pub tags: List<u64>,
  costs: List<Cost>,
  slots: [Slots; string_count],
  least: Int = bias,               // of the costs
  pub readonly left_out: Int = 0,  // by the cheapest state
}

// Has one state, in which no string is busy.
pub fn Frontier.new() -> Frontier {
  slots = Slots { spare: List.filled_by(slot_count - 1, at => u8(slot_count - 1 - at)) }
  Frontier { tags: [0], costs: [bias], slots: [slots, slots, slots, slots] }
}

// The position of the first of the cheapest states.
pub fn Frontier.cheapest(self) -> Size { @costs.find(@least) else panic("it's one of them") }

// Whether the two have the same states in the same order, with costs that differ only by a
// constant.
pub fn Frontier.has_same_future(self, other: Frontier) -> Bool {
  if @tags.size != other.tags.size { return false }
  for at, cost in @costs {
    if cost - @least != other.costs[at] - other.least { return false }
  }

  for s in 0..string_count {
    (mine, theirs) = (@slots[s].notes(), other.slots[s].notes())
    for at, tag in @tags {
      if mine[slot_in(tag, s)] != theirs[slot_in(other.tags[at], s)] { return false }
    }
  }

  true
}

fn Slots.notes(self) -> [u32?; slot_count] {
  var notes: [u32?; slot_count] = [none; slot_count]
  for slot in @in_use { notes[slot.number] = slot.note }
  notes
}

inline fn slot_in(tag: u64, s: Size) -> u8 { u8((tag >> (8 * s)) & 0xff) }

// What a note adds to a cost, or `blocked`. It includes the bias, so it isn't negative even where a
// slide gains a gap.
type Addition = Int where -1 <= it < 1 << 62

const blocked = -1

// What a note does to a state, for each string and each slot that's in use.
type Effects {
  added: [[Addition; slot_count]; string_count] = [[0; slot_count]; string_count],
  kept: [[u32; slot_count]; string_count] = [[0; slot_count]; string_count],  // of the key
  played: [u32; string_count] = [0; string_count],  // the note's own part of the next key
  is_able: [Bool; string_count] = [false; string_count],
  left_out: Addition = 0,
}

// Room to work in, which only grows.
pub type Scratch {
  effects: Effects = Effects {},
  table: List<u32> = [],
  tags: List<u64> = [],
  costs: List<Cost> = [],
}

pub fn Scratch.new() -> Scratch { Scratch {} }

// Moves on past the note at `index`. Returns the fewest notes left out by any state that was
// dropped for want of width, which is the largest Int if none was. Returns none if the states no
// longer fit in their packed form.
pub fn Frontier.advance(edit self, problem: Problem, index: Size, edit scratch: Scratch) -> Int? {
  if not @work_out_effects(problem, index, edit scratch.effects) { return none }
  room = choice_count * @tags.size
  scratch.tags.grow_to(room, 0)
  scratch.costs.grow_to(room, 0)
  offer_count = make_offers(
    @tags,
    @costs,
    @least,
    scratch.effects,
    edit scratch.tags[..room],
    edit scratch.costs[..room],
  )

  table_size = 4 * offer_count
  scratch.table.grow_to(table_size, 0)
  clear_table(edit scratch.table[..table_size])
  count = keep_cheapest(
    edit scratch.tags[..offer_count],
    edit scratch.costs[..offer_count],
    edit scratch.table[..table_size],
  )
  edit tags = scratch.tags[..count]
  edit costs = scratch.costs[..count]

  (least, most, all_bits) = extremes(costs)
  if all_bits & strayed != 0 { return none }
  best = tags[costs.find(least) else panic("it's one of them")]
  hopeful = @hopeful(problem, index, best, least >> left_out_shift, most >> left_out_shift)
  limit = (hopeful + 1) << left_out_shift
  kept = if most < limit { count } else { keep_below(limit, edit tags, edit costs) }

  left_out_before = @left_out
  (@least, @left_out) = (least, @left_out + (least >> left_out_shift))
  @tags.clear()
  @costs.clear()
  if kept <= problem.width {
    @tags.extend(tags[..kept])
    @costs.extend(costs[..kept])
    return Int.max_value()
  }

  order = in_order_of_cost(costs[..kept])
  @tags.grow_to(problem.width, 0)
  @costs.grow_to(problem.width, 0)
  for rank, at in order[..problem.width] { (@tags[rank], @costs[rank]) = (tags[at], costs[at]) }
  left_out_before + (costs[order[problem.width]] >> left_out_shift)
}

// Also frees the slots of the notes that are now out of the way, and gives this note its own.
fn Frontier.work_out_effects(
  edit self,
  problem: Problem,
  index: Size,
  edit effects: Effects,
) -> Bool {
  note = problem.notes[index]
  if note.end - note.start >= longest_note { return false }
  effects.left_out =
    bias + (1 << left_out_shift) + ((note.gap_start() - note.start) << silence_shift)
  for s, string in problem.machine.strings {
    if @slots[s].in_use.size >= @slots[s].sweep_at { @sweep(s) }
    edit slots = @slots[s]
    clear_from = problem.clear_from[index][s]
    effects.is_able[s] = clear_from != unable
    unhindered = bias + note.to - string.open
    effects.added[s][0] = if clear_from == unable { blocked } else { unhindered }
    var own: u8 = 0
    if clear_from > index + 1 { own = slots.spare.pop() else return false }
    effects.played[s] = u32(own) << (8 * s)

    var staying = 0
    for at in 0..slots.in_use.size {
      slot = slots.in_use[at]
      if clear_from != unable {
        loss = track.net_time_lost(string, problem.notes[slot.note], note)
        effects.added[s][slot.number] =
          loss.map(micros => unhindered + (micros << silence_shift)) else blocked
      }

      if slot.clear_from > index + 1 {
        effects.kept[s][slot.number] = u32(slot.number) << (8 * s)
        slots.in_use[staying] = slot
        staying += 1
      } else {
        effects.kept[s][slot.number] = 0
        slots.spare.push(slot.number)
      }
    }

    slots.in_use.truncate(staying)
    if own != 0 {
      slots.in_use.push(Slot { number: own, note: u32(index), clear_from })
    }
  }

  true
}

// Frees the slots that no state uses.
fn Frontier.sweep(edit self, s: Size) {
  var is_used = [false; slot_count]
  for tag in @tags { is_used[slot_in(tag, s)] = true }
  edit slots = @slots[s]
  for slot in slots.in_use {
    if not is_used[slot.number] { slots.spare.push(slot.number) }
  }

  slots.in_use.retain(slot => is_used[slot.number])
  slots.sweep_at = min(slots.in_use.size * 5 / 4 + 8, slot_count - 1)
}

// Lists what each state can become, and returns how many there are. Whether a string is blocked
// can't be predicted, so every offer is written, and a blocked one is then written over.
fn make_offers(
  tags: [u64],
  costs: [Cost],
  least: Cost,
  effects: Effects,
  edit new_tags: [u64],
  edit new_costs: [Cost],
) -> Size {
  require costs.size == tags.size,
    new_tags.size == choice_count * tags.size,
    new_costs.size == new_tags.size

  var count = 0
  for at, tag in tags {
    // These say why the offers fit, so that their stores need no guards.
    invariant 0 <= count <= choice_count * at

    var key: u32 = 0
    for s in 0..string_count { key |= effects.kept[s][slot_in(tag, s)] }
    trail = u64(u32((tag >> 32) * choice_count)) << 32
    cost = costs[at] - least
    for s in 0..string_count {
      // Each string adds one at most.
      invariant 0 <= count <= choice_count * at + s

      if not effects.is_able[s] { continue }
      added = effects.added[s][slot_in(tag, s)]
      new_tags[count] =
        trail + (u64(s) << 32) + u64((key & ~(u32(0xff) << (8 * s))) | effects.played[s])
      new_costs[count] = cost + added
      count += 1 + (added >> 63)
    }

    new_tags[count] = trail + (leave_out << 32) + u64(key)
    new_costs[count] = cost + effects.left_out
    count += 1
  }

  count
}

simd fn clear_table(edit table: [u32]) {
  for edit entry in table { entry = u32.max_value() }
}

// Moves the first of the cheapest offers for each key to the front, and returns the number of keys.
fn keep_cheapest(edit tags: [u64], edit costs: [Cost], edit table: [u32]) -> Size {
  require table.size > 0, costs.size == tags.size

  var count = 0
  for offer in 0..tags.size {
    // So a state is never written over an offer that hasn't been read.
    invariant 0 <= count <= offer

    // The offer is put after the others, where it's found if its key is new.
    (tag, cost) = (tags[offer], costs[offer])
    (tags[count], costs[count]) = (tag, cost)
    var bucket = Int((u64(u32.wrap(tag) *% 0x9e37_79b1) * u64(u32(table.size))) >> 32)
    var at = min(Int(table[bucket]), count)
    while u32.wrap(tags[at]) != u32.wrap(tag) {
      bucket = if bucket == 0 { table.size - 1 } else { bucket - 1 }
      at = min(Int(table[bucket]), count)
    }

    table[bucket] = u32(at)
    count += Int(at == count)
    (rival, rival_cost) = (tags[at], costs[at])
    tags[at] = if cost < rival_cost { tag } else { rival }
    costs[at] = min(rival_cost, cost)
  }

  count
}

// The least and the greatest, and every bit that's set in any.
simd fn extremes(costs: [Int]) -> (Int, Int, Int) {
  simd512.enable()
  var least = Int.max_value(), most = Int.min_value(), all_bits = 0
  for cost in costs {
    least = min(least, cost)
    most = max(most, cost)
    all_bits |= cost
  }

  (least, most, all_bits)
}

// The cheapest state can follow any other state's future, by leaving out at most the notes that its
// own last notes block. So a state that has left out more notes than this can never catch up.
fn Frontier.hopeful(self, problem: Problem, index: Size, best: u64, fewest: Int, most: Int) -> Int {
  var last: [Slot?; string_count] = [none; string_count], clear_from = 0
  for s in 0..string_count {
    slot = @slots[s].in_use.first_where(each => each.number == slot_in(best, s)) else continue
    last[s] = slot
    clear_from = max(clear_from, slot.clear_from)
  }

  var hopeful = fewest
  for later in index + 1..clear_from {
    if hopeful >= most { break }
    for s, string in problem.machine.strings {
      slot = last[s] else continue
      if later >= slot.clear_from or problem.clear_from[later][s] == unable { continue }
      if track.net_time_lost(string, problem.notes[slot.note], problem.notes[later]) is none {
        hopeful += 1
        break
      }
    }
  }

  hopeful
}

// Moves the states that cost less than `limit` to the front, and returns how many there are.
fn keep_below(limit: Int, edit tags: [u64], edit costs: [Cost]) -> Size {
  require tags.size == costs.size

  var count = 0
  for at in 0..costs.size {
    cost = costs[at]
    (tags[count], costs[count]) = (tags[at], cost)
    count += Int(cost < limit)
  }

  count
}

// Returns the positions from the cheapest to the dearest, with ties in their own order.
simd fn in_order_of_cost(costs: [Int]) -> List<Int> {
  simd512.enable()

  // A cost and its position usually fit in one number, if the fields are only as wide as they need
  // be.
  var least_stops = Int.max_value()
  var most_stops = 0
  var least_silence = Int.max_value()
  var most_silence = 0
  var most_left_out = 0
  for cost in costs {
    stops = cost & ((1 << stops_bits) - 1)
    silence = (cost >> silence_shift) & ((1 << silence_bits) - 1)
    (least_stops, most_stops) = (min(least_stops, stops), max(most_stops, stops))
    (least_silence, most_silence) = (min(least_silence, silence), max(most_silence, silence))
    most_left_out = max(most_left_out, cost >> left_out_shift)
  }

  stops_at = costs.size.bit_width()
  silence_at = stops_at + (most_stops - least_stops).bit_width()
  left_out_at = silence_at + (most_silence - least_silence).bit_width()
  if left_out_at + most_left_out.bit_width() > 63 { return costs.sorted_indexes((a, b) => a < b) }
  var order = List.filled(costs.size, 0)
  for at, cost in costs {
    stops = (cost & ((1 << stops_bits) - 1)) - least_stops
    silence = ((cost >> silence_shift) & ((1 << silence_bits) - 1)) - least_silence
    order[at] =
      ((cost >> left_out_shift) << left_out_at) | (silence << silence_at) | (stops << stops_at) | at
  }

  numbers.sort_ints(edit order)
  for edit entry in order { entry &= (1 << stops_at) - 1 }
  order
}
