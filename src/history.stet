// The choices that led to each of the search's states.
//
// A state carries its latest choices with it as a trail: its ancestor's position when trails were
// last recorded, followed by a digit for each note since.
import ./machine { string_count }
import ./search { StringIndex }

// A digit is a string's index, or this for a note that's left out.
pub const leave_out = string_count
pub const choice_count = string_count + 1

// `scale` is `choice_count` to the power of `digits`.
data Layer { trails: List<u32>, digits: Size, scale: u32 }

pub type History {
  layers: List<Layer> = [],
  tidy_count: Size = 0,  // how many layers have been tidied
  ancestors: Size,       // how many states there were at the last record
  digits: Size = 0,
  scale: Int = 1,
}

// Starts each state's trail, which is the high half of its tag, at its own position.
fn restart(edit tags: [u64]) {
  for at, edit tag in tags { tag = (tag & 0xffff_ffff) | (u64(u32(at)) << 32) }
}

pub fn History.new(edit tags: [u64]) -> History {
  restart(edit tags)
  History { ancestors: tags.size }
}

// Makes room in the trails for one more note's digit.
pub fn History.make_room(edit self, edit tags: [u64]) {
  if @ancestors * @scale * choice_count > u32.max_value() { @record(edit tags) }
  @digits += 1
  @scale *= choice_count
}

const untidy_layers = 8

fn History.record(edit self, edit tags: [u64]) {
  @layers.push(Layer {
    trails: tags.map(tag => u32(tag >> 32)),
    digits: @digits,
    scale: u32(@scale),
  })

  restart(edit tags)
  (@ancestors, @digits, @scale) = (tags.size, 0, 1)
  if @layers.size >= @tidy_count + untidy_layers { @forget_dead_ends() }
}

// Records the last trails, after which a state is known by its position.
pub fn History.finish(edit self, edit tags: [u64]) {
  @record(edit tags)
  @forget_dead_ends()
}

// Without this, memory would grow with the number of notes times the width.
fn History.forget_dead_ends(edit self) {
  for at in reverse 1..@layers.size {
    parents = replace(edit @layers[at - 1].trails, [])
    scale = @layers[at].scale
    var moved_to = List<u32?>.filled(parents.size, none), kept = List<u32>()
    for edit trail in @layers[at].trails {
      parent = trail / scale
      position = moved_to[parent] else u32(kept.size)
      if position == kept.size { kept.push(parents[parent]) }
      moved_to[parent] = position
      trail = position * scale + trail % scale
    }

    is_unchanged = kept.size == parents.size
    @layers[at - 1].trails = kept
    if is_unchanged and at <= @tidy_count { break }
  }

  @tidy_count = @layers.size
}

// Fills in the choices that led to the last state at a position, and returns the position of the
// first state that they started from.
pub fn History.trace(self, last: Size, edit strings: [StringIndex?]) -> Size {
  var position = last, index = strings.size
  for layer in reverse @layers {
    position = layer.trails[position]
    for _ in 0..layer.digits {
      index -= 1
      strings[index] = StringIndex.of(u8(position % choice_count))
      position /= choice_count
    }
  }

  position
}
