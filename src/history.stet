// The choices that led to each of the search's states.
//
// A state carries its latest choices with it as a trail: its ancestor's position when trails were
// last recorded, followed by a digit for each note since.
import ./machine { string_count }
import ./search { StringIndex }

// A digit is a string's index, or this for a note that's left out.
pub const leave_out = string_count
pub const choice_count = string_count + 1

// `scale` is `choice_count` to the power of `digits`.
data Layer { trails: List<u32>, digits: Size, scale: u32 }

pub type History {
  layers: List<Layer> = [],
  tidy_count: Size = 0,  // how many layers have been tidied
  ancestors: Size,       // how many states there were at the last record
  digits: Size = 0,
  scale: Int = 1,
}

// Starts each state's trail at its own position.
pub fn History.new(edit trails: [u32]) -> History {
  for at, edit trail in trails { trail = u32(at) }
  History { ancestors: trails.size }
}

// Makes room in the trails for one more note's digit.
pub fn History.make_room(edit self, edit trails: [u32]) {
  if @ancestors * @scale * choice_count > u32.max_value() { @record(edit trails) }
  @digits += 1
  @scale *= choice_count
}

const untidy_layers = 8

fn History.record(edit self, edit trails: [u32]) {
  @layers.push(Layer { trails: copy trails, digits: @digits, scale: u32(@scale) })
  for at, edit trail in trails { trail = u32(at) }
  (@ancestors, @digits, @scale) = (trails.size, 0, 1)
  if @layers.size >= @tidy_count + untidy_layers { @forget_dead_ends() }
}

// Records the last trails, after which a state is known by its position.
pub fn History.finish(edit self, edit trails: [u32]) {
  @record(edit trails)
  @forget_dead_ends()
}

// Without this, memory would grow with the number of notes times the width.
fn History.forget_dead_ends(edit self) {
  for at in reverse 1..@layers.size {
    parents = replace(edit @layers[at - 1].trails, [])
    scale = @layers[at].scale
    var moved_to = List<u32?>.filled(parents.size, none), kept = List<u32>()
    for edit trail in @layers[at].trails {
      parent = trail / scale
      position = moved_to[parent] else u32(kept.size)
      if position == kept.size { kept.push(parents[parent]) }
      moved_to[parent] = position
      trail = position * scale + trail % scale
    }

    is_unchanged = kept.size == parents.size
    @layers[at - 1].trails = kept
    if is_unchanged and at <= @tidy_count { break }
  }

  @tidy_count = @layers.size
}

// Fills in the choices that led to the last state at a position, and returns the position of the
// first state that they started from.
pub fn History.trace(self, last: Size, edit strings: [StringIndex?]) -> Size {
  var position = last, index = strings.size
  for layer in reverse @layers {
    position = layer.trails[position]
    for _ in 0..layer.digits {
      index -= 1
      strings[index] = StringIndex.of(u8(position % choice_count))
      position /= choice_count
    }
  }

  position
}
