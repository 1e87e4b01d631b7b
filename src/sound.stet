// Plays a plan. The waveguides are given only what the mechanisms do, and never a note's pitch.
//
// Each sample depends on all that came before, but each new bow wipes out the past. So the cores
// draft different chunks of the tune, each from a guess at the state that it starts in. The drafts
// are then finished in order, and wherever a guess was wrong, the sound is worked out again.
import cores
import parallel
import ./body { MixedRow, row_bytes }
import ./instrument { Instrument, State }
import ./plan { Plan }
import ./player { Part }
import ./waveguide { block_at, block_rows, block_size, row_samples }

// The number of samples in a tune, with the time that its strings take to die away.
pub fn sample_count(made: Plan) -> Int {
  var tail = 0
  for played in made.tracks { tail = max(tail, waveguide.ring_time(played.string)) }
  block_at(made.end + tail) * block_size
}

// In blocks. The body takes a piece at a time, and a core takes a chunk.
pub data Sizes { piece: Int = 8448, chunk: Int = 3 * 8448 } where 0 < piece <= chunk

// These keep the cores busy while a slow chunk, or `emit`, holds things up.
const spare_chunks = 4

// Passes on `count` samples, which has to be a whole number of blocks, as 16-bit numbers with the
// low byte first. The other cores carry on while `emit` runs.
//
// `cores.fold` could do this too, but the runtime then doesn't send a file to the disk as it's
// written, and the final sync takes a quarter as long as the sound.
pub fn render<E>(
  made: Plan,
  count: Int,
  emit: nonblocking fn([u8]) fails E,
  sizes: Sizes = Sizes {},
) {
  performance = Performance.new(made, count, sizes)
  starts = performance.chunk_starts()
  var no_slots = List<List<Draft>>()
  _ = parallel.run_ahead(
    next: (number, _) => starts.get(number),
    planner: (),
    plan: (_, first) => ((), [Drafting { performance, first }]),
    edit no_slots,
    parallel.Limits { items: cores.count() + spare_chunks },
    total: performance.opening(),
    add: (take state, take draft) => {
      emit(performance.finish(draft, edit state))
      state
    },
  )
}

data Drafting { performance: read Performance, first: Int }

Drafting is parallel.Step {
  Value = Draft
  Work = ()

  fn reads(self, _stage: Size, _slot: Size, _earlier: [Draft?]) -> Size? { none }

  fn run(take self, _stage: Size, take _work: ()?, take _inputs: List<Draft?>) -> (Draft, ()?) {
    (@performance.draft(@first), none)
  }

  fn writes(self, _slot: Size) -> Bool { false }
}

// The same as `render`, for an `emit` that may wait, as on a pipe. The other cores wait with it.
pub fn render_in_turns<E>(made: Plan, count: Int, emit: fn([u8]) fails E, sizes: Sizes = Sizes {}) {
  performance = Performance.new(made, count, sizes)
  starts = performance.chunk_starts()
  var state = performance.opening()
  for firsts in starts.chunks(cores.count()) {
    for draft in take parallel.map(firsts, first => performance.draft(first)) {
      emit(performance.finish(draft, edit state))
    }
  }
}

type Performance { parts: List<Part>, blocks: Int, sizes: Sizes }

// `states` has the state before each piece, and after the last.
data Draft { first: Int, sound: List<u8>, states: List<State> }

const block_bytes = block_rows * row_bytes

fn Performance.new(made: Plan, count: Int, sizes: Sizes) -> Performance {
  require count % block_size == 0

  Performance {
    parts: made.tracks.map(played => Part.new(played)),
    blocks: count / block_size,
    sizes,
  }
}

fn Performance.chunk_starts(self) -> List<Int> {
  List.filled_by(@blocks.ceil_div(@sizes.chunk), number => number * @sizes.chunk)
}

fn Performance.opening(self) -> State { Instrument.new(@parts).state(0) }

// The body forgets its past in about this many blocks.
const body_lead_in = 256

fn Performance.draft(self, first: Int) -> Draft {
  blocks = min(@sizes.chunk, @blocks - first)
  lead_in = min(min(body_lead_in, first), min(blocks, @sizes.piece))
  var instrument = Instrument.guess(@parts, first - lead_in, @sizes.chunk / 2)
  var sound = List.filled(blocks * block_bytes, u8(0))
  var mix = List<MixedRow>.filled(min(blocks, @sizes.piece) * block_rows, [0; row_samples])
  instrument.play(first - lead_in, edit mix, edit sound[..lead_in * block_bytes])

  var states: List<State> = [instrument.state(first)]
  for number in 0..blocks.ceil_div(@sizes.piece) {
    now = first + number * @sizes.piece
    edit out = sound.chunk_up_to(number, @sizes.piece * block_bytes)
    instrument.play(now, edit mix, edit out)
    states.push(instrument.state(now + out.size / block_bytes))
  }

  Draft { first, sound, states }
}

// Returns a draft's sound, mended to follow on from the true state, which it moves to the chunk's
// end.
fn Performance.finish(self, take draft: Draft, edit state: State) -> List<u8> {
  Draft { first, sound, states } = take draft
  var mended = sound
  for number in 0..states.size - 1 {
    if state == states[number] {
      state = states[states.size - 1]
      break
    }

    now = first + number * @sizes.piece
    edit out = mended.chunk_up_to(number, @sizes.piece * block_bytes)
    var instrument = Instrument.resume(@parts, state)
    var mix = List<MixedRow>.filled(out.size / row_bytes, [0; row_samples])
    instrument.play(now, edit mix, edit out)
    state = instrument.state(now + out.size / block_bytes)
  }

  mended
}
