// Plays a plan. The waveguides are given only what the mechanisms do, and never a note's pitch.
import ./body { Body, MixedRow, row_bytes }
import ./machine { string_count }
import ./plan { Plan }
import ./player { Part, Player }
import ./score { Micros }
import ./waveguide { Row, block_at, block_rows, block_size, row_samples }

// The number of samples in a tune, with the time that its strings take to die away.
pub fn sample_count(made: Plan, end: Micros) -> Int {
  var tail = 0
  for played in made.tracks { tail = max(tail, waveguide.ring_time(played.string)) }
  block_at(end + tail) * block_size
}

// The strings take turns at a batch, which stays in the nearest cache, and the body takes a piece.
const batch_blocks = 64
const piece_blocks = 8 * 11 * 96

// Passes on `count` samples, which has to be a whole number of blocks, as 16-bit numbers with the
// low byte first.
pub fn render<E>(made: Plan, count: Int, emit: fn([u8]) fails E) {
  require count % block_size == 0

  parts = made.tracks.map(played => Part.new(played))
  var players = parts.map(_ => Player.new()), resonator = Body {}
  var mix =
    List<MixedRow>.filled(min(piece_blocks, count / block_size) * block_rows, [0; row_samples])
  var out = List.filled(mix.size * row_bytes, u8(0))
  for first in 0..count / block_size by piece_blocks {
    rows = min(piece_blocks, count / block_size - first) * block_rows
    play_together(edit players, parts, first, edit mix[..rows])
    resonator.radiate(mix[..rows], edit out[..rows * row_bytes])
    emit(out[..rows * row_bytes])
  }
}

const batch_rows = batch_blocks * block_rows

// Fills `mix` with the strings' motion, from the block numbered `first` on.
fn play_together(edit players: [Player], parts: [Part], first: Int, edit mix: [MixedRow]) {
  claim never allocates

  var motions: [[Row; batch_rows]; string_count] = [[[0; row_samples]; batch_rows]; string_count]
  for batch in 0..mix.size.ceil_div(batch_rows) {
    edit part = mix.chunk_up_to(batch, batch_rows)
    for s in 0..string_count {
      players[s].play(parts[s], first + batch * batch_blocks, edit motions[s][..part.size])
    }

    add_up(motions, edit part)
  }
}

simd fn add_up(motions: [[Row; batch_rows]; string_count], edit mix: [MixedRow]) {
  require mix.size <= batch_rows

  for at, edit row in mix {
    var sum: MixedRow = [0; row_samples]
    for k in 0..row_samples {
      sum[k] = motions[0][at][k] + motions[1][at][k] + motions[2][at][k] + motions[3][at][k]
    }

    row = sum
  }
}
