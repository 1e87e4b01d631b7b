// The violin as it sounds: its four strings, the blend that mixes them, and its body.
import ./body { Body, MixedRow, row_bytes }
import ./machine { string_count }
import ./player { Part, Player, PlayerState }
import ./unison { Blend }
import ./waveguide { Row, block_rows, row_samples }

pub type Instrument {
  parts: [Part],
  players: List<Player>,
  blend: Blend = Blend {},
  body: Body = Body {},
}

// All that the sound from some block on depends on, apart from the parts.
pub data State { players: List<PlayerState>, blend: Blend, body: Body }

// As it is before the tune.
pub fn Instrument.new(parts: [Part]) -> Instrument {
  Instrument { parts, players: parts.map(part => Player.new(part)) }
}

// Its strings are as `Player.guess` leaves them at the block `now`, and the rest starts afresh.
pub fn Instrument.guess(parts: [Part], now: Int, most_blocks: Int) -> Instrument {
  Instrument { parts, players: parts.map(part => Player.guess(part, now, most_blocks)) }
}

pub fn Instrument.resume(parts: [Part], state: State) -> Instrument {
  players = List.filled_by(string_count, s => Player.resume(parts[s], state.players[s]))
  Instrument { parts, players, blend: state.blend, body: state.body }
}

pub fn Instrument.state(self, now: Int) -> State {
  State { players: @players.map(player => player.state(now)), blend: @blend, body: @body }
}

// Fills `out` with the sound from the block `now` on. `mix` is only room to work in.
pub fn Instrument.play(edit self, now: Int, edit mix: [MixedRow], edit out: [u8]) {
  claim never allocates

  rows = out.size / row_bytes
  @play_strings(now, edit mix[..rows])
  @body.radiate(mix[..rows], edit out)
}

// The strings take turns at a batch, which stays in the nearest cache.
const batch_blocks = 64
const batch_rows = batch_blocks * block_rows

// Fills `mix` with the strings' motion, from the block numbered `first` on.
fn Instrument.play_strings(edit self, first: Int, edit mix: [MixedRow]) {
  claim never allocates

  var motions: [[Row; batch_rows]; string_count] = [[[0; row_samples]; batch_rows]; string_count]
  for batch in 0..mix.size.ceil_div(batch_rows) {
    edit part = mix.chunk_up_to(batch, batch_rows)
    now = first + batch * batch_blocks
    for s in 0..string_count { @players[s].play(now, edit motions[s][..part.size]) }
    @blend.apply(@parts, now, now + part.size / block_rows, edit motions)

    add_up(motions, edit part)
  }
}

simd fn add_up(motions: [[Row; batch_rows]; string_count], edit mix: [MixedRow]) {
  require mix.size <= batch_rows

  for at, edit row in mix {
    var sum: MixedRow = [0; row_samples]
    for k in 0..row_samples {
      sum[k] = motions[0][at][k] + motions[1][at][k] + motions[2][at][k] + motions[3][at][k]
    }

    row = sum
  }
}
