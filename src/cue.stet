// Finds what a string is doing in a block of the sound.
import ./track { Stroke, Track }
import ./waveguide { block_at, block_time }

// The last stroke to have begun its approach, in the blocks from `from` until `until`.
pub data Cue { begun: Size, stroke: Stroke?, from: Int, until: Int }

pub spec fn is_cue_of(played: Track, cue: Cue) -> Bool {
  cue.begun <= played.size()
    and (if cue.stroke is some(stroke) {
      cue.begun > 0
        and stroke == played.stroke(cue.begun - 1)
        and played.prepares(cue.begun - 1) <= cue.from * block_time
    } else {
      cue.begun == 0
    })
    and (cue.begun == played.size() or (cue.until - 1) * block_time < played.prepares(cue.begun))
}

pub fn Cue.at(played: Track, now: Int) -> Cue {
  claim is_cue_of(played, result) and result.from == now

  begun = played.begun_by(now * block_time)
  Cue {
    begun,
    stroke: if begun > 0 { played.stroke(begun - 1) } else { none },
    from: now,
    until: if begun < played.size() { block_at(played.prepares(begun)) } else { Int.max_value() },
  }
}
