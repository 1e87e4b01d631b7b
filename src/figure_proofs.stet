// What turning a dial does, and why a figure also holds at a more generous value and at any gap.
part of figure

spec fn is_set(dial: Dial, value: Int, s: Int, now: Mechanism) -> Bool {
  was = dial.base.violin.strings[s]
  changed: Setting? = if dial.string is some(only) and only != s { none } else { dial.setting }
  now.open == was.open
    and now.highest == was.highest
    and now.length == was.length
    and now.finger_speed == (if changed == :finger { value } else { was.finger_speed })
    and now.wheel_speed == (if changed == :wheel { value } else { was.wheel_speed })
    and now.wheel_acceleration == (if changed == :spin { value } else { was.wheel_acceleration })
    and now.drop_time == (if changed == :drop { 1000 * value } else { was.drop_time })
}

// So a machine's figure is the very last value that will do, and serves at any more generous one.
pub proof fn a_more_generous_value_plays_as_much(
  dial: Dial,
  notes: [Note],
  easier: Int,
  harder: Int,
) {
  require dial.setting.has(easier), dial.setting.has(harder)
  require if dial.setting is :drop { easier <= harder } else { easier >= harder }

  claim if is_playable(dial.at(harder).violin, notes) { is_playable(dial.at(easier).violin, notes) }

  a_quicker_violin_plays_as_much(dial.at(easier).violin, dial.at(harder).violin, notes)
}

spec fn is_as_quick(quick: Mechanism, slow: Mechanism) -> Bool {
  quick.open == slow.open
    and quick.highest == slow.highest
    and quick.length == slow.length
    and quick.finger_speed >= slow.finger_speed
    and quick.wheel_speed >= slow.wheel_speed
    and quick.wheel_acceleration >= slow.wheel_acceleration
    and quick.drop_time <= slow.drop_time
}

proof fn a_quicker_violin_plays_as_much(quick: Machine, slow: Machine, notes: [Note]) {
  require every s in 0..string_count { is_as_quick(quick.strings[s], slow.strings[s]) }

  claim if is_playable(slow, notes) { is_playable(quick, notes) }

  prove every s in 0..string_count {
    every before in notes {
      every note in notes {
        (not can_play(slow.strings[s], note) or can_play(quick.strings[s], note))
          and (not can_follow(slow.strings[s], before, note)
            or can_follow(quick.strings[s], before, note))
      }
    }
  } by {
    a_quicker_string_plays_as_much(quick.strings[s], slow.strings[s], before, note)
  }
}

proof fn a_quicker_string_plays_as_much(
  quick: Mechanism,
  slow: Mechanism,
  before: Note,
  note: Note,
) {
  require is_as_quick(quick, slow)

  claim if can_play(slow, note) { can_play(quick, note) }
  claim if can_follow(slow, before, note) { can_follow(quick, before, note) }
}

// So a fit's figures, which are found without gaps, hold with them.
pub proof fn gaps_change_nothing_that_can_be_played(
  violin: Machine,
  plain: [Note],
  parted: [Note],
) {
  require plain.size == parted.size
  require every index, note in parted { plain[index] == Note { ..note, gap: 0 } }

  claim is_playable(violin, parted) == is_playable(violin, plain)
}
