import ./plain_sound
import ./waveguide { block_rows, block_size }

// Long enough for lanes, with some rows left over.
const row_count = (lanes_rows + 300).round_up(block_rows)

fn sawtooth(at: Int, period: Int, height: Int) -> Int {
  at % period * 2 * height / period - height + at * at % 1009
}

fn mixed(motion: fn(Int) -> Int, rows: Int = row_count) -> List<MixedRow> {
  var mix = List<MixedRow>.filled(rows, [0; row_samples])
  for at in 0..rows * row_samples { mix[at / row_samples][at % row_samples] = i32(motion(at)) }
  mix
}

// Plays the mix twice, so that the second time starts from what the first left.
fn expect_plain_sound(mix: [MixedRow]) {
  var fast = Body {}, plain = plain_sound.Body.new()
  for _ in 0..2 {
    var found = List.filled(mix.size * row_bytes, u8(1)), expected = List<u8>()
    fast.radiate(mix, edit found)
    for rows in mix.chunks(block_rows) {
      var block = [0; block_size]
      for at in 0..block_size { block[at] = rows[at / row_samples][at % row_samples] }
      plain.radiate(edit block)
      for sample in block { expected.put_le16(u16.wrap(plain_sound.to_16_bits(sample))) }
    }

    expect found == expected
  }
}

test "lanes give the plain sound, even if it clips or is too loud for them" {
  (height, fits) = each((5_000_000, true), (120_000_000, true), (700_000_000, false))
  mix = mixed(at => sawtooth(at, 191, height))
  expect_plain_sound(mix)

  var out = List.filled(mix.size * row_bytes, u8(0))
  var noted = [Lanes.at_rest(); lead_in_spans + 1]
  expect radiate_in_lanes(Body {}, mix, edit noted, edit out) == fits
}

test "lanes give the plain sound if they begin in silence, where a filter doesn't forget" {
  rest = each(0, -120)
  expect_plain_sound(mixed(at => if at % 17_000 < 2000 {
    sawtooth(at, 97, 9_000_000)
  } else {
    rest
  }))
}

test "a mix that's longer than the lanes take at once has the plain sound" {
  expect_plain_sound(mixed(at => sawtooth(at, 191, 5_000_000), max_rows + row_count))
}
