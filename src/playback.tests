// Plays a plan into a list of samples, for the tests of the sound and of unisons.
import ./machine { Machine, Mechanism }
import ./plain_sound
import ./plan { Plan }
import ./samples
import ./sound { Sizes }
import ./waveguide { block_size }

pub fn listen_to(made: Plan, count: Int, sizes: Sizes = Sizes {}) -> List<Int> {
  var heard = List<Int>()
  sound.render(made, count.round_up(block_size), bytes => {
    for at in 0..bytes.size by 2 { heard.push(i16.wrap(bytes.load_le16(at))) }
  }, sizes)

  heard
}

pub fn listen(text: Str, violin: Machine = samples.standard()) -> List<Int> {
  made = samples.plan_for(text, violin)
  listen_to(made, sound.sample_count(made))
}

pub fn listen_plainly(made: Plan, count: Int) -> List<Int> {
  var heard = List<Int>()
  plain_sound.render(made, count.round_up(block_size), block => {
    for sample in block { heard.push(sample) }
  })

  heard
}

pub fn peak(heard: [Int]) -> Int { heard.map(sample => sample.abs()).max() else 0 }

// Converts milliseconds to samples.
pub fn ms(count: Int) -> Int { 48 * count }

// The other strings' wheels are too slow for any note.
pub fn with_only(string: Mechanism) -> Machine {
  silent = Mechanism { ..samples.standard().strings[0], wheel_speed: 1 }
  Machine { strings: [string, silent, silent, silent] }
}
