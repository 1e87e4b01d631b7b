// The start of a WAV file that has one channel of 16-bit samples.
import ./waveguide { audio_rate }

const header_size = 44

// The format's sizes have 32 bits, which is about 12 hours.
pub type SampleCount = Int where 0 <= it <= ((1 << 32) - header_size) / 2

pub fn header(count: SampleCount) -> List<u8> {
  var out = List<u8>()
  out.extend("RIFF")
  out.put_le32(u32(header_size - 8 + 2 * count))
  out.extend("WAVEfmt ")
  out.put_le32(16)  // the size of the fields up to "data"
  out.put_le16(1)   // PCM
  out.put_le16(1)   // channels
  out.put_le32(audio_rate)
  out.put_le32(2 * audio_rate)  // bytes a second
  out.put_le16(2)               // bytes a sample
  out.put_le16(16)              // bits a sample
  out.extend("data")
  out.put_le32(u32(2 * count))
  out
}

test "the largest header's sizes fit" {
  largest = header(2_147_483_626)
  expect largest.size == header_size and largest.le32(4) == 0xffff_fff8
  expect SampleCount.of(2_147_483_627) is none
}
