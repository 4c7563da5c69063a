// The layout of the joined recording, which is a WAV with one channel of 16 bits.
import ./pcm { Format, Rate }

pub const header_size = 44

// A WAV's sizes have 32 bits.
pub const max_samples = ((1 << 32) - header_size) / 2

pub fn format(rate: Rate) -> Format { Format { encoding: :s16le, rate, channels: 1 } }

pub fn header(rate: Rate, samples: Size) -> List<u8> {
  require samples <= max_samples

  var bytes = copy "RIFF".bytes
  bytes.put_le32(u32(header_size - 8 + 2 * samples))
  bytes.extend("WAVEfmt ")
  bytes.put_le32(16)  // The size of the six fields below.
  bytes.put_le16(1)   // Whole numbers, with no compression.
  bytes.put_le16(1)   // Channels.
  bytes.put_le32(u32(rate))
  bytes.put_le32(u32(2 * rate))  // Bytes in a second.
  bytes.put_le16(2)              // Bytes in a frame.
  bytes.put_le16(16)             // Bits in a sample.
  bytes.extend("data")
  bytes.put_le32(u32(2 * samples))
  bytes
}

// Rounds each value to the nearest sample, and clips it. Full scale is 1.
pub fn encode(values: [F64]) -> List<u8> {
  var bytes = List<u8>()
  bytes.reserve(2 * values.size)
  for value in values {
    bytes.put_le16(u16.wrap((value * 32_768.0).round().to_int_clamped(-32_768, 32_767)))
  }

  bytes
}
