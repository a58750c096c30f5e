// The header of a WAV file of 16-bit stereo samples.
import ./mixer { bytes_per_tick }
import ./ticks { ticks_per_second }

pub fn header(length: Size) -> List<u8> {
  data_size = u32(length * bytes_per_tick)
  var bytes = List<u8>()
  bytes.extend("RIFF")
  bytes.put_le32(36 + data_size)
  bytes.extend("WAVEfmt ")
  bytes.put_le32(16)  // The size of this chunk.
  bytes.put_le16(1)   // Plain PCM.
  bytes.put_le16(2)   // Channels.
  bytes.put_le32(ticks_per_second)
  bytes.put_le32(ticks_per_second * bytes_per_tick)
  bytes.put_le16(bytes_per_tick)
  bytes.put_le16(16)  // Bits in a sample.
  bytes.extend("data")
  bytes.put_le32(data_size)
  bytes
}
