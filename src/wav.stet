// Records what the player sounds like, as a WAV file.
must only panic explicitly

import ./player { Playback }
import ./sector
import ./timeline { SectorCount, sample_rate }

const bytes_per_sample = 2
const signature = "RIFF"
pub const signature_size = signature.size

pub fn has_signature(head: [u8]) -> Bool { head.starts_with(signature) }

pub fn record<E>(playback: Playback, add: fn([u8]) fails E) {
  add(header(playback.frame_count()))
  playback.run((played, _) => add(played.audio))
}

fn header(sector_count: SectorCount) -> List<u8> {
  data_size = u32(sector_count * sector.audio_size)
  var bytes = List<u8>()
  bytes.extend(signature)
  bytes.put_le32(36 + data_size)
  bytes.extend("WAVEfmt ")
  bytes.put_le32(16)  // The size of this chunk.
  bytes.put_le16(1)   // Plain PCM.
  bytes.put_le16(1)   // One channel.
  bytes.put_le32(sample_rate)
  bytes.put_le32(sample_rate * bytes_per_sample)
  bytes.put_le16(bytes_per_sample)
  bytes.put_le16(8 * bytes_per_sample)
  bytes.extend("data")
  bytes.put_le32(data_size)
  bytes
}
