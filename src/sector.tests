const noise: List<u8> = List.filled_by(audio_size, at => u8.wrap(at * 7))
const ours: Fingerprint = 0x1234_5678

fn sample() -> List<u8> {
  area = Area { left: 1, top: 2, right: 3, bottom: 4 }
  encode(
    Sector { audio: noise, commands: [:tile(83, 12, 0x0102), :color(area, :singing)] },
    7,
    3,
    ours,
  )
}

// Changes one byte of the sample, and gives it a checksum that matches.
fn forged(at: Size, byte: u8) -> List<u8> {
  var bytes = sample()
  bytes[at] = byte
  bytes.truncate(bytes.size - 4)
  bytes.put_le32(crc.crc32(7, bytes) ^ ours)
  bytes
}

test "the side channel, worked by hand" {
  bytes = sample()
  expect bytes.size == 920 and bytes[882] == 2
  expect bytes[883..894] == ['T', 83, 12, 2, 1, 0, 0, 0, 0, 0, 0]
  expect bytes[894..905] == ['C', 1, 2, 3, 4, 2, 0, 0, 0, 0, 0]
  expect bytes[905..916].all(byte => byte == 0)
}

test "a sector reads back" (
  offered: List<Command>,
  number: SectorNumber,
  allowance: Allowance,
  fingerprint: Fingerprint,
) {
  written = Sector { audio: noise, commands: offered.first_items(allowance) }
  bytes = encode(written, number, allowance, fingerprint)
  expect decode(bytes, number, allowance, fingerprint) == written
}

test "a flipped bit in any byte is caught" {
  for at in 0..size(3) {
    var bytes = sample()
    bytes[at] ^= u8(1) << (at % 8)
    expect decode(bytes, 7, 3, ours) fails :bad_checksum
  }
}

test "a sector in the wrong place is caught" {
  expect decode(sample(), 8, 3, ours) fails :bad_checksum
}

test "a sector of another disc is caught" (fingerprint: Fingerprint) {
  if fingerprint != ours {
    expect decode(sample(), 7, 3, fingerprint) fails :bad_checksum
  }
}

test "a good checksum doesn't excuse impossible contents" {
  expect decode(forged(882, 4), 7, 3, ours) fails :over_allowance

  // An empty slot in use, a column, a row, a 61st pixel, an inside-out area and an ink.
  for (at, byte) in [(882, 3), (884, 84), (885, 13), (893, 0x10), (897, 0), (899, 4)] {
    expect decode(forged(at, u8(byte)), 7, 3, ours) fails :bad_command
  }
}
