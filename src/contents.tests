const sample = Contents {
  allowance: 3,
  sector_count: 500,
  marks: [Mark { name: "verse-1", start: 0 }, Mark { name: "x".repeat(28), start: 499 }],
  fingerprint: 0x0d0c_0b0a,
}

test "the table, worked by hand" {
  bytes = encode(sample)
  expect bytes[..18] == ['S', 'I', 'N', 'G', 2, 3, 0xf4, 1, 0, 0, 2, 0, 0, 0, 10, 11, 12, 13]
  expect bytes.size == 86 and size(bytes[..head_size]) == 86
  expect decode(bytes) == sample
}

test "a table that's cut short or changed anywhere is refused" {
  for at in 0..86 {
    var bytes = encode(sample)
    expect decode(bytes[..at]) fails :not_a_disc | :wrong_size
    bytes[at] ^= 1
    expect decode(bytes) fails _
  }
}

test "a good checksum doesn't excuse impossible contents" {
  // Two allowances, a length of days, a mark just past the end, and two names.
  for (at, byte) in [(5, 0), (5, 9), (9, 1), (50, 0xf4), (22, 0), (22, 0x1b)] {
    var bytes = encode(sample)
    bytes[at] = u8(byte)
    bytes.truncate(82)
    bytes.put_le32(crc.crc32(0, bytes))
    expect decode(bytes) fails :bad_contents
  }
}

test "a player enters four seconds before a mark, or at the start of the disc" {
  expect sample.marks.map(mark => mark.entry()) == [0, 299]
}
