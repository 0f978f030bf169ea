// The table of contents, which comes before a disc's sectors.
//
//   5 bytes    "SING" and the format's version, which is the byte 2
//   1 byte     the allowance
//   4 bytes    how many sectors there are
//   4 bytes    how many marks there are
//   4 bytes    the disc's fingerprint, which is part of each sector's checksum
//   32 bytes   for each mark: its sector in 4 bytes, and its name, padded with zeros
//   4 bytes    the CRC-32 of the bytes above
//
// Numbers are little-endian.
must not panic

import crc
import ./sector { Allowance, Fingerprint }
import ./timeline { SectorCount, SectorNumber }

const signature: [u8; 5] = ['S', 'I', 'N', 'G', 2]
const old_signature: [u8; 5] = ['S', 'I', 'N', 'G', 1]  // Those discs have no fingerprint.
pub const signature_size = signature.size
pub const head_size = 18
const mark_size = 32
const checksum_size = 4
pub const max_size = head_size + Int(u32.max_value()) * mark_size + checksum_size

pub const max_name_size = mark_size - 4
const name_characters = ascii_set_where(c => c is 'a'..='z' | 'A'..='Z' | '0'..='9' | '-' | '_')

// How far before a mark a player starts to read. It's long enough to prepare the widest line at an
// allowance of 1, with the usual notice.
pub const run_in = 4 * timeline.sectors_per_second

pub type Name = Text where 1 <= it.size <= max_name_size, it.bytes.all(c => name_characters.has(c))

// A restart point. `start` is the first sector that's seen and heard.
pub data Mark { name: Name, start: SectorNumber }

pub data Contents {
  allowance: Allowance,
  sector_count: SectorCount,
  marks: List<Mark>,
  fingerprint: Fingerprint,
}

pub table Damage | message: Str {
  not_a_disc     | "it isn't a sing-along disc"
  old_format     | "it's in an old format, so pack it again"
  bad_contents   | "its table of contents is damaged"
  wrong_size     | "its size isn't the one that its table of contents gives"
}

// The sector that a player jumps to, with empty memory, to play from this mark.
pub fn Mark.entry(self) -> SectorNumber { max(@start - run_in, 0) }

pub fn encode(contents: Contents) -> List<u8> {
  require contents.marks.size <= u32.max_value()

  // A table reads back as it was written.
  claim if every mark in contents.marks { mark.start < contents.sector_count } {
    decode(result) == contents
  }

  var bytes = List<u8>()
  bytes.extend(signature)
  bytes.push(u8(contents.allowance))
  bytes.put_le32(u32(contents.sector_count))
  bytes.put_le32(u32(contents.marks.size))
  bytes.put_le32(contents.fingerprint)
  for at, mark in contents.marks {
    invariant bytes.size == head_size + at * mark_size and has_head(bytes, contents)
    invariant every done in 0..at { mark_at(bytes, done) == contents.marks[done] }

    spec earlier = bytes
    bytes.put_le32(u32(mark.start))
    bytes.extend(mark.name)
    bytes.grow_by(max_name_size - mark.name.size, 0)
    proof mark_reads_back(bytes[earlier.size..], mark)
  }

  bytes.put_le32(crc.crc32(0, bytes))
  prove lists(bytes, contents)
  bytes
}

// Whether a file that begins with these bytes was meant as a disc, in this format or the old one.
pub fn has_signature(head: [u8]) -> Bool {
  head.starts_with(signature) or head.starts_with(old_signature)
}

// Returns the size of the whole table, given at least the file's first `head_size` bytes, or all of
// a shorter file.
pub fn size(head: [u8]) -> Size {
  if head.starts_with(old_signature) { fail Damage.old_format }
  if head.size < head_size or not head.starts_with(signature) { fail Damage.not_a_disc }
  head_size + Int(head.load_le32(10)) * mark_size + checksum_size
}

pub fn decode(bytes: [u8]) -> Contents {
  claim if succeeds {
    every mark in result.marks { mark.start < result.sector_count }
  }

  // A table is accepted just if its checksum is right and what it lists is possible.
  claim if succeeds { lists(bytes, result) }
  claim every written: Contents {
    if lists(bytes, written) and written.marks.all(mark => mark.start < written.sector_count) {
      succeeds and result == written
    }
  }

  if bytes.size != size(bytes) { fail Damage.wrong_size }
  end = bytes.size - checksum_size
  if bytes.load_le32(end) != crc.crc32(0, bytes[..end]) { fail Damage.bad_contents }
  allowance = Allowance.of(bytes[5]) else fail Damage.bad_contents
  sector_count = SectorCount.of(bytes.load_le32(6)) else fail Damage.bad_contents

  var marks = List<Mark>()
  for at in 0..(end - head_size) / mark_size {
    invariant marks.size == at and every done in 0..at { mark_at(bytes, done) == marks[done] }

    from = head_size + at * mark_size
    mark = decode_mark(bytes[from..from + mark_size]) else fail Damage.bad_contents
    if mark.start >= sector_count { fail Damage.bad_contents }
    marks.push(mark)
  }

  Contents { allowance, sector_count, marks, fingerprint: bytes.load_le32(14) }
}

fn decode_mark(entry: [u8]) -> Mark? {
  start = try SectorNumber.of(try entry.le32(0))
  (name, _) = entry[4..].cut(0)
  Mark { name: try Name.of(try name.utf8()), start }
}

// Whether the bytes are a table of these contents, with the right checksum.
spec fn lists(bytes: [u8], contents: Contents) -> Bool {
  end = head_size + contents.marks.size * mark_size
  bytes.size == end + checksum_size
    and has_head(bytes, contents)
    and bytes.load_le32(end) == crc.crc32(0, bytes[..end])
    and every at, mark in contents.marks { mark_at(bytes, at) == mark }
}

spec fn has_head(bytes: [u8], contents: Contents) -> Bool {
  bytes.size >= head_size
    and bytes[..5] == signature
    and bytes[5] == contents.allowance
    and bytes.load_le32(6) == contents.sector_count
    and bytes.load_le32(10) == contents.marks.size
    and bytes.load_le32(14) == contents.fingerprint
}

spec fn mark_at(bytes: [u8], at: Int) -> Mark? {
  from = head_size + at * mark_size
  if at < 0 or from + mark_size > bytes.size { return none }
  decode_mark(bytes[from..from + mark_size])
}

proof fn mark_reads_back(entry: [u8], mark: Mark) {
  require entry.size == mark_size, entry.load_le32(0) == mark.start
  require entry[4..4 + mark.name.size] == mark.name.bytes
  require every at in 4 + mark.name.size..mark_size { entry[at] == 0 }
  claim decode_mark(entry) == mark
}
