// A disc as a file: its table of contents, and then its sectors.
must only panic explicitly

import io
import xxh
import ./channel { Channel }
import ./contents { Contents }
import ./promises
import ./screen { Command }
import ./sector { Fingerprint, Sector }
import ./song { Song }
import ./synth
import ./timeline { SectorNumber }

const sectors_per_read = 128

// Passes the disc's bytes to `add`, a piece at a time.
pub fn write<E>(song: Song, channel: Channel, add: fn([u8]) fails E) {
  require song.marks.size <= u32.max_value()

  // Only a side channel that keeps the song's promises can be written.
  proved require channel.sectors.size == song.sector_count
  proved require promises.syllables_are_ready(song, channel.sectors)
  proved require promises.dots_are_on_time(song, channel.sectors)
  proved require promises.restarts_are_seamless(song, channel.sectors)

  // The pieces are the song's table of contents, and then each sector with its planned commands.
  claim if succeeds { add_piece.calls.size == 1 + song.sector_count }
  claim before add_piece(bytes, _) {
    number = add_piece.calls.size - 1
    if number < 0 {
      listed = contents.decode(bytes)
      listed.allowance == channel.allowance
        and listed.sector_count == song.sector_count
        and listed.marks == song.marks
        and listed.fingerprint == fingerprint_of(song, channel)
    } else {
      number < song.sector_count
        and bytes.size == sector.size(channel.allowance)
        and sector.is_intact(bytes, number, fingerprint_of(song, channel))
        and sector.carries(bytes, channel.sectors[number])
    }
  }

  fingerprint = fingerprint_of(song, channel)
  add_piece(table_bytes(song, channel, fingerprint), add)
  for number in 0..song.sector_count {
    add_piece(sector_bytes(song, channel, number, fingerprint), add)
  }
}

// Hashes the whole disc, as it would be with a fingerprint of 0. A CRC-32 wouldn't do, since that
// of a piece that ends with its own CRC-32 doesn't depend on what the piece holds.
fn fingerprint_of(song: Song, channel: Channel) -> Fingerprint {
  require song.marks.size <= u32.max_value(), channel.sectors.size == song.sector_count

  var hash = xxh.Xxh64.new()
  hash.add(table_bytes(song, channel, 0))
  for number in 0..song.sector_count { hash.add(sector_bytes(song, channel, number, 0)) }
  u32.wrap(hash.digest())
}

fn table_bytes(song: Song, channel: Channel, fingerprint: Fingerprint) -> List<u8> {
  require song.marks.size <= u32.max_value()

  contents.encode(Contents {
    allowance: channel.allowance,
    sector_count: song.sector_count,
    marks: song.marks,
    fingerprint,
  })
}

fn sector_bytes(
  song: Song,
  channel: Channel,
  number: SectorNumber,
  fingerprint: Fingerprint,
) -> List<u8> {
  require number < channel.sectors.size

  audio = synth.render(song.notes, number)
  sector.encode(
    Sector { audio, commands: channel.sectors[number] },
    number,
    channel.allowance,
    fingerprint,
  )
}

// A claim can name this function's calls, though not a callback's.
fn add_piece<E>(bytes: [u8], add: fn([u8]) fails E) { add(bytes) }

// An open disc, whose first sector is `sectors_offset` bytes into its file.
pub type Disc { file: io.File, pub readonly contents: Contents, sectors_offset: Size }
  claim every mark in @contents.marks { mark.start < @contents.sector_count }
  claim @sectors_offset <= contents.max_size

pub data BadSector { number: SectorNumber, damage: sector.Damage }

pub fn BadSector.message(self) -> Text {
  "sector {@number}, at {timeline.time_text(@number)}: {@damage.message}"
}

pub fn open(path: Path) -> Disc {
  // The table is the one that the file begins with, and its sectors fill the rest of the file.
  claim every image: List<u8> {
    if succeeds and result.holds(image) {
      image.size
          == result.sectors_offset
            + result.contents.sector_count * sector.size(result.contents.allowance)
        and contents.decode(image[..result.sectors_offset]) == result.contents
    }
  }

  file = io.open(path)
  file_size = file.size()
  sectors_offset = contents.size(read_part(file, 0, min(file_size, contents.head_size)))
  if sectors_offset > file_size { fail contents.Damage.wrong_size }

  listed = contents.decode(read_part(file, 0, sectors_offset))
  if file_size != sectors_offset + listed.sector_count * sector.size(listed.allowance) {
    fail contents.Damage.wrong_size
  }

  Disc { file, contents: listed, sectors_offset }
}

// Checks and visits each sector, in order.
pub fn Disc.each_sector<E>(self, visit: fn(SectorNumber, Sector) fails E) {
  var reader = Reader(self)
  for number in 0..@contents.sector_count {
    reader.load(number)
    visit(number, reader.decode(number))
  }
}

// Reads a disc's sectors, several at a time. `bytes` holds the sectors `first..after`.
pub type Reader {
  pub readonly disc: read Disc,
  first: Size = 0,
  after: Size = 0,
  bytes: List<u8> = [],
}
  claim @bytes.size == (@after - @first) * sector.size(@disc.contents.allowance)

pub fn Reader.new(disc: Disc) -> Reader { Reader { disc } }

// Has this sector ready. It may read ahead, but never reads an earlier one.
pub fn Reader.load(edit self, number: SectorNumber) {
  require number < @disc.contents.sector_count
  claim identical(@disc, old @disc)
  claim if succeeds { @first <= number < @after }
  claim every image: List<u8> {
    if succeeds and @disc.holds(image) and (old self).agrees_with(image) { @agrees_with(image) }
  }

  if @first <= number < @after { return }
  size = sector.size(@disc.contents.allowance)
  after = min(number + sectors_per_read, @disc.contents.sector_count)
  @bytes = read_part(@disc.file, @disc.sectors_offset + number * size, (after - number) * size)
  (@first, @after) = (number, after)
}

// Checks and returns a sector that has been loaded.
pub fn Reader.decode(self, number: SectorNumber) -> Sector {
  require @first <= number < @after

  // It's the sector that the file has in that place, and its checksum is right.
  claim every image: List<u8> {
    if succeeds and @agrees_with(image) { @disc.has_sector(image, number, result) }
  }

  allowance = @disc.contents.allowance
  size = sector.size(allowance)
  bytes = @bytes[(number - @first) * size..][..size]

  sector.decode(bytes, number, allowance, @disc.contents.fingerprint) catch damage {
    fail BadSector { number, damage }
  }
}

// Whether every read of the disc's file has agreed with these bytes.
pub spec fn Disc.holds(self, image: [u8]) -> Bool { io.holds(@file.name, image) }

pub spec fn Reader.agrees_with(self, image: [u8]) -> Bool {
  @first == @after or @bytes == @disc.part(image, @first, @after)
}

// Whether the file has this sector, undamaged, in this place.
pub spec fn Disc.has_sector(self, image: [u8], number: Int, expected: Sector) -> Bool {
  bytes = @part(image, number, number + 1)
  0 <= number < timeline.max_sectors
    and sector.is_intact(bytes, number, @contents.fingerprint)
    and bytes[..sector.audio_size] == expected.audio
    and sector.carries(bytes, expected.commands)
}

// Whether the file's whole side channel is this one.
pub spec fn Disc.carries(self, image: [u8], sectors: [List<Command>]) -> Bool {
  sectors.size == @contents.sector_count and every number, commands in sectors {
    sector.carries(@part(image, number, number + 1), commands)
  }
}

// The bytes of the sectors `first..after`, or none at all if the file lacks some.
spec fn Disc.part(self, image: [u8], first: Int, after: Int) -> [u8] {
  size = sector.size(@contents.allowance)
  (from, to) = (@sectors_offset + first * size, @sectors_offset + after * size)
  if 0 <= from <= to <= image.size { image[from..to] } else { [] }
}

fn read_part(file: io.File, offset: Size, size: Size) -> List<u8> {
  file.read_exact(offset, size) else fail contents.Damage.wrong_size
}
