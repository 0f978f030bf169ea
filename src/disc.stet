// A disc as a file: its table of contents, and then its sectors.
must only panic explicitly

import io
import ./channel { Channel }
import ./contents { Contents }
import ./promises
import ./screen { Command }
import ./sector { Sector }
import ./song { Song }
import ./synth
import ./timeline { SectorNumber }

const sectors_per_read = 128

// Passes the disc's bytes to `add`, a piece at a time.
pub fn write<E>(song: Song, channel: Channel, add: fn([u8]) fails E) {
  require song.marks.size <= u32.max_value()

  // Only a side channel that keeps the song's promises can be written.
  proved require channel.sectors.size == song.sector_count
  proved require promises.syllables_are_ready(song, channel.sectors)
  proved require promises.restarts_are_seamless(song, channel.sectors)

  // The pieces are the song's table of contents, and then each sector with its planned commands.
  claim if succeeds { add_piece.calls.size == 1 + song.sector_count }
  claim before add_piece(bytes, _) {
    number = add_piece.calls.size - 1
    if number < 0 {
      listed = contents.decode(bytes)
      listed.allowance == channel.allowance
        and listed.sector_count == song.sector_count
        and listed.marks == song.marks
    } else {
      number < song.sector_count
        and bytes.size == sector.size(channel.allowance)
        and sector.is_intact(bytes, number)
        and sector.carries(bytes, channel.sectors[number])
    }
  }

  allowance = channel.allowance
  table_of_contents = Contents { allowance, sector_count: song.sector_count, marks: song.marks }
  add_piece(contents.encode(table_of_contents), add)
  for number, commands in channel.sectors {
    audio = synth.render(song.notes, number)
    add_piece(sector.encode(Sector { audio, commands }, number, allowance), add)
  }
}

// A claim can name this function's calls, though not a callback's.
fn add_piece<E>(bytes: [u8], add: fn([u8]) fails E) { add(bytes) }

// An open disc, whose first sector is `sectors_offset` bytes into its file.
pub type Disc { file: io.File, pub readonly contents: Contents, sectors_offset: Size }
  claim every mark in @contents.marks { mark.start < @contents.sector_count }
  claim @sectors_offset <= contents.max_size

pub data BadSector { number: SectorNumber, damage: sector.Damage }

pub fn BadSector.message(self) -> Text {
  "sector {@number}, at {timeline.time_text(@number)}: {@damage.message}"
}

pub fn open(path: Path) -> Disc {
  // The table is the one that the file begins with, and its sectors fill the rest of the file.
  claim every image: List<u8> {
    if succeeds and result.holds(image) {
      image.size
          == result.sectors_offset
            + result.contents.sector_count * sector.size(result.contents.allowance)
        and contents.decode(image[..result.sectors_offset]) == result.contents
    }
  }

  file = io.open(path)
  file_size = file.size()
  head = file.read_exact(0, contents.head_size) else fail contents.Damage.not_a_disc
  sectors_offset = contents.size(head)
  if sectors_offset > file_size { fail contents.Damage.wrong_size }

  listed = contents.decode(read_part(file, 0, sectors_offset))
  if file_size != sectors_offset + listed.sector_count * sector.size(listed.allowance) {
    fail contents.Damage.wrong_size
  }

  Disc { file, contents: listed, sectors_offset }
}

// Checks and visits each sector, in order.
pub fn Disc.each_sector<E>(self, visit: fn(SectorNumber, Sector) fails E) {
  var reader = Reader(self)
  for number in 0..@contents.sector_count {
    reader.load(number)
    visit(number, reader.decode(number))
  }
}

// Reads a disc's sectors, several at a time. `bytes` holds the sectors `first..after`.
pub type Reader {
  pub readonly disc: read Disc,
  first: Size = 0,
  after: Size = 0,
  bytes: List<u8> = [],
}
  claim @bytes.size == (@after - @first) * sector.size(@disc.contents.allowance)

pub fn Reader.new(disc: Disc) -> Reader { Reader { disc } }

// Has this sector ready. It may read ahead, but never reads an earlier one.
pub fn Reader.load(edit self, number: SectorNumber) {
  require number < @disc.contents.sector_count
  claim identical(@disc, old @disc)
  claim if succeeds { @first <= number < @after }
  claim every image: List<u8> {
    if succeeds and @disc.holds(image) and (old self).agrees_with(image) { @agrees_with(image) }
  }

  if @first <= number < @after { return }
  size = sector.size(@disc.contents.allowance)
  after = min(number + sectors_per_read, @disc.contents.sector_count)
  @bytes = read_part(@disc.file, @disc.sectors_offset + number * size, (after - number) * size)
  (@first, @after) = (number, after)
}

// Checks and returns a sector that has been loaded.
pub fn Reader.decode(self, number: SectorNumber) -> Sector {
  require @first <= number < @after

  // It's the sector that the file has in that place, and its checksum is right.
  claim every image: List<u8> {
    if succeeds and @agrees_with(image) { @disc.has_sector(image, number, result) }
  }

  allowance = @disc.contents.allowance
  size = sector.size(allowance)
  bytes = @bytes[(number - @first) * size..][..size]

  sector.decode(bytes, number, allowance) catch damage { fail BadSector { number, damage } }
}

// Whether every read of the disc's file has agreed with these bytes.
pub spec fn Disc.holds(self, image: [u8]) -> Bool { io.holds(@file.name, image) }

pub spec fn Reader.agrees_with(self, image: [u8]) -> Bool {
  @first == @after or @bytes == @disc.part(image, @first, @after)
}

// Whether the file has this sector, undamaged, in this place.
pub spec fn Disc.has_sector(self, image: [u8], number: Int, expected: Sector) -> Bool {
  bytes = @part(image, number, number + 1)
  0 <= number < timeline.max_sectors
    and sector.is_intact(bytes, number)
    and bytes[..sector.audio_size] == expected.audio
    and sector.carries(bytes, expected.commands)
}

// Whether the file's whole side channel is this one.
pub spec fn Disc.carries(self, image: [u8], sectors: [List<Command>]) -> Bool {
  sectors.size == @contents.sector_count and every number, commands in sectors {
    sector.carries(@part(image, number, number + 1), commands)
  }
}

// The bytes of the sectors `first..after`, or none at all if the file lacks some.
spec fn Disc.part(self, image: [u8], first: Int, after: Int) -> [u8] {
  size = sector.size(@contents.allowance)
  (from, to) = (@sectors_offset + first * size, @sectors_offset + after * size)
  if 0 <= from <= to <= image.size { image[from..to] } else { [] }
}

fn read_part(file: io.File, offset: Size, size: Size) -> List<u8> {
  file.read_exact(offset, size) else fail contents.Damage.wrong_size
}
