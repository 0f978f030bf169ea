// A disc as a file: its table of contents, and then its sectors.
import io
import ./channel { Channel }
import ./contents { Contents }
import ./sector { Sector }
import ./song { Song }
import ./synth
import ./timeline { SectorNumber }

const sectors_per_read = 128

// Passes the disc's bytes to `add`, a piece at a time.
pub fn write<E>(song: Song, channel: Channel, add: fn([u8]) fails E) {
  allowance = channel.allowance
  add(contents.encode(Contents { allowance, sector_count: song.sector_count, marks: song.marks }))
  for number, commands in channel.sectors {
    audio = synth.render(song.notes, number)
    add(sector.encode(Sector { audio, commands }, number, allowance))
  }
}

// An open disc, whose first sector is `sectors_offset` bytes into its file.
pub type Disc { file: io.File, pub readonly contents: Contents, sectors_offset: Size }
pub data BadSector { number: SectorNumber, damage: sector.Damage }

pub fn BadSector.message(self) -> Text {
  "sector {@number}, at {timeline.time_text(@number)}: {@damage.message}"
}

pub fn open(path: Path) -> Disc {
  file = io.open(path)
  file_size = file.size()
  head = file.read_exact(0, contents.head_size) else fail contents.Damage.not_a_disc
  sectors_offset = contents.size(head)
  if sectors_offset > file_size { fail contents.Damage.wrong_size }

  listed = contents.decode(read_part(file, 0, sectors_offset))
  if file_size != sectors_offset + listed.sector_count * sector.size(listed.allowance) {
    fail contents.Damage.wrong_size
  }

  Disc { file, contents: listed, sectors_offset }
}

// Checks and visits each sector from `from` on. It reads none of those before.
pub fn Disc.each_sector<E>(self, from: SectorNumber, visit: fn(SectorNumber, Sector) fails E) {
  allowance = @contents.allowance
  size = sector.size(allowance)
  for first in from..@contents.sector_count by sectors_per_read {
    count = min(sectors_per_read, @contents.sector_count - first)
    bytes = read_part(@file, @sectors_offset + first * size, count * size)
    for at in 0..count {
      number = first + at
      decoded = sector.decode(bytes[at * size..][..size], number, allowance) catch damage {
        fail BadSector { number, damage }
      }

      visit(number, decoded)
    }
  }
}

fn read_part(file: io.File, offset: Size, size: Size) -> List<u8> {
  file.read_exact(offset, size) else fail contents.Damage.wrong_size
}
