// A disc as a file: its table of contents, and then its sectors.
import ./channel { Channel }
import ./contents { Contents }
import ./sector { Sector }
import ./song { Song }
import ./synth

// Passes the disc's bytes to `add`, a piece at a time.
pub fn write<E>(song: Song, channel: Channel, add: fn([u8]) fails E) {
  allowance = channel.allowance
  add(contents.encode(Contents { allowance, sector_count: song.sector_count, marks: song.marks }))
  for number, commands in channel.sectors {
    audio = synth.render(song.notes, number)
    add(sector.encode(Sector { audio, commands }, number, allowance))
  }
}
