// The simulated player. It has one screen memory, and knows nothing of lines, fonts or deadlines.
import ./contents { Mark }
import ./disc { Disc }
import ./screen { Screen }
import ./sector { Sector }
import ./timeline { SectorCount, SectorNumber }

// A play of a disc to its end. The player reads from `entry`, and is seen and heard from `start`.
pub type Playback { disc: read Disc, entry: SectorNumber, start: SectorNumber }

// Plays from one of the disc's marks, or with none, straight through.
pub fn Playback.new(disc: Disc, mark: Mark?) -> Playback {
  Playback { disc, entry: mark?.entry() else 0, start: mark?.start else 0 }
}

pub fn Playback.frame_count(self) -> SectorCount { @disc.contents.sector_count - @start }

// Calls `present` for each frame, with its sector and the memory after that sector's commands.
pub fn Playback.run<E>(self, present: fn(Sector, Screen) fails E) {
  var memory = Screen()
  @disc.each_sector(@entry, (number, sector) => {
    for command in sector.commands { memory.apply(command) }
    if number >= @start { present(sector, memory) }
  })
}
