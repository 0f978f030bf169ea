// The simulated player. It has one screen memory, and knows nothing of lines, fonts or deadlines.
must only panic explicitly

import ./contents { Mark }
import ./disc { Disc }
import ./promises { has_received }
import ./screen { Command, Screen }
import ./sector { Sector }
import ./timeline { SectorCount, SectorNumber }

// A play of a disc to its end. The player reads from `entry`, and is seen and heard from `start`.
pub type Playback { disc: read Disc, entry: SectorNumber, pub readonly start: SectorNumber }
  claim @entry == max(@start - 200, 0) and @start < @disc.contents.sector_count

// Plays from one of the disc's marks, or with none, straight through.
pub fn Playback.new(disc: Disc, mark: Mark?) -> Playback {
  proved require if mark is some(chosen) { disc.contents.marks.has(chosen) }
  claim result.start == (mark?.start else 0)

  Playback { disc, entry: mark?.entry() else 0, start: mark?.start else 0 }
}

pub fn Playback.frame_count(self) -> SectorCount { @disc.contents.sector_count - @start }

// Calls `present` for each frame, with its sector and the memory after that sector's commands.
pub fn Playback.run<E>(self, present: fn(Sector, Screen) fails E) {
  claim never uses files except [files.read, present]

  // The frames are the file's sectors from the start to the end, in order, and none is damaged.
  claim if succeeds {
    present_frame.calls.size == max(@disc.contents.sector_count - @start, 0)
  }

  claim before present_frame(played, _, _) {
    every image: List<u8> {
      if @disc.holds(image) {
        @disc.has_sector(image, @start + present_frame.calls.size, played)
      }
    }
  }

  // Each frame's memory is what the file's side channel has put there since the entry.
  claim before present_frame(_, memory, _) {
    every image: List<u8>, sectors: List<List<Command>> {
      if @disc.holds(image) and @disc.carries(image, sectors) {
        has_received(memory, sectors, @entry, @start + present_frame.calls.size + 1)
      }
    }
  }

  var memory = Screen(), reader = disc.Reader(@disc)
  for number in @entry..@disc.contents.sector_count {
    invariant present_frame.calls.size == max(number - @start, 0)
    invariant identical(reader.disc, @disc)
    invariant every image: List<u8> {
      if @disc.holds(image) { reader.agrees_with(image) }
    }

    invariant every image: List<u8>, sectors: List<List<Command>> {
      if @disc.holds(image) and @disc.carries(image, sectors) {
        has_received(memory, sectors, @entry, number)
      }
    }

    reader.load(number)
    played = reader.decode(number)
    prove every image: List<u8>, sectors: List<List<Command>> {
      if @disc.holds(image) and @disc.carries(image, sectors) { played.commands == sectors[number] }
    }

    memory.apply_all(played.commands)
    if number >= @start { present_frame(played, memory, present) }
  }
}

// A claim can name this function's calls, though not a callback's.
fn present_frame<E>(played: Sector, memory: Screen, present: fn(Sector, Screen) fails E) {
  present(played, memory)
}
