// What a disc promises a singer, in terms of what its commands leave in a player's memory.
//
// Only claims use this. It places letters by its own arithmetic, so as not to share a slip with
// layout.stet.
import ./font
import ./screen { Command, Ink, Screen, Tile }
import ./song { Line, Song, Syllable }

// One tile of a player that began with empty memory, and received only `sectors[entry..end]`.
pub spec fn received(sectors: [List<Command>], entry: Int, end: Int, x: Int, y: Int) -> Tile {
  if end <= 0 or end <= entry or end > sectors.size { return Tile {} }
  screen.tile_after_all(sectors[end - 1], x, y, received(sectors, entry, end - 1, x, y))
}

// Whether this is the memory of such a player.
pub spec fn has_received(memory: Screen, sectors: [List<Command>], entry: Int, end: Int) -> Bool {
  every y in 0..screen.rows {
    every x in 0..screen.columns { memory.tile(x, y) == received(sectors, entry, end, x, y) }
  }
}

// Each syllable is whole and in view in the frame before its note, and lit up in the next.
pub spec fn syllables_are_ready(song: Song, sectors: [List<Command>]) -> Bool {
  every index, line in song.lines {
    every syllable in line.syllables() { is_ready(sectors, index, line.text, syllable) }
  }
}

pub spec fn is_ready(sectors: [List<Command>], index: Int, text: Str, syllable: Syllable) -> Bool {
  is_shown(sectors, syllable.start - 1, index, text, syllable, :waiting)
    and is_shown(sectors, syllable.start, index, text, syllable, :singing)
}

// Whether a frame has all four tiles of each of the syllable's letters, in this ink. Its line is
// centered, in the text row whose turn it is.
pub spec fn is_shown(
  sectors: [List<Command>],
  frame: Int,
  index: Int,
  text: Str,
  syllable: Syllable,
  ink: Ink,
) -> Bool {
  every across in 2 * syllable.first..2 * syllable.after {
    every down in 0..2 {
      is_part_of(
        received(sectors, 0, frame + 1, 42 - text.size + across, 1 + index % 4 * 3 + down),
        text,
        across,
        down,
        ink,
      )
    }
  }
}

pub spec fn is_part_of(tile: Tile, text: Str, across: Int, down: Int, ink: Ink) -> Bool {
  0 <= across < 2 * text.size
    and 0 <= down < 2
    and ' ' <= text[across / 2] <= '~'
    and tile.ink == ink
    and tile.pixels == font.tile(text[across / 2], across % 2, down)
}

// From the frame before a count's first beat to that of its last, each dot is whole and white until
// its own beat, and gone from then on.
pub spec fn dots_are_on_time(song: Song, sectors: [List<Command>]) -> Bool {
  every index, line in song.lines { is_counted_in(sectors, index, line) }
}

pub spec fn is_counted_in(sectors: [List<Command>], index: Int, line: Line) -> Bool {
  if line.count() is some(count) {
    every frame in count.beats[0] - 1..count.beats[count.beats.size - 1] + 1 {
      has_dots(sectors, frame, index, line.text, count.beats)
    }
  }
}

// The dots are just above their line, from its first letter on, and the rightmost goes out first.
pub spec fn has_dots(
  sectors: [List<Command>],
  frame: Int,
  index: Int,
  text: Str,
  beats: [Size],
) -> Bool {
  every across in 0..2 * beats.size {
    received(sectors, 0, frame + 1, 42 - text.size + across, index % 4 * 3).visible()
      == dot_part(across % 2, frame < beats[beats.size - 1 - across / 2])
  }
}

pub spec fn dot_part(half: Int, is_lit: Bool) -> Tile {
  if is_lit and 0 <= half < 2 {
    Tile { pixels: font.dot_tile(half), ink: :waiting }
  } else {
    Tile {}
  }
}

// From each mark to the end of the disc, a player that entered four seconds before that mark shows
// what it would have shown playing straight through.
pub spec fn restarts_are_seamless(song: Song, sectors: [List<Command>]) -> Bool {
  every mark in song.marks { matches_from(sectors, mark.start, sectors.size) }
}

pub spec fn matches_from(sectors: [List<Command>], start: Int, end: Int) -> Bool {
  every frame in start..end { frame_matches(sectors, max(start - 200, 0), frame) }
}

pub spec fn frame_matches(sectors: [List<Command>], entry: Int, frame: Int) -> Bool {
  every y in 0..screen.rows {
    every x in 0..screen.columns {
      received(sectors, entry, frame + 1, x, y).visible()
        == received(sectors, 0, frame + 1, x, y).visible()
    }
  }
}
