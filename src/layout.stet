// Where lyrics go on the screen. Lines take the four text rows in turn, and each is centered.
// Above each text row is a spare row of tiles, for the dots of a count.
must only panic explicitly

import ./font { tiles_across, tiles_down }
import ./screen { Area, Column, Pixels, Row }
import ./song { Song }

pub const text_rows = 4

// A line's text, and the tiles that it covers.
pub type Place { pub readonly text: Str, pub readonly area: Area }
  claim @area.right - @area.left + 1 == @text.size * tiles_across
  claim @area.bottom - @area.top + 1 == tiles_down
  claim @area.top >= 1 and @area.left < screen.columns / 2
  claim every byte in @text.bytes { font.Letter.of(byte) is not none }

pub fn place(song: Song, line_index: Size) -> Place {
  require line_index < song.lines.size

  text = song.lines[line_index].text
  width = text.size * tiles_across
  left = (screen.columns - width) / 2
  top = 1 + line_index % text_rows * (tiles_down + 1)
  Place { text, area: Area { left, top, right: left + width - 1, bottom: top + tiles_down - 1 } }
}

pub fn Place.area_of(self, syllable: song.Syllable) -> Area {
  require syllable.after <= @text.size

  Area {
    ..@area,
    left: @area.left + syllable.first * tiles_across,
    right: @area.left + syllable.after * tiles_across - 1,
  }
}

// The tiles of the dots `first..after`, which begin over the line's first letter.
pub fn Place.area_of_dots(self, first: Size, after: Size) -> Area {
  require first < after <= song.max_dots

  Area {
    left: @area.left + first * tiles_across,
    top: @area.top - 1,
    right: @area.left + after * tiles_across - 1,
    bottom: @area.top - 1,
  }
}

// The pixels that belong in one tile of the line's area.
pub fn Place.pixels(self, column: Column, row: Row) -> Pixels {
  require @area.left <= column <= @area.right, @area.top <= row <= @area.bottom

  across = column - @area.left
  font.tile(@text[across / tiles_across], across % tiles_across, row - @area.top)
}
