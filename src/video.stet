// Records what the player's screen shows, as an animated GIF.
//
// The file depends only on the pictures, and not on the commands that made them. A frame that's
// like the one before just makes that one last longer, and any other holds the rectangle that
// changed.
must only panic explicitly

import ./gif { ColorIndex }
import ./player { Playback }
import ./screen { Area, Column, Row, Screen, Tile, tile_height, tile_width }
import ./timeline

const width = screen.columns * tile_width
const height = screen.rows * tile_height
const hundredths_per_frame = 100 / timeline.sectors_per_second

// The inks come first, in their own order, and then the backdrop's shades from the top down.
const ink_count = screen.Ink.all.size

const palette: [u32; gif.color_count] = [
  0x5a5890, 0xf2f2ff, 0xffe040, 0xff5fa8,
  0x080a2a, 0x0b0b2e, 0x0f0c32, 0x130d36, 0x170e3a, 0x1b0f3e,
  0x1f1042, 0x231146, 0x28124a, 0x2d134e, 0x321452, 0x381556,
]

// With `shows_hidden`, hidden tiles are dim rather than invisible.
pub fn record<E>(playback: Playback, shows_hidden: Bool, add: fn([u8]) fails E) {
  add(gif.header(width, height, palette))

  // An image is held back until it's known how long it lasts.
  var picture = Picture { shows_hidden }, image = List<u8>(), hundredths: u16 = 0
  playback.run((sector, memory) => {
    var changed: Area? = none
    if image.is_empty() or hundredths > u16.max_value() - hundredths_per_frame {
      changed = screen.whole
      picture.refresh(memory, screen.whole, edit changed)
    } else {
      for command in sector.commands { picture.refresh(memory, command.area(), edit changed) }
    }

    if changed is some(area) {
      if not image.is_empty() { add(concat([gif.delay(hundredths), image])) }
      image = picture.image(area)
      hundredths = 0
    }

    hundredths += hundredths_per_frame
  })

  add(concat([gif.delay(hundredths), image, gif.trailer]))
}

// The tiles as they were last recorded.
type Picture {
  shows_hidden: Bool,
  tiles: [[Tile; screen.columns]; screen.rows] = [[Tile {}; screen.columns]; screen.rows],
}

// Brings an area up to date, and widens `changed` to take in each tile that now looks different.
fn Picture.refresh(edit self, memory: Screen, area: Area, edit changed: Area?) {
  for row in area.top..=area.bottom {
    for column in area.left..=area.right {
      stored = memory.tile(column, row)
      tile = if @shows_hidden { stored } else { stored.visible() }
      if tile.pixels == 0 and @tiles[row][column].pixels == 0 { continue }
      if tile != @tiles[row][column] { changed = including(changed, column, row) }
      @tiles[row][column] = tile
    }
  }
}

fn including(so_far: Area?, column: Column, row: Row) -> Area {
  area = so_far else return Area { left: column, top: row, right: column, bottom: row }
  Area {
    left: min(area.left, column),
    top: min(area.top, row),
    right: max(area.right, column),
    bottom: max(area.bottom, row),
  }
}

fn Picture.image(self, area: Area) -> List<u8> {
  place = gif.Rectangle {
    left: u16(area.left * tile_width),
    top: u16(area.top * tile_height),
    width: u16((area.right - area.left + 1) * tile_width),
    height: u16((area.bottom - area.top + 1) * tile_height),
  }

  var pixels = List<ColorIndex>()
  for y in Int(place.top)..place.top + place.height {
    invariant pixels.size == (y - place.top) * place.width

    backdrop = ColorIndex(ink_count + y * (gif.color_count - ink_count) / height)
    for at, tile in @tiles[y / tile_height][area.left..area.right + 1] {
      invariant pixels.size == (y - place.top) * place.width + at * tile_width

      bits = tile.pixels >> (y % tile_height * tile_width)
      var run = [backdrop; tile_width]
      for x in 0..tile_width {
        if (bits >> x) & 1 == 1 { run[x] = ColorIndex(Int(tile.ink)) }
      }

      pixels.extend(run)
    }
  }

  gif.image(place, pixels)
}
