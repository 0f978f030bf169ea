// The player's one screen memory, and the two commands that change it.
//
// The screen is a grid of tiles. Each has one bit for each pixel, and one ink for the pixels that
// are set. There's no second buffer, so a line is prepared in place, in tiles whose ink is hidden.
must not panic

pub const columns = 84
pub const rows = 13
pub const tile_width = 6
pub const tile_height = 10

pub type Column = Int where 0 <= it < columns
pub type Row = Int where 0 <= it < rows

// The pixel at (x, y) of a tile is bit y * tile_width + x.
pub type Pixels = u64 where it < 1 << (tile_width * tile_height)

pub type Ink = hidden | waiting | singing | sung
pub data Tile { pixels: Pixels = 0, ink: Ink = :hidden }

// A rectangle of tiles, which includes all four of its edges.
pub data Area { left: Column, top: Row, right: Column, bottom: Row }
  where left <= right, top <= bottom

pub spec fn Area.has(self, column: Int, row: Int) -> Bool {
  @left <= column <= @right and @top <= row <= @bottom
}

pub const whole = Area { left: 0, top: 0, right: columns - 1, bottom: rows - 1 }

pub type Command = tile(column: Column, row: Row, pixels: Pixels) | color(area: Area, ink: Ink)

// The tiles that the command may change.
pub fn Command.area(self) -> Area {
  claim every x: Column, y: Row, tile: Tile {
    tile_after(self, x, y, tile) == tile or result.has(x, y)
  }

  match self {
    :tile(column, row, _) => Area { left: column, top: row, right: column, bottom: row }
    :color(area, _) => area
  }
}

pub type Screen { tiles: [[Tile; columns]; rows] }

// The memory of a player that has just been switched on, or has just jumped.
pub fn Screen.new() -> Screen { Screen { tiles: [[Tile {}; columns]; rows] } }

pub fn Screen.tile(self, column: Column, row: Row) -> Tile { @tiles[row][column] }

pub fn Screen.apply(edit self, command: Command) {
  claim every row in 0..rows {
    every column in 0..columns {
      @tiles[row][column] == tile_after(command, column, row, (old @tiles)[row][column])
    }
  }

  match command {
    :tile(column, row, pixels) => @tiles[row][column].pixels = pixels
    :color(area, ink) => for row in area.top..area.bottom + 1 {
      color_row(edit @tiles[row], area, ink)
    }
  }
}

// Applies one sector's commands, in order.
pub fn Screen.apply_all(edit self, commands: [Command]) {
  claim every y in 0..rows {
    every x in 0..columns {
      @tile(x, y) == tile_after_all(commands, x, y, (old self).tile(x, y))
    }
  }

  for command in commands { @apply(command) }
}

fn color_row(edit tiles: [Tile; columns], area: Area, ink: Ink) {
  claim every x, tile in old tiles {
    tiles[x] == if area.left <= x <= area.right { Tile { ..tile, ink } } else { tile }
  }

  for column in area.left..area.right + 1 { tiles[column].ink = ink }
}

// What a command does to the tile at one place. Drawing never uncovers a hidden tile, and coloring
// never changes a tile's shape.
pub spec fn tile_after(command: Command, column: Int, row: Int, tile: Tile) -> Tile {
  match command {
    :tile(x, y, pixels) if x == column and y == row => Tile { ..tile, pixels }
    :color(area, ink)
      if area.left <= column <= area.right and area.top <= row <= area.bottom => Tile {
        ..tile,
        ink,
      }
    else => tile
  }
}

pub spec fn tile_after_all(commands: [Command], column: Int, row: Int, tile: Tile) -> Tile {
  // A tile is left alone unless some command names it.
  claim result == tile or any command in commands { command.area().has(column, row) }

  last = commands.last() else return tile
  tile_after(last, column, row, tile_after_all(commands[..commands.size - 1], column, row, tile))
}

// What a viewer sees of the tile.
pub fn Tile.visible(self) -> Tile {
  if @ink is :hidden { Tile {} } else { self }
}
