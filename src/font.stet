// The letters, cut into tiles. Only the planner has a font, since a player just draws tiles.
//
// font.txt has the printable ASCII characters, 5 dots by 9, in strips of 16 under a heading.
// They're doubled in size and smoothed when the program is built.
import ./screen { Pixels, tile_height, tile_width }

pub const tiles_across = 2
pub const tiles_down = 2

const art_text: [u8] = embed "font.txt"
const art_width = 5
const art_height = 9
const strip_length = 16

pub type Letter = u8 where ' ' <= it <= '~'

const letter_count = Int('~') - Int(' ') + 1
const letter_tiles: List<Pixels> = cut_letters()

// Returns the tile that's `across` and `down` from a letter's top left corner.
pub fn tile(letter: Letter, across: Int, down: Int) -> Pixels {
  require 0 <= across < tiles_across, 0 <= down < tiles_down

  letter_tiles[((Int(letter) - Int(' ')) * tiles_down + down) * tiles_across + across]
}

// A count's dot is as wide as a letter, and one tile high.
const dot_tiles: [Pixels; tiles_across] = [cut_dot(0), cut_dot(1)]

pub fn dot_tile(across: Int) -> Pixels {
  require 0 <= across < tiles_across

  dot_tiles[across]
}

// It's a disk 8 pixels across. Distances from its center are in half pixels.
fn cut_dot(across: Int) -> Pixels {
  var pixels = u64(0)
  for y in 0..tile_height {
    for x in 0..tile_width {
      right = 2 * (across * tile_width + x) + 1 - tiles_across * tile_width
      down = 2 * y + 1 - tile_height
      if right * right + down * down <= 8 * 8 { pixels |= u64(1) << (y * tile_width + x) }
    }
  }

  pixels
}

fn cut_letters() -> List<Pixels> {
  art = art_text.lines()
  var tiles = List<Pixels>()
  for index in 0..letter_count {
    top = index / strip_length * (art_height + 1) + 1
    left = index % strip_length * (art_width + 1)
    glyph = Glyph { strip: art[top..top + art_height], left }
    for down in 0..tiles_down {
      for across in 0..tiles_across { tiles.push(glyph.cut(across, down)) }
    }
  }

  tiles
}

type Glyph { strip: [[u8]], left: Int }

fn Glyph.cut(self, across: Int, down: Int) -> Pixels {
  var pixels = u64(0)
  for y in 0..tile_height {
    for x in 0..tile_width {
      // A letter has a margin of one pixel all around.
      if @has_pixel(across * tile_width + x - 1, down * tile_height + y - 1) {
        pixels |= u64(1) << (y * tile_width + x)
      }
    }
  }

  pixels
}

// Each dot becomes four pixels, by the Scale2x rule: a corner that a diagonal edge cuts across
// takes after the two dots that it touches.
fn Glyph.has_pixel(self, pixel_x: Int, pixel_y: Int) -> Bool {
  (x, y) = (pixel_x.floor_div(2), pixel_y.floor_div(2))
  (step_x, step_y) = (pixel_x.floor_mod(2) * 2 - 1, pixel_y.floor_mod(2) * 2 - 1)
  beside = @has_dot(x + step_x, y)
  is_diagonal = @has_dot(x, y + step_y) == beside
    and @has_dot(x - step_x, y) != beside
    and @has_dot(x, y - step_y) != beside
  if is_diagonal { beside } else { @has_dot(x, y) }
}

fn Glyph.has_dot(self, x: Int, y: Int) -> Bool {
  0 <= x < art_width and 0 <= y < art_height and @strip[y][@left + x] == '#'
}
