// The pieces of an animated GIF of 16 colors. A file is a `header`, a `delay` and an `image` for
// each frame, and the `trailer`.
must only panic explicitly

import cursor/low_bits

const color_bits = 4
pub const color_count = 1 << color_bits
pub const trailer = ";"
const signature = "GIF8"  // Both versions of the format, 87a and 89a, begin with this.
pub const signature_size = signature.size

pub type ColorIndex = u8 where it < color_count
pub data Rectangle { left: u16, top: u16, width: u16, height: u16 }

pub fn has_signature(head: [u8]) -> Bool { head.starts_with(signature) }

// Each color of the palette is 0xRRGGBB.
pub fn header(width: u16, height: u16, palette: [u32; color_count]) -> List<u8> {
  var bytes = List<u8>()
  bytes.extend("GIF89a")
  bytes.put_le16(width)
  bytes.put_le16(height)
  bytes.extend([0xf0 | (color_bits - 1), 0, 0])  // One palette serves every frame.
  for color in palette { bytes.extend(color.be_bytes()[1..]) }
  bytes
}

// Says how long the next image lasts, and that later ones are drawn over it.
pub fn delay(hundredths: u16) -> [u8; 8] {
  [low, high] = hundredths.le_bytes()
  ['!', 0xf9, 4, 0x04, low, high, 0, 0]
}

pub fn image(place: Rectangle, pixels: [ColorIndex]) -> List<u8> {
  require pixels.size == Int(place.width) * place.height, pixels.size > 0

  var bytes: List<u8> = [',']
  for number in [place.left, place.top, place.width, place.height] { bytes.put_le16(number) }
  bytes.extend([0, color_bits])
  for block in compress(pixels).chunks(255) {
    bytes.push(u8(block.size))
    bytes.extend(block)
  }

  bytes.push(0)
  bytes
}

const clear_code = color_count
const end_code = color_count + 1
const first_free_code = color_count + 2
const max_codes = 1 << 12

// For each color, the code of the string that's longer by that color, or 0 if there's none yet.
const no_longer_strings = [u16(0); color_count]

// GIF's form of LZW. The dictionary is a trie, with a node for each code.
fn compress(pixels: [ColorIndex]) -> List<u8> {
  require pixels.size > 0

  var trie = List.filled(first_free_code, no_longer_strings), out = low_bits.Writer()
  out.put(clear_code, code_width(trie.size))
  var code = Int(pixels[0])
  for color in pixels[1..] {
    invariant 0 <= code < trie.size and first_free_code <= trie.size < max_codes
    invariant every node in trie {
      every child in node { child < trie.size }
    }

    longer = trie[code][color]
    if longer != 0 {
      code = longer
      continue
    }

    out.put(code, code_width(trie.size))
    trie[code][color] = u16(trie.size)
    trie.push(no_longer_strings)
    if trie.size == max_codes {
      out.put(clear_code, code_width(trie.size))
      trie = List.filled(first_free_code, no_longer_strings)
    }

    code = color
  }

  out.put(code, code_width(trie.size))
  out.put(end_code, code_width(trie.size + 1))  // A reader takes the last code to add a string too.
  out.finish()
}

fn code_width(code_count: Size) -> Int {
  require code_count > 0

  u64(code_count - 1).bit_width()
}
