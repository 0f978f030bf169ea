import random

// A slow reader of LZW, written from the GIF89a specification.
fn expand(bytes: [u8]) -> List<u8> {
  var input = low_bits.reader(bytes), out = List<u8>()
  var strings = List<List<u8>>(), previous = List<u8>(), width = 5
  loop {
    code = input.unsigned(width)
    if code == 17 { break }
    if code == 16 {
      strings = List.filled_by(18, color => List.filled(1, u8(color)))
      previous.clear()
      width = 5
      continue
    }

    current = if code == strings.size { previous + [previous[0]] } else { copy strings[code] }
    if not previous.is_empty() { strings.push(previous + [current[0]]) }
    if strings.size == 1 << width and width < 12 { width += 1 }
    out.extend(current)
    previous = current
  }

  expect input.remaining() < 8
  out
}

fn noise(size: Size) -> List<ColorIndex> {
  var rng = random.new(1)
  List.filled_by(size, _ => ColorIndex(rng.below(16)))
}

fn reads_back(pixels: [ColorIndex]) -> Bool { expand(compress(pixels)) == pixels.map(c => u8(c)) }

test "pixels read back" (first: ColorIndex, runs: List<(ColorIndex, u8)>) {
  var pixels: List<ColorIndex> = [first]
  for (color, length) in runs { pixels.grow_by(length, color) }
  expect reads_back(pixels)
}

test "they read back if they end just as the codes widen, or fill the dictionary" {
  for size in 1..600 { expect reads_back(noise(size)) }
  expect reads_back(noise(40_000))
}

test "one pixel, worked by hand" {
  // The codes are 16, 3 and 17, of five bits each.
  expect image(Rectangle { left: 258, top: 3, width: 1, height: 1 }, [3])
    == [',', 2, 1, 3, 0, 1, 0, 1, 0, 0, 4, 2, 0b011_10000, 0b0_10001_00, 0]
}
