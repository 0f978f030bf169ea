// Made-up songs, and a viewer who reads the screen, for the tests of several modules.
import random
import ./font
import ./screen { Ink, Screen }

// Returns a song file with a beat for each sector. Its pace ranges from leisurely to impossible.
pub fn made_up_song(seed: u64) -> Text {
  var rng = random.new(seed)
  longest_note = 2 + rng.below(30)
  longest_syllable = 1 + rng.below(7)
  var source = "tempo 3000\nnotes r:{1 + rng.below(300)}\n"
  for line in 0..1 + rng.below(14) {
    if rng.below(3) == 0 { source.add("mark m{line}\n") }
    if rng.below(6) == 0 { source.add("notes A4:{1 + rng.below(400)}\n") }
    var notes = "notes", words = "words"
    for at in 0..1 + rng.below(5) {
      notes.add(" C{rng.below(9)}:{1 + rng.below(longest_note)}")
      if rng.below(5) == 0 { notes.add(" r:{1 + rng.below(20)}/3") }
      words.add(if at > 0 and rng.below(2) == 0 { "-" } else { " " })
      for _ in 0..1 + rng.below(longest_syllable) { words.push_char(Char(u8(97 + rng.below(26)))) }
    }

    source.add("{notes}\n{words}\n")
  }

  source
}

// What can be read in one text row, and the ink of each column of tiles, of which a letter has two.
pub data Reading { text: Text = "", inks: List<Ink> = [] }

const letters_by_shape = Map.of(
  List.filled_by(95, at => u8(32 + at)),
  letter => (List.filled_by(4, at => u64(font.tile(letter, at / 2, at % 2))), Char(letter)),
)

// Reads the four text rows. The test fails if anything is in view but whole letters in those rows.
pub fn read_screen(memory: Screen) -> List<Reading> {
  for row in [0, 3, 6, 9, 12] {
    for column in 0..84 { expect memory.tile(column, row).ink == :hidden }
  }

  [1, 4, 7, 10].map(top => read_row(memory, top))
}

fn read_row(memory: Screen, top: Int) -> Reading {
  var reading = Reading {}, shape = List<u64>()
  for column in 0..84 {
    (upper, lower) = (memory.tile(column, top), memory.tile(column, top + 1))
    expect upper.ink == lower.ink
    if upper.ink is :hidden { continue }

    reading.inks.push(upper.ink)
    shape.extend([u64(upper.pixels), u64(lower.pixels)])
    if shape.size == 4 {
      reading.text.push_char(letters_by_shape.get(shape) else panic("a broken letter is in view"))
      shape.clear()
    }
  }

  expect shape.is_empty()
  reading
}
