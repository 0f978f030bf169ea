// A song's words, captions and counts, taken one at a time. Each job is for one of these items, and
// a refusal names one.
must only panic explicitly

import ./song { Count, DotCount, Line, Song }

// A count has the index of the line that it counts in.
pub data Item { line_index: Size, kind: ItemKind }
pub type ItemKind = words | caption | count(DotCount)

pub fn line_item(line_index: Size, line: Line) -> Item {
  match line.kind {
    :words(_, _) => Item { line_index, kind: :words }
    :caption(_, _) => Item { line_index, kind: :caption }
  }
}

pub fn count_item(line_index: Size, count: Count) -> Item {
  Item { line_index, kind: :count(count.beats.size) }
}

// The items in the file's order, but with each count just after its own words.
pub fn items_of(song: Song) -> List<Item> {
  claim every item in result { item.line_index < song.lines.size }

  var items = List<Item>()
  for line_index, line in song.lines {
    items.push(line_item(line_index, line))
    if line.count() is some(count) { items.push(count_item(line_index, count)) }
  }

  items
}

// The song with all of its notes and marks, but no items after this one.
pub fn as_far_as(song: Song, last: Item) -> Song {
  require last.line_index < song.lines.size

  var lines = copy song.lines[..last.line_index + 1]
  line = song.lines[last.line_index]
  if last.kind is :words and line.kind is :words(syllables, _) {
    lines[last.line_index] = Line { ..line, kind: :words(syllables, none) }
  }

  Song(song.notes, lines, song.marks, song.sector_count)
}
