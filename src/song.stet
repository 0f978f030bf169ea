// Reads a song file into a melody, timed lines of words or captions, and marks. README.md has the
// format.
must only panic explicitly

import ./contents { Mark }
import ./font
import ./lyrics { caption_text, set_to_notes }
import ./melody { Melody, Note }
import ./mistake { Complaint, Mistake, complain }
import ./remedy { Remedy }
import ./timeline { SectorCount, samples_per_sector }

pub const max_letters = 40

// The letters `first..after` of its line, which are sung in the sectors `start..end`.
pub data Syllable { first: Size, after: Size, start: Size, end: Size }
  where first < after, start < end

pub const max_dots = 8
pub type DotCount = Int where 1 <= it <= max_dots

// The sectors in which the beats before a line start, one for each of its dots. `number` is the
// count's own line in the song file.
pub data Count { number: Size, beats: List<Size> }
  where 1 <= beats.size <= max_dots, beats.is_sorted()

pub fn Count.first_beat(self) -> Size { @beats[0] }
pub fn Count.last_beat(self) -> Size { @beats[@beats.size - 1] }

// Words are sung. A caption is only shown, for notes and rests that last the sectors `start..end`.
pub type Kind = words(syllables: List<Syllable>, count: Count?) | caption(start: Size, end: Size)

// `number` is the line's number in the song file.
pub data Line { number: Size, text: Text, kind: Kind }
  where 1 <= text.size <= max_letters, is_drawable(text), kind.suits(text)

pub fn is_drawable(text: Str) -> Bool { text.bytes.all(byte => font.Letter.of(byte) is not none) }

fn Kind.suits(self, text: Str) -> Bool {
  match self {
    :words(syllables, count) => syllables.size > 0
      and syllables.all(sung => sung.after <= text.size)
      and (count?.last_beat() else 0) <= syllables[0].start
    :caption(start, end) => start <= end
  }
}

pub fn Line.syllables(self) -> [Syllable] {
  match @kind {
    :words(syllables, _) => syllables
    :caption(_, _) => []
  }
}

pub fn Line.count(self) -> read Count? {
  match @kind {
    :words(_, count) => count
    :caption(_, _) => none
  }
}

pub fn Line.start(self) -> Size {
  match @kind {
    :words(syllables, _) => syllables[0].start
    :caption(start, _) => start
  }
}

pub fn Line.end(self) -> Size {
  match @kind {
    :words(syllables, _) => syllables[syllables.size - 1].end
    :caption(_, end) => end
  }
}

pub type Song {
  pub readonly notes: List<Note>,
  pub readonly lines: List<Line>,
  pub readonly marks: List<Mark>,
  pub readonly sector_count: SectorCount,
}
  // Notes, lines and their syllables are in order of time, and don't overlap.
  claim melody.are_in_order(@notes)
  claim lines_are_in_order(@lines)
  // Marks are in order too, and none is inside a line.
  claim marks_are_in_order(@marks)
  claim marks_avoid_lines(@marks, @lines)
  // They're all over before the run-out.
  claim every note in @notes {
    note.end / samples_per_sector + melody.run_out <= @sector_count
  }
  claim every line in @lines { line.end() + melody.run_out <= @sector_count }
  claim every mark in @marks { mark.start + melody.run_out <= @sector_count }

// Something that's drawn and shown as a whole, and that a refusal can name. A count has the index
// of the line that it counts in.
pub data Item { line_index: Size, kind: ItemKind }
pub type ItemKind = words | caption | count(DotCount)

pub fn line_item(line_index: Size, line: Line) -> Item {
  match line.kind {
    :words(_, _) => Item { line_index, kind: :words }
    :caption(_, _) => Item { line_index, kind: :caption }
  }
}

pub fn count_item(line_index: Size, count: Count) -> Item {
  Item { line_index, kind: :count(count.beats.size) }
}

// The items in the file's order, but with each count just after its own words.
pub fn Song.items(self) -> List<Item> {
  claim every item in result { item.line_index < @lines.size }

  var items = List<Item>()
  for line_index, line in @lines {
    items.push(line_item(line_index, line))
    if line.count() is some(count) { items.push(count_item(line_index, count)) }
  }

  items
}

// The song with all of its notes and marks, but no items after this one.
pub fn Song.as_far_as(self, last: Item) -> Song {
  require last.line_index < @lines.size

  var lines = copy @lines[..last.line_index + 1]
  line = @lines[last.line_index]
  if last.kind is :words and line.kind is :words(syllables, _) {
    lines[last.line_index] = Line { ..line, kind: :words(syllables, none) }
  }

  Song { notes: @notes, lines, marks: @marks, sector_count: @sector_count }
}

pub spec fn syllables_are_in_order(syllables: [Syllable]) -> Bool {
  every at, syllable in syllables {
    every earlier in 0..at { syllables[earlier].end <= syllable.start }
  }
}

pub spec fn lines_are_in_order(lines: [Line]) -> Bool {
  every at, line in lines {
    syllables_are_in_order(line.syllables())
      and every earlier in 0..at { lines[earlier].end() <= line.start() }
  }
}

pub spec fn marks_are_in_order(marks: [Mark]) -> Bool {
  every at, mark in marks {
    every earlier in 0..at { marks[earlier].start <= mark.start }
  }
}

pub spec fn marks_avoid_lines(marks: [Mark], lines: [Line]) -> Bool {
  every mark in marks {
    every line in lines { mark.start <= line.start() or line.end() <= mark.start }
  }
}

pub fn parse(source: [u8]) -> Song {
  var parser = Parser {}
  for index, bytes in source.lines() {
    parser.read_line(bytes, index + 1) catch Complaint(complaint) {
      fail Mistake { line_number: index + 1, message: complaint.message }
    }
  }

  if parser.count is some(unused) {
    fail Mistake { line_number: unused.number, message: "a count needs words after it" }
  }

  Song {
    notes: parser.melody.notes,
    lines: parser.lines,
    marks: parser.marks,
    sector_count: parser.melody.end_sector() + melody.run_out,
  }
}

// Where a `notes` line begins: the position of its first note in the melody, and the sector of its
// first note or rest.
data Phrase { first_note: Size, start: Size }

// A `count` line that's waiting for its words.
data PendingCount { number: Size, dots: DotCount }

type Parser {
  melody: Melody = Melody(),
  lines: List<Line> = [],
  marks: List<Mark> = [],
  mark_names: Set<Text> = Set(),
  phrase: Phrase? = none,  // This is none unless the line before was `notes`.
  count: PendingCount? = none,
}
  claim lines_are_in_order(@lines)
  claim marks_are_in_order(@marks)
  claim marks_avoid_lines(@marks, @lines)
  claim are_over_by(@lines, @marks, @melody.end_sector())
  claim if @phrase is some(phrase) {
    are_over_by(@lines, @marks, phrase.start)
      and phrase.start <= @melody.end_sector()
      and phrase.first_note <= @melody.notes.size
      and every at in phrase.first_note..@melody.notes.size {
        phrase.start <= @melody.notes[at].start / samples_per_sector
      }
  }

spec fn are_over_by(lines: [Line], marks: [Mark], sector: Int) -> Bool {
  (every line in lines { line.end() <= sector }) and every mark in marks { mark.start <= sector }
}

fn Parser.read_line(edit self, bytes: [u8], number: Size) {
  text = bytes.utf8() else complain("the line isn't UTF-8")
  if text.trim().has('\r') { complain("a line has to end with LF or CR LF, not CR alone") }
  words = text.trim_prefix("\u{feff}").words().list()
  if words.is_empty() or words[0].starts_with("#") { return }

  phrase = @phrase.take()
  match words {
    ["tempo", digits] => @melody.beats_per_minute = melody.parse_positive(digits)
      else complain("a tempo is a whole number of beats a minute, from 1 up")
    ["mark", name] => @add_mark(name)
    ["count", ..] => @add_count(words[1..], number)
    ["notes", _, ..] => @add_notes(words[1..])
    ["words", _, ..] => {
      first_note = phrase?.first_note else complain("words have to come just after their notes")
      (lyrics, syllables) = set_to_notes(words[1..], @melody.notes[first_note..])
      var count: Count? = none
      if @count.take() is some(pending) {
        count = set_to_beats(pending, @melody, @melody.notes[first_note])
      }

      @lines.push(Line { number, text: lyrics, kind: :words(syllables, count) })
    }
    ["caption", ..] => {
      start = phrase?.start else complain("a caption has to come just after its notes")
      kind = Kind.caption(start, @melody.end_sector())
      @lines.push(Line { number, text: caption_text(words[1..]), kind })
    }
    else => complain(
      "expected `tempo N`, `mark NAME`, `notes NOTE...`, `words WORD...`, `caption TEXT` or `count N`"
    )
  }
}

fn Parser.add_mark(edit self, word: Str) {
  proved require @phrase is none

  name = contents.Name.of(word)
    else complain("a mark's name is up to {contents.max_name_size} letters, digits, - and _")
  if @mark_names.has(name) { complain("there's already a mark named {name}") }
  @mark_names.add(name)
  @marks.push(Mark { name, start: @melody.end_sector() })
}

fn Parser.add_count(edit self, words: [Str], number: Size) {
  dots = parse_dots(words) else complain("a count is a whole number of dots, from 1 to {max_dots}")
  if @count is some(earlier) {
    complain("the next words already have a count, on line {earlier.number}")
  }

  @count = PendingCount { number, dots }
}

fn parse_dots(words: [Str]) -> DotCount? {
  [digits] = words else return none
  DotCount.of(try digits.parse_digits(10))
}

fn set_to_beats(count: PendingCount, tune: Melody, first_note: Note) -> Count {
  claim if succeeds { result.last_beat() <= first_note.start / samples_per_sector }

  var beats = List<Size>()
  for left in reverse 1..count.dots + 1 {
    invariant if beats.size > 0 {
      tune.beats_before(first_note, u8(left)) == beats[beats.size - 1]
    }

    beat = tune.beats_before(first_note, u8(left)) else fail Mistake {
      line_number: count.number,
      message: "the count cannot fit: it would begin before the song does. "
        + "{Remedy.rest_for_count(none).advice()}.",
    }

    proof melody.beats_are_in_order(tune, first_note, u8(left), u8(left + 1))
    beats.push(beat)
  }

  Count { number: count.number, beats }
}

fn Parser.add_notes(edit self, words: [Str]) {
  @phrase = Phrase { first_note: @melody.notes.size, start: @melody.end_sector() }
  for word in words {
    if word == "|" { continue }  // A bar line is only there for the reader.
    @melody.add(word) catch problem { complain("\"{word}\" {problem.message}") }
  }
}
