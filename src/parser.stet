// Reads a song file, a line at a time. README.md has the format.
must only panic explicitly

import ./contents { Mark }
import ./lyrics
import ./melody { Melody, Note }
import ./mistake { Complaint, Mistake, complain }
import ./remedy { Remedy }
import ./song {
  Count, DotCount, Line, Song, are_over_by, lines_are_in_order, marks_are_in_order,
  marks_avoid_lines, max_dots,
}
import ./timeline { samples_per_sector }

pub fn parse(source: [u8]) -> Song {
  var parser = Parser {}
  for index, bytes in source.lines() {
    parser.read_line(bytes, index + 1) catch Complaint(complaint) {
      fail Mistake { line_number: index + 1, message: complaint.message }
    }
  }

  if parser.count is some(unused) {
    fail Mistake { line_number: unused.number, message: "a count needs words after it" }
  }

  sector_count = parser.melody.end_sector() + melody.run_out
  Song(parser.melody.notes, parser.lines, parser.marks, sector_count)
}

// Where a `notes` line begins: the position of its first note in the melody, and the sector of its
// first note or rest.
data Phrase { first_note: Size, start: Size }

// A `count` line that's waiting for its words.
data PendingCount { number: Size, dots: DotCount }

type Parser {
  melody: Melody = Melody(),
  lines: List<Line> = [],
  marks: List<Mark> = [],
  mark_names: Set<Text> = Set(),
  phrase: Phrase? = none,  // This is none unless the line before was `notes`.
  count: PendingCount? = none,
}
  claim lines_are_in_order(@lines)
  claim marks_are_in_order(@marks)
  claim marks_avoid_lines(@marks, @lines)
  claim are_over_by(@lines, @marks, @melody.end_sector())
  claim if @phrase is some(phrase) {
    are_over_by(@lines, @marks, phrase.start)
      and phrase.start <= @melody.end_sector()
      and phrase.first_note <= @melody.notes.size
      and every at in phrase.first_note..@melody.notes.size {
        phrase.start <= @melody.notes[at].start / samples_per_sector
      }
  }

fn Parser.read_line(edit self, bytes: [u8], number: Size) {
  text = bytes.utf8() else complain("the line isn't UTF-8")
  if text.trim().has('\r') { complain("a line has to end with LF or CR LF, not CR alone") }
  words = text.trim_prefix("\u{feff}").words().list()
  if words.is_empty() or words[0].starts_with("#") { return }

  // Words or a caption can only be for notes on the line just before.
  if words[0] is not "words" | "caption" { @phrase = none }

  match words {
    ["tempo", digits] => @set_tempo(digits)
    ["mark", name] => @add_mark(name)
    ["count", ..] => @add_count(words[1..], number)
    ["notes", _, ..] => @add_notes(words[1..])
    ["words", _, ..] => @add_words(words[1..], number)
    ["caption", ..] => @add_caption(words[1..], number)
    else => complain(
      "expected `tempo N`, `mark NAME`, `notes NOTE...`, `words WORD...`, `caption TEXT` or `count N`"
    )
  }
}

fn Parser.set_tempo(edit self, digits: Str) {
  @melody.beats_per_minute = melody.parse_positive(digits)
    else complain("a tempo is a whole number of beats a minute, from 1 up")
}

fn Parser.add_mark(edit self, word: Str) {
  proved require @phrase is none

  name = contents.Name.of(word)
    else complain("a mark's name is up to {contents.max_name_size} letters, digits, - and _")
  if @mark_names.has(name) { complain("there's already a mark named {name}") }
  @mark_names.add(name)
  @marks.push(Mark { name, start: @melody.end_sector() })
}

fn Parser.add_count(edit self, words: [Str], number: Size) {
  dots = parse_dots(words) else complain("a count is a whole number of dots, from 1 to {max_dots}")
  if @count is some(earlier) {
    complain("the next words already have a count, on line {earlier.number}")
  }

  @count = PendingCount { number, dots }
}

fn parse_dots(words: [Str]) -> DotCount? {
  [digits] = words else return none
  DotCount.of(try digits.parse_digits(10))
}

fn Parser.add_notes(edit self, words: [Str]) {
  @phrase = Phrase { first_note: @melody.notes.size, start: @melody.end_sector() }
  for word in words {
    if word == "|" { continue }  // A bar line is only there for the reader.
    @melody.add(word) catch problem { complain("\"{word}\" {problem.message}") }
  }
}

fn Parser.add_words(edit self, words: [Str], number: Size) {
  proved require words.size > 0

  phrase = @phrase.take() else complain("words have to come just after their notes")
  notes = @melody.notes[phrase.first_note..]
  (text, syllables) = lyrics.set_to_notes(words, notes)
  var count: Count? = none
  if @count.take() is some(pending) { count = set_to_beats(pending, @melody, notes[0]) }
  @lines.push(Line { number, text, kind: :words(syllables, count) })
}

fn set_to_beats(count: PendingCount, tune: Melody, first_note: Note) -> Count {
  claim if succeeds { result.last_beat() <= first_note.start / samples_per_sector }

  var beats = List<Size>()
  for left in reverse 1..count.dots + 1 {
    invariant if beats.size > 0 {
      tune.beats_before(first_note, u8(left)) == beats[beats.size - 1]
    }

    beat = tune.beats_before(first_note, u8(left)) else fail Mistake {
      line_number: count.number,
      message: "the count cannot fit: it would begin before the song does. "
        + "{Remedy.rest_for_count(none).advice()}.",
    }

    proof melody.beats_are_in_order(tune, first_note, u8(left), u8(left + 1))
    beats.push(beat)
  }

  Count { number: count.number, beats }
}

fn Parser.add_caption(edit self, words: [Str], number: Size) {
  phrase = @phrase.take() else complain("a caption has to come just after its notes")
  text = lyrics.caption_text(words)
  @lines.push(Line { number, text, kind: :caption(phrase.start, @melody.end_sector()) })
}
