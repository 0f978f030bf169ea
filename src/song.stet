// A song: its notes, its timed lines of words or captions, and its marks. parser.stet reads one.
must only panic explicitly

import ./contents { Mark }
import ./font
import ./melody { Note }
import ./timeline { SectorCount, samples_per_sector }

pub const max_letters = 40

// The letters `first..after` of its line, which are sung in the sectors `start..end`.
pub data Syllable { first: Size, after: Size, start: Size, end: Size }
  where first < after, start < end

pub const max_dots = 8
pub type DotCount = Int where 1 <= it <= max_dots

// The sectors in which the beats before a line start, one for each of its dots. `number` is the
// count's own line in the song file.
pub data Count { number: Size, beats: List<Size> }
  where 1 <= beats.size <= max_dots, beats.is_sorted()

pub fn Count.first_beat(self) -> Size { @beats[0] }
pub fn Count.last_beat(self) -> Size { @beats[@beats.size - 1] }

// Words are sung. A caption is only shown, for notes and rests that last the sectors `start..end`.
pub type Kind = words(syllables: List<Syllable>, count: Count?) | caption(start: Size, end: Size)

// `number` is the line's number in the song file.
pub data Line { number: Size, text: Text, kind: Kind }
  where 1 <= text.size <= max_letters, is_drawable(text), kind.suits(text)

pub fn is_drawable(text: Str) -> Bool { text.bytes.all(byte => font.Letter.of(byte) is not none) }

fn Kind.suits(self, text: Str) -> Bool {
  match self {
    :words(syllables, count) => syllables.size > 0
      and syllables.all(sung => sung.after <= text.size)
      and (count?.last_beat() else 0) <= syllables[0].start
    :caption(start, end) => start <= end
  }
}

pub fn Line.syllables(self) -> [Syllable] {
  match @kind {
    :words(syllables, _) => syllables
    :caption(_, _) => []
  }
}

pub fn Line.count(self) -> read Count? {
  match @kind {
    :words(_, count) => count
    :caption(_, _) => none
  }
}

pub fn Line.start(self) -> Size {
  match @kind {
    :words(syllables, _) => syllables[0].start
    :caption(start, _) => start
  }
}

pub fn Line.end(self) -> Size {
  match @kind {
    :words(syllables, _) => syllables[syllables.size - 1].end
    :caption(_, end) => end
  }
}

pub type Song {
  pub readonly notes: List<Note>,
  pub readonly lines: List<Line>,
  pub readonly marks: List<Mark>,
  pub readonly sector_count: SectorCount,
}
  // Notes, lines and their syllables are in order of time, and don't overlap.
  claim melody.are_in_order(@notes)
  claim lines_are_in_order(@lines)
  // Marks are in order too, and none is inside a line.
  claim marks_are_in_order(@marks)
  claim marks_avoid_lines(@marks, @lines)
  // They're all over before the run-out.
  claim every note in @notes {
    note.end / samples_per_sector + melody.run_out <= @sector_count
  }
  claim every line in @lines { line.end() + melody.run_out <= @sector_count }
  claim every mark in @marks { mark.start + melody.run_out <= @sector_count }

// Whoever makes a song has to prove those claims of it.
pub fn Song.new(
  take notes: List<Note>,
  take lines: List<Line>,
  take marks: List<Mark>,
  sector_count: SectorCount,
) -> Song {
  proved require melody.are_in_order(notes) and lines_are_in_order(lines)
  proved require marks_are_in_order(marks) and marks_avoid_lines(marks, lines)
  proved require every note in notes {
    note.end / samples_per_sector + melody.run_out <= sector_count
  }

  proved require are_over_by(lines, marks, sector_count - melody.run_out)

  Song { notes, lines, marks, sector_count }
}

pub spec fn syllables_are_in_order(syllables: [Syllable]) -> Bool {
  every at, syllable in syllables {
    every earlier in 0..at { syllables[earlier].end <= syllable.start }
  }
}

pub spec fn lines_are_in_order(lines: [Line]) -> Bool {
  every at, line in lines {
    syllables_are_in_order(line.syllables())
      and every earlier in 0..at { lines[earlier].end() <= line.start() }
  }
}

pub spec fn marks_are_in_order(marks: [Mark]) -> Bool {
  every at, mark in marks {
    every earlier in 0..at { marks[earlier].start <= mark.start }
  }
}

pub spec fn marks_avoid_lines(marks: [Mark], lines: [Line]) -> Bool {
  every mark in marks {
    every line in lines { mark.start <= line.start() or line.end() <= mark.start }
  }
}

pub spec fn are_over_by(lines: [Line], marks: [Mark], sector: Int) -> Bool {
  (every line in lines { line.end() <= sector }) and every mark in marks { mark.start <= sector }
}
