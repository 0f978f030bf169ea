// What several modules' tests share: made-up songs, attempts to pack them, and a viewer who reads
// the screen.
import random
import ./contents { Mark }
import ./font
import ./parser
import ./planner { CannotFit }
import ./screen { Ink, Screen, Tile }
import ./sector { Allowance }
import ./song { Count, Line, Song, Syllable }
import ./timeline { SectorCount }
import ./windows { Linger, Settings }

// A notice in sectors. Most songs can afford a short one, and a long one outlasts both a mark's
// run-in and a line's preview.
pub type Notice = short(ShortNotice) | long(LongNotice)
pub type ShortNotice = Int where 1 <= it <= 40
pub type LongNotice = Int where 41 <= it <= 400

pub fn Notice.sectors(self) -> SectorCount {
  match self {
    :short(count) => count
    :long(count) => count
  }
}

// A time to linger, in sectors. Most songs can afford a short one, and a long one outlasts the
// run-out, and may outlast a mark's run-in.
pub type Lingering = short(ShortLinger) | long(LongLinger)
pub type ShortLinger = Int where 1 <= it <= 50
pub type LongLinger = Int where 51 <= it <= 500

fn Lingering.sectors(self) -> Linger {
  match self {
    :short(count) => count
    :long(count) => count
  }
}

// A song file, as its rows, and the options to pack it with.
pub data Attempt { rows: List<Text>, settings: Settings }

pub fn Attempt.new(source: Str, settings: Settings) -> Attempt {
  Attempt { rows: source.lines().map(row => copy row), settings }
}

pub fn Attempt.tune(self) -> Song { parser.parse(@rows.join("\n")) }

// This plans the song in full, as `pack` does, and doesn't use the quick trial that refusals do.
pub fn Attempt.miss(self) -> CannotFit? {
  tune = @tune()
  _ = planner.plan(tune, @settings) catch missed { return missed }
  none
}

pub fn Attempt.packs(self) -> Bool { @miss() is none }

// A test's parameter, for a made-up song and its options.
pub data Draw { seed: u64, allowance: Allowance, notice: Notice, lingering: Lingering }

// Runs the test four times: without cues and with them, and without lingering and with it.
pub fn Draw.each_attempt(self) -> Attempt {
  linger = each(0, @lingering.sectors())
  Attempt(each_source(@seed), Settings { allowance: @allowance, notice: @notice.sectors(), linger })
}

// Runs the test twice: on a made-up song that has only words, and on one with cues.
pub fn each_source(seed: u64) -> Text { made_up_song(seed, has_cues: each(false, true)).source }

// Part of a song file, with a line for each of these words, sung to one note of this many beats.
pub fn one_note_lines(words: Str, beats: Int = 1) -> Text {
  words.words().map(word => "notes C4:{beats}\nwords {word}\n").join("")
}

// A song file, with the lines and marks that it means. They're worked out without the parser.
pub type MadeUpSong {
  pub readonly source: Text = "tempo 3000\n",
  pub readonly lines: List<Line> = [],
  pub readonly marks: List<Mark> = [],
  rng: random.Rng,
  samples: Size = 0,
  samples_per_beat: Size = 441,
  count: (Size, Int)? = none,  // The line and the dots of a count that has no words yet.
  thirds: List<Size> = [],     // The sector in which each third of a beat so far starts.
}

// A beat lasts a sector or two. The song's pace ranges from leisurely to impossible. With
// `has_cues`, it may have captions and counts.
pub fn made_up_song(seed: u64, has_cues: Bool = false) -> MadeUpSong {
  var made = MadeUpSong { rng: random.new(seed) }
  longest_note = 1 + made.up_to(30)
  longest_syllable = made.up_to(7)
  longest_introduction = if made.one_in(2) { 100 } else { 600 }
  made.add_interlude("r", made.up_to(longest_introduction))
  for left in reverse 0..made.up_to(14) {
    if has_cues and made.one_in(3) { made.add_count() }
    made.add_marks()
    if has_cues and made.one_in(5) { made.add_slow_rest() }
    if made.one_in(5) { made.change_tempo() }
    if made.one_in(6) { made.add_interlude("A4", made.up_to(400)) }
    if has_cues and left > 0 and made.one_in(4) {
      made.add_caption(longest_syllable)
    } else {
      made.add_line(longest_note, longest_syllable)
    }
  }

  made.add_marks()
  made
}

fn MadeUpSong.up_to(edit self, most: Int) -> Int { 1 + @rng.below(most) }
fn MadeUpSong.one_in(edit self, odds: Int) -> Bool { @rng.below(odds) == 0 }
fn MadeUpSong.sector(self) -> Size { @samples / 441 }

// Returns a note or a rest that lasts some thirds of a beat, and moves the time past it.
fn MadeUpSong.note(edit self, name: Str, thirds: Int) -> Text {
  for _ in 0..thirds {
    @thirds.push(@sector())
    @samples += @samples_per_beat / 3
  }

  " {name}:{thirds}/3"
}

fn MadeUpSong.add_interlude(edit self, name: Str, beats: Int) {
  note = @note(name, 3 * beats)
  @source.add("notes{note}\n")
}

// At each of these tempos, a third of a beat is a whole number of samples.
fn MadeUpSong.change_tempo(edit self) {
  tempo = [1500, 2100, 2250, 3000][@rng.below(4)]
  @samples_per_beat = 60 * 22_050 / tempo
  @source.add("tempo {tempo}\n")
}

// A count that reaches back into this may begin long before its line, and before its marks.
fn MadeUpSong.add_slow_rest(edit self) {
  tempo = [60, 140, 350][@rng.below(3)]
  usual = replace(edit @samples_per_beat, 60 * 22_050 / tempo)
  rest = @note("r", @up_to(18))
  @source.add("tempo {tempo}\nnotes{rest}\ntempo {60 * 22_050 / usual}\n")
  @samples_per_beat = usual
}

// It never begins before the song.
fn MadeUpSong.add_count(edit self) {
  if @count is not none { return }
  dots = @up_to(min(8, @thirds.size / 3))
  @source.add("count {dots}\n")
  @count = (@source.count("\n"), dots)
}

// Adds any number of marks, which may share a sector.
fn MadeUpSong.add_marks(edit self) {
  while @one_in(3) {
    name = "m{@marks.size}"
    @source.add("mark {name}\n")
    @marks.push(Mark { name, start: @sector() })
    if @one_in(4) { @add_interlude("r", @up_to(30)) }
  }
}

// Its notes may be rests. A few captions are too short to be seen, and many only just long enough.
fn MadeUpSong.add_caption(edit self, longest_word: Int) {
  start = @sector()
  var notes = "notes", written = "caption", words = List<Text>()
  for _ in 0..@up_to(3) {
    var word = ""
    for _ in 0..@up_to(longest_word) { word.push_char(Char("aZ-_#"[@rng.below(5)])) }
    written.add(" ".repeat(@up_to(3)) + word)
    words.push(word)
    notes.add(@note(if @one_in(2) { "r" } else { "E4" }, 3 * @up_to(70)))
  }

  if not @one_in(3) { notes.add(@note("r", 3 * 49)) }
  @source.add("{notes}\n{written}\n")
  kind = song.Kind.caption(start, @sector())
  @lines.push(Line { number: @source.count("\n"), text: words.join(" "), kind })
}

const joiners = ascii_set("-_")

fn MadeUpSong.add_line(edit self, longest_note: Int, longest_syllable: Int) {
  var notes = "notes", words = "words ", text = "", syllables = List<Syllable>()
  count = @count.take().map(((number, dots)) => Count {
    number,
    beats: List.filled_by(dots, at => @thirds[@thirds.size - 3 * (dots - at)]),
  })

  for left in reverse 0..@up_to(5) {
    (first, start) = (text.size, @sector())
    for _ in 0..@up_to(longest_syllable) { text.push_char(Char(u8(97 + @rng.below(26)))) }
    words.add(text[first..])
    notes.add(@note("C{@rng.below(9)}", 3 * @up_to(longest_note)))
    while @one_in(6) {
      if @one_in(3) { notes.add(@note("r", @up_to(20))) }
      words.add(if @one_in(2) { " _" } else { "-_" })
      notes.add(@note("G4", 3 * @up_to(longest_note)))
    }

    joint = if left == 0 { "" } else { @joint_after(words) }
    if joint == "--" { text.push('-') }
    syllables.push(Syllable { first, after: text.size, start, end: @sector() })
    words.add(joint)
    if left > 0 and words.trim_chars(joiners).ends_with(" ") { text.push(' ') }
    if @one_in(5) { notes.add(@note("r", @up_to(20))) }
  }

  @source.add("{notes}\n{words}\n")
  @lines.push(Line { number: @source.count("\n"), text, kind: :words(syllables, count) })
}

// What comes between two syllables. A hyphen is only shown inside a word.
fn MadeUpSong.joint_after(edit self, words: Str) -> Text {
  if @one_in(2) { return " " }
  if @one_in(3) and not words.trim_chars(joiners).ends_with(" ") { "--" } else { "-" }
}

// What can be read in one text row, and the ink of each column of tiles, of which a letter has two.
// `dots` has the first column of each dot that's in view above it.
pub data Reading { text: Text = "", inks: List<Ink> = [], dots: List<Int> = [] }

const letters_by_shape = Map.of(
  List.filled_by(95, at => u8(32 + at)),
  letter => (List.filled_by(4, at => u64(font.tile(letter, at / 2, at % 2))), Char(letter)),
)

// Reads the four text rows. The test fails if anything is in view but whole letters in those rows,
// and whole white dots just above them.
pub fn read_screen(memory: Screen) -> List<Reading> {
  for column in 0..84 { expect memory.tile(column, 12).ink == :hidden }
  [1, 4, 7, 10].map(top => Reading { ..read_row(memory, top), dots: read_dots(memory, top - 1) })
}

fn read_dots(memory: Screen, row: Int) -> List<Int> {
  var dots = List<Int>(), column = 0
  while column < 84 {
    if memory.tile(column, row).ink is :hidden {
      column += 1
      continue
    }

    for half in 0..2 {
      expect memory.tile(column + half, row) == Tile { pixels: font.dot_tile(half), ink: :waiting }
    }

    dots.push(column)
    column += 2
  }

  dots
}

fn read_row(memory: Screen, top: Int) -> Reading {
  var reading = Reading {}, shape = List<u64>()
  for column in 0..84 {
    (upper, lower) = (memory.tile(column, top), memory.tile(column, top + 1))
    expect upper.ink == lower.ink
    if upper.ink is :hidden { continue }

    reading.inks.push(upper.ink)
    shape.extend([u64(upper.pixels), u64(lower.pixels)])
    if shape.size == 4 {
      reading.text.push_char(letters_by_shape.get(shape) else panic("a broken letter is in view"))
      shape.clear()
    }
  }

  expect shape.is_empty()
  reading
}
