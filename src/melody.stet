// A melody, timed to the sample, and the notation for its notes.
must only panic explicitly

import ./timeline { sample_rate }

// A disc ends with this much silence, in which its last line is taken down.
pub const run_out = timeline.sectors_per_second

// Time is added up in fractions of a sample, so that rounding doesn't build up over a long song.
const ticks_per_sample = 1 << 24
const ticks_per_sector = ticks_per_sample * timeline.samples_per_sector
const ticks_per_minute = ticks_per_sample * sample_rate * 60
const max_ticks = (timeline.max_sectors - run_out) * ticks_per_sector

type Ticks = Int where 0 <= it <= max_ticks
pub type Positive = Int where it > 0

// Semitones above C0. The highest is B#8.
pub type Pitch = Int where -1 <= it <= 108

// A note sounds from sample `start` until just before sample `end`.
pub data Note { pitch: Pitch, start: Size, end: Size }

// Beats are added up in parts, each of which would last a tick at one beat a minute.
const parts_per_beat = ticks_per_minute

// Where a note or a rest begins, in beats and in time, and its tempo.
data Step { position: i128, time: Ticks, beats_per_minute: Positive }

pub type Melody {
  pub readonly notes: List<Note> = [],
  pub beats_per_minute: Positive = 120,
  length: Ticks = 0,
  position: i128 = 0,
  steps: List<Step> = [],
}
  // Notes follow each other, and each lasts at least a sector.
  claim are_in_order(@notes)
  claim every note in @notes { note.end <= sample_at(@length) }
  // Steps follow each other too, and each lasts as long as its beats do.
  claim are_rising(@steps)
  claim every at in 1..@steps.size { @steps[at - 1].ends_at(@steps[at].position, @steps[at].time) }
  claim if @steps.last() is some(last) { last.ends_at(@position, @length) }
  claim 0 <= @position <= (@length + @steps.size) * Int.max_value()

spec fn are_rising(steps: [Step]) -> Bool {
  every at, step in steps {
    step.position >= 0 and every earlier in 0..at {
      steps[earlier].position <= step.position and steps[earlier].time <= step.time
    }
  }
}

spec fn Step.ends_at(self, position: Int, time: Int) -> Bool {
  @position < position and @time + (position - 1 - @position) / @beats_per_minute <= time
}

pub spec fn are_in_order(notes: [Note]) -> Bool {
  every at, note in notes {
    note.start + timeline.samples_per_sector <= note.end
      and every earlier in 0..at { notes[earlier].end <= note.start }
  }
}

pub table Problem | message: Str {
  bad_pitch       | "isn't a note, such as C4, F#3 or Bb5, or r for a rest"
  bad_length      | "needs a length in beats after the colon, such as 2 or 3/4"
  too_short       | "is shorter than a sector, which lasts 20 ms"
  too_long        | "runs past the end of the disc, which holds 80 minutes"
}

pub fn Melody.new() -> Melody { Melody {} }

// The sector in which the next note would start.
pub fn Melody.end_sector(self) -> timeline.SectorNumber {
  sample_at(@length) / timeline.samples_per_sector
}

// Adds a note or a rest, such as "C4", "F#3:2" or "r:1/2".
pub fn Melody.add(edit self, word: Str) {
  claim @end_sector() >= (old self).end_sector()
  claim (old @notes).is_prefix_of(@notes)
  claim every at in old @notes.size..@notes.size {
    @notes[at].start / timeline.samples_per_sector >= (old self).end_sector()
  }

  (name, beats) = word.cut(':')
  pitch = parse_pitch(name)
  if pitch is none and name != "r" { fail Problem.bad_pitch }
  (count, divisor) = parse_fraction(beats else "1") else fail Problem.bad_length

  ticks = i128(count) * ticks_per_minute / divisor / @beats_per_minute
  end = Ticks.of(ticks + @length) else fail Problem.too_long
  if pitch is some(sounded) {
    if ticks < ticks_per_sector { fail Problem.too_short }
    @notes.push(Note { pitch: sounded, start: sample_at(@length), end: sample_at(end) })
  }

  // This rounds up, so that counting back to a note never falls short of its start.
  @steps.push(Step { position: @position, time: @length, beats_per_minute: @beats_per_minute })
  @position += (i128(count) * parts_per_beat + divisor - 1) / divisor
  @length = end
}

// The sector in which a note would start, if it came this many beats before the given one. It's
// none if that would be before the melody begins.
pub fn Melody.beats_before(self, note: Note, beats: u8) -> Size? {
  require beats > 0
  claim if result is some(sector) { sector <= note.start / timeline.samples_per_sector }

  own = try @steps.get(@steps.partition_point(step => sample_at(step.time) <= note.start) - 1)
  position = own.position - i128(beats) * parts_per_beat
  within = try @steps.get(@steps_up_to(position) - 1)
  sample_at(Ticks(within.time_at(position))) / timeline.samples_per_sector
}

fn Melody.steps_up_to(self, position: i128) -> Size {
  @steps.partition_point(step => step.position <= position)
}

fn Step.time_at(self, position: i128) -> i128 {
  proved require 0 <= @position <= position

  @time + (position - @position) / @beats_per_minute
}

// Counting further back never gives a later sector.
pub proof fn beats_are_in_order(melody: Melody, note: Note, near: u8, far: u8) {
  require 0 < near <= far
  claim if melody.beats_before(note, near) is some(late)
      and melody.beats_before(note, far) is some(early) {
    early <= late
  }

  spec steps = melody.steps
  spec own = steps.partition_point(step => sample_at(step.time) <= note.start) - 1
  if own >= 0 {
    spec from = steps[own].position - far * parts_per_beat
    spec to = steps[own].position - near * parts_per_beat
    spec (first, last) = (melody.steps_up_to(from) - 1, melody.steps_up_to(to) - 1)
    if first >= 0 {
      prove first <= last < own
      prove steps[first].time_at(from) <= steps[first + 1].time
      prove steps[first].time_at(from) <= steps[last].time_at(to) by { cases first == last }
    }
  }
}

fn sample_at(time: Ticks) -> Size { (time + ticks_per_sample / 2) / ticks_per_sample }

pub fn parse_positive(digits: Str) -> Positive? { Positive.of(try digits.parse_digits(10)) }

fn parse_fraction(text: Str) -> (Positive, Positive)? {
  (count, divisor) = text.cut('/')
  (try parse_positive(count), try parse_positive(divisor else "1"))
}

fn parse_pitch(name: Str) -> Pitch? {
  (letter, accidental, octave) = match name.bytes {
    [letter, octave] => (letter, 0, octave)
    [letter, '#', octave] => (letter, 1, octave)
    [letter, 'b', octave] => (letter, -1, octave)
    else => return none
  }

  if octave is not '0'..='8' { return none }
  12 * Int(octave - '0') + (try semitones_above_c(letter)) + accidental
}

table semitones_above_c(letter: u8) -> Int? {
  'C'  => 0
  'D'  => 2
  'E'  => 4
  'F'  => 5
  'G'  => 7
  'A'  => 9
  'B'  => 11
  else => none
}
