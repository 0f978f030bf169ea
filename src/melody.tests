fn melody_of(words: Str, beats_per_minute: Positive = 60) -> Melody {
  var melody = Melody { beats_per_minute }
  for word in words.words() { melody.add(word) }
  melody
}

test "notes and rests follow each other" {
  melody = melody_of("A4 r:1/2 C#0:2 Bb8:3/2")
  expect melody.notes == [
    Note { pitch: 57, start: 0, end: 22_050 },
    Note { pitch: 1, start: 33_075, end: 77_175 },
    Note { pitch: 106, start: 77_175, end: 110_250 },
  ]
  expect melody.end_sector() == 250
}

test "an hour of awkward lengths doesn't drift by a sample" {
  melody = melody_of("C4:1/3 ".repeat(97 * 3 * 60), 97)
  expect melody.notes.last()?.end == 3600 * 22_050
}

test "a note that can't be read is refused" {
  expect melody_of(each("H4", "C", "C9", "c4", "C##4", ":2")) fails :bad_pitch
  expect melody_of(each("C4:", "C4:0", "C4:1/0", "r:-1", "C4:1.5")) fails :bad_length
}

test "a note lasts at least a sector, and ends on the disc" {
  expect melody_of("C4:1/50").end_sector() == 1
  expect melody_of("C4:1/51") fails :too_short
  expect melody_of("C4:4799").end_sector() + run_out == 240_000
  expect melody_of(each("C4:4799 r:1/1000", "r:9223372036854775807")) fails :too_long
}

// A word such as "@90" changes the tempo.
fn melody_with_tempos(words: Str) -> Melody {
  var melody = Melody()
  for word in words.words() {
    if word.strip_prefix("@") is some(digits) {
      melody.beats_per_minute = parse_positive(digits) else panic("a bad tempo")
    } else {
      melody.add(word)
    }
  }

  melody
}

// The sectors of the beats before the last note, the nearest first.
fn counted_back(words: Str, beats: u8) -> List<Size?> {
  melody = melody_with_tempos(words)
  last = melody.notes.last() else panic("no notes")
  List.filled_by(beats, at => melody.beats_before(last, u8(at + 1)))
}

test "beats are counted back through rests, notes and changes of tempo" {
  expect counted_back("@60 r:2 @240 r:2 C4", 5) == [112, 100, 50, 0, none]
  expect counted_back("@60 D4:2 @120 r:1/2 @3000 C4", 3) == [75, 25, none]
  expect counted_back("@60 r:2 @9223372036854775807 r:2 @60 C4", 3) == [100, 100, 50]
}

test "a beat is found in the same sector as a note that's only just in it" {
  // The first D4 starts half a sample before sector 1, and is rounded up to it.
  expect counted_back("r:881/22050 {"D4:1/11 ".repeat(11)} C4", 1) == [1]
  expect counted_back("r:880/22050 {"D4:1/11 ".repeat(11)} C4", 1) == [0]
}

// A rest of `length / divisor` beats.
type Stretch { tempo: Tempo, length: Small, divisor: Small }
type Tempo = Int where 20 <= it <= 400
type Small = Int where 1 <= it <= 13

test "a beat starts in the sector in which a note there would" (before: Stretch, after: Stretch) {
  // In eight beats, the tempo changes and then changes back.
  lead = "@{before.tempo} r:{before.length}/{before.divisor}"
  part = "r:{after.length}/13"
  rest = "r:{8 * 13 - 2 * after.length}/13"
  ending = "@{after.tempo} {part} @{before.tempo} {rest} C4"
  heard = melody_with_tempos("{lead} C4").notes[0].start / timeline.samples_per_sector
  expect counted_back("{lead} {part} {ending}", 8)[7] == heard

  // The beat is in the middle of a rest.
  joined = "r:{before.length * 13 + after.length * before.divisor}/{before.divisor * 13}"
  expect counted_back("@{before.tempo} {joined} {ending}", 8)[7] == heard
}
