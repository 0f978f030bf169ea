fn melody_of(words: Str, beats_per_minute: Positive = 60) -> Melody {
  var melody = Melody { beats_per_minute }
  for word in words.words() { melody.add(word) }
  melody
}

test "notes and rests follow each other" {
  melody = melody_of("A4 r:1/2 C#0:2 Bb8:3/2")
  expect melody.notes == [
    Note { pitch: 57, start: 0, end: 22_050 },
    Note { pitch: 1, start: 33_075, end: 77_175 },
    Note { pitch: 106, start: 77_175, end: 110_250 },
  ]
  expect melody.end_sector() == 250
}

test "an hour of awkward lengths doesn't drift by a sample" {
  melody = melody_of("C4:1/3 ".repeat(97 * 3 * 60), 97)
  expect melody.notes.last()?.end == 3600 * 22_050
}

test "a note that can't be read is refused" {
  expect melody_of(each("H4", "C", "C9", "c4", "C##4", ":2")) fails :bad_pitch
  expect melody_of(each("C4:", "C4:0", "C4:1/0", "r:-1", "C4:1.5")) fails :bad_length
}

test "a note lasts at least a sector, and ends on the disc" {
  expect melody_of("C4:1/50").end_sector() == 1
  expect melody_of("C4:1/51") fails :too_short
  expect melody_of("C4:4799").end_sector() + run_out == 240_000
  expect melody_of(each("C4:4799 r:1/1000", "r:9223372036854775807")) fails :too_long
}
