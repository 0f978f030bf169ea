import ./helpers { made_up_song }
import ./song { Syllable }

test "a song with every kind of line" {
  song = parse("""
    # A comment.
    tempo 60
    notes r G4

    mark verse
    notes C4 r D4:2 | E4 F4:1/2
    words Glo-_-ry be!
    tempo 120
    notes C4
    mark end
    """)

  expect song.notes.size == 6 and song.sector_count == 450
  expect song.marks == [Mark { name: "verse", start: 100 }, Mark { name: "end", start: 400 }]
  expect song.lines == [
    Line {
      number: 7,
      text: "Glory be!",
      kind: :words(
        [
          Syllable { first: 0, after: 3, start: 100, end: 300 },
          Syllable { first: 3, after: 5, start: 300, end: 350 },
          Syllable { first: 6, after: 9, start: 350, end: 375 },
        ],
        none,
      ),
    },
  ]
}

test "a made-up song reads as the lines and marks that it was made from" (seed: u64) {
  made = made_up_song(seed, has_cues: each(false, true))
  song = parse(made.source)
  expect song.lines == made.lines and song.marks == made.marks
}

test "two hyphens show as one, and a hold shows as nothing" {
  line = parse("notes C4 C4 C4 C4 C4\nwords mer-ry--go _ on").lines[0]
  expect line.text == "merry-go on"
  expect line.syllables().map(sung => (sung.first, sung.after)) == [(0, 3), (3, 6), (6, 8), (9, 11)]
}

// The letters that light up with each syllable, when the words are set to this many notes.
fn lit_letters(words: Str, note_count: Size) -> List<Text> {
  line = parse("notes{" C4".repeat(note_count)}\nwords {words}").lines[0]
  line.syllables().map(sung => copy line.text[sung.first..sung.after])
}

test "a dash between words is shown as it's written, and lights up with the syllable before" {
  expect lit_letters("Hey - you", 2) == ["Hey -", "you"]
  expect lit_letters("Hey _ -- you", 3) == ["Hey --", "you"]
}

test "a hyphen can be shown after a hold" {
  expect lit_letters("well-_--known", 3) == ["well-", "known"]
}

// A word as it's written: hyphens, then syllables and holds with hyphens between, then hyphens.
type Word { leading: Hyphens, parts: List<Part>, trailing: Hyphens }
type Part { is_hold: Bool, extra_hyphens: Hyphens }
type Hyphens = Int where 0 <= it <= 2

test "words are shown as they're written, less their holds and a hyphen at each split" (
  words: List<Word>,
) {
  var written = "a", shown = "a", note_count = 1
  for word in words {
    var spelling = "-".repeat(word.leading), letters = "-".repeat(word.leading)
    for at, part in word.parts {
      if at > 0 {
        spelling.add("-".repeat(1 + part.extra_hyphens))
        letters.add("-".repeat(part.extra_hyphens))
      }

      spelling.add(if part.is_hold { "_" } else { "o" })
      if not part.is_hold { letters.add("o") }
    }

    ending = "-".repeat(word.trailing)
    if shown.size + 1 + letters.size + ending.size > 40 { continue }
    written.add(" {spelling}{ending}")
    if letters + ending != "" { shown.add(" {letters}{ending}") }
    note_count += word.parts.size
  }

  expect parse("notes{" C4".repeat(note_count)}\nwords {written}").lines[0].text == shown

  // Each syllable lights up its own letter, and every hyphen lights up with some syllable.
  lit = lit_letters(written, note_count)
  expect lit.all(letters => letters.trim_chars(ascii_set("- ")).size == 1)
  expect lit.join("").replace(" ", "") == shown.replace(" ", "")
}

test "a file from Windows, and an empty one" {
  expect parse("\u{feff}notes C4\r\nwords\tla\r\n") == parse("notes C4\nwords la")
  expect parse("") == Song(notes: [], lines: [], marks: [], sector_count: 50)
}

fn mistake(source: Str) -> Text {
  _ = parse(source) catch e { return "{e.line_number}: {e.message}" }
  "none"
}

test mistake {
  "\nsing la"                    => "2: expected `tempo N`, `mark NAME`, `notes NOTE...`, `words WORD...`, `caption TEXT` or `count N`"
  "tempo 0"                      => "1: a tempo is a whole number of beats a minute, from 1 up"
  "mark a.b"                     => "1: a mark's name is up to 28 letters, digits, - and _"
  "mark a\nmark a"               => "2: there's already a mark named a"
  "notes C4:1/99"                => `1: "C4:1/99" is shorter than a sector, which lasts 20 ms`
  "notes C4\nmark a\nwords la"   => "3: words have to come just after their notes"
  "notes C4\nwords la\nwords la" => "3: words have to come just after their notes"
  "notes C4 r\nwords la-la"      => "2: the words need 2 notes, but have 1"
  "notes C4\nwords _"            => "2: a _ needs a syllable before it"
  "notes C4\nwords -la"          => "2: a - needs a syllable before it"
  "notes C4\nwords olé"          => `2: "olé" can't be drawn, since the font has only printable ASCII`
}

test "a caption is shown as it's written, for the whole of its notes and rests" {
  expect parse("notes C4\nnotes r D4 r:2\n# A comment.\ncaption  -Take-off \t _  2 ").lines
    == [Line { number: 4, text: "-Take-off _ 2", kind: :caption(25, 125) }]
}

test "a caption needs text that a row can show, and notes of its own" {
  (source, expected) = each(
    ("notes r\ncaption  ", "2: a caption needs some text"),
    ("caption Solo", "1: a caption has to come just after its notes"),
    ("notes r\nmark a\ncaption Solo", "3: a caption has to come just after its notes"),
    ("notes C4\nwords la\ncaption Solo", "3: a caption has to come just after its notes"),
    ("notes r\ncaption Solo\ncaption Solo", "3: a caption has to come just after its notes"),
    ("notes C4\ncaption Solo\nwords la", "3: words have to come just after their notes"),
    ("notes r\ncaption a olé", `2: "olé" can't be drawn, since the font has only printable ASCII`),
    ("notes r\ncaption a   {"o".repeat(38)}", "none"),
    (
      "notes r\ncaption a {"o".repeat(39)}",
      "2: \"a {"o".repeat(39)}\" cannot fit: it has 41 letters, and a row holds 40",
    ),
  )
  expect mistake(source) == expected
}

test "a count passes over a caption, and ends a beat before its words' first note" {
  lines =
    parse("count 3\nnotes r:2\ncaption Solo\nnotes r:2 C4\nwords go\nnotes C4\nwords on").lines
  expect lines.map(line => line.count()) == [none, Count { number: 1, beats: [25, 50, 75] }, none]
}

test "a count needs from one to eight dots" {
  dots = each("", "0", "9", "-1", "1/2", "two", "3 4", "99999999999999999999")
  expect mistake("notes r:20\ncount {dots}\nnotes C4\nwords go")
    == "2: a count is a whole number of dots, from 1 to 8"
}

test "a count needs words of its own, and beats before them" {
  (source, expected) = each(
    (
      "count 1\nnotes r:9\ncaption Solo\ncount 1",
      "4: the next words already have a count, on line 1",
    ),
    (
      "notes r:8 C4\nwords go\ncount 2\nnotes r:8\ncaption The end\n",
      "3: a count needs words after it",
    ),
    ("notes r:9 C4\ncount 1\nwords go", "3: words have to come just after their notes"),
    ("notes r:9\ncount 1\ncaption Solo", "3: a caption has to come just after its notes"),
    ("count 8\nnotes r:8 C4\nwords go", "none"),
    (
      "count 8\nnotes r:799/100 C4\nwords go",
      "1: the count cannot fit: it would begin before the song does. No allowance fits the whole "
        + "song: add a rest before its line, or shorten or drop this count.",
    ),
  )
  expect mistake(source) == expected
}

test "a comment doesn't swallow a song whose lines end with CR alone" {
  expect mistake("# A title.\rnotes C4\rwords la\r")
    == "1: a line has to end with LF or CR LF, not CR alone"
}

table Ending | text: Str {
  lf         | "\n"
  cr_lf      | "\r\n"
  cr_cr_lf   | "\r\r\n"
  cr         | "\r"
}

test "however its comments end, a song is read whole or refused" (
  seed: u64,
  usual: Ending,
  odd: Ending,
  odd_line: u8,
) {
  lines = made_up_song(seed).source.lines().map(line => copy line)
  var plain = "", mixed = ""
  for at, line in lines {
    ending = if at == odd_line % lines.size { odd } else { usual }
    plain.add("# A comment.\n{line}\n")
    mixed.add("# A comment.{ending.text}{line}{usual.text}")
  }

  read_back = parse(mixed) catch _ {
    expect usual is :cr or odd is :cr
    return
  }

  expect read_back == parse(plain)
}

test "a row holds forty letters" {
  expect mistake("notes C4\nwords {"o".repeat(40)}") == "none"
  expect mistake("notes C4\nwords {"o".repeat(41)}")
    == "2: \"{"o".repeat(41)}\" cannot fit: it has 41 letters, and a row holds 40"
}

expect parse([10, 0xff]) fails Mistake { line_number: 2, message: "the line isn't UTF-8" }
