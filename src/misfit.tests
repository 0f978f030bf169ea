// These tests work out what a refusal should say from the rows of the song's file, and from whether
// they pack. They use none of item.stet, so as not to share a slip with it.
import random
import ./helpers { Attempt, Draw }

// Runs the test on the draw's made-up songs, and then on twenty cramped ones.
fn each_song(draw: Draw) -> Attempt {
  if each(false, true) { cramped(draw.seed +% u64(each(0..20))) } else { draw.each_attempt() }
}

// A song of a few sectors to a line, in which commands often compete for the same sector.
fn cramped(seed: u64) -> Attempt {
  var rng = random.new(seed)
  var rows: List<Text> = ["tempo 3000", "notes r:{8 + rng.below(40)}"]
  for at in 0..2 + rng.below(8) {
    if rng.below(3) == 0 { rows.push("count {1 + rng.below(8)}") }
    if rng.below(5) == 0 { rows.push("mark m{at}") }
    if rng.below(6) == 0 {
      rows.extend(["notes r:{49 + rng.below(12)}", "caption {"c".repeat(1 + rng.below(20))}"])
    }

    rows.push("notes r:{1 + rng.below(6)}/2 C4:{1 + rng.below(6)} C4")
    rows.push("words {at}{"w".repeat(rng.below(3))}-w")
  }

  settings = Settings {
    allowance: 1 + rng.below(3),
    notice: 1 + rng.below(12),
    linger: [0, 0, 1, 1, 12][rng.below(5)] * rng.below(16),
  }

  Attempt { rows, settings }
}

fn Attempt.refusal(self) -> Mistake? { explain(@tune(), @settings, try @miss()) }

fn is_line(row: Str) -> Bool { row.starts_with("words ") or row.starts_with("caption ") }

// The line numbers of the words, captions and counts, with each count just after its own words.
fn Attempt.numbers(self) -> List<Size> {
  var numbers = List<Size>(), count: Size? = none
  for at, row in @rows {
    if row.starts_with("count ") { count = at + 1 }
    if is_line(row) { numbers.push(at + 1) }
    if row.starts_with("words ") and count.take() is some(number) { numbers.push(number) }
  }

  numbers
}

fn Attempt.rank(self, number: Size) -> Size {
  @numbers().find(number) else panic("the row isn't words, a caption or a count")
}

// Blanks all but this many of the words, captions and counts.
fn Attempt.keeping(self, kept: Size) -> Attempt {
  var rows = copy @rows
  for number in @numbers()[kept..] { rows[number - 1] = "" }
  Attempt { ..self, rows }
}

test "a song packs without what's named and all after it, but not without just those after it" (
  draw: Draw,
) {
  attempt = each_song(draw)
  named = attempt.rank(attempt.refusal()?.line_number else return)
  expect attempt.keeping(named).packs()
  expect not attempt.keeping(named + 1).packs()
}

// The name of the words, caption or count on a line of the file, and how many tiles it takes.
fn Attempt.describe(self, number: Size) -> (Text, Int) {
  for line in @tune().lines {
    if line.number == number { return ("\"{line.text}\"", 4 * line.text.size) }
    if line.count() is some(count) and count.number == number {
      return ("the count for \"{line.text}\"", 2 * count.beats.size)
    }
  }

  panic("the row isn't words, a caption or a count")
}

test "a reason is about what's named, or else says which earlier line that crowds out" (
  draw: Draw,
) {
  attempt = each_song(draw)
  Mistake { line_number, message } = attempt.refusal() else return
  var subject = line_number, opening = "{attempt.describe(line_number).0} cannot fit: "
  if message.cut_text(" on line ").1 is some(rest) {
    subject = rest.cut(',').0.to_int() else panic("no line is given")
    expect attempt.rank(subject) < attempt.rank(line_number)
    opening.add("it crowds out {attempt.describe(subject).0} on line {subject}, since ")
  }

  why = message.strip_prefix(opening) else panic("the wrong name is given")
  if why.starts_with("drawing ") {
    expect why.contains(" takes {attempt.describe(subject).1} commands, ")
  }

  kind = attempt.rows[subject - 1].cut(' ').0
  if why.starts_with("highlighting ") or why.starts_with("it's sung ") { expect kind == "words" }
  if why.starts_with("putting out ") or why.starts_with("it begins ") { expect kind == "count" }
  if why.starts_with("it has to be in view ") { expect kind == "caption" }
}

fn Attempt.at_allowance(self, allowance: Allowance) -> Attempt {
  Attempt { ..self, settings: Settings { ..@settings, allowance } }
}

fn Attempt.least_allowance(self) -> Allowance? {
  for allowance in 1..=8 {
    if @at_allowance(allowance).packs() { return allowance }
  }

  none
}

test "the song is only to be changed if no allowance fits it as far as what's named" (draw: Draw) {
  attempt = each_song(draw)
  Mistake { line_number, message } = attempt.refusal() else return
  so_far = attempt.keeping(attempt.rank(line_number) + 1)
  if attempt.least_allowance() is some(allowance) {
    expect message.contains(". The song would fit with --allowance {allowance}.")
  } else if so_far.least_allowance() is some(allowance) {
    hopeless = attempt.at_allowance(8).refusal()?.line_number else panic("the song packs")
    expect message.contains(
      ". This would fit with --allowance {allowance}, but no allowance fits line {hopeless}."
    )
  }

  expect message.contains("No allowance fits") == (so_far.least_allowance() is none)
}

// The position of the `words` or `caption` row that's on this line of the file, or that the count
// there is for.
fn Attempt.lyrics_at(self, number: Size) -> Size {
  if is_line(@rows[number - 1]) { number - 1 } else { @numbers()[@rank(number) - 1] - 1 }
}

// The nearest `mark`, `words` or `caption` above those lyrics. This knows no times.
fn Attempt.landmark(self, number: Size) -> Size? {
  @rows[..@lyrics_at(number)].find_last_where(row => row.starts_with("mark ") or is_line(row))
}

// Whether the caption on this line of the file has notes that last under a second.
fn Attempt.is_short(self, number: Size) -> Bool {
  @tune().lines.any(line => line.number == number and line.end() - line.start() < 50)
}

test "the advice suits the row that's named, and offers less notice or lingering only if it helps" (
  draw: Draw,
) {
  drawn = each_song(draw)
  attempt = drawn.at_allowance(each(drawn.settings.allowance, 8))
  Mistake { line_number, message } = attempt.refusal() else return
  unlingering = Attempt { ..attempt, settings: Settings { ..attempt.settings, linger: 0 } }
  blame = if unlingering.packs() { " It would fit without --linger." } else { "" }
  expect message.ends_with(" It would fit without --linger.") == unlingering.packs()

  var so_far = attempt.keeping(attempt.rank(line_number) + 1)
  if so_far.least_allowance() is not none { return }
  so_far.settings.notice = 1
  lower = if so_far.least_allowance() is none { "" } else { ", or lower --notice" }
  mark = attempt.landmark(line_number).map(at => attempt.rows[at].strip_prefix("mark ")) else none
  after = mark.map(name => "after mark {name}")
  advice = match attempt.rows[line_number - 1].cut(' ').0 {
    "words" => "add a rest {after else "before this line"}{lower}"
    "count" => "add a rest {after else "before its line"}, or shorten or drop this count{lower}"
    "caption" if attempt.is_short(line_number) => "give this caption more time"
    "caption" => "add a line of rests before this caption's notes"
    else => panic("the wrong row is named")
  }

  expect message.ends_with(". No allowance fits the whole song: {advice}.{blame}")
}

// This is longer than any notice or lingering that's drawn, and is a whole number of sectors at the
// tempos that notes have.
const long_rest = "r:1050"

test "words or a count fit after a long rest, anywhere that the advice allows it" (draw: Draw) {
  attempt = each_song(draw).at_allowance(8)
  Mistake { line_number, message } = attempt.refusal() else return
  if attempt.rows[line_number - 1].starts_with("caption ") { return }
  expect message.contains(": add a rest ")

  notes_at = attempt.lyrics_at(line_number) - 1
  named_mark = attempt.rows.find_where(row => {
    message.contains("after {row},") or message.contains("after {row}.")
  })

  line_before = attempt.rows[..notes_at].find_last_where(row => is_line(row))
  for at in (named_mark else line_before else 0) + 1..=notes_at {
    var rested = attempt.keeping(attempt.rank(line_number) + 1)
    rested.rows.insert(at, "notes {long_rest}")
    expect rested.packs()
  }
}

test "a caption fits once its advice is followed, though a short one may need both kinds" (
  draw: Draw,
) {
  var attempt = each_song(draw).at_allowance(8)
  var mistake = attempt.refusal() else return
  (number, named) = (mistake.line_number, attempt.rank(mistake.line_number))
  if not attempt.rows[number - 1].starts_with("caption ") { return }
  attempt = attempt.keeping(named + 1)
  if mistake.message.contains("give this caption more time") {
    attempt.rows[number - 2].add(" {long_rest}")
    mistake = attempt.refusal() else return
  }

  expect mistake.message.contains("add a line of rests before this caption's notes")
  attempt.rows.insert(number - 2, "notes {long_rest}")
  expect attempt.packs()
}
