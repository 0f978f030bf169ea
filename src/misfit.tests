import ./helpers { Lingering, Notice, made_up_song }
import ./planner { Linger }

// The refusal of a song at the largest allowance, which leaves no allowance to advise.
data Refusal { missed: CannotFit, mistake: Mistake }

fn refusal(rows: [Text], notice: Notice, linger: Linger) -> Refusal? {
  tune = song.parse(rows.join("\n"))
  settings = Settings { allowance: sector.max_allowance, notice: notice.sectors(), linger }
  _ = planner.plan(tune, settings) catch missed {
    return Refusal { missed, mistake: explain(tune, settings, missed) }
  }

  none
}

// Tries a song that has only words, and then one with cues.
fn rows_of(seed: u64) -> List<Text> {
  made_up_song(seed, each(false, true)).source.lines().map(row => "{row}")
}

fn is_line(row: Str) -> Bool { row.starts_with("words ") or row.starts_with("caption ") }

// The nearest `mark`, `words` or `caption` above the line that's named. This reads the file, and
// knows no times.
fn landmark(rows: [Text], mistake: Mistake) -> Size? {
  rows[..mistake.line_number - 1].find_last_where(row => row.starts_with("mark ") or is_line(row))
}

test "the advice suits the row that's named, and puts a rest after any mark since the line before" (
  seed: u64,
  notice: Notice,
  lingering: Lingering,
) {
  (rows, linger) = (rows_of(seed), lingering.sectors())
  mistake = refusal(rows, notice, linger)?.mistake else return
  place = if landmark(rows, mistake) is some(at) and rows[at].starts_with("mark ") {
    "after {rows[at]}"
  } else {
    "before this line"
  }

  advice = match rows[mistake.line_number - 1].cut(' ').0 {
    "words" => "add a rest {place}, or lower --notice"
    "count" => "shorten or drop this count, or lower --notice"
    "caption" => "give this caption more time"
    else => panic("the wrong row is named")
  }

  blame = if refusal(rows, notice, linger: 0) is none {
    " It would fit without --linger."
  } else {
    ""
  }

  expect mistake.message.ends_with(". No allowance fits the whole song: {advice}.{blame}")
}

test "a long rest gives a line time to be drawn, anywhere that the advice allows it" (
  seed: u64,
  notice: Notice,
  lingering: Lingering,
) {
  (rows, linger) = (rows_of(seed), lingering.sectors())
  refused = refusal(rows, notice, linger) else return
  if not rows[refused.mistake.line_number - 1].starts_with("words ") { return }
  notes_at = refused.mistake.line_number - 2
  named_mark = rows.find_where(row => refused.mistake.message.contains("after {row},"))
  line_before = rows[..notes_at].find_last_where(row => is_line(row))
  for at in (named_mark else line_before else 0) + 1..=notes_at {
    var rested = copy rows
    rested.insert(at, "notes r:1000")
    job = refusal(rested, notice, linger)?.missed.job else continue
    expect job.line_index != refused.missed.job.line_index or job.task is not :draw | :show(_)
  }
}
