import ./helpers { Notice, made_up_song }

// The refusal of a song at the largest allowance, which leaves only a rest to advise.
data Refusal { missed: CannotFit, mistake: Mistake }

fn refusal(rows: [Text], notice: Notice) -> Refusal? {
  tune = song.parse(rows.join("\n"))
  settings = Settings { allowance: sector.max_allowance, notice: notice.sectors() }
  _ = planner.plan(tune, settings) catch missed {
    return Refusal { missed, mistake: explain(tune, settings, missed) }
  }

  none
}

fn rows_of(seed: u64) -> List<Text> { made_up_song(seed).source.lines().map(row => "{row}") }

// The nearest `mark` or `words` above the line that's named. This reads the file, and knows no
// times.
fn landmark(rows: [Text], mistake: Mistake) -> Size? {
  rows[..mistake.line_number - 1].find_last_where(
    row => row.starts_with("mark ") or row.starts_with("words ")
  )
}

test "the rest is to go after the last mark since the line before, if there is one" (
  seed: u64,
  notice: Notice,
) {
  rows = rows_of(seed)
  mistake = refusal(rows, notice)?.mistake else return
  place = if landmark(rows, mistake) is some(at) and rows[at].starts_with("mark ") {
    "after {rows[at]}"
  } else {
    "before this line"
  }

  expect mistake.message.ends_with(
    ". No allowance fits the whole song: add a rest {place}, or lower --notice."
  )
}

test "a long rest gives a line time to be drawn, anywhere that the advice allows it" (
  seed: u64,
  notice: Notice,
) {
  rows = rows_of(seed)
  refused = refusal(rows, notice) else return
  notes_at = refused.mistake.line_number - 2
  named_mark = rows.find_where(row => refused.mistake.message.contains("after {row},"))
  words_before = rows[..notes_at].find_last_where(row => row.starts_with("words "))
  for at in (named_mark else words_before else 0) + 1..=notes_at {
    var rested = copy rows
    rested.insert(at, "notes r:1000")
    job = refusal(rested, notice)?.missed.job else continue
    expect job.line_index != refused.missed.job.line_index or job.task is not :draw | :show(_)
  }
}
