// Tells a song's author why a line cannot fit, and what would help.
import ./planner { CannotFit, Settings, Task }
import ./sector { Allowance }
import ./song { Mistake, Song }
import ./timeline { time_text }

pub fn explain(song: Song, settings: Settings, missed: CannotFit) -> Mistake {
  line = song.lines[missed.job.line_index]
  window = missed.job.window
  from = time_text(window.release)
  reason = if line.kind is :caption(start, end) and end - start < planner.caption_time {
    "it has to be in view for a second, and its notes last {time_text(end - start)}"
  } else if window.deadline < window.release {
    "it's sung at {time_text(line.start())} and can't be drawn until {from}, "
      + "which is too little notice"
  } else {
    "{action(missed.job.task)} takes {missed.needed.with_noun("command", "commands")}, and there's "
      + "room for {missed.room} from {from} to {time_text(window.deadline)}"
  }

  advice = if smallest_allowance(song, settings) is some(allowance) {
    "The song would fit with --allowance {allowance}"
  } else if line.kind is :caption(_, _) {
    "No allowance fits the whole song: give this caption more time"
  } else {
    place = place_for_rest(song, missed.job.line_index)
    "No allowance fits the whole song: add a rest {place}, or lower --notice"
  }

  Mistake { line_number: line.number, message: "\"{line.text}\" cannot fit: {reason}. {advice}." }
}

// A line can't be drawn before the run-in of the last mark above it, and a rest before that mark
// would move both. A mark above the line before is no matter, since the rest goes below that line.
fn place_for_rest(song: Song, index: Size) -> Text {
  (from, to) = (song.lines.get(index - 1)?.end() else 0, song.lines[index].start())
  mark = song.marks.last_where(mark => from <= mark.start <= to) else return "before this line"
  "after mark {mark.name}"
}

table action(task: Task) -> Str {
  :draw         => "drawing it"
  :show(_)      => "showing it"
  :highlight(_) => "highlighting it"
  :hide         => "hiding it"
}

// The smallest allowance above the one that failed at which the whole song fits.
fn smallest_allowance(song: Song, failed: Settings) -> Allowance? {
  for allowance in failed.allowance + 1..=sector.max_allowance {
    _ = planner.plan(song, Settings { ..failed, allowance }) catch CannotFit(_) { continue }
    return allowance
  }

  none
}
