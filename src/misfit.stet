// Tells a song's author why a line or a count cannot fit, and what would help.
import ./planner { CannotFit, Settings, Task }
import ./sector { Allowance }
import ./song { Count, Line, Mistake, Song, count_advice }
import ./timeline { time_text }

pub fn explain(song: Song, settings: Settings, missed: CannotFit) -> Mistake {
  line = song.lines[missed.job.line_index]
  count = count_named(line, missed.job.task)
  name = if count is none { "\"{line.text}\"" } else { "the count for \"{line.text}\"" }
  advice = if smallest_allowance(song, settings) is some(allowance) {
    "The song would fit with --allowance {allowance}"
  } else if count is not none {
    "{count_advice}"
  } else if line.kind is :caption(_, _) {
    "No allowance fits the whole song: give this caption more time"
  } else {
    place = place_for_rest(song, missed.job.line_index)
    "No allowance fits the whole song: add a rest {place}, or lower --notice"
  }

  var message = "{name} cannot fit: {reason(line, missed)}. {advice}."
  if settings.linger > 0 and fits(song, Settings { ..settings, linger: 0 }) {
    message.add(" It would fit without --linger.")
  }

  Mistake { line_number: count?.number else line.number, message }
}

// The line's count, if the task is one of its dots' and not the line's own.
fn count_named(line: Line, task: Task) -> Count? {
  match task {
    :draw | :show(_) | :highlight(_) | :hide => none
    :draw_dots(_) | :show_dots(_) | :put_out(_) => line.count()
  }
}

fn reason(line: Line, missed: CannotFit) -> Text {
  window = missed.job.window
  from = time_text(window.release)
  if line.kind is :caption(start, end) and end - start < planner.caption_time {
    "it has to be in view for a second, and its notes last {time_text(end - start)}"
  } else if line.kind is :caption(_, _) and window.deadline < window.release {
    "it has to be in view by {time_text(window.deadline)} and can't be drawn until {from}"
  } else if window.deadline < window.release {
    timing = match count_named(line, missed.job.task) {
      some(count) => "it begins at {time_text(count.first_beat())}"
      none => "it's sung at {time_text(line.start())}"
    }

    "{timing} and can't be drawn until {from}, which is too little notice"
  } else {
    "{action(missed.job.task)} takes {missed.needed.with_noun("command", "commands")}, and there's "
      + "room for {missed.room} from {from} to {time_text(window.deadline)}"
  }
}

// A line can't be drawn before the run-in of the last mark above it, and a rest before that mark
// would move both. A mark above the line before is no matter, since the rest goes below that line.
fn place_for_rest(song: Song, index: Size) -> Text {
  (from, to) = (song.lines.get(index - 1)?.end() else 0, song.lines[index].start())
  mark = song.marks.last_where(mark => from <= mark.start <= to) else return "before this line"
  "after mark {mark.name}"
}

table action(task: Task) -> Str {
  :draw or :draw_dots(_)    => "drawing it"
  :show(_) or :show_dots(_) => "showing it"
  :put_out(_)               => "putting out a dot"
  :highlight(_)             => "highlighting it"
  :hide                     => "hiding it"
}

// The smallest allowance above the one that failed at which the whole song fits.
fn smallest_allowance(song: Song, failed: Settings) -> Allowance? {
  for allowance in failed.allowance + 1..=sector.max_allowance {
    if fits(song, Settings { ..failed, allowance }) { return allowance }
  }

  none
}

fn fits(song: Song, settings: Settings) -> Bool {
  _ = planner.plan(song, settings) catch CannotFit(_) { return false }
  true
}
