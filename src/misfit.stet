// Tells a song's author why a line or a count cannot fit, and what would help.
import ./contents { Name }
import ./item { Item, as_far_as, items_of }
import ./mistake { Mistake }
import ./planner { CannotFit }
import ./remedy { Remedy }
import ./sector { Allowance, max_allowance }
import ./song { Line, Song }
import ./timeline { time_text }
import ./windows { Job, Settings, Task }

pub fn explain(song: Song, settings: Settings, refusal: CannotFit) -> Mistake {
  Misfit { item, missed } = first_misfit(song, settings, refusal)
  subject = Subject(song, item)
  explanation = match short_caption_length(song.lines[item.line_index]) {
    // No option would help, and nor would taking out another line.
    some(length) => "it has to be in view for a second, and its notes last {time_text(length)}. "
      + "{Remedy.longer_caption.advice()}."
    none =>
      "{reason(song, item, missed)}. {advice(song, settings, item)}." + linger_hint(song, settings)
  }

  Mistake { line_number: subject.number, message: "{subject.name} cannot fit: {explanation}" }
}

// How many sectors a caption's notes last, if that's fewer than it has to be in view for.
fn short_caption_length(line: Line) -> Size? {
  :caption(start, end) = line.kind else return none
  if end - start < windows.caption_time { end - start } else { none }
}

// The first item that doesn't fit together with those before it, and the job that then misses its
// deadline, which may be an earlier item's.
data Misfit { item: Item, missed: CannotFit }

// A binary search, in which each try takes a pass over the song. The answer is nearly always within
// a few items of the suspect, whose job is the whole song's first miss. So the first try is the
// suspect, and later ones are kept within 1, 2, 4 and so on of it.
fn first_misfit(song: Song, settings: Settings, refusal: CannotFit) -> Misfit {
  // The song is refused as far as that item, and fits as far as the one before.
  claim planner.first_miss(as_far_as(song, result.item), settings) == result.missed
  claim any at, item in items_of(song) {
    item == result.item and (at == 0 or fits(as_far_as(song, items_of(song)[at - 1]), settings))
  }

  items = items_of(song)
  suspect = items.find(refusal.job.item) else panic("the job isn't one of the song's")

  // The items `fitting..refused` are still in doubt, and one of them is always within reach.
  var fitting = 0, refused = items.size, found: Misfit? = none, reach = 0
  while fitting < refused {
    invariant reach >= 0 and fitting <= suspect + reach and suspect - reach < refused
    invariant fitting == 0 or fits(as_far_as(song, items[fitting - 1]), settings)
    invariant if found is some(misfit) {
      refused < items.size
        and misfit.item == items[refused]
        and planner.first_miss(as_far_as(song, misfit.item), settings) == misfit.missed
    }

    middle = (fitting + refused) / 2
    at = middle.clamp(suspect - reach, suspect + reach)
    reach = if reach == 0 { 1 } else { 2 * reach }
    match planner.first_miss(as_far_as(song, items[at]), settings) {
      some(miss) => (refused, found) = (at, Misfit { item: items[at], missed: miss })
      none => fitting = at + 1
    }
  }

  found else panic("the song fits")
}

// What a refusal calls an item, its line's number in the song file, and the sector in which it
// starts.
data Subject { name: Text, number: Size, start: Size }

fn Subject.new(song: Song, item: Item) -> Subject {
  line = song.lines[item.line_index]
  quoted = "\"{line.text}\""
  match item.kind {
    :words | :caption => Subject { name: quoted, number: line.number, start: line.start() }
    :count(_) => {
      count = line.count() else panic("the item isn't one of the song's")
      Subject { name: "the count for {quoted}", number: count.number, start: count.first_beat() }
    }
  }
}

fn reason(song: Song, item: Item, missed: CannotFit) -> Text {
  if missed.job.item != item {
    earlier = Subject(song, missed.job.item)
    return "it crowds out {earlier.name} on line {earlier.number}, since {shortfall(missed, "that")}"
  }

  if missed.job.window.is_empty() {
    due_too_soon(song, missed.job)
  } else {
    shortfall(missed, "it")
  }
}

fn due_too_soon(song: Song, job: Job) -> Text {
  start = time_text(Subject(song, job.item).start)
  wait = "can't be drawn until {time_text(job.window.release)}"
  match job.item.kind {
    :words => "it's sung at {start} and {wait}, which is too little notice"
    :count(_) => "it begins at {start} and {wait}, which is too little notice"
    :caption => "it has to be in view by {time_text(job.window.deadline)} and {wait}"
  }
}

fn shortfall(missed: CannotFit, pronoun: Str) -> Text {
  Job { task, window, .. } = missed.job
  "{action(task, pronoun)} takes {missed.needed.with_noun("command", "commands")}, and there's room "
    + "for {missed.room} from {time_text(window.release)} to {time_text(window.deadline)}"
}

fn action(task: Task, pronoun: Str) -> Text {
  match task {
    :draw => "drawing {pronoun}"
    :show(_) => "showing {pronoun}"
    :put_out(_) => "putting out a dot"
    :highlight(_) => "highlighting {pronoun}"
    :hide => "hiding {pronoun}"
  }
}

fn advice(song: Song, settings: Settings, item: Item) -> Text {
  widest = Settings { ..settings, allowance: max_allowance }
  refusal = planner.first_miss(song, widest)
    else return "The song would fit with --allowance {smallest_allowance(song, settings)}"

  so_far = as_far_as(song, item)
  if fits(so_far, widest) {
    hopeless = first_misfit(song, widest, refusal).item
    "This would fit with --allowance {smallest_allowance(so_far, settings)}, but no allowance fits "
      + "line {Subject(song, hopeless).number}"
  } else {
    remedy_for(song, item).advice() + notice_hint(so_far, widest, item)
  }
}

fn remedy_for(song: Song, item: Item) -> Remedy {
  match item.kind {
    :words => :rest_for_words(mark_before(song, item.line_index))
    :count(_) => :rest_for_count(mark_before(song, item.line_index))
    :caption => :rests_for_caption
  }
}

// `so_far` is the song as far as the item. A caption is due at the same time with any notice.
fn notice_hint(so_far: Song, widest: Settings, item: Item) -> Text {
  would_help = item.kind is not :caption and fits(so_far, Settings { ..widest, notice: 1 })
  if would_help { ", or lower --notice" } else { "" }
}

fn linger_hint(song: Song, settings: Settings) -> Text {
  would_help = settings.linger > 0 and fits(song, Settings { ..settings, linger: 0 })
  if would_help { " It would fit without --linger." } else { "" }
}

// A line can't be drawn before the run-in of the last mark above it, and a rest before that mark
// would move both. A mark above the line before is no matter, since the rest goes below that line.
fn mark_before(song: Song, index: Size) -> Name? {
  (from, to) = (song.lines.get(index - 1)?.end() else 0, song.lines[index].start())
  song.marks.last_where(mark => from <= mark.start <= to)?.name
}

// The song has to fit at the largest allowance, and not at the one that failed.
fn smallest_allowance(song: Song, failed: Settings) -> Allowance {
  for allowance in failed.allowance + 1..max_allowance {
    if fits(song, Settings { ..failed, allowance }) { return allowance }
  }

  max_allowance
}

fn fits(song: Song, settings: Settings) -> Bool { planner.first_miss(song, settings) is none }
