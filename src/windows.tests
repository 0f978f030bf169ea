// A slow model of the rules for windows, which planner.tests uses too.
import ./helpers { Draw }
import ./item { ItemKind }

pub fn due_by_the_rules(line: Line, notice: Int) -> Int {
  match line.kind {
    :words(syllables, _) => syllables[0].start - notice
    :caption(start, end) => min(start + 100, end - 50)
  }
}

pub fn finish_by_the_rules(line: Line) -> Int {
  if line.kind is :caption(start, end) { return max(end - 1, start) }
  line.syllables().map(sung => max(sung.end - 1, sung.start + 1)).max() else panic("an empty line")
}

// Only words linger, and never past a mark. The answer may be past the end of the disc.
pub fn lingered_by_the_rules(tune: Song, line: Line, linger: Int, head_start: Int) -> Int {
  finished = finish_by_the_rules(line)
  var lingered = if line.kind is :words(_, _) { finished + linger } else { finished }
  for mark in tune.marks {
    if line.start() < mark.start <= lingered {
      lingered = if head_start > 0 and mark.start > finished { mark.start - 1 } else { mark.start }
    }
  }

  lingered
}

// The jobs that README.md and NOTES.md ask for, in order of deadline. This uses none of the
// functions or constants of windows.stet, so that a window that's too narrow there isn't too narrow
// here. A line may be shown `head_start` sectors before it's near.
pub fn jobs_by_the_rules(tune: Song, settings: Settings, head_start: Int) -> List<Job> {
  Settings { notice, linger, .. } = settings
  starts = tune.lines.map(line => {
    if line.kind is :caption(start, _) { start } else { line.syllables()[0].start }
  })

  dues = tune.lines.map(line => due_by_the_rules(line, notice))
  leaves = tune.lines.map(line => lingered_by_the_rules(tune, line, linger, head_start))
  var jobs = List<Job>()
  for line_index, line in tune.lines {
    (start, in_view, lingered) = (starts[line_index], dues[line_index], leaves[line_index])
    var drawable = 0, near = start - 300, gone = min(lingered + 25, tune.sector_count - 1)
    for other in 0..tune.lines.size {
      if other == line_index - 4 { drawable = leaves[other] }
      if other <= line_index - 2 { near = max(near, starts[other]) }
      if other == line_index + 4 { gone = min(gone, max(dues[other], lingered)) }
    }

    jobs.extend(count_by_the_rules(tune, line_index, drawable, notice, head_start))
    for mark in tune.marks {
      if mark.start <= start { drawable = max(drawable, mark.start - 200) }
      if mark.start > start { gone = min(gone, mark.start) }
    }

    var tasks: List<(Task, Int, Int)> = [(:draw, drawable, in_view)]
    if line.kind is :caption(_, _) {
      tasks.push((:show(:sung), max(drawable, start), in_view))
    } else {
      tasks.push((:show(:waiting), max(drawable, min(near, in_view) - head_start), in_view))
    }

    for at, sung in line.syllables() { tasks.push((:highlight(at), sung.start, sung.start)) }
    if lingered < tune.sector_count { tasks.push((:hide, lingered, gone)) }
    kind: ItemKind = if line.kind is :caption(_, _) { :caption } else { :words }
    jobs.extend(jobs_of(Item { line_index, kind }, tasks))
  }

  jobs.sorted_by(job => job.window.deadline)
}

// The jobs of a line's count. Its row is free from `free`.
fn count_by_the_rules(
  tune: Song,
  line_index: Size,
  free: Int,
  notice: Int,
  head_start: Int,
) -> List<Job> {
  beats = tune.lines[line_index].count()?.beats else return []
  var drawable = free
  for mark in tune.marks {
    if beats.any(beat => mark.start < beat) { drawable = max(drawable, mark.start - 200) }
  }

  near = beats[0] - max(100, notice) - head_start
  var tasks: List<(Task, Int, Int)> = [(:draw, drawable, beats[0] - notice)]
  tasks.push((:show(:waiting), max(drawable, near), beats[0] - notice))
  for at, beat in beats { tasks.push((:put_out(beats.size - at), beat, beat)) }
  jobs_of(Item { line_index, kind: :count(beats.size) }, tasks)
}

// Each task comes with its first and last sector.
fn jobs_of(item: Item, tasks: [(Task, Int, Int)]) -> List<Job> {
  tasks.map(((task, release, deadline)) => Job { item, task, window: Window { release, deadline } })
}

test "each job may use every sector that the rules allow it, and no other" (
  draw: Draw,
  head_start: u8,
) {
  attempt = draw.each_attempt()
  (tune, settings) = (attempt.tune(), attempt.settings)
  expect jobs_by_deadline(tune, settings, head_start)
    == jobs_by_the_rules(tune, settings, head_start)
}
