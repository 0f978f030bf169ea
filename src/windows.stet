// Works out a song's jobs, and the window of sectors that each may use. planner.stet then fits
// their commands into the side channel.
//
// A line is drawn while it's hidden, shown, and highlighted a syllable at a time. It then lingers,
// though never past a mark, and is hidden again, which frees its row. A caption is a line that has
// no syllables and doesn't linger. A count's dots are drawn and shown in the same way, and then put
// out one at a time.
//
// The *head start* widens windows for a song that wouldn't otherwise fit, in two ways. Words and
// dots may be shown that many sectors before they're near. And with any head start at all, a line
// that lingers as far as a mark may be hidden one sector before it.
//
// Only their windows and their order in the list keep jobs in order. Where one has to follow
// another, it's listed later, and neither end of its window is earlier, so the planner places it
// second and can't find it room before the first.
must only panic explicitly

import ./channel { Window }
import ./item { Item, count_item, line_item }
import ./layout { text_rows }
import ./screen { Ink }
import ./sector { Allowance }
import ./song { Count, DotCount, Line, Song }
import ./timeline { SectorCount, sectors_per_second }

// Unless its notice is longer, a line waits hidden until it's this near, in lines and in time.
const preview_lines = 2
const preview_time = 6 * sectors_per_second

// Dots wait in the same way until their first beat is this near.
const count_preview_time = 2 * sectors_per_second

// A caption is in view at most this long after its notes start, and at least this long before they
// end.
const caption_delay = 2 * sectors_per_second
pub const caption_time = sectors_per_second

// A line that has lingered is gone within this time, even if nothing needs its row.
const hide_time = sectors_per_second / 2

// How long words may linger, as `--linger` gives it and in sectors.
const max_linger = 10s
pub type LingerTime = Duration where 0s <= it <= max_linger, "has to be from 0s to 10s"
pub type Linger = Int where 0 <= it <= max_linger / timeline.sector_time

// `notice` is how many sectors before its first highlight a line has to be in view, and `linger` is
// how many a line of words stays in view once it's finished.
pub data Settings { allowance: Allowance, notice: SectorCount, linger: Linger = 0 }

// `highlight` has its syllable's index in the line. `put_out` names its dot by counting from the
// left, and from 1.
pub type Task = draw | show(Ink) | highlight(Size) | hide | put_out(DotCount)

pub data Job { item: Item, task: Task, window: Window }

pub spec fn belongs_to(job: Job, song: Song) -> Bool {
  job.item.line_index < song.lines.size
    and job.window.deadline < song.sector_count
    and if job.task is :highlight(at) { at < song.lines[job.item.line_index].syllables().size }
}

// A head start that lets words and dots be shown as soon as they're drawn. No larger one would
// help.
pub fn full_head_start(song: Song) -> Size { song.sector_count }

pub fn exactly(sector: Size) -> Window { Window { release: sector, deadline: sector } }

pub fn jobs_by_deadline(song: Song, settings: Settings, head_start: Size) -> List<Job> {
  claim every job in result { belongs_to(job, song) }

  var jobs = List<Job>()
  for line_index, line in song.lines {
    row_free = match song.lines.get(line_index - text_rows) {
      some(occupant) => first_hideable(song, occupant, settings.linger, head_start)
      none => 0
    }

    if line.count() is some(count) {
      jobs.extend(count_jobs(song, line_index, count, row_free, settings.notice, head_start))
    }

    item = line_item(line_index, line)
    drawing = draw_window(song, line, row_free, settings.notice)
    showing = show_window(song, line_index, drawing, head_start)
    jobs.push(Job { item, task: :draw, window: drawing })
    jobs.push(Job { item, task: :show(first_ink(line)), window: showing })
    for at, syllable in line.syllables() {
      jobs.push(Job { item, task: :highlight(at), window: exactly(syllable.start) })
    }

    if hide_window(song, line_index, settings, head_start) is some(hiding) {
      jobs.push(Job { item, task: :hide, window: hiding })
    }
  }

  jobs.sort_by_int(job => job.window.deadline)  // Ties have to stay in the order above.
  jobs
}

fn count_jobs(
  song: Song,
  line_index: Size,
  count: Count,
  row_free: Size,
  notice: SectorCount,
  head_start: Size,
) -> List<Job> {
  proved require line_index < song.lines.size and count.last_beat() < song.sector_count
  claim every job in result { belongs_to(job, song) }

  // A player that restarts at the last beat or later never sees a dot.
  release = first_drawable(song, row_free, last_restart: count.last_beat() - 1)
  drawing = Window { release, deadline: count.first_beat() - notice }
  showing = preview_window(drawing, count.first_beat() - count_preview_time, head_start)
  (item, dots) = (count_item(line_index, count), count.beats.size)
  var jobs: List<Job> = [
    Job { item, task: :draw, window: drawing },
    Job { item, task: :show(:waiting), window: showing },
  ]

  for at, beat in count.beats {
    jobs.push(Job { item, task: :put_out(dots - at), window: exactly(beat) })
  }

  jobs
}

fn draw_window(song: Song, line: Line, row_free: Size, notice: SectorCount) -> Window {
  release = first_drawable(song, row_free, last_restart: line.start())
  Window { release, deadline: due(line, notice) }
}

// The first sector in which a line, or its dots, may be drawn. A player that restarts at any mark
// up to sector `last_restart` has to receive all of it.
fn first_drawable(song: Song, row_free: Size, last_restart: Int) -> Size {
  mark = song.marks.get(marks_up_to(song, last_restart) - 1) else return row_free
  max(row_free, mark.entry())
}

// The sector by which a line has to be in view.
fn due(line: Line, notice: SectorCount) -> Int {
  match line.kind {
    :words(_, _) => line.start() - notice
    :caption(start, end) => min(start + caption_delay, end - caption_time)
  }
}

fn first_ink(line: Line) -> Ink {
  match line.kind {
    :words(_, _) => :waiting
    :caption(_, _) => :sung
  }
}

fn show_window(song: Song, index: Size, drawing: Window, head_start: Size) -> Window {
  require index < song.lines.size
  proved require drawing.deadline >= -timeline.max_sectors

  line = song.lines[index]
  if line.kind is :caption(start, _) {
    return Window { ..drawing, release: max(drawing.release, start) }
  }

  var wanted = line.start() - preview_time
  if song.lines.get(index - preview_lines) is some(earlier) {
    wanted = max(wanted, earlier.start())
  }

  preview_window(drawing, wanted, head_start)
}

// When something that's drawn in this window may be shown, if it's to be hidden until `wanted`.
fn preview_window(drawing: Window, wanted: Int, head_start: Size) -> Window {
  proved require -timeline.max_sectors <= min(wanted, drawing.deadline) <= timeline.max_sectors

  Window { ..drawing, release: max(drawing.release, min(wanted, drawing.deadline) - head_start) }
}

// Returns none if the disc ends while the line lingers.
fn hide_window(song: Song, index: Size, settings: Settings, head_start: Size) -> Window? {
  require index < song.lines.size

  line = song.lines[index]
  release = first_hideable(song, line, settings.linger, head_start)
  if release >= song.sector_count { return none }

  var deadline = min(release + hide_time, song.sector_count - 1)
  if song.lines.get(index + text_rows) is some(successor) {
    // If the row's next line is due before this one has lingered, it's that line that cannot fit.
    deadline = min(deadline, max(due(successor, settings.notice), release))
  }

  if next_mark(song, line) is some(restart) { deadline = min(deadline, restart) }
  Window { release, deadline }
}

// The first sector in which a line may be hidden, and its row drawn in again.
fn first_hideable(song: Song, line: Line, linger: Linger, head_start: Size) -> Size {
  proved require song.lines.has(line)

  // Lingering never cuts a line short, keeps it longer than was asked, or keeps it past a mark.
  claim finish(line) <= result <= finish(line) + linger
  claim every mark in song.marks { mark.start <= line.start() or result <= mark.start }

  // Only a mark can keep words from lingering in full.
  claim if line.kind is :words(_, _) and result < finish(line) + linger {
    any mark in song.marks { line.start() < mark.start <= finish(line) + linger }
  }

  if line.kind is :caption(_, _) { return finish(line) }

  lingered = finish(line) + linger
  restart = next_mark(song, line) else return lingered

  // The mark's own sector may have room only for the next line's first highlight. So with a head
  // start, the line may go in the sector before, as one that ends at the mark does.
  latest = if head_start == 0 { restart } else { max(restart - 1, finish(line)) }
  min(lingered, latest)
}

// The sector of the first mark after a line. The line has to be gone by then, lingering or not,
// because a player that restarts there may never have received it.
fn next_mark(song: Song, line: Line) -> Size? {
  song.marks.get(marks_up_to(song, line.start()))?.start
}

fn marks_up_to(song: Song, sector: Int) -> Size {
  song.marks.partition_point(mark => mark.start <= sector)
}

// The first sector in which a line that doesn't linger may be hidden. That's its own last one, if
// no highlight starts there, because the sector after may have room only for the next line's first
// highlight.
pub fn finish(line: Line) -> Size {
  last = line.syllables().last() else return max(line.end() - 1, line.start())
  max(last.end - 1, last.start + 1)
}
