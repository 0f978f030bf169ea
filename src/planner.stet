// Decides which sector carries each command, by earliest deadline.
//
// A line is drawn while it's hidden, shown, highlighted a syllable at a time, and hidden again.
// A caption is a line with no syllables. A count's dots are drawn and shown in the same way, and
// then put out one at a time.
//
// Each of those jobs has a window of sectors. Jobs are taken in order of deadline, and each command
// goes in the first sector of its window that has room. All commands are the same size, so if that
// misses a deadline, so would any other order.
//
// Nothing else keeps jobs in order. Where one has to follow another, it's listed later, and neither
// end of its window is earlier, so it's placed second and can't find room before the first.
must only panic explicitly

part feasibility

import ./channel { Channel, Window }
import ./font
import ./layout { Place, text_rows }
import ./promises
import ./rehearsal
import ./screen { Area, Command, Ink }
import ./sector { Allowance }
import ./song { Count, DotCount, Item, Line, Song, count_item, line_item }
import ./timeline { SectorCount, sectors_per_second }

// Unless its notice is longer, a line waits hidden until it's this near, in lines and in time. A
// song that can't afford that gets a head start, and shows its lines that many sectors sooner.
const preview_lines = 2
const preview_time = 6 * sectors_per_second

// Dots wait in the same way until their first beat is this near, and get the same head start.
const count_preview_time = 2 * sectors_per_second

// A caption is in view at most this long after its notes start, and at least this long before they
// end.
const caption_delay = 2 * sectors_per_second
pub const caption_time = sectors_per_second

// A line that has lingered is gone within this time, even if nothing needs its row.
const hide_time = sectors_per_second / 2

pub type Linger = Int where 0 <= it <= 10 * sectors_per_second

// `notice` is how many sectors before its first highlight a line has to be in view, and `linger` is
// how many a line of words stays in view once it's finished.
pub data Settings { allowance: Allowance, notice: SectorCount, linger: Linger = 0 }

// `highlight` has its syllable's index in the line. `put_out` names its dot by counting from the
// left, and from 1.
pub type Task = draw | show(Ink) | highlight(Size) | hide | put_out(DotCount)

pub data Job { item: Item, task: Task, window: Window }

spec fn belongs_to(job: Job, song: Song) -> Bool {
  job.item.line_index < song.lines.size
    and job.window.deadline < song.sector_count
    and if job.task is :highlight(at) { at < song.lines[job.item.line_index].syllables().size }
}

// The first job that missed its deadline, and how many commands it needed and found room for.
pub data CannotFit { job: Job, needed: Size, room: Size }

pub fn plan(song: Song, settings: Settings) -> Channel {
  claim if succeeds {
    result.allowance == settings.allowance
      and result.sectors.size == song.sector_count
      and promises.syllables_are_ready(song, result.sectors)
      and promises.dots_are_on_time(song, result.sectors)
      and promises.restarts_are_seamless(song, result.sectors)
  }

  claim if fails { is_impossible(song, settings) }

  plain = draft_with_least_head_start(song, settings)
  jobs = jobs_by_deadline(song, settings, plain.head_start)

  // The sweep is decoration. It's smooth if it gets its room first, but a song that can't afford
  // that gives it only what's left over.
  var channel = Channel(settings.allowance, song.sector_count)
  send_sweeps(edit channel, song)
  send_jobs(edit channel, song, jobs) catch CannotFit(_) {
    channel = plain.channel
    send_sweeps(edit channel, song)
  }

  if not rehearsal.highlights_are_ready(song, channel.sectors) { panic("a syllable isn't ready") }
  if not rehearsal.dots_are_on_time(song, channel.sectors) { panic("a dot isn't on time") }
  if not rehearsal.restarts_match(song, channel.sectors) { panic("a restart changes the picture") }
  channel
}

// Returns none if the song fits. This is much quicker than planning it.
pub fn first_miss(song: Song, settings: Settings) -> CannotFit? {
  claim if result is not none { is_impossible(song, settings) }

  _ = draft(song, settings, head_start: song.sector_count) catch missed { return missed }
  none
}

// Whether no order would send every job's commands inside its window, however soon lines are shown.
spec fn is_impossible(song: Song, settings: Settings) -> Bool {
  jobs = jobs_by_deadline(song, settings, head_start: song.sector_count)
  no_order_fits(song, jobs, settings.allowance)
}

// A side channel that has every job's commands, and no sweeps.
type Draft { head_start: Size, channel: Channel }

fn draft_with_least_head_start(song: Song, settings: Settings) -> Draft {
  claim if succeeds {
    result.channel.allowance == settings.allowance
      and result.channel.sectors.size == song.sector_count
  }

  claim if fails { is_impossible(song, settings) }

  draft(song, settings, head_start: 0) catch CannotFit(_) {
    var too_little = 0, best = draft(song, settings, head_start: song.sector_count)
    while too_little + 1 < best.head_start {
      middle = (too_little + best.head_start) / 2
      best = draft(song, settings, middle) catch CannotFit(_) {
        too_little = middle
        continue
      }
    }

    best
  }
}

fn draft(song: Song, settings: Settings, head_start: Size) -> Draft {
  claim if succeeds {
    result.head_start == head_start
      and result.channel.allowance == settings.allowance
      and result.channel.sectors.size == song.sector_count
  }

  claim if fails {
    no_order_fits(song, jobs_by_deadline(song, settings, head_start), settings.allowance)
  }

  var channel = Channel(settings.allowance, song.sector_count)
  send_jobs(edit channel, song, jobs_by_deadline(song, settings, head_start))
  Draft { head_start, channel }
}

fn send_jobs(edit channel: Channel, song: Song, jobs: [Job]) {
  proved require channel.sectors.size == song.sector_count
  proved require every job in jobs { belongs_to(job, song) }
  proved require every at, job in jobs {
    every earlier in jobs[..at] { earlier.window.deadline <= job.window.deadline }
  }

  claim if fails and is_unused(old channel) { no_order_fits(song, jobs, channel.allowance) }

  spec was_unused = is_unused(channel)

  for at, job in jobs {
    // No room has been wasted when a job begins, which is what makes its refusal forced.
    invariant if was_unused and at < jobs.size {
      wastes_no_room(channel, song, jobs[..at], jobs[at], 0)
    }

    commands = commands_for(song, job)
    for sent, command in commands {
      invariant if was_unused { wastes_no_room(channel, song, jobs[..at], job, sent) }

      spec earlier = channel.sectors
      chosen = channel.send(command, job.window) else {
        prove if was_unused { no_order_fits(song, jobs, channel.allowance) } by {
          refusal_is_forced(channel, song, jobs, at, sent, job.window.release)
        }

        fail CannotFit { job, needed: commands.size, room: sent }
      }

      prove every from in 0..earlier.size {
        load(channel.sectors, from) == load(earlier, from) + Int(chosen >= from)
      } by {
        load_grows_by_one(earlier, channel.sectors, chosen, from)
      }
    }
  }
}

fn send_sweeps(edit channel: Channel, song: Song) {
  proved require channel.sectors.size == song.sector_count

  for index, line in song.lines { send_sweep(edit channel, line, layout.place(song, index)) }
}

// Sweeps the sung color across each syllable while it's held. Each step colors from the start of
// the line, so it makes up for any that found no room.
fn send_sweep(edit channel: Channel, line: Line, place: Place) {
  proved require line.end() < channel.sectors.size and place.text == line.text

  var swept = place.area.left - 1
  for syllable in line.syllables() {
    area = place.area_of(syllable)
    steps = min(syllable.end, finish(line)) - syllable.start - 1
    for step in 1..=steps {
      right = area.left - 1 + ((area.right - area.left + 1) * step).ceil_div(steps)
      if right <= swept { continue }
      command = Command.color(Area { ..place.area, right }, :sung)
      if channel.send(command, exactly(syllable.start + step)) is not none { swept = right }
    }
  }
}

fn exactly(sector: Size) -> Window { Window { release: sector, deadline: sector } }

fn jobs_by_deadline(song: Song, settings: Settings, head_start: Size) -> List<Job> {
  claim every job in result { belongs_to(job, song) }

  var jobs = List<Job>()
  for line_index, line in song.lines {
    row_free = match song.lines.get(line_index - text_rows) {
      some(occupant) => first_hideable(song, occupant, settings.linger, head_start)
      none => 0
    }

    if line.count() is some(count) {
      jobs.extend(count_jobs(song, line_index, count, row_free, settings.notice, head_start))
    }

    item = line_item(line_index, line)
    drawing = draw_window(song, line, row_free, settings.notice)
    showing = show_window(song, line_index, drawing, head_start)
    jobs.push(Job { item, task: :draw, window: drawing })
    jobs.push(Job { item, task: :show(first_ink(line)), window: showing })
    for at, syllable in line.syllables() {
      jobs.push(Job { item, task: :highlight(at), window: exactly(syllable.start) })
    }

    if hide_window(song, line_index, settings, head_start) is some(hiding) {
      jobs.push(Job { item, task: :hide, window: hiding })
    }
  }

  jobs.sort_by_int(job => job.window.deadline)  // Ties have to stay in the order above.
  jobs
}

fn count_jobs(
  song: Song,
  line_index: Size,
  count: Count,
  row_free: Size,
  notice: SectorCount,
  head_start: Size,
) -> List<Job> {
  proved require line_index < song.lines.size and count.last_beat() < song.sector_count
  claim every job in result { belongs_to(job, song) }

  // A player that restarts at the last beat or later never sees a dot.
  release = first_drawable(song, row_free, last_restart: count.last_beat() - 1)
  drawing = Window { release, deadline: count.first_beat() - notice }
  showing = preview_window(drawing, count.first_beat() - count_preview_time, head_start)
  (item, dots) = (count_item(line_index, count), count.beats.size)
  var jobs: List<Job> = [
    Job { item, task: :draw, window: drawing },
    Job { item, task: :show(:waiting), window: showing },
  ]

  for at, beat in count.beats {
    jobs.push(Job { item, task: :put_out(dots - at), window: exactly(beat) })
  }

  jobs
}

fn draw_window(song: Song, line: Line, row_free: Size, notice: SectorCount) -> Window {
  release = first_drawable(song, row_free, last_restart: line.start())
  Window { release, deadline: due(line, notice) }
}

// The first sector in which a line, or its dots, may be drawn. A player that restarts at any mark
// up to sector `last_restart` has to receive all of it.
fn first_drawable(song: Song, row_free: Size, last_restart: Int) -> Size {
  mark = song.marks.get(marks_up_to(song, last_restart) - 1) else return row_free
  max(row_free, mark.entry())
}

// The sector by which a line has to be in view.
fn due(line: Line, notice: SectorCount) -> Int {
  match line.kind {
    :words(_, _) => line.start() - notice
    :caption(start, end) => min(start + caption_delay, end - caption_time)
  }
}

fn first_ink(line: Line) -> Ink {
  match line.kind {
    :words(_, _) => :waiting
    :caption(_, _) => :sung
  }
}

fn show_window(song: Song, index: Size, drawing: Window, head_start: Size) -> Window {
  require index < song.lines.size
  proved require drawing.deadline >= -timeline.max_sectors

  line = song.lines[index]
  if line.kind is :caption(start, _) {
    return Window { ..drawing, release: max(drawing.release, start) }
  }

  var wanted = line.start() - preview_time
  if song.lines.get(index - preview_lines) is some(earlier) {
    wanted = max(wanted, earlier.start())
  }

  preview_window(drawing, wanted, head_start)
}

// When something that's drawn in this window may be shown, if it's to be hidden until `wanted`.
fn preview_window(drawing: Window, wanted: Int, head_start: Size) -> Window {
  proved require -timeline.max_sectors <= min(wanted, drawing.deadline) <= timeline.max_sectors

  Window { ..drawing, release: max(drawing.release, min(wanted, drawing.deadline) - head_start) }
}

// Returns none if the disc ends while the line lingers.
fn hide_window(song: Song, index: Size, settings: Settings, head_start: Size) -> Window? {
  require index < song.lines.size

  line = song.lines[index]
  release = first_hideable(song, line, settings.linger, head_start)
  if release >= song.sector_count { return none }

  var deadline = min(release + hide_time, song.sector_count - 1)
  if song.lines.get(index + text_rows) is some(successor) {
    // If the row's next line is due before this one has lingered, it's that line that cannot fit.
    deadline = min(deadline, max(due(successor, settings.notice), release))
  }

  if next_mark(song, line) is some(restart) { deadline = min(deadline, restart) }
  Window { release, deadline }
}

// The first sector in which a line may be hidden, and its row drawn in again.
fn first_hideable(song: Song, line: Line, linger: Linger, head_start: Size) -> Size {
  proved require song.lines.has(line)

  // Lingering never cuts a line short, keeps it longer than was asked, or keeps it past a mark.
  claim finish(line) <= result <= finish(line) + linger
  claim every mark in song.marks { mark.start <= line.start() or result <= mark.start }

  // Only a mark can keep words from lingering in full.
  claim if line.kind is :words(_, _) and result < finish(line) + linger {
    any mark in song.marks { line.start() < mark.start <= finish(line) + linger }
  }

  if line.kind is :caption(_, _) { return finish(line) }

  lingered = finish(line) + linger
  restart = next_mark(song, line) else return lingered

  // The mark's own sector may have room only for the next line's first highlight. So with a head
  // start, the line may go in the sector before, as one that ends at the mark does.
  latest = if head_start == 0 { restart } else { max(restart - 1, finish(line)) }
  min(lingered, latest)
}

// The sector of the first mark after a line. The line has to be gone by then, lingering or not,
// because a player that restarts there may never have received it.
fn next_mark(song: Song, line: Line) -> Size? {
  song.marks.get(marks_up_to(song, line.start()))?.start
}

fn marks_up_to(song: Song, sector: Int) -> Size {
  song.marks.partition_point(mark => mark.start <= sector)
}

// The first sector in which a line that doesn't linger may be hidden. That's its own last one, if
// no highlight starts there, because the sector after may have room only for the next line's first
// highlight.
fn finish(line: Line) -> Size {
  last = line.syllables().last() else return max(line.end() - 1, line.start())
  max(last.end - 1, last.start + 1)
}

fn commands_for(song: Song, job: Job) -> List<Command> {
  proved require belongs_to(job, song)

  line = song.lines[job.item.line_index]
  place = layout.place(song, job.item.line_index)
  match (job.task, job.item.kind) {
    (:draw, :words | :caption) => tile_commands(place)
    (:draw, :count(dots)) => dot_commands(place, dots)
    (:show(ink), :words | :caption) => [:color(place.area, ink)]
    (:show(ink), :count(dots)) => [:color(place.area_of_dots(0, dots), ink)]
    (:highlight(at), _) => [:color(place.area_of(line.syllables()[at]), :singing)]
    (:hide, _) => [:color(place.area, :hidden)]
    (:put_out(dot), _) => [:color(place.area_of_dots(dot - 1, dot), :hidden)]
  }
}

// Blank tiles are sent too, so a line never depends on what the memory held before.
fn tile_commands(place: Place) -> List<Command> {
  claim result.size == 4 * place.text.size

  var commands = List<Command>()
  for column in place.area.left..place.area.right + 1 {
    invariant commands.size == 2 * (column - place.area.left)

    for row in place.area.top..place.area.bottom + 1 {
      commands.push(:tile(column, row, place.pixels(column, row)))
    }
  }

  commands
}

fn dot_commands(place: Place, dots: DotCount) -> List<Command> {
  area = place.area_of_dots(0, dots)
  List.filled_by(dots * font.tiles_across, across => {
    Command.tile(area.left + across, area.top, font.dot_tile(across % font.tiles_across))
  })
}
