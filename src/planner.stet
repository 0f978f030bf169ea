// Decides which sector carries each command, by earliest deadline.
//
// windows.stet lists a song's jobs, and the sectors that each may use. Jobs are taken in order of
// deadline, and each command goes in the first sector of its window that has room. All commands are
// the same size, so if that misses a deadline, so would any other order.
//
// A song is planned with the least head start that makes it fit, which is usually none. A head
// start shows lines sooner, and can take a sector off their lingering, as windows.stet explains.
must only panic explicitly

part feasibility

import ./channel { Channel, Window }
import ./font
import ./layout { Place }
import ./promises
import ./rehearsal
import ./screen { Area, Command }
import ./song { DotCount, Line, Song }
import ./windows { Job, Settings, belongs_to, exactly, finish, full_head_start, jobs_by_deadline }

// The first job that missed its deadline, and how many commands it needed and found room for.
pub data CannotFit { job: Job, needed: Size, room: Size }

pub fn plan(song: Song, settings: Settings) -> Channel {
  claim if succeeds {
    result.allowance == settings.allowance
      and result.sectors.size == song.sector_count
      and promises.syllables_are_ready(song, result.sectors)
      and promises.dots_are_on_time(song, result.sectors)
      and promises.restarts_are_seamless(song, result.sectors)
  }

  claim if fails { is_impossible(song, settings) }

  plain = draft_with_least_head_start(song, settings)
  jobs = jobs_by_deadline(song, settings, plain.head_start)

  // The sweep is decoration. It's smooth if it gets its room first, but a song that can't afford
  // that gives it only what's left over.
  var channel = Channel(settings.allowance, song.sector_count)
  send_sweeps(edit channel, song)
  send_jobs(edit channel, song, jobs) catch CannotFit(_) {
    channel = plain.channel
    send_sweeps(edit channel, song)
  }

  if not rehearsal.highlights_are_ready(song, channel.sectors) { panic("a syllable isn't ready") }
  if not rehearsal.dots_are_on_time(song, channel.sectors) { panic("a dot isn't on time") }
  if not rehearsal.restarts_match(song, channel.sectors) { panic("a restart changes the picture") }
  channel
}

// Returns none if the song fits. This is much quicker than planning it.
pub fn first_miss(song: Song, settings: Settings) -> CannotFit? {
  claim if result is not none { is_impossible(song, settings) }

  _ = draft(song, settings, full_head_start(song)) catch missed { return missed }
  none
}

// Whether no order would send every job's commands inside its window, however soon lines are shown.
spec fn is_impossible(song: Song, settings: Settings) -> Bool {
  jobs = jobs_by_deadline(song, settings, full_head_start(song))
  no_order_fits(song, jobs, settings.allowance)
}

// A side channel that has every job's commands, and no sweeps.
type Draft { head_start: Size, channel: Channel }

fn draft_with_least_head_start(song: Song, settings: Settings) -> Draft {
  claim if succeeds {
    result.channel.allowance == settings.allowance
      and result.channel.sectors.size == song.sector_count
  }

  claim if fails { is_impossible(song, settings) }

  draft(song, settings, head_start: 0) catch CannotFit(_) {
    var too_little = 0, best = draft(song, settings, full_head_start(song))
    while too_little + 1 < best.head_start {
      middle = (too_little + best.head_start) / 2
      best = draft(song, settings, middle) catch CannotFit(_) {
        too_little = middle
        continue
      }
    }

    best
  }
}

fn draft(song: Song, settings: Settings, head_start: Size) -> Draft {
  claim if succeeds {
    result.head_start == head_start
      and result.channel.allowance == settings.allowance
      and result.channel.sectors.size == song.sector_count
  }

  claim if fails {
    no_order_fits(song, jobs_by_deadline(song, settings, head_start), settings.allowance)
  }

  var channel = Channel(settings.allowance, song.sector_count)
  send_jobs(edit channel, song, jobs_by_deadline(song, settings, head_start))
  Draft { head_start, channel }
}

fn send_jobs(edit channel: Channel, song: Song, jobs: [Job]) {
  proved require channel.sectors.size == song.sector_count
  proved require every job in jobs { belongs_to(job, song) }
  proved require every at, job in jobs {
    every earlier in jobs[..at] { earlier.window.deadline <= job.window.deadline }
  }

  claim if fails and is_unused(old channel) { no_order_fits(song, jobs, channel.allowance) }

  spec was_unused = is_unused(channel)

  for at, job in jobs {
    // No room has been wasted when a job begins, which is what makes its refusal forced.
    invariant if was_unused and at < jobs.size {
      wastes_no_room(channel, song, jobs[..at], jobs[at], 0)
    }

    commands = commands_for(song, job)
    for sent, command in commands {
      invariant if was_unused { wastes_no_room(channel, song, jobs[..at], job, sent) }

      spec earlier = channel.sectors
      chosen = channel.send(command, job.window) else {
        prove if was_unused { no_order_fits(song, jobs, channel.allowance) } by {
          refusal_is_forced(channel, song, jobs, at, sent, job.window.release)
        }

        fail CannotFit { job, needed: commands.size, room: sent }
      }

      prove every from in 0..earlier.size {
        load(channel.sectors, from) == load(earlier, from) + Int(chosen >= from)
      } by {
        load_grows_by_one(earlier, channel.sectors, chosen, from)
      }
    }
  }
}

fn send_sweeps(edit channel: Channel, song: Song) {
  proved require channel.sectors.size == song.sector_count

  for index, line in song.lines { send_sweep(edit channel, line, layout.place(song, index)) }
}

// Sweeps the sung color across each syllable while it's held. Each step colors from the start of
// the line, so it makes up for any that found no room.
fn send_sweep(edit channel: Channel, line: Line, place: Place) {
  proved require line.end() < channel.sectors.size and place.text == line.text

  var swept = place.area.left - 1
  for syllable in line.syllables() {
    area = place.area_of(syllable)
    steps = min(syllable.end, finish(line)) - syllable.start - 1
    for step in 1..=steps {
      right = area.left - 1 + ((area.right - area.left + 1) * step).ceil_div(steps)
      if right <= swept { continue }
      command = Command.color(Area { ..place.area, right }, :sung)
      if channel.send(command, exactly(syllable.start + step)) is not none { swept = right }
    }
  }
}

fn commands_for(song: Song, job: Job) -> List<Command> {
  proved require belongs_to(job, song)

  line = song.lines[job.item.line_index]
  place = layout.place(song, job.item.line_index)
  match (job.task, job.item.kind) {
    (:draw, :words | :caption) => tile_commands(place)
    (:draw, :count(dots)) => dot_commands(place, dots)
    (:show(ink), :words | :caption) => [:color(place.area, ink)]
    (:show(ink), :count(dots)) => [:color(place.area_of_dots(0, dots), ink)]
    (:highlight(at), _) => [:color(place.area_of(line.syllables()[at]), :singing)]
    (:hide, _) => [:color(place.area, :hidden)]
    (:put_out(dot), _) => [:color(place.area_of_dots(dot - 1, dot), :hidden)]
  }
}

// Blank tiles are sent too, so a line never depends on what the memory held before.
fn tile_commands(place: Place) -> List<Command> {
  claim result.size == 4 * place.text.size

  var commands = List<Command>()
  for column in place.area.left..place.area.right + 1 {
    invariant commands.size == 2 * (column - place.area.left)

    for row in place.area.top..place.area.bottom + 1 {
      commands.push(:tile(column, row, place.pixels(column, row)))
    }
  }

  commands
}

fn dot_commands(place: Place, dots: DotCount) -> List<Command> {
  area = place.area_of_dots(0, dots)
  List.filled_by(dots * font.tiles_across, across => {
    Command.tile(area.left + across, area.top, font.dot_tile(across % font.tiles_across))
  })
}
