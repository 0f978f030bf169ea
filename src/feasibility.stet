// Why no other order could fit a song that the planner refuses. Only proofs use this.
//
// A command never passes over a sector that has room. So when one is refused, it's at the end of a
// run of full sectors whose commands couldn't have gone before that run, and can't go after it.
part of planner

// A schedule lists, for each sector, the position in `jobs` of each command's job.
spec fn meets_deadlines(song: Song, jobs: [Job], allowance: Int, schedule: [List<Size>]) -> Bool {
  (every slots in schedule { slots.size <= allowance }) and every at, job in jobs {
    slots_in(schedule, job.window.release, job.window.deadline).count(owner => owner == at)
      >= command_count(song, job)
  }
}

spec fn no_order_fits(song: Song, jobs: [Job], allowance: Int) -> Bool {
  every schedule: List<List<Size>> { not meets_deadlines(song, jobs, allowance, schedule) }
}

// `no_order_fits` isn't true of everything: a lone job fits a sector that has just enough room.
pub proof fn a_lone_job_fits(song: Song, job: Job, slots: List<Size>) {
  require job.window == exactly(0), slots.size == command_count(song, job)
  require every owner in slots { owner == 0 }
  claim meets_deadlines(song, [job], slots.size, [slots])
}

// A letter takes four tiles and a dot takes two, and any other job is one command.
spec fn command_count(song: Song, job: Job) -> Int {
  if job.task is :draw and job.item.kind is :count(dots) {
    2 * dots
  } else if job.task is :draw and song.lines.get(job.item.line_index) is some(line) {
    4 * line.text.size
  } else {
    1
  }
}

spec fn slots_in(schedule: [List<Size>], from: Int, to: Int) -> [Size] {
  decreases max(to - from + 1, 0)

  if to < from { return [] }
  earlier = slots_in(schedule, from, to - 1)
  if 0 <= to < schedule.size { earlier + schedule[to] } else { earlier }
}

// How many of the jobs' commands can't be sent before sector `from`.
spec fn demand(song: Song, jobs: [Job], from: Int) -> Int {
  claim result >= 0

  last = jobs.last() else return 0
  demand(song, jobs[..jobs.size - 1], from) + share(last, command_count(song, last), from)
}

spec fn share(job: Job, count: Int, from: Int) -> Int {
  if job.window.release >= from { count } else { 0 }
}

// How many commands have been sent in sector `from` or later.
spec fn load(sectors: [List<Command>], from: Int) -> Int {
  decreases max(sectors.size - from, 0)
  claim result >= 0

  if 0 <= from < sectors.size { sectors[from].size + load(sectors, from + 1) } else { 0 }
}

spec fn follows_room(channel: Channel, from: Int) -> Bool {
  from == 0
    or (0 < from <= channel.sectors.size and channel.sectors[from - 1].size < channel.allowance)
}

spec fn is_unused(channel: Channel) -> Bool {
  every commands in channel.sectors { commands.is_empty() }
}

// After these jobs, and `sent` commands of the next, whatever follows a sector with room had to.
spec fn wastes_no_room(channel: Channel, song: Song, done: [Job], next: Job, sent: Int) -> Bool {
  every from in 0..channel.sectors.size {
    if follows_room(channel, from) {
      load(channel.sectors, from) <= demand(song, done, from) + share(next, sent, from)
    }
  }
}

proof fn load_grows_by_one(was: [List<Command>], now: [List<Command>], chosen: Size, from: Int) {
  require was.size == now.size, chosen < was.size, from >= 0
  require every at in 0..was.size { now[at].size == was[at].size + Int(at == chosen) }
  decreases max(was.size - from, 0)
  claim load(now, from) == load(was, from) + Int(chosen >= from)

  if from < was.size { load_grows_by_one(was, now, chosen, from + 1) }
}

// Walks back from `from` to the start of the run of full sectors that ends at the job's deadline.
proof fn refusal_is_forced(
  channel: Channel,
  song: Song,
  jobs: [Job],
  at: Size,
  sent: Size,
  from: Size,
) {
  require at < jobs.size, sent < command_count(song, jobs[at]), from <= jobs[at].window.release
  require jobs[at].window.deadline < channel.sectors.size
  require every job in jobs[..at] { job.window.deadline <= jobs[at].window.deadline }
  require wastes_no_room(channel, song, jobs[..at], jobs[at], sent)
  require every full in from..jobs[at].window.deadline + 1 {
    channel.sectors[full].size == channel.allowance
  }

  claim no_order_fits(song, jobs, channel.allowance)

  spec to = jobs[at].window.deadline
  if from <= to and not follows_room(channel, from) {
    refusal_is_forced(channel, song, jobs, at, sent, from - 1)
  } else {
    full_run_load(channel, from, to)

    // More commands have to go in the run than it has room for.
    prove demand(song, jobs[..at + 1], from) > max(to - from + 1, 0) * channel.allowance
    prove every schedule: List<List<Size>> {
      not meets_deadlines(song, jobs, channel.allowance, schedule)
    } by {
      if meets_deadlines(song, jobs, channel.allowance, schedule) {
        demand_needs_slots(song, jobs, channel.allowance, schedule, at + 1, from, to)
        slots_are_limited(schedule, channel.allowance, from, to)
      }
    }
  }
}

proof fn full_run_load(channel: Channel, from: Size, to: Int) {
  require to < channel.sectors.size
  require every full in from..to + 1 { channel.sectors[full].size == channel.allowance }
  decreases max(to - from + 1, 0)
  claim load(channel.sectors, from) >= max(to - from + 1, 0) * channel.allowance

  if from <= to { full_run_load(channel, from + 1, to) }
}

proof fn demand_needs_slots(
  song: Song,
  jobs: [Job],
  allowance: Int,
  schedule: [List<Size>],
  count: Int,
  from: Int,
  to: Int,
) {
  require 0 <= count <= jobs.size, meets_deadlines(song, jobs, allowance, schedule)
  require every job in jobs[..count] { job.window.deadline <= to }
  claim demand(song, jobs[..count], from)
    <= slots_in(schedule, from, to).count(owner => owner < count)

  if count > 0 {
    spec window = jobs[count - 1].window
    demand_needs_slots(song, jobs, allowance, schedule, count - 1, from, to)
    if window.release >= from {
      wider_has_more(schedule, count - 1, window.release, window.deadline, from, to)
    }
  }
}

proof fn wider_has_more(
  schedule: [List<Size>],
  at: Int,
  release: Int,
  deadline: Int,
  from: Int,
  to: Int,
) {
  require from <= release, deadline <= to
  decreases max(to - from + 1, 0)
  claim slots_in(schedule, release, deadline).count(owner => owner == at)
    <= slots_in(schedule, from, to).count(owner => owner == at)

  if from <= to {
    wider_has_more(schedule, at, release, min(deadline, to - 1), from, to - 1)
  }
}

proof fn slots_are_limited(schedule: [List<Size>], allowance: Size, from: Int, to: Int) {
  require every slots in schedule { slots.size <= allowance }
  decreases max(to - from + 1, 0)
  claim slots_in(schedule, from, to).size <= max(to - from + 1, 0) * allowance

  if from <= to { slots_are_limited(schedule, allowance, from, to - 1) }
}
