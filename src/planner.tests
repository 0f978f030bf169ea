import ./helpers { Reading, made_up_song, read_screen }
import ./screen { Screen }

type Notice = Int where 1 <= it <= 40

// What a viewer reads after each sector from `start` on. The four seconds before that aren't shown.
fn watch(channel: Channel, start: Size = 0) -> List<List<Reading>> {
  var memory = Screen()
  for commands in channel.sectors[max(start - 200, 0)..start] {
    for command in commands { memory.apply(command) }
  }

  var view = read_screen(memory), views = List<List<Reading>>()
  for commands in channel.sectors[start..] {
    for command in commands { memory.apply(command) }
    if not commands.is_empty() { view = read_screen(memory) }
    views.push(view)
  }

  views
}

test "a singer sees whole lines in time, and each syllable lights up on its note" (
  seed: u64,
  allowance: Allowance,
  notice: Notice,
) {
  tune = song.parse(made_up_song(seed))
  views = watch(plan(tune, Settings { allowance, notice }) catch _ { return })
  for index, line in tune.lines {
    last = line.last_syllable()
    for now in line.start() - notice..max(last.end - 1, last.start + 1) {
      reading = views[now][index % 4]
      expect reading.text == line.text
      for syllable in line.syllables {
        inks = reading.inks[2 * syllable.first..2 * syllable.after]
        expect inks.all(ink => (ink == :waiting) == (now < syllable.start))
        if now == syllable.start { expect inks.all(ink => ink == :singing) }
      }
    }
  }

  // Nothing else is ever in view.
  for now, view in views {
    for reading in view {
      expect reading.text == "" or tune.lines.any(line => {
        line.text == reading.text and line.start() - 300 <= now < line.last_syllable().end + 25
      })
    }
  }
}

// By Hall's theorem, jobs fit in some order unless a stretch of sectors wholly contains the windows
// of more commands than it has room for.
fn fit_in_some_order(tune: Song, jobs: [Job], allowance: Int) -> Bool {
  jobs.all(first => jobs.all(last => {
    (from, to) = (first.window.release, last.window.deadline)
    demand = jobs.sum(job => {
      if job.window.release < from or job.window.deadline > to { return 0 }
      if job.task is :draw { 4 * tune.lines[job.line_index].text.size } else { 1 }
    })

    demand <= max(to - from + 1, 0) * allowance
  }))
}

test "a song is refused only if no order fits, and at the first job that's too much" (
  seed: u64,
  allowance: Allowance,
  notice: Notice,
) {
  tune = song.parse(made_up_song(seed))
  jobs = jobs_by_deadline(tune, notice)
  _ = plan(tune, Settings { allowance, notice }) catch missed {
    at = jobs.find(missed.job) else panic("the job isn't one of the song's")
    expect fit_in_some_order(tune, jobs[..at], allowance)
    expect not fit_in_some_order(tune, jobs[..at + 1], allowance)
    return
  }

  expect fit_in_some_order(tune, jobs, allowance)
}

// Plans a song that has a beat for each sector, and returns the line that cannot fit.
fn misfit(source: Str, allowance: Allowance, notice: SectorCount = 1) -> Text? {
  tune = song.parse("tempo 3000\n{source}")
  _ = plan(tune, Settings { allowance, notice }) catch e {
    return tune.lines[e.job.line_index].text
  }

  none
}

test "two letters need eight tiles and a command to show them, and no more" {
  expect misfit("notes r:9 C4\nwords la", 1) is none
  expect misfit("notes r:8 C4\nwords la", 1) == "la"
  expect misfit("notes r:9 C4\nwords la", 1, notice: 2) == "la"
  expect misfit("notes r:3 C4\nwords la", 3) is none
  expect misfit("notes C4\nwords la", 8) == "la"
}

test "four quick lines are prepared ahead, but a fifth has no row" {
  four = "notes r:99\n" + ["a", "b", "c", "d"].map(word => "notes C4\nwords {word}\n").join("")
  expect misfit(four, 1, notice: 10) is none
  expect misfit(four + "notes C4\nwords e", 8, notice: 10) == "e"
}

test "a line that's drawn early stays hidden until it's near" {
  tune = song.parse("tempo 60\nnotes r:10 C4\nwords la")
  channel = plan(tune, Settings { allowance: 8, notice: 25 })
  expect channel.sectors[0].size == 8
  expect watch(channel).find_where(view => view[0].text == "la") == 200
}

test "from any mark to the end, a viewer reads what they would have read anyway" (
  seed: u64,
  allowance: Allowance,
  notice: Notice,
) {
  tune = song.parse(made_up_song(seed))
  channel = plan(tune, Settings { allowance, notice }) catch _ { return }
  straight = watch(channel)
  for mark in tune.marks { expect watch(channel, mark.start) == straight[mark.start..] }
}

test "the widest line can follow a mark with no pause, at the smallest allowance" {
  source = "notes r:300 C4:300\nwords la\nmark chorus\nnotes C4\nwords {"o".repeat(40)}"
  expect misfit(source, 1, notice: 25) is none
}

test "a line after a mark can't be drawn before the run-in" {
  expect misfit("notes r:999\nnotes C4\nwords la", 1, notice: 193) is none
  expect misfit("notes r:999\nmark a\nnotes C4\nwords la", 1, notice: 192) is none
  expect misfit("notes r:999\nmark a\nnotes C4\nwords la", 1, notice: 193) == "la"
}

test "the made-up songs include plenty that fit, and plenty that don't" {
  var fitted = 0
  for seed in 0..100 {
    tune = song.parse(made_up_song(u64(seed)))
    _ = plan(tune, Settings { allowance: 1 + seed % 8, notice: 25 }) catch _ { continue }
    fitted += 1
  }

  expect 30 <= fitted <= 80
}

test "the sung color sweeps across a held syllable" {
  tune = song.parse("tempo 3000\nnotes r:20 C4:9 C4:9\nwords la-a")
  views = watch(plan(tune, Settings { allowance: 1, notice: 1 }))
  swept = views[20..31].map(view => view[0].inks.count(ink => ink == :sung))
  expect swept == [0, 1, 1, 2, 2, 3, 3, 4, 4, 4, 5]
}

test "the sweep gives way to drawing only if it has to, and then catches up" {
  (length, expected) = each((10, [0, 1, 1, 2, 2, 3, 3, 4]), (9, [0, 0, 0, 0, 0, 0, 4, 4]))
  tune = song.parse("tempo 3000\nnotes r:9 C4:{length}\nwords la\nnotes C4\nwords o")
  views = watch(plan(tune, Settings { allowance: 1, notice: 1 }))
  swept = views[9..17].map(view => view[0].inks.count(ink => ink == :sung))
  expect swept == expected
}
