import ./helpers { Attempt, Draw, Reading, each_source, made_up_song, one_note_lines, read_screen }
import ./parser
import ./screen { Screen }
import ./sector { Allowance }
import ./timeline { SectorCount }
import ./windows {
  Linger, due_by_the_rules, finish_by_the_rules, jobs_by_the_rules, lingered_by_the_rules,
}

// What a viewer reads after each sector from `start` on. The four seconds before that aren't shown.
fn watch(channel: Channel, start: Size = 0) -> List<List<Reading>> {
  var memory = Screen()
  for commands in channel.sectors[max(start - 200, 0)..start] {
    for command in commands { memory.apply(command) }
  }

  var view = List<Reading>(), views = List<List<Reading>>()
  for commands in channel.sectors[start..] {
    for command in commands { memory.apply(command) }
    if views.is_empty() or not commands.is_empty() { view = read_screen(memory) }
    views.push(view)
  }

  views
}

test "a singer sees whole lines in time, and each syllable lights up on its note" (draw: Draw) {
  attempt = draw.each_attempt()
  (tune, settings) = (attempt.tune(), attempt.settings)
  views = watch(plan(tune, settings) catch _ { return })
  head_start = least_head_start(tune, settings)
  for index, line in tune.lines {
    finished = finish_by_the_rules(line)
    lingered = lingered_by_the_rules(tune, line, settings.linger, head_start)
    for now in due_by_the_rules(line, settings.notice)..min(lingered, views.size) {
      reading = views[now][index % 4]
      expect reading.text == line.text
      if now >= finished { expect reading.inks == views[finished - 1][index % 4].inks }
      if line.kind is :caption(_, _) { expect reading.inks.all(ink => ink == :sung) }
      for syllable in line.syllables() {
        inks = reading.inks[2 * syllable.first..2 * syllable.after]
        expect inks.all(ink => (ink == :waiting) == (now < syllable.start))
        if now == syllable.start { expect inks.all(ink => ink == :singing) }
      }
    }
  }

  // Nothing else is ever in view.
  for row in 0..4 {
    var allowed = List.filled(views.size, List<Text>())
    for index in row..tune.lines.size by 4 {
      (from, until) = longest_stay(tune, index, settings, head_start)
      for now in max(from, 0)..min(until, views.size) { allowed[now].push(tune.lines[index].text) }
    }

    for now, view in views {
      expect view[row].text == "" or allowed[now].has(view[row].text)
    }
  }
}

test "a singer sees all of a count's dots in time, one fewer on each beat, and no others" (
  draw: Draw,
) {
  attempt = draw.each_attempt()
  (tune, settings) = (attempt.tune(), attempt.settings)
  views = watch(plan(tune, settings) catch _ { return })
  head_start = least_head_start(tune, settings)
  for row in 0..4 {
    var expected = List.filled(views.size, List<Int>())
    for index in row..tune.lines.size by 4 {
      line = tune.lines[index]
      beats = line.count()?.beats else continue
      due = beats[0] - settings.notice
      soonest = max(min(beats[0] - 100, due) - head_start, 0)
      free = tune.lines.get(index - 4)
          .map(earlier => lingered_by_the_rules(tune, earlier, settings.linger, head_start))
        else 0
      var shown = max(soonest, free)
      while shown < due and views[shown][row].dots.is_empty() { shown += 1 }
      for now in shown..line.start() {
        lit = beats.count(beat => now < beat)
        expected[now] = List.filled_by(lit, at => 42 - line.text.size + 2 * at)
      }
    }

    expect views.map(view => view[row].dots) == expected
  }
}

// The first sector in which a line may be in view, and the one by which it has to be gone.
fn longest_stay(tune: Song, index: Size, settings: Settings, head_start: Int) -> (Int, Int) {
  line = tune.lines[index]
  near = max(line.start() - 300, tune.lines.get(index - 2)?.start() else 0)
  soonest = min(near, line.start() - settings.notice) - head_start
  gone = lingered_by_the_rules(tune, line, settings.linger, head_start) + 25
  next_mark = tune.marks.first_where(mark => mark.start > line.start())
  (
    if line.kind is :caption(start, _) { start } else { soonest },
    min(gone, next_mark?.start else gone),
  )
}

// By Hall's theorem, jobs fit in some order unless a stretch of sectors wholly contains the windows
// of more commands than it has room for.
fn fit_in_some_order(tune: Song, jobs: [Job], allowance: Int) -> Bool {
  jobs.all(first => jobs.all(last => {
    (from, to) = (first.window.release, last.window.deadline)
    demand = jobs.sum(job => {
      if job.window.release < from or job.window.deadline > to { return 0 }
      if job.task is not :draw { return 1 }
      if job.item.kind is :count(dots) { return 2 * dots }
      4 * tune.lines[job.item.line_index].text.size
    })

    demand <= max(to - from + 1, 0) * allowance
  }))
}

fn least_head_start(tune: Song, settings: Settings) -> Int {
  for head_start in 0..=tune.sector_count {
    jobs = jobs_by_the_rules(tune, settings, head_start)
    if fit_in_some_order(tune, jobs, settings.allowance) { return head_start }
  }

  panic("the song doesn't fit")
}

test "a song is refused only if no order fits, and at the first job that's too much" (draw: Draw) {
  attempt = draw.each_attempt()
  (tune, settings) = (attempt.tune(), attempt.settings)
  jobs = jobs_by_the_rules(tune, settings, head_start: tune.sector_count)
  _ = plan(tune, settings) catch missed {
    at = jobs.find(missed.job) else panic("the job isn't one of the song's")
    expect fit_in_some_order(tune, jobs[..at], settings.allowance)
    expect not fit_in_some_order(tune, jobs[..at + 1], settings.allowance)
    return
  }

  expect fit_in_some_order(tune, jobs, settings.allowance)
}

// This knows nothing of windows. It tries the notices that make a line due as another lights up.
test "asking for less notice never gets a song refused" (seed: u64) {
  source = each_source(seed)
  tune = parser.parse(source)
  for index, line in tune.lines {
    for earlier in tune.lines[..index].last_items(3) {
      notice = line.start() - earlier.start()
      if Attempt(source, Settings { allowance: 1, notice: notice + 1 }).packs() {
        expect Attempt(source, Settings { allowance: 1, notice }).packs()
      }
    }
  }
}

test "any Song is planned or refused, and never makes the planner panic" (
  tune: Song,
  settings: Settings,
) {
  channel = plan(tune, settings) catch missed {
    expect missed.job.item.line_index < tune.lines.size and missed.room < missed.needed
    return
  }

  expect channel.sectors.size == tune.sector_count
}

// For a song that has a beat for each sector, the text of the first line to miss a deadline, its
// own or its count's. A refusal may name another line, as misfit.stet explains.
fn late_line(
  source: Str,
  allowance: Allowance,
  notice: SectorCount = 1,
  linger: Linger = 0,
) -> Text? {
  attempt = Attempt("tempo 3000\n{source}", Settings { allowance, notice, linger })
  missed = try attempt.miss()
  attempt.tune().lines[missed.job.item.line_index].text
}

test "two letters need eight tiles and a command to show them, and no more" {
  expect late_line("notes r:9 C4\nwords la", 1) is none
  expect late_line("notes r:8 C4\nwords la", 1) == "la"
  expect late_line("notes r:9 C4\nwords la", 1, notice: 2) == "la"
  expect late_line("notes r:3 C4\nwords la", 3) is none
  expect late_line("notes C4\nwords la", 8) == "la"
}

test "four quick lines are prepared ahead, but a fifth has no row" {
  four = "notes r:99\n" + one_note_lines("a b c d")
  expect late_line(four, 1, notice: 10) is none
  expect late_line(four + "notes C4\nwords e", 8, notice: 10) == "e"
}

test "a fifth line is drawn from the very sector in which the first is finished" {
  // The first is finished in sector 108, which holds its hiding, four tiles and a showing.
  five = "notes r:99\n" + one_note_lines("a b c d e", beats: 10)
  expect late_line(five, 6, notice: 31) is none
  expect late_line(five, 5, notice: 31) == "e"
  expect late_line(five, 8, notice: 32) == "e"
}

test "a line stays hidden until it's two lines away, unless its notice is longer" {
  (notice, expected) = each((25, [0, 1, 150, 200]), (101, [0, 1, 149, 199]))
  lines = one_note_lines("a b c d")
  views =
    watch(plan(parser.parse("tempo 60\nnotes r:3\n{lines}"), Settings { allowance: 8, notice }))
  for row, shown in expected {
    expect views.find_where(view => view[row].text != "") == shown
  }
}

test "a line is shown a sector early, if a highlight fills the sector in which it's due" {
  // With a notice of 20, "c" is due in sector 99, where "a" lights up.
  (notice, shown) = each((19, 100), (20, 98), (21, 98))
  lines = one_note_lines("a b c", beats: 10)
  tune = parser.parse("tempo 3000\nnotes r:99\n{lines}")
  views = watch(plan(tune, Settings { allowance: 1, notice }))
  expect views.find_where(view => view[2].text == "c") == shown
}

test "lines are shown no sooner than it takes to fit the song" {
  // "c" is due as the last of five highlights in a row lights up.
  lines = "notes C4:10 C4 C4 C4 C4 C4\nwords a-a-a-a-a-a\nnotes C4:350\nwords b\nnotes C4\nwords c"
  tune = parser.parse("tempo 3000\nnotes r:500\n{lines}")
  views = watch(plan(tune, Settings { allowance: 1, notice: 351 }))
  for row, shown in [144, 159, 509] {
    expect views.find_where(view => view[row].text != "") == shown
  }
}

test "a line that's drawn early stays hidden until it's near" {
  tune = parser.parse("tempo 60\nnotes r:10 C4\nwords la")
  channel = plan(tune, Settings { allowance: 8, notice: 25 })
  expect channel.sectors[0].size == 8
  expect watch(channel).find_where(view => view[0].text == "la") == 200
}

test "from any mark to the end, a viewer reads what they would have read anyway" (draw: Draw) {
  attempt = draw.each_attempt()
  (tune, settings) = (attempt.tune(), attempt.settings)
  channel = plan(tune, settings) catch _ { return }
  straight = watch(channel)
  for mark in tune.marks { expect watch(channel, mark.start) == straight[mark.start..] }
}

test "a line that's highlighted in the run-in, but was drawn before it, is never seen" {
  // Seed 18 has a close case. Its third line is drawn before the third mark's run-in, and is sung
  // right up to that mark. So a player that restarts there colors tiles that it never received.
  tune = parser.parse(made_up_song(18).source)
  channel = plan(tune, Settings { allowance: 3, notice: 1 })
  (line, restart, area) = (tune.lines[2], tune.marks[2], layout.place(tune, 2).area)
  last_drawn = channel.sectors[..line.start()].find_last_where(commands => {
    commands.any(command => command is :tile(_, row, _) and area.top <= row <= area.bottom)
  }) else panic("the line isn't drawn")

  expect last_drawn < restart.entry() < line.start() and line.end() == restart.start

  straight = watch(channel)
  for mark in tune.marks { expect watch(channel, mark.start) == straight[mark.start..] }
}

test "the widest line can follow a mark with no pause, at the smallest allowance" {
  source = "notes r:300 C4:300\nwords la\nmark chorus\nnotes C4\nwords {"o".repeat(40)}"
  expect late_line(source, 1, notice: 25) is none
}

test "a line after a mark can't be drawn before the run-in" {
  expect late_line("notes r:999\nnotes C4\nwords la", 1, notice: 193) is none
  expect late_line("notes r:999\nmark a\nnotes C4\nwords la", 1, notice: 192) is none
  expect late_line("notes r:999\nmark a\nnotes C4\nwords la", 1, notice: 193) == "la"
}

test "a line at a mark has less than four seconds of notice, unless it's a single letter" {
  at_mark = "notes r:999\nmark a\nnotes C4\nwords"
  expect late_line("{at_mark} la", 8, notice: 199) is none
  expect late_line("{at_mark} la", 8, notice: 200) == "la"
  expect late_line("{at_mark} I", 8, notice: 200) is none
  expect late_line("{at_mark} I", 8, notice: 201) == "I"
}

test "the made-up songs include plenty that fit, and plenty that don't" {
  has_cues = each(false, true)
  var fitted = 0
  for seed in 0..100 {
    settings = Settings { allowance: 1 + seed % 8, notice: 25 }
    if Attempt(made_up_song(u64(seed), has_cues).source, settings).packs() { fitted += 1 }
  }

  expect 30 <= fitted <= 80
}

test "the made-up songs that fit include every awkward case, even with a long notice" {
  notice = each(25, 60)
  var seen = Set<Text>()
  for seed in 0..100 {
    made = made_up_song(u64(seed))
    if not Attempt(made.source, Settings { allowance: 8, notice }).packs() { continue }
    for part in [" _", "-_", "--", "tempo 2100"] {
      if made.source.contains(part) { seen.add(part) }
    }

    for at, mark in made.marks {
      if made.marks.get(at + 1)?.start == mark.start { seen.add("shared sector") }
      if made.lines.all(line => line.start() < mark.start) { seen.add("last mark") }
    }
  }

  expect seen.keys().sorted() == [" _", "--", "-_", "last mark", "shared sector", "tempo 2100"]
}

test "the made-up songs that fit include every awkward case of a count" {
  var seen = Set<Text>()
  for seed in 0..200 {
    source = made_up_song(u64(seed), has_cues: true).source
    if not Attempt(source, Settings { allowance: 8, notice: 25 }).packs() { continue }
    tune = parser.parse(source)
    for index, line in tune.lines {
      count = line.count() else continue
      (first, last) = (count.first_beat(), count.last_beat())
      if tune.marks.any(mark => first < mark.start < last) { seen.add("mark") }
      if tune.lines.get(index - 4)?.count() is not none { seen.add("same row") }
      before = tune.lines.get(index - 1) else continue
      if first < before.end() {
        seen.add(if before.kind is :caption(_, _) { "caption" } else { "words" })
      }

      if first < (before.count()?.last_beat() else 0) { seen.add("count") }
    }
  }

  expect seen.keys().sorted() == ["caption", "count", "mark", "same row", "words"]
}

test "dots stay hidden until two seconds before their first beat, unless the notice is longer" {
  (notice, shown) = each((25, 250), (100, 250), (101, 249))
  tune = parser.parse("tempo 60\ncount 3\nnotes r:10 C4\nwords go")
  views = watch(plan(tune, Settings { allowance: 8, notice }))
  expect views.find_where(view => view[0].dots == [40, 42, 44]) == shown
  expect [349, 350, 399, 400, 449, 450].map(now => views[now][0].dots.size) == [3, 2, 2, 1, 1, 0]
}

test "dots are shown a sector early, if a highlight fills the sector in which they're due" {
  tune = parser.parse("tempo 3000\nnotes r:200 C4\nwords a\ncount 1\nnotes r:100 C4\nwords b")
  views = watch(plan(tune, Settings { allowance: 1, notice: 100 }))
  expect views.find_where(view => view[1].dots == [41]) == 199
}

test "beats that share a sector put their dots out together, if it has room" {
  source = "notes r:99\ntempo 9000\ncount 3\nnotes r:3 C4:3\nwords go"
  expect late_line(source, 2) == "go"
  views = watch(plan(parser.parse("tempo 3000\n{source}"), Settings { allowance: 3, notice: 1 }))
  expect views[98][0].dots.size == 3 and views[99][0].dots.is_empty()
}

test "the sung color sweeps across a held syllable" {
  tune = parser.parse("tempo 3000\nnotes r:20 C4:9 C4:9\nwords la-a")
  views = watch(plan(tune, Settings { allowance: 1, notice: 1 }))
  swept = views[20..31].map(view => view[0].inks.count(ink => ink == :sung))
  expect swept == [0, 1, 1, 2, 2, 3, 3, 4, 4, 4, 5]
}

test "the sweep gives way to drawing only if it has to, and then catches up" {
  (length, expected) = each((10, [0, 1, 1, 2, 2, 3, 3, 4]), (9, [0, 0, 0, 0, 0, 0, 4, 4]))
  tune = parser.parse("tempo 3000\nnotes r:9 C4:{length}\nwords la\nnotes C4\nwords o")
  views = watch(plan(tune, Settings { allowance: 1, notice: 1 }))
  swept = views[9..17].map(view => view[0].inks.count(ink => ink == :sung))
  expect swept == expected
}

test "a caption is in view from the start of its rests to their end, whatever the notice" {
  tune = parser.parse("tempo 3000\nnotes r:99\nnotes r:60\ncaption Solo")
  views = watch(plan(tune, Settings { allowance: 1, notice: each(1, 25, 400) }))
  expect views.find_where(view => view[0].text == "Solo") == 99
  expect views.find_last_where(view => view[0].text == "Solo") == 157
}

test "a caption has two seconds to be drawn, but has to leave one to be read" {
  expect late_line("notes r:999\ncaption {"o".repeat(25)}", 1) is none
  expect late_line("notes r:999\ncaption {"o".repeat(26)}", 1) is not none
  expect late_line("notes r:58\ncaption la", 1) is none
  expect late_line("notes r:57\ncaption la", 1) == "la"
  expect late_line("notes r:99\nnotes r:50\ncaption la", 1) is none
  expect late_line("notes r:99\nnotes r:49\ncaption la", 8) == "la"
  expect late_line("notes r:99\nnotes |\ncaption la\nmark a", 8) == "la"
}

test "the line whose row a caption takes needn't be hidden until the caption is due" {
  // Sector 109 is full, and that's the only one that "a" would have if the caption needed notice.
  lines = one_note_lines("a a a a")
  expect late_line("notes r:108\n{lines}notes r:200\ncaption Solo", 1, notice: 25) is none
}

// The last frame that has the first line of a song with a beat for each sector.
fn last_seen(source: Str, allowance: Allowance, linger: Linger) -> Size? {
  tune = parser.parse("tempo 3000\n{source}")
  views = watch(plan(tune, Settings { allowance, notice: 1, linger }))
  views.find_last_where(view => view[0].text == tune.lines[0].text)
}

test "a line lingers for just as long as it's asked to, or until the disc ends" {
  // The disc's last sector is 159.
  (linger, last) = each((0, 108), (1, 109), (30, 138), (50, 158), (51, 159), (500, 159))
  expect last_seen("notes r:100 C4:10\nwords a", 1, linger) == last
}

test "a line that has lingered waits for a sector with room" {
  expect last_seen("notes r:100 C4:10\nwords a\nnotes r:9 C4 C4\nwords b-b", 1, linger: 10) == 120
}

test "a line lingers no further than the next mark" {
  (linger, last) = each((10, 518), (11, 519), (12, 519), (500, 519))
  expect last_seen("notes r:100 C4:410\nwords a\nnotes r:10\nmark m", 1, linger) == last
}

test "a line goes a sector before its mark, if a highlight fills the mark's own" {
  (allowance, last) = each((2, 519), (1, 518))
  source = "notes r:100 C4:410\nwords a\nnotes r:10\nmark m\nnotes C4\nwords b"
  expect last_seen(source, allowance, linger: each(11, 500)) == last
}

test "a caption doesn't linger" {
  expect last_seen("notes r:99\nnotes r:60\ncaption Solo", 1, linger: 30) == 157
}

test "what takes a row next, and its dots, are drawn from the very sector in which it's free" {
  // The first line is finished in sector 108. The fifth is due in 199, or its dot is.
  fifth = each(
    "notes r:60 C4\nwords e",
    "notes r:9\nnotes r:100\ncaption e",
    "count 1\nnotes r:61 C4\nwords e",
  )

  four = one_note_lines("a b c d", beats: 10)
  expect late_line("notes r:99\n{four}notes r\n{fifth}", 8, linger: 91) is none
  expect late_line("notes r:99\n{four}notes r\n{fifth}", 8, linger: 92) == "e"
}

test "a caption waits past its start for a line that's lingering in its row" {
  // The first line is finished in sector 108, and the caption's rests start in 139.
  four = one_note_lines("a b c d", beats: 10)
  tune = parser.parse("tempo 3000\nnotes r:99\n{four}notes r:200\ncaption Solo")
  views = watch(plan(tune, Settings { allowance: 8, notice: 1, linger: 45 }))
  expect views[152..156].map(view => view[0].text) == ["a", "", "", "Solo"]
}
