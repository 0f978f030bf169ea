// Plays a planned side channel on the player's own screen, to check it before it goes on a disc.
must only panic explicitly

import ./contents { Mark }
import ./font
import ./layout { Place }
import ./promises { frame_matches, has_received, is_ready, is_shown, matches_from, received }
import ./screen { Area, Command, Ink, Screen, Tile }
import ./song { Count, Song, Syllable }

pub fn highlights_are_ready(song: Song, sectors: [List<Command>]) -> Bool {
  require sectors.size == song.sector_count
  claim if result { promises.syllables_are_ready(song, sectors) }

  var run = Run(sectors, 0)
  for index, line in song.lines {
    invariant run.sectors == sectors and run.entry == 0
    invariant index == song.lines.size or run.next <= song.lines[index].start()
    invariant every done in 0..index {
      every syllable in song.lines[done].syllables() {
        is_ready(sectors, done, song.lines[done].text, syllable)
      }
    }

    place = layout.place(song, index)
    for at, syllable in line.syllables() {
      invariant run.sectors == sectors and run.entry == 0
      invariant run.next <= (line.syllables().get(at)?.start else line.end())
      invariant every done in 0..at { is_ready(sectors, index, line.text, line.syllables()[done]) }

      run.play_until(syllable.start)
      if not shows(run.memory, place, syllable, :waiting) { return false }
      prove is_shown(sectors, syllable.start - 1, index, line.text, syllable, :waiting)
      run.play_until(syllable.start + 1)
      if not shows(run.memory, place, syllable, :singing) { return false }
      prove is_shown(sectors, syllable.start, index, line.text, syllable, :singing)
    }
  }

  true
}

// Counts can overlap, but not in the same row, so each row has a play of its own.
pub fn dots_are_on_time(song: Song, sectors: [List<Command>]) -> Bool {
  require sectors.size == song.sector_count
  claim if result { promises.dots_are_on_time(song, sectors) }

  for row in 0..layout.text_rows {
    if not row_is_counted_in(song, sectors, row) { return false }
  }

  true
}

fn row_is_counted_in(song: Song, sectors: [List<Command>], row: Int) -> Bool {
  require sectors.size == song.sector_count
  claim if result {
    every index, line in song.lines {
      if index % 4 == row { promises.is_counted_in(sectors, index, line) }
    }
  }

  var run = Run(sectors, 0)
  for index, line in song.lines {
    if index % layout.text_rows != row { continue }
    count = line.count() else continue
    if run.next > count.first_beat() { return false }
    place = layout.place(song, index)
    for frame in count.first_beat() - 1..count.last_beat() + 1 {
      invariant every done in count.first_beat() - 1..frame {
        promises.has_dots(sectors, done, index, line.text, count.beats)
      }

      run.play_until(frame + 1)
      if not shows_dots(run.memory, place, count, frame) { return false }
      prove promises.has_dots(sectors, frame, index, line.text, count.beats)
    }
  }

  true
}

// A restart is only followed as far as the next mark, since `match_carries_on` covers the rest.
pub fn restarts_match(song: Song, sectors: [List<Command>]) -> Bool {
  require sectors.size == song.sector_count
  claim if result { promises.restarts_are_seamless(song, sectors) }

  var straight = Run(sectors, 0)
  for index, mark in song.marks {
    invariant index == song.marks.size or straight.next <= song.marks[index].start
    invariant every done in 0..index {
      matches_from(sectors, song.marks[done].start, song.marks.get(index)?.start else sectors.size)
    }

    end = song.marks.get(index + 1)?.start else sectors.size
    if not restart_matches(edit straight, mark, end) { return false }
    prove every done in 0..index { matches_from(sectors, song.marks[done].start, end) } by {
      match_carries_on(sectors, song.marks[done].start, mark.start, end)
    }
  }

  true
}

// After the first frame, only the tiles that a command names can have come to differ.
fn restart_matches(edit straight: Run, mark: Mark, end: Size) -> Bool {
  proved require straight.entry == 0 and straight.next <= mark.start <= end <= straight.sectors.size
  claim straight.next <= end
  claim straight.sectors == old straight.sectors and straight.entry == 0
  claim if result { matches_from(straight.sectors, mark.start, end) }

  sectors = straight.sectors
  var restarted = Run(sectors, mark.entry())
  for now in mark.start..end {
    invariant straight.sectors == sectors and straight.entry == 0
    invariant restarted.sectors == sectors and restarted.entry == mark.entry()
    invariant straight.next <= now and restarted.next <= now
    invariant matches_from(sectors, mark.start, now)

    straight.play_until(now + 1)
    restarted.play_until(now + 1)
    is_same = if now == mark.start {
      look_alike(straight.memory, restarted.memory, screen.whole)
    } else {
      sectors[now].all(command => look_alike(straight.memory, restarted.memory, command.area()))
    }

    if not is_same { return false }
    prove frame_matches(sectors, mark.entry(), now) by {
      if now > mark.start {
        only_changes_matter(sectors, mark.entry(), now, straight.memory, restarted.memory)
      }
    }
  }

  true
}

type Run { sectors: [List<Command>], entry: Size, next: Size, memory: Screen }
  claim @entry <= @next and has_received(@memory, @sectors, @entry, @next)

fn Run.new(sectors: [List<Command>], entry: Size) -> Run {
  Run { sectors, entry, next: entry, memory: Screen() }
}

fn Run.play_until(edit self, end: Size) {
  require @next <= end <= @sectors.size
  claim @next == end and @entry == old @entry and @sectors == old @sectors

  for now in @next..end { @memory.apply_all(@sectors[now]) }

  @next = end
}

fn shows(memory: Screen, place: Place, syllable: Syllable, ink: Ink) -> Bool {
  require syllable.after <= place.text.size
  claim if result {
    every y in place.area.top..place.area.bottom + 1 {
      every x in place.area.left + 2 * syllable.first..place.area.left + 2 * syllable.after {
        x < screen.columns
          and promises.is_part_of(
            memory.tile(x, y),
            place.text,
            x - place.area.left,
            y - place.area.top,
            ink,
          )
      }
    }
  }

  area = place.area_of(syllable)
  every y in area.top..area.bottom + 1 {
    every x in area.left..area.right + 1 {
      memory.tile(x, y) == Tile { pixels: place.pixels(x, y), ink }
    }
  }
}

fn shows_dots(memory: Screen, place: Place, count: Count, frame: Int) -> Bool {
  dots = count.beats.size
  area = place.area_of_dots(0, dots)
  every across in 0..2 * dots {
    lit = Tile { pixels: font.dot_tile(across % 2), ink: :waiting }
    memory.tile(area.left + across, area.top).visible()
      == if frame < count.beats[dots - 1 - across / 2] { lit } else { Tile {} }
  }
}

fn look_alike(a: Screen, b: Screen, area: Area) -> Bool {
  every y in area.top..area.bottom + 1 {
    every x in area.left..area.right + 1 { a.tile(x, y).visible() == b.tile(x, y).visible() }
  }
}

proof fn only_changes_matter(
  sectors: [List<Command>],
  entry: Size,
  now: Size,
  straight: Screen,
  restarted: Screen,
) {
  require entry <= now < sectors.size, frame_matches(sectors, entry, now - 1)
  require has_received(straight, sectors, 0, now + 1),
    has_received(restarted, sectors, entry, now + 1)
  require every command in sectors[now] { look_alike(straight, restarted, command.area()) }
  claim frame_matches(sectors, entry, now)
}

// A restart that matches as far as a later mark goes on matching for as long as that mark's does.
proof fn match_carries_on(sectors: [List<Command>], early: Size, late: Size, end: Size) {
  require early <= late, matches_from(sectors, early, late), matches_from(sectors, late, end)
  claim matches_from(sectors, early, end)

  prove every frame in late..end { frame_matches(sectors, max(early - 200, 0), frame) } by {
    earlier_entry_matches_too(sectors, max(early - 200, 0), max(late - 200, 0), frame)
  }
}

// Wherever a player that entered late shows the right picture, so does one that entered earlier.
pub proof fn earlier_entry_matches_too(
  sectors: [List<Command>],
  early: Size,
  late: Size,
  frame: Size,
) {
  require early <= late, frame_matches(sectors, late, frame)
  claim frame_matches(sectors, early, frame)

  prove every y in 0..screen.rows {
    every x in 0..screen.columns {
      received(sectors, early, frame + 1, x, y).visible()
        == received(sectors, 0, frame + 1, x, y).visible()
    }
  } by {
    lies_between(sectors, early, late, frame + 1, x, y)
  }
}

// Each part of a tile was last written either after the early entry, and so is as it would have
// been all along, or before it, and so is as empty as it is for the late entry.
spec fn is_between(straight: Tile, early: Tile, late: Tile) -> Bool {
  (early.ink == straight.ink or (early.ink is :hidden and late.ink is :hidden))
    and (early.pixels == straight.pixels or (early.pixels == 0 and late.pixels == 0))
}

proof fn lies_between(sectors: [List<Command>], early: Size, late: Size, end: Int, x: Int, y: Int) {
  require early <= late
  claim is_between(
    received(sectors, 0, end, x, y),
    received(sectors, early, end, x, y),
    received(sectors, late, end, x, y),
  )

  if 0 < end <= sectors.size {
    lies_between(sectors, early, late, end - 1, x, y)
    stays_between(
      sectors[end - 1],
      x,
      y,
      received(sectors, 0, end - 1, x, y),
      received(sectors, early, end - 1, x, y),
      received(sectors, late, end - 1, x, y),
    )
  }
}

proof fn stays_between(
  commands: [Command],
  x: Int,
  y: Int,
  straight: Tile,
  early: Tile,
  late: Tile,
) {
  require is_between(straight, early, late)
  claim is_between(
    screen.tile_after_all(commands, x, y, straight),
    screen.tile_after_all(commands, x, y, early),
    screen.tile_after_all(commands, x, y, late),
  )
}
