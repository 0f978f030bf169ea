// Plays a planned side channel on the player's own screen, to check it before it goes on a disc.
import ./layout { Place }
import ./screen { Area, Command, Ink, Screen, Tile }
import ./song { Song, Syllable }

// Whether each syllable is whole and in view in the frame before its note, and lit up in the next.
pub fn highlights_are_ready(song: Song, sectors: [List<Command>]) -> Bool {
  var run = Run { sectors, next: 0 }
  for index, line in song.lines {
    place = layout.place(song, index)
    for syllable in line.syllables {
      run.play_until(syllable.start)
      if not shows(run.memory, place, syllable, :waiting) { return false }
      run.play_until(syllable.start + 1)
      if not shows(run.memory, place, syllable, :singing) { return false }
    }
  }

  true
}

// Whether playing from each mark gives the same pictures as playing straight through. A restart is
// only followed as far as the next mark, since `earlier_entry_matches_too` covers the rest.
pub fn restarts_match(song: Song, sectors: [List<Command>]) -> Bool {
  var straight = Run { sectors, next: 0 }
  for index, mark in song.marks {
    var restarted = Run { sectors, next: mark.entry() }
    for now in mark.start..(song.marks.get(index + 1)?.start else sectors.size) {
      straight.play_until(now + 1)
      restarted.play_until(now + 1)
      is_same = if now == mark.start {
        look_alike(straight.memory, restarted.memory, screen.whole)
      } else {
        sectors[now].all(command => look_alike(straight.memory, restarted.memory, command.area()))
      }

      if not is_same { return false }
    }
  }

  true
}

type Run { sectors: [List<Command>], next: Size, memory: Screen = Screen() }

fn Run.play_until(edit self, end: Size) {
  for commands in @sectors[@next..end] {
    for command in commands { @memory.apply(command) }
  }

  @next = end
}

fn shows(memory: Screen, place: Place, syllable: Syllable, ink: Ink) -> Bool {
  holds_all_over(place.area_of(syllable), (column, row) => {
    memory.tile(column, row) == Tile { pixels: place.pixels(column, row), ink }
  })
}

fn look_alike(a: Screen, b: Screen, area: Area) -> Bool {
  holds_all_over(area, (x, y) => a.tile(x, y).visible() == b.tile(x, y).visible())
}

fn holds_all_over(area: Area, holds: fn(screen.Column, screen.Row) -> Bool) -> Bool {
  for row in area.top..=area.bottom {
    for column in area.left..=area.right {
      if not holds(column, row) { return false }
    }
  }

  true
}

// One tile of a player that began with empty memory, and received only `commands[entry..now]`.
pub spec fn received(commands: [Command], entry: Int, now: Int, x: Int, y: Int) -> Tile {
  if now <= 0 or now <= entry or now > commands.size { return Tile {} }
  screen.tile_after(commands[now - 1], x, y, received(commands, entry, now - 1, x, y))
}

// Wherever a player that entered late shows the right picture, so does one that entered earlier.
pub proof fn earlier_entry_matches_too(
  commands: [Command],
  early: Size,
  late: Size,
  now: Size,
  x: Int,
  y: Int,
) {
  require early <= late
  require received(commands, late, now, x, y).visible()
    == received(commands, 0, now, x, y).visible()
  claim received(commands, early, now, x, y).visible() == received(commands, 0, now, x, y).visible()

  lies_between(commands, early, late, now, x, y)
}

// Each part of a tile was last written either after the early entry, and so is as it would have
// been all along, or before it, and so is as empty as it is for the late entry.
proof fn lies_between(commands: [Command], early: Size, late: Size, now: Size, x: Int, y: Int) {
  require early <= late

  spec straight = received(commands, 0, now, x, y)
  spec middle = received(commands, early, now, x, y)
  spec last = received(commands, late, now, x, y)
  claim middle.ink == straight.ink or (middle.ink is :hidden and last.ink is :hidden)
  claim middle.pixels == straight.pixels or (middle.pixels == 0 and last.pixels == 0)

  if now > 0 { lies_between(commands, early, late, now - 1, x, y) }
}
