import random
import system { FakeDisk }
import ./contents { Mark }
import ./parser
import ./planner
import ./player { Playback }
import ./sector { Allowance }
import ./windows { Settings }

with Fs, Disk, FileInfo, FileControl = FakeDisk.new()

// It has 301 sectors, and the run-in of its second mark begins in sector 40.
const original = """
  tempo 3000
  notes C4 r:39
  mark early
  notes E4:3 G4:3
  words won-der
  notes F4:2
  words a
  notes D4:2
  words far
  notes r:190
  mark late
  notes r:3 A4:5 r:2
  words star
  notes B4
  """

// The ways in which a second pack may differ from the original's, each as slightly as it can.
type Change =
  | first_word
  | last_word
  | first_note
  | last_note
  | timing
  | length
  | mark_name
  | mark_place
  | new_mark
  | allowance
  | notice

// A disc just as it was packed.
data Pack { bytes: List<u8>, table_size: Size, sector_size: Size }

fn Pack.new(source: Str, allowance: Allowance = 2, notice: Int = 8) -> Pack {
  tune = parser.parse(source)
  var bytes = List<u8>()
  write(tune, planner.plan(tune, Settings { allowance, notice }), piece => bytes.extend(piece))
  sector_size = sector.size(allowance)
  Pack { bytes, table_size: bytes.size - tune.sector_count * sector_size, sector_size }
}

fn edited(from: Str, to: Str) -> Pack { Pack(original.replace(from, to)) }

fn packs(change: Change) -> List<Pack> {
  first = Pack(original)
  second = match change {
    :first_word => edited("won", "wan")
    :last_word => edited("star", "stir")
    :first_note => edited("C4", "C#4")
    :last_note => edited("B4", "Bb4")
    :timing => edited("E4:3 G4:3", "E4:2 G4:4")
    :length => edited("B4", "B4 r")
    :mark_name => edited("early", "earls")
    :mark_place => edited("r:39\nmark early", "r:38\nmark early\nnotes r")
    :new_mark => edited("tempo", "mark a\ntempo")
    :allowance => Pack(original, allowance: 3)
    :notice => Pack(original, notice: 9)
  }

  expect first.bytes != second.bytes
  [first, second]
}

// The first sector from `entry` on that the file doesn't have as this pack does.
fn Pack.first_stranger(self, file: [u8], entry: Size) -> Size? {
  for at in @table_size + entry * @sector_size..@bytes.size by @sector_size {
    if file[at..][..@sector_size] != @bytes[at..][..@sector_size] {
      return (at - @table_size) / @sector_size
    }
  }

  none
}

fn refused_sector(attempt: fn() fails BadSector | contents.Damage | io.Error) -> Size? {
  attempt() catch BadSector(bad) { return bad.number }
  none
}

// A file opens just if it has one pack's table and size. Each way of reading it then stops at the
// first sector that it reads and that isn't that pack's, and at no other.
fn check_mix(file: [u8], sources: [Pack]) {
  io.save("a.disc", file, durable: false)
  owner = sources.first_where(pack => {
    file.size == pack.bytes.size and file.starts_with(pack.bytes[..pack.table_size])
  }) else {
    expect open("a.disc") fails contents.Damage(_)
    return
  }

  opened = open("a.disc")
  expect refused_sector(() => opened.each_sector((_, _) => {})) == owner.first_stranger(file, 0)
  for mark in [none] + opened.contents.marks.map(mark => some(mark)) {
    entry = max((mark?.start else 0) - 200, 0)
    expect refused_sector(() => Playback(opened, mark).run((_, _) => {}))
      == owner.first_stranger(file, entry)
  }
}

fn joined(head: [u8], tail: [u8], at: Size) -> List<u8> { concat([head[..at], tail[at..]]) }

test "only what's all from one pack is played, however two are pieced together" (
  change: Change,
  seed: u64,
) {
  sources = packs(change)
  var rng = random.new(seed), turn = rng.below(2), file = copy sources[turn].bytes, at = 0
  for _ in 0..rng.below(4) {
    turn = 1 - turn
    at += rng.below(min(file.size, sources[turn].bytes.size) - at)
    file = joined(file, sources[turn].bytes, at)
  }

  check_mix(file, sources)
}

test "a join is caught at any byte of the table, and at each sector's edges" {
  sources = packs(each(Change.all))
  (head, tail) = (sources[0], sources[1])
  var joins = List.filled_by(head.table_size, at => at)
  for number in [0, 1, 39, 40, 127, 128, 300] {
    start = head.table_size + number * head.sector_size
    for before_end in 1..=5 { joins.push(start + head.sector_size - before_end) }
    joins.extend([start, start + 1])
  }

  for at in joins { check_mix(joined(head.bytes, tail.bytes, at), sources) }
}
