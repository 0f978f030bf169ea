import io
import system { FakeDisk }
import ./helpers { Notice, Reading, made_up_song, read_screen }
import ./parser
import ./planner
import ./sector { Allowance }
import ./song { Song }
import ./windows { Settings }

with Fs, Disk, FileInfo, FileControl = FakeDisk.new()

data Frame { view: List<Reading>, audio: List<u8> }

fn packed(tune: Song, allowance: Allowance, notice: SectorCount) -> Disc {
  channel = planner.plan(tune, Settings { allowance, notice })
  io.save_with("a.disc", add => disc.write(tune, channel, add))
  disc.open("a.disc")
}

fn frames(opened: Disc, mark: Mark?) -> List<Frame> {
  var played = List<Frame>(), view = List<Reading>()
  playback = Playback(opened, mark)
  playback.run((sector, memory) => {
    if played.is_empty() or not sector.commands.is_empty() { view = read_screen(memory) }
    played.push(Frame { view, audio: sector.audio })
  })

  expect played.size == playback.frame_count()
  played
}

test "a made-up song plays from its disc on time, and the same from every mark" (
  seed: u64,
  allowance: Allowance,
  asked: Notice,
  has_cues: Bool,
) {
  set_time_limit(120s)
  made = made_up_song(seed, has_cues)
  opened = packed(
    parser.parse(made.source),
    allowance,
    asked.sectors(),
  ) catch planner.CannotFit(_) {
    return
  }

  straight = frames(opened, none)
  for index, line in made.lines {
    if line.count() is some(count) {
      for at, beat in count.beats {
        column = 42 - line.text.size + 2 * (count.beats.size - 1 - at)
        expect straight[beat - 1].view[index % 4].dots.has(column)
        expect not straight[beat].view[index % 4].dots.has(column)
      }
    }

    for sung in line.syllables() {
      for (now, ink) in [(sung.start - 1, screen.Ink.waiting), (sung.start, screen.Ink.singing)] {
        reading = straight[now].view[index % 4]
        expect reading.text == line.text
        expect reading.inks[2 * sung.first..2 * sung.after].all(shown => shown == ink)
      }
    }
  }

  expect opened.contents.marks == made.marks
  for mark in opened.contents.marks { expect frames(opened, mark) == straight[mark.start..] }
}

test "a syllable lights up in the frame in which its note is first heard" {
  tune = parser.parse("tempo 3000\nnotes r:{each(90, 91, 92)}/3 A4:9\nwords la")
  played = frames(packed(tune, 2, 1), none)
  expect played.find_where(frame => frame.audio.any(byte => byte != 0)) == 30
  expect played.find_where(frame => frame.view[0].inks.has(:singing)) == 30
}

test "a disc whose sectors are swapped is reported, and neither is played" {
  first = each(0, 127, 148)
  _ = packed(parser.parse("tempo 60\nnotes r:2"), 1, 1)
  var bytes = io.read("a.disc")
  for at in 22 + first * 898..22 + (first + 1) * 898 { bytes.swap(at, at + 898) }
  io.save("a.disc", bytes)

  var presented = 0
  opened = disc.open("a.disc")
  Playback(opened, none).run((_, _) => presented += 1) catch disc.BadSector(bad) {
    expect bad == disc.BadSector { number: first, damage: :bad_checksum }
  }

  expect presented == first
}

test "a disc that's cut short after it's opened is reported" {
  opened = packed(parser.parse("tempo 60\nnotes r:2"), 1, 1)
  io.open_to_write("a.disc").resize(22 + 149 * 898)
  expect frames(opened, none) fails contents.Damage(:wrong_size)
}
