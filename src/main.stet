// The singalong command. It exits with 1 if a song or a disc is refused, and with 2 for a wrong
// command line or a file that can't be read or written.
import cli
import io
import system
import ./contents
import ./disc
import ./gif
import ./listing
import ./misfit
import ./mistake { Mistake }
import ./parser
import ./planner
import ./player { Playback }
import ./sector
import ./timeline
import ./video
import ./wav
import ./windows { LingerTime, Settings }

// Packs a song onto a karaoke disc, and plays it back.
type Action =
  | pack(song: cli.File, disc: cli.File, Pack)  // plan a song's lyrics, and write its disc
  | play(disc: cli.File, Play)                  // play a disc, and record its sound or its pictures
  | info(disc: cli.File, Info)                  // check a disc, and list its marks and its load

data Pack {
  allowance: sector.Allowance = 2,  // how many commands a sector has room for
  notice: NoticeTime = 500ms,       // how long a line has to be in view before it's sung
  linger: LingerTime = 0s,          // how long a sung line stays in view, until a mark at most
}

data Play {
  audio: cli.File?,   // the WAV file to write
  video: cli.File?,   // the animated GIF to write
  from: Text?,        // the mark to restart at
  show_hidden: Bool,  // show hidden tiles dimly, to watch lines being prepared
} where audio is not none or video is not none, "play needs --audio, --video or both"

data Info {
  commands: Bool,  // list every command in the side channel instead
}

type NoticeTime = Duration where 0s < it <= 80m, "has to be above 0, and at most 80m"

Action is cli.Cli
Pack is cli.Cli
Play is cli.Cli { from as "--from MARK" }
Info is cli.Cli

// A command line that's well formed, but asks for something impossible.
type BadRequest { message: Text }

// The kinds of file that are written. Each is known by the signature that it begins with.
table Format | noun: Str           | signature_size: Size {
  disc       | "a sing-along disc" | contents.signature_size
  wav        | "a WAV file"        | wav.signature_size
  gif        | "a GIF file"        | gif.signature_size
}

// What `play` can record.
table Track | format: Format {
  sound     | :wav
  pictures  | :gif
}

data Recording { track: Track, file: cli.File }

// The only way that a file changes is by a save, and none starts until what it would replace has
// been looked at.
claim never uses files except [files.read, io.save_with]
claim before io.save_with(path, _) { require_replaceable(path) returned _ }

fn main() -> u8 {
  action = cli.read<Action>("singalong") catch e { return cli.report(e) }
  input = action.input_name()
  run(action) catch failure {
    return match failure {
      Mistake(mistake) => report(1, "{input}:{mistake.line_number}: {mistake.message}")
      contents.Damage(damage) => report(1, "{input}: {damage.message}")
      disc.BadSector(bad) => report(1, "{input}: {bad.message()}")
      BadRequest(request) => report(2, request.message)
      io.Error(reason) => report(2, "{reason}")
    }
  }

  0
}

fn Action.input_name(self) -> Str {
  match self {
    :pack(input, _, _) | :play(input, _) | :info(input, _) => input.text()
  }
}

fn report(exit_code: u8, message: Str) -> u8 {
  io.report(exit_code, "singalong: {system.unquoted_line(message)}")
}

fn run(action: Action) {
  match action {
    :pack(source, target, options) => pack(source, target, options)
    :play(source, options) => play(source, options)
    :info(source, options) => info(source, options)
  }
}

fn pack(source: cli.File, target: cli.File, options: Pack) {
  // No disc is written unless the planner has accepted the song.
  claim before io.save_with { planner.plan returned _ }

  require_different(source, target)
  require_replaceable(target.path(), :disc)
  tune = parser.parse(io.read(source.path()))
  settings = Settings {
    allowance: options.allowance,
    notice: whole_sectors(options.notice),
    linger: whole_sectors(options.linger),
  }

  channel = planner.plan(tune, settings) catch missed {
    fail misfit.explain(tune, settings, missed)
  }

  io.save_with(target.path(), add => disc.write(tune, channel, add))
}

fn whole_sectors(time: Duration) -> Int {
  time.round_up(timeline.sector_time) / timeline.sector_time
}

fn play(source: cli.File, options: Play) {
  // Every output is checked before the disc is read, and before any of them is saved.
  recordings = options.recordings()
  for at, recording in recordings {
    require_different(source, recording.file)
    for earlier in recordings[..at] { require_different(earlier.file, recording.file) }
  }

  for recording in recordings {
    require_replaceable(recording.file.path(), recording.track.format)
  }

  opened = disc.open(source.path())
  playback = Playback(opened, options.from.map(name => find_mark(opened.contents.marks, name)))
  for at, recording in recordings {
    // Now that an earlier file exists, a link or another spelling may turn out to lead to it.
    for saved in recordings[..at] { require_different(saved.file, recording.file) }
    io.save_with(recording.file.path(), add => match recording.track {
      :sound => wav.record(playback, add)
      :pictures => video.record(playback, options.show_hidden, add)
    })
  }
}

// The recordings that were asked for, in the order in which they're saved.
fn Play.recordings(self) -> List<Recording> {
  var recordings = List<Recording>()
  if @audio is some(file) { recordings.push(Recording { track: :sound, file }) }
  if @video is some(file) { recordings.push(Recording { track: :pictures, file }) }
  recordings
}

fn find_mark(marks: [contents.Mark], name: Str) -> contents.Mark {
  marks.first_where(mark => mark.name == name)
    else fail BadRequest { message: "the disc has no mark named {name}" }
}

fn info(source: cli.File, options: Info) {
  opened = disc.open(source.path())
  io.with_stdout(add => {
    if options.commands { listing.commands(opened, add) } else { add(listing.summary(opened)) }
  })
}

// Keeps one file from being written over another. If neither exists yet, it only compares paths.
fn require_different(a: cli.File, b: cli.File) {
  is_same_path = io.is_within(a.path(), b.path()) and io.is_within(b.path(), a.path())
  if is_same_path or io.is_same_file(a.path(), b.path()) {
    fail BadRequest { message: "{a.text()} and {b.text()} are the same file" }
  }
}

// Keeps an output from being written over a file of another kind, such as a song.
fn require_replaceable(path: Path, format: Format) {
  found = io.stat(path) else return
  if found.kind is not :file or found.size == 0 { return }

  var head = List.filled(format.signature_size, u8(0))
  size = io.open(path).read_at(0, edit head)
  if not format.has_signature(head[..size]) {
    fail BadRequest { message: "{path} isn't {format.noun}, so it won't be written over" }
  }
}

fn Format.has_signature(self, head: [u8]) -> Bool {
  match self {
    :disc => contents.has_signature(head)
    :wav => wav.has_signature(head)
    :gif => gif.has_signature(head)
  }
}
