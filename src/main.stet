// The singalong command. It exits with 1 if a song or a disc is refused, and with 2 for a wrong
// command line or a file that can't be read or written.
import cli
import io
import system
import ./disc
import ./misfit
import ./planner
import ./sector
import ./song
import ./timeline

// Packs a song onto a karaoke disc, and plays it back.
type Action =
  | pack(song: cli.File, disc: cli.File, Pack)  // plan a song's lyrics, and write its disc

data Pack {
  allowance: sector.Allowance = 2,  // how many commands a sector has room for
  notice: Notice = 500ms,           // how long a line has to be in view before it's sung
}

type Notice = Duration where 0s < it <= 80m, "has to be above 0, and at most 80m"

Action is cli.Cli
Pack is cli.Cli

// A request that can't be met, though the command line and the files could be read.
type Refusal { exit_code: u8, message: Text }

fn main() -> u8 {
  action = cli.read<Action>("singalong") catch e { return cli.report(e) }
  run(action) catch e {
    return match e {
      Refusal(refusal) =>
        io.report(refusal.exit_code, "singalong: {system.unquoted_line(refusal.message)}")
      io.Error(reason) => io.report(2, "singalong: {reason}")
    }
  }

  0
}

fn run(action: Action) {
  match action {
    :pack(source, target, options) => pack(source, target, options) catch song.Mistake(e) {
      fail Refusal { exit_code: 1, message: "{source.text()}:{e.line_number}: {e.message}" }
    }
  }
}

fn pack(source: cli.File, target: cli.File, options: Pack) {
  // No disc is written unless the planner has accepted the song.
  claim before io.save_with { planner.plan returned _ }

  require_different(source, target)
  tune = song.parse(io.read(source.path()))
  settings = planner.Settings {
    allowance: options.allowance,
    notice: options.notice.round_up(timeline.sector_time) / timeline.sector_time,
  }

  channel = planner.plan(tune, settings) catch missed {
    fail misfit.explain(tune, settings, missed)
  }

  io.save_with(target.path(), add => disc.write(tune, channel, add))
}

// Keeps one file from being written over another, even if neither exists yet.
fn require_different(a: cli.File, b: cli.File) {
  is_same_path = io.is_within(a.path(), b.path()) and io.is_within(b.path(), a.path())
  if is_same_path or io.is_same_file(a.path(), b.path()) {
    fail Refusal { exit_code: 2, message: "{a.text()} and {b.text()} are the same file" }
  }
}
