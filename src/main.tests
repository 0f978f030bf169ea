// These tests run the real main on a simulated machine. So do refusals.tests, outputs.tests and
// damage.tests, which share the helpers here.
import server/scenarios {
  CommandResult, check_all_or_nothing, read_file_bytes, run_command, write_file,
}

// It lasts 3 seconds with the run-out, and its mark is at 1.6.
const ditty = """
  tempo 300
  notes r:5 C4 E4 G4:1/2 A4:1/2
  words Sing a-long _
  mark again
  notes E4 C4
  words to me
  """

pub const merry_go =
  "tempo 3000\nnotes r:100\nmark go\nnotes C4 C4 | C4 C4 C4\nwords mer-ry--go _ on\n"

pub fn with_tool(scene: fn()) {
  scenarios.run(main, autostart: false, files: [("a.song", ditty)], scene)
}

pub fn refused(exit_code: u8, message: Str) -> CommandResult {
  CommandResult { exit_code, stderr: "singalong: {message}\n" }
}

pub fn with_packed_disc(scene: fn()) {
  with_tool(() => {
    expect run_command("pack a.song a.disc") == CommandResult {}
    scene()
  })
}

pub fn bytes_of(name: Str) -> List<u8> {
  read_file_bytes(name) else panic("the file wasn't written")
}

// Returns the disc that a song packs to.
pub fn packed(source: Str, options: Str = "") -> List<u8> {
  write_file("b.song", source)
  expect run_command("pack b.song b.disc {options}") == CommandResult {}
  bytes_of("b.disc")
}

pub fn scratch_disc(offset: Size) {
  var bytes = bytes_of("a.disc")
  bytes[offset] ^= 0x10
  write_file("a.disc", bytes)
}

test "pack writes a table of contents and a sector for each 20 ms" with scenarios {
  with_tool(() => {
    expect run_command("pack a.song a.disc") == CommandResult {}
    expect read_file_bytes("a.disc")?.size == 54 + 150 * 909
  })
}

test "a song that's packed again with the same options gives the same bytes" with scenarios {
  with_packed_disc(() => { expect packed(ditty) == bytes_of("a.disc") })
}

test "a caption and a count cost the commands that they should" with scenarios {
  with_tool(() => {
    write_file("a.song", "notes r:16\ncaption Take-off  _ 2\ncount 4\nnotes C4\nwords go\n")
    expect run_command("pack a.song a.disc --allowance 1") == CommandResult {}
    expect run_command("info a.disc").stdout.lines() == [
      "length     0:09.50 (475 sectors)",
      "allowance  1",
      "commands   64 tile and 14 color, in 475 slots",
      "load       0 in 397 sectors",
      "load       1 in 78 sectors",
    ]
  })
}

test "a hyphen that's shown costs four tiles, and a hold costs none" with scenarios {
  with_tool(() => {
    write_file("a.song", merry_go)
    expect run_command("pack a.song a.disc") == CommandResult {}
    expect run_command("info a.disc").stdout.lines() == [
      "length     0:03.10 (155 sectors)",
      "allowance  2",
      "commands   44 tile and 7 color, in 310 slots",
      "load       0 in 126 sectors",
      "load       1 in 7 sectors",
      "load       2 in 22 sectors",
      "mark       0:02.00 go",
    ]
  })
}

test "a line lingers, rounded up to whole sectors, and a caption doesn't" with scenarios {
  with_tool(() => {
    write_file("a.song", "tempo 600\nnotes r:10 C4\nwords a\nnotes r:15\ncaption b\n")
    expect run_command("pack a.song a.disc --linger 210ms") == CommandResult {}
    expect run_command("info a.disc --commands").stdout.lines() == [
      "0:00.00 tile 41,1 e00038e00000000",
      "0:00.00 tile 41,2 000000038f061bc",
      "0:00.02 tile 42,1 7d860f1c0000000",
      "0:00.02 tile 42,2 00000000f7d861f",
      "0:00.04 color 41,1 to 42,2 waiting",
      "0:00.04 tile 41,4 1863bef8e186180",
      "0:00.06 tile 41,5 00000003cf8e186",
      "0:00.06 tile 42,4 61870f1c0000000",
      "0:00.08 tile 42,5 0000000073dc618",
      "0:01.00 color 41,1 to 42,2 singing",
      "0:01.02 color 41,1 to 41,2 sung",
      "0:01.04 color 41,1 to 42,2 sung",
      "0:01.10 color 41,4 to 42,5 sung",
      "0:01.30 color 41,1 to 42,2 hidden",
      "0:02.58 color 41,4 to 42,5 hidden",
    ]
  })
}

test "a count's dots don't linger, and its line does until the mark" with scenarios {
  with_tool(() => {
    write_file(
      "a.song",
      "tempo 60\ncount 2\nnotes r:4\ntempo 3000\nnotes C4\nwords a\nnotes r:9\nmark m\nnotes r:50\n",
    )
    expect run_command("pack a.song a.disc --linger 1s") == CommandResult {}
    expect run_command("info a.disc --commands").stdout.lines() == [
      "0:00.00 tile 41,0 030e3cf3cf38c00",
      "0:00.00 tile 42,0 0031cf3cf3c70c0",
      "0:00.02 tile 43,0 030e3cf3cf38c00",
      "0:00.02 tile 44,0 0031cf3cf3c70c0",
      "0:00.04 color 41,0 to 44,0 waiting",
      "0:00.04 tile 41,1 e00038e00000000",
      "0:00.06 tile 41,2 000000038f061bc",
      "0:00.06 tile 42,1 7d860f1c0000000",
      "0:00.08 tile 42,2 00000000f7d861f",
      "0:00.08 color 41,1 to 42,2 waiting",
      "0:02.00 color 43,0 to 44,0 hidden",
      "0:03.00 color 41,0 to 42,0 hidden",
      "0:04.00 color 41,1 to 42,2 singing",
      "0:04.20 color 41,1 to 42,2 hidden",
    ]
  })
}

test "a line that's lingering when the disc ends is never hidden" with scenarios {
  with_tool(() => {
    write_file("a.song", "tempo 600\nnotes r:10 C4\nwords a\n")
    expect run_command("pack a.song a.disc --linger 10s") == CommandResult {}
    expect run_command("info a.disc --commands").stdout.lines() == [
      "0:00.00 tile 41,1 e00038e00000000",
      "0:00.00 tile 41,2 000000038f061bc",
      "0:00.02 tile 42,1 7d860f1c0000000",
      "0:00.02 tile 42,2 00000000f7d861f",
      "0:00.04 color 41,1 to 42,2 waiting",
      "0:01.00 color 41,1 to 42,2 singing",
      "0:01.02 color 41,1 to 41,2 sung",
      "0:01.04 color 41,1 to 42,2 sung",
    ]
  })
}

test "--linger is in the help, and is from 0s to 10s" with scenarios {
  with_tool(() => {
    expect run_command("pack --help").stdout.contains("--linger TIME")
    for time in ["11s", "10001ms", "-1ms", "1", "soon"] {
      answer = run_command("pack a.song a.disc --linger {time}")
      expect answer.exit_code == 2 and answer.stdout == "" and answer.stderr.contains("--linger")
    }

    expect read_file_bytes("a.disc") is none
    expect packed(ditty, "--linger 0s") == packed(ditty)
  })
}

test "the sound from a mark is the end of the whole sound" with scenarios {
  with_packed_disc(() => {
    expect run_command("play a.disc --audio whole.wav") == CommandResult {}
    expect run_command("play a.disc --audio end.wav --from again") == CommandResult {}
    whole = bytes_of("whole.wav")
    expect whole.size == 44 + 150 * 882
    expect whole[44..].find_where(byte => byte != 0) == 50 * 882 + 2
    expect bytes_of("end.wav")[44..] == whole[44 + 80 * 882..]
  })
}

test "info sums up a disc, or lists its commands" with scenarios {
  with_tool(() => {
    write_file("a.song", "tempo 3000\nnotes r:30\nmark go\nnotes C4:3\nwords '")
    expect run_command("pack a.song a.disc") == CommandResult {}
    expect run_command("info a.disc").stdout.lines() == [
      "length     0:01.66 (83 sectors)",
      "allowance  2",
      "commands   4 tile and 4 color, in 166 slots",
      "load       0 in 77 sectors",
      "load       1 in 4 sectors",
      "load       2 in 2 sectors",
      "mark       0:00.60 go",
    ]

    listed = run_command("info a.disc --commands").stdout
    expect listed.lines()[3..] == [
      "0:00.02 tile 42,2 000000000000000",
      "0:00.04 color 41,1 to 42,2 waiting",
      "0:00.60 color 41,1 to 42,2 singing",
      "0:00.62 color 41,1 to 42,2 sung",
      "0:00.64 color 41,1 to 42,2 hidden",
    ]

    scratch_disc(54)
    expect run_command("info a.disc")
      == refused(1, "a.disc: sector 0, at 0:00.00: its checksum is wrong")
  })
}
