// These tests run the real main on a simulated machine.
import server/scenarios {
  CommandResult, check_all_or_nothing, read_file_bytes, run_command, write_file,
}

// It lasts 3 seconds with the run-out, and its mark is at 1.6.
const ditty = """
  tempo 300
  notes r:5 C4 E4 G4:1/2 A4:1/2
  words Sing a-long _
  mark again
  notes E4 C4
  words to me
  """

pub fn with_tool(scene: fn()) {
  scenarios.run(main, autostart: false, files: [("a.song", ditty)], scene)
}

pub fn refused(exit_code: u8, message: Str) -> CommandResult {
  CommandResult { exit_code, stderr: "singalong: {message}\n" }
}

test "pack writes a table of contents and a sector for each 20 ms" with scenarios {
  with_tool(() => {
    expect run_command("pack a.song a.disc") == CommandResult {}
    expect read_file_bytes("a.disc")?.size == 54 + 150 * 909
  })
}

test "a caption and a count cost the commands that they should" with scenarios {
  with_tool(() => {
    write_file("a.song", "notes r:16\ncaption Take-off  _ 2\ncount 4\nnotes C4\nwords go\n")
    expect run_command("pack a.song a.disc --allowance 1") == CommandResult {}
    expect run_command("info a.disc").stdout.lines() == [
      "length     0:09.50 (475 sectors)",
      "allowance  1",
      "commands   64 tile and 14 color, in 475 slots",
      "load       0 in 397 sectors",
      "load       1 in 78 sectors",
    ]
  })
}

const merry_go = "tempo 3000\nnotes r:100\nmark go\nnotes C4 C4 | C4 C4 C4\nwords mer-ry--go _ on\n"

test "a hyphen that's shown costs four tiles, and a hold costs none" with scenarios {
  with_tool(() => {
    write_file("a.song", merry_go)
    expect run_command("pack a.song a.disc") == CommandResult {}
    expect run_command("info a.disc").stdout.lines() == [
      "length     0:03.10 (155 sectors)",
      "allowance  2",
      "commands   44 tile and 7 color, in 310 slots",
      "load       0 in 126 sectors",
      "load       1 in 7 sectors",
      "load       2 in 22 sectors",
      "mark       0:02.00 go",
    ]
  })
}

test "a line lingers, rounded up to whole sectors, and a caption doesn't" with scenarios {
  with_tool(() => {
    write_file("a.song", "tempo 600\nnotes r:10 C4\nwords a\nnotes r:15\ncaption b\n")
    expect run_command("pack a.song a.disc --linger 210ms") == CommandResult {}
    expect run_command("info a.disc --commands").stdout.lines() == [
      "0:00.00 tile 41,1 e00038e00000000",
      "0:00.00 tile 41,2 000000038f061bc",
      "0:00.02 tile 42,1 7d860f1c0000000",
      "0:00.02 tile 42,2 00000000f7d861f",
      "0:00.04 color 41,1 to 42,2 waiting",
      "0:00.04 tile 41,4 1863bef8e186180",
      "0:00.06 tile 41,5 00000003cf8e186",
      "0:00.06 tile 42,4 61870f1c0000000",
      "0:00.08 tile 42,5 0000000073dc618",
      "0:01.00 color 41,1 to 42,2 singing",
      "0:01.02 color 41,1 to 41,2 sung",
      "0:01.04 color 41,1 to 42,2 sung",
      "0:01.10 color 41,4 to 42,5 sung",
      "0:01.30 color 41,1 to 42,2 hidden",
      "0:02.58 color 41,4 to 42,5 hidden",
    ]
  })
}

test "a count's dots don't linger, and its line does until the mark" with scenarios {
  with_tool(() => {
    write_file(
      "a.song",
      "tempo 60\ncount 2\nnotes r:4\ntempo 3000\nnotes C4\nwords a\nnotes r:9\nmark m\nnotes r:50\n",
    )
    expect run_command("pack a.song a.disc --linger 1s") == CommandResult {}
    expect run_command("info a.disc --commands").stdout.lines() == [
      "0:00.00 tile 41,0 030e3cf3cf38c00",
      "0:00.00 tile 42,0 0031cf3cf3c70c0",
      "0:00.02 tile 43,0 030e3cf3cf38c00",
      "0:00.02 tile 44,0 0031cf3cf3c70c0",
      "0:00.04 color 41,0 to 44,0 waiting",
      "0:00.04 tile 41,1 e00038e00000000",
      "0:00.06 tile 41,2 000000038f061bc",
      "0:00.06 tile 42,1 7d860f1c0000000",
      "0:00.08 tile 42,2 00000000f7d861f",
      "0:00.08 color 41,1 to 42,2 waiting",
      "0:02.00 color 43,0 to 44,0 hidden",
      "0:03.00 color 41,0 to 42,0 hidden",
      "0:04.00 color 41,1 to 42,2 singing",
      "0:04.20 color 41,1 to 42,2 hidden",
    ]
  })
}

test "a line that's lingering when the disc ends is never hidden" with scenarios {
  with_tool(() => {
    write_file("a.song", "tempo 600\nnotes r:10 C4\nwords a\n")
    expect run_command("pack a.song a.disc --linger 10s") == CommandResult {}
    expect run_command("info a.disc --commands").stdout.lines() == [
      "0:00.00 tile 41,1 e00038e00000000",
      "0:00.00 tile 41,2 000000038f061bc",
      "0:00.02 tile 42,1 7d860f1c0000000",
      "0:00.02 tile 42,2 00000000f7d861f",
      "0:00.04 color 41,1 to 42,2 waiting",
      "0:01.00 color 41,1 to 42,2 singing",
      "0:01.02 color 41,1 to 41,2 sung",
      "0:01.04 color 41,1 to 42,2 sung",
    ]
  })
}

test "--linger is in the help, and is from 0s to 10s" with scenarios {
  with_tool(() => {
    expect run_command("pack --help").stdout.contains("--linger TIME")
    for time in ["11s", "10001ms", "-1ms", "1", "soon"] {
      answer = run_command("pack a.song a.disc --linger {time}")
      expect answer.exit_code == 2 and answer.stdout == "" and answer.stderr.contains("--linger")
    }

    expect read_file_bytes("a.disc") is none
    expect packed(ditty, "--linger 0s") == packed(ditty)
  })
}

test "pack's other refusals" with scenarios {
  with_tool(() => {
    write_file("b.song", "notes C4\nwords la la")
    expect run_command("pack b.song b.disc")
      == refused(1, "b.song:2: the words need 2 notes, but have 1")
    expect run_command("pack c.song c.disc") == refused(2, `"c.song": no such file or folder`)
    expect run_command("pack a.song ./a.song")
      == refused(2, "a.song and ./a.song are the same file")
    for option in ["--allowance 0", "--allowance 9", "--notice 0s", "--notice 81m"] {
      expect run_command("pack a.song a.disc {option}").exit_code == 2
    }
  })
}

test "whatever fails, a disc is the old one or the new one" with scenarios {
  with_tool(() => {
    write_file("a.disc", "SING\u{2} and the rest of an older disc")
    check_all_or_nothing("pack a.song a.disc")
  })
}

fn with_packed_disc(scene: fn()) {
  with_tool(() => {
    expect run_command("pack a.song a.disc") == CommandResult {}
    scene()
  })
}

fn bytes_of(name: Str) -> List<u8> { read_file_bytes(name) else panic("the file wasn't written") }

fn scratch_disc(offset: Size) {
  var bytes = bytes_of("a.disc")
  bytes[offset] ^= 0x10
  write_file("a.disc", bytes)
}

test "a song isn't written over, though an old disc is" with scenarios {
  (one, two) = ("notes r:8 C4\nwords one\n", "notes r:8 E4\nwords two\n")
  with_tool(() => {
    write_file("a.song", one)
    write_file("b.song", two)
    write_file("old.disc", "SING\u{1} and then the rest of an old disc\n")
    expect run_command("pack a.song b.song")
      == refused(2, "b.song isn't a sing-along disc, so it won't be written over")
    expect run_command("pack b.song old.disc") == CommandResult {}
    expect run_command("play old.disc --audio a.song")
      == refused(2, "a.song isn't a WAV file, so it won't be written over")
    expect bytes_of("a.song") == one.bytes and bytes_of("b.song") == two.bytes
  })
}

test "no sound is saved if the mark or the pictures' file is refused" with scenarios {
  with_tool(() => {
    write_file("a.song", merry_go)
    expect run_command("pack a.song a.disc") == CommandResult {}
    expect run_command("play a.disc --audio a.wav --from coda")
      == refused(2, "the disc has no mark named coda")
    expect run_command("play a.disc --audio a.wav --video a.song")
      == refused(2, "a.song isn't a GIF file, so it won't be written over")
    expect read_file_bytes("a.wav") is none and bytes_of("a.song") == merry_go.bytes
  })
}

// How a file begins: as one of the outputs does, nearly so, or with nothing in particular.
table Opening | text: Str {
  nothing     | ""
  song        | "notes C4"
  disc        | "SING\u{2}"
  old_disc    | "SING\u{1}"
  future_disc | "SING\u{3}"
  sing        | "SING"
  sound       | "RIFF"
  riff        | "RIF"
  pictures    | "GIF8"
  gif         | "GIF"
}

data OldFile { opening: Opening, rest: List<u8> }

fn OldFile.bytes(self) -> List<u8> { concat([@opening.text, @rest]) }

test "a command replaces only empty files and those of its own kind, or else writes nothing" (
  x: OldFile,
  y: OldFile,
) with scenarios {
  // Each command, and the ways in which its outputs x and y may begin.
  (command, own): (Str, List<(Str, List<Str>)>) = each(
    ("pack a.song x", [("x", ["SING\u{1}", "SING\u{2}"])]),
    ("play a.disc --audio x", [("x", ["RIFF"])]),
    ("play a.disc --video y", [("y", ["GIF8"])]),
    ("play a.disc --audio x --video y", [("x", ["RIFF"]), ("y", ["GIF8"])]),
    ("play a.disc --audio new --video y", [("y", ["GIF8"])]),
  )

  with_tool(() => {
    write_file("a.song", "notes C4")
    expect run_command("pack a.song a.disc") == CommandResult {}
    write_file("x", x.bytes())
    write_file("y", y.bytes())
    foreign = own.first_where(((name, openings)) => {
      had = bytes_of(name)
      not had.is_empty() and not openings.any(opening => had.starts_with(opening))
    })

    answer = run_command(command)
    if foreign is some((name, _)) {
      expect answer.exit_code == 2 and answer.stderr.starts_with("singalong: {name} isn't ")
      expect bytes_of("x") == x.bytes() and bytes_of("y") == y.bytes()
      expect read_file_bytes("new") is none
    } else {
      expect answer == CommandResult {}
      for (name, _) in own { expect not [x.bytes(), y.bytes()].has(bytes_of(name)) }
    }
  })
}

test "the sound from a mark is the end of the whole sound" with scenarios {
  with_packed_disc(() => {
    expect run_command("play a.disc --audio whole.wav") == CommandResult {}
    expect run_command("play a.disc --audio end.wav --from again") == CommandResult {}
    whole = bytes_of("whole.wav")
    expect whole.size == 44 + 150 * 882
    expect whole[44..].find_where(byte => byte != 0) == 50 * 882 + 2
    expect bytes_of("end.wav")[44..] == whole[44 + 80 * 882..]
  })
}

test "whatever fails, a recording is the old one or the new one" with scenarios {
  set_time_limit(120s)
  (option, opening) = each(("--audio", "RIFF"), ("--video", "GIF8"))
  with_packed_disc(() => {
    write_file("out", "{opening} and the rest of an older recording")
    check_all_or_nothing("play a.disc --from again {option} out")
  })
}

test "a scratched sector is named, and nothing is recorded" with scenarios {
  with_packed_disc(() => {
    scratch_disc(54 + 149 * 909)
    for option in ["--audio", "--video"] {
      expect run_command("play a.disc {option} out")
        == refused(1, "a.disc: sector 149, at 0:02.98: its checksum is wrong")
      expect read_file_bytes("out") is none
    }
  })
}

// Returns the disc that a song packs to.
fn packed(source: Str, options: Str = "") -> List<u8> {
  write_file("b.song", source)
  expect run_command("pack b.song b.disc {options}") == CommandResult {}
  bytes_of("b.disc")
}

test "a download that's resumed after the song was edited is a damaged disc" with scenarios {
  edited = each("notes r:4\nnotes C4\nwords moon", "notes r:4\nnotes D4\nwords star")
  with_tool(() => {
    write_file("a.disc", packed("notes r:4\nnotes C4\nwords star")[..4096] + packed(edited)[4096..])
    for command in ["info a.disc", "play a.disc --audio out", "play a.disc --video out"] {
      expect run_command(command)
        == refused(1, "a.disc: sector 4, at 0:00.08: its checksum is wrong")
      expect read_file_bytes("out") is none
    }
  })
}

test "a song that's packed again with the same options gives the same bytes" with scenarios {
  with_packed_disc(() => { expect packed(ditty) == bytes_of("a.disc") })
}

test "a restart reads its four seconds of run-in, and nothing before" with scenarios {
  (scratched, exit_code) = each((49, 0), (50, 1))
  with_tool(() => {
    write_file("a.song", "tempo 60\nnotes r:5\nmark late")
    expect run_command("pack a.song a.disc") == CommandResult {}
    scratch_disc(54 + scratched * 909)
    expect run_command("play a.disc --audio a.wav --from late").exit_code == exit_code
  })
}

test "play's other refusals" with scenarios {
  with_packed_disc(() => {
    expect run_command("play a.song --audio a.wav")
      == refused(1, "a.song: it isn't a sing-along disc")
    expect run_command("play a.disc --audio a.disc")
      == refused(2, "a.disc and a.disc are the same file")
    expect run_command("play a.disc --audio out --video ./out")
      == refused(2, "out and ./out are the same file")
    expect run_command("play a.disc").stderr.contains("play needs --audio, --video or both")
    expect run_command("play a.disc --audio a.wav --from coda")
      == refused(2, "the disc has no mark named coda")

    write_file("empty", "")
    expect run_command("play empty --audio a.wav")
      == refused(1, "empty: it isn't a sing-along disc")

    whole = bytes_of("a.disc")
    for bytes in [copy whole[..20], copy whole[..whole.size - 909], whole + [0]] {
      write_file("a.disc", bytes)
      expect run_command("play a.disc --audio a.wav")
        == refused(1, "a.disc: its size isn't the one that its table of contents gives")
    }
  })
}

test "a file that begins as an old disc does has to be packed again" with scenarios {
  rest = each("", "\u{2}".repeat(12), " and then the rest of an old disc\n")
  with_tool(() => {
    write_file("old.disc", "SING\u{1}{rest}")
    for command in ["info old.disc", "info old.disc --commands", "play old.disc --audio a.wav"] {
      expect run_command(command) == refused(1, "old.disc: it's in an old format, so pack it again")
    }

    expect read_file_bytes("a.wav") is none
  })
}

test "the pictures aren't saved over the sound, on a disk that ignores case" with scenarios {
  with_packed_disc(() => {
    scenarios.main_host().edit_disk(disk => { disk.ignores_case = true })
    expect run_command("play a.disc --audio out --video OUT")
      == refused(2, "out and OUT are the same file")
  })
}

test "a disc that's packed again during a play is heard whole, old or new" with scenarios {
  with_packed_disc(() => {
    write_file("b.song", "notes D4:4")
    scenarios.check_concurrent("pack b.song a.disc", "play a.disc --audio a.wav")
  })
}

test "info sums up a disc, or lists its commands" with scenarios {
  with_tool(() => {
    write_file("a.song", "tempo 3000\nnotes r:30\nmark go\nnotes C4:3\nwords '")
    expect run_command("pack a.song a.disc") == CommandResult {}
    expect run_command("info a.disc").stdout.lines() == [
      "length     0:01.66 (83 sectors)",
      "allowance  2",
      "commands   4 tile and 4 color, in 166 slots",
      "load       0 in 77 sectors",
      "load       1 in 4 sectors",
      "load       2 in 2 sectors",
      "mark       0:00.60 go",
    ]

    listed = run_command("info a.disc --commands").stdout
    expect listed.lines()[3..] == [
      "0:00.02 tile 42,2 000000000000000",
      "0:00.04 color 41,1 to 42,2 waiting",
      "0:00.60 color 41,1 to 42,2 singing",
      "0:00.62 color 41,1 to 42,2 sung",
      "0:00.64 color 41,1 to 42,2 hidden",
    ]

    scratch_disc(54)
    expect run_command("info a.disc")
      == refused(1, "a.disc: sector 0, at 0:00.00: its checksum is wrong")
  })
}
