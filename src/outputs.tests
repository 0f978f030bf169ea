// Which files a command may write over, and what it leaves behind when it fails.
import server/scenarios {
  CommandResult, check_all_or_nothing, read_file_bytes, run_command, write_file,
}
import ./main { bytes_of, merry_go, refused, with_packed_disc, with_tool }

test "a song isn't written over, though an old disc is" with scenarios {
  (one, two) = ("notes r:8 C4\nwords one\n", "notes r:8 E4\nwords two\n")
  with_tool(() => {
    write_file("a.song", one)
    write_file("b.song", two)
    write_file("old.disc", "SING\u{1} and then the rest of an old disc\n")
    expect run_command("pack a.song b.song")
      == refused(2, "b.song isn't a sing-along disc, so it won't be written over")
    expect run_command("pack b.song old.disc") == CommandResult {}
    expect run_command("play old.disc --audio a.song")
      == refused(2, "a.song isn't a WAV file, so it won't be written over")
    expect bytes_of("a.song") == one.bytes and bytes_of("b.song") == two.bytes
  })
}

test "no sound is saved if the mark or the pictures' file is refused" with scenarios {
  with_tool(() => {
    write_file("a.song", merry_go)
    expect run_command("pack a.song a.disc") == CommandResult {}
    expect run_command("play a.disc --audio a.wav --from coda")
      == refused(2, "the disc has no mark named coda")
    expect run_command("play a.disc --audio a.wav --video a.song")
      == refused(2, "a.song isn't a GIF file, so it won't be written over")
    expect read_file_bytes("a.wav") is none and bytes_of("a.song") == merry_go.bytes
  })
}

// How a file begins: as one of the outputs does, nearly so, or with nothing in particular.
table Opening | text: Str {
  nothing     | ""
  song        | "notes C4"
  disc        | "SING\u{2}"
  old_disc    | "SING\u{1}"
  future_disc | "SING\u{3}"
  sing        | "SING"
  sound       | "RIFF"
  riff        | "RIF"
  pictures    | "GIF8"
  gif         | "GIF"
}

data OldFile { opening: Opening, rest: List<u8> }

fn OldFile.bytes(self) -> List<u8> { concat([@opening.text, @rest]) }

test "a command replaces only empty files and those of its own kind, or else writes nothing" (
  x: OldFile,
  y: OldFile,
) with scenarios {
  // Each command, and the ways in which its outputs x and y may begin.
  (command, own): (Str, List<(Str, List<Str>)>) = each(
    ("pack a.song x", [("x", ["SING\u{1}", "SING\u{2}"])]),
    ("play a.disc --audio x", [("x", ["RIFF"])]),
    ("play a.disc --video y", [("y", ["GIF8"])]),
    ("play a.disc --audio x --video y", [("x", ["RIFF"]), ("y", ["GIF8"])]),
    ("play a.disc --audio new --video y", [("y", ["GIF8"])]),
  )

  with_tool(() => {
    write_file("a.song", "notes C4")
    expect run_command("pack a.song a.disc") == CommandResult {}
    write_file("x", x.bytes())
    write_file("y", y.bytes())
    foreign = own.first_where(((name, openings)) => {
      had = bytes_of(name)
      not had.is_empty() and not openings.any(opening => had.starts_with(opening))
    })

    answer = run_command(command)
    if foreign is some((name, _)) {
      expect answer.exit_code == 2 and answer.stderr.starts_with("singalong: {name} isn't ")
      expect bytes_of("x") == x.bytes() and bytes_of("y") == y.bytes()
      expect read_file_bytes("new") is none
    } else {
      expect answer == CommandResult {}
      for (name, _) in own { expect not [x.bytes(), y.bytes()].has(bytes_of(name)) }
    }
  })
}

test "the pictures aren't saved over the sound, on a disk that ignores case" with scenarios {
  with_packed_disc(() => {
    scenarios.main_host().edit_disk(disk => { disk.ignores_case = true })
    expect run_command("play a.disc --audio out --video OUT")
      == refused(2, "out and OUT are the same file")
  })
}

test "whatever fails, a disc is the old one or the new one" with scenarios {
  with_tool(() => {
    write_file("a.disc", "SING\u{2} and the rest of an older disc")
    check_all_or_nothing("pack a.song a.disc")
  })
}

test "whatever fails, a recording is the old one or the new one" with scenarios {
  set_time_limit(120s)
  (option, opening) = each(("--audio", "RIFF"), ("--video", "GIF8"))
  with_packed_disc(() => {
    write_file("out", "{opening} and the rest of an older recording")
    check_all_or_nothing("play a.disc --from again {option} out")
  })
}

test "a disc that's packed again during a play is heard whole, old or new" with scenarios {
  with_packed_disc(() => {
    write_file("b.song", "notes D4:4")
    scenarios.check_concurrent("pack b.song a.disc", "play a.disc --audio a.wav")
  })
}
