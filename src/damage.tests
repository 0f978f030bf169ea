// What `play` and `info` refuse: discs that are damaged, mixed or old, and impossible requests.
import server/scenarios { CommandResult, read_file_bytes, run_command, write_file }
import ./main { bytes_of, packed, refused, scratch_disc, with_packed_disc, with_tool }

test "a scratched sector is named, and nothing is recorded" with scenarios {
  with_packed_disc(() => {
    scratch_disc(54 + 149 * 909)
    for option in ["--audio", "--video"] {
      expect run_command("play a.disc {option} out")
        == refused(1, "a.disc: sector 149, at 0:02.98: its checksum is wrong")
      expect read_file_bytes("out") is none
    }
  })
}

test "a download that's resumed after the song was edited is a damaged disc" with scenarios {
  edited = each("notes r:4\nnotes C4\nwords moon", "notes r:4\nnotes D4\nwords star")
  with_tool(() => {
    write_file("a.disc", packed("notes r:4\nnotes C4\nwords star")[..4096] + packed(edited)[4096..])
    for command in ["info a.disc", "play a.disc --audio out", "play a.disc --video out"] {
      expect run_command(command)
        == refused(1, "a.disc: sector 4, at 0:00.08: its checksum is wrong")
      expect read_file_bytes("out") is none
    }
  })
}

test "a restart reads its four seconds of run-in, and nothing before" with scenarios {
  (scratched, exit_code) = each((49, 0), (50, 1))
  with_tool(() => {
    write_file("a.song", "tempo 60\nnotes r:5\nmark late")
    expect run_command("pack a.song a.disc") == CommandResult {}
    scratch_disc(54 + scratched * 909)
    expect run_command("play a.disc --audio a.wav --from late").exit_code == exit_code
  })
}

test "a file that begins as an old disc does has to be packed again" with scenarios {
  rest = each("", "\u{2}".repeat(12), " and then the rest of an old disc\n")
  with_tool(() => {
    write_file("old.disc", "SING\u{1}{rest}")
    for command in ["info old.disc", "info old.disc --commands", "play old.disc --audio a.wav"] {
      expect run_command(command) == refused(1, "old.disc: it's in an old format, so pack it again")
    }

    expect read_file_bytes("a.wav") is none
  })
}

test "play's other refusals" with scenarios {
  with_packed_disc(() => {
    expect run_command("play a.song --audio a.wav")
      == refused(1, "a.song: it isn't a sing-along disc")
    expect run_command("play a.disc --audio a.disc")
      == refused(2, "a.disc and a.disc are the same file")
    expect run_command("play a.disc --audio out --video ./out")
      == refused(2, "out and ./out are the same file")
    expect run_command("play a.disc").stderr.contains("play needs --audio, --video or both")
    expect run_command("play a.disc --audio a.wav --from coda")
      == refused(2, "the disc has no mark named coda")

    write_file("empty", "")
    expect run_command("play empty --audio a.wav")
      == refused(1, "empty: it isn't a sing-along disc")

    whole = bytes_of("a.disc")
    for bytes in [copy whole[..20], copy whole[..whole.size - 909], whole + [0]] {
      write_file("a.disc", bytes)
      expect run_command("play a.disc --audio a.wav")
        == refused(1, "a.disc: its size isn't the one that its table of contents gives")
    }
  })
}
