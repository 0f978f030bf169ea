// These tests run the real main on a simulated machine.
import server/scenarios {
  CommandResult, check_all_or_nothing, read_file_bytes, run_command, write_file,
}

// It lasts 3 seconds with the run-out, and its mark is at 1.6.
const ditty = """
  tempo 300
  notes r:5 C4 E4 G4:1/2 A4:1/2
  words Sing a-long _
  mark again
  notes E4 C4
  words to me
  """

fn with_tool(scene: fn()) {
  scenarios.run(main, autostart: false, files: [("a.song", ditty)], scene)
}

fn refused(exit_code: u8, message: Str) -> CommandResult {
  CommandResult { exit_code, stderr: "singalong: {message}\n" }
}

test "pack writes a table of contents and a sector for each 20 ms" with scenarios {
  with_tool(() => {
    expect run_command("pack a.song a.disc") == CommandResult {}
    expect read_file_bytes("a.disc")?.size == 50 + 150 * 909
  })
}

test "a line that cannot fit is named, and no disc is written" with scenarios {
  with_tool(() => {
    expect run_command("pack a.song a.disc --allowance 1") == refused(
      1,
      `a.song:3: "Sing along" cannot fit: drawing it takes 40 commands, and there's room for 26 `
        + "from 0:00.00 to 0:00.50. The song would fit with --allowance 2.",
    )
    expect run_command("pack a.song a.disc --notice 1001ms") == refused(
      1,
      `a.song:3: "Sing along" cannot fit: it's sung at 0:01.00 and can't be drawn until 0:00.00, `
        + "which is too little notice. No allowance fits the whole song: add a rest before this "
        + "line, or lower --notice.",
    )
    expect read_file_bytes("a.disc") is none
  })
}

test "pack's other refusals" with scenarios {
  with_tool(() => {
    write_file("b.song", "notes C4\nwords la la")
    expect run_command("pack b.song b.disc")
      == refused(1, "b.song:2: the words need 2 notes, but have 1")
    expect run_command("pack c.song c.disc") == refused(2, `"c.song": no such file or folder`)
    expect run_command("pack a.song ./a.song")
      == refused(2, "a.song and ./a.song are the same file")
    for option in ["--allowance 0", "--allowance 9", "--notice 0s", "--notice 81m"] {
      expect run_command("pack a.song a.disc {option}").exit_code == 2
    }
  })
}

test "whatever fails, a disc is the old one or the new one" with scenarios {
  with_tool(() => {
    write_file("a.disc", "an older disc")
    check_all_or_nothing("pack a.song a.disc")
  })
}
