// What `pack` says when it refuses, word for word. misfit.tests checks the messages for a song that
// cannot fit by rule, on made-up songs.
import server/scenarios { CommandResult, read_file_bytes, run_command, write_file }
import ./helpers { one_note_lines }
import ./main { refused, with_tool }

test "a line that cannot fit is named, and no disc is written" with scenarios {
  with_tool(() => {
    expect run_command("pack a.song a.disc --allowance 1") == refused(
      1,
      `a.song:3: "Sing along" cannot fit: drawing it takes 40 commands, and there's room for 26 `
        + "from 0:00.00 to 0:00.50. The song would fit with --allowance 2.",
    )
    expect run_command("pack a.song a.disc --notice 620ms") == refused(
      1,
      `a.song:3: "Sing along" cannot fit: showing it takes 1 command, and there's room for 0 `
        + "from 0:00.00 to 0:00.38. The song would fit with --allowance 3.",
    )
    expect run_command("pack a.song a.disc --notice 1001ms") == refused(
      1,
      `a.song:3: "Sing along" cannot fit: it's sung at 0:01.00 and can't be drawn until 0:00.00, `
        + "which is too little notice. No allowance fits the whole song: add a rest before this "
        + "line, or lower --notice.",
    )
    expect read_file_bytes("a.disc") is none
  })
}

test "a line that's too near its mark needs a rest after the mark" with scenarios {
  with_tool(() => {
    write_file("a.song", "notes r:40\nmark chorus\nnotes C4\nwords hello\n")
    expect run_command("pack a.song a.disc --notice 5s") == refused(
      1,
      `a.song:4: "hello" cannot fit: it's sung at 0:20.00 and can't be drawn until 0:16.00, `
        + "which is too little notice. No allowance fits the whole song: add a rest after mark "
        + "chorus, or lower --notice.",
    )

    // The mark isn't mentioned if an allowance would do.
    answer = run_command("pack a.song a.disc --notice 3900ms")
    expect answer.exit_code == 1 and answer.stdout == ""
    expect answer.stderr.ends_with("The song would fit with --allowance 4.\n")

    write_file("a.song", "notes r:40\nmark chorus\nnotes r:3 C4\nwords hello\n")
    expect run_command("pack a.song a.disc --notice 5s") == CommandResult {}
    expect run_command("info a.disc").stdout.lines() == [
      "length     0:23.00 (1150 sectors)",
      "allowance  2",
      "commands   20 tile and 13 color, in 2300 slots",
      "load       0 in 1,127 sectors",
      "load       1 in 13 sectors",
      "load       2 in 10 sectors",
      "mark       0:20.00 chorus",
    ]
  })
}

test "the advice names the last mark since the line before" with scenarios {
  (source, notice, ending) = each(
    (
      "notes r:20 C4\nwords one\nmark solo\nnotes E4:20\nmark verse2\nnotes G4\nnotes C4\nwords two\n",
      "5s",
      "add a rest after mark verse2, or lower --notice.",
    ),
    (
      "notes r:20\nmark verse\n" + one_note_lines("one two three four five"),
      "3s",
      "add a rest before this line, or lower --notice.",
    ),
  )
  with_tool(() => {
    write_file("a.song", source)
    answer = run_command("pack a.song a.disc --notice {notice}")
    expect answer.exit_code == 1 and answer.stdout == "" and answer.stderr.ends_with("{ending}\n")
  })
}

test "a highlight is never moved to make room for hiding the line before" with scenarios {
  with_tool(() => {
    write_file("b.song", "tempo 3000\nnotes r:99 C4\nwords a\nmark m\nnotes C4\nwords b")
    expect run_command("pack b.song b.disc --allowance 1") == refused(
      1,
      `b.song:6: "b" cannot fit: highlighting it takes 1 command, and there's room for 0 `
        + "from 0:02.00 to 0:02.00. The song would fit with --allowance 2.",
    )
  })
}

test "what's named is the first thing that's too much, and not what it crowds out" with scenarios {
  (source, options, message) = each(
    (
      "tempo 60\nnotes r:4 C4\nwords a\n" + one_note_lines("b c d e"),
      "--allowance 1 --notice 1s --linger 2020ms",
      `a.song:11: "e" cannot fit: it crowds out "d" on line 9, since highlighting that takes 1 `
        + "command, and there's room for 0 from 0:07.00 to 0:07.00. The song would fit with "
        + "--allowance 7. It would fit without --linger.",
    ),
    (
      "notes r:8\ncaption Twinkle, twinkle, little\ncount 5\nnotes C4\nwords go\n",
      "--allowance 1",
      `a.song:3: the count for "go" cannot fit: it crowds out "Twinkle, twinkle, little" on line 2, `
        + "since drawing that takes 96 commands, and there's room for 89 from 0:00.00 to 0:02.00. "
        + "The song would fit with --allowance 2.",
    ),
  )
  with_tool(() => {
    write_file("a.song", source)
    expect run_command("pack a.song a.disc {options}") == refused(1, message)
  })
}

test "a line that only needs more allowance is told so, and which line none fits" with scenarios {
  with_tool(() => {
    write_file(
      "a.song",
      "notes r:800\ncaption Twinkle, Twinkle, Little Star\nnotes C4\nwords go\nnotes r\ncaption End\n",
    )
    expect run_command("pack a.song a.disc --allowance 1") == refused(
      1,
      `a.song:2: "Twinkle, Twinkle, Little Star" cannot fit: drawing it takes 116 commands, and `
        + "there's room for 101 from 0:00.00 to 0:02.00. This would fit with --allowance 2, but no "
        + "allowance fits line 6.",
    )
  })
}

test "a caption that cannot fit is named, with an allowance or with advice" with scenarios {
  (source, message) = each(
    (
      "notes r:3\ncaption Twinkle, Twinkle, Little Star\n",
      `a.song:2: "Twinkle, Twinkle, Little Star" cannot fit: drawing it takes 116 commands, and `
        + "there's room for 52 from 0:00.00 to 0:00.50. The song would fit with --allowance 5.",
    ),
    (
      "notes r:20\nnotes C4\ncaption Solo\n",
      `a.song:3: "Solo" cannot fit: it has to be in view for a second, and its notes last 0:00.50. `
        + "No allowance fits the whole song: give this caption more time.",
    ),
    (
      "notes r:2\ncaption Solo\n",
      `a.song:2: "Solo" cannot fit: drawing it takes 16 commands, and there's room for 2 from `
        + "0:00.00 to 0:00.00. No allowance fits the whole song: add a line of rests before this "
        + "caption's notes.",
    ),
  )
  with_tool(() => {
    write_file("a.song", source)
    expect run_command("pack a.song a.disc") == refused(1, message)
    expect read_file_bytes("a.disc") is none
  })
}

test "a caption whose row is taken is told to add rests, however long it lasts" with scenarios {
  (lines, beats) = ("notes C4 C4\nwords a b\n".repeat(4), each(2, 40, 400))
  with_tool(() => {
    write_file("a.song", "notes r:8\n{lines}notes r:{beats}\ncaption Solo\n")
    answer = run_command("pack a.song a.disc --linger 6s")
    expect answer.exit_code == 1
      and answer.stderr.ends_with(
        "No allowance fits the whole song: add a line of rests before this caption's notes. It would "
          + "fit without --linger.\n"
      )

    write_file("a.song", "notes r:8\n{lines}notes r:8\nnotes r:{beats}\ncaption Solo\n")
    expect run_command("pack a.song a.disc --linger 6s") == CommandResult {}
  })
}

test "a count that cannot fit is named, with an allowance or with advice" with scenarios {
  (source, options, message) = each(
    (
      "tempo 60\nnotes r:2\ntempo 240\ncount 3\nnotes r:2 C4\nwords go\n",
      "--notice 1s",
      `a.song:4: the count for "go" cannot fit: drawing it takes 6 commands, and there's room for `
        + "2 from 0:00.00 to 0:00.00. The song would fit with --allowance 7.",
    ),
    (
      "notes r:9 C4\nwords a\ncount 1\nnotes C4\nwords go\n",
      "--allowance 1",
      `a.song:3: the count for "go" cannot fit: putting out a dot takes 1 command, and there's `
        + "room for 0 from 0:04.50 to 0:04.50. The song would fit with --allowance 2.",
    ),
    (
      "tempo 60\nnotes r:22\nmark late\ncount 8\nnotes r:2 C4\nwords go\n",
      "",
      `a.song:4: the count for "go" cannot fit: it begins at 0:16.00 and can't be drawn until `
        + "0:18.00, which is too little notice. No allowance fits the whole song: add a rest after "
        + "mark late, or shorten or drop this count.",
    ),
    (
      "count 2\nnotes r:3 C4\nwords go\n",
      "--notice 1s",
      `a.song:1: the count for "go" cannot fit: it begins at 0:00.50 and can't be drawn until `
        + "0:00.00, which is too little notice. No allowance fits the whole song: add a rest before "
        + "its line, or shorten or drop this count, or lower --notice.",
    ),
    (
      "count 5\nnotes r:4 C4\nwords go\n",
      "",
      "a.song:1: the count cannot fit: it would begin before the song does. No allowance fits the "
        + "whole song: add a rest before its line, or shorten or drop this count.",
    ),
  )
  with_tool(() => {
    write_file("a.song", source)
    expect run_command("pack a.song a.disc {options}") == refused(1, message)
    expect read_file_bytes("a.disc") is none
  })
}

test "a count is told to add a rest, and to lower --notice only if that could do" with scenarios {
  (source, options, advice) = each(
    ("count 4\nnotes r:4 C4\nwords go\n", "", "before its line, or shorten or drop this count"),
    (
      "count 4\nnotes r:5 C4\nwords go\n",
      "--notice 1s",
      "before its line, or shorten or drop this count, or lower --notice",
    ),
    ("notes C4\nwords go\n", "", "before this line"),
  )
  with_tool(() => {
    write_file("a.song", source)
    answer = run_command("pack a.song a.disc {options}")
    expect answer.exit_code == 1
    expect answer.stderr.ends_with(". No allowance fits the whole song: add a rest {advice}.\n")
  })
}

test "a count that would begin before the song is refused first, in fixed words" with scenarios {
  with_tool(() => {
    write_file("a.song", "notes C4\nwords no\nmark m\ncount 8\nnotes r C4\nwords go\n")
    expect run_command("pack a.song a.disc --linger 1s") == refused(
      1,
      "a.song:4: the count cannot fit: it would begin before the song does. No allowance fits the "
        + "whole song: add a rest before its line, or shorten or drop this count.",
    )
  })
}

test "a count may begin before the run-in of a mark that's on its last beat" with scenarios {
  with_tool(() => {
    write_file("a.song", "tempo 60\nnotes r:23\nmark late\ncount 8\nnotes r:1 C4\nwords go\n")
    expect run_command("pack a.song a.disc") == CommandResult {}
  })
}

// Four lines of a second each, from 0:04. The first one's last sector is at 0:04.98.
const four_lines = "tempo 60\nnotes r:4\n" + one_note_lines("a b c d")

test "a line may linger for as long as its row can be spared" with scenarios {
  with_tool(() => {
    write_file("a.song", "{four_lines}notes C4\nwords e\n")
    expect run_command("pack a.song a.disc --linger 2480ms") == CommandResult {}
    expect run_command("pack a.song a.disc --linger 2500ms --allowance 3") == CommandResult {}
  })
}

test "a song that's refused only for lingering is told so" with scenarios {
  (fifth, linger, message) = each(
    (
      "notes C4\nwords e\n",
      "2500ms",
      `a.song:12: "e" cannot fit: drawing it takes 4 commands, and there's room for 3 from 0:07.48 `
        + "to 0:07.50. The song would fit with --allowance 3.",
    ),
    (
      "notes C4\nwords e\n",
      "3s",
      `a.song:12: "e" cannot fit: it's sung at 0:08.00 and can't be drawn until 0:07.98, which is `
        + "too little notice. No allowance fits the whole song: add a rest before this line, or "
        + "lower --notice.",
    ),
    (
      "count 1\nnotes C4\nwords e\n",
      "2s",
      `a.song:11: the count for "e" cannot fit: it begins at 0:07.00 and can't be drawn until `
        + "0:06.98, which is too little notice. No allowance fits the whole song: add a rest before "
        + "its line, or shorten or drop this count, or lower --notice.",
    ),
    (
      "notes r:2\ncaption e\n",
      "10s",
      `a.song:12: "e" cannot fit: it has to be in view by 0:09.00 and can't be drawn until 0:14.98. `
        + "No allowance fits the whole song: add a line of rests before this caption's notes.",
    ),
  )
  with_tool(() => {
    write_file("a.song", four_lines + fifth)
    expect run_command("pack a.song a.disc --linger {linger}")
      == refused(1, "{message} It would fit without --linger.")
    expect read_file_bytes("a.disc") is none
  })
}

test "lingering isn't blamed if the song would still need a larger allowance" with scenarios {
  with_tool(() => {
    answer = run_command("pack a.song a.disc --allowance 1 --linger 1s")
    expect answer.stderr.ends_with("The song would fit with --allowance 2.\n")
    expect answer == run_command("pack a.song a.disc --allowance 1")
  })
}

test "pack's other refusals" with scenarios {
  with_tool(() => {
    write_file("b.song", "notes C4\nwords la la")
    expect run_command("pack b.song b.disc")
      == refused(1, "b.song:2: the words need 2 notes, but have 1")
    expect run_command("pack c.song c.disc") == refused(2, `"c.song": no such file or folder`)
    expect run_command("pack a.song ./a.song")
      == refused(2, "a.song and ./a.song are the same file")
    for option in ["--allowance 0", "--allowance 9", "--notice 0s", "--notice 81m"] {
      expect run_command("pack a.song a.disc {option}").exit_code == 2
    }
  })
}
