fn pixel_row(letter: Letter, y: Int) -> Text {
  var row = ""
  for x in 0..12 {
    is_set = (tile(letter, x / 6, y / 10) >> (y % 10 * 6 + x % 6)) & 1 == 1
    row.add(if is_set { "#" } else { "." })
  }

  row
}

test "a letter's four tiles join up" {
  expect pixel_row('T', 0) == "............"
  expect pixel_row('T', 1) == ".##########."
  expect pixel_row('T', 3) == "....####...."
  expect pixel_row('T', 14) == ".....##....."
  expect pixel_row('T', 15) == "............"
}

test "no two letters look alike, and only a space is blank" {
  var seen = Set<Text>()
  for code in 32..=126 {
    picture = List.filled_by(20, y => pixel_row(u8(code), y)).join("\n")
    expect picture.has('#') == (code != 32)
    seen.add(picture)
  }

  expect seen.size == 95
}

test "a dot is round, and stands clear of its neighbors and its line" {
  picture = List.filled_by(
    10,
    y => List
      .filled_by(12, x => {
        if (dot_tile(x / 6) >> (y * 6 + x % 6)) & 1 == 1 { "#" } else { "." }
      })
      .join(""),
  )

  expect picture == [
    "............",
    "....####....",
    "...######...",
    "..########..",
    "..########..",
    "..########..",
    "..########..",
    "...######...",
    "....####....",
    "............",
  ]
}
