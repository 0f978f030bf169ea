test "a tile is drawn unseen, and one color command uncovers it" {
  var screen = Screen()
  screen.apply(:tile(5, 2, 0b101))
  expect screen.tile(5, 2).visible() == Tile {}

  screen.apply(:color(Area { left: 4, top: 1, right: 5, bottom: 2 }, :waiting))
  expect screen.tile(5, 2).visible() == Tile { pixels: 0b101, ink: :waiting }
}

test "a color command reaches its area's edges and no further" {
  var screen = Screen()
  screen.apply(:color(Area { left: 82, top: 11, right: 83, bottom: 12 }, :sung))
  expect screen.tile(82, 11).ink == :sung and screen.tile(83, 12).ink == :sung
  expect screen.tile(81, 11).ink == :hidden and screen.tile(82, 10).ink == :hidden
}
