const command = Command.tile(0, 0, 1)

test "commands fill their window from the front, until it's full" {
  var channel = Channel(2, 5)
  window = Window { release: 1, deadline: 2 }
  for expected in [1, 1, 2, 2] { expect channel.send(command, window) == expected }
  expect channel.send(command, window) is none
  expect channel.sectors.map(commands => commands.size) == [0, 2, 2, 0, 0]
}

test "nothing fits a window that closes before it opens" {
  var channel = Channel(2, 5)
  expect channel.send(command, Window { release: 3, deadline: each(2, -7) }) is none
}
