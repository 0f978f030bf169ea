// Describes a disc in text: its marks, how busy its side channel is, and what that carries.
must only panic explicitly

import ./disc { Disc }
import ./screen { Command }
import ./timeline { time_text }

// Reads every sector, so it also finds any damage.
pub fn summary(disc: Disc) -> Text {
  listed = disc.contents
  var sectors_by_load = List.filled(listed.allowance + 1, 0), tiles = 0, colors = 0
  disc.each_sector((_, sector) => {
    sectors_by_load[sector.commands.size] += 1
    for command in sector.commands {
      match command {
        :tile(_, _, _) => tiles += 1
        :color(_, _) => colors += 1
      }
    }
  })

  slots = listed.sector_count * listed.allowance
  var text = "length     {time_text(listed.sector_count)} ({listed.sector_count} sectors)\n"
  text.add("allowance  {listed.allowance}\n")
  text.add("commands   {tiles} tile and {colors} color, in {slots} slots\n")
  for load, count in sectors_by_load {
    text.add("load       {load} in {count.with_noun("sector", "sectors")}\n")
  }

  for mark in listed.marks { text.add("mark       {time_text(mark.start)} {mark.name}\n") }
  text
}

// Passes `add` a line for each command.
pub fn commands<E>(disc: Disc, add: fn([u8]) fails E) {
  disc.each_sector((number, sector) => {
    for command in sector.commands { add("{time_text(number)} {describe(command)}\n") }
  })
}

fn describe(command: Command) -> Text {
  match command {
    :tile(column, row, pixels) => "tile {column},{row} {pixels.hex(15)}"
    :color(area, ink) => "color {area.left},{area.top} to {area.right},{area.bottom} {ink.name}"
  }
}
