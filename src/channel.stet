// The side channel of a whole disc, as the planner fills it.
must not panic

import ./screen { Command }
import ./sector { Allowance }
import ./timeline { SectorCount }

// The sectors from `release` to `deadline`, including both.
pub data Window { release: Size, deadline: Int }

pub fn Window.is_empty(self) -> Bool { @deadline < @release }

pub type Channel { pub readonly allowance: Allowance, pub readonly sectors: List<List<Command>> }
  // No sector has more commands than its allowance.
  claim every commands in @sectors { commands.size <= @allowance }

pub fn Channel.new(allowance: Allowance, sector_count: SectorCount) -> Channel {
  claim result.allowance == allowance and result.sectors.size == sector_count

  Channel { allowance, sectors: List.filled(sector_count, List<Command>()) }
}

// Adds a command to the first sector of its window that has room, and returns that sector.
pub fn Channel.send(edit self, command: Command, window: Window) -> Size? {
  require window.deadline < @sectors.size

  // A command is refused only if every sector in its window is full, and then nothing changes.
  claim if result is none {
    @sectors == old @sectors
      and every at in window.release..window.deadline + 1 { @sectors[at].size == @allowance }
  }

  // It's never early or late, passes over no room, and leaves every other command where it was.
  claim if result is some(chosen) {
    window.release <= chosen <= window.deadline
      and (every at in window.release..chosen { @sectors[at].size == @allowance })
      and every at, commands in old @sectors {
        @sectors[at] == if at == chosen { commands + [command] } else { commands }
      }
  }

  for at in window.release..window.deadline + 1 {
    if @sectors[at].size < @allowance {
      @sectors[at].push(command)
      return at
    }
  }

  none
}
