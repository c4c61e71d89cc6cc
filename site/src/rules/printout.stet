// The part of a setup sheet that decides which cutter ends up in which pocket.
import json { Json }
import ./machine { MachineId }
import ./plan { Turn }
import ./tool { Tool, ToolNumber }
import ./tooling { Swap, ToolId }

// It has each line twice. The paper gives T numbers, so renumbering a tool changes a sheet. The ids
// say which tools were meant, since a T number may later be given to another.
pub data Printout {
  machine: MachineId,
  swaps: List<SwapByNumber>,
  already_loaded: List<AlreadyLoadedByNumber>,
  // Old saves and backups don't have this.
  by_id: LinesById? = none,
}

pub data LinesById { swaps: List<SwapById>, already_loaded: List<AlreadyLoadedById> }

pub data SwapByNumber { pocket: Size, removed: ToolNumber?, loaded: ToolNumber }
pub type SwapById = Swap

pub data AlreadyLoadedByNumber { pocket: Size, tool: ToolNumber }
pub data AlreadyLoadedById { pocket: Size, id: ToolId }

pub Printout is Json { by_id as "meant" }
pub LinesById is Json
pub SwapByNumber is Json
pub AlreadyLoadedByNumber is Json
pub AlreadyLoadedById is Json

pub fn Printout.new(machine: MachineId, turn: Turn, crib: [Tool]) -> Printout {
  by_id = LinesById { swaps: turn.swaps, already_loaded: already_loaded_for(turn) }
  swaps = by_id.swaps.map(swap => SwapByNumber {
    pocket: swap.pocket,
    removed: swap.removed.map(id => number_of(id, crib)),
    loaded: number_of(swap.loaded, crib),
  })

  already_loaded = by_id.already_loaded.map(line => AlreadyLoadedByNumber {
    pocket: line.pocket,
    tool: number_of(line.id, crib),
  })

  Printout { machine, swaps, already_loaded, by_id }
}

// Paper that doesn't say which tools it meant goes by its numbers alone.
pub fn Printout.matches(self, current: Printout) -> Bool {
  self == current or self == Printout { ..current, by_id: none }
}

// The job's tools that none of its swaps loads, in order of pocket. Its sheet prints these too.
pub fn already_loaded_for(turn: Turn) -> List<AlreadyLoadedById> {
  claim every it in result {
    it.pocket < turn.pockets.size and turn.pockets[it.pocket] == it.id and turn.job.tools.has(it.id)
  }

  claim every it in result { not turn.loads(it.id) }
  claim every at, pocket in turn.pockets {
    if pocket is some(tool) and turn.job.tools.has(tool) and not turn.loads(tool) {
      any it in result { it.pocket == at and it.id == tool }
    }
  }

  var lines = List<AlreadyLoadedById>()
  for at, pocket in turn.pockets {
    if pocket is some(id) and turn.job.tools.has(id) and not turn.loads(id) {
      lines.push(AlreadyLoadedById { pocket: at, id })
    }
  }

  lines
}

fn number_of(id: ToolId, crib: [Tool]) -> ToolNumber {
  crib.first_where(tool => tool.id == id)?.number else panic("a plan's tools are in the crib")
}
