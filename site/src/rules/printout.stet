// The part of a setup sheet that decides which cutter ends up in which pocket.
import json { Json }
import ./machine { MachineId }
import ./plan { Turn }
import ./tool { Tool, ToolNumber }
import ./tooling { Swap, ToolId }

// Paper has T numbers on it and not ids, so renumbering a tool changes a sheet.
pub data Printout {
  machine: MachineId,
  swaps: List<SwapLine>,
  already_loaded: List<LoadedLine>,
  // Old saves and backups don't have this.
  meant: ToolsMeant? = none,
}

pub data SwapLine { pocket: Size, removed: ToolNumber?, loaded: ToolNumber }

pub data LoadedLine { pocket: Size, tool: ToolNumber }

// The same lines by id, since a T number may later be given to another tool.
pub data ToolsMeant { swaps: List<Swap>, already_loaded: List<KeptTool> }

pub data KeptTool { pocket: Size, id: ToolId }

pub Printout is Json
pub SwapLine is Json
pub LoadedLine is Json
pub ToolsMeant is Json
pub KeptTool is Json

pub fn Printout.new(machine: MachineId, turn: Turn, crib: [Tool]) -> Printout {
  swaps = turn.swaps.map(swap => SwapLine {
    pocket: swap.pocket,
    removed: swap.removed.map(id => number_of(id, crib)),
    loaded: number_of(swap.loaded, crib),
  })

  kept = kept_for(turn)
  Printout {
    machine,
    swaps,
    already_loaded: kept.map(it => LoadedLine { pocket: it.pocket, tool: number_of(it.id, crib) }),
    meant: ToolsMeant { swaps: turn.swaps, already_loaded: kept },
  }
}

// Paper that doesn't say which tools it meant goes by its numbers alone.
pub fn Printout.matches(self, current: Printout) -> Bool {
  self == current or self == Printout { ..current, meant: none }
}

fn kept_for(turn: Turn) -> List<KeptTool> {
  claim every it in result {
    it.pocket < turn.pockets.size and turn.pockets[it.pocket] == it.id and turn.job.tools.has(it.id)
  }

  claim every at, pocket in turn.pockets {
    if pocket is some(tool) and turn.job.tools.has(tool) and not turn.loads(tool) {
      any it in result { it.pocket == at and it.id == tool }
    }
  }

  var kept = List<KeptTool>()
  for at, pocket in turn.pockets {
    if pocket is some(id) and turn.job.tools.has(id) and not turn.loads(id) {
      kept.push(KeptTool { pocket: at, id })
    }
  }

  kept
}

fn number_of(id: ToolId, crib: [Tool]) -> ToolNumber {
  crib.first_where(tool => tool.id == id)?.number else panic("a plan's tools are in the crib")
}
