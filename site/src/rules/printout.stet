// The part of a setup sheet that decides which cutter ends up in which pocket.
import json { Json }
import ./machine { MachineId }
import ./plan { Turn }
import ./tool { Tool, ToolNumber }
import ./tooling { ToolId }

// Paper has T numbers on it and not ids, so renumbering a tool changes a sheet.
pub data Printout { machine: MachineId, swaps: List<SwapLine>, already_loaded: List<LoadedLine> }

pub data SwapLine { pocket: Size, removed: ToolNumber?, loaded: ToolNumber }

pub data LoadedLine { pocket: Size, tool: ToolNumber }

pub Printout is Json
pub SwapLine is Json
pub LoadedLine is Json

pub fn Printout.new(machine: MachineId, turn: Turn, crib: [Tool]) -> Printout {
  swaps = turn.swaps.map(swap => SwapLine {
    pocket: swap.pocket,
    removed: swap.removed.map(id => number_of(id, crib)),
    loaded: number_of(swap.loaded, crib),
  })

  var already_loaded = List<LoadedLine>()
  for at, pocket in turn.pockets {
    if pocket is some(id) and turn.job.tools.has(id) and not turn.loads(id) {
      already_loaded.push(LoadedLine { pocket: at, tool: number_of(id, crib) })
    }
  }

  Printout { machine, swaps, already_loaded }
}

fn number_of(id: ToolId, crib: [Tool]) -> ToolNumber {
  crib.first_where(tool => tool.id == id)?.number else panic("a plan's tools are in the crib")
}
