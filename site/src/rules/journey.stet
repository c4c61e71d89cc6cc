// Follows one tool through a machine's jobs.
import ./plan { Turn }
import ./tooling { ToolId }

pub table Stop | label: Str {
  loaded       | "Loaded"
  needed       | "Already in"
  idle         | "Left in, unused"
  removed      | "Removed"
  out          | "Not in the machine"
}

pub fn stop_at(tool: ToolId, turn: Turn) -> Stop {
  if turn.loads(tool) { return :loaded }
  if turn.job.tools.has(tool) { return :needed }
  if turn.pockets.has(tool) { return :idle }
  if turn.swaps.any(swap => swap.removed == tool) { :removed } else { :out }
}
