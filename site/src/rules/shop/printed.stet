// Which setup sheets have been printed, and whether that paper is still right.
part of shop

// Remembers these jobs' sheets, and forgets those of jobs that have gone.
pub fn Shop.note_printed(edit self, on: MachineId, turns: [Turn]) {
  claim self == Shop { ..old self, printed: @printed }

  ids = Set.of(@jobs().map(job => job.id))
  @printed.retain((id, _) => ids.has(id))
  for turn in turns { @printed[turn.job.id] = Printout(on, turn, @tools) }
}

// Whether a queued job's sheet has been printed, and would now be printed differently.
pub fn Shop.is_stale(self, on: MachineId, turn: Turn) -> Bool {
  @printed.get(turn.job.id) is some(paper) and not paper.matches(Printout(on, turn, @tools))
}

// Paper that isn't stale puts the very tools in each pocket that it did when it was printed,
// whatever has happened to the crib since.
pub proof fn fresh_paper_means_the_same_tools(
  shop: Shop,
  on: MachineId,
  turn: Turn,
  was_on: MachineId,
  printed: Turn,
  crib: [Tool],
) {
  require Printout(was_on, printed, crib) returns _ and shop.is_stale(on, turn) returns _
  require shop.printed.get(turn.job.id) == Printout(was_on, printed, crib)
  require not shop.is_stale(on, turn)
  claim on == was_on and turn.swaps == printed.swaps
  claim every at, pocket in printed.pockets {
    if pocket is some(tool) and printed.job.tools.has(tool) and not printed.loads(tool) {
      at < turn.pockets.size and turn.pockets[at] == tool and turn.job.tools.has(tool)
    }
  }
}
