// Decides which tools a machine gives up to make room for the next job's.
import json { Json }

pub type ToolId = Int

// What's in one pocket of a machine's tool changer. A machine's capacity is its number of pockets.
pub type Pocket = ToolId?

// One line of a load-and-remove list. `removed` is none if the pocket was empty.
pub data Swap { pocket: Size, removed: ToolId?, loaded: ToolId }

pub Swap is Json

// Whether no tool is in two pockets.
pub fn has_no_repeats(pockets: [Pocket]) -> Bool {
  claim result == are_distinct(pockets)

  for at, pocket in pockets {
    if pocket is not none and pockets[..at].has(pocket) { return false }
  }

  true
}

pub spec fn are_distinct(pockets: [Pocket]) -> Bool {
  every later in 0..pockets.size {
    every earlier in 0..later { pockets[later] is none or pockets[earlier] != pockets[later] }
  }
}

// How many jobs run before one needs this tool. `needs` has each coming job's tools, in order.
pub fn next_use(tool: ToolId, needs: [List<ToolId>]) -> Size {
  claim result == needs.size or (result < needs.size and needs[result].has(tool))
  claim every earlier in 0..result { not needs[earlier].has(tool) }

  needs.find_where(tools => tools.has(tool)) else needs.size
}

// How long a pocket can be spared. An empty one beats even a tool that's never needed again.
fn idle_time(pocket: Pocket, needs: [List<ToolId>]) -> Int {
  if pocket is some(tool) { next_use(tool, needs) } else { needs.size + 1 }
}

// The brief's rules for going from `before` to `after`, to set up for the first job in `needs`.
pub spec fn is_right_setup(before: [Pocket], after: [Pocket], needs: [List<ToolId>]) -> Bool {
  needs.size > 0
    and after.size == before.size
    and (every tool in needs[0] { after.has(tool) })
    and every at in 0..before.size {
      after[at] == before[at]
        or (was_missing(after[at], before, needs[0]) and could_be_spared(before[at], after, needs))
    }
}

// Nothing is loaded unless the job needs it and the machine didn't have it.
pub spec fn was_missing(loaded: Pocket, before: [Pocket], needed: [ToolId]) -> Bool {
  loaded is some(tool) and needed.has(tool) and not before.has(loaded)
}

// A tool only comes out if the job doesn't need it, no pocket is left empty, and no tool that stays
// has its next use further away.
pub spec fn could_be_spared(removed: Pocket, after: [Pocket], needs: [List<ToolId>]) -> Bool {
  tool = removed else return true
  needs.size > 0 and not needs[0].has(tool) and every pocket in after {
    pocket is some(kept) and next_use(kept, needs) <= next_use(tool, needs)
  }
}

// Returns the pockets as they should be for the first job in `needs`.
pub fn set_up(before: [Pocket], needs: [List<ToolId>]) -> List<Pocket> {
  proved require needs.size > 0 and needs[0].size <= before.size and are_distinct(before)
  claim is_right_setup(before, result, needs)
  claim are_distinct(result)

  var pockets = before.list()
  var idle = before.map(pocket => idle_time(pocket, needs))
  for tool in needs[0] {
    invariant every at in 0..before.size { idle[at] == idle_time(pockets[at], needs) }

    // Each pocket is as it was, or has had a swap that the rules allow.
    invariant every at in 0..before.size {
      pockets[at] == before[at]
        or (was_missing(pockets[at], before, needs[0])
          and could_be_spared(before[at], pockets, needs))
    }

    if pockets.has(tool) { continue }
    proof has_room(pockets, needs[0], tool)
    spare = idle.find_max_by(time => time) else panic("a machine that fits this tool has a pocket")
    pockets[spare] = tool
    idle[spare] = 0
  }

  pockets
}

// Lists what has to be loaded and removed to get from `before` to `after`, in pocket order.
pub fn swaps_between(before: [Pocket], after: [Pocket]) -> List<Swap> {
  require before.size == after.size
  claim lists_the_changes(result, before, after)
  claim result.size == tools_put_in(before, after)

  var swaps = List<Swap>()
  for pocket, removed in before {
    invariant swaps.size == range_list(0, pocket).count(at => is_filled_anew(at, before, after))

    if after[pocket] != removed and after[pocket] is some(loaded) {
      swaps.push(Swap { pocket, removed, loaded })
    }
  }

  swaps
}

// A swap is one tool going into a pocket, whether or not another comes out.
pub spec fn tools_put_in(before: [Pocket], after: [Pocket]) -> Int {
  range_list(0, before.size).count(at => is_filled_anew(at, before, after))
}

spec fn is_filled_anew(at: Int, before: [Pocket], after: [Pocket]) -> Bool {
  0 <= at < min(before.size, after.size) and after[at] is not none and after[at] != before[at]
}

// Every line is a real change, and each pocket that gets a new tool has exactly one line.
pub spec fn lists_the_changes(swaps: [Swap], before: [Pocket], after: [Pocket]) -> Bool {
  before.size == after.size
    and (every swap in swaps {
      swap.pocket < before.size
        and before[swap.pocket] == swap.removed
        and after[swap.pocket] == swap.loaded
        and swap.removed != swap.loaded
    })
    and (every at in 1..swaps.size { swaps[at - 1].pocket < swaps[at].pocket })
    and every at in 0..before.size {
      after[at] == before[at] or after[at] is none or swaps.any(swap => swap.pocket == at)
    }
}

// While one of a job's tools is missing, some pocket holds nothing that the job needs.
proof fn has_room(pockets: [Pocket], needed: [ToolId], missing: ToolId) {
  require are_distinct(pockets) and needed.size <= pockets.size
  require needed.has(missing) and not pockets.has(missing)
  claim not is_filled_from(pockets, needed)

  if is_filled_from(pockets, needed) { pigeonhole(pockets, needed.filter(tool => tool != missing)) }
}

spec fn is_filled_from(pockets: [Pocket], tools: [ToolId]) -> Bool {
  every pocket in pockets { pocket is some(tool) and tools.has(tool) }
}

proof fn pigeonhole(pockets: [Pocket], tools: [ToolId]) {
  require are_distinct(pockets) and is_filled_from(pockets, tools)
  claim pockets.size <= tools.size

  if pockets.size > 0 and pockets[pockets.size - 1] is some(last) {
    pigeonhole(pockets[..pockets.size - 1], tools.filter(tool => tool != last))
  }
}
