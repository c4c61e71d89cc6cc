// Adding, changing and deleting the crib's tools.
part of shop

pub type CribRefusal = number_is_taken(Tool) | tool_is_in_use(Tool) | tool_is_gone

pub fn Shop.tool(self, id: ToolId) -> read Tool? { @tools.first_where(tool => tool.id == id) }

pub fn Shop.free_tool_number(self) -> ToolNumber {
  var number = 1
  while @tools.any(tool => tool.number == number) { number += 1 }

  number
}

pub fn Shop.add_tool(edit self, number: ToolNumber, name: Str) -> Tool {
  require not @tools.any(tool => tool.number == number)

  added = Tool { id: @new_id(), number, name }
  @tools.push(added)
  @tools.sort_by(it => it.number)
  added
}

pub fn Shop.save_tool(edit self, tool: Tool) {
  claim self == Shop { ..old self, tools: @tools }
  claim fails == any other in old @tools { other.number == tool.number and other.id != tool.id }
  claim if fails {
    @tools == old @tools
  } else {
    is_permutation(@tools, (old @tools).filter(other => other.id != tool.id) + [tool])
  }

  if @tools.first_where(it => it.number == tool.number and it.id != tool.id) is some(other) {
    fail CribRefusal.number_is_taken(other)
  }

  @tools.retain(other => other.id != tool.id)
  @tools.push(tool)
  @tools.sort_by(it => it.number)
}

pub fn Shop.remove_tool(edit self, tool: Tool) {
  claim self == Shop { ..old self, tools: @tools }
  claim @tools == if fails { old @tools } else { (old @tools).filter(other => other.id != tool.id) }

  // No job is ever left needing a tool that has gone from the crib.
  claim if succeeds {
    every job in @all_jobs() { not job.tools.has(tool.id) }
  }

  if @tools_in_use().has(tool.id) { fail CribRefusal.tool_is_in_use(tool) }
  @tools.retain(other => other.id != tool.id)
}

// Those that a job needs, a machine holds, or a running job's setup sheet says to remove.
fn Shop.tools_in_use(self) -> Set<ToolId> {
  claim every job in @all_jobs() {
    every tool in job.tools { result.has(tool) }
  }

  var used = Set.of(@jobs().flat_map(job => job.tools))
  for machine in @machines {
    used.extend(machine.pockets.filter_map(pocket => pocket))
    if machine.running is some(running) {
      used.extend(running.swaps.filter_map(swap => swap.removed))
    }
  }

  used
}
