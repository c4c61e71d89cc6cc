// Adding, changing and deleting machines.
part of shop

pub fn Shop.machine(self, id: MachineId) -> edit Machine? {
  @machines.first_where(machine => machine.id == id)
}

// Which of the shop's machines is meant, counting from the left.
pub spec fn Shop.place_of(self, on: MachineId?) -> Int? {
  @machines.find_where(machine => machine.id == on)
}

pub fn Shop.save_machine(
  edit self,
  id: MachineId,
  name: Str,
  swap_minutes: Minutes,
  pockets: [Pocket],
  locked: [ToolId] = [],
) {
  require locked.all(tool => pockets.has(tool))
  claim @all_jobs() == old @all_jobs()
  claim if fails { self == old self }
  claim if succeeds {
    any saved in @machines {
      saved.id == id
        and saved.name == name
        and saved.swap_minutes == swap_minutes
        and saved.pockets == pockets
        and saved.locked == locked
    }
  }

  // Every other machine stays as it was, locks and all.
  claim every at, was in old @machines { was.id == id or @machines.get(at) == was }

  if edit @machine(id) is some(machine) {
    machine.set_pockets(pockets, locked: locked)
    machine.name = name
    machine.swap_minutes = swap_minutes
  } else {
    @machines.push(Machine(id, name, swap_minutes, pockets, locked: locked))
  }
}

// The machine's jobs wait for another.
pub fn Shop.remove_machine(edit self, id: MachineId) {
  claim is_permutation(@all_jobs(), old @all_jobs())
  claim if old @place_of(id) is some(at) {
    @machines == (old @machines)[..at] + (old @machines)[at + 1..]
      and @waiting == old @waiting + (old @machines)[at].all_jobs()
  } else {
    self == old self
  }

  at = @machines.find_where(machine => machine.id == id) else return
  @waiting.append(@machines.remove(at).jobs())
}
