// Starting a machine's next job, which needs the person's yes if its printed sheet is stale.
part of shop

// What each of a machine's pockets has to hold for a job, for the person to check before it starts.
pub data Listing { machine: MachineId, job: Job, pockets: List<Tool?> }

pub fn Shop.listing(self, on: MachineId, turn: Turn) -> Listing {
  Listing { machine: on, job: turn.job, pockets: @tools_in(turn.pockets) }
}

fn Shop.tools_in(self, pockets: [Pocket]) -> List<Tool?> {
  pockets.map(pocket => @tools.first_where(tool => tool.id == pocket))
}

// Returns whether a job was started. One whose printed sheet is stale needs a listing to be
// `agreed`.
pub fn Shop.start_next(
  edit self,
  on: MachineId,
  now: WallTime,
  agreed: Listing? = none,
) -> ignorable Bool {
  claim @all_jobs() == old @all_jobs()
  claim @machines.size == old @machines.size
  claim every at, was in old @machines {
    if old @place_of(on) == at and was.running is none and was.queue.size > 0 {
      sheet = plan.plan_queue(was, old @shift, (old @shift).work_minute(now))[0]
      result
        == if agreed is none {
          not (old self).is_stale(on, sheet)
        } else {
          agreed == (old self).listing(on, sheet)
        }
    }
  }

  claim every at, was in old @machines {
    if result and old @place_of(on) == at {
      was.running is none
        and was.queue.size > 0
        and @machines[at].running is some(running)
        and running.job == was.queue[0]
        and running.since == now
        and @machines[at].pockets == tooling.set_up(was.pockets, was.needs())
        and tooling.lists_the_changes(running.swaps, was.pockets, @machines[at].pockets)
    } else {
      @machines[at] == was
    }
  }

  // No locked tool is taken out, moved or freed.
  claim every at, was in old @machines {
    was.keeps_locks_in(@machines[at].pockets) and @machines[at].locked == was.locked
  }

  // The page never records another job or other pockets than those that the person agreed to.
  claim if result and agreed is some(listed) {
    any machine in @machines {
      machine.id == listed.machine
        and machine.running?.job == listed.job
        and @tools_in(machine.pockets) == listed.pockets
    }
  }

  at = @machines.find_where(machine => machine.id == on) else return false
  if @machines[at].running is not none { return false }
  turns = plan.plan_queue(@machines[at], @shift, @shift.work_minute(now))
  next = turns.first() else return false
  may_start = if agreed is some(listed) {
    listed == @listing(on, next)
  } else {
    not @is_stale(on, next)
  }

  if may_start { @machines[at].start_next(now) }
  may_start
}
