// Works out the swaps, the setup time and the finish of each job in a machine's queue.
import ./job { Job }
import ./machine { Machine }
import ./shift { Shift, WorkMinute, end_of }
import ./tooling { Pocket, Swap, ToolId }

// One job's turn on a machine. `pockets` is what the machine holds while the job runs.
pub data Turn {
  job: Job,
  swaps: List<Swap>,
  pockets: List<Pocket>,
  start: WorkMinute,
  setup_minutes: Int,
  finish: WorkMinute,
  deadline: WorkMinute,
}

pub fn Turn.is_late(self) -> Bool {
  // A job that finishes at the last minute is on time.
  claim result == not (@finish <= @deadline)

  @finish > @deadline
}

pub fn Turn.loads(self, tool: ToolId) -> Bool { @swaps.any(swap => swap.loaded == tool) }

pub fn count_swaps(turns: [Turn]) -> Int {
  claim result == sheet_lines(turns)

  turns.sum(turn => turn.swaps.size)
}

// How many lines these jobs' setup sheets have between them.
pub spec fn sheet_lines(turns: [Turn]) -> Int { turns.flat_map(turn => turn.swaps).size }

// All that a machine has ahead of it.
pub data Plan { machine: Machine, running: Turn?, queued: List<Turn> }

pub fn Plan.new(machine: Machine, shift: Shift, now: WorkMinute) -> Plan {
  claim result.machine == machine and result.queued == plan_queue(machine, shift, now)
  claim is_running_turn(result.running, machine, shift, now)

  // No sheet says to remove a locked tool, even that of a job which began before it was locked.
  claim every turn in result.turns() {
    every swap in turn.swaps {
      every tool in machine.locked { swap.removed != tool }
    }
  }

  // Following a sheet never leaves a tool anywhere but where the page has it for that job.
  claim every turn in result.turns() { agrees_with_its_pockets(turn) }

  Plan {
    machine,
    running: running_turn(machine, shift, now),
    queued: plan_queue(machine, shift, now),
  }
}

pub fn Plan.turns(self) -> List<Turn> {
  claim result == (if @running is some(turn) { [turn] } else { [] }) + @queued

  if @running is some(turn) { [turn] + @queued } else { @queued }
}

// A running job that takes longer than it should holds up the queue until it's marked as done.
fn running_turn(machine: Machine, shift: Shift, now: WorkMinute) -> Turn? {
  claim is_running_turn(result, machine, shift, now)

  running = try machine.running
  start = shift.work_minute(running.since)
  turn = timed_turn(machine, shift, running.job, running.swaps, machine.pockets, start)

  // The pockets may have been corrected since the job began. Every swap still took its time.
  swaps = running.swaps.filter(swap => machine.bears_out(swap))
  Turn { ..turn, swaps, finish: max(turn.finish, now) }
}

fn free_from(machine: Machine, shift: Shift, now: WorkMinute) -> WorkMinute {
  claim result == ready_at(machine, shift, now)

  // No work is ever planned for a time that has passed.
  claim result >= now

  running_turn(machine, shift, now)?.finish else now
}

// When the machine can begin its queue: now, or once the running job has had all its time.
pub spec fn ready_at(machine: Machine, shift: Shift, now: WorkMinute) -> Int {
  running = machine.running else return now
  job = running.job
  minutes = running.swaps.size * machine.swap_minutes + job.fixture_minutes + job.run_minutes
  max(now, shift.work_minute(running.since) + minutes)
}

spec fn is_running_turn(planned: Turn?, machine: Machine, shift: Shift, now: WorkMinute) -> Bool {
  running = machine.running else return planned is none
  planned is some(turn)
    and turn.job == running.job
    and turn.swaps == running.swaps.filter(swap => machine.bears_out(swap))
    and turn.pockets == machine.pockets
    and turn.start == shift.work_minute(running.since)
    and turn.setup_minutes
      == running.swaps.size * machine.swap_minutes + running.job.fixture_minutes
    and turn.finish == ready_at(machine, shift, now)
    and turn.deadline == shift.deadline(running.job.due)
    and turn.deadline == shift.minute_at(end_of(running.job.due))
}

pub fn plan_queue(machine: Machine, shift: Shift, now: WorkMinute) -> List<Turn> {
  claim result.size == machine.queue.size
  claim result.map(turn => turn.job) == machine.queue
  claim every at in 0..result.size { is_set_up_right(machine, result, at) }
  claim every at in 0..result.size { is_timed_right(machine, shift, now, result, at) }

  // The hours and the time have no say in which tools are loaded.
  claim every at in 1..result.size {
    result[at].pockets == tooling.set_up(result[at - 1].pockets, machine.needs()[at..])
  }

  // Where several tools could equally come out, the first sheet chooses as Shop.start_next does.
  claim if result.size > 0 {
    result[0].pockets == tooling.set_up(machine.pockets, machine.needs())
  }

  // Every job starts with all its tools loaded, and the machine never holds more than its capacity.
  claim every turn in result {
    every tool in turn.job.tools { turn.pockets.has(tool) }
  }

  claim every turn in result { turn.pockets.size == machine.pockets.size }
  claim every turn in result { agrees_with_its_pockets(turn) }

  // A locked tool is in its own pocket for every job, and is never removed or loaded.
  claim every turn in result { leaves_locks_alone(turn, machine) }

  // The machine is never idle, and no minute is counted twice.
  claim done_at(result, machine, shift, now)
    == free_from(machine, shift, now) + setup_time(result) + run_time(machine.queue)

  needs = machine.needs()
  first_start = free_from(machine, shift, now)
  var turns = List<Turn>()
  for rank, job in machine.queue {
    invariant every turn in turns {
      turn.pockets.size == machine.pockets.size and tooling.are_distinct(turn.pockets)
    }

    invariant if rank > 0 { turns[0].pockets == tooling.set_up(machine.pockets, needs) }
    invariant every at in 1..rank {
      turns[at].pockets == tooling.set_up(turns[at - 1].pockets, needs[at..])
    }

    invariant every turn in turns { agrees_with_its_pockets(turn) }
    invariant every turn in turns { leaves_locks_alone(turn, machine) }
    invariant every at in 0..rank { is_set_up_right(machine, turns, at) }
    invariant every at in 0..rank { is_timed_right(machine, shift, now, turns, at) }
    invariant (if rank == 0 { first_start } else { turns[rank - 1].finish })
      == first_start + setup_time(turns) + run_time(machine.queue[..rank])

    before = if rank == 0 { machine.pockets } else { turns[rank - 1].pockets }
    start = if rank == 0 { first_start } else { turns[rank - 1].finish }
    pockets = tooling.set_up(before, needs[rank..])
    turns.push(
      timed_turn(machine, shift, job, tooling.swaps_between(before, pockets), pockets, start)
    )
  }

  turns
}

// When the machine has got through all its work, if `turns` is the plan of its queue.
pub spec fn done_at(turns: [Turn], machine: Machine, shift: Shift, now: WorkMinute) -> Int {
  if turns.size > 0 { turns[turns.size - 1].finish } else { free_from(machine, shift, now) }
}

pub spec fn setup_time(turns: [Turn]) -> Int { turns.sum(turn => turn.setup_minutes) }

pub spec fn run_time(jobs: [Job]) -> Int { jobs.sum(job => job.run_minutes) }

fn timed_turn(
  machine: Machine,
  shift: Shift,
  job: Job,
  take swaps: List<Swap>,
  take pockets: List<Pocket>,
  start: WorkMinute,
) -> Turn {
  setup_minutes = swaps.size * machine.swap_minutes + job.fixture_minutes
  finish = start + setup_minutes + job.run_minutes
  Turn { job, swaps, pockets, start, setup_minutes, finish, deadline: shift.deadline(job.due) }
}

// Each of the job's tools has one pocket, and no line puts a tool elsewhere or takes out one that
// should be in.
spec fn agrees_with_its_pockets(turn: Turn) -> Bool {
  tooling.are_distinct(turn.pockets)
    and (every tool in turn.job.tools { turn.pockets.has(tool) })
    and every swap in turn.swaps {
      swap.pocket < turn.pockets.size
        and turn.pockets[swap.pocket] == swap.loaded
        and (swap.removed is none or not turn.pockets.has(swap.removed))
    }
}

spec fn leaves_locks_alone(turn: Turn, machine: Machine) -> Bool {
  machine.keeps_locks_in(turn.pockets) and every swap in turn.swaps {
    every tool in machine.locked { swap.removed != tool and swap.loaded != tool }
  }
}

spec fn is_set_up_right(machine: Machine, turns: [Turn], at: Int) -> Bool {
  require 0 <= at < turns.size <= machine.queue.size

  before = if at == 0 { machine.pockets } else { turns[at - 1].pockets }
  turns[at].job == machine.queue[at]
    and tooling.is_right_setup(before, turns[at].pockets, machine.needs()[at..])
    and tooling.lists_the_changes(turns[at].swaps, before, turns[at].pockets)
    and turns[at].swaps.size == tooling.tools_put_in(before, turns[at].pockets)
}

spec fn is_timed_right(
  machine: Machine,
  shift: Shift,
  now: WorkMinute,
  turns: [Turn],
  at: Int,
) -> Bool {
  require 0 <= at < turns.size

  turn = turns[at]
  turn.start == (if at == 0 { free_from(machine, shift, now) } else { turns[at - 1].finish })
    and turn.setup_minutes == turn.swaps.size * machine.swap_minutes + turn.job.fixture_minutes
    and turn.finish == turn.start + turn.setup_minutes + turn.job.run_minutes
    and turn.deadline == shift.deadline(turn.job.due)
    and turn.deadline == shift.minute_at(end_of(turn.job.due))
}
