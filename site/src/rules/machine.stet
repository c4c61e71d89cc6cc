// A machine, with the tools that are in it now and its queue of jobs.
import json { Json }
import ./job { Job, JobId, Minutes }
import ./shift { WallTime }
import ./tooling { Pocket, Swap, ToolId }

pub type MachineId = Int

pub type Refusal =
  | too_many_tools(job: Text, tools: Int, pockets: Int)
  | too_few_unlocked(job: Text, other_tools: Int, unlocked_pockets: Int)
  | tool_in_two_pockets
  | tool_is_cutting(job: Text)

// A start that's centuries away can only come from a damaged backup, and might have no date.
const max_start_day = 200_000

// The job that's on the machine, and the swaps that it began with.
pub data Running { job: Job, since: WallTime, swaps: List<Swap> }
  where -max_start_day <= since.day <= max_start_day

pub Running is Json

pub type Machine {
  pub readonly id: MachineId,
  pub name: Text,
  // How long it takes to put one tool in a pocket and touch it off.
  pub swap_minutes: Minutes,
  pub readonly pockets: List<Pocket> = [],
  // These tools stay in their pockets, as if every job needed them.
  pub readonly locked: List<ToolId> = [],
  pub readonly running: Running? = none,
  pub readonly queue: List<Job> = [],
}
  claim tooling.has_no_repeats(@pockets)
  // allow(slow-guard): a machine's form has at most 400 pockets to lock.
  claim every tool in @locked { @pockets.has(tool) }
  // allow(slow-guard): planning the queue goes through the same jobs and locks.
  claim every job in @queue { pockets_needed(job, @locked) <= @pockets.size }
  claim if @running is some(running) {
    every tool in running.job.tools { @pockets.has(tool) }
  }

pub Machine is Json

pub fn Machine.new(
  id: MachineId,
  name: Str,
  swap_minutes: Minutes,
  pockets: [Pocket],
  locked: [ToolId] = [],
) -> Machine {
  require locked.all(tool => pockets.has(tool))
  claim if succeeds {
    result.id == id
      and result.name == name
      and result.swap_minutes == swap_minutes
      and result.pockets == pockets
      and result.locked == locked
      and result.running is none
      and result.queue.is_empty()
  }

  var machine = Machine { id, name, swap_minutes }
  machine.set_pockets(pockets, locked: locked)
  machine
}

// Where the locked tools are, counting from 0.
pub fn Machine.locked_pockets(self) -> List<Int> {
  @locked.map(tool => Int(@pockets.find(tool) else panic("a locked tool is in the machine")))
}

// Whether each locked tool is in the same pocket of `pockets` as it is now.
pub spec fn Machine.keeps_locks_in(self, pockets: [Pocket]) -> Bool {
  pockets.size == @pockets.size and every at, pocket in @pockets {
    if pocket is some(tool) and @locked.has(tool) { pockets[at] == pocket }
  }
}

// Whether the line's pocket holds the tool that it loads, and the tool that it removes is out.
pub fn Machine.bears_out(self, swap: Swap) -> Bool {
  held = @pockets.get(swap.pocket) else none
  held == swap.loaded and (swap.removed is none or not @pockets.has(swap.removed))
}

// A locked tool takes up its pocket whether or not the job lists it.
pub fn pockets_needed(job: Job, locked: [ToolId]) -> Int {
  job.tools.size + locked.count(tool => not job.tools.has(tool))
}

pub fn Machine.fits(self, job: Job) -> Bool { pockets_needed(job, @locked) <= @pockets.size }

// Why a job doesn't fit that many pockets. The locks are only blamed if it would fit without them.
pub fn no_room_for(job: Job, pockets: Size, locked: [ToolId]) -> Refusal {
  if job.tools.size > pockets { return :too_many_tools(job.name, job.tools.size, pockets) }
  :too_few_unlocked(job.name, job.tools.count(tool => not locked.has(tool)), pockets - locked.size)
}

// What has to be in the machine for each job in the queue: its own tools, and the locked ones.
pub fn Machine.needs(self) -> List<List<ToolId>> {
  claim result.size == @queue.size
  claim every at, job in @queue {
    result[at].size == pockets_needed(job, @locked) and every tool: ToolId {
      result[at].has(tool) == (job.tools.has(tool) or @locked.has(tool))
    }
  }

  // With no locks, a machine is planned by its jobs' tools alone.
  claim if @locked.is_empty() { result == @queue.map(job => job.tools) }

  @queue.map(job => job.tools + @locked.filter(tool => not job.tools.has(tool)))
}

// The running job, if there is one, and then the queue.
pub fn Machine.jobs(self) -> List<Job> {
  claim result == @all_jobs()

  if @running is some(running) { [running.job] + @queue } else { @queue }
}

pub spec fn Machine.all_jobs(self) -> [Job] {
  (if @running is some(running) { [running.job] } else { [] }) + @queue
}

// Records what's really in the machine, how many pockets it has, and which tools are locked.
pub fn Machine.set_pockets(edit self, pockets: [Pocket], locked: [ToolId] = []) {
  require locked.all(tool => pockets.has(tool))
  claim if fails { identical(self, old self) } else { @pockets == pockets and @locked == locked }
  claim identical(self, Machine { ..old self, pockets: @pockets, locked: @locked })
  claim succeeds
    == (tooling.are_distinct(pockets)
      and (every job in @queue { pockets_needed(job, locked) <= pockets.size })
      and if @running is some(running) {
        every tool in running.job.tools { pockets.has(tool) }
      })

  if not tooling.has_no_repeats(pockets) { fail Refusal.tool_in_two_pockets }
  if @queue.first_where(job => pockets_needed(job, locked) > pockets.size) is some(job) {
    fail no_room_for(job, pockets.size, locked)
  }

  if @running is some(running) and not running.job.tools.all(tool => pockets.has(tool)) {
    fail Refusal.tool_is_cutting(running.job.name)
  }

  @pockets = pockets.list()
  @locked = locked.list()
}

// Puts a job in the queue behind `rank` others, or last if there aren't that many.
pub fn Machine.insert(edit self, rank: Size, job: Job) {
  claim succeeds == (pockets_needed(job, @locked) <= @pockets.size)
  claim if fails { identical(self, old self) } else { @is_with(job, rank, old self) }
  claim if succeeds { is_permutation(@all_jobs(), old @all_jobs() + [job]) }

  if not @fits(job) { fail no_room_for(job, @pockets.size, @locked) }
  @queue.insert(min(rank, @queue.size), job)
}

// Whether this is `before` with the job put in its queue, and nothing else changed.
pub spec fn Machine.is_with(self, job: Job, rank: Size, before: Machine) -> Bool {
  @queue == inserted(job, rank, before.queue)
    and @running == before.running
    and @is_set_up_as(before)
}

pub spec fn inserted(job: Job, rank: Size, jobs: [Job]) -> [Job] {
  if rank < jobs.size { jobs[..rank] + [job] + jobs[rank..] } else { jobs + [job] }
}

// Whether this is `before` with the job gone, and nothing else changed.
pub spec fn Machine.is_without(self, id: JobId, before: Machine) -> Bool {
  @queue == all_but(id, before.queue)
    and @running == (if before.running?.job.id == id { none } else { before.running })
    and @is_set_up_as(before)
}

pub spec fn all_but(id: JobId, jobs: [Job]) -> [Job] { jobs.filter(job => job.id != id) }

// Whether the two differ only in their jobs.
pub spec fn Machine.is_set_up_as(self, other: Machine) -> Bool {
  @id == other.id
    and @name == other.name
    and @swap_minutes == other.swap_minutes
    and @pockets == other.pockets
    and @locked == other.locked
}

// Takes a job off the machine, whether it's queued or running. Its tools stay where they are.
pub fn Machine.remove(edit self, id: JobId) {
  claim @is_without(id, old self)
  claim @all_jobs() == all_but(id, old @all_jobs())

  @queue.retain(job => job.id != id)
  if @running is some(running) and running.job.id == id { @running = none }
}

// The same machine, with the job at rank `from` moved to rank `to`.
pub fn Machine.reordered(take self, from: Size, to: Size) -> Machine {
  require from < @queue.size and to < @queue.size
  claim identical(result, Machine { ..old self, queue: result.queue })
  claim is_permutation(result.queue, old @queue) and result.queue[to] == (old @queue)[from]
  claim without(result.queue, to) == without(old @queue, from)

  job = @queue.remove(from)
  @queue.insert(to, job)
  self
}

spec fn without(jobs: [Job], rank: Int) -> [Job] {
  require 0 <= rank < jobs.size

  jobs[..rank] + jobs[rank + 1..]
}

// Makes the swaps for the first job in the queue and starts it, unless the machine is busy.
pub fn Machine.start_next(edit self, now: WallTime) {
  claim if old @running is none and old @queue.size > 0 {
    tooling.is_right_setup(old @pockets, @pockets, old @needs())
      and @pockets == tooling.set_up(old @pockets, old @needs())
      and @queue == (old @queue)[1..]
      and @running is some(running)
      and running.job == (old @queue)[0]
      and running.since == now
      and tooling.lists_the_changes(running.swaps, old @pockets, @pockets)
  } else {
    identical(self, old self)
  }

  claim identical(self, Machine { ..old self, pockets: @pockets, running: @running, queue: @queue })
  claim @all_jobs() == old @all_jobs()
  claim (old self).keeps_locks_in(@pockets)

  if @running is not none or @queue.is_empty() { return }
  pockets = tooling.set_up(@pockets, @needs())
  swaps = tooling.swaps_between(@pockets, pockets)
  @pockets = pockets
  @running = Running { job: @queue.remove(0), since: now, swaps }
}
