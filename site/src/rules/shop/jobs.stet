// Finding, placing and removing jobs.
part of shop

pub fn Shop.jobs(self) -> List<Job> {
  claim result == @all_jobs()

  @machines.flat_map(machine => machine.jobs()) + @waiting
}

// Those that are running, queued or waiting.
pub spec fn Shop.all_jobs(self) -> [Job] { jobs_on(@machines) + @waiting }

spec fn jobs_on(machines: [Machine]) -> [Job] { machines.flat_map(machine => machine.all_jobs()) }

// Those that are queued or waiting.
pub spec fn Shop.jobs_to_run(self) -> [Job] {
  @machines.flat_map(machine => machine.queue) + @waiting
}

pub fn Shop.job(self, id: JobId) -> Job? { @jobs().first_where(job => job.id == id) }

pub fn Shop.is_running(self, id: JobId) -> Bool {
  @machines.any(machine => machine.running?.job.id == id)
}

// The machine that has this job, queued or running.
pub fn Shop.home_of(self, id: JobId) -> MachineId? {
  @machines.first_where(machine => machine.jobs().any(job => job.id == id))?.id
}

// Puts a job behind `rank` others on a machine, or among the waiting jobs if there's no such
// machine. It replaces any job with the same id.
pub fn Shop.place_job(edit self, job: Job, on: MachineId?, rank: Size) {
  claim if fails { identical(self, old self) } else { @jobs_to_run().has(job) }
  claim @tools == old @tools
  claim fails == (old @place_of(on) is some(at) and not (old @machines)[at].fits(job))
  claim if succeeds { @has_placed(job, on, rank, old self) }
  claim if succeeds { @has_gained(job, old @all_jobs()) }

  var changed = self
  changed.remove_job(job.id)
  spec cleared = changed.machines
  if on is some(id) and edit changed.machine(id) is some(machine) {
    machine.insert(rank, job)
  } else {
    changed.waiting.insert(min(rank, changed.waiting.size), job)
  }

  proof if old @place_of(on) is some(at) { added_to_one(job, at, cleared, changed.machines) }
  self = changed
}

// Whether this is `before` with the job at that rank and nowhere else, and all other jobs as they
// were.
pub spec fn Shop.has_placed(self, job: Job, on: MachineId?, rank: Size, before: Shop) -> Bool {
  home = before.place_of(on)
  waiting = all_but(job.id, before.waiting)
  @has_settings_of(before)
    and @waiting == (if home is none { inserted(job, rank, waiting) } else { waiting })
    and @machines.size == before.machines.size
    and every at, was in before.machines {
      queue = all_but(job.id, was.queue)
      @machines[at].queue == (if home == at { inserted(job, rank, queue) } else { queue })
        and @machines[at].running
          == (if was.running?.job.id == job.id { none } else { was.running })
        and @machines[at].is_set_up_as(was)
    }
}

// Whether this has the job once, and all the others in `before`, with none lost or doubled.
pub spec fn Shop.has_gained(self, job: Job, before: [Job]) -> Bool {
  is_permutation(@all_jobs(), all_but(job.id, before) + [job])
}

// Whether the two differ only in their machines and jobs.
pub spec fn Shop.has_settings_of(self, other: Shop) -> Bool {
  self == Shop { ..other, machines: @machines, waiting: @waiting }
}

// A job that stays where it was keeps its rank, and any other goes last.
pub fn Shop.save_job(edit self, job: Job, on: MachineId?) {
  claim if succeeds { @jobs_to_run().has(job) }
  claim @tools == old @tools
  claim if fails { identical(self, old self) }
  claim if succeeds { @has_placed(job, on, old @rank_kept_by(job, on), old self) }
  claim if succeeds { @has_gained(job, old @all_jobs()) }

  list = if on is some(id) and @machine(id) is some(machine) { machine.queue } else { @waiting }
  rank = list.find_where(other => other.id == job.id) else list.size
  @place_job(job, on, rank)
}

spec fn Shop.rank_kept_by(self, job: Job, on: MachineId?) -> Size {
  list = if @place_of(on) is some(at) { @machines[at].queue } else { @waiting }
  list.find_where(other => other.id == job.id) else list.size
}

pub fn Shop.remove_job(edit self, id: JobId) {
  claim @all_jobs() == all_but(id, old @all_jobs())
  claim @waiting == all_but(id, old @waiting) and @has_settings_of(old self)
  claim @machines.size == old @machines.size
  claim every at, was in old @machines { @machines[at].is_without(id, was) }

  @waiting.retain(job => job.id != id)
  for edit machine in @machines { machine.remove(id) }
  proof gone_from_each(id, old @machines, @machines)
}

proof fn gone_from_each(id: JobId, before: [Machine], after: [Machine]) {
  require after.size == before.size
  require every at, was in before { after[at].all_jobs() == all_but(id, was.all_jobs()) }
  claim jobs_on(after) == all_but(id, jobs_on(before))

  if before.size > 0 {
    gone_from_each(id, before[..before.size - 1], after[..after.size - 1])
  }
}

proof fn added_to_one(job: Job, home: Int, before: [Machine], after: [Machine]) {
  require 0 <= home < before.size and after.size == before.size
  require every at, was in before { at == home or after[at] == was }
  require is_permutation(after[home].all_jobs(), before[home].all_jobs() + [job])
  claim is_permutation(jobs_on(after), jobs_on(before) + [job])

  (left, right) = (jobs_on(before[..home]), jobs_on(before[home + 1..]))
  prove jobs_on(before) == left + before[home].all_jobs() + right by { split_around(home, before) }

  // The jobs on either side of that machine are the same as before.
  prove jobs_on(after) == left + after[home].all_jobs() + right by { split_around(home, after) }
}

proof fn split_around(at: Int, machines: [Machine]) {
  require 0 <= at < machines.size
  claim jobs_on(machines)
    == jobs_on(machines[..at]) + machines[at].all_jobs() + jobs_on(machines[at + 1..])
}
