// Everything that the page saves, and the changes that can be made to it.
import json { Json }
import time { DayNumber }
import ./job { Job, JobId, Minutes }
import ./machine { Machine, MachineId, all_but, inserted }
import ./plan { Plan, Turn }
import ./printout { Printout }
import ./shift { ClosingMinute, OpenHours, Shift, WallTime, Week, WorkMinute }
import ./tool { Tool, ToolNumber }
import ./tooling { Pocket, ToolId }

pub type Dollars = Int where 0 <= it <= 100_000, "Enter whole dollars, up to 100000."

pub type CribRefusal =
  | number_is_taken(Tool)
  | number_is_out_of_range
  | tool_is_in_use(Tool)
  | tool_is_gone
  | tool_was_renumbered(from: Int, now: Tool)
  | search_was_left(Text)

pub data StaleSheet { job: Text }

pub data Shop {
  tools: List<Tool>,
  machines: List<Machine>,
  // The jobs that have no machine yet.
  waiting: List<Job> = [],
  shift: Shift = Shift { opens: 6 * 60, closes: 14 * 60 + 30, week: :weekdays },
  hourly_rate: Dollars = 95,
  // Overtime is never offered past this.
  latest_stay: ClosingMinute = 18 * 60,
  // Tools, machines and jobs all take their ids from this.
  next_id: Int = 1,
  is_example: Bool = false,
  // Each job's setup sheet, as it was last printed.
  printed: Map<JobId, Printout> = Map(),
  // This goes up when the shop is replaced, since the new one has the same ids for other jobs.
  edition: Int = 0,
}

pub Shop is Json

// What each of a machine's pockets has to hold for a job, for the person to check before it starts.
pub data Listing { machine: MachineId, job: Job, pockets: List<Tool?> }

pub fn Shop.empty() -> Shop { Shop { tools: [], machines: [] } }

pub fn Shop.new_id(edit self) -> Int {
  @next_id += 1
  @next_id - 1
}

pub fn Shop.jobs(self) -> List<Job> {
  claim result == @all_jobs()

  @machines.flat_map(machine => machine.jobs()) + @waiting
}

// Those that are running, queued or waiting.
pub spec fn Shop.all_jobs(self) -> [Job] { jobs_on(@machines) + @waiting }

spec fn jobs_on(machines: [Machine]) -> [Job] { machines.flat_map(machine => machine.all_jobs()) }

// Those that are queued or waiting.
pub spec fn Shop.jobs_to_run(self) -> [Job] {
  @machines.flat_map(machine => machine.queue) + @waiting
}

pub fn Shop.job(self, id: JobId) -> Job? { @jobs().first_where(job => job.id == id) }

pub fn Shop.machine(self, id: MachineId) -> edit Machine? {
  @machines.first_where(machine => machine.id == id)
}

pub fn Shop.tool(self, id: ToolId) -> read Tool? { @tools.first_where(tool => tool.id == id) }

pub fn Shop.is_running(self, id: JobId) -> Bool {
  @machines.any(machine => machine.running?.job.id == id)
}

// The machine that has this job, queued or running.
pub fn Shop.home_of(self, id: JobId) -> MachineId? {
  @machines.first_where(machine => machine.jobs().any(job => job.id == id))?.id
}

pub fn Shop.plans(self, now: WorkMinute) -> List<Plan> {
  claim result.size == @machines.size
  claim every at, plan in result { plan == Plan(@machines[at], @shift, now) }

  @machines.map(machine => Plan(machine, @shift, now))
}

// What this much machine time is worth, to the nearest dollar.
pub fn Shop.dollars_for(self, minutes: Int) -> Int {
  claim -30 < result * 60 - minutes * @hourly_rate <= 30

  (minutes * @hourly_rate + 30).floor_div(60)
}

// What this much overtime costs extra, which is half the hourly rate, to the nearest dollar.
pub fn Shop.overtime_dollars(self, minutes: Int) -> Int {
  claim -60 < result * 120 - minutes * @hourly_rate <= 60

  (minutes * @hourly_rate + 60).floor_div(120)
}

// New usual hours count from the start of today.
pub fn Shop.set_usual_hours(edit self, hours: OpenHours, week: Week, now: WallTime) {
  claim self == Shop { ..old self, shift: @shift }
  claim @shift.opens == hours.opens and @shift.closes == hours.closes and @shift.week == week
  claim @has_had_the_time_of(old @shift, now)

  // A date becomes special just when a running job has had it, and its hours would change.
  spec was = old @shift
  spec fresh = Shift { ..was, opens: hours.opens, closes: hours.closes, week }
  claim every day: DayNumber {
    if day < now.day and @has_run_since(day) and fresh.hours_of(day) != was.hours_of(day) {
      @shift.special_days.get(day) == some(was.hours_of(day))
    } else {
      @shift.special_days.get(day) == was.special_days.get(day)
    }
  }

  earlier = copy @shift
  @shift = Shift { ..earlier, opens: hours.opens, closes: hours.closes, week }
  @keep_days_worked(earlier, now)
}

// The days that running jobs have had before today go back to the hours of `was`.
fn Shop.keep_days_worked(edit self, was: Shift, now: WallTime) {
  first = @machines.filter_map(machine => machine.running?.since.day).min() else return
  @shift.keep_days(was, first, now.day)
}

// Whether a job that's still running began on that day or before.
spec fn Shop.has_run_since(self, day: Int) -> Bool {
  any machine in @machines {
    machine.running is some(running) and running.since.day <= day
  }
}

// Whether each running job has had just as much time before today as it had by the hours `was`.
spec fn Shop.has_had_the_time_of(self, was: Shift, now: WallTime) -> Bool {
  every machine in @machines {
    if machine.running is some(running) and running.since.day < now.day {
      @shift.morning_of(now.day) - @shift.minute_at(running.since)
        == was.morning_of(now.day) - was.minute_at(running.since)
    }
  }
}

// Puts a job behind `rank` others on a machine, or among the waiting jobs if there's no such
// machine. It replaces any job with the same id.
pub fn Shop.place_job(edit self, job: Job, on: MachineId?, rank: Size) {
  claim if fails { identical(self, old self) } else { @jobs_to_run().has(job) }
  claim @tools == old @tools
  claim fails == (old @place_of(on) is some(at) and not (old @machines)[at].fits(job))
  claim if succeeds { @has_placed(job, on, rank, old self) }
  claim if succeeds { @has_gained(job, old @all_jobs()) }

  var changed = self
  changed.remove_job(job.id)
  spec cleared = changed.machines
  if on is some(id) and edit changed.machine(id) is some(machine) {
    machine.insert(rank, job)
  } else {
    changed.waiting.insert(min(rank, changed.waiting.size), job)
  }

  proof if old @place_of(on) is some(at) { added_to_one(job, at, cleared, changed.machines) }
  self = changed
}

// Which of the shop's machines is meant, counting from the left.
pub spec fn Shop.place_of(self, on: MachineId?) -> Int? {
  @machines.find_where(machine => machine.id == on)
}

// Whether this is `before` with the job at that rank and nowhere else, and all other jobs as they
// were.
pub spec fn Shop.has_placed(self, job: Job, on: MachineId?, rank: Size, before: Shop) -> Bool {
  home = before.place_of(on)
  waiting = all_but(job.id, before.waiting)
  @has_settings_of(before)
    and @waiting == (if home is none { inserted(job, rank, waiting) } else { waiting })
    and @machines.size == before.machines.size
    and every at, was in before.machines {
      queue = all_but(job.id, was.queue)
      @machines[at].queue == (if home == at { inserted(job, rank, queue) } else { queue })
        and @machines[at].running
          == (if was.running?.job.id == job.id { none } else { was.running })
        and @machines[at].is_set_up_as(was)
    }
}

// Whether this has the job once, and all the others in `before`, with none lost or doubled.
pub spec fn Shop.has_gained(self, job: Job, before: [Job]) -> Bool {
  is_permutation(@all_jobs(), all_but(job.id, before) + [job])
}

// Whether the two differ only in their machines and jobs.
pub spec fn Shop.has_settings_of(self, other: Shop) -> Bool {
  self == Shop { ..other, machines: @machines, waiting: @waiting }
}

// A job that stays where it was keeps its rank, and any other goes last.
pub fn Shop.save_job(edit self, job: Job, on: MachineId?) {
  claim if succeeds { @jobs_to_run().has(job) }
  claim @tools == old @tools
  claim if fails { identical(self, old self) }
  claim if succeeds { @has_placed(job, on, old @rank_kept_by(job, on), old self) }
  claim if succeeds { @has_gained(job, old @all_jobs()) }

  list = if on is some(id) and @machine(id) is some(machine) { machine.queue } else { @waiting }
  rank = list.find_where(other => other.id == job.id) else list.size
  @place_job(job, on, rank)
}

spec fn Shop.rank_kept_by(self, job: Job, on: MachineId?) -> Size {
  list = if @place_of(on) is some(at) { @machines[at].queue } else { @waiting }
  list.find_where(other => other.id == job.id) else list.size
}

pub fn Shop.remove_job(edit self, id: JobId) {
  claim @all_jobs() == all_but(id, old @all_jobs())
  claim @waiting == all_but(id, old @waiting) and @has_settings_of(old self)
  claim @machines.size == old @machines.size
  claim every at, was in old @machines { @machines[at].is_without(id, was) }

  @waiting.retain(job => job.id != id)
  for edit machine in @machines { machine.remove(id) }
  proof gone_from_each(id, old @machines, @machines)
}

// Remembers these jobs' sheets, and forgets those of jobs that have gone.
pub fn Shop.note_printed(edit self, on: MachineId, turns: [Turn]) {
  claim self == Shop { ..old self, printed: @printed }

  ids = Set.of(@jobs().map(job => job.id))
  @printed.retain((id, _) => ids.has(id))
  for turn in turns { @printed[turn.job.id] = Printout(on, turn, @tools) }
}

// Whether a queued job's sheet has been printed, and would now be printed differently.
pub fn Shop.is_stale(self, on: MachineId, turn: Turn) -> Bool {
  @printed.get(turn.job.id) is some(paper) and not paper.matches(Printout(on, turn, @tools))
}

// Paper that isn't stale puts the very tools in each pocket that it did when it was printed,
// whatever has happened to the crib since.
pub proof fn fresh_paper_means_the_same_tools(
  shop: Shop,
  on: MachineId,
  turn: Turn,
  was_on: MachineId,
  printed: Turn,
  crib: [Tool],
) {
  require Printout(was_on, printed, crib) returns _ and shop.is_stale(on, turn) returns _
  require shop.printed.get(turn.job.id) == Printout(was_on, printed, crib)
  require not shop.is_stale(on, turn)
  claim on == was_on and turn.swaps == printed.swaps
  claim every at, pocket in printed.pockets {
    if pocket is some(tool) and printed.job.tools.has(tool) and not printed.loads(tool) {
      at < turn.pockets.size and turn.pockets[at] == tool and turn.job.tools.has(tool)
    }
  }
}

pub fn Shop.replace_with(edit self, other: Shop) { self = Shop { ..other, edition: @edition + 1 } }

// Undo and Redo can't take back a sheet of paper, or the ids of the job and machine that it's for.
pub fn Shop.revert_to(edit self, other: Shop) {
  claim self == Shop { ..other, printed: @printed, next_id: @next_id }
  claim if other.edition == old @edition {
    @next_id >= max(other.next_id, old @next_id) and every id: JobId {
      @printed.get(id) == ((old @printed).get(id) else other.printed.get(id))
    }
  } else {
    self == other
  }

  var reverted = other
  if other.edition == @edition {
    for id, paper in @printed { reverted.printed[id] = paper }
    reverted.next_id = max(other.next_id, @next_id)
  }

  self = reverted
}

// Steps forward to `next`, unless that would start a job whose printed sheet is stale.
pub fn Shop.redo(edit self, next: Shop, now: WallTime) {
  claim fails
    == (next.edition == old @edition and any machine in old @machines {
      any turn in plan.plan_queue(machine, old @shift, (old @shift).work_minute(now)) {
        next.is_running(turn.job.id) and (old self).is_stale(machine.id, turn)
      }
    })

  claim if fails { identical(self, old self) }
  claim if succeeds {
    self == Shop { ..next, shift: @shift, printed: @printed, next_id: @next_id }
  }

  claim if succeeds and next.edition == old @edition {
    every id: JobId {
      @printed.get(id) == ((old @printed).get(id) else next.printed.get(id))
    }
  }

  claim if succeeds {
    if next.edition == old @edition and not next.shift.has_usual_hours_of(old @shift) {
      @shift.has_usual_hours_of(next.shift) and @has_had_the_time_of(old @shift, now)
    } else {
      @shift == next.shift
    }
  }

  if next.edition != @edition { return @revert_to(next) }
  for machine in @machines {
    for turn in plan.plan_queue(machine, @shift, @shift.work_minute(now)) {
      if next.is_running(turn.job.id) and @is_stale(machine.id, turn) {
        fail StaleSheet { job: turn.job.name }
      }
    }
  }

  // New hours may be redone on a later day than they were saved.
  earlier = copy @shift
  @revert_to(next)
  if not @shift.has_usual_hours_of(earlier) { @keep_days_worked(earlier, now) }
}

pub fn Shop.listing(self, on: MachineId, turn: Turn) -> Listing {
  Listing { machine: on, job: turn.job, pockets: @tools_in(turn.pockets) }
}

fn Shop.tools_in(self, pockets: [Pocket]) -> List<Tool?> {
  pockets.map(pocket => @tools.first_where(tool => tool.id == pocket))
}

// Returns whether a job was started. One whose printed sheet is stale needs a listing to be
// `agreed`.
pub fn Shop.start_next(
  edit self,
  on: MachineId,
  now: WallTime,
  agreed: Listing? = none,
) -> ignorable Bool {
  claim @all_jobs() == old @all_jobs()
  claim @machines.size == old @machines.size
  claim every at, was in old @machines {
    if old @place_of(on) == at and was.running is none and was.queue.size > 0 {
      sheet = plan.plan_queue(was, old @shift, (old @shift).work_minute(now))[0]
      result
        == if agreed is none {
          not (old self).is_stale(on, sheet)
        } else {
          agreed == (old self).listing(on, sheet)
        }
    }
  }

  claim every at, was in old @machines {
    if result and old @place_of(on) == at {
      was.running is none
        and was.queue.size > 0
        and @machines[at].running is some(running)
        and running.job == was.queue[0]
        and running.since == now
        and @machines[at].pockets == tooling.set_up(was.pockets, was.needs())
        and tooling.lists_the_changes(running.swaps, was.pockets, @machines[at].pockets)
    } else {
      @machines[at] == was
    }
  }

  // No locked tool is taken out, moved or freed.
  claim every at, was in old @machines {
    was.keeps_locks_in(@machines[at].pockets) and @machines[at].locked == was.locked
  }

  // The page never records another job or other pockets than those that the person agreed to.
  claim if result and agreed is some(listed) {
    any machine in @machines {
      machine.id == listed.machine
        and machine.running?.job == listed.job
        and @tools_in(machine.pockets) == listed.pockets
    }
  }

  at = @machines.find_where(machine => machine.id == on) else return false
  if @machines[at].running is not none { return false }
  turns = plan.plan_queue(@machines[at], @shift, @shift.work_minute(now))
  next = turns.first() else return false
  may_start = if agreed is some(listed) {
    listed == @listing(on, next)
  } else {
    not @is_stale(on, next)
  }

  if may_start { @machines[at].start_next(now) }
  may_start
}

pub fn Shop.save_machine(
  edit self,
  id: MachineId,
  name: Str,
  swap_minutes: Minutes,
  pockets: [Pocket],
  locked: [ToolId] = [],
) {
  require locked.all(tool => pockets.has(tool))
  claim @all_jobs() == old @all_jobs()
  claim if fails { self == old self }
  claim if succeeds {
    any saved in @machines {
      saved.id == id
        and saved.name == name
        and saved.swap_minutes == swap_minutes
        and saved.pockets == pockets
        and saved.locked == locked
    }
  }

  // Every other machine stays as it was, locks and all.
  claim every at, was in old @machines { was.id == id or @machines.get(at) == was }

  if edit @machine(id) is some(machine) {
    machine.set_pockets(pockets, locked: locked)
    machine.name = name
    machine.swap_minutes = swap_minutes
  } else {
    @machines.push(Machine(id, name, swap_minutes, pockets, locked: locked))
  }
}

// The machine's jobs wait for another.
pub fn Shop.remove_machine(edit self, id: MachineId) {
  claim is_permutation(@all_jobs(), old @all_jobs())
  claim if old @place_of(id) is some(at) {
    @machines == (old @machines)[..at] + (old @machines)[at + 1..]
      and @waiting == old @waiting + (old @machines)[at].all_jobs()
  } else {
    self == old self
  }

  at = @machines.find_where(machine => machine.id == id) else return
  @waiting.append(@machines.remove(at).jobs())
}

pub fn Shop.free_tool_number(self) -> ToolNumber {
  var number = 1
  while @tools.any(tool => tool.number == number) { number += 1 }

  number
}

pub fn Shop.add_tool(edit self, number: ToolNumber, name: Str) -> Tool {
  require not @tools.any(tool => tool.number == number)

  added = Tool { id: @new_id(), number, name }
  @tools.push(added)
  @tools.sort_by(it => it.number)
  added
}

pub fn Shop.save_tool(edit self, tool: Tool) {
  claim self == Shop { ..old self, tools: @tools }
  claim fails == any other in old @tools { other.number == tool.number and other.id != tool.id }
  claim if fails {
    @tools == old @tools
  } else {
    is_permutation(@tools, (old @tools).filter(other => other.id != tool.id) + [tool])
  }

  if @tools.first_where(it => it.number == tool.number and it.id != tool.id) is some(other) {
    fail CribRefusal.number_is_taken(other)
  }

  @tools.retain(other => other.id != tool.id)
  @tools.push(tool)
  @tools.sort_by(it => it.number)
}

pub fn Shop.remove_tool(edit self, tool: Tool) {
  claim self == Shop { ..old self, tools: @tools }
  claim @tools == if fails { old @tools } else { (old @tools).filter(other => other.id != tool.id) }

  // No job is ever left needing a tool that has gone from the crib.
  claim if succeeds {
    every job in @all_jobs() { not job.tools.has(tool.id) }
  }

  if @tools_in_use().has(tool.id) { fail CribRefusal.tool_is_in_use(tool) }
  @tools.retain(other => other.id != tool.id)
}

// Those that a job needs, a machine holds, or a running job's setup sheet says to remove.
fn Shop.tools_in_use(self) -> Set<ToolId> {
  claim every job in @all_jobs() {
    every tool in job.tools { result.has(tool) }
  }

  var used = Set.of(@jobs().flat_map(job => job.tools))
  for machine in @machines {
    used.extend(machine.pockets.filter_map(pocket => pocket))
    if machine.running is some(running) {
      used.extend(running.swaps.filter_map(swap => swap.removed))
    }
  }

  used
}

// Whether ids and tool numbers are unique, and every tool that's mentioned is in the crib.
pub fn Shop.is_consistent(self) -> Bool {
  claim if result { @all_jobs().all_distinct(job => job.id) }

  jobs = @jobs()
  ids = @tools.map(it => it.id) + @machines.map(it => it.id) + jobs.map(it => it.id)
  are_unique(ids)
    and ids.all(id => id < @next_id)
    and are_unique(@tools.map(tool => Int(tool.number)))
    and jobs.all(job => are_unique(job.tools))
    and @machines.all(machine => are_unique(machine.locked))
    and @tools_in_use().all(id => @tool(id) is not none)
}

fn are_unique(numbers: [Int]) -> Bool { Set.of(numbers).size == numbers.size }

pub fn Shop.read(text: Str) -> Shop? {
  claim if result is some(shop) { shop.all_jobs().all_distinct(job => job.id) }

  shop = try json.try_decode<Shop>(text)
  if shop.is_consistent() { shop } else { none }
}

proof fn gone_from_each(id: JobId, before: [Machine], after: [Machine]) {
  require after.size == before.size
  require every at, was in before { after[at].all_jobs() == all_but(id, was.all_jobs()) }
  claim jobs_on(after) == all_but(id, jobs_on(before))

  if before.size > 0 {
    gone_from_each(id, before[..before.size - 1], after[..after.size - 1])
  }
}

proof fn added_to_one(job: Job, home: Int, before: [Machine], after: [Machine]) {
  require 0 <= home < before.size and after.size == before.size
  require every at, was in before { at == home or after[at] == was }
  require is_permutation(after[home].all_jobs(), before[home].all_jobs() + [job])
  claim is_permutation(jobs_on(after), jobs_on(before) + [job])

  (left, right) = (jobs_on(before[..home]), jobs_on(before[home + 1..]))
  prove jobs_on(before) == left + before[home].all_jobs() + right by { split_around(home, before) }

  // The jobs on either side of that machine are the same as before.
  prove jobs_on(after) == left + after[home].all_jobs() + right by { split_around(home, after) }
}

proof fn split_around(at: Int, machines: [Machine]) {
  require 0 <= at < machines.size
  claim jobs_on(machines)
    == jobs_on(machines[..at]) + machines[at].all_jobs() + jobs_on(machines[at + 1..])
}
