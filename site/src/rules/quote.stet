// What it costs to fit a job into a queue, compared with the same queue without it.
import ./impact { Impact, has_turned_late }
import ./job { Job }
import ./machine { Machine, all_but, inserted }
import ./plan { Turn, done_at, plan_queue, sheet_lines }
import ./shift { Shift, WorkMinute }

// The job runs behind `rank` others. `impact` includes the job's own setup.
pub data Quote { rank: Size, turn: Turn, impact: Impact }

// The swaps that the job adds to other jobs' setups. It's negative if it loads tools for them.
pub fn Quote.knock_on_swaps(self) -> Int { @impact.extra_swaps - @turn.swaps.size }

// How much longer the machine takes to get through all its work.
pub fn Quote.machine_minutes(self) -> Int { @impact.extra_setup_minutes + @turn.job.run_minutes }

// Returns none if the machine has too few pockets. The job may be in the queue already.
pub fn quote_at(machine: Machine, job: Job, rank: Size, shift: Shift, now: WorkMinute) -> Quote? {
  claim (result is none) == (rank >= count_places(machine, job))
  claim if result is some(quote) {
    quote.rank == rank and quote.turn.job == job and any without: Machine {
      without.is_without(job.id, machine) and any placed: Machine {
        placed.is_with(job, rank, without) and quote.compares(without, placed, shift, now)
      }
    }
  }

  var trial = copy machine
  trial.remove(job.id)
  spec lacking = trial
  before = plan_queue(trial, shift, now)
  trial.insert(rank, job) catch _ { return none }
  after = plan_queue(trial, shift, now)
  price = Quote { rank, turn: try after.get(rank), impact: Impact.between(before, after) }
  prove price.turn.job == job
  prove plan.run_time(trial.queue) == plan.run_time(lacking.queue) + job.run_minutes
  prove price.machine_minutes()
    == done_at(after, trial, shift, now) - done_at(before, lacking, shift, now)
  prove price.knock_on_swaps()
      == sheet_lines(after[..rank] + after[rank + 1..]) - sheet_lines(before) by {
    lines_around(rank, after)
  }

  proof if lacking.queue.all_distinct(it => it.id) {
    keeps_deadlines(job, rank, before, after, shift)
  }

  prove price.compares(lacking, trial, shift, now)
  price
}

// The job can go in front of any other job or last, if it fits the machine at all.
spec fn count_places(machine: Machine, job: Job) -> Int {
  if machine.fits(job) { all_but(job.id, machine.queue).size + 1 } else { 0 }
}

// Whether the quote's figures are the differences between the two machines' plans. Jobs are
// matched by id, and the page never loads or saves a shop in which two have the same.
spec fn Quote.compares(
  self,
  without: Machine,
  placed: Machine,
  shift: Shift,
  now: WorkMinute,
) -> Bool {
  before = plan_queue(without, shift, now)
  after = plan_queue(placed, shift, now)
  @rank < after.size
    and @turn == after[@rank]
    and @impact == Impact.between(before, after)
    and @impact.extra_swaps == sheet_lines(after) - sheet_lines(before)
    and @knock_on_swaps() == sheet_lines(after[..@rank] + after[@rank + 1..]) - sheet_lines(before)
    and @machine_minutes()
      == done_at(after, placed, shift, now) - done_at(before, without, shift, now)
    and if without.queue.all_distinct(job => job.id) {
      @impact.made_late()
        == after.filter(turn => has_turned_late(turn, before)).map(turn => turn.job.name)
    }
}

// A quote for every place in the queue, from first to last.
pub fn quotes(machine: Machine, job: Job, shift: Shift, now: WorkMinute) -> List<Quote> {
  claim result.size == count_places(machine, job)
  claim every rank, quote in result { quote_at(machine, job, rank, shift, now) == quote }

  var found = List<Quote>()
  for rank in 0..=machine.queue.size {
    found.push(quote_at(machine, job, rank, shift, now) else break)
  }

  found
}

// The best place gets the job out on time, or as nearly as it can. After that it makes the fewest
// other jobs late, then takes the fewest swaps, and then holds up the fewest jobs.
pub fn best(prices: [Quote]) -> Quote? {
  claim (result is none) == prices.is_empty()
  claim if result is some(chosen) {
    prices.has(chosen) and every other in prices { not other.beats(chosen) }
  }

  // The job is never sent out late when some place would have got it out on time.
  claim if result is some(chosen) and chosen.turn.is_late() {
    every other in prices { other.turn.is_late() }
  }

  prices.min_by(quote => {
    minutes_late = max(0, quote.turn.finish - quote.turn.deadline)
    (minutes_late, quote.impact.made_late().size, quote.impact.extra_swaps, -quote.rank)
  })
}

spec fn Quote.beats(self, other: Quote) -> Bool {
  if @overdue() != other.overdue() { return @overdue() < other.overdue() }
  (hurt, other_hurt) = (@impact.made_late().size, other.impact.made_late().size)
  if hurt != other_hurt { return hurt < other_hurt }
  if @impact.extra_swaps != other.impact.extra_swaps {
    return @impact.extra_swaps < other.impact.extra_swaps
  }

  @rank > other.rank
}

spec fn Quote.overdue(self) -> Int {
  if @turn.finish > @turn.deadline { @turn.finish - @turn.deadline } else { 0 }
}

// The page can't tell a lathe from a mill, so it guesses the machine that already has the most of
// the job's tools, either loaded or in its other jobs.
pub fn likeliest_machine(machines: [Machine], job: Job) -> read Machine? {
  machines.max_by(machine => {
    needed = machine.needs().flatten()
    (machine.fits(job), job.tools.count(tool => machine.pockets.has(tool) or needed.has(tool)))
  })
}

proof fn lines_around(rank: Size, turns: [Turn]) {
  require rank < turns.size
  claim sheet_lines(turns)
    == sheet_lines(turns[..rank] + turns[rank + 1..]) + turns[rank].swaps.size
}

// Putting a job into a queue changes no other job's deadline.
proof fn keeps_deadlines(job: Job, rank: Size, before: [Turn], after: [Turn], shift: Shift) {
  spec jobs = before.map(turn => turn.job)

  require jobs.all_distinct(it => it.id) and every other in jobs { other.id != job.id }
  require after.map(turn => turn.job) == inserted(job, rank, jobs)
  require every turn in before { turn.deadline == shift.deadline(turn.job.due) }
  require every turn in after { turn.deadline == shift.deadline(turn.job.due) }

  claim impact.have_same_deadlines(before, after)
}
