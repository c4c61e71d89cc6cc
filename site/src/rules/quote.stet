// What it costs to fit a job into a queue, compared with the same queue without it.
import ./impact { Impact }
import ./job { Job }
import ./machine { Machine }
import ./plan { Turn, plan_queue }
import ./shift { Shift, WorkMinute }

// The job runs behind `rank` others. `impact` includes the job's own setup.
pub data Quote { rank: Size, turn: Turn, impact: Impact }

// The swaps that the job adds to other jobs' setups. It's negative if it loads tools for them.
pub fn Quote.knock_on_swaps(self) -> Int { @impact.extra_swaps - @turn.swaps.size }

// How much longer the machine takes to get through all its work.
pub fn Quote.machine_minutes(self) -> Int { @impact.extra_setup_minutes + @turn.job.run_minutes }

// Returns none if the machine has too few pockets. The job may be in the queue already.
pub fn quote_at(machine: Machine, job: Job, rank: Size, shift: Shift, now: WorkMinute) -> Quote? {
  var trial = copy machine
  trial.remove(job.id)
  before = plan_queue(trial, shift, now)
  trial.insert(rank, job) catch _ { return none }
  after = plan_queue(trial, shift, now)
  Quote { rank, turn: try after.get(rank), impact: Impact.between(before, after) }
}

// A quote for every place in the queue, from first to last.
pub fn quotes(machine: Machine, job: Job, shift: Shift, now: WorkMinute) -> List<Quote> {
  var found = List<Quote>()
  for rank in 0..=machine.queue.size {
    found.push(quote_at(machine, job, rank, shift, now) else break)
  }

  found
}

// The best place gets the job out on time, or as nearly as it can. After that it makes the fewest
// other jobs late, then takes the fewest swaps, and then holds up the fewest jobs.
pub fn best(offered: [Quote]) -> Quote? {
  offered.min_by(quote => {
    minutes_late = max(0, quote.turn.finish - quote.turn.deadline)
    (minutes_late, quote.impact.made_late().size, quote.impact.extra_swaps, -quote.rank)
  })
}

// The page can't tell a lathe from a mill, so it guesses the machine that already has the most of
// the job's tools, either loaded or in its other jobs.
pub fn likeliest_machine(machines: [Machine], job: Job) -> read Machine? {
  machines.max_by(machine => {
    needed = machine.needs().flatten()
    (machine.fits(job), job.tools.count(tool => machine.pockets.has(tool) or needed.has(tool)))
  })
}
