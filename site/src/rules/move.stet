// Looks for a place in its queue where a late job is on time, and no promise is broken.
import ./job { JobId }
import ./machine { Machine }
import ./plan { Turn, count_swaps, plan_queue }
import ./shift { Shift, WorkMinute }
import ./suggest { breaks_a_promise, keeps_promises }

// Move the job at rank `from` to rank `to`. `turns` is the plan once that's done.
pub data Move { from: Size, to: Size, turns: List<Turn> }

// Returns none if the job isn't queued on this machine, isn't late, or has nowhere to go.
pub fn best_move(machine: Machine, id: JobId, shift: Shift, now: WorkMinute) -> Move? {
  claim if result is some(move) {
    move.from < machine.queue.size
      and machine.queue[move.from].id == id
      and move.to < machine.queue.size
      and move.turns == plan_queue(machine.reordered(move.from, move.to), shift, now)
      and is_safe_and_on_time(move.from, move.to, machine, shift, now)
  }

  // Of all such places, it has the fewest swaps, and then is the latest.
  claim if machine.queue.find_where(job => job.id == id) is some(from)
      and plan_queue(machine, shift, now)[from].is_late() {
    every to in 0..machine.queue.size {
      if is_safe_and_on_time(from, to, machine, shift, now) {
        result is some(move) and move.is_as_good_as(from, to, machine, shift, now)
      }
    }
  }

  before = plan_queue(machine, shift, now)
  from = try machine.queue.find_where(job => job.id == id)
  if not before[from].is_late() { return none }
  var best: Move? = none
  for to in 0..before.size {
    turns = plan_queue((copy machine).reordered(from, to), shift, now)
    if turns[to].is_late() or breaks_a_promise(before, turns) { continue }
    if best is some(earlier) and count_swaps(earlier.turns) < count_swaps(turns) { continue }
    best = Move { from, to, turns }
  }

  best
}

// Makes the move only if it's still just what would be offered. Returns whether it did.
pub fn make(edit machine: Machine, id: JobId, shown: Move, shift: Shift, now: WorkMinute) -> Bool {
  claim result == (best_move(old machine, id, shift, now) == shown)
  claim if not result { identical(machine, old machine) }
  claim if result {
    identical(machine, (old machine).reordered(shown.from, shown.to))
      and plan_queue(machine, shift, now) == shown.turns
  }

  // The job is then on time, no job that was on time is late, and no rush job is delayed.
  claim if result {
    after = plan_queue(machine, shift, now)
    after[shown.to].job.id == id
      and after[shown.to].finish <= after[shown.to].deadline
      and keeps_promises(plan_queue(old machine, shift, now), after)
  }

  if best_move(machine, id, shift, now) != shown { return false }
  machine = machine.reordered(shown.from, shown.to)
  true
}

spec fn is_safe_and_on_time(
  from: Size,
  to: Size,
  machine: Machine,
  shift: Shift,
  now: WorkMinute,
) -> Bool {
  if from >= machine.queue.size or to >= machine.queue.size { return false }
  after = plan_queue(machine.reordered(from, to), shift, now)
  after[to].finish <= after[to].deadline and keeps_promises(plan_queue(machine, shift, now), after)
}

spec fn Move.is_as_good_as(
  self,
  from: Size,
  to: Size,
  machine: Machine,
  shift: Shift,
  now: WorkMinute,
) -> Bool {
  if from >= machine.queue.size or to >= machine.queue.size { return false }
  other = count_swaps(plan_queue(machine.reordered(from, to), shift, now))
  count_swaps(@turns) < other or (count_swaps(@turns) == other and @to >= to)
}
