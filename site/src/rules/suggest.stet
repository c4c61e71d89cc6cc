// Looks for small changes to a queue that save swaps and break no promise.
import ./machine { Machine }
import ./plan { Turn, count_swaps, plan_queue }
import ./shift { Shift, WorkMinute }

// The ranking is the machinist's, so a suggestion only moves one job, by at most this many places.
pub const reach = 3

// Move the job at rank `from` to rank `to`. `turns` is the plan once that's done.
pub data Suggestion { from: Size, to: Size, swaps_saved: Int, turns: List<Turn> }

// Returns those that save the most first, and then the shortest moves.
pub fn suggestions(machine: Machine, shift: Shift, now: WorkMinute) -> List<Suggestion> {
  claim every suggestion in result { is_sound(suggestion, machine, shift, now) }
  claim every from in 0..machine.queue.size {
    every to in 0..machine.queue.size {
      if is_worth_suggesting(from, to, machine, shift, now) { has_move(result, from, to) }
    }
  }

  claim every at in 1..result.size { result[at - 1].swaps_saved >= result[at].swaps_saved }

  before = plan_queue(machine, shift, now)
  var found = List<Suggestion>()
  for from in 0..before.size {
    invariant every suggestion in found { is_sound(suggestion, machine, shift, now) }
    invariant every done in 0..from {
      every to in 0..before.size {
        if is_worth_suggesting(done, to, machine, shift, now) { has_move(found, done, to) }
      }
    }

    for to in max(0, from - reach)..min(before.size, from + reach + 1) {
      invariant every suggestion in found { is_sound(suggestion, machine, shift, now) }
      invariant every done in 0..from {
        every other in 0..before.size {
          if is_worth_suggesting(done, other, machine, shift, now) { has_move(found, done, other) }
        }
      }

      invariant every done in 0..min(to, before.size) {
        if is_worth_suggesting(from, done, machine, shift, now) { has_move(found, from, done) }
      }

      // Moving a job down one place is the same as moving the next one up.
      if to == from or to == from + 1 { continue }
      turns = plan_queue((copy machine).reordered(from, to), shift, now)
      swaps_saved = count_swaps(before) - count_swaps(turns)
      if swaps_saved > 0 and not breaks_a_promise(before, turns) {
        // Moving a job only reorders the queue, so both plans have the same jobs.
        prove keeps_promises(before, turns)
        found.push(Suggestion { from, to, swaps_saved, turns })
      }
    }
  }

  found.sort_by(it => (-it.swaps_saved, (it.from - it.to).abs()))
  found
}

// Time passes between seeing a suggestion and taking it, so this makes the move only if it's still
// suggested. Returns whether it did.
pub fn follow(edit machine: Machine, from: Size, to: Size, shift: Shift, now: WorkMinute) -> Bool {
  claim result == is_worth_suggesting(from, to, old machine, shift, now)
  claim if result {
    identical(machine, (old machine).reordered(from, to))
      and is_permutation(machine.queue, (old machine).queue)
  }

  claim if not result { identical(machine, old machine) }
  claim if result {
    keeps_promises(plan_queue(old machine, shift, now), plan_queue(machine, shift, now))
  }

  if not suggestions(machine, shift, now).any(it => it.from == from and it.to == to) {
    return false
  }

  machine = machine.reordered(from, to)
  true
}

spec fn has_move(found: [Suggestion], from: Int, to: Int) -> Bool {
  any it in found { it.from == from and it.to == to }
}

// A move down by one place is left out, since it's suggested as the next job's move up.
spec fn is_worth_suggesting(
  from: Size,
  to: Size,
  machine: Machine,
  shift: Shift,
  now: WorkMinute,
) -> Bool {
  if from >= machine.queue.size or to >= machine.queue.size { return false }
  before = plan_queue(machine, shift, now)
  after = plan_queue(machine.reordered(from, to), shift, now)
  to - from is -3 | -2 | -1 | 2 | 3
    and count_swaps(after) < count_swaps(before)
    and keeps_promises(before, after)
}

pub fn breaks_a_promise(before: [Turn], after: [Turn]) -> Bool {
  before.any(was => after.any(turn => turn.job.id == was.job.id and is_let_down(was, turn)))
}

fn is_let_down(before: Turn, after: Turn) -> Bool {
  (after.is_late() and not before.is_late())
    or (before.job.is_rush and after.finish > before.finish)
}

spec fn is_sound(it: Suggestion, machine: Machine, shift: Shift, now: WorkMinute) -> Bool {
  before = plan_queue(machine, shift, now)
  it.from < machine.queue.size
    and it.to < machine.queue.size
    and it.to - it.from is -3 | -2 | -1 | 2 | 3
    and it.turns == plan_queue(machine.reordered(it.from, it.to), shift, now)
    and it.swaps_saved == count_swaps(before) - count_swaps(it.turns)
    and it.swaps_saved > 0
    and keeps_promises(before, it.turns)
}

// Every job is still planned, none that was on time is now late, and no rush job finishes any
// later.
pub spec fn keeps_promises(before: [Turn], after: [Turn]) -> Bool {
  is_permutation(after.map(turn => turn.job), before.map(turn => turn.job))
    and every was in before {
      every turn in after {
        turn.job.id != was.job.id
          or ((was.finish > was.deadline or turn.finish <= turn.deadline)
            and (not was.job.is_rush or turn.finish <= was.finish))
      }
    }
}
