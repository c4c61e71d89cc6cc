import ./job { Job }
import ./samples { job_with, mill_with, monday_morning, seven_to_three }

fn moves(machine: Machine) -> List<(Int, Int, Int)> {
  suggestions(machine, seven_to_three, monday_morning)
    .map(it => (Int(it.from), Int(it.to), it.swaps_saved))
}

// The middle job makes the mill change both its tools, and then change them back.
fn sandwich(middle: Job) -> Machine {
  mill_with([1, 2], [job_with(1, [1, 2]), middle, job_with(3, [1, 2], hours: 5)])
}

test "jobs that share tools are brought together, with the largest saving first" {
  expect moves(sandwich(job_with(2, [3, 4]))) == [(2, 1, 2), (2, 0, 2)]
}

test "a saving isn't suggested if it makes a job late by a minute" {
  // After six hours of other work and two swaps, Monday has 100 minutes left.
  due_today = job_with(2, [3, 4], due: 4)
  expect moves(sandwich(Job { ..due_today, run_minutes: 100 })).size == 2
  expect moves(sandwich(Job { ..due_today, run_minutes: 101 })).is_empty()
}

test "a job that's late either way doesn't block a saving" {
  expect moves(sandwich(job_with(2, [3, 4], due: 1))).size == 2
}

test "a rush job is never pushed back, however much time it has" {
  expect moves(sandwich(Job { ..job_with(2, [3, 4]), is_rush: true })).is_empty()
}

test "a suggestion that time has overtaken isn't followed" {
  var mill = sandwich(Job { ..job_with(2, [3, 4], due: 4), run_minutes: 100 })
  expect not follow(edit mill, 2, 1, seven_to_three, monday_morning + 1)
  expect follow(edit mill, 2, 1, seven_to_three, monday_morning)
  expect mill.queue.map(job => job.id) == [1, 3, 2]
}

type Tool = Int where 1 <= it <= 5
type Hours = Int where 1 <= it <= 6
type Due = Int where 3 <= it <= 9

test "every nearby move that's safe and saves swaps is found" (
  drawn: List<(Tool, Tool, Hours, Due)>,
) {
  var jobs = List<Job>()
  for id, (first, second, hours, due) in drawn.first_items(7) {
    jobs.push(job_with(id, [first, second], hours: hours, due: due))
  }

  mill = mill_with([none, none], jobs)
  before = plan_queue(mill, seven_to_three, monday_morning)
  suggested = suggestions(mill, seven_to_three, monday_morning).map(it => it.turns)
  for from in 0..jobs.size {
    for to in max(0, from - 3)..min(jobs.size, from + 4) {
      after = plan_queue(mill.reordered(from, to), seven_to_three, monday_morning)
      is_safe = after.all(turn => before[turn.job.id].is_late() or not turn.is_late())
      expect suggested.has(after) == (is_safe and count_swaps(after) < count_swaps(before))
    }
  }
}
