import ./samples { job_with, mill_with, monday_morning, on_january, seven_to_three }

fn finishes(machine: Machine, minutes_in: Int = 0) -> List<Int> {
  turns = plan_queue(machine, seven_to_three, monday_morning + minutes_in)
  turns.map(turn => turn.finish - monday_morning)
}

test "each job waits for the last, and then for its own swaps and fixture" {
  second = Job { ..job_with(2, [3, 4]), fixture_minutes: 15 }
  mill = mill_with([1, none], [job_with(1, [1, 2]), second, job_with(3, [4], hours: 2)])
  turns = plan_queue(mill, seven_to_three, monday_morning)
  expect turns.map(turn => turn.setup_minutes) == [10, 35, 0]
  expect count_swaps(turns) == 3
  expect finishes(mill) == [70, 165, 285]
}

test "a job that ends at closing time on its due date is on time, and one swap makes it late" {
  job = job_with(1, [1], hours: 8, due: 4)
  expect not plan_queue(mill_with([1], [job]), seven_to_three, monday_morning)[0].is_late()
  expect plan_queue(mill_with([2], [job]), seven_to_three, monday_morning)[0].is_late()
}

test "the queue waits for the running job, and slips only once that runs over" {
  var mill = mill_with([none], [job_with(1, [1]), job_with(2, [1])])
  mill.start_next(on_january(4, 7))
  expect finishes(mill) == [130]
  expect finishes(mill, minutes_in: 70) == [130]
  expect finishes(mill, minutes_in: 100) == [160]
}

test "an empty queue has an empty plan" { expect finishes(mill_with([1], [])).is_empty() }

test "the usual rule chooses among the tools that aren't locked" {
  queue = [job_with(1, [1, 4]), job_with(2, [2, 3]), job_with(3, [1, 5]), job_with(4, [5, 9])]
  turns = plan_queue(mill_with([1, 2, 3, 9], queue, locked: [9]), seven_to_three, monday_morning)
  expect turns.map(turn => turn.pockets) == [[1, 4, 3, 9], [1, 2, 3, 9], [1, 5, 3, 9], [1, 5, 3, 9]]
  expect turns.map(turn => turn.job) == queue and count_swaps(turns) == 3
}

// The job began by changing 9 for 4 and 2 for 5, and loading 6 into the empty third pocket.
fn lines_left(pockets: [Pocket], locked: [ToolId]) -> List<ToolId> {
  var mill = mill_with([9, 2, none], [job_with(1, [6, 4, 5])])
  mill.start_next(on_january(4, 7))
  mill.set_pockets(pockets, locked: locked)
  turn = Plan(mill, seven_to_three, monday_morning).running else panic("it was started")
  expect turn.finish == monday_morning + 90
  turn.swaps.map(swap => swap.loaded)
}

test "a running job's sheet drops just the lines that the pockets contradict, locked or not" {
  expect lines_left([4, 5, 6, 7, none], []) == [4, 5, 6]
  expect lines_left([4, 5, 6, 7], [4, 5, 6]) == [4, 5, 6]
  expect lines_left([7, 5, 6, 4, 9], []) == [5, 6]
  expect lines_left([4, 5, 6, 9], [4, 5, 6]) == [5, 6]
  expect lines_left([4, 5, 6, 9], [9]) == [5, 6]
  expect lines_left([4, 5, 7, 6], [7]) == [4, 5]
  expect lines_left([4, none, 6, 5], [5]) == [4, 6]
}
