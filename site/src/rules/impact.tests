import ./job { Job }
import ./plan { plan_queue }
import ./samples { job_with, mill_with, monday_morning, seven_to_three }

fn turns_of(queue: [Job]) -> List<Turn> {
  plan_queue(mill_with([1], queue), seven_to_three, monday_morning)
}

test "jobs that turn late, get later and are rescued are told apart" {
  first = job_with(1, [1])
  tight = job_with(2, [1], hours: 6, due: 4)
  overdue = job_with(3, [1], due: 1)
  urgent = job_with(4, [2], hours: 2, due: 4)
  impact = Impact.between(
    turns_of([first, tight, overdue, urgent]),
    turns_of([first, urgent, tight, overdue]),
  )

  expect impact.extra_swaps == 1 and impact.extra_setup_minutes == 10
  expect impact.delayed().map(slip => slip.minutes) == [140, 140]
  expect impact.made_late() == ["Job 2"]
  expect impact.made_later() == ["Job 3"]
  expect impact.rescued() == ["Job 4"]
}
