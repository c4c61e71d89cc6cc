import ./samples { job_with, mill_with, monday_morning, seven_to_three }

// Both of the mill's jobs use the tools that are in it, and they fill Monday.
fn quotes_for(job: Job, second_is_due: Int = 29) -> List<Quote> {
  queue = [job_with(1, [1, 2], hours: 4), job_with(2, [1, 2], hours: 4, due: second_is_due)]
  quotes(mill_with([1, 2], queue), job, seven_to_three, monday_morning)
}

test "breaking into a queue costs the swaps to put its tools back" {
  offered = quotes_for(job_with(9, [3, 4]))
  expect offered.map(quote => quote.knock_on_swaps()) == [2, 2, 0]
  expect offered.map(quote => quote.machine_minutes()) == [100, 100, 80]
  expect best(offered)?.rank == 2
}

test "the best place is on time even if that costs swaps or another job's date" {
  offered = quotes_for(job_with(9, [3, 4], due: 4), second_is_due: 4)
  expect best(offered)?.rank == 1
  expect offered[1].impact.made_late() == ["Job 2"]
}

test "a job that's late wherever it goes is best run first" {
  expect best(quotes_for(job_with(9, [3, 4], due: 1)))?.rank == 0
}

test "a job that's already queued is priced against the queue without it" {
  expect quotes_for(job_with(2, [1, 2], hours: 4)).map(quote => quote.machine_minutes())
    == [240, 240]
}

test "a job that doesn't fit has no quotes" { expect quotes_for(job_with(9, [1, 2, 3])).is_empty() }

test "the likeliest machine is one that fits the job and knows its tools" {
  machines = [mill_with([1, 2], []), mill_with([7, 8, 9], []), mill_with([1, 8, 9], [])]
  expect likeliest_machine(machines, job_with(9, [1, 2, 3])) == machines[2]
}
