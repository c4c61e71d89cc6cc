import time { Date }
import ../price_model { Price, best_rank, model_prices }
import ../scenes { Hour, Scene, SomeDay, busy_scene, locked_scene, wall_time }
import ./samples { job_with, mill_with, monday_morning, seven_to_three }

// Both of the mill's jobs use the tools that are in it, and they fill Monday.
fn quotes_for(job: Job, second_is_due: Int = 29) -> List<Quote> {
  queue = [job_with(1, [1, 2], hours: 4), job_with(2, [1, 2], hours: 4, due: second_is_due)]
  quotes(mill_with([1, 2], queue), job, seven_to_three, monday_morning)
}

test "breaking into a queue costs the swaps to put its tools back" {
  prices = quotes_for(job_with(9, [3, 4]))
  expect prices.map(quote => quote.knock_on_swaps()) == [2, 2, 0]
  expect prices.map(quote => quote.machine_minutes()) == [100, 100, 80]
  expect best(prices)?.rank == 2
}

test "the best place is on time even if that costs swaps or another job's date" {
  prices = quotes_for(job_with(9, [3, 4], due: 4), second_is_due: 4)
  expect best(prices)?.rank == 1
  expect prices[1].impact.made_late() == ["Job 2"]
}

test "a job that's late wherever it goes is best run first" {
  expect best(quotes_for(job_with(9, [3, 4], due: 1)))?.rank == 0
}

test "a job that's already queued is priced against the queue without it" {
  expect quotes_for(job_with(2, [1, 2], hours: 4)).map(quote => quote.machine_minutes())
    == [240, 240]
}

test "a job that doesn't fit has no quotes" { expect quotes_for(job_with(9, [1, 2, 3])).is_empty() }

test "the likeliest machine is one that fits the job and knows its tools" {
  machines = [mill_with([1, 2], []), mill_with([7, 8, 9], []), mill_with([1, 8, 9], [])]
  expect likeliest_machine(machines, job_with(9, [1, 2, 3])) == machines[2]
}

type Place = Int where 0 <= it <= 6

test "every price and the best place are the model's, wherever the job is now" (
  scene: Scene,
  day: SomeDay,
  hour: Hour,
  queued_at: Place?,
) {
  compare_with_model(scene, day, hour, queued_at)
}

test "in busy shops, every price and the best place are the model's" {
  for seed in 0..1000 { compare_with_model(busy_scene(seed), 0, 9, none) }
}

test "with locked tools, every price and the best place are the model's" {
  for seed in 0..1000 { compare_with_model(locked_scene(seed), 0, 9, none) }
}

fn compare_with_model(scene: Scene, day: SomeDay, hour: Hour, queued_at: Place?) {
  var shop = scene.shop()
  job = scene.rush_job()
  if queued_at is some(rank) and shop.machines[0].fits(job) { shop.place_job(job, 10, rank) }
  now = shop.shift.work_minute(wall_time((day, hour * 60)))
  prices = quotes(shop.machines[0], job, shop.shift, now)
  expected = model_prices(scene, (day, hour * 60))
  expect prices.size == expected.size
  for rank, quote in prices {
    finish = shop.shift.finish_time(quote.turn.finish)
    expect expected[rank] == Price {
      own_swaps: quote.turn.swaps.size,
      extra_swaps: quote.turn.swaps.size + quote.knock_on_swaps(),
      machine_minutes: quote.machine_minutes(),
      dollars: shop.dollars_for(quote.machine_minutes()),
      finish: (finish.day - wall_time((0, 0)).day, finish.minute),
      is_late: quote.turn.is_late(),
      made_late: quote.impact.made_late(),
      delays: quote.impact.delayed().map(slip => slip.minutes),
    }
  }

  expect best(prices).map(quote => Int(quote.rank)) == best_rank(expected)
}

test "no price is below the job's own time, and placing the job gives what was quoted" (
  scene: Scene,
) {
  shop = scene.shop()
  job = scene.rush_job()
  now = shop.shift.work_minute(wall_time((0, 540)))
  for quote in quotes(shop.machines[0], job, shop.shift, now) {
    expect quote.machine_minutes() >= job.run_minutes + job.fixture_minutes
    var placed = copy shop
    placed.place_job(job, 10, quote.rank)
    expect placed.plans(now)[0].queued[quote.rank] == quote.turn
  }
}

test "a job with years to spare goes last when every place costs the same" {
  job = Job { ..job_with(9, [1]), due: Date.of(9999, 12, 31) else panic("that's a date") }
  expect best(quotes_for(job))?.rank == 2
}

test "an idle machine has one place, and the job's own swaps are all that it adds" {
  prices = quotes(mill_with([1, none], []), job_with(9, [1, 2]), seven_to_three, monday_morning)
  expect prices.map(quote => (quote.machine_minutes(), quote.knock_on_swaps())) == [(70, 0)]
}
