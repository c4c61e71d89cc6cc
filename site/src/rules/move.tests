import ../calendar_model { Time }
import ../offer_model { model_move }
import ../scenes { Hour, Scene, SomeDay, busy_scene, locked_scene, wall_time }
import ./job { Job }
import ./samples { job_with, mill_with, monday_morning, seven_to_three }

// Where the last job is offered. The mill has one pocket, which holds tool 1.
fn place_for_last(queue: [Job]) -> Int? {
  last = queue[queue.size - 1]
  best_move(mill_with([1], queue), last.id, seven_to_three, monday_morning).map(it => Int(it.to))
}

const urgent = job_with(9, [2], hours: 2, due: 4)

test "of the places with the fewest swaps, a job takes the latest" {
  queue = [job_with(1, [1], hours: 2), job_with(2, [1], hours: 2), job_with(3, [1], hours: 4)]
  expect place_for_last(queue + [urgent]) == 2
}

test "a job goes further up than it has to, if that takes fewer swaps" {
  queue = [job_with(1, [2]), job_with(2, [1]), job_with(3, [1], hours: 8)]
  expect place_for_last(queue + [urgent]) == 1
}

test "a move may not make a job late by a minute, but may delay one that's late already" {
  // The urgent job has to go first. After it and two swaps, Monday has 340 minutes left.
  (tight, short) = (job_with(1, [1], due: 5), job_with(2, [1]))
  expect place_for_last([Job { ..tight, run_minutes: 340 + 480 }, short, urgent]) == 0
  expect place_for_last([Job { ..tight, run_minutes: 341 + 480 }, short, urgent]) is none
  expect place_for_last([job_with(1, [1], hours: 9, due: 4), urgent]) == 0
}

test "a move never delays a rush job, even one that's late already" {
  rush = Job { ..job_with(1, [1], hours: 9, due: each(4, 29)), is_rush: true }
  expect place_for_last([rush, urgent]) is none
}

test "a job that's on time is offered nothing" {
  expect place_for_last([job_with(1, [1]), urgent]) is none
}

test "a move isn't made once the clock has changed its finish" {
  var mill = mill_with([1], [job_with(1, [1], hours: 8), urgent])
  shown = best_move(mill, 9, seven_to_three, monday_morning) else panic("it can go first")
  expect not make(edit mill, 9, shown, seven_to_three, monday_morning + 1)
  expect make(edit mill, 9, shown, seven_to_three, monday_morning)
  expect mill.queue.map(job => job.id) == [9, 1]
}

type Place = Int where 0 <= it <= 6

test "each job's move is the model's" (scene: Scene, rush_at: Place?, day: SomeDay, hour: Hour) {
  _ = count_moves(scene, rush_at, (day, hour * 60))
}

test "in busy shops, each job's move is the model's" {
  var offered = 0
  for seed in 0..1000 {
    offered += count_moves(busy_scene(seed), Place.of(seed % 10), (0, 540))
  }

  expect offered > 100
}

test "with locked tools, each job's move is the model's" {
  var offered = 0
  for seed in 0..1000 {
    offered += count_moves(locked_scene(seed), Place.of(seed % 10), (0, 540))
  }

  expect offered > 100
}

// Compares each with the model, and returns how many there are.
fn count_moves(scene: Scene, rush_at: Place?, now: Time) -> Int {
  var shop = scene.shop()
  job = scene.rush_job()
  if rush_at is some(rank) and shop.machines[0].fits(job) { shop.place_job(job, 10, rank) }
  machine = shop.machines[0]
  minute = shop.shift.work_minute(wall_time(now))
  var offered = 0
  for from, queued in machine.queue {
    to = best_move(machine, queued.id, shop.shift, minute).map(move => Int(move.to))
    expect to == model_move(scene, machine.queue, from, now)
    if to is not none { offered += 1 }
  }

  offered
}
