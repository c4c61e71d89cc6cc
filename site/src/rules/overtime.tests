import ../calendar_model { Time }
import ../offer_model { Stay, model_stay }
import ../price_model { model_prices }
import ../scenes { Hour, Scene, SomeDay, busy_scene, locked_scene, wall_time }
import ./job { Job }
import ./samples { hours, job_with, mill_with, on_january, seven_to_three, with_days }

fn shop_of(job: Job, shift: Shift = seven_to_three) -> Shop {
  Shop { tools: [], machines: [mill_with([none], [job])], shift }
}

// The days of January that are pushed for job 1, and by how many minutes.
fn pushes(shop: Shop, now: WallTime) -> List<(Int, Int)> {
  evenings = for_job(shop, 1, now)?.evenings else []
  evenings.map(it => (it.day - on_january(1, 0).day + 1, it.until() - it.hours.closes))
}

test "a minute too many takes a quarter hour, and so do fifteen" {
  (run_minutes, pushed_by) = each((481, 15), (495, 15), (496, 30), (660, 180))
  shop = shop_of(Job { ..job_with(1, [], due: 4), run_minutes })
  expect pushes(shop, on_january(4, 7)) == [(4, pushed_by)]
}

test "a day can be pushed until the minute that it closes" {
  shop = shop_of(job_with(1, [], hours: 9, due: 5))
  expect pushes(shop, on_january(4, 14, minute: 59)) == [(4, 60)]
  expect pushes(shop, on_january(4, 15)) == [(5, 60)]
}

test "a closed day stays closed, and a special one is pushed from its own closing" {
  shift = with_days([(7, hours(7, 19)), (8, none), (10, hours(8, 12))])
  expect pushes(shop_of(job_with(1, [], hours: 22, due: 10), shift: shift), on_january(7, 7))
    == [(10, 360)]
}

test "nothing is offered for a job that's on time, past its date or not on a machine" {
  expect for_job(shop_of(job_with(1, [], due: each(1, 4))), 1, on_january(4, 7)) is none
  waiting = Shop { ..Shop.empty(), waiting: [job_with(1, [], hours: 9, due: 4)] }
  expect for_job(waiting, 1, on_january(4, 7)) is none
}

test "overtime from before a start that's in the future doesn't count for the job" {
  // The job was started at four, and then the clock was put back.
  var shop = shop_of(job_with(1, [], due: 4))
  shop.machines[0].start_next(on_january(4, 16))
  expect pushes(shop, on_january(4, 14)) == [(4, 120)]
}

test "a price's overtime goes on past the first due date, if a later job needs that" {
  queue = [job_with(1, [], hours: 5, due: 4), job_with(2, [], hours: 11, due: 5)]
  shop = Shop { tools: [], machines: [mill_with([none], queue)], shift: seven_to_three }
  offer = for_place(shop, job_with(3, [], hours: 4), 100, 0, on_january(4, 7))
  expect offer?.evenings.map(it => it.until()) == [18 * 60, 16 * 60]
}

test "overtime costs half the rate, to the nearest dollar" {
  cost = [95, 94, 93, 92, 91]
    .map(rate => Shop { ..Shop.empty(), hourly_rate: rate })
    .map(shop => shop.overtime_dollars(15))
  expect cost == [12, 12, 12, 12, 11]
}

type Latest = Int where 700 <= it <= 1440

test "each job's overtime is the model's, and does no harm" (
  scene: Scene,
  latest: Latest,
  day: SomeDay,
  hour: Hour,
) {
  _ = count_stays(scene, latest, (day, hour * 60))
}

test "in busy shops, each job's overtime is the model's, and does no harm" {
  set_time_limit(120s)
  var offered = 0
  for seed in 0..500 {
    offered += count_stays(busy_scene(seed), 1000 + seed % 45 * 10, (0, 360 + seed % 11 * 60))
  }

  expect offered > 100
}

test "with locked tools, each job's and each place's overtime is the model's" {
  set_time_limit(120s)
  var for_jobs = 0, for_places = 0
  for seed in 0..200 {
    for_jobs += count_stays(locked_scene(seed), 1080, (0, 540))
    for_places += count_priced_stays(locked_scene(seed), 1080, none, (0, 540))
  }

  expect for_jobs > 50 and for_places > 50
}

fn as_time(at: WallTime) -> Time { (at.day - wall_time((0, 0)).day, at.minute) }

fn as_stay(overtime: Overtime) -> Stay {
  Stay {
    closings: overtime.evenings.map(it => as_time(WallTime { day: it.day, minute: it.until() })),
    minutes: overtime.minutes(),
    finishes: overtime.finishes.map(it => (it.job, as_time(it.at))),
  }
}

// Whether each job is late, and when it finishes.
fn outlook(shop: Shop, now: Time) -> List<(Bool, Time)> {
  turns = shop.plans(shop.shift.work_minute(wall_time(now)))[0].turns()
  turns.map(turn => (turn.is_late(), as_time(shop.shift.finish_time(turn.finish))))
}

// Compares each with the model and takes it, and returns how many there are.
fn count_stays(scene: Scene, latest: Latest, now: Time) -> Int {
  shop = Shop { ..scene.shop(), latest_stay: latest }
  before = outlook(shop, now)
  var offered = 0
  for at, job in shop.machines[0].jobs() {
    offer = for_job(shop, job.id, wall_time(now))
    expect offer.map(it => as_stay(it)) == model_stay(scene, scene.queue(), [job.name], latest, now)
    shown = offer else continue
    offered += 1

    var changed = copy shop
    expect stay_late(edit changed, job.id, shown, wall_time(now))
    after = outlook(changed, now)
    expect after[at] == (false, as_time(shown.finishes[0].at))
    for other, (is_late, finish) in after {
      expect finish <= before[other].1 and (before[other].0 or not is_late)
    }
  }

  offered
}

type Place = Int where 0 <= it <= 6

test "each place's overtime is the model's, wherever the job is now" (
  scene: Scene,
  latest: Latest,
  queued_at: Place?,
  hour: Hour,
) {
  _ = count_priced_stays(scene, latest, queued_at, (0, hour * 60))
}

test "in busy shops, each place's overtime is the model's" {
  set_time_limit(120s)
  var offered = 0
  for seed in 0..300 {
    offered += count_priced_stays(busy_scene(seed), 1080, Place.of(seed % 14), (0, 540))
  }

  expect offered > 100
}

// Compares each with the model and takes it, and returns how many there are.
fn count_priced_stays(scene: Scene, latest: Latest, queued_at: Place?, now: Time) -> Int {
  var shop = Shop { ..scene.shop(), latest_stay: latest }
  job = scene.rush_job()
  if queued_at is some(rank) and shop.machines[0].fits(job) { shop.place_job(job, 10, rank) }
  var offered = 0
  for rank, price in model_prices(scene, now) {
    queue = scene.queue()[..rank] + [job] + scene.queue()[rank..]
    offer = for_place(shop, job, 10, rank, wall_time(now))
    expected = model_stay(scene, queue, [job.name] + price.made_late, latest, now)
    expect offer.map(it => as_stay(it)) == expected
    shown = offer else continue
    offered += 1

    var changed = copy shop
    expect place_and_stay_late(edit changed, job, 10, rank, shown, wall_time(now))
    expect changed.machines[0].queue == queue and changed.waiting.is_empty()
    after = outlook(changed, now)
    for finish in shown.finishes {
      at = changed.machines[0].jobs().find_where(it => it.name == finish.job)
        else panic("it's there")
      expect after[at] == (false, as_time(finish.at))
    }
  }

  offered
}
