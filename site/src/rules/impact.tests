import ../plan_model { model_plan }
import ../scenes { Scene, wall_time }
import ./job { Job }
import ./plan { plan_queue }
import ./samples { job_with, mill_with, monday_morning, seven_to_three }

fn turns_of(queue: [Job]) -> List<Turn> {
  plan_queue(mill_with([1], queue), seven_to_three, monday_morning)
}

test "jobs that turn late, get later and are rescued are told apart" {
  first = job_with(1, [1])
  tight = job_with(2, [1], hours: 6, due: 4)
  overdue = job_with(3, [1], due: 1)
  urgent = job_with(4, [2], hours: 2, due: 4)
  impact = Impact.between(
    turns_of([first, tight, overdue, urgent]),
    turns_of([first, urgent, tight, overdue]),
  )

  expect impact.extra_swaps == 1 and impact.extra_setup_minutes == 10
  expect impact.delayed().map(slip => slip.minutes) == [140, 140]
  expect impact.made_late() == ["Job 2"]
  expect impact.made_later() == ["Job 3"]
  expect impact.rescued() == ["Job 4"]
}

type Place = Int where 0 <= it <= 5

test "a move makes late, delays and rescues the jobs that the model says" (
  scene: Scene,
  from: Place,
  to: Place,
) {
  var queue = scene.queue()
  if queue.is_empty() { return }
  before = model_plan(scene, queue, (0, 540))
  rank = to % queue.size
  job = queue.remove(from % queue.size)
  queue.insert(rank, job)

  var made_late = List<Text>(), made_later = List<Text>(), rescued = List<Text>()
  for it in model_plan(scene, queue, (0, 540)) {
    was = before.first_where(other => other.name == it.name) else panic("it's the same jobs")
    if it.is_late and not was.is_late { made_late.push(it.name) }
    if was.is_late and it.finish > was.finish { made_later.push(it.name) }
    if was.is_late and not it.is_late { rescued.push(it.name) }
  }

  var shop = scene.shop()
  now = shop.shift.work_minute(wall_time((0, 540)))
  turns = shop.plans(now)[0].turns()
  shop.place_job(job, 10, rank)
  impact = Impact.between(turns, shop.plans(now)[0].turns())
  expect (impact.made_late(), impact.made_later(), impact.rescued())
    == (made_late, made_later, rescued)
}
