// A slow, plain model of the offers that get a late job out on time, written from the ticket. It
// plans with plan_model.tests, and works nothing out with the code in rules/.
import ./calendar_model { Time }
import ./plan_model { model_plan, model_plan_by }
import ./rules/job { Job }
import ./scenes { Scene }

// The place that's offered to the job at rank `from`.
pub fn model_move(scene: Scene, queue: [Job], from: Int, now: Time) -> Int? {
  before = model_plan(scene, queue, now)
  if not before[from].is_late { return none }
  var places = List<(Int, Int)>()
  for to in 0..queue.size {
    var moved = queue.list()
    job = moved.remove(from)
    moved.insert(to, job)
    after = model_plan(scene, moved, now)
    var is_allowed = not after[to].is_late
    for rank, was in before {
      it = after.first_where(other => other.name == was.name) else panic("it's the same jobs")
      if it.is_late and not was.is_late { is_allowed = false }
      if queue[rank].is_rush and it.finish > was.finish { is_allowed = false }
    }

    if is_allowed { places.push((to, after.sum(it => it.swaps))) }
  }

  fewest = places.map(place => place.1).min()
  places.last_where(place => place.1 == fewest).map(place => place.0)
}

// Each day's new closing time, the minutes that they add, and when each of the jobs then finishes.
pub data Stay { closings: List<Time>, minutes: Int, finishes: List<(Text, Time)> }

// Adds a quarter hour at a time, until the jobs with these names are all on time.
pub fn model_stay(scene: Scene, queue: [Job], names: [Text], latest: Int, now: Time) -> Stay? {
  var calendar = scene.calendar(), closings = List<Time>(), minutes = 0, day = now.0
  loop {
    wanted = model_plan_by(scene, calendar, queue, now).filter(it => names.has(it.name))
    if wanted.all(it => not it.is_late) {
      if minutes == 0 { return none }
      return Stay { closings, minutes, finishes: wanted.map(it => (it.name, it.finish)) }
    }

    // No scene has a job that's due after day 7.
    if day > 7 { return none }
    if calendar.stretch_on(day) is some((opens, closes))
        and (day, closes) > now
        and closes + 15 <= latest {
      calendar.special_days.push((day, (opens, closes + 15)))
      closings.retain(closing => closing.0 != day)
      closings.push((day, closes + 15))
      minutes += 15
    } else {
      day += 1
    }
  }
}
