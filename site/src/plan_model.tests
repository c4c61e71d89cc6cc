// A slow, plain model of a machine's plan, written from README.md. It walks a row of pockets, and
// works nothing out with the code in rules/.
import ./calendar_model { Calendar, Time }
import ./rules/job { Job }
import ./scenes { Scene, wall_time }

// `elapsed` counts the minutes of work from now until the job is finished.
pub data Planned { name: Text, swaps: Int, elapsed: Int, finish: Time, is_late: Bool }

// What becomes of each job if the machine runs `queue`, after any job that it has started.
pub fn model_plan(scene: Scene, queue: [Job], now: Time) -> List<Planned> {
  model_plan_by(scene, scene.calendar(), queue, now)[if scene.has_started() { 1 } else { 0 }..]
    .list()
}

// This has the running job too. One that's over its time finishes now.
pub fn model_plan_by(scene: Scene, calendar: Calendar, queue: [Job], now: Time) -> List<Planned> {
  locked = scene.locked()
  var pockets = scene.first_pockets(), elapsed = 0, planned = List<Planned>()
  if scene.has_started() and scene.started is some((day, hour)) {
    job = scene.jobs()[0]
    swaps = load(edit pockets, locked, scene.jobs())
    takes = swaps * scene.swap_time * 10 + job.fixture_minutes + job.run_minutes
    since: Time = (day, hour * 60)

    // A clock that was put back leaves a start in the future.
    spent = calendar.minutes_between(since, now) - calendar.minutes_between(now, since)
    elapsed = max(0, takes - spent)
    finish = if elapsed > 0 { calendar.after_working(now, elapsed) } else { now }
    is_late = calendar.minutes_between((scene.orders[0].due, 1440), finish) > 0
    planned.push(Planned { name: job.name, swaps, elapsed, finish, is_late })
  }

  for rank, job in queue {
    swaps = load(edit pockets, locked, queue[rank..])
    elapsed += swaps * scene.swap_time * 10 + job.fixture_minutes + job.run_minutes
    finish = calendar.after_working(now, elapsed)
    is_late = wall_time(finish).date() > job.due
    planned.push(Planned { name: job.name, swaps, elapsed, finish, is_late })
  }

  planned
}

pub fn model_plan_with_rush(scene: Scene, rank: Int, now: Time) -> List<Planned> {
  model_plan(scene, scene.queue()[..rank] + [scene.rush_job()] + scene.queue()[rank..], now)
}

// Loads the first job's tools, and returns how many went in.
fn load(edit pockets: List<Int?>, locked: [Int], jobs: [Job]) -> Int {
  missing = jobs[0].tools.filter(tool => not pockets.has(tool))
  for tool in missing {
    spare = pockets.find(none) else furthest(pockets, locked, jobs)
    pockets[spare] = tool
  }

  missing.size
}

// Crosses off the locked tools, and then each coming job's until that would leave none. It takes
// the lowest pocket that's left.
fn furthest(pockets: [Int?], locked: [Int], jobs: [Job]) -> Size {
  var left = List.filled_by(pockets.size, at => Size(at))
  left.retain(at => not locked.any(tool => pockets[at] == tool))
  for job in jobs {
    unused = left.filter(at => not job.tools.any(tool => pockets[at] == tool))
    if unused.is_empty() { break }
    left = unused
  }

  left[0]
}
