// A slow, plain model of what a job costs at each place in a queue, written from README.md. It
// walks a calendar and a row of pockets, and works nothing out with the code in rules/.
//
// Day 0 is Monday, March 1, 2027, when the page tests' clock starts.
import random
import time { Date }
import ./rules/job { Job }
import ./rules/machine { Machine }
import ./rules/shift { OpenHours, Shift, WallTime, Week }
import ./rules/shop { Shop }
import ./rules/tool { Tool }

// With few tools and round times, jobs often share tools, tie, and end just at closing time.
pub type SomeTool = Int where 1 <= it <= 6
pub type Tools = List<SomeTool> where it.size <= 4
pub type HalfHours = Int where 1 <= it <= 10
pub type Tens = Int where 0 <= it <= 3
pub type SomeDay = Int where -3 <= it <= 7
pub type Hour = Int where 0 <= it <= 23
pub type Capacity = Int where 2 <= it <= 4
pub type Rate = Int where 0 <= it <= 200

pub data Order { tools: Tools, run: HalfHours, fixture: Tens, due: SomeDay }
pub type Orders = List<Order> where it.size <= 6

pub table Hours | opens: Int | closes: Int | workdays: Int | week: Week {
  usual         | 420        | 900         | 5             | :weekdays
  mornings      | 480        | 720         | 6             | :with_saturday
  evenings      | 960        | 1440        | 7             | :every_day
}

pub table Special | stretch: (Int, Int)? {
  closed          | none
  brief           | (600, 660)
  odd             | (425, 1040)
  all_day         | (0, 1440)
}

// Of two for the same day, the later one counts.
pub type SpecialDays = List<(SomeDay, Special)> where it.size <= 5

pub data Scene {
  hours: Hours,
  special_days: SpecialDays,
  rate: Rate,
  capacity: Capacity,
  swap_time: Tens,
  loaded: Tools,
  // Those of these that start in a pocket are locked there.
  to_lock: Tools = [],
  // If this is given, the first of `orders` was started then.
  started: (SomeDay, Hour)?,
  orders: Orders,
  rush: Order,
}

// Generated scenes lean toward short queues and dates long past, where one place is plainly best.
// These have queues and dates that make the places compete.
pub fn busy_scene(seed: Int) -> Scene {
  var dice = random.new(u64.wrap(seed))
  Scene {
    hours: Hours.all[dice.below(3)],
    rate: dice.below(201),
    capacity: 2 + dice.below(3),
    swap_time: dice.below(4),
    loaded: List.filled_by(dice.below(5), _ => 1 + dice.below(6)),
    started: if dice.below(3) == 0 { (0, 6 + dice.below(4)) } else { none },
    orders: List.filled_by(3 + dice.below(4), at => busy_order(edit dice, at / 3)),
    rush: busy_order(edit dice, dice.below(2)),
    special_days: List.filled_by(dice.below(3), _ => (dice.below(4), Special.all[dice.below(4)])),
  }
}

// A busy scene with one or two locked tools, and three or four pockets.
pub fn locked_scene(seed: Int) -> Scene {
  scene = busy_scene(seed)
  to_lock: Tools = [1 + seed % 6, 1 + seed / 6 % 6]
  Scene {
    ..scene,
    capacity: max(3, scene.capacity),
    loaded: scene.loaded.first_items(1) + to_lock + scene.loaded.last_items(1),
    to_lock,
  }
}

fn busy_order(edit dice: random.Rng, earliest: Int) -> Order {
  Order {
    tools: List.filled_by(1 + dice.below(3), _ => 1 + dice.below(6)),
    run: 1 + dice.below(6),
    fixture: dice.below(4),
    due: earliest + dice.below(2),
  }
}

// A day, and the minutes since its midnight.
pub type Time = (Int, Int)

// `elapsed` counts the minutes of work from now until the job is finished.
pub data Planned { name: Text, swaps: Int, elapsed: Int, finish: Time, is_late: Bool }

pub data Price {
  own_swaps: Int,
  extra_swaps: Int,
  machine_minutes: Int,
  dollars: Int,
  finish: Time,
  is_late: Bool,
  made_late: List<Text>,
  delays: List<Int>,
}

pub fn wall_time(at: Time) -> WallTime {
  first = Date.of(2027, 3, 1) else panic("March has that day")
  WallTime { day: first.day_number() + at.0, minute: at.1 }
}

fn distinct(tools: Tools) -> List<Int> { Set.of(tools).keys().map(tool => Int(tool)) }

fn Order.job(self, id: Int, name: Str) -> Job {
  Job {
    id,
    name,
    run_minutes: @run * 30,
    fixture_minutes: @fixture * 10,
    due: wall_time((@due, 0)).date(),
    tools: distinct(@tools),
  }
}

// This one may need more pockets than the machine has.
pub fn Scene.rush_job(self) -> Job { Job { ..@rush.job(50, "Rush"), is_rush: true } }

fn Scene.locked(self) -> List<Int> {
  distinct(@to_lock).filter(tool => @first_pockets().has(tool))
}

fn Scene.has_room_for(self, job: Job) -> Bool { Set.of(job.tools + @locked()).size <= @capacity }

// Each has as many of its order's tools as fit.
fn Scene.jobs(self) -> List<Job> {
  List.filled_by(@orders.size, at => {
    var job = @orders[at].job(20 + at, "Part {at}")
    while not @has_room_for(job) { _ = job.tools.pop() }

    job
  })
}

fn Scene.has_started(self) -> Bool { @started is not none and not @orders.is_empty() }

pub fn Scene.queue(self) -> List<Job> {
  @jobs()[if @has_started() { 1 } else { 0 }..].list()
}

fn Scene.first_pockets(self) -> List<Int?> {
  tools = distinct(@loaded)
  List.filled_by(@capacity, at => tools.get(at))
}

// The real shop for this scene, in which the rush job is waiting.
pub fn Scene.shop(self) -> Shop {
  var mill = Machine(10, "Mill", @swap_time * 10, @first_pockets(), locked: @locked())
  for rank, job in @jobs() { mill.insert(rank, job) }
  if @started is some((day, hour)) { mill.start_next(wall_time((day, hour * 60))) }
  var shift = Shift { opens: @hours.opens, closes: @hours.closes, week: @hours.week }
  for (day, special) in @special_days {
    shift.special_days[wall_time((day, 0)).day] =
      special.stretch.map(((opens, closes)) => OpenHours { opens, closes })
  }

  Shop {
    tools: List.filled_by(6, at => Tool { id: at + 1, number: at + 1, name: "Drill" }),
    machines: [mill],
    waiting: [@rush_job()],
    shift,
    hourly_rate: @rate,
    next_id: 100,
  }
}

// Loads the first job's tools, and returns how many went in.
fn load(edit pockets: List<Int?>, locked: [Int], jobs: [Job]) -> Int {
  missing = jobs[0].tools.filter(tool => not pockets.has(tool))
  for tool in missing {
    spare = pockets.find(none) else furthest(pockets, locked, jobs)
    pockets[spare] = tool
  }

  missing.size
}

// Crosses off the locked tools, and then each coming job's until that would leave none. It takes
// the lowest pocket that's left.
fn furthest(pockets: [Int?], locked: [Int], jobs: [Job]) -> Size {
  var left = List.filled_by(pockets.size, at => Size(at))
  left.retain(at => not locked.any(tool => pockets[at] == tool))
  for job in jobs {
    unused = left.filter(at => not job.tools.any(tool => pockets[at] == tool))
    if unused.is_empty() { break }
    left = unused
  }

  left[0]
}

pub data Calendar { hours: Hours, special_days: List<(Int, (Int, Int)?)> }

pub fn Scene.calendar(self) -> Calendar {
  Calendar { hours: @hours, special_days: @special_days.map(it => (Int(it.0), it.1.stretch)) }
}

// When the shop opens and closes that day, if it does.
pub fn Calendar.stretch_on(self, day: Int) -> (Int, Int)? {
  if @special_days.last_where(it => it.0 == day) is some((_, stretch)) { return stretch }
  if day.floor_mod(7) < @hours.workdays { (@hours.opens, @hours.closes) } else { none }
}

fn Calendar.minutes_between(self, from: Time, to: Time) -> Int {
  var total = 0
  for day in from.0..=to.0 {
    (opens, closes) = @stretch_on(day) else continue
    first = if day == from.0 { max(from.1, opens) } else { opens }
    last = if day == to.0 { min(to.1, closes) } else { closes }
    total += max(0, last - first)
  }

  total
}

fn Calendar.after_working(self, from: Time, minutes: Int) -> Time {
  var day = from.0
  while @minutes_between(from, (day, 1440)) < minutes { day += 1 }

  (_, closes) = @stretch_on(day) else panic("the work ends on a day that has some")
  (day, closes - (@minutes_between(from, (day, 1440)) - minutes))
}

// What becomes of each job if the machine runs `queue`, after any job that it has started.
pub fn Scene.plan(self, queue: [Job], now: Time) -> List<Planned> {
  @plan_by(@calendar(), queue, now)[if @has_started() { 1 } else { 0 }..].list()
}

// This has the running job too. One that's over its time finishes now.
pub fn Scene.plan_by(self, calendar: Calendar, queue: [Job], now: Time) -> List<Planned> {
  locked = @locked()
  var pockets = @first_pockets(), elapsed = 0, planned = List<Planned>()
  if @has_started() and @started is some((day, hour)) {
    job = @jobs()[0]
    swaps = load(edit pockets, locked, @jobs())
    takes = swaps * @swap_time * 10 + job.fixture_minutes + job.run_minutes
    since: Time = (day, hour * 60)

    // A clock that was put back leaves a start in the future.
    spent = calendar.minutes_between(since, now) - calendar.minutes_between(now, since)
    elapsed = max(0, takes - spent)
    finish = if elapsed > 0 { calendar.after_working(now, elapsed) } else { now }
    is_late = calendar.minutes_between((@orders[0].due, 1440), finish) > 0
    planned.push(Planned { name: job.name, swaps, elapsed, finish, is_late })
  }

  for rank, job in queue {
    swaps = load(edit pockets, locked, queue[rank..])
    elapsed += swaps * @swap_time * 10 + job.fixture_minutes + job.run_minutes
    finish = calendar.after_working(now, elapsed)
    is_late = wall_time(finish).date() > job.due
    planned.push(Planned { name: job.name, swaps, elapsed, finish, is_late })
  }

  planned
}

pub fn Scene.plan_with_rush(self, rank: Int, now: Time) -> List<Planned> {
  @plan(@queue()[..rank] + [@rush_job()] + @queue()[rank..], now)
}

pub fn Scene.prices(self, now: Time) -> List<Price> {
  job = @rush_job()
  if not @has_room_for(job) { return [] }
  before = @plan(@queue(), now)
  List.filled_by(before.size + 1, rank => {
    var others = @plan_with_rush(rank, now)
    own = others.remove(rank)
    extra_swaps = own.swaps + others.sum(it => it.swaps) - before.sum(it => it.swaps)
    machine_minutes = job.run_minutes + job.fixture_minutes + extra_swaps * @swap_time * 10
    var made_late = List<Text>(), delays = List<Int>()
    for at, other in others {
      if other.is_late and not before[at].is_late { made_late.push(other.name) }
      if other.elapsed > before[at].elapsed { delays.push(other.elapsed - before[at].elapsed) }
    }

    sixtieths = machine_minutes * @rate
    Price {
      own_swaps: own.swaps,
      extra_swaps,
      machine_minutes,
      dollars: sixtieths / 60 + (if sixtieths % 60 >= 30 { 1 } else { 0 }),
      finish: own.finish,
      is_late: own.is_late,
      made_late,
      delays,
    }
  })
}

// Narrows the places down by each of README.md's wishes in turn, and takes the last that's left.
pub fn best_rank(prices: [Price]) -> Int? {
  var left = List.filled_by(prices.size, rank => Int(rank))
  if prices.any(price => not price.is_late) {
    left.retain(rank => not prices[rank].is_late)
  } else {
    soonest = prices.map(price => price.finish).min()
    left.retain(rank => prices[rank].finish == soonest)
  }

  least_harm = left.map(rank => prices[rank].made_late.size).min()
  left.retain(rank => prices[rank].made_late.size == least_harm)
  fewest_swaps = left.map(rank => prices[rank].extra_swaps).min()
  left.last_where(rank => prices[rank].extra_swaps == fewest_swaps)
}
