// Shops with one machine and a rush job, for tests that compare the rules with a slow model.
import random
import time { Date }
import ./calendar_model { Calendar, Hours, Time }
import ./rules/job { Job }
import ./rules/machine { Machine }
import ./rules/shift { OpenHours, Shift, WallTime }
import ./rules/shop { Shop }
import ./rules/tool { Tool }

// With few tools and round times, jobs often share tools, tie, and end just at closing time.
pub type SomeTool = Int where 1 <= it <= 6
pub type Tools = List<SomeTool> where it.size <= 4
pub type HalfHours = Int where 1 <= it <= 10
pub type Tens = Int where 0 <= it <= 3
pub type SomeDay = Int where -3 <= it <= 7
pub type Hour = Int where 0 <= it <= 23
pub type Capacity = Int where 2 <= it <= 4
pub type Rate = Int where 0 <= it <= 200

pub data Order { tools: Tools, run: HalfHours, fixture: Tens, due: SomeDay }
pub type Orders = List<Order> where it.size <= 6

pub table Special | stretch: (Int, Int)? {
  closed          | none
  brief           | (600, 660)
  odd             | (425, 1040)
  all_day         | (0, 1440)
}

// Of two for the same day, the later one counts.
pub type SpecialDays = List<(SomeDay, Special)> where it.size <= 5

pub data Scene {
  hours: Hours,
  special_days: SpecialDays,
  rate: Rate,
  capacity: Capacity,
  swap_time: Tens,
  loaded: Tools,
  // Those of these that start in a pocket are locked there.
  to_lock: Tools = [],
  // If this is given, the first of `orders` was started then.
  started: (SomeDay, Hour)?,
  orders: Orders,
  rush: Order,
}

// Generated scenes lean toward short queues and dates long past, where one place is plainly best.
// These have queues and dates that make the places compete.
pub fn busy_scene(seed: Int) -> Scene {
  var dice = random.new(u64.wrap(seed))
  Scene {
    hours: Hours.all[dice.below(3)],
    rate: dice.below(201),
    capacity: 2 + dice.below(3),
    swap_time: dice.below(4),
    loaded: List.filled_by(dice.below(5), _ => 1 + dice.below(6)),
    started: if dice.below(3) == 0 { (0, 6 + dice.below(4)) } else { none },
    orders: List.filled_by(3 + dice.below(4), at => busy_order(edit dice, at / 3)),
    rush: busy_order(edit dice, dice.below(2)),
    special_days: List.filled_by(dice.below(3), _ => (dice.below(4), Special.all[dice.below(4)])),
  }
}

// A busy scene with one or two locked tools, and three or four pockets.
pub fn locked_scene(seed: Int) -> Scene {
  scene = busy_scene(seed)
  to_lock: Tools = [1 + seed % 6, 1 + seed / 6 % 6]
  Scene {
    ..scene,
    capacity: max(3, scene.capacity),
    loaded: scene.loaded.first_items(1) + to_lock + scene.loaded.last_items(1),
    to_lock,
  }
}

fn busy_order(edit dice: random.Rng, earliest: Int) -> Order {
  Order {
    tools: List.filled_by(1 + dice.below(3), _ => 1 + dice.below(6)),
    run: 1 + dice.below(6),
    fixture: dice.below(4),
    due: earliest + dice.below(2),
  }
}

pub fn wall_time(at: Time) -> WallTime {
  first = Date.of(2027, 3, 1) else panic("March has that day")
  WallTime { day: first.day_number() + at.0, minute: at.1 }
}

fn distinct(tools: Tools) -> List<Int> { Set.of(tools).keys().map(tool => Int(tool)) }

fn Order.job(self, id: Int, name: Str) -> Job {
  Job {
    id,
    name,
    run_minutes: @run * 30,
    fixture_minutes: @fixture * 10,
    due: wall_time((@due, 0)).date(),
    tools: distinct(@tools),
  }
}

// This one may need more pockets than the machine has.
pub fn Scene.rush_job(self) -> Job { Job { ..@rush.job(50, "Rush"), is_rush: true } }

pub fn Scene.locked(self) -> List<Int> {
  distinct(@to_lock).filter(tool => @first_pockets().has(tool))
}

pub fn Scene.has_room_for(self, job: Job) -> Bool {
  Set.of(job.tools + @locked()).size <= @capacity
}

// Each has as many of its order's tools as fit.
pub fn Scene.jobs(self) -> List<Job> {
  List.filled_by(@orders.size, at => {
    var job = @orders[at].job(20 + at, "Part {at}")
    while not @has_room_for(job) { _ = job.tools.pop() }

    job
  })
}

pub fn Scene.has_started(self) -> Bool { @started is not none and not @orders.is_empty() }

pub fn Scene.queue(self) -> List<Job> {
  @jobs()[if @has_started() { 1 } else { 0 }..].list()
}

pub fn Scene.first_pockets(self) -> List<Int?> {
  tools = distinct(@loaded)
  List.filled_by(@capacity, at => tools.get(at))
}

// The real shop for this scene, in which the rush job is waiting.
pub fn Scene.shop(self) -> Shop {
  var mill = Machine(10, "Mill", @swap_time * 10, @first_pockets(), locked: @locked())
  for rank, job in @jobs() { mill.insert(rank, job) }
  if @started is some((day, hour)) { mill.start_next(wall_time((day, hour * 60))) }
  var shift = Shift { opens: @hours.opens, closes: @hours.closes, week: @hours.week }
  for (day, special) in @special_days {
    shift.special_days[wall_time((day, 0)).day] =
      special.stretch.map(((opens, closes)) => OpenHours { opens, closes })
  }

  Shop {
    tools: List.filled_by(6, at => Tool { id: at + 1, number: at + 1, name: "Drill" }),
    machines: [mill],
    waiting: [@rush_job()],
    shift,
    hourly_rate: @rate,
    next_id: 100,
  }
}

pub fn Scene.calendar(self) -> Calendar {
  Calendar { hours: @hours, special_days: @special_days.map(it => (Int(it.0), it.1.stretch)) }
}
