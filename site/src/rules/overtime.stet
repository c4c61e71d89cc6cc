// Works out how late the shop has to stay open to get some jobs out on time.
import time { DayNumber }
import ./job { Job, JobId }
import ./machine { Machine, MachineId }
import ./plan { Plan, Turn }
import ./quote { quote_at }
import ./shift { OpenHours, Shift, WallTime, minutes_a_day }
import ./shop { Shop }

const quarter_hour = 15

// A day that has these hours now, and whose closing is pushed later by some quarter hours.
pub data Evening { day: DayNumber, hours: OpenHours, quarters: Int }
  where quarters > 0 and hours.closes + quarters * quarter_hour <= minutes_a_day

pub fn Evening.until(self) -> Int { @hours.closes + @quarters * quarter_hour }

pub data Finish { job: Text, at: WallTime }

// `finishes` says when the jobs that it's for would then be finished.
pub data Overtime { evenings: List<Evening>, finishes: List<Finish> }

pub fn Overtime.minutes(self) -> Int { count_quarters(@evenings) * quarter_hour }

fn count_quarters(evenings: [Evening]) -> Int { evenings.sum(evening => evening.quarters) }

// Returns none if the job isn't on a machine, isn't late, or can't be got out by staying late.
pub fn for_job(shop: Shop, id: JobId, now: WallTime) -> Overtime? {
  machine = try shop.machines.first_where(it => it.jobs().any(job => job.id == id))
  least_overtime(shop, machine, [id], now)
}

// Saves the overtime only if it's still just what would be offered. Returns whether it did.
pub fn stay_late(edit shop: Shop, id: JobId, shown: Overtime, now: WallTime) -> Bool {
  if for_job(shop, id, now) != shown { return false }
  shop.shift = pushed(shop.shift, shown.evenings)
  true
}

// The overtime that gets a job out on time from this place, and all the jobs that it makes late.
// Returns none if none is needed, or none is enough.
pub fn for_place(shop: Shop, job: Job, on: MachineId, rank: Size, now: WallTime) -> Overtime? {
  price = try quote_at(try shop.machine(on), job, rank, shop.shift, shop.shift.work_minute(now))
  placed = try with_job(shop, job, on, rank)
  least_overtime(placed, try placed.machine(on), [job.id] + price.impact.ids_made_late(), now)
}

// Does both only if the overtime is still just what would be offered. Returns whether it did.
pub fn place_and_stay_late(
  edit shop: Shop,
  job: Job,
  on: MachineId,
  rank: Size,
  shown: Overtime,
  now: WallTime,
) -> Bool {
  if for_place(shop, job, on, rank, now) != shown { return false }
  shop = with_job(shop, job, on, rank) else panic("a job that has an offer fits")
  shop.shift = pushed(shop.shift, shown.evenings)
  true
}

fn with_job(shop: Shop, job: Job, on: MachineId, rank: Size) -> Shop? {
  var placed = copy shop
  placed.place_job(job, on, rank) catch _ { return none }
  placed
}

fn least_overtime(shop: Shop, machine: Machine, ids: [JobId], now: WallTime) -> Overtime? {
  late = turns_of(ids, machine, shop.shift, now).filter(turn => turn.is_late())
  last_day = try late.map(turn => turn.job.due.day_number()).max()
  spare = spare_evenings(shop, now, last_day)

  // Each try is planned afresh, since the hours also decide when a running job's time began.
  var too_few = 0, enough = count_quarters(spare)
  var evenings = first_quarters(spare, enough)
  if not are_on_time(ids, machine, pushed(shop.shift, evenings), now) { return none }
  while enough - too_few > 1 {
    middle = too_few + (enough - too_few) / 2
    fewer = first_quarters(spare, middle)
    if are_on_time(ids, machine, pushed(copy shop.shift, fewer), now) {
      (enough, evenings) = (middle, fewer)
    } else {
      too_few = middle
    }
  }

  shift = pushed(shop.shift, evenings)
  finishes = turns_of(ids, machine, shift, now)
    .map(turn => Finish { job: turn.job.name, at: shift.finish_time(turn.finish) })
  Overtime { evenings, finishes }
}

fn turns_of(ids: [JobId], machine: Machine, shift: Shift, now: WallTime) -> List<Turn> {
  Plan(machine, shift, shift.work_minute(now)).turns().filter(turn => ids.has(turn.job.id))
}

fn are_on_time(ids: [JobId], machine: Machine, shift: Shift, now: WallTime) -> Bool {
  turns_of(ids, machine, shift, now).all(turn => not turn.is_late())
}

// All the overtime that could be worked from now until the end of `last_day`.
fn spare_evenings(shop: Shop, now: WallTime, last_day: DayNumber) -> List<Evening> {
  var spare = List<Evening>()
  for day in now.day..=last_day {
    hours = shop.shift.hours_on(day) else continue
    if day == now.day and now.minute >= hours.closes { continue }
    quarters = (shop.latest_stay - hours.closes).floor_div(quarter_hour)
    if quarters > 0 { spare.push(Evening { day, hours, quarters }) }
  }

  spare
}

// That many of the spare quarter hours, from the earliest on.
fn first_quarters(spare: [Evening], count: Int) -> List<Evening> {
  var taken = List<Evening>(), left = count
  for evening in spare {
    if left <= 0 { break }
    quarters = min(left, evening.quarters)
    taken.push(Evening { ..evening, quarters })
    left -= quarters
  }

  taken
}

// The shop's hours, with these evenings as special days.
fn pushed(take shift: Shift, evenings: [Evening]) -> Shift {
  for evening in evenings {
    shift.special_days[evening.day] = OpenHours { ..evening.hours, closes: evening.until() }
  }

  shift
}
