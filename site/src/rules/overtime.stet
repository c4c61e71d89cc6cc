// Works out how late the shop has to stay open to get some jobs out on time.
import time { DayNumber }
import ./job { Job, JobId }
import ./later_hours { only_closes_later }
import ./machine { Machine, MachineId }
import ./plan { Plan, Turn }
import ./quote { quote_at }
import ./shift { OpenHours, Shift, WallTime, minutes_a_day }
import ./shop { Shop }

const quarter_hour = 15

// A day that has these hours now, and whose closing is pushed later by some quarter hours.
pub data Evening { day: DayNumber, hours: OpenHours, quarters: Int }
  where quarters > 0 and hours.closes + quarters * quarter_hour <= minutes_a_day

pub fn Evening.until(self) -> Int { @hours.closes + @quarters * quarter_hour }

pub data Finish { job: Text, at: WallTime }

// `finishes` says when the jobs that it's for would then be finished.
pub data Overtime { evenings: List<Evening>, quarters: Int, finishes: List<Finish> }

pub fn Overtime.minutes(self) -> Int {
  claim result == @quarters * 15

  @quarters * quarter_hour
}

fn count_quarters(evenings: [Evening]) -> Int {
  claim result == quarters_in(evenings)

  evenings.sum(evening => evening.quarters)
}

// Returns none if the job isn't on a machine, isn't late, or can't be got out by staying late.
pub fn for_job(shop: Shop, id: JobId, now: WallTime) -> Overtime? {
  claim if result is some(offer) {
    any machine in shop.machines {
      machine.jobs().any(job => job.id == id) and offer.is_just_enough(shop, machine, [id], now)
    }
  }

  claim if result is some(offer) { offer.is_allowed(shop, now) }

  machine = try shop.machines.first_where(it => it.jobs().any(job => job.id == id))
  least_overtime(shop, machine, [id], now)
}

// Saves the overtime only if it's still just what would be offered. Returns whether it did.
pub fn stay_late(edit shop: Shop, id: JobId, shown: Overtime, now: WallTime) -> Bool {
  claim result == (for_job(old shop, id, now) == shown)
  claim if not result { identical(shop, old shop) }
  claim if result {
    identical(shop, Shop { ..old shop, shift: pushed((old shop).shift, shown.evenings) })
  }

  claim if result {
    any machine in shop.machines {
      machine.jobs().any(job => job.id == id) and are_on_time([id], machine, shop.shift, now)
    }
  }

  claim only_closes_later((old shop).shift, shop.shift, now)

  if for_job(shop, id, now) != shown { return false }
  shop.shift = pushed(shop.shift, shown.evenings)
  true
}

// The overtime that gets a job out on time from this place, and all the jobs that it makes late.
// Returns none if none is needed, or none is enough.
pub fn for_place(shop: Shop, job: Job, on: MachineId, rank: Size, now: WallTime) -> Overtime? {
  claim if result is some(offer) { offer.is_allowed(shop, now) }
  claim if result is some(offer) {
    with_job(shop, job, on, rank) is some(placed)
      and placed.machine(on) is some(machine)
      and at_stake(shop, job, on, rank, now) is some(ids)
      and offer.is_just_enough(shop, machine, ids, now)
  }

  ids = try at_stake(shop, job, on, rank, now)
  placed = try with_job(shop, job, on, rank)
  least_overtime(shop, try placed.machine(on), ids, now)
}

// Does both only if the overtime is still just what would be offered. Returns whether it did.
pub fn place_and_stay_late(
  edit shop: Shop,
  job: Job,
  on: MachineId,
  rank: Size,
  shown: Overtime,
  now: WallTime,
) -> Bool {
  claim result == (for_place(old shop, job, on, rank, now) == shown)
  claim if not result { identical(shop, old shop) }
  claim if result {
    with_job(old shop, job, on, rank) is some(placed)
      and identical(shop, Shop { ..placed, shift: pushed((old shop).shift, shown.evenings) })
  }

  claim if result {
    shop.machine(on) is some(machine)
      and at_stake(old shop, job, on, rank, now) is some(ids)
      and are_on_time(ids, machine, shop.shift, now)
  }

  claim only_closes_later((old shop).shift, shop.shift, now)

  if for_place(shop, job, on, rank, now) != shown { return false }
  placed = with_job(shop, job, on, rank) else panic("a job that has an offer fits")
  shop = Shop { ..placed, shift: pushed(shop.shift, shown.evenings) }
  true
}

// The job, and those that its price says it makes late.
fn at_stake(shop: Shop, job: Job, on: MachineId, rank: Size, now: WallTime) -> List<JobId>? {
  price = try quote_at(try shop.machine(on), job, rank, shop.shift, shop.shift.work_minute(now))
  [job.id] + price.impact.ids_made_late()
}

fn with_job(shop: Shop, job: Job, on: MachineId, rank: Size) -> Shop? {
  claim if result is some(placed) { placed.has_placed(job, on, rank, shop) }

  var placed = copy shop
  placed.place_job(job, on, rank) catch _ { return none }
  placed
}

fn least_overtime(shop: Shop, machine: Machine, ids: [JobId], now: WallTime) -> Overtime? {
  claim if result is some(offer) { offer.is_just_enough(shop, machine, ids, now) }
  claim if result is some(offer) { offer.is_allowed(shop, now) }

  spare = spare_evenings(shop, now, try last_missed_day(ids, machine, shop.shift, now))
  quarters = try Search { spare, ids, machine, shift: shop.shift, now }.fewest_quarters()
  evenings = first_quarters(spare, quarters)
  shift = pushed(shop.shift, evenings)
  finishes = turns_of(ids, machine, shift, now)
    .map(turn => Finish { job: turn.job.name, at: shift.finish_time(turn.finish) })
  Overtime { evenings, quarters, finishes }
}

// The search for how many of the spare quarter hours it takes to get these jobs out on time.
data Search {
  spare: [Evening],
  ids: [JobId],
  machine: read Machine,
  shift: read Shift,
  now: WallTime,
}

// Returns none if it takes none, or all of them aren't enough.
fn Search.fewest_quarters(self) -> Int? {
  claim if result is some(count) {
    0 < count <= quarters_in(@spare) and @is_enough(count) and not @is_enough(count - 1)
  } else {
    @is_enough(0) or not @is_enough(count_quarters(@spare))
  }

  var too_few = 0, enough = count_quarters(@spare)
  if @is_enough(too_few) or not @is_enough(enough) { return none }
  while enough - too_few > 1 {
    middle = too_few + (enough - too_few) / 2
    if @is_enough(middle) { enough = middle } else { too_few = middle }
  }

  enough
}

// Each try is planned afresh, since the hours also decide when a running job's time began.
fn Search.is_enough(self, quarters: Int) -> Bool {
  are_on_time(@ids, @machine, pushed(copy @shift, first_quarters(@spare, quarters)), @now)
}

// The latest due date of those jobs that are late, or none if they're all on time.
fn last_missed_day(ids: [JobId], machine: Machine, shift: Shift, now: WallTime) -> DayNumber? {
  claim (result is none) == are_on_time(ids, machine, shift, now)
  claim if result is some(day) {
    late = turns_of(ids, machine, shift, now).filter(turn => turn.finish > turn.deadline)
    (any turn in late { turn.job.due.day_number() == day })
      and every turn in late { turn.job.due.day_number() <= day }
  }

  late = turns_of(ids, machine, shift, now).filter(turn => turn.is_late())
  late.map(turn => turn.job.due.day_number()).max()
}

fn turns_of(ids: [JobId], machine: Machine, shift: Shift, now: WallTime) -> List<Turn> {
  Plan(machine, shift, shift.work_minute(now)).turns().filter(turn => ids.has(turn.job.id))
}

fn are_on_time(ids: [JobId], machine: Machine, shift: Shift, now: WallTime) -> Bool {
  claim result == every turn in Plan(machine, shift, shift.work_minute(now)).turns() {
    not ids.has(turn.job.id) or turn.finish <= turn.deadline
  }

  turns_of(ids, machine, shift, now).all(turn => not turn.is_late())
}

// All the overtime that could be worked from now until the end of `last_day`.
fn spare_evenings(shop: Shop, now: WallTime, last_day: DayNumber) -> List<Evening> {
  claim are_in_order(result)
  claim every evening in result {
    evening.is_allowed(shop, now)
      and evening.day <= last_day
      and evening.until() + 15 > shop.latest_stay
  }

  claim every day in now.day..=last_day {
    if has_room(day, shop, now) {
      any evening in result { evening.day == day }
    }
  }

  var spare = List<Evening>()
  for day in now.day..=last_day {
    hours = shop.shift.hours_on(day) else continue
    if day == now.day and now.minute >= hours.closes { continue }
    quarters = (shop.latest_stay - hours.closes).floor_div(quarter_hour)
    if quarters > 0 { spare.push(Evening { day, hours, quarters }) }
  }

  spare
}

// That many of the spare quarter hours, from the earliest on.
fn first_quarters(spare: [Evening], count: Int) -> List<Evening> {
  claim is_start_of(result, spare)
  claim if 0 <= count <= quarters_in(spare) { quarters_in(result) == count }

  var taken = List<Evening>(), left = count
  for at, evening in spare {
    invariant taken.size == at and is_start_of(taken, spare) and (left <= 0 or taken == spare[..at])
    invariant quarters_in(taken) + left == count and (left >= 0 or at == 0)

    if left <= 0 { break }
    quarters = min(left, evening.quarters)
    taken.push(Evening { ..evening, quarters })
    left -= quarters
  }

  taken
}

// The shop's hours, with these evenings as special days.
fn pushed(take shift: Shift, evenings: [Evening]) -> Shift {
  claim result == Shift { ..old shift, special_days: result.special_days }
  claim every day: DayNumber {
    if evenings.last_where(it => it.day == day) is some(evening) {
      result.special_days.get(day) is some(some(hours))
        and hours.opens == evening.hours.opens
        and hours.closes == evening.until()
    } else {
      result.special_days.get(day) == (old shift).special_days.get(day)
    }
  }

  for evening in evenings {
    shift.special_days[evening.day] = OpenHours { ..evening.hours, closes: evening.until() }
  }

  shift
}

// It's the earliest of the spare quarter hours, they're enough, and one fewer isn't.
spec fn Overtime.is_just_enough(
  self,
  shop: Shop,
  machine: Machine,
  ids: [JobId],
  now: WallTime,
) -> Bool {
  last_day = last_missed_day(ids, machine, shop.shift, now) else return false
  spare = spare_evenings(shop, now, last_day)
  @quarters > 0
    and quarters_in(@evenings) == @quarters
    and @evenings == first_quarters(spare, @quarters)
    and are_on_time(ids, machine, pushed(shop.shift, @evenings), now)
    and not Search { spare, ids, machine, shift: shop.shift, now }.is_enough(@quarters - 1)
}

spec fn Overtime.is_allowed(self, shop: Shop, now: WallTime) -> Bool {
  are_in_order(@evenings) and every evening in @evenings { evening.is_allowed(shop, now) }
}

// The shop is open that day, hasn't closed yet, and isn't kept past the latest stay.
spec fn Evening.is_allowed(self, shop: Shop, now: WallTime) -> Bool {
  shop.shift.hours_of(@day) == @hours
    and (@day > now.day or (@day == now.day and @hours.closes > now.minute))
    and @hours.closes + @quarters * 15 <= shop.latest_stay
}

spec fn has_room(day: Int, shop: Shop, now: WallTime) -> Bool {
  shop.shift.hours_of(day) is some(hours)
    and (day > now.day or (day == now.day and hours.closes > now.minute))
    and hours.closes + 15 <= shop.latest_stay
}

// Each evening is the spare one in full, except that the last may be cut short.
spec fn is_start_of(taken: [Evening], spare: [Evening]) -> Bool {
  taken.size <= spare.size and every at, evening in taken {
    evening.day == spare[at].day
      and evening.hours == spare[at].hours
      and evening.quarters <= spare[at].quarters
      and (at == taken.size - 1 or evening.quarters == spare[at].quarters)
  }
}

spec fn are_in_order(evenings: [Evening]) -> Bool {
  every later in 0..evenings.size {
    every earlier in 0..later { evenings[earlier].day < evenings[later].day }
  }
}

spec fn quarters_in(evenings: [Evening]) -> Int { evenings.sum(evening => evening.quarters) }
