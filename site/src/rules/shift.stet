// The shop's working hours. Plans count in work minutes, which only pass while the shop is open,
// and this file converts between those and the clock on the wall.
import json { Json }
import time { Date, DayNumber }

pub const minutes_a_day = 24 * 60

// The minutes that the shop has been open since Monday, December 29, 1969.
pub type WorkMinute = Int

// Day number 0 is the Thursday after that Monday.
const first_monday = -3

// A time on the shop's wall clock. `day` is a day number, and `minute` counts from its midnight.
pub data WallTime { day: Int, minute: Int } where 0 <= minute <= minutes_a_day
pub WallTime is Json

pub fn WallTime.of(date: Date, minute: Int) -> WallTime {
  WallTime { day: date.day_number(), minute }
}

pub fn WallTime.date(self) -> Date { Date.from_day_number(@day) }

pub table Week  | days: Int | label: Str {
  weekdays      | 5         | "Monday to Friday"
  with_saturday | 6         | "Monday to Saturday"
  every_day     | 7         | "Every day"
}

pub Week is Json

fn Week.is_workday(self, day: Int) -> Bool { (day - first_monday).floor_mod(7) < @days }

fn Week.workdays_before(self, day: Int) -> Int {
  (day - first_monday).floor_div(7) * @days + min((day - first_monday).floor_mod(7), @days)
}

// The workday that has `count` others before it.
fn Week.workday(self, count: Int) -> Int {
  claim @is_workday(result) and @workdays_before(result) == count

  first_monday + count.floor_div(@days) * 7 + count.floor_mod(@days)
}

pub const shortest_shift = 60

// A closing time of midnight is the day's last minute, and not its first.
pub type ClosingMinute = Int where 0 < it <= minutes_a_day

// When the shop opens and closes on one day.
pub data OpenHours { opens: Int, closes: Int }
  where 0 <= opens < closes <= minutes_a_day and closes - opens >= shortest_shift

pub OpenHours is Json

fn length_of(hours: OpenHours?) -> Int {
  if hours is some(open) { open.closes - open.opens } else { 0 }
}

pub data Shift {
  opens: Int,
  closes: Int,
  week: Week,
  // The hours that replace the usual ones on some days. A day that has none is closed.
  special_days: Map<DayNumber, OpenHours?> = Map(),
} where 0 <= opens < closes <= minutes_a_day and closes - opens >= shortest_shift

pub Shift is Json

pub fn Shift.usual_length(self) -> Int { @closes - @opens }

pub fn Shift.has_usual_hours_of(self, other: Shift) -> Bool {
  @opens == other.opens and @closes == other.closes and @week == other.week
}

// Returns none if the shop is closed that day.
pub fn Shift.hours_on(self, day: Int) -> OpenHours? {
  claim result == @hours_of(day)

  if DayNumber.of(day) is some(number) and @special_days.get(number) is some(special) {
    return special
  }

  if @week.is_workday(day) { OpenHours { opens: @opens, closes: @closes } } else { none }
}

// Gives the days in `first..end` the hours that they have in `was`, as special days where they
// differ. Returns whether any did.
pub fn Shift.keep_days(edit self, was: Shift, first: Int, end: Int) -> ignorable Bool {
  claim result == (self != old self)
  claim self == Shift { ..old self, special_days: @special_days }
  claim every day: DayNumber {
    if first <= day < end and (old self).hours_of(day) != was.hours_of(day) {
      @special_days.get(day) == some(was.hours_of(day))
    } else {
      @special_days.get(day) == (old @special_days).get(day)
    }
  }

  claim every day in first..end { @hours_of(day) == was.hours_of(day) }
  claim every day in first..end {
    @morning_of(end) - @morning_of(day) == was.morning_of(end) - was.morning_of(day)
  } by {
    same_hours_take_as_long(self, was, day, end)
  }

  var has_changed = false
  for day in first..end {
    invariant has_changed
      == any done in first..day { (old self).hours_of(done) != was.hours_of(done) }

    hours = was.hours_on(day)
    if @hours_on(day) == hours { continue }
    @special_days[day] = hours
    has_changed = true
  }

  has_changed
}

// The work minute at the midnight that begins this day.
fn Shift.minutes_before(self, day: Int) -> WorkMinute {
  claim result == @morning_of(day)

  var minutes = @week.workdays_before(day) * @usual_length()
  for special, hours in @special_days {
    if special >= day { continue }
    minutes += length_of(hours)
    if @week.is_workday(special) { minutes -= @usual_length() }
  }

  minutes
}

// A time when the shop is closed counts as the moment that it next opens.
pub fn Shift.work_minute(self, at: WallTime) -> WorkMinute {
  claim result == @minute_at(at)

  hours = @hours_on(at.day) else return @minutes_before(at.day)
  @minutes_before(at.day) + (at.minute.clamp(hours.opens, hours.closes) - hours.opens)
}

// A job is on time if it's finished by closing time on its due date.
pub fn Shift.deadline(self, due: Date) -> WorkMinute {
  claim result == @minute_at(end_of(due))

  @work_minute(WallTime.of(due, minutes_a_day))
}

// When work that begins at this minute begins. Between two shifts, that's the next morning.
pub fn Shift.start_time(self, minute: WorkMinute) -> WallTime {
  claim @work_minute(result) == minute and @minute_at(result) == minute
  claim @hours_of(result.day) is some(hours) and hours.opens <= result.minute < hours.closes

  // This is the day if none is special, and the loops go on from there to the right one.
  var day = @week.workday(minute.floor_div(@usual_length()))
  var morning = @minutes_before(day)
  while morning > minute {
    invariant morning == @morning_of(day)

    day -= 1
    proof each_day_adds_its_length(self, day)
    morning -= length_of(@hours_on(day))
  }

  loop {
    invariant morning == @morning_of(day) and morning <= minute

    proof each_day_adds_its_length(self, day)
    if @hours_on(day) is some(hours) and minute - morning < length_of(hours) {
      return WallTime { day, minute: hours.opens + (minute - morning) }
    }

    morning += length_of(@hours_on(day))
    day += 1
  }
}

// When work that ends at this minute ends. Between two shifts, that's the evening before.
pub fn Shift.finish_time(self, minute: WorkMinute) -> WallTime {
  claim @work_minute(result) == minute and @minute_at(result) == minute
  claim @hours_of(result.day) is some(hours) and hours.opens < result.minute <= hours.closes
  claim every other: WallTime { result.is_by(other) == (minute <= @minute_at(other)) } by {
    work_ends_in_order(self, result, other)
  }

  last = @start_time(minute - 1)
  WallTime { day: last.day, minute: last.minute + 1 }
}

// A job is never called on time while showing a finish date after its due date, or the reverse.
pub proof fn on_time_means_by_the_due_date(shift: Shift, finish: WorkMinute, due: Date) {
  claim if shift.deadline(due) returns deadline and shift.finish_time(finish) returns at {
    (finish <= deadline) == (at.day <= due.day_number())
  }
}

// The plans' claims all count in work minutes, so these say what those are.
pub proof fn workdays_follow_the_calendar(week: Week, date: Date) {
  claim week.is_workday(date.day_number()) == match week {
    :weekdays => date.weekday() <= 5
    :with_saturday => date.weekday() <= 6
    :every_day => true
  }
}

pub proof fn only_open_minutes_count(shift: Shift, at: WallTime, next: WallTime) {
  require next.day == at.day and next.minute == at.minute + 1

  spec is_open = if DayNumber.of(at.day) is some(day) and shift.special_days.has(day) {
    shift.special_days[day] is some(hours) and hours.opens <= at.minute < hours.closes
  } else {
    shift.week.is_workday(at.day) and shift.opens <= at.minute < shift.closes
  }

  claim shift.work_minute(next) == shift.work_minute(at) + (if is_open { 1 } else { 0 })
}

pub proof fn no_time_passes_at_midnight(shift: Shift, end: WallTime, start: WallTime) {
  require end.minute == minutes_a_day and start.minute == 0 and start.day == end.day + 1
  claim shift.work_minute(start) == shift.work_minute(end)

  each_day_adds_its_length(shift, end.day)
}

pub spec fn end_of(date: Date) -> WallTime {
  WallTime { day: date.day_number(), minute: minutes_a_day }
}

pub spec fn WallTime.is_by(self, other: WallTime) -> Bool {
  @day < other.day or (@day == other.day and @minute <= other.minute)
}

spec fn span(hours: OpenHours?) -> Int {
  if hours is some(open) { open.closes - open.opens } else { 0 }
}

spec fn Shift.usual_hours_of(self, day: Int) -> OpenHours? {
  is_workday = (day - first_monday).floor_mod(7) < @week.days
  if is_workday { OpenHours { opens: @opens, closes: @closes } } else { none }
}

// This is hours_on, in numbers that can't overflow.
pub spec fn Shift.hours_of(self, day: Int) -> OpenHours? {
  if DayNumber.of(day) is some(number) and @special_days.has(number) {
    @special_days[number]
  } else {
    @usual_hours_of(day)
  }
}

spec fn Shift.usual_length_on(self, day: Int) -> Int { span(@usual_hours_of(day)) }

// How many minutes the shop is open that day.
pub spec fn Shift.length_on(self, day: Int) -> Int { span(@hours_of(day)) }

// This is work_minute, in numbers that can't overflow.
pub spec fn Shift.minute_at(self, at: WallTime) -> Int { @morning_of(at.day) + @worked_by(at) }

// How many minutes the shop has been open on that day, by that time.
pub spec fn Shift.worked_by(self, at: WallTime) -> Int {
  claim 0 <= result <= @length_on(at.day)

  hours = @hours_of(at.day) else return 0
  max(hours.opens, min(at.minute, hours.closes)) - hours.opens
}

// The work minute at the midnight that begins this day.
pub spec fn Shift.morning_of(self, day: Int) -> Int {
  opaque

  since = day - first_monday
  workdays = since.floor_div(7) * @week.days + min(since.floor_mod(7), @week.days)
  workdays * (@closes - @opens) + @gained_before(day, @special_days.keys())
}

// How many more minutes than usual the shop is open, on those of `days` that are before `day`.
spec fn Shift.gained_before(self, day: Int, days: [DayNumber]) -> Int {
  days.sum(other => if other < day { @length_on(other) - @usual_length_on(other) } else { 0 })
}

pub proof fn each_day_adds_its_length(shift: Shift, day: Int) {
  claim shift.morning_of(day + 1) == shift.morning_of(day) + shift.length_on(day)

  gains_once(shift, day, shift.special_days.keys())
}

proof fn gains_once(shift: Shift, day: Int, days: [DayNumber]) {
  require days.all_distinct(it => it)
  claim shift.gained_before(day + 1, days) - shift.gained_before(day, days)
    == if days.any(it => it == day) { shift.length_on(day) - shift.usual_length_on(day) } else { 0 }

  if days.size > 0 { gains_once(shift, day, days[..days.size - 1]) }
}

pub proof fn mornings_ascend(shift: Shift, first: Int, last: Int) {
  require first <= last
  claim shift.morning_of(first) <= shift.morning_of(last)
  decreases last - first

  if first < last {
    mornings_ascend(shift, first, last - 1)
    each_day_adds_its_length(shift, last - 1)
  }
}

proof fn same_hours_take_as_long(shift: Shift, other: Shift, first: Int, end: Int) {
  require first <= end
  require every day in first..end { shift.hours_of(day) == other.hours_of(day) }
  claim shift.morning_of(end) - shift.morning_of(first)
    == other.morning_of(end) - other.morning_of(first)
  decreases end - first

  if first < end {
    same_hours_take_as_long(shift, other, first, end - 1)
    each_day_adds_its_length(shift, end - 1)
    each_day_adds_its_length(other, end - 1)
  }
}

// Work that ends at a time when the shop is open takes more minutes than any that ends sooner.
pub proof fn work_ends_in_order(shift: Shift, end: WallTime, other: WallTime) {
  require shift.hours_of(end.day) is some(hours) and hours.opens < end.minute <= hours.closes
  claim (shift.minute_at(end) <= shift.minute_at(other)) == end.is_by(other)

  each_day_adds_its_length(shift, end.day)
  if end.day < other.day { mornings_ascend(shift, end.day + 1, other.day) }
  if other.day < end.day { mornings_ascend(shift, other.day + 1, end.day) }
}
