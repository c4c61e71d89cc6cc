// The shop's working hours. Plans count in work minutes, which only pass while the shop is open,
// and this file converts between those and the clock on the wall.
import json { Json }
import time { Date }

pub const minutes_a_day = 24 * 60

// The minutes that the shop has been open since Monday, December 29, 1969.
pub type WorkMinute = Int

// Day number 0 is the Thursday after that Monday.
const first_monday = -3

// A time on the shop's wall clock. `day` is a day number, and `minute` counts from its midnight.
pub data WallTime { day: Int, minute: Int } where 0 <= minute <= minutes_a_day
pub WallTime is Json

pub fn WallTime.of(date: Date, minute: Int) -> WallTime {
  WallTime { day: date.day_number(), minute }
}

pub fn WallTime.date(self) -> Date { Date.from_day_number(@day) }

pub table Week  | days: Int | label: Str {
  weekdays      | 5         | "Monday to Friday"
  with_saturday | 6         | "Monday to Saturday"
  every_day     | 7         | "Every day"
}

pub Week is Json

fn Week.is_workday(self, day: Int) -> Bool { (day - first_monday).floor_mod(7) < @days }

fn Week.workdays_before(self, day: Int) -> Int {
  (day - first_monday).floor_div(7) * @days + min((day - first_monday).floor_mod(7), @days)
}

// The workday that has `count` others before it.
fn Week.workday(self, count: Int) -> Int {
  claim @is_workday(result) and @workdays_before(result) == count

  first_monday + count.floor_div(@days) * 7 + count.floor_mod(@days)
}

pub data Shift { opens: Int, closes: Int, week: Week }
  where 0 <= opens < closes <= minutes_a_day and closes - opens >= shortest_shift

pub Shift is Json

pub const shortest_shift = 60

pub fn Shift.length(self) -> Int { @closes - @opens }

// A time when the shop is closed counts as the moment that it next opens.
pub fn Shift.work_minute(self, at: WallTime) -> WorkMinute {
  today = if @week.is_workday(at.day) { at.minute.clamp(@opens, @closes) - @opens } else { 0 }
  @week.workdays_before(at.day) * @length() + today
}

// A job is on time if it's finished by closing time on its due date.
pub fn Shift.deadline(self, due: Date) -> WorkMinute {
  @work_minute(WallTime.of(due, minutes_a_day))
}

// When work that begins at this minute begins. Between two shifts, that's the next morning.
pub fn Shift.start_time(self, minute: WorkMinute) -> WallTime {
  claim @work_minute(result) == minute
  claim @opens <= result.minute < @closes and @week.is_workday(result.day)

  day = @week.workday(minute.floor_div(@length()))
  WallTime { day, minute: @opens + minute.floor_mod(@length()) }
}

// When work that ends at this minute ends. Between two shifts, that's the evening before.
pub fn Shift.finish_time(self, minute: WorkMinute) -> WallTime {
  claim @work_minute(result) == minute
  claim @opens < result.minute <= @closes and @week.is_workday(result.day)

  last = @start_time(minute - 1)
  WallTime { day: last.day, minute: last.minute + 1 }
}

// A job is never called on time while showing a finish date after its due date, or the reverse.
pub proof fn on_time_means_by_the_due_date(shift: Shift, finish: WorkMinute, due: Date) {
  claim (finish <= shift.deadline(due)) == (shift.finish_time(finish).day <= due.day_number())

  workdays = shift.week.workdays_before(due.day_number() + 1)
  last_workday = (finish - 1).floor_div(shift.length())
  prove shift.deadline(due) == workdays * shift.length()
  prove (finish <= workdays * shift.length()) == (last_workday < workdays)
}

// The plans' claims all count in work minutes, so these say what those are.
pub proof fn workdays_follow_the_calendar(week: Week, date: Date) {
  claim week.is_workday(date.day_number()) == match week {
    :weekdays => date.weekday() <= 5
    :with_saturday => date.weekday() <= 6
    :every_day => true
  }
}

pub proof fn only_open_minutes_count(shift: Shift, at: WallTime, next: WallTime) {
  require next.day == at.day and next.minute == at.minute + 1

  spec is_open = shift.week.is_workday(at.day) and shift.opens <= at.minute < shift.closes
  claim shift.work_minute(next) == shift.work_minute(at) + (if is_open { 1 } else { 0 })
}

pub proof fn no_time_passes_at_midnight(shift: Shift, end: WallTime, start: WallTime) {
  require end.minute == minutes_a_day and start.minute == 0 and start.day == end.day + 1
  claim shift.work_minute(start) == shift.work_minute(end)
}
