// The timeline's scale. It runs in work minutes, so nights and closed days take no room.
import time { Date }
import ./plan { Turn }
import ./shift { OpenHours, Shift, WallTime, WorkMinute, minutes_a_day }

const fewest_days = 3
const most_days = 60

// A day when the shop is open, and the work minutes at which it opens and closes.
pub data AxisDay { date: Date, start: WorkMinute, end: WorkMinute, special_hours: OpenHours? }

pub fn AxisDay.minutes(self) -> Int { @end - @start }

pub data Axis { start: WorkMinute, end: WorkMinute, days: List<AxisDay> }

// Whole working days, from the present one until the work is done.
pub fn Axis.new(shift: Shift, now: WorkMinute, turns: [Turn]) -> Axis {
  last_finish = turns.map(turn => turn.finish).max() else now
  var days = List<AxisDay>(), end = now
  while days.size < fewest_days or (end < last_finish and days.size < most_days) {
    date = shift.start_time(end).date()
    start = shift.work_minute(WallTime.of(date, 0))
    end = shift.work_minute(WallTime.of(date, minutes_a_day))
    special_hours = shift.special_days.get(date.day_number()) else none
    days.push(AxisDay { date, start, end, special_hours })
  }

  Axis { start: days[0].start, end, days }
}

// How far along the axis a minute is. One that's off the axis is put at the nearer end.
pub fn Axis.percent(self, minute: WorkMinute) -> F64 {
  100.0 * F64(minute.clamp(@start, @end) - @start) / F64(@end - @start)
}

// How much of the axis a day takes up, as a percentage.
pub fn Axis.share_of(self, day: AxisDay) -> F64 { @percent(day.end) - @percent(day.start) }

// The stretch of the axis that a turn covers, as an axis of its own.
pub fn Axis.under(self, turn: Turn) -> Axis? {
  (start, end) = (max(@start, turn.start), min(@end, turn.finish))
  if start < end { Axis { start, end, days: [] } } else { none }
}
