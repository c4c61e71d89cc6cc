// The timeline's scale. It runs in work minutes, so nights and weekends take no room.
import time { Date }
import ./plan { Turn }
import ./shift { Shift, WorkMinute }

const fewest_days = 3
const most_days = 60

pub data Axis { start: WorkMinute, end: WorkMinute, days: List<Date> }

// Whole working days, from the present one until the work is done.
pub fn Axis.new(shift: Shift, now: WorkMinute, turns: [Turn]) -> Axis {
  start = now - now.floor_mod(shift.length())
  last_finish = turns.map(turn => turn.finish).max() else now
  count = (last_finish - start).ceil_div(shift.length()).clamp(fewest_days, most_days)
  days = List.filled_by(count, day => shift.start_time(start + day * shift.length()).date())
  Axis { start, end: start + count * shift.length(), days }
}

// How far along the axis a minute is. One that's off the axis is put at the nearer end.
pub fn Axis.percent(self, minute: WorkMinute) -> F64 {
  100.0 * F64(minute.clamp(@start, @end) - @start) / F64(@end - @start)
}

// The stretch of the axis that a turn covers, as an axis of its own.
pub fn Axis.under(self, turn: Turn) -> Axis? {
  (start, end) = (max(@start, turn.start), min(@end, turn.finish))
  if start < end { Axis { start, end, days: [] } } else { none }
}
