// The times that are typed for the usual hours, or for a special day.
import time { TimeOfDay }
import ../problem { Problem }
import ../rules/shift { OpenHours, minutes_a_day, shortest_shift }

pub fn time_at(minute: Int) -> TimeOfDay {
  TimeOfDay.from_ms_since_midnight(minute % minutes_a_day * 60_000)
}

fn minute_of(at: TimeOfDay) -> Int { at.ms_since_midnight() / 60_000 }

// Midnight counts as the end of the day.
pub fn closing_minute(at: TimeOfDay) -> Int {
  if minute_of(at) == 0 { minutes_a_day } else { minute_of(at) }
}

pub fn read_hours(opens: TimeOfDay?, closes: TimeOfDay?) -> OpenHours {
  first = minute_of(opens else fail Problem("Say when the shop opens."))
  last = closing_minute(closes else fail Problem("Say when the shop closes."))
  if last - first < shortest_shift {
    fail Problem("The shop has to close by midnight, and at least an hour after it opens.")
  }

  OpenHours { opens: first, closes: last }
}
