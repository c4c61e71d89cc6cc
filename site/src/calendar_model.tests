// A slow, plain model of the shop's hours, written from README.md. It walks a calendar a day at a
// time, and works nothing out with the code in rules/.
import ./rules/shift { Week }

// A day, and the minutes since its midnight. Day 0 is Monday, March 1, 2027.
pub type Time = (Int, Int)

pub table Hours | opens: Int | closes: Int | workdays: Int | week: Week {
  usual         | 420        | 900         | 5             | :weekdays
  mornings      | 480        | 720         | 6             | :with_saturday
  evenings      | 960        | 1440        | 7             | :every_day
}

pub data Calendar { hours: Hours, special_days: List<(Int, (Int, Int)?)> }

// When the shop opens and closes that day, if it does.
pub fn Calendar.stretch_on(self, day: Int) -> (Int, Int)? {
  if @special_days.last_where(it => it.0 == day) is some((_, stretch)) { return stretch }
  if day.floor_mod(7) < @hours.workdays { (@hours.opens, @hours.closes) } else { none }
}

pub fn Calendar.minutes_between(self, from: Time, to: Time) -> Int {
  var total = 0
  for day in from.0..=to.0 {
    (opens, closes) = @stretch_on(day) else continue
    first = if day == from.0 { max(from.1, opens) } else { opens }
    last = if day == to.0 { min(to.1, closes) } else { closes }
    total += max(0, last - first)
  }

  total
}

pub fn Calendar.after_working(self, from: Time, minutes: Int) -> Time {
  var day = from.0
  while @minutes_between(from, (day, 1440)) < minutes { day += 1 }

  (_, closes) = @stretch_on(day) else panic("the work ends on a day that has some")
  (day, closes - (@minutes_between(from, (day, 1440)) - minutes))
}
