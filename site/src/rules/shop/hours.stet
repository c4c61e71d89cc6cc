// Changing the usual hours, without changing the time that a running job has had.
part of shop

// New usual hours count from the start of today.
pub fn Shop.set_usual_hours(edit self, hours: OpenHours, week: Week, now: WallTime) {
  claim self == Shop { ..old self, shift: @shift }
  claim @shift.opens == hours.opens and @shift.closes == hours.closes and @shift.week == week
  claim @has_had_the_time_of(old @shift, now)

  // A date becomes special just when a running job has had it, and its hours would change.
  spec was = old @shift
  spec fresh = Shift { ..was, opens: hours.opens, closes: hours.closes, week }
  claim every day: DayNumber {
    if day < now.day and @has_run_since(day) and fresh.hours_of(day) != was.hours_of(day) {
      @shift.special_days.get(day) == some(was.hours_of(day))
    } else {
      @shift.special_days.get(day) == was.special_days.get(day)
    }
  }

  earlier = copy @shift
  @shift = Shift { ..earlier, opens: hours.opens, closes: hours.closes, week }
  @keep_days_worked(earlier, now)
}

// The days that running jobs have had before today go back to the hours of `was`. Returns
// whether that took any new special days.
fn Shop.keep_days_worked(edit self, was: Shift, now: WallTime) -> ignorable Bool {
  first = @machines.filter_map(machine => machine.running?.since.day).min() else return false
  @shift.keep_days(was, first, now.day)
}

// Whether a job that's still running began on that day or before.
spec fn Shop.has_run_since(self, day: Int) -> Bool {
  any machine in @machines {
    machine.running is some(running) and running.since.day <= day
  }
}

// Whether each running job has had just as much time before today as it had by the hours `was`.
spec fn Shop.has_had_the_time_of(self, was: Shift, now: WallTime) -> Bool {
  every machine in @machines {
    if machine.running is some(running) and running.since.day < now.day {
      @shift.morning_of(now.day) - @shift.minute_at(running.since)
        == was.morning_of(now.day) - was.minute_at(running.since)
    }
  }
}
