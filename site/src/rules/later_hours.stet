// Proves that staying open later lets no job down, on any machine.
import ./machine { Machine }
import ./plan { Plan, Turn, ready_at }
import ./shift { Shift, WallTime, WorkMinute, each_day_adds_its_length, minutes_a_day }

// The hours are as they were, except that some days which haven't closed yet close later.
pub spec fn only_closes_later(was: Shift, later: Shift, now: WallTime) -> Bool {
  every day: Int { is_same_or_later(day, was, later, now) }
}

spec fn is_same_or_later(day: Int, was: Shift, later: Shift, now: WallTime) -> Bool {
  before = was.hours_of(day) else return later.hours_of(day) is none
  after = later.hours_of(day) else return false
  is_ahead = day > now.day or (day == now.day and before.closes > now.minute)
  after.opens == before.opens
    and (after.closes == before.closes or (after.closes > before.closes and is_ahead))
}

// No job that was on time is then late, and no job, rush or not, finishes later by the clock.
pub proof fn lets_no_job_down(
  machine: Machine,
  was: Shift,
  later: Shift,
  now: WallTime,
  minute: WorkMinute,
  later_minute: WorkMinute,
) {
  require only_closes_later(was, later, now)
  require minute == was.minute_at(now) and later_minute == later.minute_at(now)
  require Plan(machine, was, minute) returns _ and Plan(machine, later, later_minute) returns _

  spec before = Plan(machine, was, minute)
  spec after = Plan(machine, later, later_minute)
  claim after.queued.size == before.queued.size
  claim every at, turn in before.queued { is_no_worse(turn, was, after.queued[at], later) } by {
    takes_as_long(machine, was, minute, later, later_minute, at)
    is_done_as_soon(
      machine,
      was,
      later,
      now,
      minute,
      later_minute,
      turn.finish - ready_at(machine, was, minute),
    )
  }

  claim if before.running is some(turn) {
    after.running is some(other) and is_no_worse(turn, was, other, later)
  } by {
    is_done_as_soon(machine, was, later, now, minute, later_minute, 0)
  }
}

// Whatever the hours, a job finishes the same number of work minutes after the machine is ready.
proof fn takes_as_long(
  machine: Machine,
  was: Shift,
  minute: WorkMinute,
  later: Shift,
  later_minute: WorkMinute,
  at: Int,
) {
  require 0 <= at < machine.queue.size
  require Plan(machine, was, minute) returns _ and Plan(machine, later, later_minute) returns _

  spec before = Plan(machine, was, minute).queued[at]
  spec after = Plan(machine, later, later_minute).queued[at]
  claim before.pockets == after.pockets
  claim before.finish - ready_at(machine, was, minute)
    == after.finish - ready_at(machine, later, later_minute)
  claim before.finish >= ready_at(machine, was, minute)

  if at > 0 {
    takes_as_long(machine, was, minute, later, later_minute, at - 1)
  }
}

// If that much work could be done by some time, once the machine is ready, it still can.
proof fn is_done_as_soon(
  machine: Machine,
  was: Shift,
  later: Shift,
  now: WallTime,
  minute: WorkMinute,
  later_minute: WorkMinute,
  work: Int,
) {
  require only_closes_later(was, later, now) and work >= 0
  require minute == was.minute_at(now) and later_minute == later.minute_at(now)
  claim every time: WallTime {
    ready_at(machine, was, minute) + work > was.minute_at(time)
      or ready_at(machine, later, later_minute) + work <= later.minute_at(time)
  } by {
    if time.is_by(now) {
      only_gains(was, later, now, time, now)
    } else {
      only_gains(was, later, now, now, time)
    }

    if machine.running is some(running) {
      if time.is_by(running.since) {
        only_gains(was, later, now, time, running.since)
      } else {
        only_gains(was, later, now, running.since, time)
      }
    }
  }
}

spec fn is_no_worse(before: Turn, was: Shift, after: Turn, later: Shift) -> Bool {
  after.job == before.job
    and (before.finish > before.deadline or after.finish <= after.deadline)
    and every time: WallTime {
      before.finish > was.minute_at(time) or after.finish <= later.minute_at(time)
    }
}

spec fn gain_by(time: WallTime, was: Shift, later: Shift) -> Int {
  later.minute_at(time) - was.minute_at(time)
}

// The later hours gain on the old ones as time goes by, and gain nothing until now.
proof fn only_gains(was: Shift, later: Shift, now: WallTime, from: WallTime, to: WallTime) {
  require only_closes_later(was, later, now) and from.is_by(to)
  claim gain_by(from, was, later) <= gain_by(to, was, later)
  claim if to.is_by(now) { gain_by(from, was, later) == gain_by(to, was, later) }
  claim was.minute_at(from) <= was.minute_at(to)
  decreases to.day - from.day

  if from.day == to.day {
    gains_within_a_day(was, later, now, from, to)
  } else {
    // Go to the end of the day before, across midnight, and then through the last day.
    only_gains(was, later, now, from, WallTime { day: to.day - 1, minute: minutes_a_day })
    passes_midnight(was, to.day)
    passes_midnight(later, to.day)
    gains_within_a_day(was, later, now, WallTime { day: to.day, minute: 0 }, to)
  }
}

proof fn gains_within_a_day(was: Shift, later: Shift, now: WallTime, from: WallTime, to: WallTime) {
  require is_same_or_later(to.day, was, later, now)
    and from.day == to.day
    and from.minute <= to.minute
  claim gain_by(from, was, later) <= gain_by(to, was, later)
  claim if to.is_by(now) { gain_by(from, was, later) == gain_by(to, was, later) }
  claim was.minute_at(from) <= was.minute_at(to)
}

proof fn passes_midnight(shift: Shift, day: Int) {
  require day > Int.min_value()
  claim shift.minute_at(WallTime { day: day - 1, minute: minutes_a_day })
    == shift.minute_at(WallTime { day, minute: 0 })

  each_day_adds_its_length(shift, day - 1)
}
