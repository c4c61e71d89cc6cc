// Values that the rules' tests share.
import time { Date }
import ./job { Job }
import ./machine { Machine }
import ./shift { OpenHours, Shift, WallTime }
import ./shop { Shop }
import ./tool { Tool }
import ./tooling { Pocket, ToolId }

// January 4, 2027 is a Monday.
pub fn january(day: Int) -> Date { Date.of(2027, 1, day) else panic("January has that day") }

pub fn on_january(day: Int, hour: Int, minute: Int = 0) -> WallTime {
  WallTime.of(january(day), hour * 60 + minute)
}

pub const seven_to_three = Shift { opens: 7 * 60, closes: 15 * 60, week: :weekdays }

pub fn hours(opens: Int, closes: Int) -> OpenHours? {
  OpenHours { opens: opens * 60, closes: closes * 60 }
}

// Seven to three, but for these days in January.
pub fn with_days(special: [(Int, OpenHours?)]) -> Shift {
  var shift = seven_to_three
  for (day, open) in special { shift.special_days[january(day).day_number()] = open }
  shift
}

pub const monday_morning = seven_to_three.work_minute(on_january(4, 7))

pub fn job_with(id: Int, tools: [ToolId], hours: Int = 1, due: Int = 29) -> Job {
  Job { id, name: "Job {id}", run_minutes: hours * 60, due: january(due), tools: tools.list() }
}

// A machine on which a swap takes ten minutes.
pub fn mill_with(pockets: [Pocket], queue: [Job], locked: [ToolId] = []) -> Machine {
  var mill = Machine(100, "Mill", 10, pockets, locked: locked)
  for rank, job in queue { mill.insert(rank, job) }
  mill
}

// Machine 100 has two pockets and machine 101 has one.
pub fn mill_and_lathe() -> Shop {
  Shop {
    tools: [1, 2, 3, 4].map(id => Tool { id, number: id, name: "Drill" }),
    machines: [
      mill_with([1, 3], [job_with(11, [1]), job_with(12, [1, 2])]),
      Machine(101, "Lathe", 5, [none]),
    ],
    waiting: [job_with(13, [2])],
    next_id: 200,
  }
}
