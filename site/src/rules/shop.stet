// Everything that the page saves. The changes that can be made to it are in shop/, by subject.
import json { Json }
import time { DayNumber }
import ./job { Job, JobId, Minutes }
import ./machine { Machine, MachineId, all_but, inserted }
import ./plan { Plan, Turn }
import ./printout { Printout }
import ./shift { ClosingMinute, OpenHours, Shift, WallTime, Week, WorkMinute }
import ./tool { Tool, ToolNumber }
import ./tooling { Pocket, ToolId }

part shop/jobs, shop/machines, shop/crib, shop/hours
part shop/printed, shop/starting, shop/history, shop/saves

pub type Dollars = Int where 0 <= it <= 100_000, "Enter whole dollars, up to 100000."

pub data Shop {
  tools: List<Tool>,
  machines: List<Machine>,
  // The jobs that have no machine yet.
  waiting: List<Job> = [],
  shift: Shift = Shift { opens: 6 * 60, closes: 14 * 60 + 30, week: :weekdays },
  hourly_rate: Dollars = 95,
  // Overtime is never offered past this.
  latest_stay: ClosingMinute = 18 * 60,
  // Tools, machines and jobs all take their ids from this.
  next_id: Int = 1,
  is_example: Bool = false,
  // Each job's setup sheet, as it was last printed.
  printed: Map<JobId, Printout> = Map(),
  // This goes up when the shop is replaced, since the new one has the same ids for other jobs.
  edition: Int = 0,
}

pub Shop is Json

pub fn Shop.empty() -> Shop { Shop { tools: [], machines: [] } }

pub fn Shop.new_id(edit self) -> Int {
  @next_id += 1
  @next_id - 1
}

pub fn Shop.plans(self, now: WorkMinute) -> List<Plan> {
  claim result.size == @machines.size
  claim every at, plan in result { plan == Plan(@machines[at], @shift, now) }

  @machines.map(machine => Plan(machine, @shift, now))
}

// What this much machine time is worth, to the nearest dollar.
pub fn Shop.dollars_for(self, minutes: Int) -> Int {
  claim -30 < result * 60 - minutes * @hourly_rate <= 30

  (minutes * @hourly_rate + 30).floor_div(60)
}

// What this much overtime costs extra, which is half the hourly rate, to the nearest dollar.
pub fn Shop.overtime_dollars(self, minutes: Int) -> Int {
  claim -60 < result * 120 - minutes * @hourly_rate <= 60

  (minutes * @hourly_rate + 60).floor_div(120)
}
