// What a form was filled in from. Another tab may change that while the form is open.
import ./problem { Problem }
import ./rules/job { JobId }
import ./rules/machine { MachineId }
import ./rules/shift { Shift }
import ./rules/shop { Shop }
import ./rules/tooling { Pocket, ToolId }

pub type Subject = job(JobId) | machine(MachineId) | tool(ToolId) | hours

// Fails if a form that was opened on the shop `then` can't save or delete `now`.
pub fn Subject.check_unchanged(self, then: Shop, now: Shop) {
  match self {
    :job(id) => {
      if now.job(id) is none {
        fail Problem("This job has been finished or deleted since you opened it.")
      }

      if now.is_running(id) {
        fail Problem("This job has been started since you opened it.")
      }

      if now.job(id) != then.job(id) or now.home_of(id) != then.home_of(id) {
        fail has_changed("This job")
      }
    }
    :machine(id) => {
      if settings_of(id, now) != settings_of(id, then) { fail has_changed("This machine") }
    }
    :tool(id) => {
      if now.tool(id) is none {
        fail Problem("This tool has been deleted since you opened it.")
      }

      if now.tool(id) != then.tool(id) { fail has_changed("This tool") }
    }
    :hours => {
      if hours_and_rate(now) != hours_and_rate(then) { fail has_changed("One of these") }
    }
  }
}

// A machine's form doesn't show its jobs, so those may change.
fn settings_of(id: MachineId, shop: Shop) -> (Text, Int, List<Pocket>, List<ToolId>)? {
  machine = try shop.machine(id)
  (machine.name, machine.swap_minutes, machine.pockets, machine.locked)
}

// The form for the hours doesn't show the special days, so those may change.
fn hours_and_rate(shop: Shop) -> (Shift, Int, Int) {
  (Shift { ..shop.shift, special_days: Map() }, shop.latest_stay, shop.hourly_rate)
}

fn has_changed(what: Str) -> Problem {
  Problem("{what} has changed in another tab. Cancel, and open it again.")
}
