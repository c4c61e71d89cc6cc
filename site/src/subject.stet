// What a form was filled in from. Another tab may change that while the form is open.
import ./rules/job { JobId }
import ./rules/machine { MachineId }
import ./rules/shift { Shift }
import ./rules/shop { Shop }
import ./rules/tooling { Pocket, ToolId }

pub type Subject = job(JobId) | machine(MachineId) | tool(ToolId) | hours

// Why a form that was opened on the shop `then` can't save or delete `now`, or none if it can.
pub fn Subject.conflict(self, then: Shop, now: Shop) -> Text? {
  match self {
    :job(id) => {
      if now.job(id) is none {
        return "This job has been finished or deleted since you opened it."
      }

      if now.is_running(id) { return "This job has been started since you opened it." }
      if now.job(id) != then.job(id) or now.home_of(id) != then.home_of(id) {
        return has_changed("This job")
      }
    }
    :machine(id) => {
      if settings_of(id, now) != settings_of(id, then) { return has_changed("This machine") }
    }
    :tool(id) => {
      if now.tool(id) is none { return "This tool has been deleted since you opened it." }
      if now.tool(id) != then.tool(id) { return has_changed("This tool") }
    }
    :hours => {
      if hours_and_rate(now) != hours_and_rate(then) { return has_changed("One of these") }
    }
  }

  none
}

// A machine's form doesn't show its jobs, so those may change.
fn settings_of(id: MachineId, shop: Shop) -> (Text, Int, List<Pocket>, List<ToolId>)? {
  machine = try shop.machine(id)
  (machine.name, machine.swap_minutes, machine.pockets, machine.locked)
}

// The form for the hours doesn't show the special days, so those may change.
fn hours_and_rate(shop: Shop) -> (Shift, Int, Int) {
  (Shift { ..shop.shift, special_days: Map() }, shop.latest_stay, shop.hourly_rate)
}

fn has_changed(what: Str) -> Text {
  "{what} has changed in another tab. Cancel, and open it again."
}
