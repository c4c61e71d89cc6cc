// Which dialog is open.
import ./draft { JobDraft }
import ./rules/job { JobId }
import ./rules/machine { Machine }
import ./rules/shop { Listing }
import ./rules/tool { Tool }
import ./state

pub type Open =
  | job(JobDraft)
  | price(JobId)
  | rescue(JobId)
  | machine(Machine?)
  | tool(Tool?)
  | hours
  | special_days
  | backup
  | start(Listing)

pub var open: Open? = none

pub fn show(take dialog: Open) { @open = dialog }

pub fn close() { @open = none }

// Another tab may start or delete the job that's being priced.
task close_when_overtaken {
  run while @open is some(:price(id)) and (state.shop.job(id) is none or state.shop.is_running(id))

  close()
}
