// A job as it stands in its form, where anything may still be missing.
import time { Date }
import unicode
import ./rules/job { Job, JobId, Minutes }
import ./rules/machine { MachineId }
import ./rules/shop { Shop }
import ./rules/tool { Tool, ToolNumber }
import ./rules/tooling { ToolId }
import ./words

pub type Hours = Int where 0 <= it <= job.max_hours, "Enter whole hours, up to 10000."

// A `typed` tool joins the crib when the job is saved.
pub type ToolChoice = from_crib(ToolId) | typed(Text)

// Why a form can't be saved, in words for the person.
pub data Problem { message: Text }

pub data JobDraft {
  id: JobId? = none,
  name: Text = "",
  customer: Text = "",
  hours: Hours? = none,
  minutes: Minutes? = none,
  fixture_minutes: Minutes? = none,
  due: Date? = none,
  tools: List<ToolChoice> = [],
  machine: MachineId? = none,
  is_rush: Bool = false,
}

pub fn JobDraft.of(saved: Job, machine: MachineId?) -> JobDraft {
  JobDraft {
    id: saved.id,
    name: saved.name,
    customer: saved.customer,
    hours: saved.run_minutes / 60,
    minutes: saved.run_minutes % 60,
    fixture_minutes: saved.fixture_minutes,
    due: saved.due,
    tools: saved.tools.map(id => ToolChoice.from_crib(id)),
    machine,
    is_rush: saved.is_rush,
  }
}

// A failure may leave `shop` half changed, so give this a copy.
pub fn JobDraft.save_in(self, edit shop: Shop) -> JobId {
  claim if fails { identical(shop, old shop) }
  claim every tool in old shop.tools { shop.tools.has(tool) }

  name = unicode.trim(@name)
  if name.is_empty() { fail Problem { message: "Give the job a name." } }
  run_minutes = @run_minutes()
  due = @due else fail Problem { message: "Give the job a due date." }
  id = @id else shop.new_id()
  if @id is not none and shop.job(id) is none {
    fail Problem { message: "This job has been finished or deleted since you opened it." }
  }

  if shop.is_running(id) {
    fail Problem { message: "This job has been started since you opened it." }
  }

  saved = Job {
    id,
    name,
    customer: unicode.trim(@customer),
    run_minutes,
    fixture_minutes: @fixture_minutes else 0,
    due,
    tools: @tools.map(choice => tool_for(choice, edit shop)),
    is_rush: @is_rush,
  }

  shop.save_job(saved, @machine) catch refusal { fail Problem { message: words.refusal(refusal) } }
  id
}

fn JobDraft.run_minutes(self) -> Minutes {
  total = Int(@hours else 0) * 60 + Int(@minutes else 0)
  if total == 0 { fail Problem { message: "Give the job a run time." } }
  Minutes.of(total) else fail Problem { message: "A run can't be over {job.max_hours} hours." }
}

fn tool_for(choice: ToolChoice, edit shop: Shop) -> ToolId {
  match choice {
    :from_crib(id) if shop.tool(id) is not none => id
    :from_crib(_) => fail Problem { message: "One of these tools is no longer in the crib." }
    :typed(text) => add_to_crib(text, edit shop)
  }
}

fn add_to_crib(text: Str, edit shop: Shop) -> ToolId {
  (number, name) = split_number(text) else (shop.free_tool_number(), text)
  added = Tool { id: shop.new_id(), number, name }
  shop.save_tool(added) catch refusal { fail Problem { message: words.crib_refusal(refusal) } }
  added.id
}

// Reads a tool that's typed with its number, such as "T14 Reamer".
fn split_number(text: Str) -> (ToolNumber, Str)? {
  (code, name) = text.cut(' ')
  digits = code.strip_prefix("T") else try code.strip_prefix("t")
  (try ToolNumber.of(try digits.to_int()), (try name).trim())
}

expect split_number("t14  Reamer") is some((14, "Reamer"))
expect split_number("T-slot cutter") is none
