// A job as it stands in its form, where anything may still be missing.
import time { Date }
import unicode
import ./problem { Problem }
import ./rules/job { Job, JobId, Minutes }
import ./rules/machine { MachineId }
import ./rules/shop { CribRefusal, Shop }
import ./rules/tool_choice { ChoiceRefusal, ToolChoice }
import ./words

pub type Hours = Int where 0 <= it <= job.max_hours, "Enter whole hours, up to 10000."

pub data JobDraft {
  id: JobId? = none,
  name: Text = "",
  customer: Text = "",
  hours: Hours? = none,
  minutes: Minutes? = none,
  fixture_minutes: Minutes? = none,
  due: Date? = none,
  tools: List<ToolChoice> = [],
  // What's typed in the Tools field, and hasn't been entered.
  tool_text: Text = "",
  machine: MachineId? = none,
  is_rush: Bool = false,
}

pub fn JobDraft.of(saved: Job, machine: MachineId?) -> JobDraft {
  claim result.id == saved.id and result.machine == machine and result.describes(saved)

  JobDraft {
    id: saved.id,
    name: saved.name,
    customer: saved.customer,
    hours: saved.run_minutes / 60,
    minutes: saved.run_minutes % 60,
    fixture_minutes: saved.fixture_minutes,
    due: saved.due,
    tools: saved.tools.map(id => ToolChoice.from_crib(id, none)),
    machine,
    is_rush: saved.is_rush,
  }
}

pub fn JobDraft.save_in(self, edit shop: Shop) -> JobId {
  require @id is not some(edited) or (shop.job(edited) is not none and not shop.is_running(edited))
  claim if fails { identical(shop, old shop) }
  claim every tool in old shop.tools { shop.tools.has(tool) }
  claim if succeeds {
    any saved in shop.jobs_to_run() {
      saved.id == result
        and tool_choice.has_all_shown(@tools, unicode.trim(@tool_text), saved.tools, shop.tools)
    }
  }

  // The job is in the shop once, as it was filled in, and every other job stays.
  claim if succeeds {
    result == (@id else old shop.next_id) and any saved in shop.jobs_to_run() {
      saved.id == result and @describes(saved) and shop.has_gained(saved, old shop.all_jobs())
    }
  }

  // It's on the machine that the form names, and waits only if there's no such machine.
  claim if succeeds {
    list = if old shop.place_of(@machine) is some(at) {
      shop.machines[at].queue
    } else {
      shop.waiting
    }

    any saved in list { saved.id == result }
  }

  name = unicode.trim(@name)
  if name.is_empty() { fail Problem("Give the job a name.") }
  run_minutes = @run_minutes()
  due = @due else fail Problem("Give the job a due date.")
  var changed = shop
  id = @id else changed.new_id()
  tools = tool_choice.resolve(@tools, unicode.trim(@tool_text), edit changed) catch refusal {
    match refusal {
      ChoiceRefusal(reason) => fail Problem(words.choice_refusal(reason))
      CribRefusal(reason) => fail Problem(words.crib_refusal(reason))
    }
  }

  saved = Job {
    id,
    name,
    customer: unicode.trim(@customer),
    run_minutes,
    fixture_minutes: @fixture_minutes else 0,
    due,
    tools,
    is_rush: @is_rush,
  }

  changed.save_job(saved, @machine) catch refusal { fail Problem(words.refusal(refusal)) }

  shop = changed
  id
}

// Whether the job has the times, the date and the rush mark that the form shows.
spec fn JobDraft.describes(self, saved: Job) -> Bool {
  saved.run_minutes == Int(@hours else 0) * 60 + Int(@minutes else 0)
    and saved.fixture_minutes == (@fixture_minutes else 0)
    and saved.due == @due
    and saved.is_rush == @is_rush
}

fn JobDraft.run_minutes(self) -> Minutes {
  total = Int(@hours else 0) * 60 + Int(@minutes else 0)
  if total == 0 { fail Problem("Give the job a run time.") }
  Minutes.of(total) else fail Problem("A run can't be over {job.max_hours} hours.")
}
