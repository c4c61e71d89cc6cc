// How the page writes times, amounts and refusals.
import locale
import time { Date, TimeOfDay }
import ./rules/job { Job }
import ./rules/machine { Refusal }
import ./rules/shift { OpenHours, WallTime, minutes_a_day }
import ./rules/shop { CribRefusal }
import ./rules/tool_choice { ChoiceRefusal }

pub fn duration(minutes: Int) -> Text {
  if minutes < 60 { return "{minutes}m" }
  if minutes % 60 == 0 { "{minutes / 60}h" } else { "{minutes / 60}h {minutes % 60}m" }
}

expect [0, 59, 60, 135].map(duration) == ["0m", "59m", "1h", "2h 15m"]

pub fn swaps(count: Int) -> Text { count.with_noun("swap", "swaps") }

pub fn extra_swaps(count: Int) -> Text { sign(count) + swaps(count.abs()) }

pub fn extra_time(minutes: Int) -> Text { sign(minutes) + duration(minutes.abs()) }

fn sign(number: Int) -> Str {
  if number < 0 { "−" } else { "+" }
}

pub fn jobs(count: Int) -> Text { count.with_noun("job", "jobs") }

// `others` is the queue without the job that goes behind `rank` of them.
pub fn place(rank: Size, others: [Job]) -> Text {
  if rank == 0 { "Next" } else { "After {others[rank - 1].name}" }
}

pub fn dollars(amount: Int) -> Text { "${amount.with_commas()}" }

// The year is only given for a date that's far enough off to be mistaken.
pub fn day(date: Date, today: Date) -> Text {
  if time.days_between(today, date).abs() > 180 { return locale.date(date) }
  "{locale.date(date, :short_weekday)} {locale.date(date, :month_and_day)}"
}

pub fn day_and_time(at: WallTime, today: Date) -> Text {
  if time.DayNumber.of(at.day) is none { return "after the year 9999" }
  "{day(at.date(), today)}, {time_of_day(at.minute)}"
}

pub fn open_hours(hours: OpenHours) -> Text {
  "{time_of_day(hours.opens)} to {time_of_day(hours.closes)}"
}

pub fn time_of_day(minute: Int) -> Text {
  if minute == minutes_a_day { return "midnight" }
  locale.time(TimeOfDay.from_ms_since_midnight(minute * 60_000))
}

pub fn refusal(reason: Refusal) -> Text {
  match reason {
    :too_many_tools(job, tools, pockets) =>
      "{job} needs {tools} tools at once, and this machine holds only {pockets}."
    :too_few_unlocked(job, tools, pockets) => "{job} needs {tools.with_noun("pocket", "pockets")} besides the locked ones, and the locks leave {pockets}."
    :tool_in_two_pockets => "A tool can only be in one pocket."
    :tool_is_cutting(job) => "{job} is running, so its tools have to stay in."
  }
}

pub fn crib_refusal(reason: CribRefusal) -> Text {
  match reason {
    :number_is_taken(tool) => "{tool.code()} is already the {tool.name}."
    :tool_is_gone => "One of these tools is no longer in the crib."
    :tool_is_in_use(tool) => "{tool.label()} can't be deleted while a job or a machine has it."
  }
}

pub fn choice_refusal(reason: ChoiceRefusal) -> Text {
  match reason {
    :search_was_left(text) => "\"{text}\" is still in Tools. Choose a tool for it, or clear it."
    :number_is_out_of_range => "A tool's number is from 1 to 99999."
    :tool_was_renumbered(from, tool) => "T{from} has become {tool.code()} since you entered it. Remove it, and enter the one you want."
  }
}
