// What a change does to the work that was planned.
import ./job { JobId }
import ./plan { Turn, count_swaps, setup_time, sheet_lines }

// A job that finishes at another time. `minutes` is negative if that's sooner.
pub data Slip { id: JobId, job: Text, minutes: Int, was_late: Bool, is_late: Bool }

// A saving is negative.
pub data Impact { extra_swaps: Int, extra_setup_minutes: Int, slips: List<Slip> }

pub fn Impact.between(before: [Turn], after: [Turn]) -> Impact {
  claim result.extra_swaps == sheet_lines(after) - sheet_lines(before)
  claim result.extra_setup_minutes == setup_time(after) - setup_time(before)
  claim if have_same_deadlines(before, after) {
    result.made_late()
      == after.filter(turn => has_turned_late(turn, before)).map(turn => turn.job.name)
  }

  slips = after.filter_map(turn => slip_of(turn, before))
  proof if have_same_deadlines(before, after) { lists_who_turns_late(before, after) }
  Impact {
    extra_swaps: count_swaps(after) - count_swaps(before),
    extra_setup_minutes: after.sum(it => it.setup_minutes) - before.sum(it => it.setup_minutes),
    slips,
  }
}

pub spec fn have_same_deadlines(before: [Turn], after: [Turn]) -> Bool {
  every turn in after {
    every was in before { was.job.id != turn.job.id or was.deadline == turn.deadline }
  }
}

// Whether the job now misses a deadline that it met in `before`.
pub spec fn has_turned_late(turn: Turn, before: [Turn]) -> Bool {
  was = before.first_where(other => other.job.id == turn.job.id) else return false
  was.finish <= was.deadline and turn.finish > turn.deadline
}

fn slip_of(turn: Turn, before: [Turn]) -> Slip? {
  was = try before.first_where(other => other.job.id == turn.job.id)
  if turn.finish == was.finish { return none }
  Slip {
    id: turn.job.id,
    job: turn.job.name,
    minutes: turn.finish - was.finish,
    was_late: was.is_late(),
    is_late: turn.is_late(),
  }
}

pub fn Impact.delayed(self) -> List<Slip> { @slips.filter(slip => slip.minutes > 0) }

pub fn Impact.made_late(self) -> List<Text> { names(@slips, it => it.is_late and not it.was_late) }

pub fn Impact.ids_made_late(self) -> List<JobId> {
  @slips.filter(it => it.is_late and not it.was_late).map(it => it.id)
}

pub fn Impact.made_later(self) -> List<Text> { names(@delayed(), it => it.was_late) }

pub fn Impact.rescued(self) -> List<Text> { names(@slips, it => it.was_late and not it.is_late) }

fn names(slips: [Slip], is_wanted: fn(Slip) -> Bool) -> List<Text> {
  slips.filter(is_wanted).map(slip => slip.job)
}

proof fn lists_who_turns_late(before: [Turn], after: [Turn]) {
  require have_same_deadlines(before, after)
  require every turn in after { slip_of(turn, before) returns _ }
  claim after
      .filter_map(turn => slip_of(turn, before))
      .filter(it => it.is_late and not it.was_late)
      .map(it => it.job)
    == after.filter(turn => has_turned_late(turn, before)).map(turn => turn.job.name)

  if after.size > 0 { lists_who_turns_late(before, after[..after.size - 1]) }
}
