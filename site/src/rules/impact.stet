// What a change does to the work that was planned.
import ./plan { Turn, count_swaps }

// A job that finishes at another time. `minutes` is negative if that's sooner.
pub data Slip { job: Text, minutes: Int, was_late: Bool, is_late: Bool }

// A saving is negative.
pub data Impact { extra_swaps: Int, extra_setup_minutes: Int, slips: List<Slip> }

pub fn Impact.between(before: [Turn], after: [Turn]) -> Impact {
  Impact {
    extra_swaps: count_swaps(after) - count_swaps(before),
    extra_setup_minutes: after.sum(it => it.setup_minutes) - before.sum(it => it.setup_minutes),
    slips: after.filter_map(turn => slip_of(turn, before)),
  }
}

fn slip_of(turn: Turn, before: [Turn]) -> Slip? {
  was = try before.first_where(other => other.job.id == turn.job.id)
  if turn.finish == was.finish { return none }
  Slip {
    job: turn.job.name,
    minutes: turn.finish - was.finish,
    was_late: was.is_late(),
    is_late: turn.is_late(),
  }
}

pub fn Impact.delayed(self) -> List<Slip> { @slips.filter(slip => slip.minutes > 0) }

pub fn Impact.made_late(self) -> List<Text> { names(@slips, it => it.is_late and not it.was_late) }

pub fn Impact.made_later(self) -> List<Text> { names(@delayed(), it => it.was_late) }

pub fn Impact.rescued(self) -> List<Text> { names(@slips, it => it.was_late and not it.is_late) }

fn names(slips: [Slip], is_wanted: fn(Slip) -> Bool) -> List<Text> {
  slips.filter(is_wanted).map(slip => slip.job)
}
