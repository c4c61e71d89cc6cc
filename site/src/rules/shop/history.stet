// What Undo, Redo and Replace do to the shop. state.stet keeps the steps.
part of shop

pub fn Shop.replace_with(edit self, other: Shop) { self = Shop { ..other, edition: @edition + 1 } }

// Undo and Redo can't take back a sheet of paper, or the ids of the job and machine that it's for.
pub fn Shop.revert_to(edit self, other: Shop) {
  claim self == Shop { ..other, printed: @printed, next_id: @next_id }
  claim if other.edition == old @edition {
    @next_id >= max(other.next_id, old @next_id) and every id: JobId {
      @printed.get(id) == ((old @printed).get(id) else other.printed.get(id))
    }
  } else {
    self == other
  }

  var reverted = other
  if other.edition == @edition {
    for id, paper in @printed { reverted.printed[id] = paper }
    reverted.next_id = max(other.next_id, @next_id)
  }

  self = reverted
}

pub type RedoOutcome =
  | as_it_was
  // New hours were redone on a later day than they were saved, and had to add special days.
  | with_new_special_days
  // The step would have started this job, whose printed sheet is stale. Nothing has changed.
  | refused(job: Text)

// Steps forward to `next`, unless that would start a job whose printed sheet is stale.
pub fn Shop.redo(edit self, next: Shop, now: WallTime) -> RedoOutcome {
  spec is_refused = next.edition == old @edition and (old self).would_start_stale_job(next, now)
  claim (result is :refused(_)) == is_refused
  claim if is_refused {
    identical(self, old self)
  } else {
    self == Shop { ..next, shift: @shift, printed: @printed, next_id: @next_id }
      and (result == :as_it_was) == (@shift == next.shift)
  }

  claim if not is_refused and next.edition == old @edition {
    every id: JobId {
      @printed.get(id) == ((old @printed).get(id) else next.printed.get(id))
    }
  }

  claim if not is_refused {
    if next.edition == old @edition and not next.shift.has_usual_hours_of(old @shift) {
      @shift.has_usual_hours_of(next.shift) and @has_had_the_time_of(old @shift, now)
    } else {
      @shift == next.shift
    }
  }

  // A shop that replaces this one has its own jobs, paper and hours.
  is_same_shop = next.edition == @edition
  if is_same_shop and @stale_job_running_in(next, now) is some(job) { return :refused(job.name) }

  earlier = copy @shift
  @revert_to(next)
  if not is_same_shop or @shift.has_usual_hours_of(earlier) { return :as_it_was }
  has_added_days = @keep_days_worked(earlier, now)
  if has_added_days { :with_new_special_days } else { :as_it_was }
}

// A job that's queued here with a stale sheet, and running in `next`.
fn Shop.stale_job_running_in(self, next: Shop, now: WallTime) -> Job? {
  claim (result is not none) == @would_start_stale_job(next, now)

  for machine in @machines {
    for turn in plan.plan_queue(machine, @shift, @shift.work_minute(now)) {
      if next.is_running(turn.job.id) and @is_stale(machine.id, turn) { return turn.job }
    }
  }

  none
}

spec fn Shop.would_start_stale_job(self, next: Shop, now: WallTime) -> Bool {
  any machine in @machines {
    any turn in plan.plan_queue(machine, @shift, @shift.work_minute(now)) {
      next.is_running(turn.job.id) and @is_stale(machine.id, turn)
    }
  }
}
