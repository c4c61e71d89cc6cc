// What Undo, Redo and Replace do to the shop. state.stet keeps the steps.
part of shop

pub data StaleSheet { job: Text }

pub fn Shop.replace_with(edit self, other: Shop) { self = Shop { ..other, edition: @edition + 1 } }

// Undo and Redo can't take back a sheet of paper, or the ids of the job and machine that it's for.
pub fn Shop.revert_to(edit self, other: Shop) {
  claim self == Shop { ..other, printed: @printed, next_id: @next_id }
  claim if other.edition == old @edition {
    @next_id >= max(other.next_id, old @next_id) and every id: JobId {
      @printed.get(id) == ((old @printed).get(id) else other.printed.get(id))
    }
  } else {
    self == other
  }

  var reverted = other
  if other.edition == @edition {
    for id, paper in @printed { reverted.printed[id] = paper }
    reverted.next_id = max(other.next_id, @next_id)
  }

  self = reverted
}

// Steps forward to `next`, unless that would start a job whose printed sheet is stale.
pub fn Shop.redo(edit self, next: Shop, now: WallTime) {
  claim fails
    == (next.edition == old @edition and any machine in old @machines {
      any turn in plan.plan_queue(machine, old @shift, (old @shift).work_minute(now)) {
        next.is_running(turn.job.id) and (old self).is_stale(machine.id, turn)
      }
    })

  claim if fails { identical(self, old self) }
  claim if succeeds {
    self == Shop { ..next, shift: @shift, printed: @printed, next_id: @next_id }
  }

  claim if succeeds and next.edition == old @edition {
    every id: JobId {
      @printed.get(id) == ((old @printed).get(id) else next.printed.get(id))
    }
  }

  claim if succeeds {
    if next.edition == old @edition and not next.shift.has_usual_hours_of(old @shift) {
      @shift.has_usual_hours_of(next.shift) and @has_had_the_time_of(old @shift, now)
    } else {
      @shift == next.shift
    }
  }

  if next.edition != @edition { return @revert_to(next) }
  for machine in @machines {
    for turn in plan.plan_queue(machine, @shift, @shift.work_minute(now)) {
      if next.is_running(turn.job.id) and @is_stale(machine.id, turn) {
        fail StaleSheet { job: turn.job.name }
      }
    }
  }

  // New hours may be redone on a later day than they were saved.
  earlier = copy @shift
  @revert_to(next)
  if not @shift.has_usual_hours_of(earlier) { @keep_days_worked(earlier, now) }
}
