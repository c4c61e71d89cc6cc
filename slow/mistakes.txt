# Mistakes for plant_mistakes.py. Each replaces a piece of one line, and names the `stet` command
# that then has to fail. Paths start at site/src.

# The first build added five tests for seven planted mistakes, and didn't record the mistakes.
# These are the ones that those tests aim at, and each has to be caught by its own test.

Dollars are rounded down
  in:    rules/shop.stet
  right: @hourly_rate + 30)
  wrong: @hourly_rate)
  check: test rules/shop.tests --only "nearest dollar"

Dollars are rounded up
  in:    rules/shop.stet
  right: @hourly_rate + 30)
  wrong: @hourly_rate + 59)
  check: test rules/shop.tests --only "nearest dollar"

Editing a job loses its customer
  in:    draft.stet
  right: customer: saved.customer,
  wrong:
  check: test views/job_form.tests --only "saving it changes nothing"

Editing a job loses its odd minutes
  in:    draft.stet
  right: minutes: saved.run_minutes % 60,
  wrong:
  check: test views/job_form.tests --only "saving it changes nothing"

Editing a job loses its fixture time
  in:    draft.stet
  right: fixture_minutes: saved.fixture_minutes,
  wrong:
  check: test views/job_form.tests --only "saving it changes nothing"

Editing a job loses its rush mark
  in:    draft.stet
  right: is_rush: saved.is_rush,
  wrong:
  check: test views/job_form.tests --only "saving it changes nothing"

Saving with no change is a step of Undo
  in:    state.stet
  right: if changed == @shop { return answer }
  wrong:
  check: test views/job_form.tests --only "saving it changes nothing"

The totals count a running job's setup
  in:    views/overview.stet
  right: plan => plan.queued)
  wrong: plan => plan.turns())
  check: test views/overview.tests --only "no longer ahead"

The totals leave a running job out of the jobs
  in:    views/overview.stet
  right: of {state.turns.size}
  wrong: of {@queued.size}
  check: test views/overview.tests --only "no longer ahead"

The timeline stops a day short
  in:    rules/axis.stet
  right: .ceil_div(
  wrong: .floor_div(
  check: test views/overview.tests --only "reaches the last finish"

The timeline shows the weekend
  in:    rules/axis.stet
  right: start + day * shift.length()).date()
  wrong: start).date().plus_days(day) else panic("no date")
  check: test views/overview.tests --only "reaches the last finish"

A suggestion doesn't say that it delays a late job
  in:    views/suggestions.stet
  right: if not @impact.made_later().is_empty() {
  wrong: if not @impact.made_late().is_empty() {
  check: test views/suggestions.tests --only "owns up"

A move down is described as a move up
  in:    views/suggestions.stet
  right: else { "after" }
  wrong: else { "before" }
  check: test views/suggestions.tests --only "owns up"
