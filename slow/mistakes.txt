# Mistakes for plant_mistakes.py. Each replaces a piece of one line, and names the `stet` command
# that then has to fail. Paths start at site/src.

# The first build added five tests for seven planted mistakes, and didn't record the mistakes.
# These are the ones that those tests aim at, and each has to be caught by its own test.

Dollars are rounded down
  in:    rules/shop.stet
  right: @hourly_rate + 30)
  wrong: @hourly_rate)
  check: test rules/shop.tests --only "nearest dollar"

Dollars are rounded up
  in:    rules/shop.stet
  right: @hourly_rate + 30)
  wrong: @hourly_rate + 59)
  check: test rules/shop.tests --only "nearest dollar"

Editing a job loses its customer
  in:    draft.stet
  right: customer: saved.customer,
  wrong:
  check: test views/job_form.tests --only "saving it changes nothing"

Editing a job loses its odd minutes
  in:    draft.stet
  right: minutes: saved.run_minutes % 60,
  wrong:
  check: test views/job_form.tests --only "saving it changes nothing"

Editing a job loses its fixture time
  in:    draft.stet
  right: fixture_minutes: saved.fixture_minutes,
  wrong:
  check: test views/job_form.tests --only "saving it changes nothing"

Editing a job loses its rush mark
  in:    draft.stet
  right: is_rush: saved.is_rush,
  wrong:
  check: test views/job_form.tests --only "saving it changes nothing"

Saving with no change is a step of Undo
  in:    state.stet
  right: if changed == @shop { return answer }
  wrong:
  check: test views/job_form.tests --only "saving it changes nothing"

The totals count a running job's setup
  in:    views/overview.stet
  right: plan => plan.queued)
  wrong: plan => plan.turns())
  check: test views/overview.tests --only "no longer ahead"

The totals leave a running job out of the jobs
  in:    views/overview.stet
  right: of {state.turns.size}
  wrong: of {@queued.size}
  check: test views/overview.tests --only "no longer ahead"

The timeline stops a day short
  in:    rules/axis.stet
  right: (end < last_finish and
  wrong: (end + 480 < last_finish and
  check: test views/overview.tests --only "reaches the last finish"

The timeline shows the weekend
  in:    rules/axis.stet
  right: date = shift.start_time(end).date()
  wrong: date = shift.start_time(now).date().plus_days(days.size) else panic("no date")
  check: test views/overview.tests --only "reaches the last finish"

A suggestion doesn't say that it delays a late job
  in:    views/suggestions.stet
  right: if not @impact.made_later().is_empty() {
  wrong: if not @impact.made_late().is_empty() {
  check: test views/suggestions.tests --only "owns up"

A move down is described as a move up
  in:    views/suggestions.stet
  right: else { "after" }
  wrong: else { "before" }
  check: test views/suggestions.tests --only "owns up"

# Slips in what the claims are about, or in a helper that they call. The proofs have to fail.

count_swaps counts only the swaps that remove a tool
  in:    rules/plan.stet
  right: turns.sum(turn => turn.swaps.size)
  wrong: turns.sum(turn => turn.swaps.count(it => it.removed is not none))
  check: prove rules/plan.stet

free_from ignores the running job
  in:    rules/plan.stet
  right: running_turn(machine, shift, now)?.finish else now
  wrong: running_turn(machine, shift, now)?.start else now
  check: prove rules/plan.stet

A job that runs over doesn't hold up the queue
  in:    rules/plan.stet
  right: finish: max(turn.finish, now)
  wrong: finish: turn.finish
  check: prove rules/plan.stet

A job that ends at closing time is late
  in:    rules/plan.stet
  right: @finish > @deadline
  wrong: @finish >= @deadline
  check: prove rules/plan.stet

The week starts on Sunday
  in:    rules/shift.stet
  right: first_monday = -3
  wrong: first_monday = -4
  check: prove rules/shift.stet

Work goes on after closing
  in:    rules/shift.stet
  right: at.minute.clamp(hours.opens, hours.closes)
  wrong: max(at.minute, hours.opens)
  check: prove rules/shift.stet

Inserting ignores the rank
  in:    rules/machine.stet
  right: @queue.insert(min(rank, @queue.size), job)
  wrong: @queue.push(job)
  check: prove rules/machine.stet

Removing takes later jobs too
  in:    rules/machine.stet
  right: @queue.retain(job => job.id != id)
  wrong: @queue.retain(job => job.id < id)
  check: prove rules/machine.stet

Removing stops whichever job is running
  in:    rules/machine.stet
  right: and running.job.id == id {
  wrong: and running.job.id <= id {
  check: prove rules/machine.stet

Placing a job leaves it where it was too
  in:    rules/shop/jobs.stet
  right: changed.remove_job(job.id)
  wrong: changed.waiting.retain(other => other.id != job.id)
  check: prove rules/shop.stet

Placing a job ignores the rank
  in:    rules/shop/jobs.stet
  right: machine.insert(rank, job)
  wrong: machine.insert(0, job)
  check: prove rules/shop.stet

Placing a job takes the wrong machine
  in:    rules/shop/machines.stet
  right: @machines.first_where(machine => machine.id == id)
  wrong: @machines.first_where(machine => machine.id >= id)
  check: prove rules/shop.stet

Deleting a machine loses its running job
  in:    rules/shop/machines.stet
  right: @machines.remove(at).jobs()
  wrong: @machines.remove(at).queue
  check: prove rules/shop.stet

follow says that it moved, and does nothing
  in:    rules/suggest.stet
  right: machine = machine.reordered(from, to)
  wrong: machine = machine.reordered(from, from)
  check: prove rules/suggest.stet

follow makes the move backward
  in:    rules/suggest.stet
  right: machine = machine.reordered(from, to)
  wrong: machine = machine.reordered(to, from)
  check: prove rules/suggest.stet

Suggestions reach four places
  in:    rules/suggest.stet
  right: reach = 3
  wrong: reach = 4
  check: prove rules/suggest.stet

Suggestions miss a move down by three
  in:    rules/suggest.stet
  right: from + reach + 1)
  wrong: from + reach)
  check: prove rules/suggest.stet

The smallest saving comes first
  in:    rules/suggest.stet
  right: (-it.swaps_saved,
  wrong: (it.swaps_saved,
  check: prove rules/suggest.stet

A queued job is priced against a queue that still has it
  in:    rules/quote.stet
  right: trial.remove(job.id)
  wrong: trial.remove(job.id - 1)
  check: prove rules/quote.stet

The last place isn't priced
  in:    rules/quote.stet
  right: 0..=machine.queue.size
  wrong: 0..machine.queue.size
  check: prove rules/quote.stet

A price leaves out the swaps added to later jobs
  in:    rules/quote.stet
  right: { @impact.extra_setup_minutes +
  wrong: { @turn.setup_minutes +
  check: prove rules/quote.stet

The best place puts swaps before lateness
  in:    rules/quote.stet
  right: quote.impact.made_late().size, quote.impact.extra_swaps,
  wrong: quote.impact.extra_swaps, quote.impact.made_late().size,
  check: prove rules/quote.stet

A job that was late already is called made late
  in:    rules/impact.stet
  right: it.is_late and not it.was_late) }
  wrong: it.is_late) }
  check: prove rules/impact.stet

A job's form sends every job to Waiting
  in:    draft.stet
  right: changed.save_job(saved, @machine)
  wrong: changed.save_job(saved, none)
  check: prove draft.stet

# The drawn tests have to catch these without the proofs.

The best place ignores who is made late
  in:    rules/quote.stet
  right: quote.impact.made_late().size, quote
  wrong: 0, quote
  check: test rules/quote.tests --only "busy shops"

The best place ignores swaps
  in:    rules/quote.stet
  right: quote.impact.extra_swaps, -quote.rank
  wrong: 0, -quote.rank
  check: test rules/quote.tests --only "busy shops"

The best place is the earliest finish, even when on time
  in:    rules/quote.stet
  right: max(0, quote.turn.finish - quote.turn.deadline)
  wrong: quote.turn.finish - quote.turn.deadline
  check: test rules/quote.tests --only "busy shops"

A price treats a finish at closing time as late
  in:    rules/plan.stet
  right: @finish > @deadline
  wrong: @finish >= @deadline
  check: test rules/quote.tests --only "busy shops"

A price ignores a running job's overrun
  in:    rules/plan.stet
  right: finish: max(turn.finish, now)
  wrong: finish: turn.finish
  check: test rules/quote.tests --only "busy shops"

A job that ends sooner counts as delayed
  in:    rules/impact.stet
  right: slip.minutes > 0
  wrong: slip.minutes != 0
  check: test rules/impact.tests --only "the model says"

An edited job goes last
  in:    rules/shop/jobs.stet
  right: @place_job(job, on, rank)
  wrong: @place_job(job, on, max(rank, list.size))
  check: test rules/shop/jobs.tests --only "plain lists"

# What the page does with the rules' answers.

The table marks the earliest place as best
  in:    views/pricing.stet
  right: best(prices)?.rank
  wrong: prices.first()?.rank
  check: test views/pricing.tests --only "busy shops"

The table shows the shortest delay
  in:    views/pricing.stet
  right: slip.minutes).max()
  wrong: slip.minutes).min()
  check: test views/pricing.tests --only "each place in the queue"

The dialog ticks the wrong place
  in:    views/pricing.stet
  right: row.rank == picked
  wrong: row.rank != picked
  check: test views/pricing.tests --only "opens at"

A sheet calls a tool loaded when it's still to go in
  in:    rules/printout.stet
  right: and not turn.loads(id)
  wrong:
  check: test views/sheets.tests --only "already loaded only"

Apply goes by the last tick of the clock
  in:    views/suggestions.stet
  right: clock.read()
  wrong: clock.now
  check: test views/suggestions.tests --only "by the clock"

A tab doesn't look for saves that it missed
  in:    state.stet
  right: { @store.read_again() }
  wrong: {}
  check: test missed_saves.tests --only "keeps what"

A job's form doesn't notice that the job has changed machines
  in:    subject.stet
  right:  or now.home_of(id) != then.home_of(id)
  wrong:
  check: test open_forms.tests --only "Save loses none"

The hours' form doesn't notice a new rate
  in:    subject.stet
  right: shop.latest_stay, shop.hourly_rate)
  wrong: shop.latest_stay, 0)
  check: test open_forms.tests --only "Save loses none"

A form's Delete doesn't look for another tab's change
  in:    views/controls.stet
  right: if is_up_to_date() { on.delete() }
  wrong: on.delete()
  check: test open_forms.tests --only "Delete is refused"

# Printed sheets, and text with a digit.

Enter takes a partial match for a size
  in:    rules/tool_choice.stet
  right: unicode.is_digit(c)
  wrong: c == '0'
  check: test views/tool_picker.tests --only "another size"

Enter in an empty Tools field takes the first tool
  in:    views/tool_picker.stet
  right: and list.other_rows.is_empty() { return [] }
  wrong: { return list.other_rows.map(choice => [choice]) }
  check: test views/tool_picker.tests --only "no text"

Start never asks
  in:    rules/shop/starting.stet
  right: not @is_stale(on, next)
  wrong: true
  check: test paper_model.tests

Undo takes back a printing
  in:    state.stet
  right: changed.revert_to(earlier)
  wrong: changed = copy earlier
  check: test paper_model.tests

Redo starts a stale job
  in:    rules/shop/history.stet
  right: and @is_stale(machine.id, turn) {
  wrong: and @is_stale(machine.id, turn) and turn.job.is_rush {
  check: test paper_model.tests

A Redo that's refused loses its step
  in:    state.stet
  right: => say_stale(job)
  wrong: => { @history.redo(edit before); say_stale(job) }
  check: test printed_sheets.tests --only "loses no step"

A sheet may remove any tool
  in:    rules/printout.stet
  right: swap.removed.map(id => number_of(id, crib))
  wrong: none
  check: test printed_sheets.tests --only "removes or loads"

A tool that's only left in the machine counts as already loaded
  in:    rules/printout.stet
  right: and turn.job.tools.has(id)
  wrong:
  check: test printed_sheets.tests --only "times and names"

A T number may go to another tool unnoticed
  in:    rules/printout.stet
  right: self == current or self ==
  wrong: Printout { ..self, by_id: none } ==
  check: prove rules/shop.stet

A sheet from an old save is always stale
  in:    rules/printout.stet
  right: or self == Printout { ..current, by_id: none }
  wrong:
  check: test printed_sheets.tests --only "numbers alone"

Print remembers sheets that aren't shown
  in:    views/sheets.stet
  right: plan.machine.id, @shown)
  wrong: plan.machine.id, @turns)
  check: test printed_sheets.tests --only "that are shown"

Undo carries one shop's paper to another
  in:    rules/shop/history.stet
  right: edition: @edition + 1
  wrong: edition: @edition
  check: test printed_sheets.tests --only "an old backup"

A waiting job is late on its due date
  in:    views/card.stet
  right: job.due < dates.today
  wrong: job.due <= dates.today
  check: test views/board.tests --only "waiting job is marked"

# Special days, moves and overtime.

A special day's usual hours count as well
  in:    rules/shift.stet
  right: minutes -= @usual_length()
  wrong: minutes -= 0
  check: prove rules/shift.stet

A special day counts before it has begun
  in:    rules/shift.stet
  right: if special >= day {
  wrong: if special > day {
  check: prove rules/shift.stet

Saving the hours loses the special days
  in:    rules/shop/hours.stet
  right: ..earlier, opens
  wrong: opens
  check: test open_forms.tests --only "Save loses none"

New hours only spare the days of the latest running job
  in:    rules/shop/hours.stet
  right: .since.day).min()
  wrong: .since.day).max()
  check: prove rules/shop.stet

Redo gives a running job hours that nobody worked
  in:    rules/shop/history.stet
  right: or @shift.has_usual_hours_of(earlier) {
  wrong: or not @shift.has_usual_hours_of(earlier) {
  check: test views/hours_form.tests --only "later day"

A Redo that adds special days isn't a new change
  in:    rules/shop/history.stet
  right: if has_added_days {
  wrong: if has_added_days and not is_same_shop {
  check: test views/hours_form.tests --only "later day"

A move may break a promise
  in:    rules/move.stet
  right: or breaks_a_promise(before, turns) {
  wrong: {
  check: prove rules/move.stet

A move takes the earliest of equal places
  in:    rules/move.stet
  right: count_swaps(earlier.turns) < count
  wrong: count_swaps(earlier.turns) <= count
  check: test rules/move.tests

Overtime is offered on a day that has just closed
  in:    rules/overtime.stet
  right: now.minute >= hours.closes
  wrong: now.minute > hours.closes
  check: prove rules/overtime.stet

Overtime goes past the latest stay
  in:    rules/overtime.stet
  right: hours.closes).floor_div(
  wrong: hours.closes).ceil_div(
  check: test rules/overtime.tests

Overtime may have a quarter hour to spare
  in:    rules/overtime.stet
  right: while enough - too_few > 1
  wrong: while enough - too_few > 2
  check: prove rules/overtime.stet

Overtime may be added to a day that's over, and still be called harmless
  in:    rules/later_hours.stet
  right: and is_ahead))
  wrong: and (is_ahead or true)))
  check: prove rules/later_hours.stet

Overtime stops at the first due date that's missed
  in:    rules/overtime.stet
  right: day_number()).max()
  wrong: day_number()).min()
  check: test rules/overtime.tests

A price's overtime rescues jobs that were late already
  in:    rules/impact.stet
  right: it.is_late and not it.was_late).map(it => it.id)
  wrong: it.is_late).map(it => it.id)
  check: test rules/overtime.tests

An offer goes by the last tick of the clock
  in:    views/offer.stet
  right: clock.catch_up()
  wrong:
  check: test views/rescue.tests --only "since it was drawn"

A double click takes an offer that has just changed
  in:    views/offer.stet
  right: event.click_count <= 1
  wrong: event.click_count <= 2
  check: test views/rescue.tests --only "since it was drawn"

# Locked tools, and short days on the timeline.

A lock only holds for jobs that list the tool
  in:    rules/machine.stet
  right: @locked.filter(tool => not job.tools.has(tool))
  wrong: @locked.filter(tool => job.tools.has(tool))
  check: test rules/quote.tests --only "with locked tools"

A lock after the first takes no pocket
  in:    rules/machine.stet
  right: locked.count(tool => not job.tools.has(tool))
  wrong: min(1, locked.count(tool => not job.tools.has(tool)))
  check: prove rules/machine.stet

The running job's sheet removes a tool that's back in the machine
  in:    rules/machine.stet
  right: and (swap.removed is none or not @pockets.has(swap.removed))
  wrong:
  check: prove rules/plan.stet

The running job's sheet loads a tool into a pocket that holds another
  in:    rules/machine.stet
  right: held == swap.loaded and
  wrong: held is not none and
  check: test rules/plan.tests

A lock passes to the next tool in its pocket
  in:    views/machine_form.stet
  right: set_lock(at, false)
  wrong:
  check: test locked_tools.tests --only "unticks"

A lock is lost when the machine's form is opened again
  in:    views/machine_form.stet
  right: @locked_pockets.has(at) { locked
  wrong: @locked_pockets.has(at) and initial?.locked.size != 1 { locked
  check: test locked_tools.tests --only "half typed"

A lock from another tab isn't noticed by the machine's form
  in:    subject.stet
  right: machine.pockets, machine.locked)
  wrong: machine.pockets, [])
  check: test open_forms.tests --only "Save loses none"

A short day widens the others
  in:    views/overview.stet
  right: max(day.minutes(), usual_minutes)
  wrong: day.minutes()
  check: test views/overview.tests --only "one-hour day"

A short day asks for a full day's room
  in:    views/overview.stet
  right: min(day.minutes(), usual_minutes)
  wrong: max(day.minutes(), usual_minutes)
  check: test views/overview.tests --only "that scrolls"
