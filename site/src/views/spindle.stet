// The top of a machine's column, where jobs are started and finished.
import icons { Icon }
import widgets/toasts
import ../clock
import ../dates
import ../dialogs
import ../rules/machine { Machine, MachineId }
import ../rules/plan { Plan, Turn }
import ../state
import ./rescue { RescueButton }

pub view Spindle(plan: Plan) {
  if plan.running is some(turn) {
    <RunningJob plan={plan} turn={turn}/>
  } else if plan.queued.first() is some(next) {
    <button class="start" on.click={start(plan.machine.id, next)}>
      <Icon name={icons.play}/><span>"Start {next.job.name}"</span>
    </button>
  }
}

fn start(on: MachineId, next: Turn) {
  state.change_as_shown(shop => {
    if not shop.start_next(on, clock.read()) { dialogs.show(:start(shop.listing(on, next))) }
  })
}

fn put_back(machine: Machine, turn: Turn) {
  state.change_as_shown(shop => {
    shop.place_job(turn.job, machine.id, 0)
    if machine.running is some(running) and running.swaps.is_empty() { return }
    toasts.show(
      "{turn.job.name}'s tools still count as loaded. If you didn't swap them, correct {machine.name}'s pockets.",
      kind: :warning,
      duration: 15s,
    )
  })
}

view RunningJob(plan: Plan, turn: Turn) {
  planned_minutes = turn.setup_minutes + turn.job.run_minutes
  minutes_in = state.now - turn.start

  <article class="running dark">
    <p class="title">
      <strong>"Running {turn.job.name}"</strong>
      if turn.is_late() { <span class="flag late">"Late"</span> }
    </p>
    <progress
      aria-label="Time used by {turn.job.name}"
      value={minutes_in}
      max={planned_minutes}
    ></progress>
    <p class="outlook">
      if minutes_in > planned_minutes {
        "Over its time. The queue waits until it's done."
      } else {
        "Finishes {dates.finish(turn.finish)}"
      }
    </p>
    if turn.is_late() { <RescueButton job={turn.job}/> }
    <footer>
      <button
        class="small ghost"
        aria-label="Put back {turn.job.name}"
        on.click={put_back(plan.machine, turn)}
      >
        "Put back"
      </button>
      <button
        class="small"
        aria-label="Done with {turn.job.name}"
        on.click={state.change_as_shown(shop => shop.remove_job(turn.job.id))}
      >
        <Icon name={icons.check}/>"Done"
      </button>
    </footer>
  </article>
}
