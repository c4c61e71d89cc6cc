// The dialog that offers a late job a move or overtime, and the button that opens it.
import icons { Icon }
import locale
import widgets/dialog
import ../clock
import ../dates
import ../dialogs
import ../rules/impact { Impact }
import ../rules/job { Job, JobId }
import ../rules/move { Move, best_move }
import ../rules/overtime { Overtime }
import ../rules/plan { Plan }
import ../state
import ../words
import ./offer { Offer, OvertimeFacts, take_offer }

pub view RescueButton(job: Job) {
  <button
    class="plain rescue"
    aria-label="Get it out on time: {job.name}"
    on.click={dialogs.show(:rescue(job.id))}
  >
    <span>"Get it out on time"</span><Icon name={icons.chevron_right}/>
  </button>
}

pub view Rescue(id: JobId) {
  live turn = state.turns.first_where(it => it.job.id == id)
  live plan = state.plans.first_where(it => it.machine.id == state.shop.home_of(id))

  <dialog.Dialog aria-labelledby="rescue" class="form-dialog" on.close={dialogs.close()}>
    // With the focus here, a second Enter takes no offer.
    <h2 id="rescue" tabindex="-1" autofocus>"Get it out on time"</h2>
    if @turn is some(turn) and @plan is some(plan) {
      <p class="standing muted">
        "{turn.job.name} is due {dates.day(turn.job.due)}, and finishes {dates.finish(turn.finish)}."
      </p>
      if turn.is_late() {
        <div class="offers"><Offers job={turn.job} plan={plan}/></div>
      } else {
        <p class="alert success">"{turn.job.name} is on time now."</p>
      }
    } else {
      <p class="alert warning">"This job is no longer on a machine."</p>
    }
    <footer><button on.click={dialogs.close()}>"Close"</button></footer>
  </dialog.Dialog>
}

view Offers(job: Job, plan: Plan) {
  live moving = best_move(plan.machine, job.id, state.shop.shift, state.now)
  live staying = overtime.for_job(state.shop, job.id, clock.now)

  if @moving is some(shown) { <MoveOffer job={job} plan={plan} shown={shown}/> }
  if @staying is some(shown) { <StayOffer job={job} shown={shown}/> }
  if @moving is none and @staying is none {
    <p class="alert warning">"Neither a move nor staying late gets {job.name} out on time."</p>
  }
}

view MoveOffer(job: Job, plan: Plan, shown: Move) {
  live impact = Impact.between(plan.queued, shown.turns)
  live delayed = @impact.delayed().map(slip => slip.job)

  fn accept() {
    take_offer((shop, now) => {
      minute = shop.shift.work_minute(now)
      shift = copy shop.shift
      edit machine = shop.machine(plan.machine.id) else return false
      move.make(edit machine, job.id, shown, shift, minute)
    })
  }

  <Offer title="Move" button="Move it" on.accept={accept()}>
    <p>"Place: " <strong>{words.place(shown.to, shown.turns.map(turn => turn.job))}</strong></p>
    <p>
      {swaps_changed(@impact.extra_swaps)}
      if @delayed.is_empty() { " Delays no jobs." } else { " Delays {locale.list(@delayed)}." }
    </p>
    <p>"{job.name} finishes " <strong>{dates.finish(shown.turns[shown.to].finish)}</strong> "."</p>
  </Offer>
}

fn swaps_changed(extra: Int) -> Text {
  if extra == 0 { return "Adds no swaps." }
  if extra > 0 { "Adds {words.swaps(extra)}." } else { "Saves {words.swaps(-extra)}." }
}

view StayOffer(job: Job, shown: Overtime) {
  fn accept() {
    take_offer((shop, now) => overtime.stay_late(edit shop, job.id, shown, now))
  }

  <Offer title="Stay late" button="Stay late" on.accept={accept()}>
    <OvertimeFacts overtime={shown}/>
  </Offer>
}
