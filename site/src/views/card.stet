// A job's card on the board.
import icons { Icon }
import locale
import ../dates
import ../dialogs
import ../draft { JobDraft }
import ../rules/job { Job }
import ../rules/plan { Turn }
import ../rules/quote { quote_at }
import ../state
import ../words
import ./controls { IconButton }
import ./rescue { RescueButton }
import ./stale_warning { StaleWarning }

// A job that has no machine yet has no `rank` and no `turn`.
pub view JobCard(job: Job, rank: Int? = none, turn: Turn? = none) {
  live is_late = turn?.is_late() else (job.due < dates.today)

  <article class="job" class.is-late={@is_late} class.is-rush={job.is_rush}>
    <header>
      if rank is some(ahead) { <span class="rank">"{ahead + 1}"</span> }
      <h3>{job.name}</h3>
      if job.is_rush {
        <span class="flag rush"><Icon name={icons.zap}/>"Rush"</span>
      }
      if @is_late { <span class="flag late">"Late"</span> }
      <IconButton
        label="Edit {job.name}"
        icon={icons.pencil}
        on.click={dialogs.show(:job(JobDraft.of(job, state.shop.home_of(job.id))))}
      />
    </header>
    <p class="facts muted">
      <span class="customer">{job.customer}</span>
      <span class="due">"Due {dates.day(job.due)}"</span>
    </p>
    <ToolChips job={job} turn={turn}/>
    <StaleWarning job={job.id}/>
    if turn is some(planned) {
      <Timing turn={planned}/>
      if planned.is_late() { <RescueButton job={job}/> }
    } else {
      <p class="facts">"Run {words.duration(job.run_minutes)}"</p>
      <PriceButton job={job}>"See what it would cost"</PriceButton>
    }
    if job.is_rush and rank is some(ahead) { <RushCost job={job} rank={ahead}/> }
  </article>
}

view ToolChips(job: Job, turn: Turn?) {
  <p class="tools">
    for tool in state.shop.tools key tool.id {
      if not job.tools.has(tool.id) { continue }
      is_new = turn is some(planned) and planned.loads(tool.id)
      <span class="tool" class.to-load={is_new} data-tip={tool.name}>
        if is_new { "+{tool.code()}" } else { {tool.code()} }
      </span>
    }
  </p>
}

view Timing(turn: Turn) {
  <p class="facts">
    <span class="setup">
      "Setup {words.duration(turn.setup_minutes)} · {words.swaps(turn.swaps.size)}"
    </span>
    <span class="run">"Run {words.duration(turn.job.run_minutes)}"</span>
  </p>
  <p class="finish">"Finishes " <strong>{dates.finish(turn.finish)}</strong></p>
}

// What a queued rush job is costing, compared with the same queue without it.
view RushCost(job: Job, rank: Size) {
  machine = state.shop.machine(state.shop.home_of(job.id) else return) else return
  price = quote_at(machine, job, rank, state.shop.shift, state.now) else return
  dollars = state.shop.dollars_for(price.machine_minutes())
  made_late = price.impact.made_late()

  <PriceButton job={job}>
    "Costs {words.swaps(price.impact.extra_swaps)} and {words.dollars(dollars)} in all."
    if not made_late.is_empty() { " Makes {locale.list(made_late)} late." }
  </PriceButton>
}

view PriceButton(job: Job, children: view()) {
  <button class="plain price" on.click={dialogs.show(:price(job.id))}>
    <span>children()</span><Icon name={icons.chevron_right}/>
  </button>
}
