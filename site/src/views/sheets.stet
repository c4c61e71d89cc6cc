// The load-and-remove list for each job, to read at the machine or to print.
import icons { Icon }
import ../dates
import ../rules/job { JobId }
import ../rules/plan { Plan, Turn }
import ../rules/printout { already_loaded_for }
import ../rules/tooling { Swap }
import ../state
import ../words
import ./carousel { Carousel }
import ./stale_warning { StaleWarning }
import ./tool_name { ToolName }

pub view Sheets(plan: Plan) {
  var wanted: JobId? = none
  live turns = plan.turns()
  live only = @turns.first_where(turn => turn.job.id == @wanted)?.job.id
  live shown = @turns.filter(turn => @only is none or @only == turn.job.id)

  fn print() {
    if not state.is_as_shown() { return }
    state.note_printed(plan.machine.id, @shown)
    Window.print()
  }

  <header class="toolbar">
    <p class="muted">
      "Each sheet starts from the tools that the job before it leaves in the machine."
    </p>
    <select aria-label="Sheets to show" value={@only} on.change={@wanted = value}>
      <option value="">"All jobs"</option>
      for turn in @turns key turn.job.id { <option value={turn.job.id}>{turn.job.name}</option> }
    </select>
    <button class="primary" on.click={print()}><Icon name={icons.printer}/>"Print"</button>
  </header>
  for at, turn in @turns key turn.job.id {
    if @shown.any(it => it.job.id == turn.job.id) {
      <Sheet machine={plan.machine.name} turns={@turns} at={at}/>
    }
  }
}

view Sheet(machine: Str, turns: [Turn], at: Size) {
  turn = turns.get(at) else return
  place: Text = if at == 0 { "first job" } else { "after {turns[at - 1].job.name}" }

  <article class="setup-sheet panel" aria-label={turn.job.name}>
    <header>
      <hgroup><h2>{turn.job.name}</h2><p>"{machine}, {place}"</p></hgroup>
      <Times turn={turn}/>
    </header>
    <StaleWarning job={turn.job.id}/>
    <div class="steps">
      if turn.swaps.is_empty() { <p class="no-swaps">"Nothing to load or remove."</p> }
      <ol>
        for swap in turn.swaps key swap.pocket { <SwapLine swap={swap} later={turns[at + 1..]}/> }
      </ol>
      <AlreadyLoaded turn={turn}/>
    </div>
    <Carousel pockets={turn.pockets} turn={copy turn}/>
  </article>
}

view Times(turn: Turn) {
  <dl>
    <div><dt>"Starts"</dt><dd>{dates.start(turn.start)}</dd></div>
    <div><dt>"Setup"</dt><dd>{words.duration(turn.setup_minutes)}</dd></div>
    <div><dt>"Run"</dt><dd>{words.duration(turn.job.run_minutes)}</dd></div>
    <div><dt>"Finishes"</dt><dd class.danger={turn.is_late()}>{dates.finish(turn.finish)}</dd></div>
    <div><dt>"Due"</dt><dd>{dates.day(turn.job.due)}</dd></div>
  </dl>
}

view SwapLine(swap: Swap, later: [Turn]) {
  <li>
    <strong class="pocket">"Pocket {swap.pocket + 1}"</strong>
    if swap.removed is some(tool) {
      next: read Turn? = later.first_where(turn => turn.job.tools.has(tool))
      <div class="remove">
        <small>
          <b>"Remove"</b> if next is some(turn) {
            " and keep out for {turn.job.name}"
          } else {
            " and return to the crib"
          }
        </small>
        <ToolName id={tool}/>
      </div>
    } else {
      <div class="muted">"Empty"</div>
    }
    <div class="load"><small><b>"Load"</b></small><ToolName id={swap.loaded}/></div>
  </li>
}

// These are in the crib's order, as the tools on a job's card are.
view AlreadyLoaded(turn: Turn) {
  lines = already_loaded_for(turn)
  places = state.shop.tools.filter_map(tool => {
    line = try lines.first_where(it => it.id == tool.id)
    "{tool.code()} in pocket {line.pocket + 1}"
  })

  if not places.is_empty() {
    <p class="kept muted">"Already loaded: {places.join(", ")}."</p>
  }
}
