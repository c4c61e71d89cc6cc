// A column for each machine's queue, and one for the jobs that are waiting.
import icons { Icon }
import extra/sortable
import widgets/toasts
import ../dialogs
import ../rules/job { Job, JobId }
import ../rules/plan { Plan, count_swaps }
import ../rules/shop { Shop }
import ../state
import ../words
import ./card { JobCard }
import ./carousel { Carousel }
import ./controls { IconButton }
import ./preview { DropPreview, Outcome }
import ./spindle { Spindle }
import ./suggestions { Suggestions }

live lists = state.shop.machines.map(machine => machine.queue) + [state.shop.waiting]
live board = sortable.board(@lists, job => job.id, job => job.name, on.move: drop_card(value))

fn make_move(edit shop: Shop, move: sortable.Move<JobId>) {
  job = shop.job(move.id) else return
  home = copy shop.machines.get(move.to.list)?.id
  shop.place_job(job, home, move.to.index)
}

fn drop_card(move: sortable.Move<JobId>) {
  state.change_as_shown(shop => make_move(edit shop, move)) catch refusal {
    toasts.show(words.refusal(refusal), kind: :warning)
  }
}

fn try_move(move: sortable.Move<JobId>) -> Outcome {
  var shop = copy state.shop
  make_move(edit shop, move) catch refusal { return :refused(refusal) }
  :planned(shop.plans(state.now).flat_map(plan => plan.turns()))
}

pub view Board() {
  <div class="board">
    for index, plan in state.plans key plan.machine.id {
      <MachineColumn plan={plan} index={index}/>
    }
    <WaitingColumn/>
  </div>
  if @board.planned is some(move) and move.from != move.to {
    <DropPreview job={move.id} outcome={try_move(move)}/>
  }
}

view MachineColumn(plan: Plan, index: Size) {
  machine = plan.machine
  locked = state.shop.tools.filter(tool => machine.locked.has(tool.id)).map(tool => tool.code())

  <section class="lane" aria-label={machine.name}>
    <header>
      <Carousel pockets={machine.pockets}/>
      <hgroup>
        <h2>{machine.name}</h2>
        <p>
          "{machine.pockets.size.with_noun("pocket", "pockets")} · {words.swaps(count_swaps(plan.queued))}"
        </p>
        if not locked.is_empty() { <p class="locks">"Locked: {locked.join(", ")}"</p> }
      </hgroup>
      <IconButton
        label="Edit {machine.name}"
        icon={icons.settings_2}
        on.click={dialogs.show(:machine(machine))}
      />
    </header>
    <Spindle plan={plan}/>
    <Suggestions plan={plan}/>
    <sortable.Column board={@board} index={index} label="{machine.name} queue" class="queue">
      view row(job) {
        rank = plan.queued.find_where(turn => turn.job.id == job.id)
        <JobCard job={job} rank={rank} turn={rank.map(at => plan.queued[at])}/>
      }
    </sortable.Column>
    if machine.queue.is_empty() { <p class="hint">"Drag a job here to queue it."</p> }
  </section>
}

view WaitingColumn() {
  <section class="lane waiting" aria-label="Waiting">
    <header><hgroup><h2>"Waiting"</h2><p>"Drag a card onto a machine"</p></hgroup></header>
    <sortable.Column board={@board} index={state.plans.size} label="Waiting jobs" class="queue">
      view row(job) { <JobCard job={job}/> }
    </sortable.Column>
    if state.shop.waiting.is_empty() { <p class="hint">"No jobs are waiting for a machine."</p> }
    <button class="ghost" on.click={dialogs.show(:machine(none))}>
      <Icon name={icons.plus}/>"Add machine"
    </button>
  </section>
}
