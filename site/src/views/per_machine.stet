// The frame of a screen that shows one machine at a time.
import widgets/tabs
import ../rules/machine { MachineId }
import ../rules/plan { Plan }
import ../state

// This is shared, so that each such screen opens on the machine that the last one showed.
var chosen: MachineId? = none

pub view PerMachine(content: view(Plan)) {
  at = state.plans.find_where(plan => plan.machine.id == @chosen) else 0

  if state.plans.get(at) is some(plan) {
    <MachineTabs id="machines" selected={plan.machine.id} on.select={@chosen = value}/>
    <tabs.Panel id="machines" key={plan.machine.id}>
      if plan.turns().is_empty() {
        <p class="empty">"{plan.machine.name} has no jobs. Queue one on the board."</p>
      } else {
        content(plan)
      }
    </tabs.Panel>
  } else {
    <p class="empty">"There are no machines yet. Add one on the board."</p>
  }
}

pub view MachineTabs(id: HtmlName, selected: MachineId, on.select: MachineId) {
  <tabs.Tabs
    id={id}
    aria-label="Machine"
    items={state.shop.machines.map(machine => machine.id)}
    selected={selected}
    on.select={on.select(value)}
  >
    view label(machine) { {state.shop.machine(machine)?.name else ""} }
  </tabs.Tabs>
}
