// A machinist's board, which orders the jobs at each machine and works out the swaps between them.
import icons { Icon }
import widgets/dialog
import widgets/tabs
import widgets/toasts
import widgets/tooltips
import ./dialogs
import ./rules/machine { Machine }
import ./rules/shop { Shop }
import ./state
import ./views/actions { Actions }
import ./views/backup { Backup }
import ./views/board { Board }
import ./views/crib { Crib, ToolForm }
import ./views/hours_form { HoursForm }
import ./views/job_form { JobForm }
import ./views/machine_form { MachineForm }
import ./views/overview { Overview }
import ./views/per_machine { PerMachine }
import ./views/pricing { Pricing }
import ./views/rescue { Rescue }
import ./views/sheets { Sheets }
import ./views/shop_menu { ShopNotice }
import ./views/special_days { SpecialDays }
import ./views/start_question { StartQuestion }
import ./views/tool_chart { ToolChart }

// No button but Undo can start one of this shop's jobs without a look at its printed sheet.
claim never uses Machine.start_next except [Shop.start_next]
claim never uses Shop.revert_to except [Shop.redo, state.undo_change]

table Screen | title: Str {
  board      | "Board"
  chart      | "Tool plan"
  sheets     | "Setup sheets"
  crib       | "Tool crib"
}

var screen = Screen.board

view Page() {
  <div on.keydown={actions.press(event)}>
    <header class="top dark">
      <h1><Icon name={icons.refresh_cw}/>"Changeover"</h1>
      <tabs.Tabs
        id="screens"
        aria-label="Screen"
        items={Screen.all}
        selected={@screen}
        on.select={@screen = value}
      >
        view label(item) { {item.title} }
      </tabs.Tabs>
      <Actions/>
    </header>
    <main class.reading={@screen != :board}>
      <tabs.Panel id="screens"><OpenScreen/></tabs.Panel>
    </main>
    <OpenDialog/>
    <dialog.ConfirmDialog/>
    <toasts.ToastList/>
    <tooltips.Tooltips/>
  </div>
}

view OpenScreen() {
  match @screen {
    :board => {
      <ShopNotice/>
      if not state.plans.is_empty() { <Overview/> }
      if not state.plans.is_empty() or not state.shop.waiting.is_empty() { <Board/> }
    }
    :chart => <PerMachine>
      view content(plan) { <ToolChart plan={plan}/> }
    </PerMachine>
    :sheets => <PerMachine>
      view content(plan) { <Sheets plan={plan}/> }
    </PerMachine>
    :crib => <Crib/>
  }
}

view OpenDialog() {
  open = dialogs.open else return

  match open {
    :job(draft) => <JobForm initial={draft}/>
    :machine(machine) => <MachineForm initial={machine}/>
    :tool(tool) => <ToolForm initial={tool}/>
    :hours => <HoursForm/>
    :special_days => <SpecialDays/>
    :backup => <Backup/>
    :start(listing) => <StartQuestion listing={listing}/>
    :rescue(id) => <Rescue id={id}/>
    :price(id) => if state.shop.job(id) is some(job) { <Pricing job={job}/> }
  }
}
