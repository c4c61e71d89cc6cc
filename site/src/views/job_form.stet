import ../dialogs
import ../draft { JobDraft }
import ../problem { Problem, problem_with }
import ../state
import ../subject { Subject }
import ./controls { FormDialog }
import ./tool_picker { ToolPicker }

pub view JobForm(initial: JobDraft) {
  var draft = initial
  var problem: Problem? = none
  live needs_a_place = initial.id is none and @draft.is_rush and @draft.machine is none

  fn save() {
    id = state.change(shop => @draft.save_in(edit shop))
    if @needs_a_place { dialogs.show(:price(id)) } else { dialogs.close() }
  }

  fn delete() {
    id = initial.id else return
    state.change(shop => shop.remove_job(id))
    dialogs.close()
  }

  <FormDialog
    title={if initial.id is none { "New job" } else { "Edit job" }}
    subject={initial.id.map(id => Subject.job(id))}
    problem={@problem}
    submit={if @needs_a_place { "Save and price it" } else { "Save" }}
    can_delete={initial.id is not none}
    on.save={@problem = problem_with(() => save())}
    on.delete={delete()}
  >
    <div class="fields">
      <label>"Part" <input autofocus value={edit @draft.name}/></label>
      <label>"Customer" <input value={edit @draft.customer}/></label>
    </div>
    <div class="fields">
      <label>
        "Run hours" <input inputmode="numeric" placeholder="0" value={edit @draft.hours}/>
      </label>
      <label>
        "Run minutes" <input inputmode="numeric" placeholder="0" value={edit @draft.minutes}/>
      </label>
      <label>
        "Fixture minutes"
        <input inputmode="numeric" placeholder="0" value={edit @draft.fixture_minutes}/>
      </label>
    </div>
    <ToolPicker chosen={edit @draft.tools} text={edit @draft.tool_text}/>
    <div class="fields">
      <label>"Due" <input type="date" value={edit @draft.due}/></label>
      <label>
        "Machine"
        <select value={edit @draft.machine}>
          <option value="">"None yet"</option>
          for machine in state.shop.machines key machine.id {
            <option value={machine.id}>{machine.name}</option>
          }
        </select>
      </label>
    </div>
    <label><input type="checkbox" role="switch" checked={edit @draft.is_rush}/>"Rush"</label>
  </FormDialog>
}
