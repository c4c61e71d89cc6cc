import text_search
import unicode
import widgets/combobox { MultiSelect, Option }
import ../dialogs
import ../draft { JobDraft }
import ../rules/tool_choice { ToolChoice }
import ../state
import ./controls { FormDialog }

pub view JobForm(initial: JobDraft) {
  var draft = initial
  var problem: Text? = none
  live needs_a_place = initial.id is none and @draft.is_rush and @draft.machine is none

  fn save() {
    id = state.change(shop => @draft.save_in(edit shop)) catch refused {
      @problem = refused.message
      return
    }

    if @needs_a_place { dialogs.show(:price(id)) } else { dialogs.close() }
  }

  fn delete() {
    id = initial.id else return
    state.change(shop => shop.remove_job(id))
    dialogs.close()
  }

  <FormDialog
    title={if initial.id is none { "New job" } else { "Edit job" }}
    problem={@problem}
    submit={if @needs_a_place { "Save and price it" } else { "Save" }}
    can_delete={initial.id is not none}
    on.save={save()}
    on.delete={delete()}
  >
    <div class="fields">
      <label>"Part" <input autofocus value={edit @draft.name}/></label>
      <label>"Customer" <input value={edit @draft.customer}/></label>
    </div>
    <div class="fields">
      <label>
        "Run hours" <input inputmode="numeric" placeholder="0" value={edit @draft.hours}/>
      </label>
      <label>
        "Run minutes" <input inputmode="numeric" placeholder="0" value={edit @draft.minutes}/>
      </label>
      <label>
        "Fixture minutes"
        <input inputmode="numeric" placeholder="0" value={edit @draft.fixture_minutes}/>
      </label>
    </div>
    <ToolPicker chosen={edit @draft.tools}/>
    <div class="fields">
      <label>"Due" <input type="date" value={edit @draft.due}/></label>
      <label>
        "Machine"
        <select value={edit @draft.machine}>
          <option value="">"None yet"</option>
          for machine in state.shop.machines key machine.id {
            <option value={machine.id}>{machine.name}</option>
          }
        </select>
      </label>
    </div>
    <label><input type="checkbox" role="switch" checked={edit @draft.is_rush}/>"Rush"</label>
  </FormDialog>
}

view ToolPicker(edit chosen: List<ToolChoice>) {
  var search = ""

  <div class="stack tool-picker">
    <label for="job-tools">"Tools"</label>
    <MultiSelect
      id="job-tools"
      placeholder="Search the crib, or name a new tool"
      chosen={@chosen.map(choice => option_for(choice))}
      options={matches(unicode.trim(@search)).map(choice => option_for(choice))}
      on.search={@search = value}
      on.change={@chosen = value.map(choice_for)}
    />
  </div>
}

fn matches(search: Str) -> List<ToolChoice> {
  found = state.shop.tools.filter(tool => text_search.contains(tool.label(), search))
  var choices = found.map(tool => ToolChoice.from_crib(tool.id))
  is_known = found.any(
    tool => [tool.code(), tool.name, tool.label()].any(name => name.equals_no_case_ascii(search))
  )
  if not search.is_empty() and not is_known { choices.push(:typed(search)) }
  choices
}

// An option's value is a tool's id, or else what was typed, after this mark.
const typed_mark = "typed:"

fn option_for(choice: ToolChoice) -> Option {
  match choice {
    :from_crib(id) => Option {
      value: "{id}",
      label: state.shop.tool(id)?.label() else "Deleted tool",
    }
    :typed(text) => Option { value: typed_mark + text, label: "New: {text}" }
  }
}

fn choice_for(option: Option) -> ToolChoice {
  if option.value.strip_prefix(typed_mark) is some(text) { return :typed(text) }
  :from_crib(option.value.to_int() else panic("any other value is an id"))
}
