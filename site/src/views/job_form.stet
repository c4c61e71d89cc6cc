import json
import unicode
import widgets/combobox { MultiSelect, Option }
import ../dialogs
import ../draft { JobDraft }
import ../rules/tool_choice { ToolChoice }
import ../state
import ./controls { FormDialog }

pub view JobForm(initial: JobDraft) {
  var draft = initial
  var problem: Text? = none
  live needs_a_place = initial.id is none and @draft.is_rush and @draft.machine is none

  fn save() {
    id = state.change(shop => @draft.save_in(edit shop)) catch refused {
      @problem = refused.message
      return
    }

    if @needs_a_place { dialogs.show(:price(id)) } else { dialogs.close() }
  }

  fn delete() {
    id = initial.id else return
    state.change(shop => shop.remove_job(id))
    dialogs.close()
  }

  <FormDialog
    title={if initial.id is none { "New job" } else { "Edit job" }}
    problem={@problem}
    submit={if @needs_a_place { "Save and price it" } else { "Save" }}
    can_delete={initial.id is not none}
    on.save={save()}
    on.delete={delete()}
  >
    <div class="fields">
      <label>"Part" <input autofocus value={edit @draft.name}/></label>
      <label>"Customer" <input value={edit @draft.customer}/></label>
    </div>
    <div class="fields">
      <label>
        "Run hours" <input inputmode="numeric" placeholder="0" value={edit @draft.hours}/>
      </label>
      <label>
        "Run minutes" <input inputmode="numeric" placeholder="0" value={edit @draft.minutes}/>
      </label>
      <label>
        "Fixture minutes"
        <input inputmode="numeric" placeholder="0" value={edit @draft.fixture_minutes}/>
      </label>
    </div>
    <ToolPicker chosen={edit @draft.tools}/>
    <div class="fields">
      <label>"Due" <input type="date" value={edit @draft.due}/></label>
      <label>
        "Machine"
        <select value={edit @draft.machine}>
          <option value="">"None yet"</option>
          for machine in state.shop.machines key machine.id {
            <option value={machine.id}>{machine.name}</option>
          }
        </select>
      </label>
    </div>
    <label><input type="checkbox" role="switch" checked={edit @draft.is_rush}/>"Rush"</label>
  </FormDialog>
}

view ToolPicker(edit chosen: List<ToolChoice>) {
  var search = ""
  live offered = tool_choice.offers(unicode.trim(@search), @chosen, state.shop.tools)

  <div class="stack tool-picker">
    <label for="job-tools">"Tools"</label>
    <MultiSelect
      id="job-tools"
      placeholder="Search the crib, or name a new tool"
      chosen={@chosen.map(choice => chip_for(choice))}
      options={@offered.map(choice => option_for(choice, @chosen))}
      on.search={@search = value}
      on.change={@chosen = tool_choice.without_repeats(value.map(choice_for))}
    />
  </div>
}

fn chip_for(choice: ToolChoice) -> Option {
  label = match choice {
    :from_crib(id, _) => state.shop.tool(id)?.label() else "Deleted tool"
    :typed(text) => "New: {text}"
  }

  Option { value: json.encode(choice), label }
}

// MultiSelect hides an option whose value is a chip's, which would leave Enter to take the next
// one. So a tool that's offered again has this mark before its value.
const repeat_mark = "again:"

fn option_for(choice: ToolChoice, chosen: [ToolChoice]) -> Option {
  chip = chip_for(choice)
  if not choice.is_among(chosen) { return chip }
  Option { value: repeat_mark + chip.value, label: "{chip.label} (already on the job)" }
}

fn choice_for(option: Option) -> ToolChoice {
  encoded = option.value.strip_prefix(repeat_mark) else option.value
  json.try_decode<ToolChoice>(encoded) else panic("every value is an encoded choice")
}
