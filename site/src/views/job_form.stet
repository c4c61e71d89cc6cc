import json
import unicode
import widgets/combobox { MultiSelect, Option }
import ../dialogs
import ../draft { JobDraft }
import ../rules/tool_choice { ToolChoice }
import ../state
import ../subject { Subject }
import ./controls { FormDialog }

pub view JobForm(initial: JobDraft) {
  var draft = initial
  var problem: Text? = none
  live needs_a_place = initial.id is none and @draft.is_rush and @draft.machine is none

  fn save() {
    id = state.change(shop => @draft.save_in(edit shop)) catch refused {
      @problem = refused.message
      return
    }

    if @needs_a_place { dialogs.show(:price(id)) } else { dialogs.close() }
  }

  fn delete() {
    id = initial.id else return
    state.change(shop => shop.remove_job(id))
    dialogs.close()
  }

  <FormDialog
    title={if initial.id is none { "New job" } else { "Edit job" }}
    subject={initial.id.map(id => Subject.job(id))}
    problem={@problem}
    submit={if @needs_a_place { "Save and price it" } else { "Save" }}
    can_delete={initial.id is not none}
    on.save={save()}
    on.delete={delete()}
  >
    <div class="fields">
      <label>"Part" <input autofocus value={edit @draft.name}/></label>
      <label>"Customer" <input value={edit @draft.customer}/></label>
    </div>
    <div class="fields">
      <label>
        "Run hours" <input inputmode="numeric" placeholder="0" value={edit @draft.hours}/>
      </label>
      <label>
        "Run minutes" <input inputmode="numeric" placeholder="0" value={edit @draft.minutes}/>
      </label>
      <label>
        "Fixture minutes"
        <input inputmode="numeric" placeholder="0" value={edit @draft.fixture_minutes}/>
      </label>
    </div>
    <ToolPicker chosen={edit @draft.tools} text={edit @draft.tool_text}/>
    <div class="fields">
      <label>"Due" <input type="date" value={edit @draft.due}/></label>
      <label>
        "Machine"
        <select value={edit @draft.machine}>
          <option value="">"None yet"</option>
          for machine in state.shop.machines key machine.id {
            <option value={machine.id}>{machine.name}</option>
          }
        </select>
      </label>
    </div>
    <label><input type="checkbox" role="switch" checked={edit @draft.is_rush}/>"Rush"</label>
  </FormDialog>
}

view ToolPicker(edit chosen: List<ToolChoice>, edit text: Text) {
  live offered = tool_choice.offers(unicode.trim(@text), @chosen, state.shop.tools)

  <div class="stack tool-picker">
    <label for="job-tools">"Tools"</label>
    <MultiSelect
      id="job-tools"
      placeholder="Search the crib, or name a new tool"
      chosen={@chosen.map(choice => chip_for(choice))}
      options={@offered.map(offer => option_for(offer, @chosen))}
      on.search={@text = value}
      on.change={@chosen = tool_choice.without_repeats(value.flat_map(choices_for))}
    >
      view row(option) {
        // MultiSelect always has an active option, so the offer of nothing is there, but hidden.
        if choices_for(option).is_empty() { <span class="no-tool"></span> } else { {option.label} }
      }
    </MultiSelect>
  </div>
}

fn label_for(choice: ToolChoice) -> Text {
  match choice {
    :from_crib(id, _) => state.shop.tool(id)?.label() else "Deleted tool"
    :typed(text) => "New: {text}"
  }
}

fn chip_for(choice: ToolChoice) -> Option {
  Option { value: json.encode<List<ToolChoice>>([choice]), label: label_for(choice) }
}

// MultiSelect hides an option whose value is a chip's, which would leave Enter to take the next
// one. So every option has this mark before its value.
const offer_mark = "offer:"

fn option_for(offer: List<ToolChoice>, chosen: [ToolChoice]) -> Option {
  labels = tool_choice.without_repeats(offer).map(choice => {
    label_for(choice) + if choice.is_among(chosen) { " (already on the job)" } else { "" }
  })

  // A screen reader says the label of whatever Enter took.
  label: Text = if offer.is_empty() { "nothing" } else { labels.join(", ") }
  Option { value: offer_mark + json.encode(offer), label }
}

fn choices_for(option: Option) -> List<ToolChoice> {
  encoded = option.value.strip_prefix(offer_mark) else option.value
  json.try_decode<List<ToolChoice>>(encoded) else panic("every value is an encoded list of choices")
}
