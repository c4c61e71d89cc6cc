// The Tools field of a job's form.
import json
import unicode
import widgets/combobox { MultiSelect, Option }
import ../rules/tool_choice { ToolChoice, ToolList }
import ../state

pub view ToolPicker(edit chosen: List<ToolChoice>, edit text: Text) {
  live list = ToolList(unicode.trim(@text), @chosen, state.shop.tools)

  <div class="stack tool-picker">
    <label for="job-tools">"Tools"</label>
    <MultiSelect
      id="job-tools"
      placeholder="Search the crib, or name a new tool"
      chosen={@chosen.map(choice => chip_for(choice))}
      options={rows_of(@list).map(row => option_for(row, @chosen))}
      on.search={@text = value}
      on.change={@chosen = tool_choice.without_repeats(value.flat_map(choices_for))}
    >
      view row(option) {
        if choices_for(option).is_empty() { <span class="no-tool"></span> } else { {option.label} }
      }
    </MultiSelect>
  </div>
}

// MultiSelect always has an active option, which Enter takes. So a first row that has no tools
// stays in the list, where it's hidden, and Enter adds a tool only after an arrow key.
fn rows_of(list: ToolList) -> List<List<ToolChoice>> {
  claim (result.first() else []) == list.first_row

  if list.first_row.is_empty() and list.other_rows.is_empty() { return [] }
  [list.first_row] + list.other_rows.map(choice => [choice])
}

fn label_for(choice: ToolChoice) -> Text {
  match choice {
    :from_crib(id, _) => state.shop.tool(id)?.label() else "Deleted tool"
    :typed(text) => "New: {text}"
  }
}

fn chip_for(choice: ToolChoice) -> Option {
  Option { value: json.encode<List<ToolChoice>>([choice]), label: label_for(choice) }
}

// MultiSelect hides an option whose value is a chip's, which would leave Enter to take the next
// one. So every option has this mark before its value.
const row_mark = "row:"

fn option_for(row: List<ToolChoice>, chosen: [ToolChoice]) -> Option {
  labels = tool_choice.without_repeats(row).map(choice => {
    label_for(choice) + if choice.is_among(chosen) { " (already on the job)" } else { "" }
  })

  // A screen reader says the label of whatever Enter took.
  label: Text = if row.is_empty() { "nothing" } else { labels.join(", ") }
  Option { value: row_mark + json.encode(row), label }
}

fn choices_for(option: Option) -> List<ToolChoice> {
  encoded = option.value.strip_prefix(row_mark) else option.value
  json.try_decode<List<ToolChoice>>(encoded) else panic("every value is an encoded list of choices")
}
