// Every tool in the shop, where it is and how much it's wanted.
import fields
import icons { Icon }
import unicode
import extra/data_table { DataTable }
import ../dialogs
import ../problem { Problem, problem_with }
import ../rules/tool { Tool, ToolNumber }
import ../state
import ../subject { Subject }
import ../words
import ./controls { FormDialog, IconButton }

data CribRow { tool: Tool, code: Text, loaded_in: Text, jobs: Int }

CribRow is fields.Fields

fn crib_rows() -> List<CribRow> {
  jobs = state.shop.jobs()
  state.shop.tools.map(tool => {
    holders = state.shop.machines.filter(machine => machine.pockets.has(tool.id))
    CribRow {
      tool,
      code: tool.code(),
      loaded_in: holders.map(machine => machine.name).join(", "),
      jobs: jobs.count(job => job.tools.has(tool.id)),
    }
  })
}

pub view Crib() {
  live columns = [
    data_table.column("tool.number", "T number", width: 110, also_shows: ["code"]),
    data_table.column("tool.name", "Tool"),
    data_table.column("loaded_in", "Loaded in"),
    data_table.column("jobs", "Jobs that need it"),
    data_table.actions_column("Edit"),
  ]
  live rows = crib_rows()
  live table =
    data_table.table(@rows, row => "{row.tool.id}", @columns, default_sort: "tool.number")

  <div class="panel crib">
    <DataTable table={@table} label="Tools" empty="The crib has no tools yet.">
      view buttons() {
        <button on.click={dialogs.show(:tool(none))}><Icon name={icons.plus}/>"Add tool"</button>
      }
      view cell(row, field) {
        match field {
          "tool.number" => <b>{row.tool.code()}</b>
          "actions" => <IconButton
            label="Edit {row.tool.code()}"
            icon={icons.pencil}
            on.click={dialogs.show(:tool(row.tool))}
          />
          else => "{@table.cell_text(row, field)}"
        }
      }
    </DataTable>
  </div>
}

pub view ToolForm(initial: Tool?) {
  var number: ToolNumber? = initial?.number else state.shop.free_tool_number()
  var name: Text = initial?.name else ""
  var problem: Problem? = none

  fn save() {
    chosen = @number else fail Problem("Give the tool a number.")
    trimmed: Text = unicode.trim(@name)
    if trimmed.is_empty() { fail Problem("Give the tool a name.") }
    state.change(shop => {
      id = initial?.id else shop.new_id()
      shop.save_tool(Tool { id, number: chosen, name: trimmed })
    }) catch refusal {
      fail Problem(words.crib_refusal(refusal))
    }

    dialogs.close()
  }

  fn delete() {
    tool = initial else return
    state.change(shop => shop.remove_tool(tool)) catch refusal {
      fail Problem(words.crib_refusal(refusal))
    }

    dialogs.close()
  }

  <FormDialog
    title={if initial is none { "New tool" } else { "Edit tool" }}
    subject={initial.map(it => Subject.tool(it.id))}
    problem={@problem}
    can_delete={initial is not none}
    on.save={@problem = problem_with(() => save())}
    on.delete={@problem = problem_with(() => delete())}
  >
    <div class="fields">
      <label>"Number" <input inputmode="numeric" value={edit @number}/></label>
      <label>"Name" <input autofocus placeholder="1/2\" end mill" value={edit @name}/></label>
    </div>
  </FormDialog>
}
