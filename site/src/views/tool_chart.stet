// The look-ahead, drawn like a railway map. Each tool is a line, and each job is a station.
import extra/data_table
import ../rules/journey { Stop, stop_at }
import ../rules/plan { Plan, count_swaps }
import ../state
import ../words
import ./tool_name { ToolName }

pub view ToolChart(plan: Plan) {
  live turns = plan.turns()
  live tools = state.shop.tools.filter(tool => @turns.any(turn => stop_at(tool.id, turn) != :out))
  live columns = [data_table.column("name", "Tool", sortable: false)]
    + @turns.map(turn => data_table.column("{turn.job.id}", turn.job.name, has_data: false))
  live one_page = data_table.Query { page_size: max(1, @tools.size) }
  live table = data_table.table(@tools, tool => "{tool.id}", @columns, @one_page)

  <header class="toolbar">
    <p class="verdict">
      "Looking ahead, these jobs take " <strong>{words.swaps(count_swaps(@turns))}</strong>
      ". Loading each from scratch would take {@turns.sum(turn => turn.job.tools.size)}."
    </p>
    <Key/>
  </header>
  <div class="panel">
    <data_table.Table
      table={@table}
      label="Tools by job"
      cards={false}
      class="chart"
      empty="These jobs need no tools."
    >
      view cell(tool, field) {
        if @turns.first_where(turn => "{turn.job.id}" == field) is some(turn) {
          stop = stop_at(tool.id, turn)
          <span
            class="stop"
            data-stop={stop}
            role="img"
            aria-label="{tool.code()} for {turn.job.name}: {stop.label}"
          ></span>
        } else {
          <ToolName id={tool.id}/>
          if plan.machine.locked.has(tool.id) { " " <span class="flag locked">"Locked"</span> }
        }
      }
    </data_table.Table>
  </div>
}

view Key() {
  for stop in Stop.all {
    if stop == :out { continue }
    <span class="key"><span class="stop" data-stop={stop}></span>{stop.label}</span>
  }
}
