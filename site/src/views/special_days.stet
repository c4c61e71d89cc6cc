// The dialog that lists, adds and removes special days.
import fields
import icons
import time { Date, DayNumber, TimeOfDay }
import extra/data_table
import widgets/dialog
import ../dates
import ../dialogs
import ../problem { Problem, problem_with }
import ../rules/shift { OpenHours }
import ../state
import ../words
import ./controls { IconButton, ProblemAlert }
import ./hours_fields { read_hours, time_at }

pub view SpecialDays() {
  <dialog.AlertDialog aria-label="Special days" class="form-dialog" on.close={dialogs.close()}>
    <hgroup>
      <h2>"Special days"</h2>
      <p>"Each replaces that date's usual hours, on every machine. Due dates don't move."</p>
    </hgroup>
    <DayTable/>
    <DayForm/>
  </dialog.AlertDialog>
}

data DayRow { day: DayNumber, date: Text, hours: Text }

DayRow is fields.Fields

fn row_for(day: DayNumber, special: OpenHours?) -> DayRow {
  hours: Text = if special is some(open) { words.open_hours(open) } else { "Closed" }
  DayRow { day, date: dates.day(Date.from_day_number(day)), hours }
}

// Past days pile up, so they come after the coming ones, with the latest first.
fn day_rows() -> List<DayRow> {
  today = dates.today.day_number()
  rows = state.shop.shift.special_days.map((day, special) => row_for(day, special))
  rows.sorted_by(row => (row.day < today, (row.day - today).abs()))
}

fn remove(day: DayNumber) {
  state.change_as_shown(shop => _ = shop.shift.special_days.swap_remove(day))
}

view DayTable() {
  live columns = [
    data_table.column("date", "Date", sortable: false),
    data_table.column("hours", "Hours", sortable: false, cell_class: "wrap"),
    data_table.actions_column("Remove"),
  ]
  live rows = day_rows()
  live table = data_table.table(@rows, row => "{row.day}", @columns, is_paged: false)

  <data_table.Table
    id="special-days"
    table={@table}
    label="Special days"
    empty="There are no special days yet."
    cards={false}
    class="special-days"
    style.max-height="16rem"
  >
    view cell(row, field) {
      match field {
        // The next day's button takes this one's place, so a double click would remove both.
        "actions" => <IconButton
          label="Remove {row.date}"
          icon={icons.x}
          on.click={if event.click_count <= 1 { remove(row.day) }}
        />
        else => "{@table.cell_text(row, field)}"
      }
    }
  </data_table.Table>
}

view DayForm() {
  var date: Date? = none
  var is_closed = true
  var opens: TimeOfDay? = time_at(state.shop.shift.opens)
  var closes: TimeOfDay? = time_at(state.shop.shift.closes)
  var problem: Problem? = none

  fn add() {
    day = (@date else fail Problem("Say which date it is.")).day_number()
    special: OpenHours? = if @is_closed { none } else { read_hours(@opens, @closes) }
    state.change_as_shown(shop => shop.shift.special_days[day] = special)
    Window.reveal_row("special-days", "{day}")
  }

  <form on.submit={@problem = problem_with(() => add())}>
    <div class="fields">
      <label>"Date" <input type="date" autofocus value={edit @date}/></label>
      <label class="closed">
        <input type="checkbox" checked={edit @is_closed}/>"Closed all day"
      </label>
    </div>
    <div class="fields">
      <label>"Opens" <input type="time" disabled={@is_closed} value={edit @opens}/></label>
      <label>"Closes" <input type="time" disabled={@is_closed} value={edit @closes}/></label>
    </div>
    <ProblemAlert problem={@problem}/>
    <footer>
      <button type="button" on.click={dialogs.close()}>"Close"</button>
      <button class="primary">"Add day"</button>
    </footer>
  </form>
}
