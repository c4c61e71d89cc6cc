import time { TimeOfDay }
import ../dialogs
import ../rules/shift { Shift, Week, minutes_a_day, shortest_shift }
import ../rules/shop { Dollars }
import ../state
import ./controls { FormDialog }

fn time_at(minute: Int) -> TimeOfDay {
  TimeOfDay.from_ms_since_midnight(minute % minutes_a_day * 60_000)
}

fn minute_of(at: TimeOfDay) -> Int { at.ms_since_midnight() / 60_000 }

pub view HoursForm() {
  var opens: TimeOfDay? = time_at(state.shop.shift.opens)
  var closes: TimeOfDay? = time_at(state.shop.shift.closes)
  var week = state.shop.shift.week
  var rate: Dollars? = state.shop.hourly_rate
  var problem: Text? = none

  fn try_save() -> Text? {
    first = minute_of(@opens else return "Say when the shop opens.")
    var last = minute_of(@closes else return "Say when the shop closes.")
    if last == 0 { last = minutes_a_day }
    if last - first < shortest_shift {
      return "The shop has to close by midnight, and at least an hour after it opens."
    }

    dollars = @rate else return "Say what an hour of machine time is worth."
    state.change(shop => {
      shop.shift = Shift { ..shop.shift, opens: first, closes: last, week: @week }
      shop.hourly_rate = dollars
    })

    dialogs.close()
    none
  }

  <FormDialog
    title="Hours and rate"
    subject={:hours}
    problem={@problem}
    on.save={@problem = try_save()}
  >
    <div class="fields">
      <label>"Opens" <input type="time" value={edit @opens}/></label>
      <label>"Closes" <input type="time" value={edit @closes}/></label>
    </div>
    <div class="fields">
      <label>
        "Days"
        <select value={edit @week}>
          for choice in Week.all { <option value={choice.name}>{choice.label}</option> }
        </select>
      </label>
      <label>"Dollars per machine hour" <input inputmode="numeric" value={edit @rate}/></label>
    </div>
  </FormDialog>
}
