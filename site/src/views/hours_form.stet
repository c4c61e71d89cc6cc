import time { TimeOfDay }
import ../clock
import ../dialogs
import ../problem { Problem, problem_with }
import ../rules/shift { Week }
import ../rules/shop { Dollars }
import ../state
import ./controls { FormDialog }
import ./hours_fields { closing_minute, read_hours, time_at }

pub view HoursForm() {
  var opens: TimeOfDay? = time_at(state.shop.shift.opens)
  var closes: TimeOfDay? = time_at(state.shop.shift.closes)
  var latest: TimeOfDay? = time_at(state.shop.latest_stay)
  var week = state.shop.shift.week
  var rate: Dollars? = state.shop.hourly_rate
  var problem: Problem? = none

  fn save() {
    hours = read_hours(@opens, @closes)
    latest_stay = closing_minute(@latest else fail Problem("Say how late you'll stay."))
    dollars = @rate else fail Problem("Say what an hour of machine time is worth.")
    state.change(shop => {
      shop.set_usual_hours(hours, @week, clock.read())
      shop.latest_stay = latest_stay
      shop.hourly_rate = dollars
    })

    dialogs.close()
  }

  <FormDialog
    title="Hours and rate"
    subject={:hours}
    problem={@problem}
    on.save={@problem = problem_with(() => save())}
  >
    <div class="fields">
      <label>"Opens" <input type="time" value={edit @opens}/></label>
      <label>"Closes" <input type="time" value={edit @closes}/></label>
      <label>"Latest I'll stay" <input type="time" value={edit @latest}/></label>
    </div>
    <div class="fields">
      <label>
        "Days"
        <select value={edit @week}>
          for choice in Week.all { <option value={choice.name}>{choice.label}</option> }
        </select>
      </label>
      <label>"Dollars per machine hour" <input inputmode="numeric" value={edit @rate}/></label>
    </div>
  </FormDialog>
}
