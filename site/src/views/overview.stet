// The shop's totals, and a timeline of every machine.
import ../dates
import ../rules/axis { Axis }
import ../rules/plan { Plan, Turn, count_swaps }
import ../state
import ../words

pub view Overview() {
  <section class="overview" aria-label="Overview"><Totals/><Timeline/></section>
}

view Totals() {
  live queued = state.plans.flat_map(plan => plan.queued)
  live setup_minutes = @queued.sum(turn => turn.setup_minutes)
  live late = state.turns.count(turn => turn.is_late())

  <dl class="totals">
    <div><dt>"Swaps ahead"</dt><dd>{count_swaps(@queued)}</dd></div>
    <div><dt>"Setup time"</dt><dd>{words.duration(@setup_minutes)}</dd></div>
    <div>
      <dt>"Late jobs"</dt><dd class.is-late={@late > 0}>"{@late} of {state.turns.size}"</dd>
    </div>
    <div><dt>"Setup cost"</dt><dd>{words.dollars(state.shop.dollars_for(@setup_minutes))}</dd></div>
  </dl>
}

// A day's width goes by its length, and a full day has to hold its label. One that's shorter than
// usual only asks for its part of that room, so that it doesn't widen the others.
fn least_rems(axis: Axis, usual_minutes: Int) -> F64 {
  full_days = F64(axis.days.sum(day => min(day.minutes(), usual_minutes))) / F64(usual_minutes)
  shortest_full = axis.days.map(day => max(day.minutes(), usual_minutes)).min() else usual_minutes
  max(7.0 * full_days, 4.5 * F64(axis.end - axis.start) / F64(shortest_full))
}

view Timeline() {
  live axis = Axis(state.shop.shift, state.now, state.turns)
  live usual_minutes = state.shop.shift.usual_length()

  <div class="timeline">
    <p class="key">
      <span class="swapping">"Swaps"</span>
      <span class="fixturing">"Fixture"</span>
      <span class="cutting">"Run"</span>
    </p>
    <div class="days" style.min-width="{least_rems(@axis, @usual_minutes)}rem">
      for day in @axis.days key day.start {
        <span
          class.special={day.special_hours is not none}
          class.short={day.minutes() < @usual_minutes}
          style.width="{@axis.share_of(day)}%"
          data-tip={day.special_hours.map(it => "{dates.day(day.date)}, {words.open_hours(it)}")}
        >
          {dates.day(day.date)}
          if day.special_hours is some(hours) { " " <small>{words.open_hours(hours)}</small> }
        </span>
      }
    </div>
    for plan in state.plans key plan.machine.id { <Track plan={plan} axis={@axis}/> }
  </div>
}

view Track(plan: Plan, axis: Axis) {
  <strong>{plan.machine.name}</strong>
  <div class="track">
    for day in axis.days key day.start {
      <div
        class="day"
        class.special={day.special_hours is not none}
        style.width="{axis.share_of(day)}%"
      ></div>
    }
    <div class="past" style.width="{axis.percent(state.now)}%"></div>
    for turn in plan.turns() key turn.job.id { <Bar turn={turn} axis={axis}/> }
  </div>
}

view Bar(turn: Turn, axis: Axis) {
  span = axis.under(turn) else return
  cutting_from = turn.start + turn.setup_minutes
  swapped = span.percent(cutting_from - turn.job.fixture_minutes)

  <div
    class="bar"
    class.is-late={turn.is_late()}
    class.is-rush={turn.job.is_rush}
    style.left="{axis.percent(span.start)}%"
    style.right="{100.0 - axis.percent(span.end)}%"
    data-tip="{turn.job.name}: {dates.start(turn.start)} to {dates.finish(turn.finish)}"
  >
    <span class="swapping" style.width="{swapped}%"></span>
    <span class="fixturing" style.width="{span.percent(cutting_from) - swapped}%"></span>
    <span class="cutting">{turn.job.name}</span>
  </div>
}
