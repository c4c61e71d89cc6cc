// The moves that would save swaps on one machine. The best is shown, and the rest are folded away.
import icons { Icon }
import locale
import widgets/toasts
import ../clock
import ../rules/impact { Impact }
import ../rules/plan { Plan }
import ../rules/suggest { Suggestion }
import ../state
import ../words

const most_shown = 4

pub view Suggestions(plan: Plan) {
  live shift = state.shop.shift
  live found = suggest.suggestions(plan.machine, @shift, state.now).first_items(most_shown).list()

  best = @found.first() else return

  <aside class="suggestions" aria-label="Suggestions for {plan.machine.name}">
    <SuggestedMove plan={plan} suggestion={best}/>
    if @found.size > 1 {
      <details>
        <summary>{(@found.size - 1).with_noun("other way", "other ways")}</summary>
        for other in @found[1..] key (other.from, other.to) {
          <SuggestedMove plan={plan} suggestion={other}/>
        }
      </details>
    }
  </aside>
}

view SuggestedMove(plan: Plan, suggestion: Suggestion) {
  live impact = Impact.between(plan.queued, suggestion.turns)
  live move = describe(plan, suggestion)
  live saving =
    "{words.swaps(suggestion.swaps_saved)}, {words.duration(-@impact.extra_setup_minutes)}"

  <div class="suggestion">
    <strong><Icon name={icons.lightbulb}/>"Save {@saving}"</strong>
    // The next suggestion takes over this button, so a double click would apply that one unread.
    <button
      class="small"
      aria-label="Apply: {@move}"
      on.click={if event.click_count <= 1 { follow(plan, suggestion) }}
    >
      "Apply"
    </button>
    <p>
      "{@move}."
      if not @impact.rescued().is_empty() { " Gets {locale.list(@impact.rescued())} out on time." }
      if not @impact.made_later().is_empty() {
        <span class="danger">" Delays {locale.list(@impact.made_later())}, already late."</span>
      }
    </p>
  </div>
}

fn describe(plan: Plan, suggestion: Suggestion) -> Text {
  direction = if suggestion.to < suggestion.from { "before" } else { "after" }
  "Run {plan.queued[suggestion.from].job.name} {direction} {plan.queued[suggestion.to].job.name}"
}

fn follow(plan: Plan, suggestion: Suggestion) {
  state.change_as_shown(shop => {
    shift = shop.shift
    now = shift.work_minute(clock.read())
    edit machine = shop.machine(plan.machine.id) else return
    if not suggest.follow(edit machine, suggestion.from, suggestion.to, shift, now) {
      toasts.show("It's too late for that move now, so nothing has changed.", kind: :warning)
    }
  })
}
