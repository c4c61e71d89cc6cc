// Says what a drop would do, while the card is still in the air.
import locale
import ../rules/impact { Impact }
import ../rules/job { JobId }
import ../rules/machine { Refusal }
import ../rules/plan { Turn }
import ../dates
import ../state
import ../words

// Every machine's turns as they'd be after the drop, or why there can't be one.
pub type Outcome = planned(List<Turn>) | refused(Refusal)

pub view DropPreview(job: JobId, outcome: Outcome) {
  <div class="preview dark" role="status">
    match outcome {
      :planned(turns) => <Effects job={job} turns={turns}/>
      :refused(refusal) => <span class="worse">{words.refusal(refusal)}</span>
    }
  </div>
}

view Effects(job: JobId, turns: [Turn]) {
  live impact = Impact.between(state.turns, turns)

  <strong class.better={@impact.extra_swaps < 0} class.costly={@impact.extra_swaps > 0}>
    "{words.extra_swaps(@impact.extra_swaps)}, {words.extra_time(@impact.extra_setup_minutes)} setup"
  </strong>
  if turns.first_where(it => it.job.id == job) is some(turn) {
    <span class.worse={turn.is_late()}>
      "Finishes {dates.finish(turn.finish)}" if turn.is_late() { " (late)" }
    </span>
  }
  if not @impact.made_late().is_empty() {
    <span class="worse">"Makes {locale.list(@impact.made_late())} late"</span>
  }
  if not @impact.rescued().is_empty() {
    <span class="better">"Gets {locale.list(@impact.rescued())} out on time"</span>
  }
}
