// Where the machine time goes when a job is fitted in.
import ../rules/quote { Quote }
import ../state
import ../words

data Share { label: Text, minutes: Int, color: Literal }

fn shares(price: Quote, swap_minutes: Int) -> List<Share> {
  job = price.turn.job
  own = price.turn.swaps.size
  knock_on = price.knock_on_swaps()
  effect = if knock_on < 0 { "saved on later jobs" } else { "added to later jobs" }
  effect_color: Literal = if knock_on < 0 { "var(--good)" } else { "var(--knock-on)" }
  [
    Share { label: "Run", minutes: job.run_minutes, color: "var(--rush)" },
    Share { label: "Fixture", minutes: job.fixture_minutes, color: "var(--fixture)" },
    Share {
      label: "{words.swaps(own)} for its own tools",
      minutes: own * swap_minutes,
      color: "var(--swap)",
    },
    Share {
      label: "{words.swaps(knock_on.abs())} {effect}",
      minutes: knock_on * swap_minutes,
      color: effect_color,
    },
  ]
}

pub view Breakdown(price: Quote, swap_minutes: Int) {
  live parts = shares(price, swap_minutes).filter(part => part.minutes != 0)

  <figure class="breakdown">
    <figcaption>
      "This {words.duration(price.turn.job.run_minutes)} job takes "
      <strong>{words.duration(price.machine_minutes())}</strong>
      " of machine time, worth "
      <strong>{words.dollars(state.shop.dollars_for(price.machine_minutes()))}</strong>
    </figcaption>
    <div class="shares" aria-hidden="true">
      for part in @parts key part.color {
        if part.minutes > 0 {
          <span style.flex-grow={part.minutes} style.background-color={part.color}></span>
        }
      }
    </div>
    <ul>
      for part in @parts key part.color {
        <li style.border-color={part.color}>
          <strong>{words.extra_time(part.minutes)}</strong>" {part.label}"
        </li>
      }
    </ul>
  </figure>
}
