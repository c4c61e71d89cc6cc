// What the offers that get jobs out on time have in common.
import time { Date }
import widgets/toasts
import ../clock
import ../dates
import ../dialogs
import ../rules/overtime { Overtime }
import ../rules/shift { WallTime }
import ../rules/shop { Shop }
import ../state
import ../words

// `accept` returns false if the offer isn't what it was when it was drawn. The dialog then stays
// open, with the offer as it is now.
pub fn take_offer(accept: fn(edit Shop, WallTime) -> Bool) {
  clock.catch_up()
  state.change_as_shown(shop => {
    if accept(edit shop, clock.now) {
      dialogs.close()
    } else {
      toasts.show(
        "That offer has changed, so nothing was done. This is how it stands now.",
        kind: :warning,
      )
    }
  })
}

// A move or some overtime that gets jobs out on time, and the button that takes it.
pub view Offer(title: Str, button: Str, on.accept, children: view()) {
  <section class="offer" aria-label="Offer: {title}">
    <div><h3>{title}</h3>children()</div>
    // If the first click of two is refused, the second would take an offer that nobody has read.
    <button class="primary" on.click={if event.click_count <= 1 { on.accept() }}>
      {button}
    </button>
  </section>
}

pub view OvertimeFacts(overtime: Overtime) {
  live cost = words.dollars(state.shop.overtime_dollars(overtime.minutes()))

  <ul class="evenings">
    for evening in overtime.evenings key evening.day {
      <li>
        "{dates.day(Date.from_day_number(evening.day))} until "
        <strong>{words.time_of_day(evening.until())}</strong>
      </li>
    }
  </ul>
  <p>
    "That's {words.duration(overtime.minutes())} of overtime, for "
    <strong>{@cost}</strong>
    " extra."
  </p>
  for at, finish in overtime.finishes key at {
    <p>
      "{finish.job} finishes " <strong>{words.day_and_time(finish.at, dates.today)}</strong> "."
    </p>
  }
}
