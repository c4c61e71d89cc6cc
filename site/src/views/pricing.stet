// The dialog that prices a job at every place in a machine's queue, and puts it in the chosen one.
import fields
import locale
import extra/data_table
import widgets/dialog
import widgets/tabs
import widgets/toasts
import ../clock
import ../dates
import ../dialogs
import ../rules/job { Job }
import ../rules/machine { Machine, MachineId, no_room_for }
import ../rules/overtime { Overtime }
import ../rules/quote { Quote, best, likeliest_machine, quotes }
import ../state
import ../words
import ./breakdown { Breakdown }
import ./offer { Offer, OvertimeFacts, take_offer }
import ./per_machine { MachineTabs }

pub view Pricing(job: Job) {
  var chosen = state.shop.home_of(job.id) else likeliest_machine(state.shop.machines, job)?.id
  live machine =
    state.shop.machines.first_where(it => it.id == @chosen) else state.shop.machines.first()

  <dialog.Dialog aria-label="What {job.name} costs" class="pricing" on.close={dialogs.close()}>
    <hgroup>
      <h2>"What {job.name} really costs"</h2>
      <p>"Due {dates.day(job.due)}. Each place is compared with the same queue without it."</p>
    </hgroup>
    if @machine is some(machine) {
      <MachineTabs id="priced" selected={machine.id} on.select={@chosen = value}/>
      <tabs.Panel id="priced" class="stack">
        <Places key={machine.id} job={job} machine={machine}/>
      </tabs.Panel>
    } else {
      <NoPlace reason="Add a machine to see what this job would cost on it."/>
    }
  </dialog.Dialog>
}

view NoPlace(reason: Str) {
  <p class="alert warning">{reason}</p>
  <footer><button on.click={dialogs.close()}>"Close"</button></footer>
}

view Places(job: Job, machine: Machine) {
  var picked = machine.queue.find_where(it => it.id == job.id)
  live prices = quotes(machine, job, state.shop.shift, state.now)
  live shown = @prices.first_where(it => it.rank == @picked) else best(@prices)

  fn place(rank: Size) {
    state.change_as_shown(shop => shop.place_job(job, machine.id, rank)) catch refusal {
      toasts.show(words.refusal(refusal), kind: :warning)
    }

    dialogs.close()
  }

  if @shown is some(shown) {
    <Breakdown price={shown} swap_minutes={machine.swap_minutes}/>
    <PlaceTable
      prices={@prices}
      others={machine.queue.filter(it => it.id != job.id)}
      picked={shown.rank}
      on.pick={@picked = value}
    />
    if shown.turn.is_late() or not shown.impact.made_late().is_empty() {
      <StayLate job={job} on_machine={machine.id} price={shown}/>
    }
    <footer>
      <button on.click={dialogs.close()}>"Close"</button>
      <button class="primary" on.click={place(shown.rank)}>"Put it there"</button>
    </footer>
  } else {
    <NoPlace reason={words.refusal(no_room_for(job, machine.pockets.size, machine.locked))}/>
  }
}

view StayLate(job: Job, on_machine: MachineId, price: Quote) {
  live offer = overtime.for_place(state.shop, job, on_machine, price.rank, clock.now)
  live late = (if price.turn.is_late() { [job.name] } else { [] }) + price.impact.made_late()

  fn accept(shown: Overtime) {
    take_offer(
      (shop, now) => overtime.place_and_stay_late(
        edit shop,
        job,
        on_machine,
        price.rank,
        shown,
        now,
      )
    )
  }

  if @offer is some(shown) {
    <Offer title="Stay late" button="Put it there and stay late" on.accept={accept(shown)}>
      <OvertimeFacts overtime={shown}/>
    </Offer>
  } else {
    <p class="alert warning no-overtime">
      "Staying late can't get {locale.list(@late)} out on time."
    </p>
  }
}

data PlaceRow {
  rank: Int,
  place: Text,
  finish: Text,
  is_late: Bool,
  swaps: Int,
  cost: Text,
  harm: Text,
  delays: Text,
}

PlaceRow is fields.Fields

fn row_for(price: Quote, others: [Job]) -> PlaceRow {
  made_late = price.impact.made_late()
  delayed = price.impact.delayed()
  longest = delayed.map(slip => slip.minutes).max()
  PlaceRow {
    rank: price.rank,
    place: words.place(price.rank, others),
    finish: dates.finish(price.turn.finish),
    is_late: price.turn.is_late(),
    swaps: price.impact.extra_swaps,
    cost: words.dollars(state.shop.dollars_for(price.machine_minutes())),
    harm: if made_late.is_empty() { "" } else { "Makes {locale.list(made_late)} late. " },
    delays: if longest is some(minutes) {
      "Delays {words.jobs(delayed.size)} up to {words.duration(minutes)}"
    } else {
      "No delays"
    },
  }
}

view PlaceTable(prices: [Quote], others: [Job], picked: Int, on.pick: Int) {
  live columns = [
    data_table.column("place", "Place", sortable: false, width: 270, cell_class: "wrap"),
    data_table.column("finish", "Finishes", sortable: false, width: 215),
    data_table.column("swaps", "Extra swaps", sortable: false, width: 100),
    data_table.column("cost", "Cost", sortable: false, width: 85, numeric: true),
    data_table.column("delays", "Other jobs", sortable: false, cell_class: "wrap"),
  ]
  live rows = prices.map(price => row_for(price, others))
  live table = data_table.table(@rows, row => "{row.rank}", @columns, is_paged: false)
  live best_rank = best(prices)?.rank

  task keep_picked_in_sight {
    restart on picked

    Window.reveal_row("places", "{picked}")
  }

  <data_table.Table
    id="places"
    table={@table}
    label="Places in the queue"
    class="places"
    style.max-height="19rem"
  >
    view cell(row, field) {
      match field {
        "place" => <span class="place">
          <label>
            <input
              type="radio"
              name="place"
              checked={row.rank == picked}
              on.change={on.pick(row.rank)}
            />
            {row.place}
          </label>
          if row.rank == @best_rank { " " <span class="flag best">"Best"</span> }
        </span>
        "finish" => {
          "{row.finish} " if row.is_late { <span class="flag late">"Late"</span> }
        }
        "delays" => <span><strong class="danger">{row.harm}</strong>{row.delays}</span>
        else => "{@table.cell_text(row, field)}"
      }
    }
  </data_table.Table>
}
