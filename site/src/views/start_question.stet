// Asks before starting a job whose printed sheet is stale.
import widgets/dialog
import ../clock
import ../dialogs
import ../rules/shop { Listing }
import ../state
import ./tool_name { ToolLabel }

pub view StartQuestion(listing: Listing) {
  fn start_anyway() {
    state.change_as_shown(shop => {
      if not shop.start_next(listing.machine, clock.read(), agreed: listing) {
        state.say_overtaken()
      }
    })

    dialogs.close()
  }

  <dialog.AlertDialog
    aria-labelledby="start-question"
    class="form-dialog"
    on.close={dialogs.close()}
  >
    // With the focus here, a long list opens at its top, and a second Enter answers nothing.
    <h2 id="start-question" tabindex="-1" autofocus>
      "{listing.job.name}'s sheet has changed since it was printed. Start with the pockets like this?"
    </h2>
    <ol>
      for at, pocket in listing.pockets key at {
        <li>
          <span class="muted">"Pocket {at + 1}"</span>
          if pocket is some(tool) { <ToolLabel tool={tool}/> } else { <span>"Empty"</span> }
        </li>
      }
    </ol>
    <footer>
      <button on.click={dialogs.close()}>"Cancel"</button>
      <button class="primary" on.click={start_anyway()}>"Start anyway"</button>
    </footer>
  </dialog.AlertDialog>
}
