import browser
import json
import uploads
import widgets/dialog
import ../clock
import ../dialogs
import ../problem { Problem }
import ../rules/shop { Shop }
import ../state
import ./controls { ProblemAlert }

pub view Backup() {
  var problem: Problem? = none

  action restore(file: File) {
    skip if running

    text = await Files.read_text(file) else ""
    if Shop.read(text) is some(shop) {
      replace_shop(shop, "Replace this shop with the backup?")
      dialogs.close()
    } else {
      @problem =
        Problem("That file isn't a Changeover backup, or it's damaged. Nothing has changed.")
    }
  }

  <dialog.Dialog aria-label="Backups" on.close={dialogs.close()}>
    <h2>"Backups"</h2>
    <p>
      "Your shop is only saved in this browser. A backup keeps it safe, or takes it to another."
    </p>
    <ProblemAlert problem={@problem}/>
    <footer>
      <button class="ghost" on.click={dialogs.close()}>"Close"</button>
      <uploads.FileButton
        accept=".json"
        multiple={false}
        on.files={for file in value { restore(file) }}
      >
        "Restore…"
      </uploads.FileButton>
      <button class="primary" on.click={download()}>"Download"</button>
    </footer>
  </dialog.Dialog>
}

fn download() {
  state.catch_up()
  Files.download(File([json.encode(state.shop)], "changeover-{clock.now.date()}.json"))
}

pub action replace_shop(replacement: Shop, question: Text) {
  skip if running

  detail = "Its jobs, machines and tools will go. Undo brings them back until you leave the page or make a change in another tab."
  if await dialog.confirm(question, detail: detail, accept: "Replace", is_destructive: true) {
    state.change(shop => shop.replace_with(replacement))
  }
}
